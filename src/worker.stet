// Moves news between the two services and the docket, a pass at a time.
import tasks
import ./calls
import ./config { Config }
import ./deadline { Calendar, Day }
import ./docket { Docket }
import ./exchange { ChaseMessage, Exchange, Message, Sendable }
import ./news { News, has_both_ends }
import ./outcome { Outcome }
import ./register { Register }
import ./report { Report }
import ./review { Receipt }
import ./stage { Stage, is_fresh_start }
import ./store

pub type Worker {
  config: Config,
  folder: Path,
  register: Register,
  exchange: Exchange,
  docket: Docket,
  stage: Stage,
  // What the register is known to hold for each application. It isn't saved, so a new run reports
  // on every open application.
  published: Map<Text, Report> = Map(),
}

pub fn Worker.new(
  take config: Config,
  folder: Path,
  take register: Register,
  take exchange: Exchange,
  take docket: Docket,
  stage: Stage,
) -> Worker {
  Worker { config, folder, register, exchange, docket, stage }
}

pub data Pass { is_up_to_date: Bool, spent_chasing: Duration = 0s }

// What a service couldn't do is left for the next pass, and so is any chasing that takes longer
// than `chase_limit`. So this only fails if the docket is lost, or can't be saved.
pub fn Worker.run_pass(edit self, chase_limit: Duration) -> Pass {
  // With no docket, nothing is saved, sent or reported unless both feeds have ended without a
  // response or a `refer`.
  claim before Worker.take_news(_, taken) {
    (last Register.events_after returned read and identical(read, taken.events))
      and (last Exchange.responses_after returned heard and identical(heard, taken.responses))
      and (old @stage is not :no_docket or is_fresh_start(taken))
  }

  claim Worker.take_news called or store.save never called
  claim before Worker.publish_reports(_, _) { Worker.take_news returned _ }

  // The order of a pass, and that it only reports once the register has been read to its end.
  claim before Register.events_after(_, _) { Exchange.responses_after returned _ }
  claim before Worker.send_messages(_, _) { Worker.take_news returned _ }
  claim before Worker.publish_reports(_, as_of) {
    last Register.events_after returned read and read.complete_as_of == as_of
  }

  // The docket may be older than what the register holds, so a run reports nothing until one of its
  // passes has read both feeds to their ends.
  claim before Worker.publish_reports(_, _) {
    old @stage is :caught_up
      or (last Exchange.responses_after returned heard and heard.complete_as_of is not none)
  }

  claim if @stage != old @stage {
    @stage is :caught_up and any Worker.take_news(_, taken) returned _ { has_both_ends(taken) }
  }

  // Chasing needs both feeds read to their ends, and comes after the reports and other messages.
  claim before Worker.send_chases(_, now, _) {
    (last Register.events_after returned read and read.complete_as_of == now)
      and (last Exchange.responses_after returned heard and heard.complete_as_of is not none)
      and Worker.publish_reports returned _
      and Worker.send_notices returned _
  }

  news = @read_news()
  stage = @stage.after(news)
  if stage is :no_docket { return Pass { is_up_to_date: false } }
  @take_news(news)
  @stage = stage

  @send_messages(@docket.outbox)

  // A report that missed an amendment, or a verdict that an earlier run reported, could show an
  // approval that no longer stands.
  is_published =
    stage is :caught_up and news.events.complete_as_of is some(as_of) and @publish_reports(as_of)

  // This needs the receipts that have just come, and no report has to wait for it.
  @send_notices()

  ends = news.ends() else return Pass { is_up_to_date: false }
  start = Clock.monotonic()
  has_chased = @send_chases(ends.register, chase_limit)
  spent_chasing = Clock.monotonic() - start

  @log_stray_answers()
  is_up_to_date =
    is_published and has_chased and @docket.outbox.is_empty() and @docket.stray_answers.is_empty()
  Pass { is_up_to_date, spent_chasing }
}

fn Worker.read_news(self) -> News {
  // The register is read last. So if an approval has been read, so has any amendment before it.
  responses = @exchange.responses_after(@docket.last_response)
  events = @register.events_after(@docket.last_event)
  News { events, responses }
}

fn Worker.take_news(edit self, news: News) {
  // Each item is dated by its service, and never by when it happens to be read.
  claim before Docket.take_event(_, event, day, _) { day == (old @config).day_of(event.at) }
  claim before Docket.take_response(_, response, day) { day == (old @config).day_of(response.at) }

  // The agencies and the calendar are the config's.
  claim before Docket.take_event(_, _, _, agencies) { identical(agencies, (old @config).agencies) }
  claim before Docket.change_calendar(_, calendar, first) {
    identical(calendar, (old @config).calendar)
      and (news.events.complete_as_of else news.responses.complete_as_of) is some(now)
      and first == (old @config).day_of(now)
  }

  // No item is skipped.
  claim every event in news.events.items { Docket.take_event(event: event) called }
  claim if news.events.complete_as_of is not none {
    every response in news.responses.items { Docket.take_response(response: response) called }
  }

  // No response is taken while an amendment may be unread.
  claim if news.events.complete_as_of is none { Docket.take_response never called }

  // Deadlines are only judged by a day that both feeds have reached, once all their items are in.
  claim if succeeds {
    match (news.events.complete_as_of, news.responses.complete_as_of) {
      (some(register_time), some(exchange_time)) => @docket.today
          == @config.day_of(min(register_time, exchange_time))
        and every event in news.events.items { event.seq <= @docket.last_event }
        and every response in news.responses.items { response.seq <= @docket.last_response }
      else => @docket.today == old @docket.today
    }
  }

  // If either service has given the date, the config's calendar is in force from that day on.
  claim if succeeds
      and (news.events.complete_as_of else news.responses.complete_as_of) is some(now) {
    @docket.calendar.weekend == @config.calendar.weekend and every day: Day {
      if day >= @config.day_of(now) {
        @docket.calendar.holidays.has(day) == @config.calendar.holidays.has(day)
      }
    }
  }

  // Whatever has changed is saved, and so before any message about it is sent.
  claim if succeeds {
    @docket == old @docket or (last store.save(_, saved) returned _ and identical(saved, @docket))
  }

  progress = @progress()
  for event in news.events.items {
    outcome = @docket.take_event(event, @config.day_of(event.at), @config.agencies)
    log_outcome("event {event.seq}", event.application, outcome)
    if outcome is :taken and event.change is :plans(_) { @log_unreferred(event.application) }
  }

  // Until the register is read to its end, a response may be about plans that aren't known yet.
  if news.events.complete_as_of is not none {
    for response in news.responses.items {
      invariant has_only_read(old @docket, @docket)

      outcome = @docket.take_response(response, @config.day_of(response.at))
      log_outcome("response {response.seq}", response.application, outcome)
    }
  }

  if news.ends() is some(ends) {
    @docket.advance(@config.day_of(min(ends.register, ends.exchange)))
  }

  // This doesn't wait for both services, or a holiday that's been moved could pass in an outage.
  if news.now() is some(now) {
    @docket.change_calendar(@config.calendar, @config.day_of(now))
  }

  if @progress() != progress { store.save(@folder, @docket) }
}

// The docket changes only along with its place in a feed, which never goes back.
spec fn has_only_read(before: Docket, after: Docket) -> Bool {
  after.last_event >= before.last_event
    and after.last_response >= before.last_response
    and (identical(after, before)
      or after.last_event > before.last_event
      or after.last_response > before.last_response)
}

fn log_outcome(item: LogLine, application: Str, outcome: Outcome) {
  match outcome {
    :taken | :repeated => {}
    :unmatched => Log.line("ignored {item}, which matches nothing open in {application}")
    :unreadable => Log.line("ignored {item}, about {application}, which can't be read")
    :outdated => Log.line("ignored {item}, since {application} has those plans or newer")
    :unsolicited => Log.line("ignored {item}, about plans of {application} that weren't referred")
    :unconfirmed => Log.line(
      "{item} will be ignored unless a receipt shows that the agency had those plans of {application}"
    )
    :early_answer => Log.line(
      "{item} shows an answer in {application} from before its question, which won't count"
    )
    :no_agency =>
      Log.line("ignored {item}, which refers {application} to an agency that the config lacks")
    :no_parts => Log.line("ignored {item}, since {application} has none of that agency's parts")
    :nothing_new => Log.line(
      "ignored {item}, since {application} is already referred to that agency as it stands"
    )
  }
}

fn Worker.log_unreferred(self, application: Str) {
  parts = @docket.applications[application].unreferred_parts()
  first = parts.first() else return

  // They're added one by one, as the log cuts each long text short.
  var line: LogLine = "parts of {application} that were referred to nobody: {first}"
  for part in parts[1..] { line.add(", {part}") }
  Log.line(line)
}

// Logs the answers that match no question, given that both feeds have just been read.
fn Worker.log_stray_answers(edit self) {
  if @docket.stray_answers.is_empty() { return }

  // A question may have been asked and answered between the two reads, so this looks once more.
  // What it finds is left for the next pass to take.
  unread = @exchange.responses_after(@docket.last_response)
  if unread.complete_as_of is none { return }
  just_asked = Set.of(unread.items.filter_map(response => response.question_key()))

  for key, events in @docket.stray_answers {
    if just_asked.has(key) { continue }
    for event in events {
      Log.line(
        "event {event} answers number {key.question} in {key.application}, which matches no question of {key.agency}'s"
      )
    }
  }

  @docket.forget_stray_answers()
  store.save(@folder, @docket)
}

// The parts of the docket that change whenever reading the feeds changes any of it.
fn Worker.progress(self) -> (Int, Int, Day, Calendar) {
  (@docket.last_event, @docket.last_response, @docket.today, @docket.calendar)
}

// Tells the agencies of their responses that didn't count.
fn Worker.send_notices(edit self) {
  claim before Worker.send_messages(_, _) { store.save returned _ }

  // These have just failed, and a notice behind one waits with it for the next pass.
  held_up = Set.of(@docket.outbox.map(message => message.address()))
  unsettled = @docket.unsettled.size
  @docket.settle()
  if @docket.unsettled.size == unsettled { return }

  store.save(@folder, @docket)
  @send_messages(@docket.outbox.filter(message => not held_up.has(message.address())))
}

fn Worker.send_messages(edit self, messages: [Message]) {
  receipts = @deliver(messages)
  if receipts.is_empty() { return }
  @docket.take_receipts(receipts)
  store.save(@folder, @docket)
}

// Tells the agencies of their deadlines and chases them, and returns whether the exchange took all
// that's owed. Both feeds have just been read, and `now` is the register's time.
fn Worker.send_chases(edit self, now: Moment, limit: Duration) -> Bool {
  claim before Docket.chases_owed(_, agencies, as_of) {
    identical(agencies, (old @config).agencies) and as_of == now
  }

  claim before Worker.deliver<ChaseMessage>(_, messages) {
    last Docket.chases_owed returned listed and listed == messages
  }

  // A `due` is noted and saved before it's sent, so that a restart repeats its id, and knows that
  // it may have arrived.
  claim before Worker.deliver<ChaseMessage>(_, messages) {
    every message in messages {
      if message.chase.kind is :due(_) { Docket.take_chase(message: message) called }
    }
  }

  claim before Worker.deliver<ChaseMessage>(worker, messages) {
    if any message in messages { message.chase.kind is :due(_) } {
      last store.save(_, saved) returned _ and identical(saved, worker.docket)
    }
  }

  owed = @docket.chases_owed(@config.agencies, now)
  dues = owed.filter(message => message.chase.kind is :due(_))
  for index, message in dues {
    invariant every earlier in dues[..index] { Docket.take_chase(message: earlier) called }

    @docket.take_chase(message, none)
  }

  if not dues.is_empty() { store.save(@folder, @docket) }

  receipts = tasks.limit_waits(limit, () => @deliver(owed))
  for message in owed {
    if receipts.get(message.id()) is some(receipt) { @docket.take_chase(message, receipt.day) }
  }

  if not receipts.is_empty() { store.save(@folder, @docket) }
  receipts.size == owed.size
}

// Returns the receipts, by id. Each review's messages go in order, and a review whose message fails
// holds up no other. An agency has a lane to itself, since all of its messages may hang.
fn Worker.deliver<M: Owned + Copy + Sendable>(self, messages: [M]) -> Map<Text, Receipt> {
  lanes = messages
    .group_by(message => message.address().1)
    .map((_, lane) => lane.group_by(message => message.address().0).values())
  Map.of_pairs(calls.send_in_lanes(lanes, queue => @send_in_order(queue)))
}

// Returns the id of each message that the exchange accepted, with its receipt.
fn Worker.send_in_order<M: Sendable>(self, queue: [M]) -> List<(Text, Receipt)> {
  var receipts = List<(Text, Receipt)>()
  for message in queue {
    (application, _) = message.address()
    received_at = @exchange.send(message) catch e {
      Log.line("can't send message {message.id()} about {application}: {e}")
      break
    }

    Log.line("sent message {message.id()} about {application}")
    receipts.push((message.id(), Receipt { at: received_at, day: @config.day_of(received_at) }))
  }

  receipts
}

// Sends the reports that have changed, and returns whether the register took them all.
fn Worker.publish_reports(edit self, as_of: Moment) -> Bool {
  changed = @docket.reports().filter(report => @published.get(report.application) != report)

  // After a call that fails, the register may hold either report, so the older one is forgotten.
  for report in changed { _ = @published.swap_remove(report.application) }
  @published.retain((id, _) => @docket.applications.has(id))

  for report in calls.send_each(changed, report => @publish(report, as_of)) {
    @published[report.application] = report
  }

  @published.size == @docket.applications.size
}

// Returns the report if the register accepted it.
fn Worker.publish(self, report: Report, as_of: Moment) -> List<Report> {
  @register.publish(report, as_of) catch e {
    Log.line("can't report on {report.application}: {e}")
    return []
  }

  Log.line("reported on {report.application}: {report.summary()}")
  [report]
}
