// Plays generated stories against the real program and a plain model. The model counts each clock
// down a day at a time, is always running, and shares no code with the program.
import time
import server/scenarios { Peers, set_peer }
import ./fakes { Services }
import ./harness { holiday_config, lose_docket, run_once, with_services }

with scenarios
with Peers = Services()

// These repeat holiday_config.
table Agency | days: Int {
  fire       | 5
  roads      | 10
  water      | 3
}

data Schedule { before: List<Int>, interval: Int? }

table schedule_of(agency: Agency) -> Schedule? {
  :fire  => Schedule { before: [1, 3, 0], interval: 2 }
  :roads => none
  :water => Schedule { before: [4], interval: none }
}

fn config_text() -> Text {
  holiday_config
    .replace(`"days": 5`, `"days": 5, "chase": {"before": [1, 3, 0], "every": 2}`)
    .replace(`"days": 3`, `"days": 3, "chase": {"before": [4]}`)
}

type Part = exits | access | drains

table covers(agency: Agency, part: Part) -> Bool {
  :fire  | :exits or :access => true
  :roads | :access           => true
  :water | :drains           => true
  _      | _                 => false
}

// Days are counted from Monday, March 1st, and the 5th is a holiday.
fn is_working_day(day: Int) -> Bool { day != 5 and (day - 1).floor_mod(7) < 5 }

// It goes back if `count` is negative.
fn add_working_days(start: Int, count: Int) -> Int {
  var day = start
  for _ in 0..count.abs() {
    day += count.sign()
    while not is_working_day(day) { day += count.sign() }
  }

  day
}

// The latest day for a reminder or an overdue warning that has come.
fn Schedule.latest_day(self, due: Int, today: Int) -> Int? {
  if today <= due {
    return @before.map(days => add_working_days(due, -days)).filter(day => day <= today).max()
  }

  var latest = due + 1
  if @interval is some(interval) {
    var next = add_working_days(due, interval)
    while next <= today {
      latest = next
      next = add_working_days(next, interval)
    }
  }

  latest
}

type Step =
  | pass_days(FewDays)
  | amend(Part)
  | refer(Agency)
  | ask(Agency)
  | answer(Agency)
  | answer_and_then_ask(Agency)
  | decide(Agency, Verdict)
  | approve_first_plans(Agency)
  | approve_unsent_plans(Agency, Unsent)
  | say_something_unreadable(Agency)
  | run
  | run_without(Service)
  | lose_docket_and_run

type Verdict = approved | objected
type Service = register | exchange

// Which plans an agency names. It names the next ones if it has been sent those.
type Unsent = next | latest | owed | zero

type FewDays = Int where 1 <= it <= 6
type Story = List<Step> where it.size <= 40

data Countdown {
  revision: Int = 1,   // the plans that it has to review
  queued: Int = 1,     // the plans that the worker knows it has to send
  delivered: Int = 1,  // the plans that it has been sent
  days_left: Int,
  ran_out_on: Int? = none,
  questions: List<(Int, Int)> = [],  // the number and the revision of each that's open
  was_stopped_today: Bool = true,
  verdict: Verdict? = none,
  was_late: Bool = false,
  told_due: Int? = none,
  // The day that each reminder or overdue warning arrived, by its deadline and its own day.
  chases: Map<(Int, Int), Int> = Map(),
  chased_on: Int? = none,
}

fn Countdown.end_day(edit self, day: Int) {
  if is_working_day(day) and not @was_stopped_today and @days_left > 0 {
    @days_left -= 1
    if @days_left == 0 { @ran_out_on = day }
  }

  @was_stopped_today = @delivered != @revision or not @questions.is_empty()
}

fn Countdown.shown(self, today: Int) -> Text {
  if @verdict is some(verdict) { return verdict.name }
  if @delivered != @revision { return "referring" }
  if @ran_out_on is some(day) { return "overdue {date_text(day)}" }
  if not @questions.is_empty() { return "paused" }
  "in_review {date_text(@due(today))}"
}

// The clock has to be running, or to have run out.
fn Countdown.due(self, today: Int) -> Int {
  var future = copy self, day = today
  loop {
    future.end_day(day)
    if future.ran_out_on is some(last) { return last }
    day += 1
  }
}

// Returns what the agency is sent by a run that has got all its other messages through.
fn Countdown.chase(edit self, schedule: Schedule, today: Int) -> List<Text> {
  if @verdict is not none or not @questions.is_empty() { return [] }
  due = @due(today)
  var kinds = List<Text>()
  if @told_due != due { kinds.push("due") }
  @told_due = due

  if schedule.latest_day(due, today) is some(day) {
    if not @chases.has((due, day)) {
      kinds.push(if today > due { "overdue" } else { "reminder" })
    }

    @chased_on = @chases.get_or_insert((due, day), today)
  }

  kinds.map(kind => "{date_text(today)[5..]} {kind} {@revision} {date_text(due)[5..]}")
}

fn date_text(day: Int) -> Text {
  "{time.Date { year: 2027, month: 3, day: 1 }.plus_days(day - 1) else panic("stories are short")}"
}

data Model {
  today: Int = 1,
  revision: Int = 1,
  fingerprints: List<Int> = [1, 1, 1],  // by part
  clocks: List<Countdown>,              // by agency
  referrals: List<Text>,
  notices: List<Text> = [],
  chases: List<List<Text>> = [[], [], []],  // by agency
}

fn Model.lodge(self) {
  parts = Part.all.map(part => "{part.name}={@fingerprints[Int(part)]}")
  Peers.lodge("A", @revision, parts.join(" "))
}

fn Model.amend(edit self, part: Part) {
  @revision += 1
  @fingerprints[Int(part)] = @revision
  @lodge()
  for agency in Agency.all {
    if covers(agency, part) { @reopen(agency) }
  }
}

// The config never changes here, so an agency that has the latest plans has all its parts.
fn Model.refer(edit self, agency: Agency) {
  Peers.refer("A", agency.name)
  if @clocks[Int(agency)].revision != @revision { @reopen(agency) }
}

fn Model.reopen(edit self, agency: Agency) {
  edit clock = @clocks[Int(agency)]
  clock = Countdown {
    revision: @revision,
    queued: clock.queued,
    delivered: clock.delivered,
    days_left: agency.days,
    questions: clock.questions,
  }

  @referrals.push("A {agency.name} referral {@revision}")
}

fn Model.ask(edit self, agency: Agency) {
  edit clock = @clocks[Int(agency)]
  clock.questions.push((Peers.ask("A", agency.name, clock.delivered), clock.delivered))
  clock.was_stopped_today = true
}

fn Model.decide(edit self, agency: Agency, revision: Int, verdict: Verdict) {
  Peers.decide("A", agency.name, revision, verdict.name)
  edit clock = @clocks[Int(agency)]
  clock.questions.retain(((_, about)) => about > revision)
  if revision != clock.revision { return }
  if clock.verdict is none { clock.was_late = clock.ran_out_on is not none }
  clock.verdict = verdict
}

// The agency is to be told that the latest response didn't count.
fn Model.owe_notice(edit self, agency: Agency) {
  @notices.push("A {agency.name} not_counted {Peers.last_response()}")
}

fn Model.run_and_compare(edit self, options: Str = "") {
  expect run_once(options).exit_code == 0
  expect Peers.inbox().filter(line => line.contains("referral")).sorted() == @referrals.sorted()
  expect Peers.notices().sorted() == @notices.sorted()
  for agency in Agency.all {
    edit clock = @clocks[Int(agency)]
    clock.queued = clock.revision
    clock.delivered = clock.revision
    expect Peers.shown("A", agency.name) == clock.shown(@today)
    expect Peers.is_shown_late("A", agency.name) == clock.was_late
    expect Peers.questions_shown("A", agency.name) == clock.questions.map(((number, _)) => number)

    // A report shows the chases of earlier runs.
    expect Peers.chased_on("A", agency.name) == clock.chased_on.map(date_text)
    if schedule_of(agency) is some(schedule) {
      @chases[Int(agency)].append(clock.chase(schedule, @today))
    }

    expect Peers.chases("A", agency.name) == @chases[Int(agency)]
  }
}

fn Model.run_without(edit self, service: Service) {
  set_peer(service.name, :down)
  expect run_once().exit_code == 3
  set_peer(service.name, :ok)
  for edit clock in @clocks {
    match service {
      :register => clock.delivered = clock.queued
      :exchange => clock.queued = clock.revision
    }
  }
}

fn Model.play(edit self, step: Step) {
  match step {
    :pass_days(count) => for _ in 0..count {
      for edit clock in @clocks { clock.end_day(@today) }
      @today += 1
      Peers.go_to(@today)
    }
    :amend(part) => @amend(part)
    :refer(agency) => @refer(agency)
    :ask(agency) => @ask(agency)
    :answer(agency) => if @clocks[Int(agency)].questions.pop() is some((number, _)) {
      Peers.answer("A", agency.name, number)
    }
    :answer_and_then_ask(agency) => {
      Peers.answer("A", agency.name, Peers.next_question(), "too soon")
      Peers.wait(6m)
      @ask(agency)
    }
    :decide(agency, verdict) => @decide(agency, @clocks[Int(agency)].delivered, verdict)
    :approve_first_plans(agency) => @decide(agency, 1, :approved)
    :approve_unsent_plans(agency, unsent) => {
      clock = @clocks[Int(agency)]
      revision = match unsent {
        :latest if @revision > clock.delivered => @revision
        :owed if clock.revision > clock.delivered => clock.revision
        :zero => 0
        else => @revision + 1
      }

      Peers.decide("A", agency.name, revision, "approved")
      @owe_notice(agency)
      Peers.wait(1s)
    }
    :say_something_unreadable(agency) => {
      Peers.say("A", agency.name, `"revision":1,"type":"decision","verdict":"conditional"`)
      @owe_notice(agency)
    }
    :run => @run_and_compare()
    :run_without(service) => @run_without(service)
    :lose_docket_and_run => {
      lose_docket()
      for edit clock in @clocks {
        clock.told_due = none
        clock.chased_on = none
      }

      @run_and_compare("--rebuild")
    }
  }
}

test "whenever the worker runs, its reports and chases are those of a clock that never stopped" (
  story: Story,
) {
  set_time_limit(120s)
  with_services(config_text(), () => {
    var model = Model {
      clocks: Agency.all.map(agency => Countdown { days_left: agency.days }),
      referrals: Agency.all.map(agency => "A {agency.name} referral 1"),
    }

    model.lodge()
    model.run_and_compare()
    for step in story { model.play(step) }
    model.run_and_compare()
  })
}
