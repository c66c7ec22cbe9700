// The register and the exchange as PROTOCOL.md describes them, with the agencies and applicants
// that use them. They keep their own time, which only a test moves on.
import json
import time
import server/scenarios { FakeResponse, PeerRequest, Peers }
import ./dates { march }
import ./delivery { Address, Delivery, Due, Referral }

// Small pages make most passes read several.
pub const page_size = 2

pub data HeldReport { body: Text, as_of: Moment }

// How a call fails. It has no effect.
pub type Trouble = refuses | hangs | unavailable | drops

fn Trouble.response(self) -> FakeResponse {
  match self {
    :refuses => FakeResponse { status: 422 }
    :hangs => FakeResponse { status: 504, delay_ms: 20_000 }
    :unavailable => FakeResponse { status: 503 }
    :drops => FakeResponse { status: 0 }
  }
}

pub shared type Services {
  now: Moment = time.Date.from_day_number(march(1)).start_of_day(),
  events: List<Text> = [],
  responses: List<Text> = [],
  deliveries: Map<Text, Delivery> = Map(),  // by id, in the order that they arrived
  reports: Map<Text, HeldReport> = Map(),
  // The exchange delivers each message, and then drops the call.
  pub loses_replies: Bool = false,
  // A docket that's rebuilt under another config repeats a referral with that config's days.
  pub expects_other_days: Bool = false,
  // The test lodges plans under the id of a closed application, which PROTOCOL.md rules out.
  pub expects_plans_again: Bool = false,
  // A service, and the place in its feed from which it fails.
  pub feed_breaks_at: (Text, Int)? = none,
  // The messages that fail, by their id, their agency, their application or their type.
  pub message_trouble: Map<Text, Trouble> = Map(),
  pub report_trouble: Map<Text, Trouble> = Map(),
  // What the next calls get, by their service and path, such as "register feed". They've no effect.
  pub next_replies: Map<Text, List<FakeResponse>> = Map(),
}

pub fn Services.new() -> Services { Services {} }

pub Services is Peers {
  fn respond(edit self, request: PeerRequest) -> FakeResponse {
    if request.header("authorization") != "Bearer {request.peer}-token" {
      return FakeResponse { status: 401 }
    }

    @now += 1ms
    if edit @next_replies.get("{request.peer} {request.route[1]}") is some(replies)
        and not replies.is_empty() {
      return replies.remove(0)
    }

    if @feed_breaks_at is some((peer, after))
        and request.peer == peer
        and request.query.get("after")?.to_int() is some(asked)
        and asked >= after {
      return FakeResponse { status: 500 }
    }

    match (request.peer[..], request.route) {
      ("register", ["GET", "feed"]) => page(@events, request, @now)
      ("register", ["POST", "reports"]) => @keep_report(request)
      ("exchange", ["GET", "feed"]) => page(@responses, request, @now)
      ("exchange", ["POST", "messages"]) => @deliver(request)
      else => FakeResponse { status: 404 }
    }
  }
}

fn page(items: [Text], request: PeerRequest, now: Moment) -> FakeResponse {
  after = request.query["after"].to_int() else panic("after is a number")
  rest = items[after..]
  body = json.object()
    .raw_list("items", rest.first_items(page_size))
    .put("has_more", rest.size > page_size)
    .put("as_of", now)
  FakeResponse { body: body.finish() }
}

fn Services.keep_report(edit self, request: PeerRequest) -> FakeResponse {
  application = request.text_at("application")
  if @report_trouble.get(application) is some(trouble) { return trouble.response() }

  as_of = time.parse(request.text_at("as_of")) else panic("as_of is a time")
  if @reports.get(application) is not some(held) or held.as_of <= as_of {
    @reports[application] = HeldReport { body: request.body, as_of }
  }

  FakeResponse { status: 204 }
}

// ## Taking a message

fn Services.deliver(edit self, request: PeerRequest) -> FakeResponse {
  if @trouble_for(request) is some(trouble) { return trouble.response() }

  id = request.text_at("id")
  arrival = Delivery { body: request.body, received_at: @now }
  if @deliveries.get(id) is some(first) {
    @check_repeat(first, arrival)
  } else {
    @check_follows_on(arrival)
    @check_is_new(arrival)
    @deliveries[id] = arrival
  }

  if @loses_replies { return Trouble.drops.response() }
  FakeResponse { body: json.object().put("received_at", @deliveries[id].received_at).finish() }
}

fn Services.trouble_for(self, request: PeerRequest) -> Trouble? {
  ["id", "agency", "application", "type"]
    .filter_map(member => @message_trouble.get(request.text_at(member)))
    .first()
}

// An id always means the same message, though a rebuilt docket may know of a later referral than a
// notice first named.
fn Services.check_repeat(self, first: Delivery, again: Delivery) {
  if again.content() is :not_counted(_) {
    expect first.body.cut_text(`"revision"`).0 == again.body.cut_text(`"revision"`).0
  } else if @expects_other_days {
    expect first.body.cut_text(`"allowed_days"`).0 == again.body.cut_text(`"allowed_days"`).0
  } else {
    expect first.body == again.body
  }
}

// A message comes after the referral and the `due` that it names, which are the agency's latest.
fn Services.check_follows_on(self, arrival: Delivery) {
  Address { application, agency } = arrival.address()
  match arrival.content() {
    :referral(_) | :answer(_) | :closed => {}
    :not_counted(notice) => expect @last_revision(application, agency) == notice.revision
    :due(due) => expect @last_revision(application, agency) == due.revision
    :reminder(chase) | :overdue(chase) => {
      expect @last_revision(application, agency) == chase.revision
      expect @last_due(application, agency)?.due_on == chase.due_on
    }
  }
}

// Nothing reaches an agency twice, under any id.
fn Services.check_is_new(self, arrival: Delivery) {
  Address { application, agency } = arrival.address()
  match arrival.content() {
    :referral(_) if @expects_plans_again =>
      expect @sent_to(application, agency).last()?.content() is some(:closed)
    // One revision can be referred again, with a part that the agency hasn't been sent.
    :referral(referral) => {
      earlier =
        @referrals_to(application, agency).filter(sent => sent.revision == referral.revision)
      expect earlier.is_empty()
        or referral.parts.any(part => not earlier.any(sent => sent.parts.has(part)))
    }
    // One that timed out may arrive after a newer one, so the agency has to tell them apart.
    :due(due) => expect @dues_to(application, agency).all(sent => sent.as_of != due.as_of)
    else =>
      expect not @sent_to(application, agency).map(sent => sent.summary()).has(arrival.summary())
  }
}

// ## What the agencies have been sent, in order

fn Services.sent_to(self, application: Str, agency: Str) -> List<Delivery> {
  address = Address { application, agency }
  @deliveries.values().filter(sent => sent.address() == address)
}

fn Services.referrals_to(self, application: Str, agency: Str) -> List<Referral> {
  @sent_to(application, agency)
    .filter_map(sent => if sent.content() is :referral(referral) { some(referral) } else { none })
}

fn Services.dues_to(self, application: Str, agency: Str) -> List<Due> {
  @sent_to(application, agency)
    .filter_map(sent => if sent.content() is :due(due) { some(due) } else { none })
}

fn Services.last_revision(self, application: Str, agency: Str) -> Int? {
  @referrals_to(application, agency).last()?.revision
}

// The one that the agency goes by.
pub fn Services.last_due(self, application: Str, agency: Str) -> Due? {
  @dues_to(application, agency).max_by(due => due.as_of)
}

pub fn Services.delivered(self, id: Str) -> Text { @deliveries[id].body }

// Every agency's messages, such as "A fire referral 1".
pub fn Services.inbox(self) -> List<Text> { @deliveries.map((_, sent) => sent.summary()) }

// Every agency's notices, such as "A fire not_counted 1".
pub fn Services.notices(self) -> List<Text> {
  @deliveries.filter_map((_, sent) => {
    :not_counted(notice) = sent.content() else return none
    Address { application, agency } = sent.address()
    some("{application} {agency} not_counted {notice.response}")
  })
}

// One agency's messages, such as "03-10 due 1 03-15".
pub fn Services.diary(self, application: Str, agency: Str) -> List<Text> {
  @sent_to(application, agency).map(sent => sent.diary_line())
}

// The lines of the diary that are about a deadline.
pub fn Services.chases(self, application: Str, agency: Str) -> List<Text> {
  @sent_to(application, agency)
    .filter(sent => sent.content() is :due(_) | :reminder(_) | :overdue(_))
    .map(sent => sent.diary_line())
}

// One agency's referrals, such as "revision 1, 5 days: trees ponds".
pub fn Services.referrals(self, application: Str, agency: Str) -> List<Text> {
  @referrals_to(application, agency)
    .map(sent => "revision {sent.revision}, {sent.allowed_days} days: {sent.parts.join(" ")}")
}

// Whether any agency has been sent a referral of that event's plans which names this part.
pub fn Services.was_referred(self, event: Int, part: Str) -> Bool {
  @deliveries.any((id, sent) => {
    id.starts_with("{event}-")
      and sent.content() is :referral(referral)
      and referral.parts.has(part)
  })
}

// ## What the register shows

pub fn Services.report_count(self) -> Int { @reports.size }

pub fn Services.report_on(self, application: Str) -> Text { @reports[application].body }

// What the register shows for a review, such as "in_review 2027-03-09".
pub fn Services.shown(self, application: Str, agency: Str) -> Text {
  report = json.parse(@report_on(application))
  review = report.at("reviews").at(agency)
  status = review.at("status").text()
  if review.at("due_on").opt_text() is some(due) { "{status} {due}" } else { status }
}

pub fn Services.chased_on(self, application: Str, agency: Str) -> Text? {
  json.parse(@report_on(application)).at("reviews").at(agency).at("chased_on").opt_text()
}

pub fn Services.unreferred_parts(self, application: Str) -> List<Text> {
  json.parse(@report_on(application)).at("unreferred_parts").decode<List<Text>>()
}

pub fn Services.is_shown_late(self, application: Str, agency: Str) -> Bool {
  report = json.parse(@report_on(application))
  report.at("reviews").at(agency).at("decision").at("late").opt_bool() else false
}

pub fn Services.questions_shown(self, application: Str, agency: Str) -> List<Int> {
  report = json.parse(@report_on(application))
  report.at("reviews").at(agency).at("questions").items().map(open => open.at("question").int())
}

// ## Moving time on, and adding to the feeds

// Moves on to the start of this day in March.
pub fn Services.go_to(edit self, day: Int) {
  @now = max(@now, time.Date.from_day_number(march(day)).start_of_day())
}

pub fn Services.wait(edit self, span: Duration) { @now += span }

fn Services.add_event(edit self, application: Str, kind: Str, take fields: json.Writer) {
  event = fields.put("seq", @events.size + 1).put("at", @now).put("application", application)
  @events.push(event.put("type", kind).finish())
}

// `parts` looks like "exits=a access=b".
pub fn Services.lodge(edit self, application: Str, revision: Int, parts: Str) {
  var fingerprints = json.object()
  for part in parts.words() {
    (name, fingerprint) = part.cut('=')
    fingerprints = fingerprints.put(name, fingerprint else panic("a part has a fingerprint"))
  }

  @add_event(
    application,
    "plans",
    json.object().put("revision", revision).object("parts", fingerprints),
  )
}

pub fn Services.answer(edit self, application: Str, agency: Str, question: Int, text: Str = "2 m") {
  fields = json.object().put("agency", agency).put("question", question).put("text", text)
  @add_event(application, "answer", fields)
}

pub fn Services.refer(edit self, application: Str, agency: Str) {
  @add_event(application, "refer", json.object().put("agency", agency))
}

pub fn Services.close(edit self, application: Str) {
  @add_event(application, "closed", json.object())
}

// Changes the JSON of the latest event, which the worker has yet to read.
pub fn Services.mistype(edit self, original: Str, replacement: Str) {
  event = @events.pop() else panic("there's an event")
  expect event.count(original) == 1
  @events.push(event.replace(original, replacement))
}

fn Services.add_response(
  edit self,
  application: Str,
  agency: Str,
  revision: Int,
  take fields: json.Writer,
) {
  response = fields.put("seq", @responses.size + 1).put("at", @now).put("application", application)
  @responses.push(response.put("agency", agency).put("revision", revision).finish())
}

// `fields` is the JSON of all that follows `agency`, which needn't be what PROTOCOL.md asks for.
pub fn Services.say(edit self, application: Str, agency: Str, fields: Str) {
  known = json.object().put("seq", @responses.size + 1).put("at", @now)
  start = known.put("application", application).put("agency", agency).finish().trim_suffix("}")
  @responses.push("{start},{fields}}")
}

pub fn Services.last_event(self) -> Int { @events.size }
pub fn Services.last_response(self) -> Int { @responses.size }
pub fn Services.next_question(self) -> Int { @responses.size + 1 }

// Returns the question's number.
pub fn Services.ask(edit self, application: Str, agency: Str, revision: Int) -> Int {
  fields = json.object().put("type", "question").put("text", "How wide?")
  @add_response(application, agency, revision, fields)
  @responses.size
}

// `comment` is JSON.
pub fn Services.decide(
  edit self,
  application: Str,
  agency: Str,
  revision: Int,
  verdict: Str,
  comment: Str? = none,
) {
  var fields = json.object().put("type", "decision").put("verdict", verdict)
  if comment is some(given) { fields = fields.raw("comment", given) }
  @add_response(application, agency, revision, fields)
}
