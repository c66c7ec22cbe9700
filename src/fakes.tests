// The register and the exchange as PROTOCOL.md describes them, with the agencies and applicants
// that use them. They keep their own time, which only a test moves on.
import json { Json }
import time
import server/scenarios { FakeResponse, PeerRequest, Peers }
import ./dates { march }

// Small pages make most passes read several.
pub const page_size = 2

pub data Delivery { body: Text, received_at: Moment }

data Referral is Json { revision: Int, allowed_days: Int, parts: List<Text> }

pub data HeldReport { body: Text, as_of: Moment }

// How a call fails. It has no effect.
pub type Trouble = refuses | hangs | unavailable | drops

fn Trouble.response(self) -> FakeResponse {
  match self {
    :refuses => FakeResponse { status: 422 }
    :hangs => FakeResponse { status: 504, delay_ms: 20_000 }
    :unavailable => FakeResponse { status: 503 }
    :drops => FakeResponse { status: 0 }
  }
}

pub shared type Services {
  now: Moment = time.Date.from_day_number(march(1)).start_of_day(),
  events: List<Text> = [],
  responses: List<Text> = [],
  deliveries: Map<Text, Delivery> = Map(),
  reports: Map<Text, HeldReport> = Map(),
  // What the agencies have been sent, such as "A fire referral 1", in order.
  pub inbox: List<Text> = [],
  // The exchange delivers each message, and then drops the call.
  pub loses_replies: Bool = false,
  // A docket that's rebuilt under another config repeats a referral with that config's days.
  pub expects_other_days: Bool = false,
  // A service, and the place in its feed from which it fails.
  pub feed_breaks_at: (Text, Int)? = none,
  // The messages that fail, by their id, their agency, their application or their type.
  pub message_trouble: Map<Text, Trouble> = Map(),
  pub report_trouble: Map<Text, Trouble> = Map(),
  // What the next calls get, by their service and path, such as "register feed". They've no effect.
  pub next_replies: Map<Text, List<FakeResponse>> = Map(),
}

pub fn Services.new() -> Services { Services {} }

pub Services is Peers {
  fn respond(edit self, request: PeerRequest) -> FakeResponse {
    if request.header("authorization") != "Bearer {request.peer}-token" {
      return FakeResponse { status: 401 }
    }

    @now += 1ms
    if edit @next_replies.get("{request.peer} {request.route[1]}") is some(replies)
        and not replies.is_empty() {
      return replies.remove(0)
    }

    if @feed_breaks_at is some((peer, after))
        and request.peer == peer
        and request.query.get("after")?.to_int() is some(asked)
        and asked >= after {
      return FakeResponse { status: 500 }
    }

    match (request.peer[..], request.route) {
      ("register", ["GET", "feed"]) => page(@events, request, @now)
      ("register", ["POST", "reports"]) => @keep_report(request)
      ("exchange", ["GET", "feed"]) => page(@responses, request, @now)
      ("exchange", ["POST", "messages"]) => @deliver(request)
      else => FakeResponse { status: 404 }
    }
  }
}

fn page(items: [Text], request: PeerRequest, now: Moment) -> FakeResponse {
  after = request.query["after"].to_int() else panic("after is a number")
  rest = items[after..]
  body = json.object()
    .raw_list("items", rest.first_items(page_size))
    .put("has_more", rest.size > page_size)
    .put("as_of", now)
  FakeResponse { body: body.finish() }
}

fn Services.deliver(edit self, request: PeerRequest) -> FakeResponse {
  if @trouble_for(request) is some(trouble) { return trouble.response() }

  agency = request.text_at("agency")
  id = request.text_at("id")
  if not @deliveries.has(id) {
    number = match request.text_at("type") {
      "referral" => " {request.int_at("revision")}"
      "answer" => " {request.int_at("question")}: {request.text_at("text")}"
      "not_counted" => " {request.int_at("response")}: revision {request.int_at("revision")}"
      "due" => " {request.text_at("due_on")} as of {request.text_at("as_of")}"
      "reminder" | "overdue" =>
        " {request.int_at("revision")} for {request.text_at("due_on")} on {time.date(@now)}"
      else => ""
    }

    address = "{request.text_at("application")} {agency}"
    if request.text_at("type") is "not_counted" | "due" | "reminder" | "overdue" {
      // It comes after the referral that it names, which is the agency's latest.
      expect @inbox.last_where(line => line.starts_with("{address} referral"))
        == "{address} referral {request.int_at("revision")}"
    }

    if request.text_at("type") == "due" {
      // One that timed out may arrive after a newer one, so the agency has to tell them apart.
      as_of = time.parse(request.text_at("as_of"))
      expect @dues(address).all(due => due.as_of != as_of)
    }

    if request.text_at("type") is "reminder" | "overdue" {
      expect @last_due(address)?.due_on == request.text_at("due_on")
    }

    summary = "{address} {request.text_at("type")}{number}"

    // Nothing reaches an agency twice, under any id.
    expect not @inbox.has(summary) or @refers_another_part(request)
    @inbox.push(summary)
    @deliveries[id] = Delivery { body: request.body, received_at: @now }
  }

  // An id always means the same message, though a rebuilt docket may know of a later referral than
  // a notice first named.
  first = @deliveries[id].body
  if request.text_at("type") == "not_counted" {
    expect first.cut_text(`"revision"`).0 == request.body.cut_text(`"revision"`).0
  } else if @expects_other_days {
    expect first.cut_text(`"allowed_days"`).0 == request.body.cut_text(`"allowed_days"`).0
  } else {
    expect first == request.body
  }

  if @loses_replies { return Trouble.drops.response() }
  FakeResponse { body: json.object().put("received_at", @deliveries[id].received_at).finish() }
}

fn Services.trouble_for(self, request: PeerRequest) -> Trouble? {
  ["id", "agency", "application", "type"]
    .filter_map(member => @message_trouble.get(request.text_at(member)))
    .first()
}

// Whether it's a referral with a part that no referral of that revision has named to its agency.
fn Services.refers_another_part(self, request: PeerRequest) -> Bool {
  if request.text_at("type") != "referral" { return false }
  referral = json.decode<Referral>(request.body)
  earlier = @referrals_to(request.text_at("application"), request.text_at("agency"))
    .filter(sent => sent.revision == referral.revision)
  referral.parts.any(part => not earlier.any(sent => sent.parts.has(part)))
}

fn Services.keep_report(edit self, request: PeerRequest) -> FakeResponse {
  application = request.text_at("application")
  if @report_trouble.get(application) is some(trouble) { return trouble.response() }

  as_of = time.parse(request.text_at("as_of")) else panic("as_of is a time")
  if @reports.get(application) is not some(held) or held.as_of <= as_of {
    @reports[application] = HeldReport { body: request.body, as_of }
  }

  FakeResponse { status: 204 }
}

pub fn Services.delivered(self, id: Str) -> Text { @deliveries[id].body }

pub data Due { due_on: Text, as_of: Moment }

// `address` looks like "A fire".
fn Services.dues(self, address: Str) -> List<Due> {
  @inbox.filter(line => line.starts_with("{address} due ")).map(line => {
    [_, _, _, due_on, _, _, as_of] = line.words().list() else panic("that's how it's written")
    Due { due_on, as_of: time.parse(as_of) else panic("as_of is a time") }
  })
}

// The one that the agency goes by.
pub fn Services.last_due(self, address: Str) -> Due? { @dues(address).max_by(due => due.as_of) }

// All that an agency has been sent, in order. "03-10 due 1 03-15" arrived on March 10th, and has
// that revision and due date.
pub fn Services.diary(self, application: Str, agency: Str) -> List<Text> {
  @deliveries.filter_map((_, delivery) => {
    message = json.parse(delivery.body)
    if message.at("application").text() != application { return none }
    if message.at("agency").text() != agency { return none }

    var line = "{"{time.date(delivery.received_at)}"[5..]} {message.at("type").text()}"
    if message.at("revision").opt_int() is some(revision) { line.add(" {revision}") }
    if message.at("due_on").opt_text() is some(due) { line.add(" {due[5..]}") }
    some(line)
  })
}

fn Services.referrals_to(self, application: Str, agency: Str) -> List<Referral> {
  @deliveries.filter_map((_, delivery) => {
    message = json.parse(delivery.body)
    if message.at("application").text() != application { return none }
    if message.at("agency").text() != agency { return none }
    if message.at("type").text() != "referral" { return none }
    some(json.decode<Referral>(delivery.body))
  })
}

// Each referral that an agency has been sent, such as "revision 1, 5 days: trees ponds".
pub fn Services.referrals(self, application: Str, agency: Str) -> List<Text> {
  @referrals_to(application, agency)
    .map(sent => "revision {sent.revision}, {sent.allowed_days} days: {sent.parts.join(" ")}")
}

// The lines of the diary that are about a deadline.
pub fn Services.chases(self, application: Str, agency: Str) -> List<Text> {
  @diary(application, agency)
    .filter(line => line.words().get(1) is some("due" | "reminder" | "overdue"))
}

pub fn Services.last_event(self) -> Int { @events.size }

// Whether any agency has been sent a referral of that event's plans which names this part.
pub fn Services.was_referred(self, event: Int, part: Str) -> Bool {
  @deliveries.any((id, delivery) => {
    id.starts_with("{event}-")
      and json.parse(delivery.body).at("parts").items().any(named => named.text() == part)
  })
}

// The notices that have been delivered, such as "A fire not_counted 1", in order.
pub fn Services.notices(self) -> List<Text> {
  @inbox.filter(line => line.contains("not_counted")).map(line => copy line.cut(':').0)
}

pub fn Services.report_count(self) -> Int { @reports.size }

pub fn Services.report_on(self, application: Str) -> Text { @reports[application].body }

// What the register shows for a review, such as "in_review 2027-03-09".
pub fn Services.shown(self, application: Str, agency: Str) -> Text {
  report = json.parse(@report_on(application))
  review = report.at("reviews").at(agency)
  status = review.at("status").text()
  if review.at("due_on").opt_text() is some(due) { "{status} {due}" } else { status }
}

pub fn Services.chased_on(self, application: Str, agency: Str) -> Text? {
  json.parse(@report_on(application)).at("reviews").at(agency).at("chased_on").opt_text()
}

pub fn Services.unreferred_parts(self, application: Str) -> List<Text> {
  json.parse(@report_on(application)).at("unreferred_parts").decode<List<Text>>()
}

pub fn Services.is_shown_late(self, application: Str, agency: Str) -> Bool {
  report = json.parse(@report_on(application))
  report.at("reviews").at(agency).at("decision").at("late").opt_bool() else false
}

pub fn Services.questions_shown(self, application: Str, agency: Str) -> List<Int> {
  report = json.parse(@report_on(application))
  report.at("reviews").at(agency).at("questions").items().map(open => open.at("question").int())
}

// Moves on to the start of this day in March.
pub fn Services.go_to(edit self, day: Int) {
  @now = max(@now, time.Date.from_day_number(march(day)).start_of_day())
}

pub fn Services.wait(edit self, span: Duration) { @now += span }

fn Services.add_event(edit self, application: Str, kind: Str, take fields: json.Writer) {
  event = fields.put("seq", @events.size + 1).put("at", @now).put("application", application)
  @events.push(event.put("type", kind).finish())
}

// `parts` looks like "exits=a access=b".
pub fn Services.lodge(edit self, application: Str, revision: Int, parts: Str) {
  var fingerprints = json.object()
  for part in parts.words() {
    (name, fingerprint) = part.cut('=')
    fingerprints = fingerprints.put(name, fingerprint else panic("a part has a fingerprint"))
  }

  @add_event(
    application,
    "plans",
    json.object().put("revision", revision).object("parts", fingerprints),
  )
}

pub fn Services.answer(edit self, application: Str, agency: Str, question: Int, text: Str = "2 m") {
  fields = json.object().put("agency", agency).put("question", question).put("text", text)
  @add_event(application, "answer", fields)
}

pub fn Services.refer(edit self, application: Str, agency: Str) {
  @add_event(application, "refer", json.object().put("agency", agency))
}

pub fn Services.close(edit self, application: Str) {
  @add_event(application, "closed", json.object())
}

// Changes the JSON of the latest event, which the worker has yet to read.
pub fn Services.mistype(edit self, original: Str, replacement: Str) {
  event = @events.pop() else panic("there's an event")
  expect event.count(original) == 1
  @events.push(event.replace(original, replacement))
}

fn Services.add_response(
  edit self,
  application: Str,
  agency: Str,
  revision: Int,
  take fields: json.Writer,
) {
  response = fields.put("seq", @responses.size + 1).put("at", @now).put("application", application)
  @responses.push(response.put("agency", agency).put("revision", revision).finish())
}

// `fields` is the JSON of all that follows `agency`, which needn't be what PROTOCOL.md asks for.
pub fn Services.say(edit self, application: Str, agency: Str, fields: Str) {
  known = json.object().put("seq", @responses.size + 1).put("at", @now)
  start = known.put("application", application).put("agency", agency).finish().trim_suffix("}")
  @responses.push("{start},{fields}}")
}

pub fn Services.last_response(self) -> Int { @responses.size }
pub fn Services.next_question(self) -> Int { @responses.size + 1 }

// Returns the question's number.
pub fn Services.ask(edit self, application: Str, agency: Str, revision: Int) -> Int {
  fields = json.object().put("type", "question").put("text", "How wide?")
  @add_response(application, agency, revision, fields)
  @responses.size
}

// `comment` is JSON.
pub fn Services.decide(
  edit self,
  application: Str,
  agency: Str,
  revision: Int,
  verdict: Str,
  comment: Str? = none,
) {
  var fields = json.object().put("type", "decision").put("verdict", verdict)
  if comment is some(given) { fields = fields.raw("comment", given) }
  @add_response(application, agency, revision, fields)
}
