// The real program, when one of the register's events is malformed.
import server/scenarios { Peers, checkpoint }
import ./fakes { Services }
import ./harness {
  catch_up, catch_up_and_read_log, configure, fire, fire_alone, run_once, status_line,
  with_referrals,
}

with scenarios
with Peers = Services()

test "a refer that misspells agency is logged and ignored, and the plans around it are referred" {
  with_referrals(fire_alone, () => {
    Peers.go_to(2)
    Peers.lodge("DA-2", 1, "exits=a")
    Peers.refer("DA-1", "fire")
    Peers.mistype("agency", "agancy")
    Peers.lodge("DA-3", 1, "exits=a")
    expect catch_up_and_read_log().contains("ignored event 3, about DA-1,")
    expect ["DA-2", "DA-3"].all(id => Peers.shown(id, "fire") == "in_review 2027-03-16")
    expect status_line() == "DA-1: fire in_review (due 2027-03-15); not referred: trees"
  })
}

test "an answer whose text is null ends no pause and isn't passed on, and a good one still does" {
  with_referrals(fire_alone, () => {
    Peers.go_to(2)
    question = Peers.ask("DA-1", "fire", 1)
    catch_up()
    Peers.go_to(3)
    Peers.answer("DA-1", "fire", question)
    Peers.mistype(`"2 m"`, "null")
    expect catch_up_and_read_log().contains("ignored event 2, about DA-1,")
    expect Peers.shown("DA-1", "fire") == "paused"
    expect Peers.questions_shown("DA-1", "fire") == [question]

    Peers.go_to(5)
    Peers.answer("DA-1", "fire", question)
    catch_up()
    expect Peers.diary("DA-1", "fire") == ["03-01 referral 1", "03-05 answer"]
    expect Peers.shown("DA-1", "fire") == "in_review 2027-03-19"
  })
}

test "plans whose parts are null stop the feed, and the log names them" {
  with_referrals(fire_alone, () => {
    Peers.go_to(2)
    Peers.lodge("DA-2", 1, "exits=a")
    Peers.mistype(`{"exits":"a"}`, "null")
    since = checkpoint()
    result = run_once()
    expect result.exit_code == 3 and since.outgoing_calls("POST").is_empty()
    expect result.stderr.contains("event 2, about DA-2,")
  })
}

// ## Any slip in any member

// What takes the place of a member's `"NAME":`, so that its own value goes to another name.
table Slip   | json: Str {
  misspelled | `"NAMEs":`
  null       | `"NAME":null,"other":`
  boolean    | `"NAME":true,"other":`
  fraction   | `"NAME":1.5,"other":`
  too_large  | `"NAME":9223372036854775808,"other":`
  object     | `"NAME":{"seq":0,"seq":[]},"other":`
  deep       | `"NAME":DEEP,"other":`
  repeated   | `"NAME":[],"NAME":`
}

fn Slip.spoil(self, member: Str) {
  deep = "[".repeat(500) + "]".repeat(500)
  Peers.mistype("\"{member}\":", @json.replace("NAME", member).replace("DEEP", deep))
}

type Kind = plans | answer | refer | closed

// Adds event 2, which would change fire's review and send it a message.
fn Kind.record(self) {
  configure([fire.replace(`"exits"`, `"exits", "trees"`)])
  question = Peers.ask("DA-1", "fire", 1)
  catch_up()
  match self {
    :plans => Peers.lodge("DA-1", 2, "exits=b trees=a")
    :answer => Peers.answer("DA-1", "fire", question)
    :refer => Peers.refer("DA-1", "fire")
    :closed => Peers.close("DA-1")
  }
}

const unchanged = "DA-1: fire paused; not referred: trees"

test "whatever is wrong with the rest of a refer or an answer, it changes and holds up nothing" {
  with_referrals(fire_alone, () => {
    Peers.go_to(2)
    kind = each(Kind.refer, Kind.answer)
    kind.record()
    each(Slip.all).spoil(if kind is :refer { "agency" } else { each("agency", "question", "text") })
    Peers.lodge("DA-2", 1, "exits=a")

    expect catch_up_and_read_log().contains("ignored event 2, about DA-1,")
    expect status_line() == unchanged and Peers.inbox()[1..] == ["DA-2 fire referral 1"]
    expect Peers.shown("DA-2", "fire") == "in_review 2027-03-16"
    expect not catch_up_and_read_log().contains("event 2")
  })
}

// Returns the log of a run that gets no further than event 2.
fn run_and_stop() -> Text {
  Peers.lodge("DA-2", 1, "exits=a")
  since = checkpoint()
  result = run_once()
  expect result.exit_code == 3 and since.outgoing_calls("POST").is_empty()
  expect status_line() == unchanged
  result.stderr
}

test "whatever is wrong with the rest of some plans, they're named and never skipped" {
  with_referrals(fire_alone, () => {
    Peers.go_to(2)
    Kind.plans.record()
    each(Slip.all).spoil(each("revision", "parts"))
    expect run_and_stop().contains("event 2, about DA-1, is malformed")
  })
}

test "whatever is wrong with an event's heading, it's never skipped, and the log gives what it can" {
  set_time_limit(120s)
  with_referrals(fire_alone, () => {
    Peers.go_to(2)
    each(Kind.all).record()
    member = each("seq", "at", "application", "type")
    each(Slip.all).spoil(member)
    expect run_and_stop().contains(match member {
      "seq" => "an unnumbered event, about DA-1, is malformed"
      "application" => "event 2 is malformed"
      else => "event 2, about DA-1, is malformed"
    })
  })
}
