// What the worker does about a response, a part or an answer that goes astray.
import json
import server/scenarios { Behavior, Peers, set_peer, set_peer_behavior, wait }
import ./fakes { Services }
import ./harness {
  Outage, catch_up, catch_up_and_read_log, configure, fire, fire_and_water, lose_docket, put_back,
  rebuild, run_once, start_worker, status_lines, water, with_referrals,
}
import ./older_dockets { bytes_of, v3_amended }

with scenarios
with Peers = Services()

// What the register shows for fire and water, after a run on that day.
fn shown_on(day: Int) -> Text {
  Peers.go_to(day)
  catch_up()
  "{Peers.shown("DA-1", "fire")}, {Peers.shown("DA-1", "water")}"
}

// What fire has been sent since its first referral.
fn sent_to_fire() -> List<Text> {
  Peers.inbox().filter_map(line => line.strip_prefix("DA-1 fire ").map(rest => copy rest))[1..]
}

// The services go through the story of v3_amended, and it's then the 3rd.
fn with_older_docket(scene: fn()) {
  with_referrals(fire_and_water, () => {
    Peers.lodge("DA-2", 1, "exits=a trees=a Drains=a")
    catch_up()
    Peers.go_to(2)
    Peers.lodge("DA-1", 2, "exits=a drains=b")  // The exchange refused water's referral.
    for agency in ["fire", "water"] { Peers.decide("DA-1", agency, 2, "approved") }
    put_back(bytes_of(v3_amended))
    Peers.go_to(3)
    scene()
  })
}

// ## Responses that can't be read

const conditional = `"revision":1,"type":"decision","verdict":"conditional"`

test "a response that can't be read is logged and doesn't count, and the feed goes on" {
  with_referrals(fire_and_water, () => {
    Peers.go_to(2)
    Peers.say(
      "DA-1",
      "fire",
      each(
        conditional,
        `"revision":1,"type":"note","verdict":"approved"`,
        `"revision":"1","type":"decision","verdict":"approved"`,
      ),
    )
    Peers.decide("DA-1", "water", 1, "approved")
    expect catch_up_and_read_log().contains("ignored response 1")
    expect shown_on(15) == "in_review 2027-03-15, approved"
    expect shown_on(16) == "overdue 2027-03-15, approved"
    expect sent_to_fire() == ["not_counted 1: revision 1"]
  })
}

type Member = revision | type | verdict | comment | text | unknown

table Value  | json: Str {
  one        | "1"
  negative   | "-1"
  fraction   | "1.5"
  too_large  | "9223372036854775808"
  exponent   | "1e999"
  null       | "null"
  boolean    | "true"
  question   | `"question"`
  decision   | `"decision"`
  approved   | `"approved"`
  empty      | `""`
  half_emoji | `"\ud83d"`
  object     | `{"seq":0,"seq":[]}`
  deep       | "DEEP"
}

// They may be missing, repeated, or of any type.
type Members = List<(Member, Value)> where 1 <= it.size <= 6

test "whatever one agency says, the others' responses count and their clocks run out" (
  members: Members,
) {
  set_time_limit(120s)
  with_referrals(fire_and_water, () => {
    fields = members.map(((member, value)) => "\"{member.name}\":{value.json}").join(",")
    Peers.lodge("DA-2", 1, "drains=a")
    Peers.say("DA-1", "fire", fields.replace("DEEP", "[".repeat(500) + "]".repeat(500)))
    Peers.decide("DA-1", "water", 1, "approved")
    expect shown_on(1).ends_with(", approved") and shown_on(9).ends_with(", approved")
    expect Peers.shown("DA-2", "water") == "overdue 2027-03-08"
  })
}

test "a response whose number, time, application or agency can't be read is an outage" {
  with_referrals(fire_and_water, () => {
    members = [`"seq":1`, `"at":"2027-03-02T00:00:00Z"`, `"application":"DA-1"`, `"agency":"fire"`]
    bad = each(members)
    in_its_place = each(`"other":1`, "{bad.cut(':').0}:[]")
    item = "\{{members.join(",").replace(bad, in_its_place)},{conditional}}"
    body = `{"items":[ITEM],"has_more":false,"as_of":"2027-04-01T00:00:00Z"}`.replace("ITEM", item)
    set_peer_behavior("exchange", Behavior { path: "/feed", body })
    result = run_once()
    expect result.exit_code == 3 and Peers.shown("DA-1", "water") == "in_review 2027-03-08"
    expect result.stderr.contains("response 1") == (bad != members[0])
    expect result.stderr.contains(", about DA-1,") == (bad != members[2])

    set_peer_behavior("exchange", Behavior { path: "/feed" })
    Peers.decide("DA-1", "fire", 1, "approved")
    expect shown_on(2) == "approved, in_review 2027-03-08"
  })
}

// ## Telling an agency that its response didn't count

test "an agency that names plans it was never sent is told once, and its clock runs on" {
  with_referrals(fire_and_water, () => {
    Peers.go_to(2)
    Peers.lodge("DA-1", 2, "exits=a drains=b")
    catch_up()
    Peers.go_to(3)
    Peers.decide("DA-1", "fire", 2, "approved")
    expect shown_on(3) == "in_review 2027-03-15, in_review 2027-03-09"
    expect sent_to_fire() == ["not_counted 1: revision 1"]
    expect Peers.delivered("response-1-fire")
      == `{"type":"not_counted","id":"response-1-fire","application":"DA-1","agency":"fire",`
        + `"response":1,"revision":1}`

    catch_up()
    _ = rebuild()
    Peers.go_to(4)
    Peers.decide("DA-1", "fire", 1, "approved")
    expect shown_on(4) == "approved, in_review 2027-03-09"
    expect Peers.report_on("DA-1").contains(`"responded_on":"2027-03-04","late":false`)
    expect sent_to_fire() == ["not_counted 1: revision 1"]
  })
}

// On the 2nd, revision 2 changes fire's part. Fire approves `revision` on the 3rd. The worker runs
// on both days, and exits with that code.
fn amend_and_approve(revision: Int, exit_code: Int) {
  Peers.go_to(2)
  Peers.lodge("DA-1", 2, "exits=b drains=a")
  expect run_once().exit_code == exit_code
  Peers.go_to(3)
  Peers.decide("DA-1", "fire", revision, "approved")
  expect run_once().exit_code == exit_code
}

test "an agency isn't told of a decision on older plans that it had been sent" {
  with_referrals(fire_and_water, () => {
    amend_and_approve(1, exit_code: 0)
    expect Peers.shown("DA-1", "fire") == "in_review 2027-03-16"
    expect sent_to_fire() == ["referral 2"]
  })
}

test "an agency isn't told of a decision that a lost receipt turns out to support" {
  with_referrals(fire_and_water, () => {
    Peers.loses_replies = true
    amend_and_approve(2, exit_code: 3)
    Peers.loses_replies = false
    expect shown_on(4) == "approved, in_review 2027-03-08" and sent_to_fire() == ["referral 2"]
    expect Peers.report_on("DA-1").contains(`"responded_on":"2027-03-03"`)
  })
}

test "an agency that decided before its referral got through is told after it" {
  with_referrals(fire_and_water, () => {
    Peers.message_trouble["2-fire"] = :refuses
    amend_and_approve(2, exit_code: 3)
    expect sent_to_fire().is_empty()

    Peers.message_trouble.clear()
    expect shown_on(4) == "in_review 2027-03-18, in_review 2027-03-08"
    expect sent_to_fire() == ["referral 2", "not_counted 1: revision 2"]
  })
}

test "a notice waits behind a message that's refused, and holds up no other agency's" {
  with_referrals(fire_and_water, () => {
    Peers.message_trouble["2-fire"] = :refuses
    Peers.answer("DA-1", "fire", Peers.ask("DA-1", "fire", 1))
    for agency in ["fire", "water"] { Peers.say("DA-1", agency, conditional) }
    expect run_once().exit_code == 3
    expect Peers.inbox()[2..] == ["DA-1 water not_counted 3: revision 1"]

    Peers.message_trouble.clear()
    catch_up()
    expect sent_to_fire() == ["answer 1: 2 m", "not_counted 2: revision 1"]
  })
}

test "a decision that its agency was told of doesn't come to count, however soon the plans follow" {
  with_referrals(fire_and_water, () => {
    Peers.decide("DA-1", "fire", 2, "approved")
    catch_up()
    Peers.lodge("DA-1", 2, "exits=b drains=a")
    expect shown_on(1) == "in_review 2027-03-15, in_review 2027-03-08"
    expect sent_to_fire() == ["not_counted 1: revision 1", "referral 2"]
  })
}

test "a rebuild doesn't repeat a notice, though the agency has had another referral since" {
  with_referrals(fire_and_water, () => {
    Peers.say("DA-1", "fire", conditional)
    catch_up()
    Peers.lodge("DA-1", 2, "exits=b drains=a")
    _ = rebuild()
    expect sent_to_fire() == ["not_counted 1: revision 1", "referral 2"]
  })
}

test "an agency with no review of an open application isn't told, whenever its response is read" {
  with_referrals(fire_and_water, () => {
    Peers.lodge("DA-2", 1, "drains=a")
    Peers.close("DA-1")
    for application in ["DA-1", "DA-2", "DA-3"] {
      Peers.say(application, "fire", conditional)
      Peers.decide(application, "fire", 2, "approved")
    }

    if each(true, false) { catch_up() }
    Peers.go_to(2)
    Peers.lodge("DA-2", 2, "exits=a drains=a")
    catch_up()
    _ = rebuild()
    expect Peers.notices().is_empty()
  })
}

test "an agency is told only of the responses that an earlier version hadn't taken" {
  with_older_docket(() => {
    Peers.say("DA-1", "fire", conditional)
    expect shown_on(3) == "in_review 2027-03-15, in_review 2027-03-10"
    expect Peers.inbox()[3..].sorted()
      == ["DA-1 fire not_counted 3: revision 1", "DA-1 water referral 2"]
  })
}

test "an earlier version's decision on plans that hadn't been sent closes nothing once they are" {
  with_older_docket(() => {
    Peers.refer("DA-1", "fire")
    expect shown_on(3) == "in_review 2027-03-17, in_review 2027-03-10"
  })
}

type Delivery = works | refuses | loses_replies
type Named = Int where 0 <= it <= 4

type Turn =
  | amend(changes_exits: Bool)
  | approve(Named)
  | say_something_unreadable
  | run(Delivery, loses_docket: Bool)

type Turns = List<Turn> where it.size <= 16

// What's owed is judged from the agency's side, by what was in its inbox when it responded.
test "however its messages fare, an agency is told once of just the responses that don't count" (
  turns: Turns,
) {
  set_time_limit(120s)
  with_referrals(fire_and_water, () => {
    var revision = 1, exits = 1, owed = List<Text>()
    for turn in turns {
      notice = "DA-1 fire not_counted {Peers.last_response() + 1}"
      match turn {
        :amend(changes_exits) => {
          revision += 1
          if changes_exits { exits = revision }
          Peers.lodge("DA-1", revision, "exits={exits} drains=a")
        }
        :approve(named) => {
          Peers.decide("DA-1", "fire", named, "approved")
          if not Peers.inbox().has("DA-1 fire referral {named}") { owed.push(notice) }
        }
        :say_something_unreadable => {
          Peers.say("DA-1", "fire", conditional)
          owed.push(notice)
        }
        :run(delivery, loses_docket) => {
          if loses_docket { lose_docket() }
          Peers.message_trouble.clear()
          if delivery is :refuses { Peers.message_trouble["fire"] = :refuses }
          Peers.loses_replies = delivery is :loses_replies
          _ = run_once(if loses_docket { "--rebuild" } else { "" })
        }
      }

      Peers.wait(2s)
    }

    Peers.message_trouble.clear()
    Peers.loses_replies = false
    catch_up()
    expect Peers.notices().sorted() == owed.sorted()
  })
}

// ## Parts that reach nobody

// `parts` is the JSON of a list.
fn give_water(parts: Str) { configure([fire, water.replace(`["drains"]`, parts)]) }

test "a part that's referred to nobody is logged and listed, until an amendment takes it off" {
  with_referrals(fire_and_water, () => {
    Peers.lodge("DA-2", 1, "exits=a trees=a Drains=a")
    expect catch_up_and_read_log()
      .contains("parts of DA-2 that were referred to nobody: Drains, trees\n")
    expect Peers.unreferred_parts("DA-2") == ["Drains", "trees"]
    expect Peers.unreferred_parts("DA-1") == []
    expect status_lines()[..2] == [
      "DA-1: fire in_review (due 2027-03-15), water in_review (due 2027-03-08)",
      "DA-2: fire in_review (due 2027-03-15); not referred: Drains, trees",
    ]

    give_water(`["drains", "Drains"]`)
    catch_up()
    expect Peers.inbox().size == 3 and Peers.unreferred_parts("DA-2") == ["Drains", "trees"]

    Peers.go_to(2)
    Peers.lodge("DA-2", 2, "exits=a trees=a drains=a")
    catch_up()
    expect Peers.shown("DA-2", "water") == "in_review 2027-03-09"
    expect Peers.unreferred_parts("DA-2") == ["trees"]
  })
}

test "unreferred parts are in code point order" {
  with_referrals(fire_and_water, () => {
    Peers.lodge("DA-2", 1, "\u{1f333}=a \u{ff21}=a \u{e9}=a z=a Z=a")
    catch_up()
    expect Peers.unreferred_parts("DA-2") == ["Z", "z", "\u{e9}", "\u{ff21}", "\u{1f333}"]
  })
}

test "an older docket's unreferred parts go by the first config, even if that run read nothing" {
  with_older_docket(() => {
    for service in ["register", "exchange"] { set_peer(service, :down) }
    expect run_once().exit_code == 3
    expect status_lines()[1].ends_with("; not referred: Drains, trees")

    for service in ["register", "exchange"] { set_peer(service, :ok) }
    give_water(`["Drains"]`)
    catch_up()
    expect Peers.unreferred_parts("DA-2") == ["Drains", "trees"]
    expect Peers.unreferred_parts("DA-1") == []
  })
}

test "an older docket's part is listed if the only agency that now covers it was sent nothing" {
  with_older_docket(() => {
    give_water(`["drains", "Drains"]`)
    catch_up()
    expect Peers.unreferred_parts("DA-2") == ["Drains", "trees"]
  })
}

type Part = exits | drains | trees
type Fingerprint = a | b

type Edit = set_part(Part, Fingerprint?) | give_water(List<Part>) | run

type Edits = List<Edit> where it.size <= 16

// What's expected is judged by the referrals that arrived, and not by the config.
test "however plans and the config change, each part has been referred as it stands, or is listed" (
  edits: Edits,
) {
  set_time_limit(120s)
  with_referrals(fire_and_water, () => {
    // Each part's fingerprint, and the event that gave it that. Each event is a new revision.
    var plans = Map<Text, (Fingerprint, Int)>()
    for name in ["exits", "drains"] { plans[name] = (:a, 1) }

    for change in edits + [:run] {
      match change {
        :set_part(part, fingerprint) => {
          event = Peers.last_event() + 1
          match fingerprint {
            some(given) => if plans.get(part.name)?.0 != given { plans[part.name] = (given, event) }
            none => _ = plans.swap_remove(part.name)
          }

          Peers.lodge("DA-1", event, plans.map((name, kept) => "{name}={kept.0}").join(" "))
        }
        :give_water(parts) => give_water(json.encode(parts.map(part => part.name)))
        :run => {
          catch_up()
          unsent = plans.keys().filter(name => not Peers.was_referred(plans[name].1, name))
          expect Peers.unreferred_parts("DA-1") == unsent.sorted()
        }
      }
    }
  })
}

// ## Answers that match no question

// The numbers of the events that this log says match no question, such as "2".
fn strays_in(log: Str) -> List<Text> {
  log.lines()
    .filter(line => line.contains("matches no question"))
    .map(line => copy line.words().list()[1])
}

test "an answer that matches no question of its agency's is passed on, and logged once" {
  with_referrals(fire_and_water, () => {
    is_feed_down = each(false, true)
    if is_feed_down { Peers.feed_breaks_at = ("exchange", 0) }
    Peers.go_to(2)
    question = Peers.ask("DA-1", "fire", 1)
    expect strays_in(run_once().stderr) == []

    Peers.go_to(3)
    Peers.answer("DA-1", "fire", 9)
    Peers.answer("DA-1", "water", question)
    expect strays_in(run_once().stderr).sorted() == if is_feed_down { [] } else { ["2", "3"] }
    expect Peers.inbox()[2..].sorted() == ["DA-1 fire answer 9: 2 m", "DA-1 water answer 1: 2 m"]
    expect is_feed_down or Peers.shown("DA-1", "fire") == "paused"

    Peers.go_to(4)
    Peers.answer("DA-1", "fire", question)
    expect strays_in(run_once().stderr) == []

    Peers.feed_breaks_at = none
    expect strays_in(catch_up_and_read_log()).sorted() == if is_feed_down { ["2", "3"] } else { [] }
    expect Peers.shown("DA-1", "fire") == "in_review 2027-03-18"
    expect strays_in(catch_up_and_read_log()) == []
  })
}

test "a question that's asked and answered between the reads of the two feeds isn't logged" {
  with_referrals(fire_and_water, () => {
    set_peer_behavior("register", Behavior { path: "/feed", response: :slow(5s) })
    process = start_worker("--once")
    wait(2s)
    Peers.answer("DA-1", "fire", Peers.ask("DA-1", "fire", 1))
    expect process.wait_for_exit(30s) == 0 and Peers.inbox()[2..] == ["DA-1 fire answer 1: 2 m"]
    expect strays_in(process.stderr() + catch_up_and_read_log()) == []
  })
}

type Agency = fire | water
type Number = Int where 1 <= it <= 3
type Move = ask(Agency) | answer(Agency, Number) | run(Outage)
type Moves = List<Move> where it.size <= 14

test "whatever is asked and answered, the first full run logs just the answers with no question" (
  moves: Moves,
  then_closes: Bool,
) {
  set_time_limit(120s)
  with_referrals(fire_and_water, () => {
    var asked = List<(Agency, Int)>(), answers = List<(Int, (Agency, Int))>()
    for index, move in moves + [:run(:neither), :run(:neither)] {
      if then_closes and index == moves.size { Peers.close("DA-1") }
      match move {
        :ask(agency) => asked.push((agency, Peers.ask("DA-1", agency.name, 1)))
        :answer(agency, number) => {
          Peers.answer("DA-1", agency.name, number, "move {index}")
          answers.push((Peers.last_event(), (agency, number)))
        }
        :run(outage) => {
          outage.begin()
          var strays = List<Text>()
          if outage is :neither {
            strays = answers.filter(((_, about)) => not asked.has(about)).map(((seq, _)) => "{seq}")
            answers.clear()
          }

          expect strays_in(run_once().stderr).sorted() == strays.sorted()
        }
      }
    }
  })
}
