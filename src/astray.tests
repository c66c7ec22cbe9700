// What the worker does about a response, a part or an answer that goes astray, and a lost docket.
import server/scenarios {
  Behavior, CommandResult, Peers, run_command, set_peer_behavior, write_file,
}
import ./fakes { Services }
import ./main

with scenarios
with Peers = Services()

const config_text = `{"time_zone": "UTC", "holidays": [], "agencies": {`
  + `"fire": {"days": 10, "parts": ["exits"]}, "water": {"days": 5, "parts": ["drains"]}}}`

fn run_once() -> CommandResult { run_command("run --config config.json --data data --once") }

// Returns the log of a run that finishes its work.
fn catch_up() -> Text {
  result = run_once()
  expect result.exit_code == 0
  result.stderr
}

// On Monday the 1st, DA-1 is referred to fire, which has until the 15th, and water, until the 8th.
fn with_referrals(scene: fn()) {
  fakes.with_services(main.main, () => {
    write_file("config.json", config_text)
    Peers.lodge("DA-1", 1, "exits=a drains=a")
    _ = catch_up()
    scene()
  })
}

// What the register shows for fire and water, after a run on that day.
fn shown_on(day: Int) -> Text {
  Peers.go_to(day)
  _ = catch_up()
  "{Peers.shown("DA-1", "fire")}, {Peers.shown("DA-1", "water")}"
}

// ## Responses that can't be read

const conditional = `"revision":1,"type":"decision","verdict":"conditional"`

test "a response that can't be read is logged and doesn't count, and the feed goes on" {
  with_referrals(() => {
    Peers.go_to(2)
    Peers.say(
      "DA-1",
      "fire",
      each(
        conditional,
        `"revision":1,"type":"note","verdict":"approved"`,
        `"revision":"1","type":"decision","verdict":"approved"`,
      ),
    )
    Peers.decide("DA-1", "water", 1, "approved")
    expect catch_up().contains("ignored response 1")
    expect shown_on(15) == "in_review 2027-03-15, approved"
    expect shown_on(16) == "overdue 2027-03-15, approved"
  })
}

type Member = revision | type | verdict | comment | text | unknown

table Value  | json: Str {
  one        | "1"
  negative   | "-1"
  fraction   | "1.5"
  too_large  | "9223372036854775808"
  exponent   | "1e999"
  null       | "null"
  boolean    | "true"
  question   | `"question"`
  decision   | `"decision"`
  approved   | `"approved"`
  empty      | `""`
  half_emoji | `"\ud83d"`
  object     | `{"seq":0,"seq":[]}`
  deep       | "DEEP"
}

// They may be missing, repeated, or of any type.
type Members = List<(Member, Value)> where 1 <= it.size <= 6

test "whatever one agency says, the others' responses count and their clocks run out" (
  members: Members,
) {
  set_time_limit(120s)
  with_referrals(() => {
    fields = members.map(((member, value)) => "\"{member.name}\":{value.json}").join(",")
    Peers.lodge("DA-2", 1, "drains=a")
    Peers.say("DA-1", "fire", fields.replace("DEEP", "[".repeat(500) + "]".repeat(500)))
    Peers.decide("DA-1", "water", 1, "approved")
    expect shown_on(1).ends_with(", approved") and shown_on(9).ends_with(", approved")
    expect Peers.shown("DA-2", "water") == "overdue 2027-03-08"
  })
}

test "a response whose number, time, application or agency can't be read is an outage" {
  with_referrals(() => {
    members = [`"seq":1`, `"at":"2027-03-02T00:00:00Z"`, `"application":"DA-1"`, `"agency":"fire"`]
    bad = each(members)
    in_its_place = each(`"other":1`, "{bad.cut(':').0}:[]")
    item = "\{{members.join(",").replace(bad, in_its_place)},{conditional}}"
    body = `{"items":[ITEM],"has_more":false,"as_of":"2027-04-01T00:00:00Z"}`.replace("ITEM", item)
    set_peer_behavior("exchange", Behavior { path: "/feed", body })
    expect run_once().exit_code == 3 and Peers.shown("DA-1", "water") == "in_review 2027-03-08"

    set_peer_behavior("exchange", Behavior { path: "/feed" })
    Peers.decide("DA-1", "fire", 1, "approved")
    expect shown_on(2) == "approved, in_review 2027-03-08"
  })
}
