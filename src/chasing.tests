// The real program, as it tells agencies their deadlines and chases them.
import server/scenarios { Peers, read_file_bytes, remove_file, run_command, set_peer, write_file }
import ./fakes { Services }
import ./main

with scenarios
with Peers = Services()

const fire_chase = `{"before": [3, 1], "every": 5}`

// Each argument is JSON, and an agency has no `chase` if it's none.
fn configure(fire: Str? = fire_chase, water: Str? = none, holidays: Str = "[]") {
  text = `{"time_zone": "UTC", "holidays": HOLIDAYS, "agencies": {`
    + `"fire": {"days": 10, "parts": ["exits"]FIRE}, "water": {"days": 5, "parts": ["drains"]WATER}}}`
  write_file(
    "config.json",
    text
      .replace("HOLIDAYS", holidays)
      .replace("FIRE", member(fire))
      .replace("WATER", member(water)),
  )
}

fn member(schedule: Str?) -> Text {
  if schedule is some(given) { ", \"chase\": {given}" } else { "" }
}

const ninth = `["2027-03-09"]`

fn run_on(day: Int) -> Int {
  Peers.go_to(day)
  run_command("run --config config.json --data data --once").exit_code
}

fn run_daily(first: Int, last: Int) {
  for day in first..=last { expect run_on(day) == 0 }
}

// On Monday the 1st, DA-1 is lodged. Fire will have until the 15th, and water until the 8th.
fn with_plans(scene: fn()) {
  fakes.with_services(main.main, () => {
    configure()
    Peers.lodge("DA-1", 1, "exits=a drains=a")
    scene()
  })
}

fn with_referrals(scene: fn()) {
  with_plans(() => {
    expect run_on(1) == 0
    scene()
  })
}

// What fire has been sent since its first referral and `due`.
fn sent_to_fire() -> List<Text> { Peers.diary("DA-1", "fire")[2..] }

// ## Telling an agency its deadline

test "the run that refers an application tells the agencies that have a chase when they're due" {
  with_referrals(() => {
    run_daily(1, 2)
    expect Peers.diary("DA-1", "fire") == ["03-01 referral 1", "03-01 due 1 03-15"]
    expect Peers.diary("DA-1", "water") == ["03-01 referral 1"]

    id = "due-1803859200002000-20892-1-4-DA-1-fire"
    expect Peers.delivered(id)
      == `{"id":"ID","application":"DA-1","agency":"fire","type":"due",`.replace("ID", id)
        + `"revision":1,"due_on":"2027-03-15","as_of":"2027-03-01T00:00:00.002Z"}`
  })
}

test "each referral has its own due, even if the date is the same" {
  with_referrals(() => {
    Peers.lodge("DA-1", 2, "exits=b drains=a")
    expect run_on(1) == 0 and sent_to_fire() == ["03-01 referral 2", "03-01 due 2 03-15"]
  })
}

test "a pause brings a new due after its answer, unless it leaves the date as it was" {
  with_referrals(() => {
    Peers.go_to(6)
    on_saturday = Peers.ask("DA-1", "fire", 1)
    expect run_on(6) == 0
    Peers.answer("DA-1", "fire", on_saturday)
    expect run_on(8) == 0
    Peers.answer("DA-1", "fire", Peers.ask("DA-1", "fire", 1))
    expect run_on(8) == 0
    expect sent_to_fire() == ["03-08 answer", "03-08 answer", "03-08 due 1 03-16"]
  })
}

test "a due that has no receipt is tried again, and arrives once" {
  with_referrals(() => {
    configure(holidays: ninth)
    Peers.loses_replies = true
    expect run_on(2) == 3
    Peers.loses_replies = false
    expect run_on(3) == 0 and sent_to_fire() == ["03-02 due 1 03-16"]
  })
}

test "a due that's refused holds up no other message, and is dropped once it's stale" {
  with_plans(() => {
    Peers.refused_type = "due"
    expect run_on(1) == 3 and Peers.shown("DA-1", "fire") == "in_review 2027-03-15"
    Peers.lodge("DA-1", 2, "exits=b drains=a")
    expect run_on(2) == 3
    Peers.refused_type = none
    expect run_on(3) == 0
    expect Peers.diary("DA-1", "fire")
      == ["03-01 referral 1", "03-02 referral 2", "03-03 due 2 03-16"]
  })
}

test "a due waits for both feeds, and for the agency's other messages" {
  with_referrals(() => {
    configure(holidays: ninth)
    Peers.feed_breaks_at = each(("register", 1), ("exchange", 0))
    expect run_on(2) == 3

    Peers.feed_breaks_at = none
    Peers.refused_type = "not_counted"
    Peers.decide("DA-1", "fire", 7, "approved")
    expect run_on(3) == 3

    Peers.refused_type = none
    expect run_on(4) == 0 and sent_to_fire() == ["03-04 not_counted 1", "03-04 due 1 03-16"]
  })
}

test "a docket that's put back tells the agency a date that's new to it" {
  with_referrals(() => {
    backup = read_file_bytes("data/docket") else panic("it was just saved")
    configure(holidays: ninth)
    expect run_on(2) == 0

    write_file("data/docket", backup)
    configure(holidays: `["2027-03-09", "2027-03-10"]`)
    run_daily(3, 4)
    expect sent_to_fire() == ["03-02 due 1 03-16", "03-03 due 1 03-17"]
  })
}
