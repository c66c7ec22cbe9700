// The real program, as it tells agencies their deadlines and chases them.
import server/scenarios { Behavior, Peers, becomes_true, set_peer, set_peer_behavior, wait }
import ./fakes { Services }
import ./harness {
  Setup, back_up, catch_up_on, chased, config_of, configure, fire, fire_and_water, lose_docket,
  put_back, run_daily, run_on, start_worker, status_line, water, with_plans, with_referrals,
}
import ./older_dockets { bytes_of, v4_referred }

with scenarios
with Peers = Services()

const chased_fire = chased(fire, `{"before": [3, 1], "every": 5}`)

// Fire will have until the 15th, and water, which isn't chased, until the 8th.
const chasing = Setup { ..fire_and_water, config: config_of([chased_fire, water]) }

const ninth = `["2027-03-09"]`

// What fire has been sent since its first referral and `due`.
fn sent_to_fire() -> List<Text> { Peers.diary("DA-1", "fire")[2..] }

// ## Telling an agency its deadline

test "the run that refers an application tells the agencies that have a chase when they're due" {
  with_referrals(chasing, () => {
    run_daily(1, 2)
    expect Peers.diary("DA-1", "fire") == ["03-01 referral 1", "03-01 due 1 03-15"]
    expect Peers.diary("DA-1", "water") == ["03-01 referral 1"]

    id = "due-1803859200002000-20892-1-4-DA-1-fire"
    expect Peers.delivered(id)
      == `{"id":"ID","application":"DA-1","agency":"fire","type":"due",`.replace("ID", id)
        + `"revision":1,"due_on":"2027-03-15","as_of":"2027-03-01T00:00:00.002Z"}`
  })
}

test "each referral has its own due, even if the date is the same" {
  with_referrals(chasing, () => {
    Peers.lodge("DA-1", 2, "exits=b drains=a")
    expect run_on(1).exit_code == 0 and sent_to_fire() == ["03-01 referral 2", "03-01 due 2 03-15"]
  })
}

test "a pause brings a new due after its answer, unless it leaves the date as it was" {
  with_referrals(chasing, () => {
    Peers.go_to(6)
    on_saturday = Peers.ask("DA-1", "fire", 1)
    catch_up_on(6)
    Peers.answer("DA-1", "fire", on_saturday)
    catch_up_on(8)
    Peers.answer("DA-1", "fire", Peers.ask("DA-1", "fire", 1))
    catch_up_on(8)
    expect sent_to_fire() == ["03-08 answer", "03-08 answer", "03-08 due 1 03-16"]
  })
}

test "a due that has no receipt is tried again, and arrives once" {
  with_referrals(chasing, () => {
    configure([chased_fire, water], holidays: ninth)
    Peers.loses_replies = true
    expect run_on(2).exit_code == 3
    Peers.loses_replies = false
    expect run_on(3).exit_code == 0 and sent_to_fire() == ["03-02 due 1 03-16"]
  })
}

test "a due that's refused holds up no other message, and is dropped once it's stale" {
  with_plans(chasing, () => {
    Peers.message_trouble["due"] = :refuses
    expect run_on(1).exit_code == 3 and Peers.shown("DA-1", "fire") == "in_review 2027-03-15"
    Peers.lodge("DA-1", 2, "exits=b drains=a")
    expect run_on(2).exit_code == 3
    Peers.message_trouble.clear()
    catch_up_on(3)
    expect Peers.diary("DA-1", "fire")
      == ["03-01 referral 1", "03-02 referral 2", "03-03 due 2 03-16"]
  })
}

test "a due waits for both feeds, and for the agency's other messages" {
  with_referrals(chasing, () => {
    configure([chased_fire, water], holidays: ninth)
    Peers.feed_breaks_at = each(("register", 1), ("exchange", 0))
    expect run_on(2).exit_code == 3

    Peers.feed_breaks_at = none
    Peers.message_trouble["not_counted"] = :refuses
    Peers.decide("DA-1", "fire", 7, "approved")
    expect run_on(3).exit_code == 3

    Peers.message_trouble.clear()
    expect run_on(4).exit_code == 0
      and sent_to_fire() == ["03-04 not_counted 1", "03-04 due 1 03-16"]
  })
}

test "a docket that's put back tells the agency a date that's new to it" {
  with_referrals(chasing, () => {
    backup = back_up()
    configure([chased_fire, water], holidays: ninth)
    catch_up_on(2)

    put_back(backup)
    configure([chased_fire, water], holidays: `["2027-03-09", "2027-03-10"]`)
    run_daily(3, 4)
    expect sent_to_fire() == ["03-02 due 1 03-16", "03-03 due 1 03-17"]
  })
}

// ## Reminders and overdue warnings

// What fire is sent in March if nothing happens.
const unanswered: List<Text> = [
  "03-10 reminder 1 03-15",
  "03-12 reminder 1 03-15",
  "03-16 overdue 1 03-15",
  "03-22 overdue 1 03-15",
  "03-29 overdue 1 03-15",
]

test "an agency that doesn't respond is reminded, and then told that it's overdue" {
  with_referrals(chasing, () => {
    run_daily(2, 31)
    expect sent_to_fire() == unanswered and Peers.diary("DA-1", "water") == ["03-01 referral 1"]

    for (kind, days) in [("reminder", 3), ("overdue", 5)] {
      id = "{kind}-{days}-20892-1-4-DA-1-fire"
      expect Peers.delivered(id)
        == `{"id":"ID","application":"DA-1","agency":"fire","type":"TYPE",`
            .replace("ID", id)
            .replace("TYPE", kind)
          + `"revision":1,"due_on":"2027-03-15"}`
    }
  })
}

// Fire asks a question on one day and is answered on another. The worker runs on each day up to
// that.
fn ask_and_answer(asked_on: Int, answered_on: Int) {
  run_daily(2, asked_on - 1)
  Peers.go_to(asked_on)
  question = Peers.ask("DA-1", "fire", 1)
  run_daily(asked_on, answered_on - 1)
  Peers.go_to(answered_on)
  Peers.answer("DA-1", "fire", question)
}

test "an agency isn't chased while it waits for an answer, or once it has decided" {
  with_referrals(chasing, () => {
    ask_and_answer(11, 17)
    run_daily(17, 21)
    Peers.go_to(22)
    Peers.decide("DA-1", "fire", 1, "approved")
    run_daily(22, 31)
    expect sent_to_fire() == [
      "03-10 reminder 1 03-15",
      "03-17 answer",
      "03-17 due 1 03-22",
      "03-17 reminder 1 03-22",
      "03-19 reminder 1 03-22",
    ]
  })
}

test "an agency that asks when it's already overdue isn't chased until it's answered" {
  with_referrals(chasing, () => {
    ask_and_answer(17, 24)
    run_daily(24, 31)
    expect sent_to_fire()
      == unanswered[..3] + ["03-24 answer", "03-24 overdue 1 03-15", "03-29 overdue 1 03-15"]
  })
}

fn amend_on_the_eleventh(parts: Str) {
  run_daily(2, 10)
  Peers.go_to(11)
  Peers.lodge("DA-1", 2, parts)
}

test "a review that reopens is chased for its new deadline" {
  with_referrals(chasing, () => {
    amend_on_the_eleventh("exits=b drains=a")
    run_daily(11, 22)
    expect sent_to_fire()[1..]
      == ["03-11 referral 2", "03-11 due 2 03-25", "03-22 reminder 2 03-25"]
  })
}

test "an amendment of another agency's part changes no chase" {
  with_referrals(chasing, () => {
    amend_on_the_eleventh("exits=a drains=b")
    run_daily(11, 31)
    expect sent_to_fire() == unanswered
  })
}

test "of the reminders that were missed, only the latest is sent" {
  with_referrals(chasing, () => {
    run_daily(13, 15)
    expect sent_to_fire() == ["03-13 reminder 1 03-15"]
  })
}

test "a review that's found overdue gets one warning, and no reminder" {
  with_referrals(chasing, () => {
    run_daily(24, 31)
    expect sent_to_fire() == ["03-24 overdue 1 03-15", "03-29 overdue 1 03-15"]
  })
}

test "an agency isn't chased while its decision can't be read" {
  with_referrals(chasing, () => {
    run_daily(2, 8)
    Peers.feed_breaks_at = ("exchange", 0)
    for day in 9..=16 {
      expect run_on(day).exit_code == 3
      if day == 15 { Peers.decide("DA-1", "fire", 1, "approved") }
    }

    Peers.feed_breaks_at = none
    run_daily(17, 31)
    expect sent_to_fire().is_empty()
  })
}

test "a reminder that's refused holds up no referral, and is never sent stale" {
  with_referrals(chasing, () => {
    Peers.message_trouble["reminder"] = :refuses
    run_daily(2, 9)
    expect run_on(10).exit_code == 3
    Peers.go_to(11)
    Peers.lodge("DA-1", 2, "exits=b drains=a")
    catch_up_on(11)

    Peers.message_trouble.clear()
    run_daily(12, 21)
    expect sent_to_fire() == ["03-11 referral 2", "03-11 due 2 03-25"]
  })
}

type News = nothing | decision | question | new_date | closing

test "a reminder that's refused is tried again only while it's owed" {
  with_referrals(chasing, () => {
    Peers.message_trouble["reminder"] = :refuses
    expect run_on(10).exit_code == 3
    Peers.message_trouble.clear()

    news = each(News.all)
    match news {
      :nothing => {}
      :decision => Peers.decide("DA-1", "fire", 1, "objected")
      :question => _ = Peers.ask("DA-1", "fire", 1)
      :new_date => configure([chased_fire, water], holidays: `["2027-03-08", "2027-03-09"]`)
      :closing => Peers.close("DA-1")
    }

    catch_up_on(11)
    expect sent_to_fire() == match news {
      :nothing => ["03-11 reminder 1 03-15"]
      :decision | :question => []
      :new_date => ["03-11 due 1 03-17"]
      :closing => ["03-11 closed"]
    }
  })
}

test "an agency is told each time that the calendar moves its deadline, even back again" {
  with_referrals(chasing, () => {
    configure([chased_fire, water], holidays: ninth)
    Peers.loses_replies = each(false, true)
    expect run_on(2).exit_code == if Peers.loses_replies { 3 } else { 0 }

    Peers.loses_replies = false
    configure([chased_fire, water])
    run_daily(3, 16)
    expect Peers.last_due("DA-1", "fire")?.due_on == "2027-03-15"

    configure([chased_fire, water], holidays: ninth)
    run_daily(17, 23)
    expect sent_to_fire()
      == ["03-02 due 1 03-16", "03-03 due 1 03-15"]
        + unanswered[..3]
        + ["03-17 due 1 03-16", "03-17 overdue 1 03-16", "03-23 overdue 1 03-16"]
  })
}

test "a deadline that comes back doesn't bring back its reminders" {
  with_referrals(chasing, () => {
    catch_up_on(10)
    configure([chased_fire, water], holidays: `["2027-03-15"]`)
    catch_up_on(10)
    configure([chased_fire, water])
    run_daily(10, 11)
    expect sent_to_fire() == [
      "03-10 reminder 1 03-15",
      "03-10 due 1 03-16",
      "03-10 reminder 1 03-16",
      "03-10 due 1 03-15",
    ]
  })
}

test "an edit of a chase applies to an open review, but brings nothing from before what it has had" {
  with_referrals(chasing, () => {
    catch_up_on(10)
    configure([chased(fire, `{"before": [5]}`), water])
    catch_up_on(11)
    configure([chased(fire, `{"before": [0], "every": 3}`), water])
    run_daily(12, 18)
    configure([chased(fire, `{"every": 2}`), water])
    run_daily(18, 19)
    configure([fire, water])
    run_daily(20, 31)
    expect sent_to_fire() == [
      "03-10 reminder 1 03-15",
      "03-15 reminder 1 03-15",
      "03-16 overdue 1 03-15",
      "03-18 overdue 1 03-15",
      "03-19 overdue 1 03-15",
    ]
  })
}

test "the run that refers an application also sends a reminder whose day has come" {
  with_plans(chasing, () => {
    configure([chased(fire, `{"before": [30, 10]}`), water])
    expect run_on(1).exit_code == 0 and sent_to_fire() == ["03-01 reminder 1 03-15"]
    run_daily(2, 15)
    expect sent_to_fire().size == 1
  })
}

test "lost replies and rebuilds repeat no reminder or overdue warning" {
  with_referrals(chasing, () => {
    for day in 2..=31 {
      Peers.loses_replies = day == 10
      if day is 13 | 17 {
        lose_docket()
        expect run_on(day, "--rebuild").exit_code == 0
      } else {
        expect run_on(day).exit_code == if day == 10 { 3 } else { 0 }
      }
    }

    expect sent_to_fire()
      == unanswered[..2]
        + ["03-13 due 1 03-15", unanswered[2], "03-17 due 1 03-15"]
        + unanswered[3..]
  })
}

test "a docket that's put back repeats no reminder or overdue warning" {
  with_referrals(chasing, () => {
    backup = back_up()
    for day in 2..=31 {
      if day is 11 | 13 | 23 { put_back(backup) }
      catch_up_on(day)
    }

    expect sent_to_fire() == unanswered
  })
}

test "the open reviews of an earlier version's docket are chased" {
  with_plans(chasing, () => {
    configure([fire, water])
    catch_up_on(1)
    put_back(bytes_of(v4_referred))

    bad_schedule = each(`{"before": [-1]}`, `{"before": 3}`, `{"every": 0}`)
    configure([chased(fire, bad_schedule), chased(water, "\{}")])
    expect run_on(10).exit_code == 2 and Peers.inbox().size == 2

    configure([chased_fire, chased(water, "\{}")])
    run_daily(10, 31)
    expect Peers.diary("DA-1", "fire")[1..] == ["03-10 due 1 03-15"] + unanswered
    expect Peers.diary("DA-1", "water")[1..] == ["03-10 due 1 03-08", "03-10 overdue 1 03-08"]
  })
}

// ## The office's record

test "reports and status show when an agency was last chased" {
  with_referrals(chasing, () => {
    run_daily(2, 9)
    expect Peers.chased_on("DA-1", "fire") is none
    run_daily(10, 17)
    expect Peers.chased_on("DA-1", "fire") == "2027-03-16"
    expect Peers.report_on("DA-1").count("chased_on") == 1
    expect status_line()
      == "DA-1: fire overdue (due 2027-03-15, chased 2027-03-16), water overdue (due 2027-03-08)"
  })
}

test "a review keeps the day that it was chased through a pause and a decision" {
  with_referrals(chasing, () => {
    ask_and_answer(11, 17)
    expect Peers.chased_on("DA-1", "fire") == "2027-03-10"
    expect status_line().starts_with("DA-1: fire paused, water")

    run_daily(17, 21)
    Peers.go_to(22)
    Peers.decide("DA-1", "fire", 1, "approved")
    run_daily(22, 23)
    expect Peers.chased_on("DA-1", "fire") == "2027-03-19"
  })
}

test "a review that reopens no longer shows as chased" {
  with_referrals(chasing, () => {
    reopens = each(true, false)
    amend_on_the_eleventh(if reopens { "exits=b drains=a" } else { "exits=a drains=b" })
    catch_up_on(11)
    expect Peers.chased_on("DA-1", "fire") == if reopens { none } else { some("2027-03-10") }
  })
}

test "a reminder counts as a chase from when it was accepted, once there's a receipt" {
  with_referrals(chasing, () => {
    was_accepted = each(true, false)
    if was_accepted {
      Peers.loses_replies = true
    } else {
      Peers.message_trouble["reminder"] = :refuses
    }

    for _ in 0..2 {
      expect run_on(10).exit_code == 3 and Peers.chased_on("DA-1", "fire") is none
    }

    Peers.loses_replies = false
    Peers.message_trouble.clear()
    catch_up_on(11)
    day = if was_accepted { 10 } else { 11 }
    expect status_line().contains("fire in_review (due 2027-03-15, chased 2027-03-{day})")
  })
}

test "a receipt that comes late doesn't take the place of a newer one" {
  with_referrals(chasing, () => {
    Peers.loses_replies = true
    expect run_on(10).exit_code == 3
    Peers.loses_replies = false
    configure([chased_fire, water], holidays: `["2027-03-15"]`)
    catch_up_on(11)

    configure([chased_fire, water])
    catch_up_on(11)
    expect status_line().contains("fire in_review (due 2027-03-15, chased 2027-03-11)")
  })
}

// ## Keeping out of the way

fn lodge_for_fire(count: Int) {
  for number in 0..count { Peers.lodge("B{number}", 1, "exits=a") }
}

fn dues_sent() -> Int { Peers.inbox().count(line => line.contains(" due ")) }

test "chases that hang delay no report, and no referral or answer of the next pass" {
  with_referrals(chasing, () => {
    Peers.message_trouble["due"] = :hangs
    lodge_for_fire(20)
    process = start_worker("--every 30s")
    wait(1s)
    expect Peers.report_count() == 21

    Peers.lodge("B0", 2, "exits=b")
    Peers.answer("B1", "fire", Peers.ask("B1", "fire", 1))
    wait(30s)
    expect Peers.inbox()[23..].sorted() == ["B0 fire referral 2", "B1 fire answer 1: 2 m"]

    process.signal(:term)
    expect process.wait_for_exit(1s) == 0
  })
}

test "a slow backlog of chases gets through, however often the passes come" {
  with_referrals(chasing, () => {
    configure([fire, water])
    lodge_for_fire(40)
    catch_up_on(1)

    configure([chased(fire, `{"before": [10]}`), water])
    set_peer_behavior("exchange", Behavior { path: "/messages", delay: 8s })
    process = start_worker("--every 1s")
    wait(1s)
    Peers.lodge("C", 1, "drains=a")
    wait(10s)
    expect Peers.inbox().has("C water referral 1")

    expect becomes_true(5m, () => Peers.inbox().count(line => line.contains("reminder")) == 41)
    expect dues_sent() == 41
    process.signal(:term)
    expect process.wait_for_exit(1s) == 0
  })
}

test "a single run sends all that's owed, however long that takes" {
  with_referrals(chasing, () => {
    lodge_for_fire(40)
    set_peer_behavior("exchange", Behavior { path: "/messages", delay: 8s })
    process = start_worker("--once --every 1s")
    expect process.wait_for_exit(5m) == 0 and dues_sent() == 41
  })
}

test "a signal stops a worker whose chases have used up the time between passes" {
  with_referrals(chasing, () => {
    Peers.message_trouble["reminder"] = :hangs
    Peers.go_to(10)
    process = start_worker("--every 1s")
    wait(5s)
    process.signal(:term)
    expect process.wait_for_exit(1s) == 0
  })
}

// ## Faults

test "whatever fails, a due and a reminder each arrive once, and the chase is recorded" {
  set_time_limit(120s)
  with_referrals(chasing, () => {
    configure([chased_fire, water], holidays: ninth)
    _ = simulate(() => run_on(11))

    catch_up_on(11)
    expect sent_to_fire() == ["03-11 due 1 03-16", "03-11 reminder 1 03-16"]
    expect status_line().contains("fire in_review (due 2027-03-16, chased 2027-03-11)")
  })
}

test "whatever fails, an agency that may have been told a new date is told when it's undone" {
  set_time_limit(120s)
  with_referrals(chasing, () => {
    configure([chased_fire, water], holidays: ninth)
    _ = simulate(() => run_on(2))

    configure([chased_fire, water])
    expect run_on(3).exit_code == 0 and Peers.last_due("DA-1", "fire")?.due_on == "2027-03-15"
  })
}

test "whatever fails, an agency that decided in time isn't told that it's overdue" {
  set_time_limit(120s)
  with_referrals(chasing, () => {
    Peers.go_to(15)
    Peers.wait(23h + 59m)
    Peers.decide("DA-1", "fire", 1, "approved")
    _ = simulate(() => run_on(16))
    expect run_on(16).exit_code == 0 and sent_to_fire().is_empty()
  })
}

type Days = Int where 1 <= it <= 9
type Holiday = Int where 1 <= it <= 31
type Trouble = no_trouble | refuses | loses_replies | register_down | exchange_down

type Turn =
  | pass_days(Days)
  | list_holiday(Holiday?)
  | amend
  | ask
  | answer
  | approve
  | run(Trouble)
  | lose_docket

type Turns = List<Turn> where it.size <= 20

// Runs on that day, and returns whether it finished its work. It rebuilds a docket that's lost.
fn run_with(trouble: Trouble, day: Int) -> Bool {
  Peers.message_trouble.clear()
  if trouble is :refuses { Peers.message_trouble["fire"] = :refuses }
  Peers.loses_replies = trouble is :loses_replies
  set_peer("register", if trouble is :register_down { :down } else { :ok })
  set_peer("exchange", if trouble is :exchange_down { :down } else { :ok })
  run_on(day, "--rebuild").exit_code == 0
}

// It's judged by what the agency and the register have, and works out no date of its own. With this
// schedule, a deadline has one reminder and one overdue warning.
test "however the calendar and the calls go, an agency knows its date and is never chased wrongly" (
  turns: Turns,
) {
  set_time_limit(120s)
  with_plans(chasing, () => {
    agencies: [Str] = [chased(fire, `{"before": [3]}`), water]
    configure(agencies)
    var today = 1, revision = 1, questions = List<Int>(), has_decided = false
    for turn in [Turn.run(:no_trouble)] + turns + [:run(:no_trouble)] {
      match turn {
        :pass_days(count) => today += count
        :list_holiday(day) => configure(
          agencies,
          holidays: if day is some(listed) { "[\"2027-03-{listed.zero_pad(2)}\"]" } else { "[]" },
        )
        :amend => {
          revision += 1
          has_decided = false
          Peers.lodge("DA-1", revision, "exits={revision} drains=a")
        }
        :ask => questions.push(Peers.ask("DA-1", "fire", revision))
        :answer => if questions.pop() is some(question) { Peers.answer("DA-1", "fire", question) }
        :approve => if Peers.inbox().has("DA-1 fire referral {revision}") {
          Peers.decide("DA-1", "fire", revision, "approved")
          has_decided = true
          questions.clear()
        }
        :run(trouble) => {
          had = Peers.chases("DA-1", "fire")
          is_finished = run_with(trouble, today)
          expect is_finished or trouble is not :no_trouble
          if has_decided or not questions.is_empty() {
            expect Peers.chases("DA-1", "fire") == had
          } else if is_finished {
            expect Peers.last_due("DA-1", "fire")?.due_on == Peers.shown("DA-1", "fire").cut(' ').1
          }
        }
        :lose_docket => lose_docket()
      }

      Peers.go_to(today)
    }

    steps = Peers.chases("DA-1", "fire")
      .map(line => copy line[6..])
      .filter(line => not line.starts_with("due"))
    expect Set.of(steps).size == steps.size
  })
}
