// These tests run the real main against the fake services, on a simulated network and disk.
import server/scenarios {
  Behavior, Peers, becomes_true, checkpoint, main_host, move_clock, read_file, run_command,
  set_peer, set_peer_behavior, wait, write_file,
}
import ./dates { march }
import ./fakes { Services }
import ./harness {
  back_up, catch_up, catch_up_on, configure, fire, fire_alone, fire_and_roads, holiday_config,
  put_back, run_once, service_variables, start_worker, status_line, status_lines, with_plans,
  with_referrals, with_services, with_variables,
}

with scenarios
with Peers = Services()

// ## Referrals

test "each application goes to the agencies that review its parts, once" {
  with_services(holiday_config, () => {
    Peers.lodge("A", 1, "exits=a access=a")
    Peers.lodge("B", 1, "drains=a")
    Peers.lodge("C", 1, "paint=a")
    catch_up()
    catch_up()
    expect Peers.inbox().sorted()
      == ["A fire referral 1", "A roads referral 1", "B water referral 1"]
  })
}

test "a referral that times out is tried again, and arrives once" {
  with_services(holiday_config, () => {
    catch_up()
    Peers.lodge("A", 1, "drains=a")
    set_peer("exchange", :slow(20s))
    since = checkpoint()
    expect run_once().exit_code == 3 and since.outgoing_calls("POST /messages").size == 3

    set_peer("exchange", :ok)
    catch_up()
    expect Peers.inbox() == ["A water referral 1"]
  })
}

test "a refused referral is kept, in its order, and holds up no other agency's" {
  with_services(holiday_config, () => {
    Peers.message_trouble["fire"] = :refuses
    Peers.lodge("A", 1, "access=a")
    Peers.lodge("A", 2, "access=a exits=a")
    expect run_once().exit_code == 3 and Peers.inbox() == ["A roads referral 1"]

    Peers.message_trouble.clear()
    catch_up()
    expect Peers.inbox()[1..] == ["A fire referral 1", "A fire referral 2"]
  })
}

test "a refused message holds up only that agency's later ones about that application" {
  with_services(holiday_config, () => {
    Peers.message_trouble["1-water"] = :refuses
    Peers.lodge("A", 1, "drains=a")
    Peers.lodge("A", 2, "drains=b")
    Peers.lodge("B", 1, "drains=a")
    expect run_once().exit_code == 3 and Peers.inbox() == ["B water referral 1"]

    Peers.message_trouble.clear()
    catch_up()
    expect Peers.inbox()[1..] == ["A water referral 1", "A water referral 2"]
  })
}

test "each kind of message reaches the exchange as PROTOCOL.md gives it" {
  with_referrals(fire_and_roads, () => {
    Peers.answer("A", "fire", Peers.ask("A", "fire", 1))
    Peers.close("A")
    catch_up()
    expect ["1-fire", "2-fire", "3-fire"].map(id => Peers.delivered(id)) == [
      `{"type":"referral","id":"1-fire","application":"A","agency":"fire",`
        + `"revision":1,"allowed_days":5,"parts":["exits","access"]}`,
      `{"type":"answer","id":"2-fire","application":"A","agency":"fire","question":1,"text":"2 m"}`,
      `{"type":"closed","id":"3-fire","application":"A","agency":"fire"}`,
    ]
  })
}

test "a bad config or a damaged docket stops it before it sends anything" {
  with_services(holiday_config, () => {
    catch_up()
    Peers.lodge("A", 1, "drains=a")
    write_file("data/docket", "junk")
    expect run_once().exit_code == 1
    write_file("config.json", "[]")
    expect run_once().exit_code == 2 and Peers.inbox().is_empty()
  })
}

test "a docket in which a date has been damaged stops it, and makes nobody overdue" {
  with_referrals(fire_and_roads, () => {
    saved = back_up()
    received_on = u16(march(1))
    put_back(saved.replace(received_on.le_bytes(), (received_on ^ 256).le_bytes()))
    expect run_once().exit_code == 1 and Peers.shown("A", "fire") == "in_review 2027-03-09"
  })
}

test "a docket that can't be read isn't taken for one that's missing" {
  with_services(holiday_config, () => {
    write_file("data/docket/inside", "")
    since = checkpoint()
    expect run_once().exit_code == 1 and since.outgoing_calls("GET").is_empty()
  })
}

test "a bad option or a missing variable stops it before it makes its folder or calls a service" {
  (options, unset, complaint) = each(
    ("--every 0s", none, "must be above zero"),
    ("--once", some("EXCHANGE_TOKEN"), "EXCHANGE_TOKEN"),
  )
  variables = service_variables().filter(variable => variable.cut('=').0 != unset)
  with_variables(variables, fire_alone.config, () => {
    Peers.lodge("DA-1", 1, fire_alone.parts)
    since = checkpoint()

    // The simulated machine starts with a folder called data, so this names another.
    result = run_command("run --config config.json --data fresh {options}")
    expect result.exit_code == 2 and result.stderr.contains(complaint)
    expect not main_host().edit_disk(disk => disk.is_folder("fresh"))
    expect since.outgoing_calls("GET").is_empty() and since.outgoing_calls("POST").is_empty()
  })
}

test "a damaged docket is left as it was, even with --rebuild" {
  with_plans(fire_alone, () => {
    put_back("junk")
    since = checkpoint()
    result = run_once("--rebuild")
    expect result.exit_code == 1 and result.stderr.contains("is damaged")
    expect read_file("data/docket") == "junk"
    expect since.outgoing_calls("GET").is_empty() and since.outgoing_calls("POST").is_empty()
  })
}

// ## Deadlines

// What the register shows for fire and roads, after a run on that day.
fn shown_on(day: Int) -> Text {
  Peers.go_to(day)
  catch_up()
  "{Peers.shown("A", "fire")}, {Peers.shown("A", "roads")}"
}

test "a review is marked overdue on the day after its deadline" {
  with_referrals(fire_and_roads, () => {
    expect shown_on(9) == "in_review 2027-03-09, in_review 2027-03-16"
    expect shown_on(10) == "overdue 2027-03-09, in_review 2027-03-16"
  })
}

test "a report has each decision and each open question" {
  with_referrals(fire_and_roads, () => {
    Peers.go_to(10)
    Peers.decide("A", "fire", 1, "objected")
    _ = Peers.ask("A", "roads", 1)
    catch_up()
    expect Peers.report_on("A").ends_with(
      `"application":"A","revision":1,"reviews":{`
        + `"fire":{"status":"objected","revision":1,"received_on":"2027-03-01",`
        + `"decision":{"responded_on":"2027-03-10","late":true,"comment":""},"questions":[]},`
        + `"roads":{"status":"paused","revision":1,"received_on":"2027-03-01",`
        + `"questions":[{"question":2,"asked_on":"2027-03-10","text":"How wide?"}]}},`
        + `"unreferred_parts":[]}`
    )
  })
}

test "a question pauses only its own clock, from when it was asked to when it was answered" {
  with_referrals(fire_and_roads, () => {
    Peers.go_to(3)
    question = Peers.ask("A", "fire", 1)
    expect shown_on(10) == "paused, in_review 2027-03-16"

    Peers.go_to(11)
    Peers.answer("A", "fire", question)
    expect shown_on(17) == "in_review 2027-03-17, overdue 2027-03-16"
    expect Peers.inbox().last() == "A fire answer 1: 2 m"
  })
}

test "a clock starts when the exchange got the referral, even if its reply was lost" {
  with_services(holiday_config, () => {
    Peers.lodge("A", 1, "access=a")
    set_peer_behavior("exchange", Behavior { path: "/messages", response: :slow(20s) })
    expect run_once().exit_code == 3 and Peers.shown("A", "fire") == "referring"

    set_peer_behavior("exchange", Behavior { path: "/messages" })
    expect shown_on(4) == "in_review 2027-03-09, in_review 2027-03-16"
  })
}

test "nobody is marked overdue while their response can't be read" {
  with_referrals(fire_and_roads, () => {
    Peers.decide("A", "fire", 1, "approved")
    Peers.go_to(20)
    set_peer("exchange", :down)
    expect run_once().exit_code == 3 and Peers.shown("A", "fire") == "in_review 2027-03-09"
    expect status_line().starts_with("A: fire in_review")

    set_peer("exchange", :ok)
    expect shown_on(20) == "approved, overdue 2027-03-16"
  })
}

test "nobody is marked overdue while a feed can only be read in part" {
  with_referrals(fire_and_roads, () => {
    for _ in 0..2 { Peers.decide("A", "roads", 1, "objected") }
    Peers.decide("A", "fire", 1, "approved")
    Peers.go_to(20)
    Peers.feed_breaks_at = ("exchange", 2)
    expect run_once().exit_code == 3 and Peers.shown("A", "fire") == "in_review 2027-03-09"
    expect status_line().starts_with("A: fire in_review")

    Peers.feed_breaks_at = none
    expect shown_on(20) == "approved, objected"
  })
}

test "clocks start and run out by the office's own dates and weekend" {
  with_services(holiday_config, () => {
    edit_config(`"UTC"`, `"Australia/Sydney", "weekend": ["sunday"]`)
    Peers.wait(13h)  // In Sydney, Tuesday the 2nd has just begun.
    Peers.lodge("A", 1, "drains=a")
    catch_up()
    expect Peers.shown("A", "water") == "in_review 2027-03-06"

    Peers.go_to(6)
    Peers.wait(13h - 1m)
    catch_up()
    expect Peers.shown("A", "water") == "in_review 2027-03-06"
    Peers.wait(1m)
    catch_up()
    expect Peers.shown("A", "water") == "overdue 2027-03-06"
  })
}

// ## Amendments

test "an amendment reopens only its own reviews, and a late approval doesn't close them" {
  with_referrals(fire_and_roads, () => {
    Peers.decide("A", "roads", 1, "approved")
    Peers.go_to(8)
    Peers.lodge("A", 2, "exits=b access=a")
    expect shown_on(8) == "in_review 2027-03-15, approved"

    Peers.decide("A", "fire", 1, "approved")
    expect shown_on(9) == "in_review 2027-03-15, approved"
    Peers.decide("A", "fire", 2, "approved")
    expect shown_on(9) == "approved, approved"
    expect Peers.inbox()[2..] == ["A fire referral 2"]
  })
}

test "the agencies are told when an application closes, and their responses are then ignored" {
  with_referrals(fire_and_roads, () => {
    Peers.close("A")
    Peers.decide("A", "fire", 1, "approved")
    result = run_once()
    expect result.exit_code == 0 and result.stderr.contains("ignored response 1")
    expect Peers.inbox()[2..].sorted() == ["A fire closed", "A roads closed"]
  })
}

test "plans that are lodged again after their application has closed are referred afresh" {
  with_referrals(fire_alone, () => {
    Peers.go_to(2)
    Peers.decide("DA-1", "fire", 1, "approved")
    Peers.close("DA-1")
    catch_up()

    Peers.go_to(3)
    Peers.expects_plans_again = true
    Peers.lodge("DA-1", 1, fire_alone.parts)
    catch_up()
    expect Peers.diary("DA-1", "fire") == ["03-01 referral 1", "03-02 closed", "03-03 referral 1"]
    expect Peers.shown("DA-1", "fire") == "in_review 2027-03-17"
  })
}

// ## Items that name something which didn't exist yet

test "a decision on plans that the agency was never sent is logged, and ends no pause" {
  with_referrals(fire_and_roads, () => {
    Peers.lodge("A", 2, "exits=a access=a drains=a")
    Peers.lodge("A", 3, "exits=b access=a drains=a")
    catch_up()
    _ = Peers.ask("A", "fire", 1)
    Peers.decide("A", "fire", each(2, 7), "approved")
    expect run_once().stderr.contains("ignored response 2")
    expect shown_on(10) == "paused, in_review 2027-03-16"
  })
}

test "a decision from before the plans were lodged doesn't close their review, whenever it's read" {
  with_referrals(fire_and_roads, () => {
    Peers.decide("A", "fire", 2, "approved")
    if each(true, false) { catch_up() }
    Peers.wait(1h)
    Peers.lodge("A", 2, "exits=b access=a")
    expect shown_on(1) == "in_review 2027-03-09, in_review 2027-03-16"
  })
}

test "an approval from before the agency was sent the amended plans doesn't close their review" {
  with_referrals(fire_and_roads, () => {
    Peers.lodge("A", 2, "exits=b access=a")
    Peers.message_trouble["2-fire"] = :refuses
    if each(true, false) { expect run_once().exit_code == 3 }
    Peers.go_to(2)
    Peers.decide("A", "fire", 2, "approved")
    if each(true, false) {
      expect run_once().exit_code == 3 and Peers.shown("A", "fire") == "referring"
    }

    Peers.message_trouble.clear()
    expect shown_on(3) == "in_review 2027-03-11, in_review 2027-03-16"
  })
}

test "a decision counts if the referral arrived first, even though its receipt was lost" {
  with_services(holiday_config, () => {
    catch_up()
    Peers.lodge("A", 1, "access=a")
    set_peer("exchange", :slow(20s))
    expect run_once().exit_code == 3

    set_peer("exchange", :ok)
    Peers.go_to(2)
    Peers.decide("A", "fire", 1, "approved")
    expect shown_on(12) == "approved, in_review 2027-03-16" and not Peers.is_shown_late("A", "fire")
  })
}

test "a response that names revision 0 holds up nobody else's" {
  with_referrals(fire_and_roads, () => {
    _ = Peers.ask("A", "fire", 0)
    Peers.decide("A", "fire", 0, "approved")
    Peers.decide("A", "roads", 1, "approved")
    expect shown_on(10) == "paused, approved"
  })
}

test "a decision whose comment is null is taken as having none" {
  with_referrals(fire_and_roads, () => {
    Peers.decide("A", "fire", 1, "approved", comment: "null")
    Peers.decide("A", "roads", 1, "objected", comment: `"Too narrow"`)
    expect shown_on(10) == "approved, objected"
    expect [`"comment":""`, `"comment":"Too narrow"`].all(
      text => Peers.report_on("A").contains(text)
    )
  })
}

test "a question from before the agency had a review doesn't pause it, whenever it's read" {
  with_referrals(fire_and_roads, () => {
    _ = Peers.ask("A", "water", 1)
    if each(true, false) { catch_up() }
    Peers.wait(1h)
    Peers.lodge("A", 2, "exits=a access=a drains=a")
    catch_up()
    expect Peers.shown("A", "water") == "in_review 2027-03-04"
  })
}

test "a question that names newer plans outlives an approval, and pauses the review as it reopens" {
  with_referrals(fire_alone, () => {
    Peers.go_to(2)
    Peers.lodge("DA-1", 2, "exits=a trees=b")
    catch_up()

    Peers.go_to(3)
    question = Peers.ask("DA-1", "fire", 2)
    catch_up()
    expect Peers.shown("DA-1", "fire") == "paused"

    Peers.go_to(4)
    Peers.decide("DA-1", "fire", 1, "approved")
    catch_up()
    expect Peers.shown("DA-1", "fire") == "approved"

    Peers.go_to(5)
    Peers.lodge("DA-1", 3, "exits=b trees=b")
    catch_up()
    expect Peers.diary("DA-1", "fire") == ["03-01 referral 1", "03-05 referral 3"]
    expect Peers.shown("DA-1", "fire") == "paused"

    Peers.go_to(9)
    Peers.answer("DA-1", "fire", question)
    catch_up()
    expect Peers.shown("DA-1", "fire") == "in_review 2027-03-23"
  })
}

test "an answer from before its question is logged, and the pause lasts until the real one" {
  with_referrals(fire_and_roads, () => {
    Peers.answer("A", "fire", 1, "too soon")
    if each(true, false) { catch_up() }
    Peers.go_to(3)
    question = Peers.ask("A", "fire", 1)
    expect question == 1 and run_once().stderr.contains("response 1 shows an answer in A")
    expect shown_on(10) == "paused, in_review 2027-03-16"

    Peers.go_to(11)
    Peers.answer("A", "fire", question)
    expect shown_on(11) == "in_review 2027-03-17, in_review 2027-03-16"
  })
}

// ## Running and stopping

test "it keeps going through an outage, and reports only what has changed" {
  with_referrals(fire_and_roads, () => {
    process = start_worker("--every 10s")
    set_peer("register", :status(503))
    Peers.decide("A", "fire", 1, "approved")
    wait(30s)
    set_peer("register", :ok)
    expect becomes_true(20s, () => Peers.shown("A", "fire") == "approved")

    since = checkpoint()
    wait(30s)
    expect since.outgoing_calls("POST").is_empty() and since.outgoing_calls("GET").size >= 4
    process.signal(:term)
    expect process.wait_for_exit(1s) == 0
  })
}

test "a signal stops it at once in the middle of a call, and the next run finishes the work" {
  with_services(holiday_config, () => {
    Peers.lodge("A", 1, "access=a")
    set_peer_behavior("exchange", Behavior { path: "/messages", delay: 8s })
    process = start_worker("--every 10s")
    wait(2s)
    process.signal(each(:term, :int, :hup))
    expect process.wait_for_exit(1s) == 0

    wait(10s)
    set_peer_behavior("exchange", Behavior { path: "/messages" })
    expect shown_on(3) == "in_review 2027-03-09, in_review 2027-03-16" and Peers.inbox().size == 2
  })
}

test "a receipt that came before a signal is saved" {
  with_services(holiday_config, () => {
    Peers.lodge("A", 1, "drains=a")
    Peers.lodge("A", 2, "drains=b")
    set_peer_behavior("exchange", Behavior { path: "/messages", delay: 8s })
    process = start_worker("--every 10s")
    wait(12s)
    process.signal(:term)
    expect process.wait_for_exit(1s) == 0
    expect status_lines().has("Messages waiting to be sent: 1")
  })
}

test "of two workers that start together on one folder, one refuses" {
  with_services(holiday_config, () => {
    Peers.lodge("A", 1, "access=a")
    processes = [start_worker("--every 10s"), start_worker("--every 10s")]
    wait(5s)
    expect processes.filter_map(process => process.exit_code()) == [1]
    expect processes.any(process => process.stderr().contains("another worker is using"))
    expect Peers.inbox().size == 2
    for process in processes { process.signal(:term) }
  })
}

test "this machine's clock has no say in a deadline" {
  with_referrals(fire_and_roads, () => {
    move_clock(24h * each(-400, 400))
    expect shown_on(9) == "in_review 2027-03-09, in_review 2027-03-16"
  })
}

// ## Editing the config between runs

fn edit_config(original: Str, replacement: Str) {
  write_file("config.json", holiday_config.replace(original, replacement))
}

test "new allowed days apply only to later referrals" {
  with_referrals(fire_and_roads, () => {
    edit_config(`"days": 5`, `"days": 1`)
    expect shown_on(8) == "in_review 2027-03-09, in_review 2027-03-16"
    Peers.go_to(10)
    Peers.lodge("A", 2, "exits=b access=a")
    expect shown_on(10) == "in_review 2027-03-11, in_review 2027-03-16"
  })
}

test "a holiday can be moved before it comes" {
  with_referrals(fire_and_roads, () => {
    edit_config("03-05", "03-12")
    expect shown_on(4) == "in_review 2027-03-08, in_review 2027-03-16"
  })
}

test "a holiday that's moved while a service is down doesn't count twice" {
  with_referrals(fire_and_roads, () => {
    Peers.go_to(3)
    edit_config("03-05", "03-12")
    service = each("register", "exchange")
    set_peer(service, :down)
    expect run_once().exit_code == 3

    set_peer(service, :ok)
    expect shown_on(8) == "in_review 2027-03-08, in_review 2027-03-16"
  })
}

test "a holiday that has passed still counts once it's off the list" {
  with_referrals(fire_and_roads, () => {
    edit_config("03-05", "12-25")
    expect shown_on(8) == "in_review 2027-03-09, in_review 2027-03-16"
  })
}

test "a new weekend doesn't charge agencies for the weekends that have passed" {
  with_referrals(fire_and_roads, () => {
    Peers.go_to(9)
    Peers.decide("A", "fire", 1, "approved")
    expect shown_on(15) == "approved, in_review 2027-03-16"

    edit_config(`"UTC"`, `"UTC", "weekend": ["sunday"]`)
    expect shown_on(15) == "approved, in_review 2027-03-16" and not Peers.is_shown_late("A", "fire")
  })
}

test "each weekend applies for as long as it was in the config" {
  with_referrals(fire_and_roads, () => {
    edit_config(`"UTC"`, `"UTC", "weekend": ["sunday"]`)
    expect shown_on(8) == "in_review 2027-03-09, in_review 2027-03-15"
    edit_config(`"UTC"`, `"UTC", "weekend": ["monday", "tuesday"]`)
    expect shown_on(15) == "overdue 2027-03-09, in_review 2027-03-17"
  })
}

test "an agency can't be dropped while it has a review" {
  with_referrals(fire_and_roads, () => {
    edit_config("fire", "rescue")
    result = run_once()
    expect result.exit_code == 2 and result.stderr.contains("has to list fire")
  })
}

test "a retired agency keeps its approval, and can be dropped once its applications have closed" {
  with_referrals(fire_alone, () => {
    Peers.go_to(2)
    Peers.decide("DA-1", "fire", 1, "approved")
    catch_up()

    Peers.go_to(3)
    configure([fire.replace(`["exits"]`, "[]")])
    Peers.lodge("DA-1", 2, "exits=b trees=a")
    catch_up()
    expect status_line() == "DA-1: fire approved; not referred: exits, trees"

    Peers.go_to(4)
    Peers.close("DA-1")
    catch_up()
    expect Peers.diary("DA-1", "fire") == ["03-01 referral 1", "03-04 closed"]

    configure([])
    catch_up_on(5)
    expect status_lines()
      == ["Messages waiting to be sent: 0", "Both services last read: 2027-03-05"]
  })
}

// ## The status command

test "status prints what was saved, even while a worker is running" {
  with_services(holiday_config, () => {
    expect run_command("status --data data").exit_code == 1

    Peers.message_trouble["water"] = :refuses
    Peers.lodge("B", 1, "access=a drains=a")
    Peers.lodge("A\u{1b}", 1, "paint=a")
    process = start_worker("--every 10s")
    wait(5s)
    Peers.go_to(10)
    Peers.decide("B", "fire", 1, "approved")
    wait(10s)
    expect status_lines() == [
      "A\u{fffd}: no agency reviews these plans; not referred: paint",
      "B: fire approved (late), roads in_review (due 2027-03-16), water referring",
      "Messages waiting to be sent: 1",
      "Both services last read: 2027-03-10",
    ]
    process.signal(:term)
  })
}

// ## The log

test "plans that aren't newer are logged, and not referred" {
  with_referrals(fire_and_roads, () => {
    Peers.lodge("A", 1, "exits=b")
    expect run_once().stderr.contains("ignored event 2") and Peers.inbox().size == 2
  })
}

test "stopping isn't logged as a service's failure" {
  with_services(holiday_config, () => {
    catch_up()
    set_peer("exchange", :stall)
    process = start_worker("--every 10s")
    wait(1s)
    process.signal(:term)
    expect process.wait_for_exit(1s) == 0 and process.stderr() == "stopped\n"
  })
}
