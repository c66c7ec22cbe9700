// The real program under kills, power cuts, disk faults and services that misbehave. At every call,
// the fake exchange also checks that nothing reaches an agency twice.
import tasks
import server/scenarios {
  Behavior, Peers, checkpoint, set_disk_fault, set_peer, set_peer_behavior, wait,
}
import ./fakes { Services, Trouble }
import ./harness {
  catch_up, fire_and_roads, holiday_config, run_once, run_worker, start_worker, with_plans,
  with_referrals, with_services,
}

with scenarios
with Peers = Services()

test "whatever fails, each referral arrives once, and starts its clock on that day" {
  with_plans(fire_and_roads, () => {
    _ = simulate(() => run_once())
    has_arrived = Peers.inbox().has("A fire referral 1")

    Peers.go_to(2)
    catch_up()
    expect Peers.inbox().sorted() == ["A fire referral 1", "A roads referral 1"]
    expect Peers.shown("A", "fire")
      == if has_arrived { "in_review 2027-03-09" } else { "in_review 2027-03-10" }
  })
}

test "whatever fails, a pause lasts from the question to the answer" {
  with_referrals(fire_and_roads, () => {
    Peers.go_to(3)
    question = Peers.ask("A", "fire", 1)
    simulate(() => {
      _ = run_once()
      Peers.go_to(8)
      Peers.answer("A", "fire", question)
      Peers.go_to(10)
      _ = run_once()
    })

    Peers.go_to(12)
    catch_up()
    expect Peers.shown("A", "fire") == "in_review 2027-03-12"
    expect Peers.shown("A", "roads") == "in_review 2027-03-16"
    expect Peers.inbox()[2..] == ["A fire answer 1: 2 m"]
  })
}

test "whatever fails, neither a stale approval nor a false overdue is ever reported" {
  with_referrals(fire_and_roads, () => {
    Peers.lodge("A", 2, "exits=b access=a")
    Peers.decide("A", "fire", 1, "approved")
    Peers.decide("A", "roads", 1, "objected")
    Peers.go_to(22)
    since = checkpoint()
    _ = simulate(() => run_once())

    catch_up()
    expect Peers.shown("A", "fire") == "in_review 2027-03-29"
      and Peers.shown("A", "roads") == "objected"
    expect not since.outgoing_calls("POST /reports")
      .any(call => call.contains("approved") or call.contains("overdue"))
  })
}

test "whatever fails, an agency is told once of each response that doesn't count" {
  with_referrals(fire_and_roads, () => {
    Peers.lodge("A", 2, "exits=b access=a")
    Peers.decide("A", "fire", 2, "approved")
    Peers.decide("A", "roads", 1, "conditional")
    Peers.decide("A", "fire", 1, "approved")
    Peers.go_to(2)
    _ = simulate(() => run_once())

    catch_up()
    expect Peers.notices().sorted() == ["A fire not_counted 1", "A roads not_counted 2"]
  })
}

test "a report that timed out and arrives late doesn't undo a newer one" {
  with_referrals(fire_and_roads, () => {
    Peers.decide("A", "fire", 1, "approved")
    set_peer_behavior("register", Behavior { path: "/reports", response: :late(20s) })
    expect run_once().exit_code == 3

    set_peer_behavior("register", Behavior { path: "/reports" })
    Peers.lodge("A", 2, "exits=b access=a")
    catch_up()
    wait(30s)
    expect Peers.shown("A", "fire") == "in_review 2027-03-09"
  })
}

test "a report whose reply was lost is undone if the review goes back to how it was" {
  with_referrals(fire_and_roads, () => {
    Peers.decide("A", "fire", 1, "objected")
    process = start_worker("--every 1m")
    wait(1s)
    set_peer_behavior("register", Behavior { path: "/reports", delay: 20s })
    Peers.decide("A", "fire", 1, "approved")
    wait(100s)
    expect Peers.shown("A", "fire") == "approved"

    set_peer_behavior("register", Behavior { path: "/reports" })
    Peers.decide("A", "fire", 1, "objected")
    wait(2m)
    expect Peers.shown("A", "fire") == "objected"
    process.signal(:term)
  })
}

test "agencies that respond together are all heard, through flaky services and kills" {
  set_time_limit(120s)
  with_referrals(fire_and_roads, () => {
    set_peer("register", :flaky(30))
    set_peer("exchange", :flaky(30))
    simulate(only: [], () => {
      _ = tasks.all(
        () => for _ in 0..3 {
          process = start_worker("--every 5s")
          wait(12s)
          process.signal(:kill)
          _ = process.wait_for_exit(1s)
        },
        () => {
          wait(4s)
          Peers.lodge("A", 2, "exits=b access=a drains=a")
        },
        () => {
          wait(4s)
          Peers.decide("A", "fire", 1, "approved")
        },
        () => {
          wait(4s)
          Peers.decide("A", "roads", 1, "approved")
        },
      )
    })

    set_peer("register", :ok)
    set_peer("exchange", :ok)
    catch_up()
    expect ["fire", "roads", "water"].map(agency => Peers.shown("A", agency))
      == ["in_review 2027-03-09", "approved", "in_review 2027-03-04"]
    expect Peers.inbox()[2..].sorted() == ["A fire referral 2", "A water referral 2"]
  })
}

test "an agency whose messages time out doesn't keep the others waiting for their referrals" {
  with_services(holiday_config, () => {
    for number in 0..40 { Peers.lodge("A{number}", 1, "access=a") }
    Peers.message_trouble["fire"] = :hangs
    process = start_worker("--once")
    wait(5s)
    expect Peers.inbox().size == 40
    expect process.wait_for_exit(70s) == 3 and Peers.shown("A39", "roads") == "in_review 2027-03-16"
  })
}

// The calls that fail: all of an agency's messages, or those about the first few applications.
type Stuck = messages_to_fire | messages_about(Few) | reports_on(Few)
type Few = Int where 1 <= it <= 7
type Backlog = Int where 8 <= it <= 24

test "however some calls fail, the rest get through in seconds" (
  stuck: Stuck,
  trouble: Trouble,
  count: Backlog,
) {
  set_time_limit(120s)
  with_services(holiday_config, () => {
    for number in 0..count { Peers.lodge("A{number}", 1, "access=a") }
    var messages = 2 * count, reports = count
    match stuck {
      :messages_to_fire => {
        Peers.message_trouble["fire"] = trouble
        messages -= count
      }
      :messages_about(few) => {
        for number in 0..few { Peers.message_trouble["A{number}"] = trouble }
        messages -= 2 * few
      }
      :reports_on(few) => {
        for number in 0..few { Peers.report_trouble["A{number}"] = trouble }
        reports -= few
      }
    }

    process = start_worker("--once")
    wait(2s)
    expect Peers.inbox().size == messages
    if stuck is :reports_on(_) { expect Peers.report_count() == reports }

    // Reports wait for the messages, but only until those have been given up for this pass.
    expect process.wait_for_exit(70s) == 3 and Peers.report_count() == reports
  })
}

test "a full disk stops the worker before it sends what it couldn't save" {
  with_referrals(fire_and_roads, () => {
    Peers.lodge("B", 1, "drains=a")
    set_disk_fault(:full)
    expect run_worker().exit_code == 1 and Peers.inbox().size == 2

    set_disk_fault(:ok)
    expect run_once().exit_code == 0 and Peers.inbox().size == 3
  })
}

table BadPage  | body: Str {
  not_json     | "<html>"
  never_ends   | `{"items":[],"has_more":true,AS_OF}`
  goes_back    | `{"items":[{"seq":1,AT,"application":"A","type":"closed"}],"has_more":true,AS_OF}`
  unknown_type | `{"items":[{"seq":2,AT,"application":"A","type":"moved"}],"has_more":false,AS_OF}`
  unsorted     | `{"items":[{"seq":3,CLOSED},{"seq":2,CLOSED}],"has_more":false,AS_OF}`
}

test "a feed that can't be understood is an outage, and nothing in it is skipped" {
  with_referrals(fire_and_roads, () => {
    body = each(BadPage.all).body
      .replace("CLOSED", `AT,"application":"A","type":"closed"`)
      .replace("AS_OF", `"as_of":"2027-04-01T00:00:00Z"`)
      .replace("AT", `"at":"2027-03-01T00:00:00Z"`)
    set_peer_behavior("register", Behavior { path: "/feed", body })
    expect run_once().exit_code == 3

    set_peer_behavior("register", Behavior { path: "/feed" })
    Peers.lodge("B", 1, "drains=a")
    expect run_once().exit_code == 0 and Peers.inbox()[2..] == ["B water referral 1"]
  })
}

test "each token goes only to its own service" {
  with_referrals(fire_and_roads, () => {
    since = checkpoint()
    Peers.lodge("B", 1, "drains=a")
    set_peer_behavior("exchange", Behavior { path: "/messages", response: :status(500) })
    expect run_once().exit_code == 3
    expect since.places_reached("register-token") == [:peer("register")]
    expect since.places_reached("exchange-token") == [:peer("exchange")]
  })
}
