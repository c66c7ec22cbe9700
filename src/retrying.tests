// How many tries the real program gives each call.
import server/scenarios {
  Behavior, FakeResponse, OutgoingCall, Peers, checkpoint, set_peer_behavior,
}
import ./fakes { Services }
import ./harness { fire_alone, run_once, start_worker, with_plans }

with scenarios
with Peers = Services()

test "a referral that gets a 500 and then a 408 still goes in that run" {
  with_plans(fire_alone, () => {
    Peers.next_replies["exchange messages"] = [
      FakeResponse { status: 500 },
      FakeResponse { status: 408 },
    ]
    expect run_once().exit_code == 0 and Peers.shown("DA-1", "fire") == "in_review 2027-03-15"
  })
}

test "a referral that always gets a 500 has three tries, and is left for the next run" {
  with_plans(fire_alone, () => {
    set_peer_behavior("exchange", Behavior { path: "/messages", response: :status(500) })
    since = checkpoint()
    expect run_once().exit_code == 3 and since.outgoing_calls("POST /messages").size == 3
    expect Peers.shown("DA-1", "fire") == "referring"
  })
}

// Returns the tries of a run's referral, each of which gets a 503 with that header.
fn tries_when_told(name: Str, value: Str) -> List<OutgoingCall> {
  Call.message.fail_with(FakeResponse { status: 503, headers: [(name, value)] }, 4)
  since = checkpoint()
  expect run_once().exit_code == 3 and Peers.shown("DA-1", "fire") == "referring"
  since.outgoing_calls("POST /messages")
}

test "a referral has one try if the exchange asks for a long wait, or for no more tries" {
  with_plans(fire_alone, () => {
    (name, value) = each(("Retry-After", "120"), ("x-should-retry", "false"))
    expect tries_when_told(name, value).size == 1
  })
}

test "a referral's tries are as far apart as the exchange asks" {
  with_plans(fire_alone, () => {
    tries = tries_when_told("Retry-After", "1")
    expect tries.size == 3
    for index in 1..3 {
      expect Duration.from_ms(tries[index].at - tries[index - 1].at) >= 1s
    }
  })
}

// ## Any failure of any call

table Call  | service: Str | path: Str {
  events    | "register"   | "feed"
  responses | "exchange"   | "feed"
  message   | "exchange"   | "messages"
  report    | "register"   | "reports"
}

// Returns the exit code of a run, and how many times it made this call.
fn Call.count_in_run(self) -> (Int, Int) {
  since = checkpoint()
  exit_code = run_once().exit_code
  method = if @path == "feed" { "GET" } else { "POST" }
  (exit_code, since.outgoing_calls("{method} /{@path}").count(call => call.peer == @service))
}

fn Call.fail_with(self, reply: FakeResponse, times: Int) {
  Peers.next_replies["{@service} {@path}"] = List.filled(times, reply)
}

type Status = Int where 300 <= it <= 599
type Times = Int where 1 <= it <= 4

fn check_tries(call: Call, status: Status, times: Times) {
  with_plans(fire_alone, () => {
    call.fail_with(FakeResponse { status }, times)
    tries = if status is 408 | 429 | 500..=599 { 3 } else { 1 }
    expect call.count_in_run() == if times < tries { (0, times + 1) } else { (3, tries) }
  })
}

test "each call has three tries after any 5xx, a 408 or a 429, and one after another status" (
  call: Call,
  status: Status,
  times: Times,
) {
  set_time_limit(120s)
  check_tries(call, status, times)
}

test "each call has the right number of tries at the edges of those statuses" {
  check_tries(each(Call.all), each(407, 408, 409, 429, 499, 500, 501, 507, 599), each(2, 4))
}

test "each call has three tries if its reply times out partway" {
  with_plans(fire_alone, () => {
    call = each(Call.all)
    set_peer_behavior(call.service, Behavior {
      path: "/{call.path}",
      response: :status(each(200, 503)),
      body: " ".repeat(100) + "\{}",
      send_duration: 1m,
    })

    expect call.count_in_run() == (3, 3)
  })
}

test "each call has three tries if its reply is cut short" {
  with_plans(fire_alone, () => {
    call = each(Call.all)
    times = each(2, 4)
    headers: List<(Text, Text)> = [("content-length", "100"), ("connection", "close")]
    call.fail_with(FakeResponse { status: each(200, 422, 503), headers }, times)
    expect call.count_in_run() == (if times < 3 { 0 } else { 3 }, 3)
  })
}

test "each call has three tries if it's dropped" {
  with_plans(fire_alone, () => {
    call = each(Call.all)
    call.fail_with(FakeResponse { status: 0 }, 4)
    expect call.count_in_run() == (3, 3)
  })
}

test "a whole reply that can't be read has one try, and will do for a report" {
  with_plans(fire_alone, () => {
    call = each(Call.all)
    call.fail_with(FakeResponse { body: each("", "<html>", `{"items":`) }, 1)
    expect call.count_in_run() == (if call is :report { 0 } else { 3 }, 1)
  })
}

test "each call of a long backlog has its three tries, however many have failed" {
  with_plans(fire_alone, () => {
    for number in 2..=64 { Peers.lodge("DA-{number}", 1, "exits=a") }
    Call.message.fail_with(FakeResponse { status: 408, delay_ms: 1000 }, 4 * 64)
    process = start_worker("--once")
    since = checkpoint()
    expect process.wait_for_exit(1m) == 3 and since.outgoing_calls("POST /messages").size == 3 * 64
  })
}
