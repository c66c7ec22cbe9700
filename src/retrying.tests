// How many tries the real program gives each call.
import server/scenarios {
  Behavior, FakeResponse, Peers, checkpoint, run_command, set_peer_behavior, write_file,
}
import ./fakes { Services }
import ./main

with scenarios
with Peers = Services()

const config_text =
  `{"time_zone": "UTC", "holidays": [], "agencies": {"fire": {"days": 10, "parts": ["exits"]}}}`

fn run_once() -> Int {
  run_command("run --config config.json --data data --once").exit_code
}

// On Monday the 1st, DA-1 is lodged. Fire will have until the 15th.
fn with_plans(scene: fn()) {
  fakes.with_services(main.main, () => {
    write_file("config.json", config_text)
    Peers.lodge("DA-1", 1, "exits=a trees=a")
    scene()
  })
}

test "a referral that gets a 500 and then a 408 still goes in that run" {
  with_plans(() => {
    Peers.next_replies["exchange messages"] = [
      FakeResponse { status: 500 },
      FakeResponse { status: 408 },
    ]
    expect run_once() == 0 and Peers.shown("DA-1", "fire") == "in_review 2027-03-15"
  })
}

test "a referral that always gets a 500 has three tries, and is left for the next run" {
  with_plans(() => {
    set_peer_behavior("exchange", Behavior { path: "/messages", response: :status(500) })
    since = checkpoint()
    expect run_once() == 3 and since.outgoing_calls("POST /messages").size == 3
    expect Peers.shown("DA-1", "fire") == "referring"
  })
}
