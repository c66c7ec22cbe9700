// What the worker does about a response, a part or an answer that goes astray, and a lost docket.
import server/scenarios { CommandResult, Peers, run_command, write_file }
import ./fakes { Services }
import ./main

with scenarios
with Peers = Services()

const config_text = `{"time_zone": "UTC", "holidays": [], "agencies": {`
  + `"fire": {"days": 10, "parts": ["exits"]}, "water": {"days": 5, "parts": ["drains"]}}}`

fn run_once() -> CommandResult { run_command("run --config config.json --data data --once") }

// Returns the log of a run that finishes its work.
fn catch_up() -> Text {
  result = run_once()
  expect result.exit_code == 0
  result.stderr
}

// On Monday the 1st, DA-1 is referred to fire, which has until the 15th, and water, until the 8th.
fn with_referrals(scene: fn()) {
  fakes.with_services(main.main, () => {
    write_file("config.json", config_text)
    Peers.lodge("DA-1", 1, "exits=a drains=a")
    _ = catch_up()
    scene()
  })
}

// What the register shows for fire and water, after a run on that day.
fn shown_on(day: Int) -> Text {
  Peers.go_to(day)
  _ = catch_up()
  "{Peers.shown("DA-1", "fire")}, {Peers.shown("DA-1", "water")}"
}

// ## Responses that can't be read

const conditional = `"revision":1,"type":"decision","verdict":"conditional"`

test "a response that can't be read is logged and doesn't count, and the feed goes on" {
  with_referrals(() => {
    Peers.go_to(2)
    Peers.say(
      "DA-1",
      "fire",
      each(
        conditional,
        `"revision":1,"type":"note","verdict":"approved"`,
        `"revision":"1","type":"decision","verdict":"approved"`,
      ),
    )
    Peers.decide("DA-1", "water", 1, "approved")
    expect catch_up().contains("ignored response 1")
    expect shown_on(15) == "in_review 2027-03-15, approved"
    expect shown_on(16) == "overdue 2027-03-15, approved"
  })
}
