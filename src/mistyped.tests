// The real program, when one of the register's events is malformed.
import server/scenarios { CommandResult, Peers, checkpoint, run_command, write_file }
import ./fakes { Services }
import ./main

with scenarios
with Peers = Services()

const config_text =
  `{"time_zone": "UTC", "holidays": [], "agencies": {"fire": {"days": 10, "parts": ["exits"]}}}`

fn run_once() -> CommandResult { run_command("run --config config.json --data data --once") }

// Returns the log of a run that finishes its work.
fn catch_up() -> Text {
  result = run_once()
  expect result.exit_code == 0
  result.stderr
}

fn status_line() -> Text { run_command("status --data data").stdout.lines()[0] }

// On Monday the 1st, DA-1 is referred to fire, which has until the 15th. It's then the 2nd.
fn with_referral(scene: fn()) {
  fakes.with_services(main.main, () => {
    write_file("config.json", config_text)
    Peers.lodge("DA-1", 1, "exits=a trees=a")
    _ = catch_up()
    Peers.go_to(2)
    scene()
  })
}

test "a refer that misspells agency is logged and ignored, and the plans around it are referred" {
  with_referral(() => {
    Peers.lodge("DA-2", 1, "exits=a")
    Peers.refer("DA-1", "fire")
    Peers.mistype("agency", "agancy")
    Peers.lodge("DA-3", 1, "exits=a")
    expect catch_up().contains("ignored event 3, about DA-1,")
    expect ["DA-2", "DA-3"].all(id => Peers.shown(id, "fire") == "in_review 2027-03-16")
    expect status_line() == "DA-1: fire in_review (due 2027-03-15); not referred: trees"
  })
}

test "an answer whose text is null ends no pause and isn't passed on, and a good one still does" {
  with_referral(() => {
    question = Peers.ask("DA-1", "fire", 1)
    _ = catch_up()
    Peers.go_to(3)
    Peers.answer("DA-1", "fire", question)
    Peers.mistype(`"2 m"`, "null")
    expect catch_up().contains("ignored event 2, about DA-1,")
    expect Peers.shown("DA-1", "fire") == "paused"
    expect Peers.questions_shown("DA-1", "fire") == [question]

    Peers.go_to(5)
    Peers.answer("DA-1", "fire", question)
    _ = catch_up()
    expect Peers.diary("DA-1", "fire") == ["03-01 referral 1", "03-05 answer"]
    expect Peers.shown("DA-1", "fire") == "in_review 2027-03-19"
  })
}

test "plans whose parts are null stop the feed, and the log names them" {
  with_referral(() => {
    Peers.lodge("DA-2", 1, "exits=a")
    Peers.mistype(`{"exits":"a"}`, "null")
    since = checkpoint()
    result = run_once()
    expect result.exit_code == 3 and since.outgoing_calls("POST").is_empty()
    expect result.stderr.contains("event 2, about DA-2,")
  })
}
