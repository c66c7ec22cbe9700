// The real program, when its docket has been lost or put back from a backup.
import server/scenarios {
  CommandResult, Peers, checkpoint, read_file_bytes, remove_file, run_command, write_file,
}
import ./fakes { Services }
import ./main

with scenarios
with Peers = Services()

const fire = `"fire": {"days": 10, "parts": ["exits"]}`
const parks = `"parks": {"days": 5, "parts": ["trees"]}`

fn configure(agencies: [Str]) {
  text = `{"time_zone": "UTC", "holidays": [], "agencies": {AGENCIES}}`
  write_file("config.json", text.replace("AGENCIES", agencies.join(",")))
}

const command = "run --config config.json --data data"

fn run(options: Str = "--once") -> CommandResult { run_command("{command} {options}") }
fn catch_up() { expect run().exit_code == 0 }
fn status_line() -> Text { run_command("status --data data").stdout.lines()[0] }

fn has_docket() -> Bool { read_file_bytes("data/docket") is not none }

fn back_up() -> List<u8> {
  read_file_bytes("data/docket") else panic("it has been saved")
}

// On Monday the 1st, DA-1 is referred to fire, which has until the 15th.
fn with_referral(scene: fn()) {
  fakes.with_services(main.main, () => {
    configure([fire])
    Peers.lodge("DA-1", 1, "exits=a trees=a")
    catch_up()
    scene()
  })
}

fn decide_on(day: Int, verdict: Str) {
  Peers.go_to(day)
  Peers.decide("DA-1", "fire", 1, verdict)
  catch_up()
}

// ## A lost docket

test "a lost docket isn't rebuilt unasked, and a backup catches up on a refer" {
  with_referral(() => {
    decide_on(2, "approved")
    Peers.go_to(3)
    configure([fire.replace(`"exits"`, `"exits", "trees"`)])
    catch_up()
    backup = back_up()
    Peers.go_to(4)
    Peers.refer("DA-1", "fire")
    catch_up()

    Peers.go_to(8)
    remove_file("data/docket")
    since = checkpoint()
    for options in ["--once", "--once", "--every 10s"] {
      result = run(options)
      expect result.exit_code == 1 and since.outgoing_calls("POST").is_empty() and not has_docket()
      expect ["backup", "--rebuild", "wrong verdicts and deadlines"].all(
        advice => result.stderr.contains(advice)
      )
    }

    write_file("data/docket", backup)
    catch_up()
    expect Peers.diary("DA-1", "fire") == ["03-01 referral 1", "03-04 referral 1"]
    expect Peers.shown("DA-1", "fire") == "in_review 2027-03-18"
  })
}

test "a refer is enough for a refusal, and a rebuild that's asked for is made once" {
  with_referral(() => {
    Peers.go_to(4)
    configure([fire, parks])
    Peers.refer("DA-1", "parks")
    catch_up()

    Peers.go_to(8)
    remove_file("data/docket")
    since = checkpoint()
    expect run().exit_code == 1 and since.outgoing_calls("POST").is_empty() and not has_docket()
    for options in ["--once --rebuild", "--once", "--once --rebuild"] {
      expect run(options).exit_code == 0 and Peers.inbox.size == 2
      expect status_line()
        == "DA-1: fire in_review (due 2027-03-15), parks in_review (due 2027-03-11)"

      // Another rebuild would go by these days.
      configure([fire.replace("10", "3"), parks])
    }
  })
}
