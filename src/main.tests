// These tests run the real main against the fake services, on a simulated network and disk.
import server/scenarios { CommandResult, Peers, checkpoint, run_command, set_peer, write_file }
import ./fakes { Services }

with scenarios
with Peers = Services()

fn with_services(scene: fn()) { fakes.with_services(main, scene) }

fn run_once() -> CommandResult { run_command("run --config config.json --data data") }
fn catch_up() { expect run_once().exit_code == 0 }

// ## Referrals

test "each application goes to the agencies that review its parts, once" {
  with_services(() => {
    Peers.lodge("A", 1, "exits=a access=a")
    Peers.lodge("B", 1, "drains=a")
    Peers.lodge("C", 1, "paint=a")
    catch_up()
    catch_up()
    expect Peers.inbox.sorted() == ["A fire referral 1", "A roads referral 1", "B water referral 1"]
  })
}

test "a referral that times out is tried again, and arrives once" {
  with_services(() => {
    Peers.lodge("A", 1, "drains=a")
    set_peer("exchange", :slow(20s))
    since = checkpoint()
    expect run_once().exit_code == 3 and since.outgoing_calls("POST /messages").size == 3

    set_peer("exchange", :ok)
    catch_up()
    expect Peers.inbox == ["A water referral 1"]
  })
}

test "a refused referral is kept, in its order, and holds up no other agency's" {
  with_services(() => {
    Peers.unknown_agency = "fire"
    Peers.lodge("A", 1, "access=a")
    Peers.lodge("A", 2, "access=a exits=a")
    expect run_once().exit_code == 3 and Peers.inbox == ["A roads referral 1"]

    Peers.unknown_agency = none
    catch_up()
    expect Peers.inbox[1..] == ["A fire referral 1", "A fire referral 2"]
  })
}

test "a bad config or a damaged docket stops it before it sends anything" {
  with_services(() => {
    catch_up()
    Peers.lodge("A", 1, "drains=a")
    write_file("data/docket", "junk")
    expect run_once().exit_code == 1
    write_file("config.json", "[]")
    expect run_once().exit_code == 2 and Peers.inbox.is_empty()
  })
}
