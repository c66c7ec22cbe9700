// The real program, when its docket has been lost or put back from a backup.
import server/scenarios { Peers, checkpoint, set_peer, wait }
import ./fakes { Services }
import ./harness {
  Outage, back_up, catch_up, catch_up_and_read_log, catch_up_on, configure, fire, fire_alone,
  fire_and_water, has_docket, lose_docket, put_back, rebuild, run_on, run_once, run_worker,
  start_worker, status_line, status_lines, water, with_plans, with_referrals,
}

with scenarios
with Peers = Services()

const parks = `"parks": {"days": 5, "parts": ["trees"]}`

fn decide_on(day: Int, verdict: Str) {
  Peers.go_to(day)
  Peers.decide("DA-1", "fire", 1, verdict)
  catch_up()
}

// ## A lost docket

const no_docket =
  "found no docket in data, so anything already in the feeds will be counted by today's config\n"

test "a run that finds no docket says so first, and rebuilds it if it's asked to" {
  with_plans(fire_and_water, () => {
    expect catch_up_and_read_log().starts_with(no_docket)
    expect not catch_up_and_read_log().contains("no docket")

    Peers.go_to(3)
    expect rebuild().starts_with(no_docket) and Peers.inbox().size == 2
    catch_up()
    expect Peers.shown("DA-1", "fire") == "in_review 2027-03-15"
    expect Peers.shown("DA-1", "water") == "in_review 2027-03-08"
  })
}

type Days = Int where 1 <= it <= 20
data Restart { loses_docket: Bool, asks_to_rebuild: Bool, fire_days: Days, outage: Outage }
type Restarts = List<Restart> where it.size <= 5

// An outage can spread a rebuild over several runs, so the deadline may move in a later one.
test "however the days are edited, no deadline moves until a log has begun with the warning" (
  restarts: Restarts,
) {
  set_time_limit(120s)
  with_referrals(fire_and_water, () => {
    Peers.expects_other_days = true
    var has_been_warned = false
    for restart in restarts {
      if restart.loses_docket { lose_docket() }
      configure([fire.replace("10", "{restart.fire_days}"), water])
      restart.outage.begin()

      had_docket = has_docket()
      options = if restart.asks_to_rebuild { "--rebuild" } else { "" }
      warns = run_once(options).stderr.starts_with(no_docket)
      if warns { has_been_warned = true }
      expect has_been_warned or Peers.shown("DA-1", "fire") == "in_review 2027-03-15"
      expect warns == not had_docket
    }
  })
}

test "a lost docket isn't rebuilt unasked, and a backup catches up on a refer" {
  with_referrals(fire_alone, () => {
    decide_on(2, "approved")
    Peers.go_to(3)
    configure([fire.replace(`"exits"`, `"exits", "trees"`)])
    catch_up()
    backup = back_up()
    Peers.go_to(4)
    Peers.refer("DA-1", "fire")
    catch_up()

    Peers.go_to(8)
    lose_docket()
    since = checkpoint()
    for options in ["--once", "--once", "--every 10s"] {
      result = run_worker(options)
      expect result.exit_code == 1 and since.outgoing_calls("POST").is_empty() and not has_docket()
      expect ["backup", "--rebuild", "wrong verdicts and deadlines"].all(
        advice => result.stderr.contains(advice)
      )
    }

    put_back(backup)
    catch_up()
    expect Peers.diary("DA-1", "fire") == ["03-01 referral 1", "03-04 referral 1"]
    expect Peers.shown("DA-1", "fire") == "in_review 2027-03-18"
  })
}

test "a refer is enough for a refusal, and a rebuild that's asked for is made once" {
  with_referrals(fire_alone, () => {
    Peers.go_to(4)
    configure([fire, parks])
    Peers.refer("DA-1", "parks")
    catch_up()

    Peers.go_to(8)
    lose_docket()
    since = checkpoint()
    expect run_once().exit_code == 1
      and since.outgoing_calls("POST").is_empty()
      and not has_docket()
    for options in ["--once --rebuild", "--once", "--once --rebuild"] {
      expect run_worker(options).exit_code == 0 and Peers.inbox().size == 2
      expect status_line()
        == "DA-1: fire in_review (due 2027-03-15), parks in_review (due 2027-03-11)"

      // Another rebuild would go by these days.
      configure([fire.replace("10", "3"), parks])
    }
  })
}

test "a rebuild in an outage saves what it can, and a run without --rebuild finishes it" {
  with_referrals(fire_alone, () => {
    decide_on(2, "objected")
    lose_docket()
    set_peer("exchange", :status(503))
    expect run_on(4, "--rebuild").exit_code == 3
    expect status_lines() == [
      "DA-1: fire referring; not referred: trees",
      "Messages waiting to be sent: 1",
      "Both services last read: never",
    ]

    set_peer("exchange", :ok)
    catch_up_on(8)
    expect Peers.diary("DA-1", "fire") == ["03-01 referral 1"]
    expect Peers.shown("DA-1", "fire") == "objected"
    expect status_line() == "DA-1: fire objected; not referred: trees"
  })
}

// Something that a feed comes to hold, and whether it takes --rebuild to start from that.
table News            | needs_asking: Bool {
  application         | false
  answer              | false
  mistyped_answer     | false
  closing             | false
  refer               | true
  refer_to_nobody     | true
  mistyped_refer      | true
  question            | true
  decision            | true
  unreadable_response | true
  stray_response      | true
}

fn News.arrive(self) {
  id = "B{Peers.last_event()}"
  match self {
    :application => Peers.lodge(id, 1, "exits=a")
    :answer | :mistyped_answer => Peers.answer("DA-1", "fire", 1, id)
    :closing => Peers.close(id)
    :refer | :mistyped_refer => Peers.refer("DA-1", "fire")
    :refer_to_nobody => Peers.refer(id, "heritage")
    :question => _ = Peers.ask("DA-1", "fire", 1)
    :decision => Peers.decide("DA-1", "fire", 1, "approved")
    :unreadable_response => Peers.say("DA-1", "fire", `"type":"note"`)
    :stray_response => Peers.decide(id, "heritage", 1, "approved")
  }

  if self is :mistyped_answer | :mistyped_refer { Peers.mistype("agency", "agancy") }
}

type History = List<News> where it.size <= 4

type Service = register | exchange

// A feed fails at its first page, or only at its last.
data FeedBreak { service: Service, is_partial: Bool }

fn break_feed(outage: FeedBreak?) {
  Peers.feed_breaks_at = outage.map(given => {
    size = if given.service is :register { Peers.last_event() } else { Peers.last_response() }
    (copy given.service.name, if given.is_partial { size - fakes.page_size } else { 0 })
  })
}

test "with no docket, nothing is done unless both feeds end without a response or a refer" (
  before: History,
  outage: FeedBreak?,
  during: History,
  keeps_running: Bool,
) {
  set_time_limit(120s)
  with_referrals(fire_alone, () => {
    for news in before { news.arrive() }
    lose_docket()
    break_feed(outage)
    since = checkpoint()
    options = if keeps_running { "--every 10s" } else { "--once" }
    var process = start_worker(options), history: List<News> = before
    wait(5s)
    if outage is not none {
      expect since.outgoing_calls("POST").is_empty() and not has_docket()
      expect process.exit_code() == if keeps_running { none } else { some(3) }

      for news in during { news.arrive() }
      history.extend(during)
      break_feed(none)
      if not keeps_running { process = start_worker(options) }
      wait(10s)
    }

    is_refused = history.any(news => news.needs_asking)
    if keeps_running and not is_refused {
      // Once it has started, a response is just news.
      Peers.decide("DA-1", "fire", 1, "objected")
      wait(10s)
      expect Peers.shown("DA-1", "fire") == "objected"
      process.signal(:term)
    }

    expect process.wait_for_exit(1s) == if is_refused { 1 } else { 0 }
    expect since.outgoing_calls("POST").is_empty() == is_refused and has_docket() != is_refused
  })
}

// ## Catching up before a report

type Recovery = backup | rebuild | neither

test "the register keeps an objection while an old docket, or none, waits for the exchange" {
  with_referrals(fire_alone, () => {
    decide_on(2, "approved")
    backup = back_up()
    decide_on(3, "objected")

    recovery = each(Recovery.all)
    if recovery is :backup { put_back(backup) } else { lose_docket() }
    options = if recovery is :rebuild { "--once --rebuild" } else { "--once" }
    set_peer("exchange", :status(503))
    since = checkpoint()
    for day in 4..8 {
      Peers.go_to(day)
      expect run_worker(options).exit_code == 3 and Peers.shown("DA-1", "fire") == "objected"
    }

    expect since.outgoing_calls("POST /reports").is_empty()
    expect has_docket() == (recovery is not :neither)
    if recovery is :backup {
      expect status_line() == "DA-1: fire approved; not referred: trees"
    }

    Peers.go_to(8)
    set_peer("exchange", :ok)
    expect run_worker(options).exit_code == if recovery is :neither { 1 } else { 0 }
    expect Peers.shown("DA-1", "fire") == "objected"
  })
}

type Step = approve | object | ask | amend
type Steps = List<Step> where it.size <= 5
type FeedBreaks = List<FeedBreak?> where it.size <= 4

// The worker runs after each step.
fn play(steps: Steps) {
  for step in steps {
    revision = Peers.last_event()
    match step {
      :approve => Peers.decide("DA-1", "fire", revision, "approved")
      :object => Peers.decide("DA-1", "fire", revision, "objected")
      :ask => _ = Peers.ask("DA-1", "fire", revision)
      :amend => Peers.lodge("DA-1", revision + 1, "exits={revision} trees=a")
    }

    catch_up()
  }
}

test "whatever a docket has missed, and whichever feeds are down, the register never goes back" (
  kept: Steps,
  missed: Steps,
  has_backup: Bool,
  outages: FeedBreaks,
) {
  set_time_limit(120s)
  with_referrals(fire_alone, () => {
    play(kept)
    backup = back_up()
    play(missed)
    latest = Peers.shown("DA-1", "fire")

    if has_backup { put_back(backup) } else { lose_docket() }
    passes = outages + [none]
    break_feed(passes[0])
    since = checkpoint()
    process = start_worker("--every 1m --rebuild")
    for index, outage in passes {
      break_feed(outage)
      wait(if index == 0 { 30s } else { 1m })
      expect Peers.shown("DA-1", "fire") == latest
      expect since.outgoing_calls("POST /reports").is_empty() != passes[..index + 1].has(none)
    }

    process.signal(:term)
  })
}

test "once it has read both feeds, it reports through an outage, and marks nobody overdue" {
  with_referrals(fire_alone, () => {
    process = start_worker("--every 10s")
    wait(5s)
    for _ in 0..fakes.page_size { Peers.decide("DA-9", "fire", 1, "objected") }
    Peers.decide("DA-1", "fire", 1, "approved")
    Peers.go_to(20)
    Peers.lodge("DA-1", 2, "exits=a")
    break_feed(FeedBreak { service: :exchange, is_partial: each(false, true) })
    wait(10s)
    expect Peers.unreferred_parts("DA-1") == []
    expect Peers.shown("DA-1", "fire") == "in_review 2027-03-15"
    process.signal(:term)
  })
}
