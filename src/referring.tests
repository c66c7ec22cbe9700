// The real program, as the office refers applications by hand.
import json
import server/scenarios { Peers }
import ./fakes { Services }
import ./harness {
  Setup, back_up, catch_up, catch_up_on, chased, config_of, configure, fire, fire_alone,
  lose_docket, put_back, run_daily, run_once, status_line, status_lines, with_referrals,
}
import ./older_dockets { bytes_of, v2_approved, v5_referred, v6_referred_again }

with scenarios
with Peers = Services()

const roads = `"roads": {"days": 5, "parts": ["access"]}`
const parks = `"parks": {"days": 5, "parts": ["trees", "ponds"], "chase": {"before": [1]}}`

// What the register shows for fire and parks.
fn shown() -> Text {
  "{Peers.shown("DA-1", "fire")}, {Peers.shown("DA-1", "parks")}"
}

const first_plans = "exits=a signs=a trees=a"

// Fire will have until the 15th, and the plans have no part of roads'.
const referring = Setup { config: config_of([fire, roads]), parts: first_plans }

// The config gains parks on the 3rd, and it's then the 4th.
fn add_parks() {
  catch_up_on(2)
  configure([fire, roads, parks])
  catch_up_on(3)
  Peers.go_to(4)
}

// On the 4th, a `refer` names parks. The worker has yet to read it.
fn with_refer(scene: fn()) {
  with_referrals(referring, () => {
    add_parks()
    Peers.refer("DA-1", "parks")
    scene()
  })
}

// ## An agency that has no review

const with_parks =
  "DA-1: fire in_review (due 2027-03-15), parks in_review (due 2027-03-11); not referred: signs"

test "a refer opens one review of one application, which is chased and closed like any other" {
  with_referrals(referring, () => {
    Peers.lodge("DA-2", 1, first_plans)
    catch_up_on(1)
    add_parks()
    Peers.refer("DA-1", "parks")
    catch_up_on(4)
    expect Peers.referrals("DA-1", "parks") == ["revision 1, 5 days: trees"]
    expect status_lines()[..2]
      == [with_parks, "DA-2: fire in_review (due 2027-03-15); not referred: signs, trees"]

    run_daily(5, 14)
    Peers.go_to(15)
    Peers.close("DA-1")
    catch_up_on(15)
    expect Peers.diary("DA-1", "parks") == [
      "03-04 referral 1",
      "03-04 due 1 03-11",
      "03-10 reminder 1 03-11",
      "03-12 overdue 1 03-11",
      "03-15 closed",
    ]

    expect Peers.diary("DA-1", "fire") == ["03-01 referral 1", "03-15 closed"]
    expect Peers.diary("DA-2", "parks") == []
  })
}

test "a refer sends the latest plans, with all of the agency's parts that they have" {
  with_referrals(referring, () => {
    Peers.go_to(2)
    Peers.lodge("DA-1", 2, "exits=b ponds=a signs=a trees=a")
    add_parks()
    Peers.refer("DA-1", "parks")
    run_daily(4, 10)
    expect Peers.referrals("DA-1", "parks") == ["revision 2, 5 days: trees ponds"]

    Peers.go_to(11)
    Peers.decide("DA-1", "parks", 2, "approved")
    catch_up_on(11)
    expect Peers.shown("DA-1", "parks") == "approved" and not Peers.is_shown_late("DA-1", "parks")
    expect json.parse(Peers.report_on("DA-1")).at("revision").int() == 2
    expect Peers.unreferred_parts("DA-1") == ["signs"]
    expect Peers.shown("DA-1", "fire") == "in_review 2027-03-16"
  })
}

test "a review that a refer opened is paused and reopened like any other" {
  with_refer(() => {
    run_daily(4, 7)
    Peers.go_to(8)
    question = Peers.ask("DA-1", "parks", 1)
    run_daily(8, 9)
    expect shown() == "in_review 2027-03-15, paused"

    Peers.go_to(10)
    Peers.answer("DA-1", "parks", question)
    catch_up_on(10)
    expect shown() == "in_review 2027-03-15, in_review 2027-03-16"

    Peers.go_to(11)
    Peers.decide("DA-1", "parks", 1, "approved")
    catch_up_on(11)
    expect shown() == "in_review 2027-03-15, approved"

    Peers.go_to(12)
    Peers.lodge("DA-1", 2, "exits=a signs=a trees=b")
    catch_up_on(12)
    expect shown() == "in_review 2027-03-15, in_review 2027-03-19"
    expect Peers.referrals("DA-1", "parks")[1..] == ["revision 2, 5 days: trees"]
    expect Peers.diary("DA-1", "fire") == ["03-01 referral 1"]
  })
}

test "a refer that can't be carried out is logged, and an edit of the config doesn't revive it" {
  with_referrals(referring, () => {
    add_parks()
    Peers.refer("DA-1", "heritage")
    Peers.refer("DA-1", "roads")
    Peers.refer("DA-9", "parks")
    result = run_once()
    expect result.exit_code == 0
    expect result.stderr.lines()[..3] == [
      "ignored event 2, which refers DA-1 to an agency that the config lacks",
      "ignored event 3, since DA-1 has none of that agency's parts",
      "ignored event 4, which matches nothing open in DA-9",
    ]

    configure([fire, roads, parks, `"heritage": {"days": 5, "parts": ["signs"]}`])
    catch_up_on(5)
    expect Peers.inbox() == ["DA-1 fire referral 1"] and Peers.report_count() == 1
    expect Peers.unreferred_parts("DA-1") == ["signs", "trees"]
  })
}

test "a refer takes its parts off the list at once, and its clock waits for the exchange" {
  with_refer(() => {
    Peers.message_trouble["DA-1"] = :unavailable
    for day in 4..8 {
      Peers.go_to(day)
      expect run_once().exit_code == 3 and Peers.shown("DA-1", "parks") == "referring"
      expect Peers.unreferred_parts("DA-1") == ["signs"]
    }

    Peers.message_trouble.clear()
    catch_up_on(8)
    expect Peers.diary("DA-1", "parks") == ["03-08 referral 1", "03-08 due 1 03-15"]
    expect Peers.shown("DA-1", "parks") == "in_review 2027-03-15"
  })
}

test "an application in an older docket can be referred" {
  with_refer(() => {
    put_back(bytes_of(v5_referred))
    catch_up_on(4)
    expect Peers.referrals("DA-1", "parks") == ["revision 1, 5 days: trees"]
    expect Peers.diary("DA-1", "parks") == ["03-04 referral 1", "03-04 due 1 03-11"]
    expect status_line() == with_parks
  })
}

// ## An agency that already has a review

test "a refer that would repeat a referral is logged, and moves no deadline" {
  with_refer(() => {
    if each(true, false) { put_back(bytes_of(v5_referred)) }
    if each(true, false) { catch_up() }
    Peers.refer("DA-1", each("fire", "parks"))
    expect run_once().stderr.contains("ignored event 3, since DA-1 is already referred")

    Peers.go_to(8)
    Peers.refer("DA-1", "parks")
    catch_up_on(8)
    expect status_line() == with_parks and Peers.inbox().size == 3
  })
}

test "a refer reopens a review of older plans, and an approval of those doesn't close it" {
  with_referrals(referring, () => {
    Peers.decide("DA-1", "fire", 1, "approved")
    Peers.lodge("DA-1", 2, "exits=a signs=a trees=b")
    run_daily(1, 3)
    Peers.go_to(4)
    Peers.refer("DA-1", "fire")
    catch_up_on(4)
    Peers.go_to(5)
    Peers.decide("DA-1", "fire", 1, "approved")
    catch_up_on(5)
    expect Peers.referrals("DA-1", "fire")[1..] == ["revision 2, 10 days: exits"]
    expect Peers.shown("DA-1", "fire") == "in_review 2027-03-18" and Peers.notices() == []
  })
}

test "a refer after an amendment of another part wipes an objection, and gives the days again" {
  with_referrals(fire_alone, () => {
    Peers.go_to(3)
    Peers.decide("DA-1", "fire", 1, "objected")
    catch_up()

    Peers.go_to(10)
    Peers.lodge("DA-1", 2, "exits=a trees=b")
    catch_up()
    expect Peers.shown("DA-1", "fire") == "objected"

    Peers.go_to(11)
    Peers.refer("DA-1", "fire")
    catch_up()
    expect Peers.referrals("DA-1", "fire")[1..] == ["revision 2, 10 days: exits"]
    expect Peers.shown("DA-1", "fire") == "in_review 2027-03-25"
  })
}

// ## An agency that has gained a part

// The config gives fire this part as well, and a `refer` names fire.
fn refer_to_fire(part: Str) {
  configure([fire.replace(`"exits"`, "\"exits\", \"{part}\""), roads, parks])
  Peers.refer("DA-1", "fire")
}

test "an agency that has gained a part is referred the same plans again, once" {
  with_referrals(referring, () => {
    if each(true, false) { put_back(bytes_of(v5_referred)) }
    for day in 4..=5 {
      Peers.go_to(day)
      refer_to_fire("signs")
      catch_up_on(day)
    }

    expect Peers.diary("DA-1", "fire") == ["03-01 referral 1", "03-04 referral 1"]
    expect Peers.delivered("2-fire")
      == `{"type":"referral","id":"2-fire","application":"DA-1","agency":"fire",`
        + `"revision":1,"allowed_days":10,"parts":["exits","signs"]}`
    expect status_line() == "DA-1: fire in_review (due 2027-03-18); not referred: trees"
  })
}

test "an agency can be referred a part that another already has" {
  with_refer(() => {
    catch_up_on(4)
    Peers.go_to(5)
    refer_to_fire("trees")
    catch_up_on(5)
    expect Peers.referrals("DA-1", "fire")[1..] == ["revision 1, 10 days: exits trees"]
    expect shown() == "in_review 2027-03-19, in_review 2027-03-11"
  })
}

test "a part that an amendment left as it was isn't news to the agency that had it" {
  with_referrals(referring, () => {
    refer_to_fire("signs")
    Peers.lodge("DA-1", 2, "exits=b signs=a trees=a")
    Peers.refer("DA-1", "fire")
    expect run_once().stderr.contains("ignored event 4")
    expect Peers.referrals("DA-1", "fire")[1..]
      == ["revision 1, 10 days: exits signs", "revision 2, 10 days: exits"]
  })
}

test "an approval from before the new part arrived closes nothing, and brings no notice or pause" {
  with_referrals(referring, () => {
    backup = back_up()
    _ = Peers.ask("DA-1", "fire", 1)
    Peers.decide("DA-1", "fire", 1, "approved")
    if each(true, false) { catch_up() }
    refer_to_fire("signs")
    catch_up_on(1)
    if each(true, false) { put_back(backup) }
    catch_up_on(2)
    expect Peers.shown("DA-1", "fire") == "in_review 2027-03-15"

    Peers.go_to(3)
    Peers.decide("DA-1", "fire", 1, "objected")
    catch_up_on(3)
    expect Peers.shown("DA-1", "fire") == "objected" and Peers.notices() == []
    expect Peers.report_on("DA-1").contains(`"responded_on":"2027-03-03"`)
  })
}

test "a refer that leaves the deadline as it was repeats no reminder, and still shows the chase" {
  schedule = `{"before": [7]}`
  with_referrals(Setup { ..fire_alone, config: config_of([chased(fire, schedule)]) }, () => {
    run_daily(2, 7)
    Peers.go_to(8)
    configure([chased(`"fire": {"days": 5, "parts": ["exits", "trees"]}`, schedule)])
    Peers.refer("DA-1", "fire")
    catch_up()
    expect Peers.diary("DA-1", "fire") == [
      "03-01 referral 1",
      "03-01 due 1 03-15",
      "03-04 reminder 1 03-15",
      "03-08 referral 1",
      "03-08 due 1 03-15",
    ]

    expect status_line() == "DA-1: fire in_review (due 2027-03-15, chased 2027-03-04)"
  })
}

test "the receipt for an earlier referral of the same plans doesn't start the clock" {
  with_refer(() => {
    Peers.message_trouble["parks"] = :refuses
    expect run_once().exit_code == 3

    Peers.message_trouble.clear()
    Peers.message_trouble["3-parks"] = :refuses
    configure([fire, roads, parks.replace("ponds", "signs")])
    Peers.refer("DA-1", "parks")
    expect run_once().exit_code == 3
    Peers.decide("DA-1", "parks", 1, "approved")
    expect run_once().exit_code == 3 and Peers.shown("DA-1", "parks") == "referring"

    Peers.message_trouble.clear()
    run_daily(8, 12)
    expect Peers.diary("DA-1", "parks")
      == ["03-04 referral 1", "03-08 referral 1", "03-08 due 1 03-15", "03-12 reminder 1 03-15"]
  })
}

test "an approval that the second version saved doesn't close the review that a refer reopens" {
  with_referrals(referring, () => {
    Peers.go_to(3)
    Peers.wait(9h)
    Peers.decide("DA-1", "fire", 1, "approved")
    put_back(bytes_of(v2_approved))
    Peers.wait(23h)
    expect run_once().exit_code == 0 and Peers.shown("DA-1", "fire") == "approved"

    Peers.wait(1h)
    refer_to_fire("trees")
    catch_up()
    if each(false, true) {
      put_back(bytes_of(v6_referred_again))
      catch_up()
    }

    expect Peers.referrals("DA-1", "fire")[1..] == ["revision 1, 10 days: exits trees"]
    expect Peers.shown("DA-1", "fire") == "in_review 2027-03-18"

    Peers.go_to(5)
    Peers.decide("DA-1", "fire", 1, "approved")
    catch_up_on(5)
    expect Peers.shown("DA-1", "fire") == "approved"
    expect Peers.report_on("DA-1").contains(`"responded_on":"2027-03-05","late":false`)
  })
}

// ## Restarts

test "a docket that's rebuilt doesn't repeat a refer's referral, or restart its clock" {
  with_refer(() => {
    run_daily(4, 7)
    Peers.go_to(8)
    lose_docket()
    expect run_once("--rebuild").exit_code == 0
    expect Peers.referrals("DA-1", "parks") == ["revision 1, 5 days: trees"]
    expect status_line() == with_parks
  })
}

test "whatever fails, each refer's referral arrives once, and starts its clock on that day" {
  set_time_limit(120s)
  with_refer(() => {
    Peers.decide("DA-1", "fire", 1, "approved")
    refer_to_fire("signs")
    _ = simulate(() => run_once())
    fire_due = if Peers.referrals("DA-1", "fire").size == 2 { 18 } else { 19 }
    parks_due = if Peers.referrals("DA-1", "parks").size == 1 { 11 } else { 12 }

    catch_up_on(5)
    expect Peers.referrals("DA-1", "fire").size == 2 and Peers.referrals("DA-1", "parks").size == 1
    expect shown() == "in_review 2027-03-{fire_due}, in_review 2027-03-{parks_due}"
    expect Peers.unreferred_parts("DA-1") == [] and Peers.notices() == []
  })
}

// ## Any order of edits and refers

type Agency = fire | parks
type Part = exits | signs | trees
type Parts = List<Part> where it.size <= 3

type Turn = amend(Part) | remove(Part) | cover(Agency, Parts) | refer(Agency) | approve(Agency)

type Turns = List<Turn> where it.size <= 20

// What one agency should have, as it sees things.
data Desk {
  covers: List<Part> = [],
  seen: List<Part> = [],  // the parts that it has been sent as they now stand
  revision: Int = 0,
  referrals: List<Text> = [],
  has_approved: Bool = false,
}

fn Desk.receive(edit self, revision: Int, parts: [Part]) {
  if parts.is_empty() { return }
  @referrals.push("revision {revision}, 10 days: {parts.map(part => part.name).join(" ")}")
  @seen.extend(parts)
  @revision = revision
  @has_approved = false
}

data Office {
  revision: Int = 1,
  plans: Map<Part, Text> = Map.of(Part.all, part => (part, "a")),  // each part's fingerprint
  desks: List<Desk> = [Desk { covers: [:exits] }, Desk {}],        // by agency
}

fn Office.lodge(edit self, changed: Part) {
  @revision += 1
  Peers.lodge("DA-1", @revision, @plans.map((part, print) => "{part.name}={print}").join(" "))
  for edit desk in @desks {
    desk.seen.retain(part => part != changed)
    desk.receive(@revision, desk.covers.filter(part => part == changed))
  }
}

fn Office.play(edit self, turn: Turn) {
  match turn {
    :amend(part) => {
      @plans[part] = "{@revision + 1}"
      @lodge(part)
    }
    :remove(part) => if @plans.swap_remove(part) is not none { @lodge(part) }
    :cover(agency, parts) => @desks[Int(agency)].covers = parts
    :refer(agency) => {
      Peers.refer("DA-1", agency.name)
      edit desk = @desks[Int(agency)]
      parts = desk.covers.filter(part => @plans.has(part))
      is_repeat = desk.revision == @revision and parts.all(part => desk.seen.has(part))
      if not is_repeat { desk.receive(@revision, parts) }
    }
    :approve(agency) => {
      edit desk = @desks[Int(agency)]
      Peers.decide("DA-1", agency.name, max(desk.revision, 1), "approved")
      desk.has_approved = true
    }
  }
}

fn Office.run_and_compare(self) {
  agencies = Agency.all.map(agency => {
    parts = json.encode(@desks[Int(agency)].covers.map(part => part.name))
    "\"{agency.name}\": \{\"days\": 10, \"parts\": {parts}}"
  })

  configure([agencies.join(",")])
  catch_up()
  unseen = @plans.keys().filter(part => not @desks.any(desk => desk.seen.has(part)))
  expect Peers.unreferred_parts("DA-1") == unseen.map(part => copy part.name).sorted()
  for agency in Agency.all {
    desk = @desks[Int(agency)]
    expect Peers.referrals("DA-1", agency.name) == desk.referrals
    if desk.revision > 0 {
      expect (Peers.shown("DA-1", agency.name) == "approved") == desk.has_approved
    }
  }
}

test "however plans and the config change, a refer sends what's new, and no old approval stands" (
  turns: Turns,
) {
  set_time_limit(120s)
  with_referrals(referring, () => {
    var office = Office {}
    office.desks[Int(Agency.fire)].receive(1, [:exits])
    for turn in turns {
      office.play(turn)
      office.run_and_compare()
    }
  })
}
