// One building application: its latest plans, and each agency's review of them.
import bytes { Bytes }
import json { Json }
import ./chase { Chase, Schedule, Told }
import ./deadline { AllowedDays, Day }
import ./outcome { Outcome }
import ./review { Answer, Decision, Question, Receipt, Review, Revision, Round }

pub data Agency { days: AllowedDays, parts: List<Text>, chase: Schedule? = none }
pub Agency is Json { null_is_none = false }

pub type Agencies = Map<Text, Agency>

// Each part of the plans by its name, with a fingerprint that changes when that part does.
pub type Parts = Map<Text, Text>

// What an agency is asked to review. `parts` are those of its own that are new, changed or removed,
// or for a `refer`, all of its own that the plans have.
pub data Referral {
  revision: Revision,
  allowed_days: AllowedDays,
  parts: List<Text>,
  round: Round = 0,
}

pub Referral is Json { skip round }
pub Referral is Bytes

// Something that happened to a single review.
pub type Update =
  | received(revision: Revision, round: Round, receipt: Receipt)
  | asked(Question)
  | answered(Answer)
  | decided(Decision)
  | chased(sent: Chase, received_on: Day?)

pub type Application {
  pub readonly revision: Int = 0,  // 0 until it has plans
  pub readonly parts: Parts = Map(),
  pub readonly plans_event: Int? = none,  // the event that brought them, from the sixth version on
  pub readonly reviews: Map<Text, Review> = Map(),  // by the agency's name
  // Those of its parts that have been referred to nobody since they were last added or changed.
  pub readonly unreferred: Set<Text> = Set(),
  // The agencies that each part has been referred to since then. The first five versions didn't
  // keep this, so a part that one of them read may be missing.
  pub readonly referred_to: Map<Text, List<Text>> = Map(),
}

pub Application is Bytes

pub fn Application.new() -> Application { Application {} }

spec fn is_affected(agency: Agency, before: Parts, after: Parts) -> Bool {
  any part in agency.parts { before.get(part) != after.get(part) }
}

pub spec fn needs_referral(
  before: Application,
  revision: Revision,
  parts: Parts,
  agencies: Agencies,
  name: Text,
) -> Bool {
  revision > before.revision
    and agencies.get(name) is some(agency)
    and is_affected(agency, before.parts, parts)
}

pub spec fn is_referral_of(
  referral: Referral,
  before: Application,
  revision: Revision,
  parts: Parts,
  agency: Agency,
) -> Bool {
  referral.revision == revision
    and referral.round == 0
    and referral.allowed_days == agency.days
    and referral.parts == agency.parts.filter(part => before.parts.get(part) != parts.get(part))
}

// Takes the first plans or amended ones, and returns the referrals to send, by agency.
pub fn Application.take_plans(
  edit self,
  revision: Revision,
  parts: Parts,
  event: Int,
  lodged_at: Moment,
  agencies: Agencies,
) -> Map<Text, Referral> {
  // An agency is sent a referral exactly when the plans are newer, and change a part of its own.
  claim every name: Text {
    result.has(name) == needs_referral(old self, revision, parts, agencies, name)
  }

  claim every name, referral in result {
    is_referral_of(referral, old self, revision, parts, agencies[name])
  }

  claim took_plans(old self, self, revision, parts, event, lodged_at, agencies)

  // No part slips by. It's listed, or it's in a referral, or it had been referred as it stands.
  claim every part, fingerprint in @parts {
    @unreferred.has(part)
      or (any _, referral in result { referral.parts.has(part) })
      or ((old @parts).get(part) == fingerprint and not (old @unreferred).has(part))
  }

  var referrals = Map<Text, Referral>()
  if revision <= @revision { return referrals }

  for name, agency in agencies {
    invariant every other: Text {
      referrals.has(other)
        == (not _rest.has(other) and needs_referral(old self, revision, parts, agencies, other))
    }

    invariant every other: Text {
      if referrals.has(other) {
        agencies.has(other)
          and @reviews.get(other) is some(reopened)
          and is_fresh(reopened, revision, 0, agencies[other])
          and keeps_history((old @reviews).get(other), reopened, lodged_at)
      } else {
        identical(@reviews.get(other), (old @reviews).get(other))
      }
    }

    // A part that has changed is in the referral of each agency that covers it.
    invariant every other: Text, part: Text {
      if agencies.get(other) is some(done) and not _rest.has(other) and done.parts.has(part) {
        @parts.get(part) == parts.get(part)
          or (referrals.get(other) is some(referral) and referral.parts.has(part))
      }
    }

    changed = agency.parts.filter(part => @parts.get(part) != parts.get(part))
    if changed.is_empty() { continue }

    edit review = @reviews.get_or_insert(name, Review(revision, agency.days, lodged_at))
    review.reopen(revision, agency.days)
    referrals[name] = Referral { revision, allowed_days: agency.days, parts: changed }
  }

  @unreferred = Set.of(parts.keys().filter(part => {
    if @parts.get(part) == parts.get(part) { return @unreferred.has(part) }
    not agencies.any((_, agency) => agency.parts.has(part))
  }))

  @note_changed_parts(parts, agencies)
  @revision = revision
  @parts = parts
  @plans_event = event
  referrals
}

fn Application.note_changed_parts(edit self, parts: Parts, agencies: Agencies) {
  claim every part, _ in parts { tracks_plans(old self, self, parts, agencies, part) }

  for part, fingerprint in parts {
    invariant every other, _ in parts {
      if _rest.has(other) {
        @referred_to.get(other) == (old @referred_to).get(other)
      } else {
        tracks_plans(old self, self, parts, agencies, other)
      }
    }

    if @parts.get(part) != fingerprint { @referred_to[part] = agencies_for(part, agencies) }
  }

  @referred_to.retain((part, _) => parts.has(part))
}

fn agencies_for(part: Text, agencies: Agencies) -> List<Text> {
  claim every name: Text {
    result.has(name) == (agencies.get(name) is some(agency) and agency.parts.has(part))
  }

  agencies.keys().filter(name => agencies[name].parts.has(part))
}

// A part that's new or changed goes to the agencies that now cover it, whoever had it before.
spec fn tracks_plans(
  before: Application,
  after: Application,
  parts: Parts,
  agencies: Agencies,
  part: Text,
) -> Bool {
  if before.parts.get(part) == parts.get(part) {
    after.referred_to.get(part) == before.referred_to.get(part)
  } else {
    after.referred_to.get(part) is some(names) and every name: Text {
      names.has(name) == (agencies.get(name) is some(agency) and agency.parts.has(part))
    }
  }
}

pub spec fn took_plans(
  before: Application,
  after: Application,
  revision: Revision,
  parts: Parts,
  event: Int,
  lodged_at: Moment,
  agencies: Agencies,
) -> Bool {
  if revision <= before.revision { return identical(after, before) }
  if any part, _ in parts { not tracks_plans(before, after, parts, agencies, part) } {
    return false
  }

  if after.plans_event != event or not lists_unreferred(before, after, agencies) { return false }

  // Each review that's referred is open and has all its days ahead of it, and no other is touched.
  after.revision == revision and after.parts == parts and every name: Text {
    if needs_referral(before, revision, parts, agencies, name) {
      after.reviews.get(name) is some(review)
        and is_fresh(review, revision, 0, agencies[name])
        and keeps_history(before.reviews.get(name), review, lodged_at)
    } else {
      identical(after.reviews.get(name), before.reviews.get(name))
    }
  }
}

// A part that's new or changed goes by today's agencies, and any other stays as it was.
spec fn lists_unreferred(before: Application, after: Application, agencies: Agencies) -> Bool {
  every part: Text {
    after.unreferred.has(part)
      == (after.parts.has(part)
        and if before.parts.get(part) == after.parts.get(part) {
          before.unreferred.has(part)
        } else {
          every _, agency in agencies { not agency.parts.has(part) }
        })
  }
}

// Refers the latest plans to one agency, as the office asked at that time. It returns the referral
// to send, or fails with the reason why there's none.
pub fn Application.take_refer(edit self, name: Text, agency: Agency, at: Moment) -> Referral {
  claim succeeds == can_refer(old self, name, agency)
  claim if succeeds { is_full_referral(result, old self, name, agency) }
  claim took_refer(old self, self, name, agency, at)

  // Asking twice never sends twice, or gives the days over again.
  claim not can_refer(self, name, agency)

  // No part leaves the list without being sent, and no earlier decision stands for what's sent.
  claim every part in old @unreferred {
    @unreferred.has(part) or (succeeds and result.parts.has(part))
  }

  claim if succeeds { @reviews[name].decision() is none }

  parts = agency.parts.filter(part => @parts.has(part))
  revision = Revision.of(@revision) else fail Outcome.no_parts
  if parts.is_empty() { fail Outcome.no_parts }

  unsent = parts.filter(part => @is_unsent(part, name))
  var round: Round = 0
  if @reviews.get(name) is some(earlier) and earlier.revision == revision {
    if unsent.is_empty() { fail Outcome.nothing_new }
    round = earlier.round + 1
  }

  edit review = @reviews.get_or_insert(name, Review(revision, agency.days, at))
  review.reopen(revision, agency.days, round)
  @note_referred(unsent, name)
  @unreferred.retain(part => not parts.has(part))
  Referral { revision, allowed_days: agency.days, parts, round }
}

fn Application.note_referred(edit self, parts: [Text], name: Text) {
  claim every part: Text { tracks_refer(old self, self, name, part, parts.has(part)) }

  for index, part in parts {
    invariant every other: Text {
      tracks_refer(old self, self, name, other, parts[..index].has(other))
    }

    @referred_to.get_or_insert(part, []).push(name)
  }
}

// Whether it's known that this part, as it now stands, hasn't been referred to that agency.
fn Application.is_unsent(self, part: Text, name: Text) -> Bool {
  @unreferred.has(part) or (@referred_to.get(part) is some(names) and not names.has(name))
}

spec fn is_new_to(state: Application, part: Text, name: Text) -> Bool {
  state.unreferred.has(part) or state.referred_to.get(part)?.has(name) == false
}

pub spec fn next_round(before: Application, name: Text) -> Int {
  earlier = before.reviews.get(name) else return 0
  if earlier.revision == before.revision { earlier.round + 1 } else { 0 }
}

// The plans have a part of the agency's, and either their revision or that part is new to it.
pub spec fn can_refer(before: Application, name: Text, agency: Agency) -> Bool {
  before.revision >= 1 and any part in agency.parts {
    before.parts.has(part) and (next_round(before, name) == 0 or is_new_to(before, part, name))
  }
}

pub spec fn is_full_referral(
  referral: Referral,
  before: Application,
  name: Text,
  agency: Agency,
) -> Bool {
  referral.revision == before.revision
    and referral.round == next_round(before, name)
    and referral.allowed_days == agency.days
    and referral.parts == agency.parts.filter(part => before.parts.has(part))
}

// That agency's review is open with all its days ahead of it, and its parts are no longer listed.
// The plans and the other reviews are as they were.
pub spec fn took_refer(
  before: Application,
  after: Application,
  name: Text,
  agency: Agency,
  at: Moment,
) -> Bool {
  if not can_refer(before, name, agency) { return identical(after, before) }
  after.revision == before.revision
    and identical(after.parts, before.parts)
    and after.plans_event == before.plans_event
    and after.reviews.get(name) is some(review)
    and is_fresh(review, before.revision, next_round(before, name), agency)
    and keeps_history(before.reviews.get(name), review, at)
    and (every other: Text {
      other == name or identical(after.reviews.get(other), before.reviews.get(other))
    })
    and (every part: Text {
      is_added = agency.parts.has(part) and before.parts.has(part) and is_new_to(before, part, name)
      tracks_refer(before, after, name, part, is_added)
    })
    and every part: Text {
      after.unreferred.has(part)
        == (before.unreferred.has(part) and not (agency.parts.has(part) and before.parts.has(part)))
    }
}

spec fn tracks_refer(
  before: Application,
  after: Application,
  name: Text,
  part: Text,
  is_added: Bool,
) -> Bool {
  if is_added {
    after.referred_to.get(part) is some(names) and every other: Text {
      names.has(other) == (other == name or before.referred_to.get(part)?.has(other) == true)
    }
  } else {
    after.referred_to.get(part) == before.referred_to.get(part)
  }
}

// For plans that one of the first three versions read. An agency that has no review was sent
// nothing, whatever it covers now.
pub fn Application.infer_unreferred(edit self, agencies: Agencies) {
  claim inferred_unreferred(old self, self, agencies)

  @unreferred = Set.of(
    @parts.keys().filter(
      part => not agencies.any((name, agency) => agency.parts.has(part) and @reviews.has(name))
    )
  )
}

pub spec fn inferred_unreferred(
  before: Application,
  after: Application,
  agencies: Agencies,
) -> Bool {
  identical(after, Application { ..before, unreferred: after.unreferred }) and every part: Text {
    after.unreferred.has(part)
      == (before.parts.has(part) and every name, agency in agencies {
        not agency.parts.has(part) or not before.reviews.has(name)
      })
  }
}

// In code point order.
pub fn Application.unreferred_parts(self) -> List<Text> {
  claim result.is_sorted() and result.size == @unreferred.size
  claim every part: Text { result.has(part) == @unreferred.has(part) }

  @unreferred.keys().sorted()
}

// With no receipt, it has no clock, and no decision closes it. Nothing has been said of its
// deadline.
spec fn is_fresh(review: Review, revision: Int, round: Int, agency: Agency) -> Bool {
  review.revision == revision
    and review.round == round
    and review.allowed_days == agency.days
    and review.received_on is none
    and review.received_again_at is none
    and review.told == Told()
}

// A referral neither ends a pause nor starts one, and no plans count as sent because of it.
spec fn keeps_history(before: Review?, after: Review, opened_at: Moment) -> Bool {
  after.questions == (before?.questions else [])
    and after.answers == (before?.answers else [])
    and after.decisions == (before?.decisions else [])
    and after.unlisted_through == (before?.unlisted_through else 0)
    and match before {
      some(earlier) =>
        after.opened_at == earlier.opened_at and identical(after.received_at, earlier.received_at)
      none => after.opened_at == opened_at and after.received_at.is_empty()
    }
}

pub fn Application.update_review(edit self, agency: Str, take update: Update) -> Outcome {
  claim (result is :unmatched) == not (old @reviews).has(agency)
  claim took_update(old self, self, agency, old update)

  edit review = @reviews.get(agency) else return :unmatched
  match take update {
    :received(revision, round, receipt) => review.record_receipt(revision, round, receipt)
    :asked(question) => return review.record_question(question)
    :answered(answer) => return review.record_answer(answer)
    :decided(decision) => return review.record_decision(decision)
    :chased(sent, received_on) => review.record_chase(sent, received_on)
  }

  :taken
}

pub spec fn took_update(
  before: Application,
  after: Application,
  agency: Str,
  update: Update,
) -> Bool {
  was = before.reviews.get(agency) else return identical(after, before)
  now = after.reviews.get(agency) else return false
  is_recorded = match update {
    :received(revision, round, receipt) => review.took_receipt(was, now, revision, round, receipt)
    :asked(question) => review.took_question(was, now, question)
    :answered(answer) => review.took_answer(was, now, answer)
    :decided(decision) => review.took_decision(was, now, decision)
    :chased(sent, received_on) => review.took_chase(was, now, sent, received_on)
  }

  // Nothing that one agency says or is told changes another's review, and so its clock.
  is_recorded
    and identical(after, Application { ..before, reviews: after.reviews })
    and every other: Text {
      other == agency or identical(after.reviews.get(other), before.reviews.get(other))
    }
}
