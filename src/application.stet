// One building application: its latest plans, and each agency's review of them.
import bytes { Bytes }
import json { Json }
import ./deadline { AllowedDays, Day }
import ./outcome { Outcome }
import ./review { Answer, Decision, Question, Review, Revision }

pub data Agency is Json { days: AllowedDays, parts: List<Text> }
pub type Agencies = Map<Text, Agency>

// Each part of the plans by its name, with a fingerprint that changes when that part does.
pub type Parts = Map<Text, Text>

// What an agency is asked to review. `parts` are those of its own that are new, changed or removed.
pub data Referral { revision: Revision, allowed_days: AllowedDays, parts: List<Text> }

// Something that happened to a single review.
pub type Update =
  | received(revision: Revision, day: Day)
  | asked(Question)
  | answered(Answer)
  | decided(decision: Decision, at: Moment)

pub type Application {
  pub readonly revision: Int = 0,  // 0 until it has plans
  pub readonly parts: Parts = Map(),
  pub readonly reviews: Map<Text, Review> = Map(),  // by the agency's name
}

pub Application is Bytes

pub fn Application.new() -> Application { Application {} }

spec fn is_affected(agency: Agency, before: Parts, after: Parts) -> Bool {
  any part in agency.parts { before.get(part) != after.get(part) }
}

pub spec fn needs_referral(
  before: Application,
  revision: Revision,
  parts: Parts,
  agencies: Agencies,
  name: Text,
) -> Bool {
  revision > before.revision
    and agencies.get(name) is some(agency)
    and is_affected(agency, before.parts, parts)
}

pub spec fn is_referral_of(
  referral: Referral,
  before: Application,
  revision: Revision,
  parts: Parts,
  agency: Agency,
) -> Bool {
  referral.revision == revision
    and referral.allowed_days == agency.days
    and referral.parts == agency.parts.filter(part => before.parts.get(part) != parts.get(part))
}

// Takes the first plans or amended ones, and returns the referrals to send, by agency.
pub fn Application.take_plans(
  edit self,
  revision: Revision,
  parts: Parts,
  lodged_at: Moment,
  agencies: Agencies,
) -> Map<Text, Referral> {
  // An agency is sent a referral exactly when the plans are newer, and change a part of its own.
  claim every name: Text {
    result.has(name) == needs_referral(old self, revision, parts, agencies, name)
  }

  claim every name, referral in result {
    is_referral_of(referral, old self, revision, parts, agencies[name])
  }

  claim took_plans(old self, self, revision, parts, lodged_at, agencies)

  var referrals = Map<Text, Referral>()
  if revision <= @revision { return referrals }

  for name, agency in agencies {
    changed = agency.parts.filter(part => @parts.get(part) != parts.get(part))
    if changed.is_empty() { continue }

    edit review = @reviews.get_or_insert(name, Review(revision, agency.days, lodged_at))
    review.reopen(revision, agency.days, lodged_at)
    referrals[name] = Referral { revision, allowed_days: agency.days, parts: changed }
  }

  @revision = revision
  @parts = parts
  referrals
}

pub spec fn took_plans(
  before: Application,
  after: Application,
  revision: Revision,
  parts: Parts,
  lodged_at: Moment,
  agencies: Agencies,
) -> Bool {
  if revision <= before.revision { return identical(after, before) }

  // Each review that's referred is open and has all its days ahead of it, and no other is touched.
  after.revision == revision and after.parts == parts and every name: Text {
    if needs_referral(before, revision, parts, agencies, name) {
      after.reviews.get(name) is some(review)
        and is_fresh(review, revision, agencies[name])
        and keeps_history(before.reviews.get(name), review, revision, lodged_at)
    } else {
      identical(after.reviews.get(name), before.reviews.get(name))
    }
  }
}

spec fn is_fresh(review: Review, revision: Revision, agency: Agency) -> Bool {
  review.revision == revision
    and review.allowed_days == agency.days
    and review.decision is none
    and review.received_on is none
}

// An amendment neither ends a pause nor starts one, and only those plans count as newly referred.
spec fn keeps_history(
  before: Review?,
  after: Review,
  revision: Revision,
  lodged_at: Moment,
) -> Bool {
  after.questions == (before?.questions else [])
    and after.answers == (before?.answers else [])
    and after.unlisted_through == (before?.unlisted_through else 0)
    and every plans: Revision {
      after.lodged_at.get(plans)
        == if plans == revision {
          some(lodged_at)
        } else if before is some(earlier) {
          earlier.lodged_at.get(plans)
        } else {
          none
        }
    }
}

pub fn Application.update_review(edit self, agency: Str, take update: Update) -> Outcome {
  claim (result is :unmatched) == not (old @reviews).has(agency)
  claim took_update(old self, self, agency, old update)

  edit review = @reviews.get(agency) else return :unmatched
  match take update {
    :received(revision, day) => review.record_receipt(revision, day)
    :asked(question) => return review.record_question(question)
    :answered(answer) => return review.record_answer(answer)
    :decided(decision, at) => return review.record_decision(decision, at)
  }

  :taken
}

pub spec fn took_update(
  before: Application,
  after: Application,
  agency: Str,
  update: Update,
) -> Bool {
  was = before.reviews.get(agency) else return identical(after, before)
  now = after.reviews.get(agency) else return false
  is_recorded = match update {
    :received(revision, day) => review.took_receipt(was, now, revision, day)
    :asked(question) => review.took_question(was, now, question)
    :answered(answer) => review.took_answer(was, now, answer)
    :decided(decision, at) => review.took_decision(was, now, decision, at)
  }

  // Nothing that one agency says or is told changes another's review, and so its clock.
  is_recorded
    and identical(after, Application { ..before, reviews: after.reviews })
    and every other: Text {
      other == agency or identical(after.reviews.get(other), before.reviews.get(other))
    }
}
