# Notes

## Open questions
SPEC.md leaves these to the law of the place, so the owner should check them.

- **Which days count?** A day counts only if it's a working day and the agency had all of it. So the
  day that a referral arrives doesn't count, nor the day of a question, nor the day of its answer.
- **When does a clock start?** When the exchange accepts the referral, and not when the plans were
  lodged. An agency isn't charged for days on which it had nothing to review.
- **When does a pause end?** On the day that the register records the answer, as SPEC.md says, even
  if an outage keeps that answer from the agency until later.
- **Is silence consent?** No. An overdue review stays open, and a late decision still closes it.

## Rules that must always hold
1. An agency gets exactly its allowed working days, not counting the days when it's paused.
2. A question pauses only the clock of the agency that asked it, until the applicant answers.
3. A restart or an outage never adds or loses time on any clock.
4. Every agency that should get a referral gets it, and never gets it twice.
5. Amended plans reopen the reviews that cover a changed part, and no others.
6. A decision on older plans never closes a reopened review.
7. An agency that responded in time is never marked overdue.
