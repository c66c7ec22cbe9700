# Notes

## Open questions
- **In an older docket, is a part referred if the config gives it only to an agency with no review
  of that application?** No, it's listed. The owner asked to go by the config, but that agency was
  sent nothing, so rule 11 would be broken. It happens if `Drains` was added to water's parts before
  the upgrade.
- **Are these limits of a rebuild acceptable?** A rebuilt docket can't know what was sent before.
  - It sends a `not_counted` for responses that an earlier version took, if they didn't count.
  - It counts a decision that named plans before they were lodged, if their referral followed within a
    second, although the agency may have been told otherwise (rule 10). That takes two passes within
    that second.
  - If an agency has since been given another part, it can take that part as referred, though the
    exchange ignores the repeated referral (rule 11).

## Rules that must always hold
1. An agency gets exactly its allowed working days, not counting the days when it's paused.
2. A question pauses only the clock of the agency that asked it, until the applicant answers.
3. A restart or an outage never adds or loses time on any clock.
4. Every agency that should get a referral gets it, and never gets it twice.
5. Amended plans reopen the reviews that cover a changed part, and no others.
6. A decision on older plans never closes a reopened review.
7. An agency that made a decision that counts, in time, is never marked overdue.
8. No plans are shown as approved by an agency that hadn't been sent them.
9. Nothing that one agency says holds up another's review.
10. An agency is told exactly once of each response that's owed a `not_counted`, through any restart,
    outage or rebuild, and never of one that counts.
11. Every part of an open application's latest plans is either listed in `unreferred_parts`, or has
    been referred as it now stands, or is waiting to be.

## Other rules
- A day counts only if it's a working day and the agency had all of it. So the day that a referral
  arrives doesn't count, nor the day of a question, nor the day of its answer.
- A clock starts when the exchange accepts the referral, and not when the plans were lodged.
- A pause ends on the day that the register records the answer, even if an outage keeps that answer
  from the agency until later.
- Silence isn't consent. An overdue review stays open, and a late decision still closes it.
- A reopened review gets the agency's full allowed days again, from when it gets the new referral.
  That's so whether it was running, overdue or decided.
- A part that's added or removed counts as changed.
- A part that no agency lists when it's added or changed is referred to nobody. It's named in the log
  as the plans are read, and listed in reports and `status` until an amendment changes or removes it.
  Editing the config refers nothing, and takes nothing off that list.
- An older docket's lists go by the config that this version first runs with. Until that run, `status`
  shows none.
- Each amendment is referred, in order, even if a later one is already waiting.
- An amendment doesn't answer a question, so the reopened review is paused until the answer comes.
- A decision drops the agency's open questions about those plans or older ones, which ends their pause.
- A question asked after the deadline is passed on, but the review stays overdue.
- An agency may change its verdict on the same plans. Whether it was late goes by its first one.
- When the register closes an application, each of its agencies is told, and the worker forgets it.
  Any later plans under that id, which PROTOCOL.md rules out, are referred as a new application.
- A change to an agency's `days` or `parts` applies to plans that are read afterward. A change to the
  calendar applies to running clocks too, but a day that has passed keeps the weekend that it had,
  and a holiday that has passed can't be taken back. The change dates from the first pass that
  reads either feed to its end.
- A mistake in the calendar for days that have passed can only be corrected in the agencies' favor,
  by listing a day as a holiday.
- A new agency, or a new part of one, covers an open application only once an amendment changes that
  part. A part that's taken from an agency no longer reopens its approval.
- The worker won't start if an open application has a review by an agency that the config lacks. To
  retire an agency, give it `"parts": []` until those applications close.
- Nobody becomes overdue while either feed can't be read, and nothing is reported while the
  register's can't. Deadlines stay where they were, and the marks follow once both can be read.
- A response is logged and doesn't count if its `seq`, `at`, `application` and `agency` can be read,
  but not the rest. Anything else that's malformed, in either feed, is an outage, and never skipped.
- An item that matches no open application or review is logged and ignored.
- A decision counts only if the exchange had by then accepted that agency's referral of the revision
  that it names. Otherwise it's logged, and the clock runs on. If the receipt was lost, the decision
  shows once it's been got again.
- An agency is owed a `not_counted` for a response that can't be read, and for a decision on plans
  that it hadn't been sent by then. While a missing receipt leaves that in doubt, the message waits,
  and if the application closes first, it's never sent.
- None is owed for a decision on older plans that the agency had been sent, for a response that an
  earlier version had taken, or where the agency has no review of an open application. That includes
  a response from before it had one.
- A question from before the agency had any review is logged and ignored. One that only names the
  wrong revision still pauses the clock, and is passed on.
- An answer that's dated before its question ends no pause. That's logged once both have been read.
  Like every answer, it's still passed on to the agency.
- An answer that names the wrong question or agency ends no pause, and is passed on if that agency has
  a review. Once both feeds have been read to their ends after it, the log says that it matches no
  question of that agency's. It says so once, unless the worker dies just then or rebuilds its docket.
- The services' clocks agree to within five minutes. So where these rules compare a time of the
  register's with one of the exchange's, "before" means by more than that.
- A message that the exchange refuses is tried again in every pass. It holds up only the later
  messages to that agency about that application.
- Up to eight agencies are sent their messages at once, with up to eight calls each. An agency's
  backlog is left for the next pass once none of it has got through for a minute, and so are the
  reports. A pass reports after it has sent, so calls that hang can delay the reports by that minute.
  It sends new `not_counted` messages after the reports, and the next pass waits for those.
- A damaged docket stops the worker. If the file is removed, the worker rebuilds it (README.md).
- A docket that an earlier version saved is still read, but that version can't read one of today's.
  The first two versions wrote no checksum, so damage to theirs may go unnoticed.
