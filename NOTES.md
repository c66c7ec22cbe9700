# Notes

## Rules that must always hold
1. An agency gets exactly its allowed working days, not counting the days when it's paused.
2. A question pauses only the clock of the agency that asked it, until the applicant answers.
3. A restart or an outage never adds or loses time on any clock.
4. Every agency that should get a referral gets it, and never gets it twice.
5. Amended plans reopen the reviews that cover a changed part, and no others.
6. A decision on older plans never closes a reopened review. Nor does one that an older docket already
   held, if the review is reopened after the upgrade.
7. An agency that made a decision that counts, in time, is never marked overdue.
8. No plans are shown as approved by an agency that hadn't been sent them.
9. Nothing that one agency says holds up another's review.
10. An agency is told exactly once of each response that's owed a `not_counted`, through any restart,
    outage or rebuild, and never of one that counts.
11. Every part of an open application's latest plans is either listed in `unreferred_parts`, or has
    been referred as it now stands, or is waiting to be.
12. After a pass that finishes its work, each agency that has `chase` and a running clock has last been
    told the same deadline that the register is shown. The one exception is after a backup from before
    any edit of the config is put back, which can leave an agency with the wrong date (README.md).
13. An agency that decided in time is never told that it's overdue, and no restart or outage delivers a
    `due`, a `reminder` or an `overdue` twice.
14. Chasing never moves a deadline, changes a status, or holds up a referral or an answer.
15. A `refer` or an answer that's ignored as unreadable changes no review, and holds up nothing. The one
    exception is that, with no docket, such a `refer` holds up the start until there's a backup or `--rebuild`.
16. Once any agency has responded, a lost docket is never rebuilt without `--rebuild`.
17. With the config unedited, putting back a backup never shows the register a verdict that the agency had
    already replaced.

The owner has accepted these exceptions, and those that are marked among the other rules:
- A rebuild after an edit of the config, or a backup from before one, can be wrong about what an agency
  was sent. That can break rules 1, 4, 5, 7, 8, 10, 11 and 13 (README.md).
- If the exchange gives times in whole seconds, a decision in the same second as a second referral of one
  revision can land on the wrong side of it. An early approval then closes the review, or a valid one is
  ignored without a word, despite rules 7, 8 and 13.
- An edit of `time_zone` leaves running clocks on the old zone's dates. That can add or lose a day, and show
  a decision as late that wasn't, despite rules 1, 7 and 13.

## Other rules
- A day counts only if it's a working day and the agency had all of it. So the day that a referral
  arrives doesn't count, nor the day of a question, nor the day of its answer.
- A clock starts when the exchange accepts the referral, and not when the plans were lodged.
- A pause ends on the day that the register records the answer, even if an outage keeps that answer
  from the agency until later.
- Silence isn't consent. An overdue review stays open, and a late decision still closes it.
- A reopened review gets the agency's full allowed days again, from when it gets the new referral.
  That's so whether it was running, overdue or decided.
- A part that's added or removed counts as changed.
- A part that no agency lists when it's added or changed is referred to nobody. It's named in the log
  as the plans are read, and listed in reports and `status` until an amendment changes or removes it,
  or a `refer` sends it to an agency. Editing the config refers nothing, and takes nothing off that list.
- A `refer` sends its agency the latest plans, with its full days and all of its parts that they have, by
  the config when it's read. Its review is like any other, and no other review or application changes.
- A `refer` is logged and ignored if the application isn't open, the config has no such agency, or the
  plans have none of its parts. A later edit of the config doesn't revive it.
- A `refer` is also logged and ignored if the agency's latest referral is of the latest plans, and each of
  its parts has been referred to it as it now stands.
- Any other `refer` reopens a review that its agency already has, even if the only news is a higher revision
  that changed none of its parts. That wipes an approval, an objection or a missed deadline.
- An agency that has gained a part can be referred the same revision again. A decision from before the
  exchange accepted that referral is treated as one on older plans: it closes nothing, and is owed no
  `not_counted`. Even an objection that's made while the referral waits is in no report or log.
  If `due_on` comes out the same, a reminder that it has had for that date isn't repeated.
- An older docket doesn't say which agencies a part went to. Unless it's listed as unreferred, a `refer`
  takes it to have gone to each agency that has a review, until an amendment changes it. So a `refer`
  for a part that has moved between two such agencies is ignored.
- An older docket's lists go by the config that this version first runs with. Until that run, `status`
  shows none. A part is listed even if that config gives it to an agency, if that agency has no review
  of the application, since it was sent nothing. If it has one, the part is taken as referred, despite
  rules 8 and 11. So after an upgrade, run once before giving an agency another part.
- Each amendment is referred, in order, even if a later one is already waiting.
- An amendment doesn't answer a question, so the reopened review is paused until the answer comes.
- A decision drops the agency's open questions about those plans or older ones, which ends their pause.
- A question asked after the deadline is passed on, but the review stays overdue. It isn't chased until
  that's answered.
- An agency may change its verdict on the same plans. Whether it was late goes by its first one.
- When the register closes an application, each of its agencies is told, and the worker forgets it.
  Any later plans under that id, which PROTOCOL.md rules out, are referred as a new application.
- A change to an agency's `days` or `parts` applies to events that are read afterward. A change to the
  calendar applies to running clocks too, but a day that has passed keeps the weekend that it had,
  and a holiday that has passed can't be taken back. The change dates from the first pass that
  reads either feed to its end.
- A mistake in the calendar for days that have passed can only be corrected in the agencies' favor,
  by listing a day as a holiday.
- A new agency, or a new part of one, covers an open application only once an amendment changes that
  part, or a `refer` names the agency. A part that's taken from an agency no longer reopens its approval.
- The worker won't start if an open application has a review by an agency that the config lacks. To
  retire an agency, give it `"parts": []` until those applications close.
- Nobody becomes overdue while either feed can't be read, and nothing is reported while the
  register's can't. Deadlines stay where they were, and the marks follow once both can be read.
- Until a run has read both feeds to their ends in one pass, the register keeps its last reports, even of
  a review that has since reopened. If there's a docket, messages are still sent meanwhile.
- A response is logged and doesn't count if its `seq`, `at`, `application` and `agency` can be read,
  but not the rest.
- A `refer` or an answer is logged and ignored if its `seq`, `at`, `application` and `type` can be read,
  but not the rest. Such an answer ends no pause, and isn't passed on.
- Anything else that's malformed, in either feed, is an outage, and never skipped, even by a rebuild. The
  items before it on its page wait too. The log gives its `seq` and application, where they can be read.
- An item that matches no open application or review is logged and ignored.
- A decision counts only if the exchange had by then accepted that agency's referral of the revision
  that it names. Otherwise it's logged, and the clock runs on. If the receipt was lost, the decision
  shows once it's been got again.
- An agency is owed a `not_counted` for a response that can't be read, and for a decision on plans
  that it hadn't been sent by then. While a missing receipt leaves that in doubt, the message waits,
  and if the application closes first, it's never sent.
- None is owed for a decision on older plans that the agency had been sent, for a response that an
  earlier version had taken, or where the agency has no review of an open application. That includes
  a response from before it had one.
- A question from before the agency had any review is logged and ignored. One that only names the
  wrong revision still pauses the clock, and is passed on. If that's a newer revision than the review's,
  the question outlives the agency's decision, and pauses the review if it reopens.
- An answer that's dated before its question ends no pause. That's logged once both have been read.
  Like every answer, it's still passed on to the agency.
- An answer that names the wrong question or agency ends no pause, and is passed on if that agency has
  a review. Once both feeds have been read to their ends after it, the log says that it matches no
  question of that agency's. It says so once, unless the worker dies just then or rebuilds its docket.
- The services' clocks agree to within five minutes. So where these rules compare a time of the
  register's with one of the exchange's, "before" means by more than that.
- A message that the exchange refuses is tried again in every pass. It holds up only the later
  messages to that agency about that application. So if an answer is always refused, the agency's clock
  runs out without it, and it gets no chase or later referral for that application.
- Up to eight agencies are sent their messages at once, with up to eight calls each. An agency's
  backlog is left for the next pass once none of it has got through for a minute, and so are the
  reports. A pass reports after it has sent, so calls that hang can delay the reports by that minute
  for every eight agencies. It sends new `not_counted` messages after the reports, and the next pass
  waits for those.
- An agency that has `chase` is sent a `due` after each referral, and whenever its date isn't the last
  one that it may have been told. A pause that leaves the date as it was brings none.
- A `reminder` is owed from the day that's n working days before `due_on`, for each n in `before`, even
  if that day was before the referral or during a pause. An `overdue` is owed once the review is
  overdue, and from each `every`th working day after `due_on`. An overdue review gets no reminder.
- Of the reminders and overdue warnings whose days have come, only the latest is sent, after its `due`.
  It's sent once for each referral and `due_on`, even if the date changes and comes back. An edit of
  `chase` applies at once, but brings none whose day is before that of one that has been sent.
- These three go only in a pass that has read both feeds to their ends, to a review that's `in_review`
  or `overdue`, with no open question and no other message waiting. One that fails is tried again in
  each pass while it's still owed. `status` doesn't count them among the messages that are waiting.
- They're sent after a pass's reports and other messages, during the wait for the next pass. Any that
  are left when that's due, or after 10 seconds if that's longer, go in the next. `--once` sends all.
  So if `--every` is under 10 seconds, chasing can delay the next pass by the difference, despite rule 14.
- `chased_on` is the office's date of the latest receipt for a `reminder` or an `overdue`. It's reported
  from the next pass until the review reopens, and `status` shows it only beside a due date.
  A `refer` that leaves the deadline as it was can bring it back.
  It misses a chase if every reply to that is lost, and it stops being owed before the next try.
- A `null` anywhere in `chase` is a bad value. A number that's listed twice in `before` counts once.
- A damaged docket stops the worker, even with `--rebuild`, until the file is replaced or removed.
- With no docket, any response or `refer` brings the refusal, even one that would be ignored, or whose
  application has closed. It comes only once both feeds have been read to their ends in one pass.
- `--rebuild` doesn't wait for both feeds before it saves or sends. In an outage it saves and sends what it
  can, and later runs finish the rebuild, with the option or without. Only its reports wait.
- A call can have fewer than three tries if the service asks. The worker waits as `Retry-After` says, and
  leaves the call for the next pass if that would take it past 40 seconds, or if the reply has
  `x-should-retry: false`.
- A docket that an earlier version saved is still read, but that version can't read one of today's.
  The first two versions wrote no checksum, so damage to theirs may go unnoticed.
