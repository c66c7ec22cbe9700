# Notes

## Rules that must always hold
### Clocks
1. An agency gets exactly its allowed working days, not counting the days when it's paused.
2. A question pauses only the clock of the agency that asked it, until the applicant answers.
3. A restart or an outage never adds or loses time on any clock.

### Referrals and responses
4. Every agency that should get a referral gets it, and never gets it twice.
5. Amended plans reopen the reviews that cover a changed part, and no others.
6. A decision on older plans never closes a reopened review. Nor does one that an older docket already
   held, if the review is reopened after the upgrade.
7. An agency that made a decision that counts, in time, is never marked overdue.
8. No plans are shown as approved by an agency that hadn't been sent them.
9. Nothing that one agency says holds up another's review.
10. An agency is told exactly once of each response that's owed a `not_counted`, through any restart,
    outage or rebuild, and never of one that counts.
11. Every part of an open application's latest plans is either listed in `unreferred_parts`, or has
    been referred as it now stands, or is waiting to be.

### Chasing
12. After a pass that finishes its work, each agency that has `chase` and a running clock has last been
    told the same deadline that the register is shown.
13. An agency that decided in time is never told that it's overdue, and no restart or outage delivers a
    `due`, a `reminder` or an `overdue` twice.
14. Chasing never moves a deadline, changes a status, or holds up a referral or an answer.

### Mistakes and losses
15. A `refer` or an answer that's ignored as unreadable changes no review, and holds up nothing.
16. Once any agency has responded, a lost docket is never rebuilt without `--rebuild`.
17. With the config unedited, putting back a backup never shows the register a verdict that the agency had
    already replaced.

### Exceptions that the owner has accepted
- A rebuild after an edit of the config, or a backup from before one, can be wrong about what an agency
  was sent. That can break rules 1, 4, 5, 7, 8, 10, 11 and 13. Such a backup can also leave an agency with
  the wrong date, despite rule 12 (README.md).
- If the exchange gives times in whole seconds, a decision in the same second as a second referral of one
  revision can land on the wrong side of it. An early approval then closes the review, or a valid one is
  ignored without a word, despite rules 7, 8 and 13.
- An edit of `time_zone` leaves running clocks on the old zone's dates. That can add or lose a day, and show
  a decision as late that wasn't, despite rules 1, 7 and 13.
- An upgrade from the first three versions can take a part as referred that wasn't, despite rules 8 and 11
  (see "Older dockets").
- If `--every` is under 10 seconds, chasing can delay the next pass by the difference, despite rule 14.
- With no docket, a `refer` that can't be read holds up the start until there's a backup or `--rebuild`,
  despite rule 15. Even a mistyped one suggests that the config was edited.

## Other rules
### Questions and answers
- A pause ends on the day that the register records the answer, even if an outage keeps that answer from the
  agency until later. It also ends if the agency decides on the plans that it asked about, or newer ones.
  An amendment doesn't end it, so the reopened review is paused until the answer comes.
- A question that's asked after the deadline is passed on, but the review stays overdue.
- A question from before the agency had any review is logged and ignored. One that only names the wrong
  revision still pauses the clock, and is passed on. If that's a newer revision than the review's, the
  question outlives the agency's decision, and pauses the review if it reopens.
- An answer ends no pause if it's dated before its question, or names the wrong question or agency. It's
  still passed on, if that agency has a review. An early one is logged once it and its question have been
  read. One that matches no question is logged once both feeds have been read to their ends after it, and
  only once, unless the worker dies just then or rebuilds its docket.
- The services' clocks agree to within five minutes. So where any rule compares a time of the register's with
  one of the exchange's, "before" means by more than that.

### Decisions and notices
- A decision counts only if the exchange had by then accepted that agency's referral of the revision that it
  names. Otherwise it's logged, and the clock runs on. If the receipt was lost, the decision shows once it's
  been got again.
- An agency may change its verdict on the same plans. Whether it was late goes by its first one.
- An agency is owed a `not_counted` for a response that can't be read, and for a decision on plans that it
  hadn't been sent by then. While a missing receipt leaves that in doubt, the message waits, and if the
  application closes first, it's never sent. None is owed for a decision on older plans that the agency had
  been sent, for a response that one of the first three versions had taken, or where the agency has no review
  of an open application, which includes a response from before it had one.

### Plans and parts
- Each amendment is referred, in order, even if a later one is already waiting.
- A part that no agency lists when it's added or changed is referred to nobody. It's named in the log as the
  plans are read, and listed in reports and `status` until an amendment changes or removes it, or a `refer`
  sends it to an agency.
- When the register closes an application, each of its agencies is told, and the worker forgets it. Any later
  plans under that id, which PROTOCOL.md rules out, are referred as a new application.

### Referring by hand
- A `refer` goes by the config when it's read. It's logged and ignored, for good, if the application isn't open,
  the config has no such agency, the plans have none of its parts, or the agency has already been referred the
  latest revision and each of its parts as it now stands. Any other `refer` opens or reopens the review, even
  if the only news is a higher revision that changed none of the agency's parts. That wipes an approval, an
  objection or a missed deadline.
- An agency that has gained a part can be referred the same revision again. A decision from before the exchange
  accepted that referral closes nothing, and is owed no `not_counted`. Even an objection that's made while the
  referral waits is in no report or log.

### Chasing
- A `due`, a `reminder` or an `overdue` goes only to a review that's `in_review` or `overdue`, with no open
  question and no other message waiting. So an overdue agency that asks a question isn't chased until that's
  answered. One that fails is tried again in each pass while it's still owed, and `status` doesn't count it
  among the messages that are waiting.
- They're sent during the wait after a pass that has read both feeds to their ends. Any that are left when the
  next pass is due, or after 10 seconds if that's longer, go in that pass. `--once` sends them all.
- A `due` is owed whenever the deadline isn't the last one that the agency may have been told since its
  referral. So a pause that leaves the date as it was brings none.
- A `reminder` is owed from its day until the review is overdue, even if that day was before the referral or
  during a pause. Of the reminders and overdue warnings whose days have come, only the latest is sent, after its
  `due`. It's sent once for each revision and `due_on`, even if the date changes and comes back, or a `refer`
  leaves it as it was. An edit of `chase` brings none whose day is before that of one that has been sent.
- `chased_on` is the office's date of the latest receipt for a `reminder` or an `overdue`. It's reported from the
  next pass until the review reopens, though a `refer` that leaves the deadline as it was can bring it back.
  `status` shows it only beside a due date. It misses a chase if every reply to that is lost, and it stops being
  owed before the next try.
- A `null` anywhere in `chase` is a bad value. A number that's listed twice in `before` counts once.

### Editing the config
- A change to an agency's `days` or `parts` applies to events that are read afterward, and refers nothing by
  itself. So a new agency, or a new part of one, covers an open application only once an amendment changes that
  part, or a `refer` names the agency. A part that's taken from an agency no longer reopens its approval.
- A change to the calendar applies to running clocks too, from the first pass that reads either feed to its
  end. A day that has passed keeps the weekend that it had, and a holiday that has passed can't be taken back.
  So a past mistake can only be corrected in the agencies' favor, by listing a day as a holiday.
- The worker won't start if an open application has a review by an agency that the config lacks. To retire an
  agency, give it `"parts": []` until those applications close.

### Items that are malformed or match nothing
- A response, a `refer` or an answer is logged and ignored if its heading can be read, but not the rest. A
  response's heading is its `seq`, `at`, `application` and `agency`, and an event's has `type` in place of
  `agency`. Such an answer isn't passed on. Anything else that's malformed, in either feed, is an outage, and is
  never skipped, even by a rebuild. The items before it on its page wait too. The log gives its `seq` and
  application, where they can be read.
- An item that matches no open application or review is logged and ignored.

### Outages and failed calls
- Nobody becomes overdue while either feed can't be read, and nothing is reported while the register's can't.
  Deadlines stay where they were, and the marks follow once both can be read.
- While a run waits for its first full read of both feeds, the register keeps its last reports, even of a review
  that has since reopened. If there's a docket, messages are still sent meanwhile.
- The worker waits between tries as `Retry-After` asks. It leaves the call for the next pass, with fewer than
  three tries, if that would take it past 40 seconds, or if the reply has `x-should-retry: false`.
- A message that the exchange refuses is tried again in every pass. It holds up only the later messages to that
  agency about that application. So if an answer is always refused, the agency's clock runs out without it, and
  it gets no chase or later referral for that application.
- Up to eight agencies are sent their messages at once, with up to eight calls each. An agency's backlog is left
  for the next pass once none of it has got through for a minute, and so are the reports. A pass reports after it
  has sent, so calls that hang can delay the reports by that minute for every eight agencies. It sends new
  `not_counted` messages after the reports, and the next pass waits for those.

### A lost or damaged docket
- With no docket, any response or `refer` stops the worker from starting afresh, even one that would be ignored,
  or whose application has closed. It exits only once one pass has read both feeds to their ends.
- `--rebuild` doesn't wait for both feeds before it saves or sends. In an outage it saves and sends what it can,
  and later runs finish the rebuild, with the option or without. Only its reports wait.
- A damaged docket stops the worker, even with `--rebuild`, until the file is replaced or removed.

### Older dockets
- A docket of any version that src/store.stet lists is read, but the first five can't read one of today's. The
  first two wrote no checksum, so damage to theirs may go unnoticed.
- The first three versions didn't list unreferred parts. Their lists go by the config of the first run after the
  upgrade, and until then `status` shows none. A part is listed unless that config gives it to an agency that has
  a review of the application, in which case it's taken as referred. So after an upgrade, run once before giving
  an agency another part.
- The first five versions didn't save which agencies a part went to. Unless it's listed as unreferred, a `refer`
  takes it to have gone to each agency that has a review, until an amendment changes it. So a `refer` for a part
  that has moved between two such agencies is ignored.
