# Reviews

## 2027-01-06, of 2853e4a
I ran the built program over HTTP, against stand-in services with a clock that I set. I tried:
- 300 generated stories, checked against a separate day-by-day count. They mixed amendments, refers,
  questions, decisions, edits of the config, refused calls, lost replies and fresh backups, in three zones.
- Odd responses (broken Unicode, deep nesting, repeated keys, 16 MB), odd times, and odd configs.
- A docket cut short or changed at every byte, links, two workers, and signals during a call that hangs.
- Rebuilds, stale backups, and dockets written by builds of a7afd25 (the second version) and 2486d55.
- 20,000 applications (no pass took over a minute), 5,000 questions in one review, and agencies that hang.

Only what's below went wrong. The cases are in UTC, in March 2027, with no holidays. Unless one says
otherwise, fire has 10 days for `exits`, and `run --once` follows each step.

### Bugs, worst first
**1. An approval in a second-version docket closes the review that a `refer` reopens.**
- Input: with a build of a7afd25, revision 1 of DA-1 (`exits`, `trees`) is referred on 03-01, and fire
  approves it on 03-03. On 03-04 at 08:00 today's build runs, and shows `fire approved; not referred: trees`.
  Then fire is given `trees` in the config, and at 09:00 a `refer` names fire.
- Right: fire is `in_review`, due on 03-18. PROTOCOL.md says "only a decision from then on closes its
  review", and NOTES.md says so too, beside rules 6 and 8.
- Seen: fire is sent `exits` and `trees`, and is at once `approved`, with `received_on` 03-04,
  `responded_on` 03-03 and no unreferred parts. It's still so on 03-25, though fire has said nothing about
  `trees`. Nothing is logged. The answer is right if the `refer` is at 13:00, or the docket is 2486d55's.

**2. A backup from before an edit of `parts` leaves an agency with the wrong deadline.**
- Input: fire has `exits`, `signs` and `"chase": {}`. Revision 1, with both parts, is referred on 03-01, and
  the docket is backed up. On 03-04 revision 2 changes `signs`, and fire is told that it's due on 03-18.
  On 03-05 `signs` is taken from fire in the config, and the backup is put back.
- Right: README.md lets the deadline move, but says that "the agency is told the new one". Rule 12 says
  that fire and the register have the same date, and its one exception is an edit of the calendar.
- Seen: the run exits 0, and the register is shown 03-15. Fire gets no `due`, so it still has 03-18. On
  03-16 it's sent an `overdue`. Its approval of revision 2 on 03-17 gets a `not_counted`, and it stays overdue.
- The dates also part if a backup is put back along with its config, after fire has gained a part and
  had a `refer` on 03-04. The register is shown 03-15, and fire is left with 03-18.

**3. Calls that hang delay the reports by a minute for every eight agencies.** This is minor.
- Input: 20 applications go to each of 24 agencies, and the exchange takes 11 seconds to fail each of
  those messages. One more application goes to an agency whose messages get through.
- Right: NOTES.md says that calls which hang "can delay the reports by that minute".
- Seen: that last referral was accepted at once, but the first report came after 188 seconds.

**4. A review that a `refer` reopens can show a chase from before it reopened.** This is minor.
- Input: fire has `"chase": {"before": [7]}`. Revision 1 (`exits`, `trees`) is referred on 03-01, and fire is
  reminded on 03-04. On 03-08 fire is given `trees` and 5 days, and a `refer` names it. It's again due on 03-15.
- Right: no `chased_on`, since fire isn't reminded again. NOTES.md and PROTOCOL.md keep it only "until the
  review reopens".
- Seen: `fire in_review (due 2027-03-15, chased 2027-03-04)`, and the report has `received_on` 03-08.

### Known gaps that could hurt, for the owner to decide
README.md or NOTES.md names each of these, and I saw each happen.
- **A rebuild can show an approval that was never given.** Fire approves `exits` on 03-02, and a `refer` sends
  it `trees` on 03-04. After a rebuild the line is just `fire approved`.
- **A rebuild can send an agency older plans last.** Parks is added, and a `refer` sends it revision 2. A
  rebuild then sends it revision 1, which by PROTOCOL.md takes the place of 2. Parks approves 1, gets no
  `not_counted`, and goes overdue. It's also sent a referral and a `closed` for applications that had closed.
- **A part of an application from before `refer` can't always be referred.** Fire and roads have reviews in a
  docket of 2486d55's, and `access` is moved from roads to fire. A `refer` to fire is ignored as "already
  referred", though fire never had `access`. This holds for all that was open at the upgrade.
- **An upgrade from the second version can hide an unreferred part.** If fire is given `trees` before the
  first run in bug 1, `trees` is never listed, the `refer` is ignored, and the line is `fire approved`.
- **A `refer` after an unrelated amendment wipes an objection or a missed deadline.** Fire has objected, roads
  is overdue, and revision 2 only adds `trees`. A `refer` to each leaves both `in_review`, with their full
  days, for parts that they already had. So a repeated `refer` is harmless only if no amendment came between.
- **A backup from before a holiday was added and removed** left fire with 03-16 and the register with 03-15.
  The owner has accepted this one. Bug 2 is the same harm, by an edit that isn't excepted.

## 2027-01-06, a second review, of 7429e62
The code is the same as above, so I left those findings alone. Against stand-in services, I tried:
- The worker left running, in 120 generated stories of 120 steps. Items arrived between its calls, amid
  lost replies, signals and `kill -9`. Each ending was checked against a separate count, and a rebuild.
- 19 kinds of HTTP reply to a feed, a report and a message: redirects, errors, `Retry-After`, gzip, chunks,
  and bodies that drip or are cut short. Also idle connections that go dead, and `due` messages that hang.
- Odd text in the register's events, 3,000 parts, and odd URLs, tokens, `--data` and `--every`.
- 100,000 calls in one run, with no growth in memory or open files, and a docket replaced or removed in use.
- Restores and rebuilds during an outage, a long history, times in whole seconds, and an edit of `time_zone`.

Only what's below went wrong. The cases are set up like those of the first review.

### Bugs, worst first
**1. A restore or a rebuild while the exchange is down can turn the register's `objected` into `approved`.**
- Input: DA-1 is referred on 03-01. Fire approves on 03-02, and the docket is backed up. Fire objects on
  03-03, and the register is shown `objected`. On 03-04 the backup is put back, while the exchange answers
  503. The config is never edited.
- Right: the register still shows `objected`, which is fire's verdict. README.md says that a copy "catches
  up from the feeds", and warns of an approval that doesn't stand only after an edit of the config.
- Seen: the worker reports `approved`, with the current `revision` and a newer `as_of`, so the register has
  to keep it, and can't tell that it's stale. The run exits 3, and logs the outage and the report as usual.
  With the worker left running, it stayed `approved` until the exchange came back on 03-08.
- A rebuild does the same if the page with the approval is read, and the page with the objection fails.
  No change of verdict is needed to lose an objection: roads' only decision went from `objected` to
  `in_review` after the restore, and to `referring` after a rebuild with the exchange down.

**2. Times in whole seconds put a decision on the wrong side of a second referral.** This is rare, since
both have to fall in one second.
- Input: revision 1 (`exits`, `trees`) is referred on 03-01. On 03-04 fire is given `trees`. It approves at
  09:00:00.1, and a `refer` sends it both parts at 09:00:00.5. Receipts are in whole seconds, as PROTOCOL.md allows.
- Right: `in_review`, due on 03-18, by rule 8 and "only a decision from then on closes its review".
- Seen: `fire approved`, for good, though it approved before it had `trees`. The log gives no warning.
- The reverse: receipts are to the millisecond, the feed's `at` is in whole seconds, and fire approves at
  09:00:00.9, after that referral. It should be `approved` (rule 7). It stays `in_review`, with no
  `not_counted` and no log line, and with `"chase": {}` it's sent an `overdue` on 03-19 (rule 13).

**3. A call that gets a 500 or a 408 has one try, and not three.** This is minor.
- Input: DA-1 is lodged on 03-01. The exchange answers its first message with 500, and would accept the next.
- Right: README.md says that "a call gets three tries", so the run exits 0, and fire is due on 03-15.
- Seen: one call, exit 3, and `fire referring`. With one run a day, fire is then due on 03-16. Feeds and
  reports also get one try, and so does a message whose reply is cut short or times out partway.
  A 429, a 502, a 503 and a dropped connection each got three.

### Gaps that could hurt, for the owner to decide
I saw each of these. All but the last two follow from what README.md or NOTES.md says.
- **One malformed event stops all referrals and reports, with no way past it.** A hand-written `refer` that
  misspells `agency` does it, and so does an answer whose `text` is `null`. Good plans before it on its page
  aren't referred either. Items never change, and a rebuild stops at the same place. The log says only
  `can't read from the register: "agency": is needed`, with no `seq` or application.
- **A rebuild can drop an objection.** Fire has objected to `exits`, and roads has approved `access`. Fire is
  retired with `"parts": []`, and roads is given `exits`. After a rebuild the line is just `roads approved`.
- **An answer that the exchange always refuses makes its agency overdue, and then cuts it off.** Mine got a
  413. Fire's clock ran on, with no answer, `due` or reminder. A later amendment was still `referring` in May.
- **An objection is shown nowhere if it's made while a second referral of that revision is waiting.** The
  `refer` was on 03-04, fire objected on 03-05, and the exchange took the referral on 03-08. Neither the log
  nor a report mentions the objection.
- **A question that names the wrong revision outlives the agency's approval.** Fire's review is of revision 1
  and the application is at 2. Fire asks about 2, and approves 1. Revision 3 reopens it `paused`, with no deadline.
- **An overdue agency stops all chasing by asking a question,** until it's answered. It stays `overdue`.
- **A rebuild makes new work wait for the whole history.** With 10,000 closed applications and calls that take
  0.1 seconds, it sent their 20,000 messages again. A new referral waited 135 seconds, and its report 257.
- **Correcting `time_zone` leaves running clocks on the old zone's dates.** Fire is referred at 22:00 on 03-01,
  the zone becomes `Australia/Sydney`, and fire approves at 23:00 on 03-15 (both UTC). That's in time by either
  zone alone, but it's shown as `approved (late)`. No document says what an edit of the zone should do.
