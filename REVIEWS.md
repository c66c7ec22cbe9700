# Reviews

## 2027-01-06, of 2853e4a
I ran the built program over HTTP, against stand-in services with a clock that I set. I tried:
- 300 generated stories, checked against a separate day-by-day count. They mixed amendments, refers,
  questions, decisions, edits of the config, refused calls, lost replies and fresh backups, in three zones.
- Odd responses (broken Unicode, deep nesting, repeated keys, 16 MB), odd times, and odd configs.
- A docket cut short or changed at every byte, links, two workers, and signals during a call that hangs.
- Rebuilds, stale backups, and dockets written by builds of a7afd25 (the second version) and 2486d55.
- 20,000 applications (no pass took over a minute), 5,000 questions in one review, and agencies that hang.

Only what's below went wrong. The cases are in UTC, in March 2027, with no holidays. Unless one says
otherwise, fire has 10 days for `exits`, and `run --once` follows each step.

### Bugs, worst first
**1. An approval in a second-version docket closes the review that a `refer` reopens.**
- Input: with a build of a7afd25, revision 1 of DA-1 (`exits`, `trees`) is referred on 03-01, and fire
  approves it on 03-03. On 03-04 at 08:00 today's build runs, and shows `fire approved; not referred: trees`.
  Then fire is given `trees` in the config, and at 09:00 a `refer` names fire.
- Right: fire is `in_review`, due on 03-18. PROTOCOL.md says "only a decision from then on closes its
  review", and NOTES.md says so too, beside rules 6 and 8.
- Seen: fire is sent `exits` and `trees`, and is at once `approved`, with `received_on` 03-04,
  `responded_on` 03-03 and no unreferred parts. It's still so on 03-25, though fire has said nothing about
  `trees`. Nothing is logged. The answer is right if the `refer` is at 13:00, or the docket is 2486d55's.

**2. A backup from before an edit of `parts` leaves an agency with the wrong deadline.**
- Input: fire has `exits`, `signs` and `"chase": {}`. Revision 1, with both parts, is referred on 03-01, and
  the docket is backed up. On 03-04 revision 2 changes `signs`, and fire is told that it's due on 03-18.
  On 03-05 `signs` is taken from fire in the config, and the backup is put back.
- Right: README.md lets the deadline move, but says that "the agency is told the new one". Rule 12 says
  that fire and the register have the same date, and its one exception is an edit of the calendar.
- Seen: the run exits 0, and the register is shown 03-15. Fire gets no `due`, so it still has 03-18. On
  03-16 it's sent an `overdue`. Its approval of revision 2 on 03-17 gets a `not_counted`, and it stays overdue.
- The dates also part if a backup is put back along with its config, after fire has gained a part and
  had a `refer` on 03-04. The register is shown 03-15, and fire is left with 03-18.

**3. Calls that hang delay the reports by a minute for every eight agencies.** This is minor.
- Input: 20 applications go to each of 24 agencies, and the exchange takes 11 seconds to fail each of
  those messages. One more application goes to an agency whose messages get through.
- Right: NOTES.md says that calls which hang "can delay the reports by that minute".
- Seen: that last referral was accepted at once, but the first report came after 188 seconds.

**4. A review that a `refer` reopens can show a chase from before it reopened.** This is minor.
- Input: fire has `"chase": {"before": [7]}`. Revision 1 (`exits`, `trees`) is referred on 03-01, and fire is
  reminded on 03-04. On 03-08 fire is given `trees` and 5 days, and a `refer` names it. It's again due on 03-15.
- Right: no `chased_on`, since fire isn't reminded again. NOTES.md and PROTOCOL.md keep it only "until the
  review reopens".
- Seen: `fire in_review (due 2027-03-15, chased 2027-03-04)`, and the report has `received_on` 03-08.

### Known gaps that could hurt, for the owner to decide
README.md or NOTES.md names each of these, and I saw each happen.
- **A rebuild can show an approval that was never given.** Fire approves `exits` on 03-02, and a `refer` sends
  it `trees` on 03-04. After a rebuild the line is just `fire approved`.
- **A rebuild can send an agency older plans last.** Parks is added, and a `refer` sends it revision 2. A
  rebuild then sends it revision 1, which by PROTOCOL.md takes the place of 2. Parks approves 1, gets no
  `not_counted`, and goes overdue. It's also sent a referral and a `closed` for applications that had closed.
- **A part of an application from before `refer` can't always be referred.** Fire and roads have reviews in a
  docket of 2486d55's, and `access` is moved from roads to fire. A `refer` to fire is ignored as "already
  referred", though fire never had `access`. This holds for all that was open at the upgrade.
- **An upgrade from the second version can hide an unreferred part.** If fire is given `trees` before the
  first run in bug 1, `trees` is never listed, the `refer` is ignored, and the line is `fire approved`.
- **A `refer` after an unrelated amendment wipes an objection or a missed deadline.** Fire has objected, roads
  is overdue, and revision 2 only adds `trees`. A `refer` to each leaves both `in_review`, with their full
  days, for parts that they already had. So a repeated `refer` is harmless only if no amendment came between.
- **A backup from before a holiday was added and removed** left fire with 03-16 and the register with 03-15.
  The owner has accepted this one. Bug 2 is the same harm, by an edit that isn't excepted.
