# Agency Referral Coordinator
When someone applies to build, a planning office refers the plans to agencies such as fire, roads and
water, and each has a legal deadline to respond. This program is a worker that sends those referrals,
gathers the responses, tracks each deadline through pauses and amendments, and chases the agencies.

It calls two web services, which PROTOCOL.md describes. The office's **register** has the plans and the
applicants' answers, and is told where each review stands. The **exchange** carries messages to the agencies,
and their responses back. Each service has a **feed**, which is a numbered list of all that has happened.

The worker does its job in **passes**. In each pass it reads what's new in both feeds, sends the messages
that are owed, reports to the register, and then chases. All that it has to remember is in one file, called
the **docket**, so it can be stopped at any time without changing a deadline.

## Try it
Run `stet build`, which writes the program to tmp/main, and then these commands. demo/services.py stands in
for both services, and stops by itself after ten minutes.

    python3 demo/services.py &
    sleep 1
    export REGISTER_URL=http://127.0.0.1:8080/register REGISTER_TOKEN=demo
    export EXCHANGE_URL=http://127.0.0.1:8080/exchange EXCHANGE_TOKEN=demo

    # An application is lodged, and one pass refers it.
    curl -sS -o /dev/null $REGISTER_URL/feed -d '{"application": "DA-1", "type": "plans",
      "revision": 1, "parts": {"exits": "a1", "access": "b1", "trees": "c1"}}'
    tmp/main run --config demo/config.json --data data --once 2>> demo.log
    tmp/main status --data data

On Thursday 2027-01-07, that prints the lines below. Your dates will follow from the day that you run it.

    DA-1: fire in_review (due 2027-01-21), roads in_review (due 2027-01-29); not referred: trees
    Messages waiting to be sent: 0
    Both services last read: 2027-01-07

In demo/config.json, fire and roads review `exits` or `access`, but no agency reviews `trees`. Now have
fire ask the applicant a question.

    curl -sS -o /dev/null $EXCHANGE_URL/feed -d '{"application": "DA-1", "agency": "fire",
      "revision": 1, "type": "question", "text": "How wide is the stair?"}'
    tmp/main run --config demo/config.json --data data --once 2>> demo.log
    tmp/main status --data data

Fire's clock has stopped, and roads keeps its deadline.

    DA-1: fire paused, roads in_review (due 2027-01-29); not referred: trees
    Messages waiting to be sent: 0
    Both services last read: 2027-01-07

The worker's log, in demo.log, names each message and report that it sent. To stop the services and clear
up, run `kill $!; rm -r data demo.log`.

## Running it
Set the four variables above for your own services, and start the worker.

    tmp/main run --config config.json --data data

It makes a pass every 30 seconds, or as often as `--every` says, until it gets SIGTERM, SIGINT or SIGHUP.
With `--once`, it makes one pass and exits. It keeps the docket in the `--data` folder, and logs to standard
error.

A call gets three tries of 10 seconds each if it has no reply, a 5xx, a 408, a 429, or a reply that's cut
short or times out partway, unless the service asks for a long wait (NOTES.md). Any other failure ends its
tries. A call that fails is made again in the next pass.

Each time the worker starts, it reports nothing until one pass has read both feeds to their ends. So a run
with `--once` reports nothing while either feed is down.

| Exit code | Meaning |
|-|-|
| 0 | It was asked to stop, or `--once` finished all its work |
| 1 | The data folder can't be read or written, another worker is using it, or the docket is lost or damaged |
| 2 | An option, a variable or the config is wrong |
| 3 | `--once` left work for the next run, as when a service is down or a signal cut it short |

### The config
The config is read once, at the start, so restart the worker after an edit. demo/config.json is an example.

| Field | Meaning |
|-|-|
| `time_zone` | The office's, such as `Australia/Sydney`. Days end at its midnight |
| `weekend` | The days of the week that don't count. Saturday and Sunday if it's left out |
| `holidays` | The dates that don't count |
| `agencies` | For each agency, its allowed working `days`, the `parts` of the plans that it reviews, and an optional `chase` |

### How days are counted
An agency's clock starts when the exchange accepts its referral, and not when the plans were lodged. A day
counts only if it's a working day and the agency had all of it. So the day that a referral arrives doesn't
count, nor the day of a question, nor the day of its answer.

Amended plans reopen the reviews that cover a part which was changed, added or removed. Each gets its full
days again, from when it gets the new referral, whether it was running, overdue or decided. NOTES.md has
the finer rules.

### Seeing where things stand
`status` prints what was last saved, and may be run beside the worker. It has a line for each open
application, which gives each agency one of these statuses.

| Status | Meaning |
|-|-|
| `referring` | The exchange has yet to confirm the referral |
| `in_review` | The agency's clock is running |
| `paused` | The agency is waiting for the applicant's answer |
| `overdue` | Its days have run out. Silence isn't consent, so the review stays open |
| `approved`, `objected` | It has decided. A late decision still closes the review, and is marked `(late)` |

If some of an application's parts went to no agency, its line ends like `; not referred: Drains, trees`.

### Chasing
An agency with `"chase": {"before": [3, 1], "every": 5}` is told its deadline after each referral, and
whenever that changes, in a message called a `due`. It gets a reminder 3 working days before, and again 1
before. It gets a warning when it becomes overdue, and again on every 5th working day after the deadline.

`before` lists numbers from 0 (the day itself) to 365, and `every` is from 1 to 365. Either may be left out,
and an edit applies to open reviews too. An agency with no `chase` is sent none of this. `status` shows the
last reminder or overdue warning, as in `fire overdue (due 2027-03-15, chased 2027-03-16)`.

### Getting an unreferred part reviewed
Say that `status` shows `not referred: trees` for DA-1.
1. Give `trees` to an agency in the config, such as `"parks": {"days": 5, "parts": ["trees"]}`.
2. **Restart the worker,** so that it has that config, and take a backup. Nothing is referred yet.
3. Have the register add a `refer` event for each application that parks should review. In the demo:

       curl -sS $REGISTER_URL/feed -d '{"application": "DA-1", "type": "refer", "agency": "parks"}'

The next pass sends parks the latest plans, with its full days, and `trees` comes off the list. If the
worker reads the `refer` before it has the new config, it logs and ignores it, so add another.

An agency that already has a review starts it again, for all of its parts, and has to decide again.
But a `refer` is ignored if the agency already has that revision and all those parts. So a repeated
one does no harm, unless the plans were amended in between, even in another agency's part.

### Backups
Back up the file `docket` in the data folder, along with the config, and **take a new backup after each edit
of the config.** The docket is replaced whole, so it can be copied while the worker runs. If you ever need
the backup, or have none, see [If the docket is lost](#if-the-docket-is-lost) at the end of this page.

## What's proved, and what's tested
`stet prove` checks the proofs, and `stet test --scripts` runs the tests. Below, the **outbox** is the
docket's list of messages that are waiting to be sent, and a **receipt** is the exchange's word that it has
accepted one. A **notice**, or `not_counted`, tells an agency that its response didn't count.

### What's proved
These rules are proved for every input, of the calls that return.
- **Deadlines.** A deadline is the day on which exactly the allowed number of working days has
  passed, leaving out pauses. No edit of the calendar turns a day that has passed into a working day.
- **Pauses.** An agency's question pauses its review from the day it was asked, unless it's from before
  the review opened. Only two things end the pause: the first answer to it, or a later decision of that
  agency's that counts, on the same plans or newer ones. An answer that's dated over five minutes before
  its question ends nothing. Reopening a review keeps its questions and answers.
- **Responses.** A question, an answer or a decision is recorded in its own agency's review, and
  changes no other review of any application. A decision counts only if a receipt shows that the
  agency had been sent those plans by then, to within a second. No review is changed by a decision on
  newer plans than its own, by a response that can't be read, or by an item that's read again.
- **Unreadable events.** A `refer` or an answer that's ignored as unreadable moves the place in the feed on,
  and changes nothing else in the docket.
- **Notices.** A response that can't be read, or a decision on plans that the agency hadn't been sent,
  queues one `not_counted` if that agency had a review then and still has. It comes after the
  messages that are waiting, and names the latest referral. None is queued for a decision that counts,
  or while a missing receipt leaves that in doubt.
- **Amendments.** Newer plans open or reopen exactly the reviews that cover a changed part, with
  their full days. A review is only closed by a decision on the plans that it's now about.
- **Referring by hand.** A `refer` queues a referral exactly if the application is open, the config gives
  the agency a part that the plans have, and that part or the revision is new to the agency. The referral
  has the latest revision, the full days and all of the agency's parts that the plans have. Just those
  come off the unreferred list. The review opens or reopens as it would for an amendment, and the plans and
  all other reviews are unchanged. Repeating the `refer` changes nothing while the plans and the config
  stay the same. If a revision is referred twice, no decision that's dated before the second receipt
  closes the review.
- **Parts.** When plans are read, each part is listed as unreferred, or is in a referral, or is
  unchanged and wasn't listed before. A new or changed part is listed exactly if no agency covers it.
- **Referrals.** An event queues one message for each agency that's owed one, with the right
  content, and no other. No two messages that a docket ever queues share an id. A message stays in
  the outbox until there's a receipt for it, and a review whose clock hasn't started always has its
  referral there. A receipt starts the clock of its own referral, once, and no other.
- **Who is chased.** A `due`, a `reminder` or an `overdue` goes only to an agency that has `chase`, a clock
  that has started, no decision, no open question and no other message waiting. It has the review's own
  revision and deadline. An `overdue` goes only once the days have run out, and a `reminder` only until then.
- **What's owed.** When a pass chases, it lists a `due` for each such agency, unless the last one
  was for that date and has a receipt. It also lists the latest reminder or overdue warning whose day has
  come, unless that or a later one for that date has a receipt. That it lists no more is only tested.
- **Chasing.** It comes after both feeds have been read to their ends, and the pass has tried its reports.
  A `due` is saved before it's sent, and keeps its id when it's tried again. Different messages have
  different ids. Recording one moves no deadline and changes no status. `chased_on` is the latest day
  recorded for a reminder or an overdue warning. Reopening a review clears it, though a `refer` that leaves
  the deadline as it was can bring it back.
- **Reports.** Each open application's report has all its reviews and no others, each with the right
  status, dates, lateness and open questions, and its unreferred parts in order. A review is overdue
  exactly when it has no decision and its days ran out before the day that it's judged on.
- **A pass.** It takes every event that it has read, and once the register has no more, every
  response, each at the date that its service gave. The day that reviews are judged on moves only
  when both services have said that they have no more, and to the earlier of their two times. What
  it has taken is saved before it sends anything, and it reports only after reading all the events.
- **Starting.** A worker reports nothing until one of its passes has read both feeds to their ends. One that's
  told that there's no docket and no `--rebuild` saves, sends and reports nothing until a pass has read both
  to their ends, and found no response and no `refer`.
- **Saving.** The docket's file decodes to exactly what was encoded.

### Where the proofs stop
- They go by what the docket has recorded. One that's rebuilt or put back after an edit of the config can
  be wrong about what an agency was sent. It can then show an approval that doesn't stand, or a deadline
  that the agency wasn't told.
- They go by the times and dates as they were recorded, which whole seconds or an edit of `time_zone` can
  put out (NOTES.md).
- That no message is repeated also relies on the exchange delivering each id once, and on the
  register sending nothing about an application after it has closed.
- That a decision never comes to count after its notice also relies on referrals being sent in order.
- The program's first two versions, of those that src/store.stet lists, didn't save the times of receipts or
  decisions. In their dockets, plans that had been referred count as sent once they were lodged, and in the
  first version's, so does any earlier revision. A decision is dated as late as it may have been, but it's
  proved to close its review for no later referral.
- The first five versions didn't save which agencies a part went to, so a `refer` has to guess (NOTES.md).

As it runs, the worker checks that each feed page is well formed and in order, and that the docket matches
its checksum.

### What's only tested
- **Dates.** Tests check which dates the config makes working days, and how a time becomes the office's date.
- **Reading.** They check the JSON that's sent and read, and that a feed is followed from page to page and
  taken in order. They check that an unreadable item is told from a good one, and from a malformed feed, and
  that the answers which match no question are found.
- **Sending.** They check that the outbox is sent in order, that its receipts are dated, that each pass
  queues the notices that are due, and that each changed report reaches the register. They also cover
  retries, and that calls which fail don't hold up the others.
- **Chasing.** They check that each pass chases, in the time between passes, that a `due` goes before its
  reminder or overdue warning, and that their receipts are recorded. So it's only tested that a finished pass
  leaves each agency with the register's date.
- **Restarting.** They check that no crash changes a clock or repeats a referral, a notice or a chase. They
  check that `run` tells the worker of a missing docket, and then exits 1 or starts as it should, that a backup
  which has caught up shows the latest verdicts, and that a rebuild doesn't repeat a `refer`'s referral.
- **The docket's file.** They check that it's written to disk, that a damaged one is refused, and that those
  of earlier versions are read, and get their unreferred parts in the first run.
- **The commands.** They check what `status` prints, the log, and stopping.

The tests run the real program against fake services under kills, power cuts and lost replies, and
compare it with a model that counts down a day at a time, through outages and stray items.
test/run.py runs the built program on 3,000 applications.

## If the docket is lost
If `run` finds no docket, its first log line says so. It then saves, sends and reports nothing until it has
read both feeds to their ends. If they hold no response and no `refer`, it starts afresh. Otherwise it exits
1 and leaves no docket, and you have two choices.
- **Put back a backup if you have one.** It catches up from the feeds before it reports. Until then, `status`
  can show its old verdicts.
- If not, give `--rebuild`, which rebuilds the docket from the feeds. That option does nothing if there's a
  docket, but leave it out of your usual command, or the next lost docket will be rebuilt too.

**All that a rebuild, a backup or a fresh start has to read is counted by today's config.** If the agencies,
their `days` or `parts`, or the calendar have changed since an application was lodged, it can show wrong
verdicts and deadlines, send new referrals, and change which parts show as not referred.

### Checks after a rebuild
Save the register's reports first, since the rebuild replaces them. Afterward, check each open application
by hand, against the exchange's record of what it delivered and what the agencies said.
1. Each approval came after that agency's latest referral, and each part that isn't listed as not
   referred was in a referral.
2. Each agency that was referred still has a review, and each objection still shows.
3. Each deadline is the one that the register showed before, and that the agency was last told.
4. No agency has just been sent a second referral, older plans or a closed application. If one has, tell it
   which plans to review.

### Limits of a rebuild
A rebuilt docket can't know what was sent before. Except as below, it delivers no message twice.
- It sends a `not_counted` for responses that one of the first three versions took, if they didn't count.
- It counts a decision that named plans before they were lodged, if their referral followed within a
  second, although the agency may have been told otherwise. That takes two passes within that second.
- If an agency has since been given another part, it can take that part as referred, though the
  exchange ignores the repeated referral. If a `refer` had sent it that revision a second time, its clock
  goes back to the first, and a decision from between the two closes the review.
- An agency that has since been added is referred all the plans that it would have been, with or without
  a `refer`, and a `refer` that was ignored may now be carried out. The referral that a `refer` sent isn't
  repeated, unless those plans were first read by one of the first five versions. It then arrives twice,
  and the deadline moves.
- Such an agency can be sent older plans last. If it decides on those, it isn't told that this closes
  nothing, and goes overdue. It's also sent a referral and a `closed` for applications that have closed.
- If an agency has since been retired or lost a part, its review can vanish, along with its objection.
- It makes every call of the whole history again, and new referrals and reports wait for those. With
  10,000 closed applications, that can take minutes.

### Limits of chasing, after a rebuild or a backup
- The docket may lose `chased_on`, and repeat one `due` for each review.
- It repeats no `reminder` or `overdue` for the same referral and deadline. But if a deadline comes out
  differently, as above, the agency is chased for that one.
- If `chase` or the calendar has been edited, it may send one `reminder` or `overdue` that had been
  passed over because the agency had had a later one.
- **A backup from before any edit of the config can leave an agency with the wrong date.** If the agency
  was told a new date after the backup, and the docket that's put back works out the old one, it takes
  the agency to have that still, and sends no `due`. A rebuild always sends one. After an edit of `parts`,
  it can also miss a referral that was sent, and so refuse a decision on it and mark the agency overdue.
