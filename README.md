# Agency Referral Coordinator
A worker that refers building applications to the agencies that review them, and tracks each
agency's legal deadline. It reads plans and applicants' answers from the office's **register**,
sends referrals and gathers responses through an **exchange**, and tells the register where each
review stands. PROTOCOL.md describes both services, and NOTES.md has the rules for counting days.

## Try it
`stet build` writes the program to tmp/main. demo/services.py stands in for both services, and stops
after ten minutes.

    python3 demo/services.py &
    sleep 1
    export REGISTER_URL=http://127.0.0.1:8080/register REGISTER_TOKEN=demo
    export EXCHANGE_URL=http://127.0.0.1:8080/exchange EXCHANGE_TOKEN=demo

    curl -sS $REGISTER_URL/feed -d '{"application": "DA-1", "type": "plans", "revision": 1,
      "parts": {"exits": "a1", "access": "b1"}}'
    tmp/main run --config demo/config.json --data data --once

    curl -sS $EXCHANGE_URL/feed -d '{"application": "DA-1", "agency": "fire", "revision": 1,
      "type": "question", "text": "How wide is the stair?"}'
    tmp/main run --config demo/config.json --data data --once
    tmp/main status --data data

The last command shows that fire is paused, and when roads is due.

## Running it
Without `--once`, `run` makes a pass every 30 seconds, or as often as `--every` says, until SIGTERM,
SIGINT or SIGHUP. A call gets three tries of 10 seconds each, and if they all fail, it's made again
in the next pass. The log goes to standard error. `status` prints what was last saved, and may be run
beside the worker.

The config is read at the start, and demo/config.json is an example.

| Field | Meaning |
|-|-|
| `time_zone` | The office's, such as `Australia/Sydney`. Days end at its midnight |
| `weekend` | The days of the week that don't count. Saturday and Sunday if it's left out |
| `holidays` | The dates that don't count |
| `agencies` | For each agency, its allowed working `days`, and the `parts` of the plans that it reviews |

| Exit code | Meaning |
|-|-|
| 0 | It was asked to stop, or `--once` finished all its work |
| 1 | The data folder can't be read or written, or another worker is using it |
| 2 | An option, a variable or the config is wrong |
| 3 | `--once` left work for the next run, as when a service is down |

## What's proved, and what's tested
Proved, for every input:
- A deadline is the day on which exactly the allowed number of working days has passed, leaving out
  pauses. Which dates are working days is only tested.
- Each of a review's questions pauses it from the day it was asked, until the day it's answered or
  dropped. Updating one agency's review changes no other's.
- A review is only overdue if it has no decision and its days ran out before the day it's judged on.
- Newer plans open or reopen exactly the reviews that cover a changed part, with their full days.
- A review is only closed, or reported as approved, by a decision on the plans that it's now about.
- An event or a response that's read again changes nothing, a second receipt doesn't restart a clock,
  and recording receipts removes from the outbox only the messages that have one.
- The saved state decodes to exactly what was encoded.

The code that joins these to the services is only tested. That includes giving each event its date
and its review, marking every overdue review, and judging only by days that both feeds have been read
through. So are retries, stopping, and that no crash changes a clock or repeats a referral, which
also relies on the exchange delivering each message id once. The tests run the real program against
fake services under kills, power cuts and lost replies, and compare it with a model that counts down
a day at a time. test/run.py runs the built program on 3,000 applications.
