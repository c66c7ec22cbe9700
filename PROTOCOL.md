# The two services
The worker calls both services, and neither calls it. Every call has its service's bearer token.
Bodies are JSON, times are RFC 3339, and numbers are integers that fit in 64 bits, signed. The worker
ignores fields that it doesn't know.
The two services' clocks have to agree to within five minutes.

## Feeds
Each service has a feed. `GET /feed?after=N` returns the next items whose `seq` is above N, in order.
The first call has `after=0`.

    {"items": [...], "has_more": false, "as_of": "2027-03-01T09:00:00.000Z"}

- A page may have up to 16 MB.
- Items are kept, and never change. A new item has a higher `seq` than any that has been served.
- `as_of` is the service's time, to the millisecond, and is later in each reply than in the last.
  When `has_more` is false, the feed has given every item whose `at` is before that time.

## The register
### Its feed: events
Each event has a `seq`, the time `at` which it happened, an `application` and a `type`.

| `type` | Other fields | Meaning |
|-|-|-|
| `plans` | `revision`, `parts` | The first plans, or amended ones with a higher `revision` (from 1). `parts` maps the name of every part to a fingerprint, such as a hash, that changes when the part does |
| `answer` | `agency`, `question`, `text` | The applicant answered the question with that number |
| `refer` | `agency` | The office wants that agency to review the latest plans |
| `closed` | | The application was decided or withdrawn. This is its last event |

    {"seq": 1, "at": "2027-03-01T09:00:00Z", "application": "DA-1", "type": "plans",
     "revision": 1, "parts": {"exits": "9f2c", "access": "77b0"}}

An answer ends a pause only if it names both the question and the agency that asked it. Any other is
logged, and is still passed on to the agency that it names, if that agency has a review.

    {"seq": 2, "at": "2027-03-04T09:00:00Z", "application": "DA-1", "type": "refer", "agency": "parks"}

A `refer` sends that agency a referral with its full days, which opens or reopens its review. The days
and parts are those of the worker's config when it reads the event. The application's `revision` stays
as it is. It's logged and ignored, for good, if:
- the application isn't open,
- the config has no such agency,
- the plans have none of that agency's parts, or
- the agency has already been referred that revision, and each of those parts as it now stands.

A `refer` or an `answer` is also logged and ignored if its `seq`, `at`, `application` and `type` can be
read, but not the rest. Such an answer ends no pause, and isn't passed on, so add another. For any other
malformed event, or a page that isn't valid JSON, the worker treats the feed as down.

### `POST /reports`
Says where all of an application's reviews stand. Any 2xx reply will do, unless it's cut short.

    {"as_of": "2027-03-03T09:00:00.000Z", "application": "DA-1", "revision": 2, "reviews": {
      "fire": {"status": "paused", "revision": 2, "received_on": "2027-03-02", "questions":
               [{"question": 7, "asked_on": "2027-03-03", "text": "How wide is the stair?"}]},
      "roads": {"status": "in_review", "revision": 1, "received_on": "2027-03-01",
                "due_on": "2027-03-15", "questions": []}},
     "unreferred_parts": ["trees"]}

- `as_of` repeats the time that the register's feed gave. **The register keeps the report with the
  latest `as_of`,** since calls can arrive out of order. It accepts and ignores an older one, and one
  for a closed application.
- The outer `revision` is that of the latest plans that the worker has read. The register shouldn't
  rely on a report whose `revision` is behind its own.
- `status` is `referring` (the exchange has yet to confirm the referral), `in_review`, `paused`,
  `overdue`, `approved` or `objected`. The last two come with a `decision`, which has
  `responded_on`, `late` and `comment`. Only `in_review` and `overdue` have a `due_on`.
- `chased_on` is the office's date when the exchange last accepted a `reminder` or an `overdue` for that
  review. It's left out until there's been one, and stays, whatever the status, until the review reopens.
  A `refer` that leaves `due_on` as it was can bring it back.
- `questions` are those that the applicant has yet to answer.
- `unreferred_parts` are the parts of the latest plans that have been referred to nobody since they were
  last added or changed, in code point order. It's `[]` if there are none.

## The exchange
### Its feed: responses
Each response has a `seq`, the time `at` which the exchange accepted it, an `application`, an
`agency`, the `revision` of the referral that it responds to, and a `type`.

| `type` | Other fields | Meaning |
|-|-|-|
| `question` | `text` | A request for more information. Its number is its `seq` |
| `decision` | `verdict`, and an optional `comment` | The verdict is `approved` or `objected`. A comment that's `null` is the same as none |

The exchange has to get `seq`, `at`, `application` and `agency` right, and keep the page valid JSON,
or the worker treats its feed as down. If the rest of a response can't be read, that response doesn't
count, its agency is told, and the feed goes on.

### `POST /messages`
Sends a message to an agency. It has an `id`, an `application`, an `agency` and a `type`.

| `type` | Other fields | Meaning |
|-|-|-|
| `referral` | `revision`, `allowed_days`, `parts` | Review these plans, in place of any earlier ones. `parts` lists those of the agency's that are new, changed or removed, or for a `refer`, all of its parts that the plans have. They're in the config's order |
| `answer` | `question`, `text` | The applicant's answer |
| `closed` | | No more is needed for this application |
| `not_counted` | `response`, `revision` | The response with that `seq` didn't count, so it stopped no clock. `revision` is that of the agency's latest referral, which is the one that a decision has to name |
| `due` | `revision`, `due_on`, `as_of` | The last day to respond. It follows each referral, and each change of that date, even back to an earlier one |
| `reminder` | `revision`, `due_on` | That day is near, or has come |
| `overdue` | `revision`, `due_on` | That day has passed with no decision that counts. It may be said again on later days |

A `refer` can bring a second referral with the same `revision`, if it has a part that's new to the
agency. The agency then has to decide again: only a decision from then on closes its review. If the
exchange gives times in whole seconds, one in the same second can land on the wrong side.

An agency's messages about an application are sent in order. It gets one `not_counted` for a response
that can't be read, and for a decision that names plans which it hadn't been sent by then. NOTES.md
has the exceptions.

Only an agency that has `chase` in the config gets the last three. Their `revision` is that of its
latest referral. They follow its other messages about the application, and one that fails holds up
none of those. It's only tried again while it's still true.

    {"id": "…", "application": "DA-1", "agency": "fire", "type": "due", "revision": 1,
     "due_on": "2027-03-15", "as_of": "2027-03-01T09:00:00.000Z"}

A `due`'s `as_of` is the time that the register's feed gave, as in a report. **The agency goes by the
`due` with the latest `as_of`,** since a call that timed out can arrive late. It may repeat the date of
the one before, as it does after a rebuild. Each `reminder` and `overdue` comes after its `due`.

The reply is `{"received_at": "…"}`. **The exchange delivers each `id` once.** If it has seen the id
before, it does nothing, and replies with the same time as it did then. That time is by the same
clock as its feed's `at`, to the second or finer, so it shows which plans an agency had as it decided.
If the worker has lost its docket, it may repeat an id with a different body, which changes nothing.
