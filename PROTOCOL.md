# The two services
The worker calls both services, and neither calls it. Every call has its service's bearer token.
Bodies are JSON, and times are RFC 3339. The worker ignores fields that it doesn't know.

## The register
### Events
Each event has a `seq`, the time `at` which it happened, an `application` and a `type`.

| `type` | Other fields | Meaning |
|-|-|-|
| `plans` | `revision`, `parts` | The first plans, or amended ones with a higher `revision` (from 1). `parts` maps the name of every part to a fingerprint, such as a hash, that changes when the part does |
| `answer` | `agency`, `question`, `text` | The applicant answered the question with that number |
| `closed` | | The application was decided or withdrawn. This is its last event |

    {"seq": 1, "at": "2027-03-01T09:00:00Z", "application": "DA-1", "type": "plans",
     "revision": 1, "parts": {"exits": "9f2c", "access": "77b0"}}

## The exchange
### Responses
Each response has a `seq`, the time `at` which the exchange accepted it, an `application`, an
`agency`, the `revision` of the referral that it responds to, and a `type`.

| `type` | Other fields | Meaning |
|-|-|-|
| `question` | `text` | A request for more information. Its number is its `seq` |
| `decision` | `verdict`, and an optional `comment` | The verdict is `approved` or `objected` |
