import system { FakeDisk }
import ./chase { Schedule }
import ./dates { march }

const example = """
  \{"time_zone": "Australia/Sydney", "holidays": ["2027-03-26"],
   "agencies": \{"fire": \{"days": 5, "parts": ["exits"]\}\}\}
  """

with Fs, Disk, FileInfo, FileControl = FakeDisk.new()

fn load_text(text: Str) -> Config {
  Fs.files["config.json"] = copy text.bytes
  load("config.json")
}

fn problem_with(original: Str, replacement: Str) -> Text {
  _ = load_text(example.replace(original, replacement)) catch e { return "{e}" }
  "no problem"
}

test "it reads the agencies and the calendar" {
  config = load_text(example)
  expect config.agencies["fire"] == application.Agency { days: 5, parts: ["exits"] }
  expect config.calendar
    == Calendar { weekend: [:saturday, :sunday], holidays: Set.of([march(26)]) }
}

test "a day ends at the office's midnight" {
  config = load_text(example)
  midnight = time.parse("2027-03-01T13:00:00Z") else panic("that's a time")
  expect config.day_of(midnight - 1ms) == march(1) and config.day_of(midnight) == march(2)
}

test "a mistake is refused, and named" {
  expect problem_with("Sydney", "Sidney").contains("time_zone")
  expect problem_with("03-26", "02-30").contains("holidays must be a date")
  expect problem_with("5", "0").contains(":2: days must be at least 1")
  expect problem_with("parts", "prats").contains("parts")

  every_day = json.encode(Weekday.all.map(day => day.name))
  expect problem_with(`"holidays"`, "\"weekend\": {every_day}, \"holidays\"")
    .contains("leaves no working day")
}

// `schedule` is the JSON of fire's `chase`.
fn with_chase(schedule: Str) -> Text {
  example.replace(`"parts"`, "\"chase\": {schedule}, \"parts\"")
}

test "either part of a chase may be left out" {
  for (given, read) in [
    (`{"before": [0, 365, 3], "every": 365}`, Schedule { before: [0, 365, 3], interval: 365 }),
    (`{"before": []}`, Schedule {}),
    (`{"every": 1}`, Schedule { interval: 1 }),
    (`{}`, Schedule {}),
  ] {
    expect load_text(with_chase(given)).agencies["fire"].chase == read
  }
}

test "a bad chase is refused, and named" {
  (name, value) = each(
    ("before", "[-1]"),
    ("before", "[366]"),
    ("before", "[1.5]"),
    ("before", "3"),
    ("before", "null"),
    ("every", "0"),
    ("every", "366"),
    ("every", `"5"`),
    ("every", "null"),
  )
  expect problem_with(example, with_chase("\{\"{name}\": {value}}")).contains(name)
  expect problem_with(example, with_chase(each("true", "null"))).contains("chase")
  expect problem_with(example, with_chase(`{"after": 1}`)).contains("isn't allowed here")
}
