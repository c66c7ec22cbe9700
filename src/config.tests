import system { FakeDisk }
import ./dates { march }

const example = """
  \{"time_zone": "Australia/Sydney", "holidays": ["2027-03-26"],
   "agencies": \{"fire": \{"days": 5, "parts": ["exits"]\}\}\}
  """

with Fs, Disk, FileInfo, FileControl = FakeDisk.new()

fn load_text(text: Str) -> Config {
  Fs.files["config.json"] = copy text.bytes
  load("config.json")
}

fn problem_with(original: Str, replacement: Str) -> Text {
  _ = load_text(example.replace(original, replacement)) catch e { return "{e}" }
  "no problem"
}

test "it reads the agencies and the calendar" {
  config = load_text(example)
  expect config.agencies["fire"] == application.Agency { days: 5, parts: ["exits"] }
  expect config.calendar
    == Calendar { weekend: [:saturday, :sunday], holidays: Set.of([march(26)]) }
}

test "a day ends at the office's midnight" {
  config = load_text(example)
  midnight = time.parse("2027-03-01T13:00:00Z") else panic("that's a time")
  expect config.day_of(midnight - 1ms) == march(1) and config.day_of(midnight) == march(2)
}

test "a mistake is refused, and named" {
  expect problem_with("Sydney", "Sidney").contains("time_zone")
  expect problem_with("03-26", "02-30").contains("holidays must be a date")
  expect problem_with("5", "0").contains(":2: days must be at least 1")
  expect problem_with("parts", "prats").contains("parts")

  every_day = json.encode(Weekday.all.map(day => day.name))
  expect problem_with(`"holidays"`, "\"weekend\": {every_day}, \"holidays\"")
    .contains("leaves no working day")
}
