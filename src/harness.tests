// Runs the real program against the fake services, on a simulated network and disk.
import server/scenarios {
  CommandResult, HostProcess, Peers, peer_address, read_file_bytes, remove_file, run_command,
  set_peer, start_command, write_file,
}
import ./fakes { Services }
import ./main

with scenarios
with Peers = Services()

// ## Configs

// Each agency is given as its member of the config's `agencies`.
pub const fire = `"fire": {"days": 10, "parts": ["exits"]}`
pub const water = `"water": {"days": 5, "parts": ["drains"]}`

// `schedule` is the JSON of its `chase`.
pub fn chased(agency: Str, schedule: Str) -> Text {
  agency.trim_suffix("}") + ", \"chase\": {schedule}}"
}

// `holidays` is the JSON of a list.
pub fn config_of(agencies: [Str], holidays: Str = "[]") -> Text {
  `{"time_zone": "UTC", "holidays": HOLIDAYS, "agencies": {AGENCIES}}`
    .replace("HOLIDAYS", holidays)
    .replace("AGENCIES", agencies.join(", "))
}

// Replaces the config, for the runs that start from now on.
pub fn configure(agencies: [Str], holidays: Str = "[]") {
  write_file("config.json", config_of(agencies, holidays))
}

// Friday the 5th is a holiday.
pub const holiday_config = `{"time_zone": "UTC", "holidays": ["2027-03-05"], "agencies": {`
  + `"fire": {"days": 5, "parts": ["exits", "access"]},`
  + `"roads": {"days": 10, "parts": ["access"]},`
  + `"water": {"days": 3, "parts": ["drains"]}}}`

// ## How a test begins

// It's Monday the 1st, the feeds are empty, and there's no docket.
pub fn with_services(config: Str, scene: fn()) {
  with_variables(service_variables(), config, scene)
}

pub fn service_variables() -> List<Text> {
  [
    "REGISTER_URL={peer_address("register")}",
    "REGISTER_TOKEN=register-token",
    "EXCHANGE_URL={peer_address("exchange")}",
    "EXCHANGE_TOKEN=exchange-token",
  ]
}

pub fn with_variables(variables: [Text], config: Str, scene: fn()) {
  scenarios.run(
    main.main,
    autostart: false,
    settings: variables.map(variable => variable[..]),
    files: [("config.json", config)],
    scene,
  )
}

// A config, and the first plans of one application.
pub data Setup { config: Text, application: Text = "DA-1", parts: Text }

// Fire will have until the 15th, and no agency reviews `trees`.
pub const fire_alone = Setup { config: config_of([fire]), parts: "exits=a trees=a" }

// Fire will have until the 15th, and water until the 8th.
pub const fire_and_water = Setup { config: config_of([fire, water]), parts: "exits=a drains=a" }

// Fire will have until the 9th, and roads until the 16th.
pub const fire_and_roads = Setup {
  config: holiday_config,
  application: "A",
  parts: "exits=a access=a",
}

// The plans are lodged on the 1st, and the worker has yet to run.
pub fn with_plans(setup: Setup, scene: fn()) {
  with_services(setup.config, () => {
    Peers.lodge(setup.application, 1, setup.parts)
    scene()
  })
}

// The plans are lodged and referred on the 1st.
pub fn with_referrals(setup: Setup, scene: fn()) {
  with_plans(setup, () => {
    catch_up()
    scene()
  })
}

// ## Commands

const run = "run --config config.json --data data"

pub fn start_worker(options: Str) -> HostProcess { start_command("{run} {options}") }

// It waits for the worker to exit.
pub fn run_worker(options: Str = "") -> CommandResult { run_command("{run} {options}") }

pub fn run_once(options: Str = "") -> CommandResult { run_worker("--once {options}") }

// Makes one run, which has to finish its work.
pub fn catch_up() { _ = catch_up_and_read_log() }

pub fn catch_up_and_read_log(options: Str = "") -> Text {
  result = run_once(options)
  expect result.exit_code == 0
  result.stderr
}

// Each of these moves on to that day in March first, and stays there.
pub fn run_on(day: Int, options: Str = "") -> CommandResult {
  Peers.go_to(day)
  run_once(options)
}

pub fn catch_up_on(day: Int) { expect run_on(day).exit_code == 0 }

// It ends on the last of those days.
pub fn run_daily(first: Int, last: Int) {
  for day in first..=last { catch_up_on(day) }
}

pub fn status_lines() -> List<Text> {
  run_command("status --data data").stdout.lines().map(line => copy line)
}

// The line of the first application.
pub fn status_line() -> Text { status_lines()[0] }

// ## The docket's file

pub fn has_docket() -> Bool { read_file_bytes("data/docket") is not none }
pub fn lose_docket() { remove_file("data/docket") }

pub fn back_up() -> List<u8> {
  read_file_bytes("data/docket") else panic("it has been saved")
}

pub fn put_back(docket: [u8]) { write_file("data/docket", docket) }

// Loses the docket, and returns the log of the run that rebuilds it.
pub fn rebuild() -> Text {
  lose_docket()
  catch_up_and_read_log("--rebuild")
}

// ## Outages

// The services that are down.
pub type Outage = neither | register | exchange | both

// It takes the place of any earlier one.
pub fn Outage.begin(self) {
  set_peer("register", if self is :register | :both { :down } else { :ok })
  set_peer("exchange", if self is :exchange | :both { :down } else { :ok })
}
