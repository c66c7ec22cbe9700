// referrals run --config FILE --data FOLDER [--every 30s] [--once] [--rebuild]
// referrals status --data FOLDER
//
// REGISTER_URL, REGISTER_TOKEN, EXCHANGE_URL and EXCHANGE_TOKEN say how to call the two services.
import cli
import io
import printf
import sockets
import tasks
import time
import ./config
import ./docket { Docket }
import ./exchange
import ./register
import ./service
import ./stage { Stage }
import ./store
import ./worker { Worker }

// Refers building applications to agencies, and tracks their deadlines.
data Options { command: Command }

type Command =
  | run(Run)        // send referrals, gather responses and keep the register up to date
  | status(Status)  // print where each open application stands, as last saved

data Run {
  config: cli.File,       // the agencies and the holidays
  data: cli.File,         // the folder where the worker keeps its state
  every: Interval = 30s,  // how long to wait between passes
  once: Bool,             // make one pass, and exit
  rebuild: Bool,          // if the docket is lost, rebuild it from the feeds by today's config
}

data Status {
  data: cli.File,  // the worker's folder
}

type Interval = Duration where it > 0s, "must be above zero"

Options is cli.Cli { command as "COMMAND" }
Run is cli.Cli { config as "--config FILE", data as "--data FOLDER" }
Status is cli.Cli { data as "--data FOLDER" }

// The ways that a command can fail. Each one holds the message for the user.
type Failure = storage(LogLine) | bad_setting(LogLine) | unfinished(LogLine)

fn run(options: Run) {
  (office, office_register, agency_exchange) = (
    config.load(options.config.path()),
    register.from_env(),
    exchange.from_env(),
  ) catch e {
    fail Failure.bad_setting("{e}")
  }

  folder = options.data.path()
  _lock = store.lock(folder) catch e { fail Failure.storage("{e}") }
  saved = store.load(folder) catch e { fail Failure.storage("{e}") }
  is_missing = saved is none
  if is_missing {
    Log.line(
      "found no docket in {folder}, so anything already in the feeds will be counted by today's config"
    )
  }

  var state = saved else Docket(office.calendar)
  if state.unlisted_agency(office.agencies) is some(agency) {
    fail Failure.bad_setting(
      "the config has to list {agency}, which has a review of an open application"
    )
  }

  // It's saved at once, so that no later config has a say, even if the services are down.
  if not state.knows_unreferred {
    state.infer_unreferred(office.agencies)
    store.save(folder, state) catch e { fail Failure.storage("can't save the docket: {e}") }
  }

  first_stage: Stage = if is_missing and not options.rebuild { :no_docket } else { :catching_up }
  var coordinator = Worker(office, folder, office_register, agency_exchange, state, first_stage)
  (is_done, _) = sockets.until_signal([:term, :int, :hup], 10s, () => {
    keep_working(edit coordinator, options) catch e {
      match e {
        stage.LostDocket(_) => fail Failure.storage(refusal_to_rebuild())
        io.Error(reason) => fail Failure.storage("can't save the docket: {reason}")
      }
    }
  })

  if not is_done {
    fail Failure.unfinished("some work is left for the next run")
  }
}

fn refusal_to_rebuild() -> LogLine {
  var line: LogLine =
    "there's no docket, but the feeds hold a response or a refer, so nothing was done."
  line.add(" Put back a backup, or give --rebuild.")
  line.add(" A rebuild after an edit of the config can show wrong verdicts and deadlines.")
  line
}

// Returns false if there was to be one pass, and it didn't finish. A signal cancels the calls that
// are under way, which loses nothing, since each can be made again.
fn keep_working(edit coordinator: Worker, options: Run) -> Bool {
  if options.once {
    return coordinator.run_pass(chase_limit: forever).is_up_to_date
  }

  // Chasing is done in the time between passes, so that it doesn't hold up the next referral. It
  // always has time for one call, or it might never get anywhere.
  loop {
    pass = coordinator.run_pass(chase_limit: max(options.every, service.call_timeout))
    if tasks.sleep(max(options.every - pass.spent_chasing, 0s)) is not :woke { break }
  }

  Log.line("stopped")
  true
}

// It needs no lock, since the worker replaces the docket whole.
fn print_status(folder: Path) {
  saved = store.load(folder) catch e { fail Failure.storage("{e}") }
  state = saved else fail Failure.storage("no worker has saved anything in {folder}")
  for report in state.reports().sorted_by(report => report.application[..]) {
    Console.print(printf.replace_control_chars("{report.application}: {report.summary()}"))
  }

  Console.print("Messages waiting to be sent: {state.outbox.size}")
  read_on = if state.today == 0 { "never" } else { "{time.Date.from_day_number(state.today)}" }
  Console.print("Both services last read: {read_on}")
}

fn main() -> u8 {
  options = cli.read<Options>("referrals") catch e { return cli.report(e) }
  {
    match options.command {
      :run(run_options) => run(run_options)
      :status(status) => print_status(status.data.path())
    }
  } catch failure {
    return match failure {
      :storage(message) => io.report(1, "referrals: {message}")
      :bad_setting(message) => io.report(2, "referrals: {message}")
      :unfinished(message) => io.report(3, "referrals: {message}")
    }
  }

  0
}
