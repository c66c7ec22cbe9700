// referrals run --config FILE --data FOLDER
//
// REGISTER_URL, REGISTER_TOKEN, EXCHANGE_URL and EXCHANGE_TOKEN say how to call the two services.
import cli
import io
import ./config
import ./exchange
import ./register
import ./store
import ./worker { Worker }

// Refers building applications to agencies, and tracks their deadlines.
data Options { command: Command }

type Command =
  | run(Run)  // send referrals, gather responses and keep the register up to date

data Run {
  config: cli.File,  // the agencies and the holidays
  data: cli.File,    // the folder where the worker keeps its state
}

Options is cli.Cli { command as "COMMAND" }
Run is cli.Cli { config as "--config FILE", data as "--data FOLDER" }

// The ways that a command can fail. Each one holds the message for the user.
type Failure = storage(LogLine) | bad_setting(LogLine) | unfinished(LogLine)

fn run(options: Run) {
  (office, applications, agencies) = (
    config.load(options.config.path()),
    register.from_env(),
    exchange.from_env(),
  ) catch e {
    fail Failure.bad_setting("{e}")
  }

  folder = options.data.path()
  _lock = store.lock(folder) catch e { fail Failure.storage("{e}") }
  var coordinator = Worker(office, folder, applications, agencies) catch e {
    fail Failure.storage("{e}")
  }

  is_done = coordinator.run_pass() catch e { fail Failure.storage("can't save the docket: {e}") }
  if not is_done {
    fail Failure.unfinished("some work is left for the next run")
  }
}

fn main() -> u8 {
  options = cli.read<Options>("referrals") catch e { return cli.report(e) }
  {
    match options.command {
      :run(run_options) => run(run_options)
    }
  } catch failure {
    return match failure {
      :storage(message) => io.report(1, "referrals: {message}")
      :bad_setting(message) => io.report(2, "referrals: {message}")
      :unfinished(message) => io.report(3, "referrals: {message}")
    }
  }

  0
}
