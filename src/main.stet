// The command line, and all reading and writing of files.
import cli
import io
import system
import time { Date }
import ./forecast
import ./histories
import ./holdout
import ./input
import ./model
import ./orders
import ./report
import ./rhythm { Days }

// Finds the customers who have drifted away, and chooses who should get a reminder.
data Options {
  cutoff: Date,  // the last day whose orders the model is fitted to
  as_of: Date,   // the last day that the order file covers
  command: Command,
}
  where cutoff <= as_of, "--cutoff is after --as-of",
    cutoff < as_of or command is not :check(_), "check needs --as-of to be after --cutoff"

Options is cli.Cli {
  cutoff as "--cutoff DATE", as_of as "--as-of DATE", command as "COMMAND"
}

type Command =
  | check(orders: cli.File)         // compare the forecast with the months after the cutoff
  | score(orders: cli.File, Score)  // list every customer's chance of being active

type Horizon = Days where it >= 1
const default_horizon = 180

data Score {
  horizon: Horizon = default_horizon,  // how many days ahead to forecast
}

Score is cli.Cli { horizon as "--horizon DAYS" }

// Each case holds the message for the user.
type Failure = bad_data(Text) | read_failed(Text) | write_failed(Text)

fn read_file<T: Owned>(file: cli.File, parse: fn(Str) -> T fails input.InvalidRow) -> T {
  text = io.read_text(file.path()) catch e { fail Failure.read_failed("{e}") }
  parse(text) catch e { fail Failure.bad_data("{file.text()}: {e}") }
}

fn fit(ledger: orders.Ledger, cutoff: time.DayNumber) -> model.Model {
  model.fit(ledger.orders, cutoff) catch e { fail Failure.bad_data(e.message) }
}

fn run(options: Options) {
  (cutoff, today) = (options.cutoff.day_number(), options.as_of.day_number())
  output = match options.command {
    :check(file) => {
      ledger = read_file(file, orders.parse)
      fitted = fit(ledger, cutoff)
      checked = holdout.check(fitted, ledger.orders, cutoff, today)
      "{report.fitted(fitted, cutoff)}\n{report.held_back(checked)}"
    }
    :score(file, score) => {
      ledger = read_file(file, orders.parse)
      known = histories.through(ledger.orders, today)
      forecasts = forecast.ahead(fit(ledger, cutoff), known, today, score.horizon)
      report.scores(ledger.names, known, forecasts)
    }
  }

  io.with_stdout(add => add(output)) catch e { fail Failure.write_failed("{e}") }
}

fn report_error(exit_code: u8, message: Str) -> u8 {
  io.report(exit_code, "drift: {system.unquoted_line(message)}")
}

fn main() -> u8 {
  options = cli.read<Options>("drift") catch e { return cli.report(e) }
  run(options) catch failure {
    return match failure {
      :bad_data(message) => report_error(1, message)
      :read_failed(message) => report_error(2, message)
      :write_failed(message) => report_error(3, message)
    }
  }

  0
}
