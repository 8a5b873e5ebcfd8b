// The command line, and all reading and writing of files.
import cli
import io
import system
import time { Date, DayNumber }
import ./contacts
import ./drift
import ./forecast
import ./histories
import ./holdout
import ./input { Money }
import ./model
import ./orders { Ledger }
import ./reminders { Policy }
import ./report
import ./rhythm { max_days }
import ./warnings

// Finds the customers who have drifted away, and chooses who should get a reminder.
data Options {
  cutoff: Date,    // the last day whose orders the model is fitted to
  as_of: Date,     // the last day that the order file covers
  out: cli.File?,  // save the result here instead of printing it
  command: Command,
}
  where cutoff <= as_of, "--cutoff is after --as-of",
    cutoff < as_of or command is not :check(_), "check needs --as-of to be after --cutoff"

Options is cli.Cli {
  cutoff as "--cutoff DATE", as_of as "--as-of DATE", out as "-o --out FILE", command as "COMMAND"
}

type Command =
  | check(orders: cli.File)           // compare the forecast with the months after the cutoff
  | score(orders: cli.File, Score)    // list every customer's chance of being active
  | remind(orders: cli.File, Remind)  // list who should get a reminder

type Horizon = Int where 1 <= it <= max_days
const default_horizon = 180

data Score {
  horizon: Horizon = default_horizon,  // how many days ahead to forecast
}

Score is cli.Cli { horizon as "--horizon DAYS" }

type Chance = F64 where 0.0 <= it <= 1.0

data Remind {
  contacts: cli.File,  // who has opted out, and when each customer was contacted
  budget: Money,  // the most that the reminders may cost in all
  cost: Money,  // what one reminder costs
  rest: Size = 30,  // the fewest days between two contacts
  active_below: Chance = 0.5,  // a customer may have drifted once their chance is below this
  horizon: Horizon = default_horizon,  // how many days of spending are at risk
}

Remind is cli.Cli {
  budget as "--budget AMOUNT"
  cost as "--cost AMOUNT"
  rest as "--rest DAYS"
  active_below as "--active-below CHANCE"
  horizon as "--horizon DAYS"
}

// Each case holds the message for the user.
type Failure = bad_data(Text) | bad_files(Text) | write_failed(Text)

fn read_file<T: Owned>(file: cli.File, parse: fn(Str) -> T fails input.InvalidRow) -> T {
  text = io.read_text(file.path()) catch e { fail Failure.bad_files("{e}") }
  parse(text) catch e { fail Failure.bad_data("{file.text()}: {e}") }
}

fn refuse_to_replace(source: cli.File, out: cli.File) {
  is_same = io.is_same_file(source.path(), out.path()) catch e { fail Failure.bad_files("{e}") }
  if is_same {
    fail Failure.bad_files("--out would replace {source.text()}, which is an input")
  }
}

fn warn(warning: Text?) {
  if warning is some(message) { io.print_error("drift: warning: {message}") }
}

fn fit(ledger: Ledger, cutoff: DayNumber) -> model.Model {
  model.fit(ledger.orders, cutoff) catch e { fail Failure.bad_data(e.message) }
}

fn check(ledger: Ledger, cutoff: DayNumber, today: DayNumber) -> Text {
  fitted = fit(ledger, cutoff)
  checked = holdout.check(fitted, ledger.orders, cutoff, today)
  "{report.fitted(fitted, cutoff)}\n{report.held_back(checked)}"
}

fn score(ledger: Ledger, cutoff: DayNumber, today: DayNumber, options: Score) -> Text {
  known = histories.through(ledger.orders, today)
  forecasts = forecast.ahead(fit(ledger, cutoff), known, today, options.horizon)
  report.scores(report.by_name(ledger.names, known), ledger.names, known, forecasts)
}

fn remind(ledger: Ledger, cutoff: DayNumber, today: DayNumber, options: Remind) -> Text {
  contacted = read_file(options.contacts, contacts.parse)
  policy = Policy { today, budget: options.budget, cost: options.cost, rest_days: options.rest }
  known = histories.through(ledger.orders, today)
  forecasts = forecast.ahead(fit(ledger, cutoff), known, today, options.horizon)
  candidates = drift.candidates(ledger.names, known, forecasts, options.active_below, policy)
  list = reminders.choose(candidates, contacted, policy)

  warn(warnings.about_contacts(contacted, ledger.names))
  io.print_error(report.campaign(known.size, candidates.size, list.size, policy))
  report.scores(list.map(chosen => chosen.position), ledger.names, known, forecasts)
}

fn run(options: Options) {
  (cutoff, today) = (options.cutoff.day_number(), options.as_of.day_number())
  :check(file) | :score(file, _) | :remind(file, _) = options.command
  if options.out is some(out) {
    refuse_to_replace(file, out)
    if options.command is :remind(_, given) { refuse_to_replace(given.contacts, out) }
  }

  ledger = read_file(file, text => orders.parse(text))
  warn(warnings.about_dates(ledger.orders, today))
  output = match options.command {
    :check(_) => check(ledger, cutoff, today)
    :score(_, given) => score(ledger, cutoff, today, given)
    :remind(_, given) => remind(ledger, cutoff, today, given)
  }

  io.save_or_print(options.out?.path(), add => add(output)) catch e {
    fail Failure.write_failed("{e}")
  }
}

fn report_error(exit_code: u8, message: Str) -> u8 {
  io.report(exit_code, "drift: {system.unquoted_line(message)}")
}

fn main() -> u8 {
  options = cli.read<Options>("drift") catch e { return cli.report(e) }
  run(options) catch failure {
    return match failure {
      :bad_data(message) => report_error(1, message)
      :bad_files(message) => report_error(2, message)
      :write_failed(message) => report_error(3, message)
    }
  }

  0
}
