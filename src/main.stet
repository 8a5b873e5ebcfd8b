// The command line, and all reading and writing of files.
import cli
import io
import system
import time { Date }
import ./by_name
import ./contacts
import ./drift
import ./forecast
import ./holdout
import ./input { Money }
import ./model
import ./ledger { Customer, Dates, Ledger }
import ./orders
import ./pieces
import ./reminders { Policy }
import ./report
import ./rhythm { max_days }
import ./scores
import ./warnings

// Finds the customers who have drifted away, and chooses who should get a reminder.
data Options {
  cutoff: Date,    // the last day whose orders the model is fitted to
  as_of: Date,     // the last day that the order file covers
  out: cli.File?,  // save the result here instead of printing it
  command: Command,
}
  where cutoff <= as_of, "--cutoff is after --as-of",
    cutoff < as_of or command is not :check(_), "check needs --as-of to be after --cutoff"

Options is cli.Cli {
  cutoff as "--cutoff DATE", as_of as "--as-of DATE", out as "-o --out FILE", command as "COMMAND"
}

type Command =
  | check(orders: cli.File)           // compare the forecast with the months after the cutoff
  | score(orders: cli.File, Score)    // list every customer's chance of being active
  | remind(orders: cli.File, Remind)  // list who should get a reminder

type Horizon = Int where 1 <= it <= max_days
const default_horizon = 180

data Score {
  horizon: Horizon = default_horizon,  // how many days ahead to forecast
}

Score is cli.Cli { horizon as "--horizon DAYS" }

type Chance = F64 where 0.0 <= it <= 1.0

data Remind {
  contacts: cli.File,  // who has opted out, and when each customer was contacted
  budget: Money,  // the most that the reminders may cost in all
  cost: Money,  // what one reminder costs
  rest: Size = 30,  // the fewest days between two contacts
  active_below: Chance = 0.5,  // a customer may have drifted once their chance is below this
  horizon: Horizon = default_horizon,  // how many days of spending are at risk
}

Remind is cli.Cli {
  budget as "--budget AMOUNT"
  cost as "--cost AMOUNT"
  rest as "--rest DAYS"
  active_below as "--active-below CHANCE"
  horizon as "--horizon DAYS"
}

// Each case holds the message for the user.
type Failure = bad_data(Text) | bad_files(Text) | write_failed(Text)

fn read_file<T: Owned>(file: cli.File, parse: fn(Str) -> T fails input.InvalidRow) -> T {
  text = io.read_text(file.path()) catch e { fail Failure.bad_files("{e}") }
  parse(text) catch e { fail Failure.bad_data("{file.text()}: {e}") }
}

fn read_ledger(source: cli.File, dates: Dates) -> Ledger {
  {
    if open_if_large(source.path()) is some(file) and stream_ledger(file, dates) is some(ledger) {
      return ledger
    }

    bytes = io.read_text(source.path()).into_bytes()
    orders.read_ledger(
      bytes.size,
      (at, edit into) => into.copy_from(bytes[at..at + into.size]),
      dates,
    )
  } catch e {
    fail match e {
      io.Error(error) => Failure.bad_files("{error}")
      input.InvalidRow(row) => Failure.bad_data("{source.text()}: {row}")
      pieces.Unreadable(_) => panic("the text is UTF-8, and doesn't change")
    }
  }
}

// A pipe can't be read out of order, and a small file's size may be made up, as it is in /proc.
fn open_if_large(path: Path) -> io.File? {
  stat = try (io.stat(path) catch _ { none })  // Reading it whole will say what's wrong.
  if stat.kind is :file and stat.size > pieces.default_piece_bytes { io.open(path) } else { none }
}

// Returns none if the file changed meanwhile.
fn stream_ledger(file: io.File, dates: Dates) -> Ledger? {
  file.fail_if_changed(
    () => orders.read_ledger(
      file.size(),
      (at, edit into) => if file.read_at(at, edit into) < into.size { fail file.error(:changed) },
      dates,
    )
  ) catch e {
    match e {
      io.Error(io.Error { reason: :changed, .. }) | pieces.Unreadable(:changed) => return none
      pieces.Unreadable(:not_utf8) => fail file.error(:not_utf8)
      io.Error(error) => fail error
      input.InvalidRow(row) => fail row
    }
  }
}

fn refuse_to_replace(source: cli.File, out: cli.File) {
  is_same = io.is_same_file(source.path(), out.path()) catch e { fail Failure.bad_files("{e}") }
  if is_same {
    fail Failure.bad_files("--out would replace {source.text()}, which is an input")
  }
}

fn warn(warning: Text?) {
  if warning is some(message) { io.print_error("drift: warning: {message}") }
}

fn fit(ledger: Ledger) -> model.Model {
  model.fit(ledger) catch e { fail Failure.bad_data(e.message) }
}

fn write(out: cli.File?, fill: fn(fn([u8]) fails io.Error) fails io.Error) {
  io.save_or_print(out?.path(), fill) catch e { fail Failure.write_failed("{e}") }
}

fn check(ledger: Ledger, out: cli.File?) {
  fitted = fit(ledger)
  checked = holdout.check(fitted, ledger)
  write(
    out,
    add => add("{report.fitted(fitted, ledger.dates.cutoff)}\n{report.held_back(checked)}"),
  )
}

fn score(ledger: Ledger, options: Score, out: cli.File?) {
  fitted = fit(ledger)
  runs = by_name.Runs.of(ledger, forecast.batch_size)
  write(
    out,
    add => scores.write(
      ledger,
      fitted,
      options.horizon,
      runs.count,
      run => runs.customers(run, ledger),
      add,
    ),
  )
}

fn remind(ledger: Ledger, options: Remind, out: cli.File?) {
  contacted = read_file(options.contacts, contacts.parse)
  today = ledger.dates.today
  policy = Policy { today, budget: options.budget, cost: options.cost, rest_days: options.rest }
  var customers = List<Customer>()
  for number, shard in ledger.shards {
    shard.each(place => customers.push(Customer { shard: u8(number), place }))
  }

  names = customers.map(customer => ledger.name(customer).utf8_lossy())
  known = customers.map(customer => ledger.history(customer))
  fitted = fit(ledger)
  forecasts = forecast.ahead(fitted, known, today, options.horizon)
  candidates = drift.candidates(names, known, forecasts, options.active_below, policy)
  list = reminders.choose(candidates, contacted, policy).map(chosen => customers[chosen.position])

  warn(warnings.about_contacts(contacted, ledger))
  io.print_error(report.campaign(known.size, candidates.size, list.size, policy))
  pages = list.chunks(forecast.batch_size).list()
  write(
    out,
    add => scores.write(ledger, fitted, options.horizon, pages.size, page => copy pages[page], add),
  )
}

fn run(options: Options) {
  dates = Dates { cutoff: options.cutoff.day_number(), today: options.as_of.day_number() }
  :check(file) | :score(file, _) | :remind(file, _) = options.command
  if options.out is some(out) {
    refuse_to_replace(file, out)
    if options.command is :remind(_, given) { refuse_to_replace(given.contacts, out) }
  }

  ledger = read_ledger(file, dates)
  warn(warnings.about_dates(ledger))
  match options.command {
    :check(_) => check(ledger, options.out)
    :score(_, given) => score(ledger, given, options.out)
    :remind(_, given) => remind(ledger, given, options.out)
  }
}

fn report_error(exit_code: u8, message: Str) -> u8 {
  io.report(exit_code, "drift: {system.unquoted_line(message)}")
}

fn main() -> u8 {
  options = cli.read<Options>("drift") catch e { return cli.report(e) }
  run(options) catch failure {
    return match failure {
      :bad_data(message) => report_error(1, message)
      :bad_files(message) => report_error(2, message)
      :write_failed(message) => report_error(3, message)
    }
  }

  0
}
