// Starts the command that was asked for, and turns a failure into an exit code. The claims here are
// about a whole run.
import cli
import file_changes
import io
import system
import ./commands
import ./drift
import ./files/output { refuse_to_replace, write }
import ./files/reading { read_shop }
import ./files/recording { record }
import ./holdout
import ./input { Money }
import ./model
import ./options { Command, Options }
import ./orders
import ./scores { Sheet }

// Nothing that's in the log is ever changed or lost, and no other file is written but the result.
claim before file_changes.Snapshot.replace_if_unchanged(seen, _, bytes) {
  seen.bytes is some(saved) and bytes.starts_with(saved)
}

claim never uses files except [files.read, write, file_changes.Snapshot.replace_if_unchanged]
claim never uses file_changes.Snapshot.replace_if_unchanged except [record]
claim never uses record except [commands.remind]

fn run(options: Options) {
  // The orders are divided at the dates that were given.
  claim before orders.read_ledger(_, given_dates, _, _) {
    options.cutoff?.day_number() == given_dates.cutoff
      and given_dates.today == options.as_of.day_number()
  }

  claim before model.fit(fitted_to, _) { options.cutoff?.day_number() == fitted_to.dates.cutoff }

  // The fit gets the limit that was given, and orders from which nobody has been left out, since
  // whom to leave out would depend on later ones.
  claim before model.fit(fitted_to, limit) {
    limit == trade_limit(options.command)
      and any orders.read_ledger(_, _, _, left_out) returned whole {
        left_out.is_empty() and whole.orders() == fitted_to.orders()
      }
  }

  // Each command forecasts with the model that was fitted, and with no other.
  claim before holdout.check(used, _) {
    any model.fit(_, _) returned fitted { identical(used, fitted) }
  }

  claim before Sheet.new(_, used, _) {
    any model.fit(_, _) returned fitted { identical(used, fitted) }
  }

  claim before drift.plan(_, used, _, _, _, _) {
    any model.fit(_, _) returned fitted { identical(used, fitted) }
  }

  // The campaign has the day and the options that were given.
  claim before commands.remind(known, asked, _) {
    known.ledger.dates.today == options.as_of.day_number()
      and options.command is :remind(_, typed)
      and identical(asked, typed)
  }

  if options.out is some(out) {
    for source in options.command.inputs() { refuse_to_replace(source, out) }
  }

  match options.command {
    :check(file, given) => {
      shop = read_shop(file, options.dates(), given.trade_over, also_without_trade: true)
      commands.check(shop, given, options.out)
    }
    :score(file, given) => {
      commands.score(read_shop(file, options.dates(), given.trade_over), given, options.out)
    }
    :remind(file, given) => {
      commands.remind(read_shop(file, options.dates(), given.trade_over), given, options.out)
    }
    :results(file, given) => commands.results(file, given, options.as_of.day_number(), options.out)
  }
}

spec fn trade_limit(command: Command) -> Money? {
  match command {
    :check(_, given) => given.trade_over
    :score(_, given) => given.trade_over
    :remind(_, given) => given.trade_over
    :results(_, _) => none
  }
}

fn report_error(exit_code: u8, message: Str) -> u8 {
  io.report(exit_code, "drift: {system.unquoted_line(message)}")
}

fn main() -> u8 {
  options = cli.read<Options>("drift", reject_repeats: true) catch e { return cli.report(e) }
  run(options) catch failure {
    return match failure {
      :bad_data(message) => report_error(1, message)
      :unreadable(message) | :wrong_option(message) => report_error(2, message)
      :write_failed(message) => report_error(3, message)
    }
  }

  0
}
