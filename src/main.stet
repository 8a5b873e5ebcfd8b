// The command line, and all reading and writing of files.
import cli
import file_changes
import io
import system
import time { DayNumber }
import ./accounts { through }
import ./buyers { Buyers }
import ./by_name
import ./campaign_log
import ./drift
import ./failure { Failure }
import ./files/output { ClosedPipe, refuse_to_replace, warn, write, write_pages }
import ./files/reading { Shop, read_contacts, read_log, read_responses, read_shop }
import ./files/recording { record, refuse_to_backdate, refuse_to_postdate }
import ./forecast
import ./holdout
import ./input { Money }
import ./ledger { Customer, Ledger }
import ./model
import ./options { Check, Command, Options, Remind, Results, Score }
import ./orders
import ./reminders { Policy }
import ./report
import ./results
import ./scores { Sheet }
import ./spellings
import ./trade
import ./warnings

// Nothing that's in the log is ever changed or lost, and no other file is written but the result.
claim before file_changes.Snapshot.replace_if_unchanged(seen, _, bytes) {
  seen.bytes is some(saved) and bytes.starts_with(saved)
}

claim never uses files except [files.read, write, file_changes.Snapshot.replace_if_unchanged]
claim never uses file_changes.Snapshot.replace_if_unchanged except [record]
claim never uses record except [remind]

fn fit(shop: Shop, trade_over: Money?) -> model.Model {
  warn(warnings.about_trade_accounts(shop.trade_accounts))
  fitted = model.fit(shop.ledger, trade_over) catch e { fail Failure.bad_data(e.message) }
  warn(warnings.about_spending(shop.ledger, trade_over))
  fitted
}

fn check(shop: Shop, options: Check, out: cli.File?) {
  fitted = fit(shop, options.trade_over)
  checked = holdout.check(fitted, shop.without_trade else shop.ledger)
  cutoff = shop.ledger.dates.cutoff
  write(out, add => add("{report.fitted(fitted, cutoff)}\n{report.held_back(checked)}"))
}

fn score(take shop: Shop, options: Score, out: cli.File?) {
  fitted = fit(shop, options.trade_over)
  var ledger = take shop.ledger
  ledger.drop_snapshots()
  sheet = Sheet.new(ledger, fitted, options.horizon)
  runs = by_name.Runs.of(ledger, forecast.batch_size)
  write_pages(out, :ends_quietly, runs.count, run => {
    sheet.page(trade.others(runs.customers(run, ledger), ledger, options.trade_over))
  })
}

fn remind(take shop: Shop, options: Remind, out: cli.File?) {
  // The one list that's written is the plan for this contact file, this log and these options.
  // - Turning it into rows of text is only tested.
  claim before write_list(_, _, list, _) {
    any drift.plan(planned_for, _, contacted, policy, _, log) returned campaign {
      drift.listed_of(campaign.members) == list
        and planned_for.orders() == (old shop).ledger.orders()
        and identical(policy, Policy {
          today: (old shop).ledger.dates.today,
          active_below: options.active_below,
          horizon: options.horizon,
          trade_over: options.trade_over,
          budget: options.budget,
          cost: options.cost,
          rest_days: options.rest,
          tries: options.tries else 2,
          hold_out: options.hold_out,
        })
        and any read_contacts(source) returned found {
          source == options.contacts and identical(found, contacted)
        }
        and if options.log is some(file) {
          any read_log(source) returned found { source == file and identical(found, log) }
        } else {
          log.rows.is_empty()
        }
    }
  }

  // With --record, those who are listed and held out are in the log before any of the list is out.
  // They're added to the very log that the plan went by. Turning them into rows is only tested.
  claim before write_list(_, _, _, _) { not options.record or record returned _ }
  claim before record(file, earlier, members, known, paid) {
    options.record
      and options.log == file
      and paid == options.cost
      and (every row in earlier.rows { row.day < known.dates.today })
      and any drift.plan(planned_for, _, _, _, _, log) returned campaign {
        campaign.members == members and identical(log, earlier) and identical(planned_for, known)
      }
  }

  // No campaign is recorded more than 31 days after the newest order through its date.
  // - That it isn't recorded if there's no such order is only tested.
  claim before record(_, _, _, known, _) {
    so_far = through((old shop).ledger.orders(), known.dates.today)
    so_far.is_empty() or any order in so_far { known.dates.today - order.day <= 31 }
  }

  claim drift.plan.calls.size <= 1 and record.calls.size <= 1
  claim write_list.calls.size <= 1
  claim if succeeds { write_list returned _ }
  claim never uses write except [write_list]
  claim never uses write_pages except [write_list]

  log = if options.log is some(file) { read_log(file) } else { campaign_log.Log.new() }
  today = shop.ledger.dates.today
  warn(warnings.about_log(log, Buyers.of(shop.ledger, log), today))
  if options.record {
    refuse_to_backdate(log, today)
    refuse_to_postdate(shop.ledger)
  }

  // The fit comes first so that its memory is free again, but a bad file is the thing to report.
  fitted = fit(shop, options.trade_over) catch failure {
    _ = read_contacts(options.contacts)
    fail failure
  }

  // The search for other spellings also frees its memory before the contact file needs any.
  var ledger = take shop.ledger
  ledger.drop_snapshots()
  superseded = spellings.superseded(ledger)
  contacted = read_contacts(options.contacts)
  warn(warnings.about_contacts(contacted, ledger))

  policy = options.policy(today)
  campaign = drift.plan(ledger, fitted, contacted, policy, superseded, log)
  if options.record {
    file = options.log else panic("--record needs --log")
    record(file, log, campaign.members, ledger, policy.cost)
  }

  io.print_error(report.summary(ledger.customers() - shop.trade_accounts, campaign, policy))
  write_list(out, Sheet.new(ledger, fitted, policy.horizon), campaign.list(), options.record)
}

// Once a campaign is recorded, the user has to be told if its list is lost, even to a closed pipe.
fn write_list(out: cli.File?, sheet: Sheet, list: [Customer], is_recorded: Bool) {
  (closed_pipe, note) = if is_recorded {
    (ClosedPipe.is_a_failure, "the campaign is recorded, but its list couldn't be written: ")
  } else {
    (ClosedPipe.ends_quietly, "")
  }

  pages = list.chunks(forecast.batch_size).list()
  write_pages(
    out,
    closed_pipe,
    pages.size,
    number => sheet.page(pages[number]),
  ) catch Failure.write_failed(reason) {
    fail Failure.write_failed(note + reason)
  }
}

fn write_results(file: cli.File, options: Results, today: DayNumber, out: cli.File?) {
  log = read_log(options.log)
  found = read_responses(file, log, today, options.days)
  warn(warnings.about_log(log, found.buyers, today))
  for warning in warnings.about_control_groups(log, today, options.days) { warn(warning) }
  write(out, add => add(results.as_csv(log, found, options.days)))
}

fn run(options: Options) {
  // The orders are divided at the dates that were given.
  claim before orders.read_ledger(_, given_dates, _, _) {
    options.cutoff?.day_number() == given_dates.cutoff
      and given_dates.today == options.as_of.day_number()
  }

  claim before model.fit(fitted_to, _) { options.cutoff?.day_number() == fitted_to.dates.cutoff }

  // The fit gets the limit that was given, and orders from which nobody has been left out, since
  // whom to leave out would depend on later ones.
  claim before model.fit(fitted_to, limit) {
    limit == trade_limit(options.command)
      and any orders.read_ledger(_, _, _, left_out) returned whole {
        left_out.is_empty() and whole.orders() == fitted_to.orders()
      }
  }

  // Each command forecasts with the model that was fitted, and with no other.
  claim before holdout.check(used, _) {
    any model.fit(_, _) returned fitted { identical(used, fitted) }
  }

  claim before Sheet.new(_, used, _) {
    any model.fit(_, _) returned fitted { identical(used, fitted) }
  }

  claim before drift.plan(_, used, _, _, _, _) {
    any model.fit(_, _) returned fitted { identical(used, fitted) }
  }

  // The campaign has the day and the options that were given.
  claim before remind(known, asked, _) {
    known.ledger.dates.today == options.as_of.day_number()
      and options.command is :remind(_, typed)
      and identical(asked, typed)
  }

  if options.out is some(out) {
    for source in options.command.inputs() { refuse_to_replace(source, out) }
  }

  match options.command {
    :check(file, given) => {
      shop = read_shop(file, options.dates(), given.trade_over, also_without_trade: true)
      check(shop, given, options.out)
    }
    :score(file, given) => {
      score(read_shop(file, options.dates(), given.trade_over), given, options.out)
    }
    :remind(file, given) => {
      remind(read_shop(file, options.dates(), given.trade_over), given, options.out)
    }
    :results(file, given) => write_results(file, given, options.as_of.day_number(), options.out)
  }
}

spec fn trade_limit(command: Command) -> Money? {
  match command {
    :check(_, given) => given.trade_over
    :score(_, given) => given.trade_over
    :remind(_, given) => given.trade_over
    :results(_, _) => none
  }
}

fn report_error(exit_code: u8, message: Str) -> u8 {
  io.report(exit_code, "drift: {system.unquoted_line(message)}")
}

fn main() -> u8 {
  options = cli.read<Options>("drift", reject_repeats: true) catch e { return cli.report(e) }
  run(options) catch failure {
    return match failure {
      :bad_data(message) => report_error(1, message)
      :unreadable(message) | :wrong_option(message) => report_error(2, message)
      :write_failed(message) => report_error(3, message)
    }
  }

  0
}
