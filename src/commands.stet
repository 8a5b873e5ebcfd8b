// What each of the four commands does, step by step.
import cli
import io
import time { DayNumber }
import ./accounts { through }
import ./buyers { Buyers }
import ./by_name
import ./campaign_log { Log }
import ./campaign_results
import ./drift
import ./failure { Failure }
import ./files/output { ClosedPipe, warn, write, write_pages }
import ./files/reading { Shop, read_contacts, read_log, read_responses }
import ./files/recording { record, refuse_to_backdate, refuse_to_postdate }
import ./forecast
import ./holdout
import ./input { Money }
import ./ledger { Customer }
import ./model { Model }
import ./options { Check, Remind, Results, Score }
import ./reminders { Policy }
import ./report
import ./scores { Sheet }
import ./spellings
import ./trade
import ./warnings

pub fn check(shop: Shop, options: Check, out: cli.File?) {
  fitted = fit(shop, options.trade_over)
  checked = holdout.check(fitted, shop.without_trade else shop.ledger)
  cutoff = shop.ledger.dates.cutoff
  write(out, add => add("{report.fitted(fitted, cutoff)}\n{report.held_back(checked)}"))
}

pub fn score(take shop: Shop, options: Score, out: cli.File?) {
  fitted = fit(shop, options.trade_over)
  var ledger = take shop.ledger
  ledger.drop_snapshots()
  sheet = Sheet.new(ledger, fitted, options.horizon)
  runs = by_name.Runs.of(ledger, forecast.batch_size)
  write_pages(out, :ends_quietly, runs.count, run => {
    sheet.page(trade.others(runs.customers(run, ledger), ledger, options.trade_over))
  })
}

pub fn remind(take shop: Shop, options: Remind, out: cli.File?) {
  // The one list that's written is the plan for this contact file, this log and these options.
  // - Turning it into rows of text is only tested.
  claim before write_list(_, _, list, _) {
    any drift.plan(planned_for, _, contacted, policy, _, log) returned campaign {
      drift.listed_of(campaign.members) == list
        and planned_for.orders() == (old shop).ledger.orders()
        and identical(policy, Policy {
          today: (old shop).ledger.dates.today,
          active_below: options.active_below,
          horizon: options.horizon,
          trade_over: options.trade_over,
          budget: options.budget,
          cost: options.cost,
          rest_days: options.rest,
          tries: options.tries else 2,
          hold_out: options.hold_out,
        })
        and any read_contacts(source) returned found {
          source == options.contacts and identical(found, contacted)
        }
        and if options.log is some(file) {
          any read_log(source) returned found { source == file and identical(found, log) }
        } else {
          log.rows.is_empty()
        }
    }
  }

  // With --record, those who are listed and held out are in the log before any of the list is out.
  // They're added to the very log that the plan went by. Turning them into rows is only tested.
  claim before write_list(_, _, _, _) { not options.record or record returned _ }
  claim before record(file, earlier, members, known, paid) {
    options.record
      and options.log == file
      and paid == options.cost
      and (every row in earlier.rows { row.day < known.dates.today })
      and any drift.plan(planned_for, _, _, _, _, log) returned campaign {
        campaign.members == members and identical(log, earlier) and identical(planned_for, known)
      }
  }

  // No campaign is recorded more than 31 days after the newest order through its date.
  // - That it isn't recorded if there's no such order is only tested.
  claim before record(_, _, _, known, _) {
    so_far = through((old shop).ledger.orders(), known.dates.today)
    so_far.is_empty() or any order in so_far { known.dates.today - order.day <= 31 }
  }

  claim drift.plan.calls.size <= 1 and record.calls.size <= 1
  claim write_list.calls.size <= 1
  claim if succeeds { write_list returned _ }
  claim never uses write except [write_list]
  claim never uses write_pages except [write_list]

  log = if options.log is some(file) { read_log(file) } else { Log.new() }
  today = shop.ledger.dates.today
  warn(warnings.about_log(log, Buyers.of(shop.ledger, log), today))
  if options.record {
    refuse_to_backdate(log, today)
    refuse_to_postdate(shop.ledger)
  }

  // The fit comes first so that its memory is free again, but a bad file is the thing to report.
  fitted = fit(shop, options.trade_over) catch failure {
    _ = read_contacts(options.contacts)
    fail failure
  }

  // The search for other spellings also frees its memory before the contact file needs any.
  var ledger = take shop.ledger
  ledger.drop_snapshots()
  superseded = spellings.superseded(ledger)
  contacted = read_contacts(options.contacts)
  warn(warnings.about_contacts(contacted, ledger))

  policy = options.policy(today)
  campaign = drift.plan(ledger, fitted, contacted, policy, superseded, log)
  if options.record {
    file = options.log else panic("--record needs --log")
    record(file, log, campaign.members, ledger, policy.cost)
  }

  io.print_error(report.summary(ledger.customers() - shop.trade_accounts, campaign, policy))
  write_list(out, Sheet.new(ledger, fitted, policy.horizon), campaign.list(), options.record)
}

// Once a campaign is recorded, the user has to be told if its list is lost, even to a closed pipe.
fn write_list(out: cli.File?, sheet: Sheet, list: [Customer], is_recorded: Bool) {
  (closed_pipe, note) = if is_recorded {
    (ClosedPipe.is_a_failure, "the campaign is recorded, but its list couldn't be written: ")
  } else {
    (ClosedPipe.ends_quietly, "")
  }

  pages = list.chunks(forecast.batch_size).list()
  write_pages(
    out,
    closed_pipe,
    pages.size,
    number => sheet.page(pages[number]),
  ) catch Failure.write_failed(reason) {
    fail Failure.write_failed(note + reason)
  }
}

pub fn results(file: cli.File, options: Results, today: DayNumber, out: cli.File?) {
  log = read_log(options.log)
  found = read_responses(file, log, today, options.days)
  warn(warnings.about_log(log, found.buyers, today))
  for warning in warnings.about_control_groups(log, today, options.days) { warn(warning) }
  write(out, add => add(campaign_results.as_csv(log, found, options.days)))
}

// `check`, `score` and `remind` all fit the model this way, with the same two warnings.
fn fit(shop: Shop, trade_over: Money?) -> Model {
  warn(warnings.about_trade_accounts(shop.trade_accounts))
  fitted = model.fit(shop.ledger, trade_over) catch e { fail Failure.bad_data(e.message) }
  warn(warnings.about_spending(shop.ledger, trade_over))
  fitted
}
