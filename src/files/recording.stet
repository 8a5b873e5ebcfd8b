// `--record`: which dates are refused, and how a campaign is added to the log.
import cli
import file_changes
import time { Date, DayNumber }
import ../accounts { through }
import ../campaign_log { Log, Member }
import ../failure { Failure }
import ../input { Money }
import ../ledger { Customer, Ledger }

pub fn refuse_to_backdate(log: Log, today: DayNumber) {
  claim succeeds == every row in log.rows { row.day < today }

  if log.rows.map(row => row.day).max() is some(last) and last >= today {
    date = Date.from_day_number(last)
    fail Failure.wrong_option(
      "--record needs --as-of to be after the log's last campaign, on {date}"
    )
  }
}

const max_days_without_orders = 31

// A date that's typed too late makes everyone look silent, and would keep every true date out of
// the log. If there's no order at all, it's the fit that refuses.
pub fn refuse_to_postdate(ledger: Ledger) {
  spec today = ledger.dates.today
  spec so_far = through(ledger.orders(), today)
  claim fails == (so_far.size > 0 and every order in so_far { today - order.day > 31 })

  if ledger.newest() is some(newest) and ledger.dates.today - newest > max_days_without_orders {
    fail Failure.wrong_option(
      "--record needs --as-of to be at most {max_days_without_orders} days after the newest order, "
        + "on {Date.from_day_number(newest)}"
    )
  }
}

// A log that has changed since it was read is left alone, since the plan may no longer be right.
pub fn record(file: cli.File, log: Log, members: [Member<Customer>], ledger: Ledger, cost: Money) {
  claim if succeeds { file_changes.Snapshot.replace_if_unchanged returned _ }

  // What's saved is the log with a row for each member, in their order, and no other.
  claim before file_changes.Snapshot.replace_if_unchanged(_, _, bytes) {
    any Log.with_campaign(earlier, day, paid, added) returned made {
      made == bytes
        and earlier.text == log.text
        and day == ledger.dates.today
        and paid == cost
        and added.size == members.size
        and every i, member in members {
          added[i].group == member.group and added[i].who.bytes == ledger.name(member.who)
        }
    }
  }

  named = members.map(member => Member {
    who: ledger.name(member.who).utf8() else panic("the reader has checked that it's UTF-8"),
    group: member.group,
  })

  seen = file_changes.Snapshot { bytes: copy log.text.bytes }
  seen.replace_if_unchanged(
    file.path(),
    log.with_campaign(ledger.dates.today, cost, named),
  ) catch e {
    fail Failure.write_failed("the log couldn't be saved, so there's no list: {e}")
  }
}
