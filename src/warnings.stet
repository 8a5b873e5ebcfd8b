// Words the warnings, from what other modules have counted. Each tells of something that was left
// out or may be a mistake, and none changes a figure, a list or the exit code.
import system
import time { Date, DayNumber }
import ./buyers { Buyers }
import ./campaign_log { Log }
import ./contacts { Contacts }
import ./control_groups
import ./coverage { Coverage }
import ./input { Money }
import ./ledger { Ledger }
import ./responses { Window }
import ./top_spender

// An early --as-of hides who came back.
pub fn about_later_orders(coverage: Coverage) -> Text? {
  if coverage.later_orders == 0 { return none }
  "left out {coverage.later_orders.with_noun("order", "orders")} from after --as-of"
}

// An export that's out of date makes everyone look silent. Orders that were left out don't count,
// since their dates may be mistakes.
pub fn about_newest_order(coverage: Coverage) -> Text? {
  newest = try coverage.newest
  if coverage.today - newest <= 7 { return none }
  "the newest order is from {Date.from_day_number(newest)}, over a week before --as-of"
}

// An opt-out can't work if a spreadsheet has turned customer 007 into 7.
pub fn about_contacts(contacts: Contacts, ledger: Ledger) -> Text? {
  strangers = contacts.strangers(ledger)
  if strangers == 0 { return none }
  "the contact file has {strangers.with_noun("customer", "customers")} with no orders"
}

// If an export renames people, they seem never to come back, and get no rest between reminders.
pub fn about_log(log: Log, buyers: Buyers, today: DayNumber) -> Text? {
  strangers = buyers.strangers(log, today)
  if strangers == 0 { return none }
  "the log has {strangers.with_noun("customer", "customers")} with no orders"
}

// A control group that was reminded hides what reminders do.
pub fn about_control_groups(log: Log, today: DayNumber, window: Window) -> List<Text> {
  control_groups.with_reminders(log, today, window).map(group => {
    "the control group of {Date.from_day_number(group.day)} had {group.reminded.with_commas()} "
      + "of its {group.people.with_commas()} reminded within the days counted"
  })
}

// They were left out on request, but the count shows if the limit is too low.
pub fn about_trade_accounts(count: Size) -> Text? {
  if count == 0 { return none }
  "left out {count.with_noun("trade account", "trade accounts")}"
}

// One wild amount, such as a barcode, raises the typical purchase that everyone's forecast uses.
pub fn about_spending(ledger: Ledger, trade_over: Money?) -> Text? {
  name = ledger.name(try top_spender.over_half(ledger, trade_over)).utf8_lossy()
  "{system.unquoted_line(name)} has over half of the spending in the fit"
}
