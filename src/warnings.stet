// Signs that the files and the dates don't belong together. None of them is sure to be a mistake,
// but each could send reminders to the wrong people.
import parallel
import system
import time { Date, DayNumber }
import ./buyers { Buyers }
import ./campaign_log { Log }
import ./contacts { Contacts }
import ./coverage { Coverage }
import ./input { Money }
import ./ledger { Ledger, Shard }
import ./model { InFit }
import ./names { Place, nowhere }
import ./responses { Window, days_counted }

// An early --as-of hides who came back.
pub fn about_later_orders(coverage: Coverage) -> Text? {
  if coverage.later_orders == 0 { return none }
  "left out {coverage.later_orders.with_noun("order", "orders")} from after --as-of"
}

// An export that's out of date makes everyone look silent. Orders that were left out don't count,
// since their dates may be mistakes.
pub fn about_newest_order(coverage: Coverage) -> Text? {
  newest = try coverage.newest
  if coverage.today - newest <= 7 { return none }
  "the newest order is from {Date.from_day_number(newest)}, over a week before --as-of"
}

// An opt-out can't work if a spreadsheet has turned customer 007 into 7.
pub fn about_contacts(contacts: Contacts, ledger: Ledger) -> Text? {
  strangers = contacts.strangers(ledger)
  if strangers == 0 { return none }
  "the contact file has {strangers.with_noun("customer", "customers")} with no orders"
}

// If an export renames people, they seem never to come back, and get no rest between reminders.
pub fn about_log(log: Log, buyers: Buyers, today: DayNumber) -> Text? {
  strangers = buyers.strangers(log, today)
  if strangers == 0 { return none }
  "the log has {strangers.with_noun("customer", "customers")} with no orders"
}

data ControlGroup { people: Size = 0, reminded: Size = 0 }

// A control group that was reminded hides what reminders do. A reminder on the last counted day is
// harmless, since only the orders after its date are put down to it.
pub fn about_control_groups(log: Log, today: DayNumber, window: Window) -> List<Text> {
  var groups = Map<DayNumber, ControlGroup>(), reminders = List<DayNumber>()
  for _, own in log.by_person {
    reminders.clear()
    for row in own {
      if row.group is :reminded { reminders.push(row.day) }
    }

    reminders.sort()
    for row in own {
      if row.group is :reminded { continue }
      edit group = groups.get_or_insert(row.day, ControlGroup {})
      group.people += 1
      if reminders.get(reminders.partition_point(day => day <= row.day)) is some(next)
          and next - row.day < days_counted(row.day, today, window) {
        group.reminded += 1
      }
    }
  }

  groups.keys().sorted().filter(day => groups[day].reminded > 0).map(day => {
    ControlGroup { people, reminded } = groups[day]
    "the control group of {Date.from_day_number(day)} had {reminded.with_commas()} of its "
      + "{people.with_commas()} reminded within the days counted"
  })
}

pub fn about_trade_accounts(count: Size) -> Text? {
  if count == 0 { return none }
  "left out {count.with_noun("trade account", "trade accounts")}"
}

// Among fewer customers than this, it's no surprise if one has most of the spending.
const fewest_to_compare = 20

// One wild amount, such as a barcode, raises the typical purchase that everyone's forecast uses.
pub fn about_spending(ledger: Ledger, trade_over: Money?) -> Text? {
  parts = parallel.map(ledger.shards, shard => spending_in(shard, trade_over))
  if parts.sum(part => part.customers) < fewest_to_compare { return none }
  top = try parts.find_max_by(part => part.most)
  if 2 * parts[top].most <= parts.sum(part => part.cents) { return none }

  name = ledger.shards[top].names.name(parts[top].spender).utf8_lossy()
  "{system.unquoted_line(name)} has over half of the spending in the fit"
}

// What one shard's customers in the fit had spent by the cutoff, and which of them spent the most.
data Spending { customers: Size = 0, cents: i128 = 0, most: i128 = 0, spender: Place = nowhere }

fn spending_in(shard: Shard, trade_over: Money?) -> Spending {
  var found = Spending {}
  for (history, place) in InFit.of(shard, trade_over) {
    found.customers += 1
    found.cents += history.cents
    if history.cents > found.most { (found.most, found.spender) = (history.cents, place) }
  }

  found
}
