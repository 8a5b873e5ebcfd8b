// Signs that the files and the dates don't belong together. None of them is sure to be a mistake,
// but each could send reminders to the wrong people.
import time { Date }
import ./contacts { Contacts }
import ./ledger { Ledger }

// An early --as-of hides who came back.
pub fn about_later_orders(ledger: Ledger) -> Text? {
  later = ledger.shards.sum(shard => shard.books.later_orders)
  if later == 0 { return none }
  "left out {later.with_noun("order", "orders")} from after --as-of"
}

// An export that's out of date makes everyone look silent. Orders that were left out don't count,
// since their dates may be mistakes.
pub fn about_newest_order(ledger: Ledger) -> Text? {
  newest = try ledger.shards.map(shard => shard.books.newest).max()
  if ledger.customers() == 0 or ledger.dates.today - newest <= 7 { return none }
  "the newest order is from {Date.from_day_number(newest)}, over a week before --as-of"
}

// An opt-out can't work if a spreadsheet has turned customer 007 into 7.
pub fn about_contacts(contacts: Contacts, ledger: Ledger) -> Text? {
  strangers = contacts.strangers(ledger)
  if strangers == 0 { return none }
  "the contact file has {strangers.with_noun("customer", "customers")} with no orders"
}
