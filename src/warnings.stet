// Signs that the files and the dates don't belong together. None of them is sure to be a mistake,
// but each could send reminders to the wrong people.
import time { Date }
import ./contacts { Contacts }
import ./ledger { Ledger }

// An export that's out of date makes everyone look silent, and an early date hides who came back.
pub fn about_dates(ledger: Ledger) -> Text? {
  later = ledger.shards.sum(shard => shard.books.later_orders)
  newest = try ledger.shards.map(shard => shard.books.newest).max()
  if later > 0 {
    "left out {later.with_noun("order", "orders")} from after --as-of"
  } else if ledger.customers() > 0 and ledger.dates.today - newest > 7 {
    "the newest order is from {Date.from_day_number(newest)}, over a week before --as-of"
  } else {
    none
  }
}

// An opt-out can't work if a spreadsheet has turned customer 007 into 7.
pub fn about_contacts(contacts: Contacts, ledger: Ledger) -> Text? {
  strangers = contacts.strangers(ledger)
  if strangers == 0 { return none }
  "the contact file has {strangers.with_noun("customer", "customers")} with no orders"
}
