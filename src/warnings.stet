// Signs that the files and the dates don't belong together. None of them is sure to be a mistake,
// but each could send reminders to the wrong people.
import time { Date, DayNumber }
import ./contacts { Contact }
import ./orders { Order }
import ./reminders { person }

// An export that's out of date makes everyone look silent, and an early date hides who came back.
pub fn about_dates(orders: [Order], today: DayNumber) -> Text? {
  newest = (try orders.max_by(order => order.day)).day
  if newest > today {
    later = orders.count(order => order.day > today)
    "left out {later.with_noun("order", "orders")} from after --as-of"
  } else if today - newest > 7 {
    "the newest order is from {Date.from_day_number(newest)}, over a week before --as-of"
  } else {
    none
  }
}

// An opt-out can't work if a spreadsheet has turned customer 007 into 7.
pub fn about_contacts(contacts: [Contact], names: [Text]) -> Text? {
  var unmatched = Set.of(contacts.map(contact => person(contact.customer)))
  for name in names { unmatched.swap_remove(person(name)) }
  if unmatched.is_empty() { return none }
  "the contact file has {unmatched.size.with_noun("customer", "customers")} with no orders"
}
