// The contact file: who has opted out, and when each customer was contacted.
import time { DayNumber }
import ./input

// A customer may have any number of these.
pub data Contact { customer: Text, opted_out: Bool, day: DayNumber? }

pub fn parse(text: Str) -> List<Contact> {
  var contacts = List<Contact>()
  input.each_row(text, ["customer", "opted_out", "last_contacted"], (customer, opted_out, date) => {
    contacts.push(Contact {
      customer: input.customer(customer),
      opted_out: input.yes_or_no(opted_out),
      day: if date.is_empty() { none } else { input.date(date).day_number() },
    })
  })

  contacts
}
