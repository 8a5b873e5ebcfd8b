// The contact file: who has opted out, and when each customer was contacted.
import time { DayNumber }
import ./input

// A customer may have any number of these.
pub data Contact { customer: Text, opted_out: Bool, day: DayNumber? }

const columns: [Str; 3] = ["customer", "opted_out", "last_contacted"]

pub fn parse(text: Str) -> List<Contact> {
  input.fold_pieces(text, columns, input.default_piece_bytes, List<Contact>(), add_contact).join([])
}

fn add_contact(edit contacts: List<Contact>, customer: Str, opted_out: Str, date: Str) {
  contacts.push(Contact {
    customer: input.customer(customer),
    opted_out: input.yes_or_no(opted_out),
    day: if date.is_empty() { none } else { input.date(date).day_number() },
  })
}
