// The order file: who bought, when, and for how much.
import time { DayNumber }
import ./input { Money }

// `customer` is a position in the ledger's `names`.
pub data Order { customer: Size, day: DayNumber, amount: Money }

pub data Ledger { names: List<Text>, orders: List<Order> }

pub fn parse(text: Str) -> Ledger {
  var names = Map<Text, ()>(), orders = List<Order>()
  input.each_row(text, ["customer", "date", "amount"], (customer, date, amount) => {
    orders.push(Order {
      customer: names.position_or_insert(input.customer(customer), ()),
      day: input.date(date).day_number(),
      amount: input.amount(amount),
    })
  })

  Ledger { names: names.keys(), orders }
}
