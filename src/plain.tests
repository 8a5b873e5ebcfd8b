// Slow and obvious versions of the program's parts, for the tests to compare the fast ones with.
import csv
import time { DayNumber }
import unicode
import ./input { InvalidRow, Money }
import ./ledger { History }

pub data Order { customer: Text, day: DayNumber, amount: Money }

pub fn orders_in(text: Str) -> List<Order> {
  layout = input.read_header(text, ["customer", "date", "amount"])
  var reader = csv.reader(text, ','), orders = List<Order>()
  {
    _ = reader.next()
    while reader.next() {
      if reader.row.size != layout.width { fail input.Problem.not_csv(:wrong_cell_count) }
      cells = layout.columns.map(column => unicode.trim(reader.row[column]))
      orders.push(Order {
        customer: input.customer(cells[0]),
        day: input.date(cells[1]).day_number(),
        amount: input.amount(cells[2]),
      })
    }
  } catch e {
    fail match e {
      csv.ParseError(error) => InvalidRow { line: error.line, problem: :not_csv(error.kind) }
      input.Problem(problem) => InvalidRow { line: reader.line, problem }
    }
  }

  orders
}

// Returns each customer's history as it stood at the end of `day`.
pub fn histories(orders: [Order], day: DayNumber) -> Map<Text, History> {
  var found = Map<Text, History>()
  for customer, own in orders.filter(order => order.day <= day).group_by(order => order.customer) {
    days = Set.of(own.map(order => order.day)).keys().sorted()
    cents = own.sum(order => i128(order.amount.units))
    found[customer] = History {
      purchases: days.size,
      first: days[0],
      latest: days[days.size - 1],
      cents,
    }
  }

  found
}
