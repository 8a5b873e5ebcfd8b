import ./input { Money }

type Customer = Int where 0 <= it < 3
type Day = Int where -3 <= it <= 3

test "agrees with a count of each customer's days" (rows: [(Customer, Day, Money)], end: Day) {
  orders = rows.map(((customer, day, amount)) => Order { customer, day, amount })
  var expected = List<History>()
  for customer in 0..3 {
    own = orders.filter(order => order.customer == customer and order.day <= end)
    days = own.map(order => order.day)
    first = days.min() else continue
    latest = days.max() else continue
    cents = own.sum(order => i128(order.amount.units))
    expected.push(History { customer, purchases: Set.of(days).size, first, latest, cents })
  }

  expect through(orders, end) == expected
}

test "the ends of the calendar don't mix up two customers" {
  (first, latest) = (-719_528, 2_932_896)
  orders = [(0, latest), (1, first), (0, first), (1, latest)].map(((customer, day)) => Order {
    customer,
    day,
    amount: 1,
  })

  expect through(orders, latest)
    == [0, 1].map(customer => History { customer, purchases: 2, first, latest, cents: 200 })
}
