import ./plain { Order }
import ./samples { ledger_of }

fn shop_of(customers: [Str]) -> Ledger {
  ledger_of(customers.map(customer => Order { customer, day: 5, amount: 1 }), 0, 0)
}

test "orders that end too early or too late" {
  orders = [3, 10, 0].map(day => Order { customer: "ann", day, amount: 1 })
  expect about_dates(ledger_of(orders, 0, 2)) == "left out 2 orders from after --as-of"
  expect about_dates(ledger_of(orders, 0, 10)) is none
    and about_dates(ledger_of(orders, 0, 17)) is none
  expect about_dates(ledger_of(orders, 0, 18))
    == "the newest order is from 1970-01-11, over a week before --as-of"
}

test "contacts that match nobody" {
  contacts = ["ANN", "7", "7"].map(customer => Contact { customer, opted_out: true, day: none })
  expect about_contacts(contacts, shop_of(["ann", "007"]))
    == "the contact file has 1 customer with no orders"
  expect about_contacts(contacts, shop_of(["ann", "7", "bo"])) is none
}
