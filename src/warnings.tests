import ./plain { Order }
import ./samples { contacts_of, ledger_of, shop_of }

fn about_dates(ledger: Ledger) -> List<Text> {
  coverage = Coverage.of(ledger)
  [about_later_orders(coverage), about_newest_order(coverage)].filter_map(warning => warning)
}

test "orders that end too early or too late" {
  orders = [3, 10, 0].map(day => Order { customer: "ann", day, amount: 1 })
  expect about_dates(ledger_of(orders, -1, -1)) == ["left out 3 orders from after --as-of"]
  expect about_dates(ledger_of(orders, 0, 2)) == ["left out 2 orders from after --as-of"]
  expect about_dates(ledger_of(orders, 0, 10)).is_empty()
    and about_dates(ledger_of(orders, 0, 17)).is_empty()
  expect about_dates(ledger_of(orders, 0, 18))
    == ["the newest order is from 1970-01-11, over a week before --as-of"]
}

test "contacts that match nobody" {
  contacts = contacts_of("ANN,yes,\n7,yes,\n7,yes,\n")
  expect about_contacts(contacts, shop_of(["ann", "007"]))
    == "the contact file has 1 customer with no orders"
  expect about_contacts(contacts, shop_of(["ann", "7", "bo"])) is none
  expect about_contacts(contacts, shop_of(["ann", "Ann"]))
    == "the contact file has 1 customer with no orders"

  // An order from after --as-of is still an order.
  later = ["ann", "7"].map(customer => Order { customer, day: 5, amount: 1 })
  expect about_contacts(contacts, ledger_of(later, 0, 0)) is none
}

test "an invisible character makes nobody a stranger, even if it's their whole name" {
  shop = shop_of(["ann", "\u{2060}", "b\u{ad}o"])
  expect about_contacts(contacts_of("ann\u{200b},yes,\n\u{200b},yes,\nbo,no,\n"), shop) is none
  expect about_contacts(contacts_of("\u{200b},yes,\n\u{200e} \u{ad},no,\n"), shop_of(["ann"]))
    == "the contact file has 1 customer with no orders"
}
