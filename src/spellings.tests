import ./plain { Order }
import ./samples { ledger_of }

// Each order is a name and a day. The cutoff is day 5, and today is day 10.
fn superseded_names(orders: [(Text, DayNumber)]) -> List<Text> {
  ledger = ledger_of(orders.map(((customer, day)) => Order { customer, day, amount: 0 }), 5, 10)
  superseded(ledger).map(customer => ledger.name(customer).utf8_lossy()).sorted()
}

test "just the spellings that bought before the person's last day are superseded" {
  expect superseded_names([]).is_empty()
  expect superseded_names([("Ann", 1), ("ann", 2), ("bo", 0)]) == ["Ann"]
  expect superseded_names([("Ann", 9), ("ann", 2), ("Ann", 1)]) == ["ann"]
  expect superseded_names([("ANN", 1), ("Ann", 7), ("ann", 7)]) == ["ANN"]
  expect superseded_names([("Ann Lee", 1), ("ann\u{a0}lee", 2), ("AnnLee", 3)]) == ["Ann Lee"]
  expect superseded_names([("\u{200b}", 1), ("\u{2060}", 2)]) == ["\u{200b}"]
}

test "an order counts through today, and not after" {
  expect superseded_names([("Ann", 9), ("ann", 10)]) == ["Ann"]
  expect superseded_names([("Ann", 9), ("ann", 1), ("ann", 11), ("ANN", 2_000_000)]) == ["ann"]
}
