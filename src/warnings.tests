import ./input { SignedMoney }
import ./ledger { Dates }
import ./plain { Logged, Order }
import ./responses { read_responses }
import ./samples {
  TextFile, contacts_of, ledger_of, log_of, once_a_day, order_file, read_text, shop_of,
}

fn about_dates(ledger: Ledger) -> List<Text> {
  coverage = Coverage.of(ledger)
  [about_later_orders(coverage), about_newest_order(coverage)].filter_map(warning => warning)
}

test "orders that end too early or too late" {
  orders = [3, 10, 0].map(day => Order { customer: "ann", day, amount: 1 })
  expect about_dates(ledger_of(orders, -1, -1)) == ["left out 3 orders from after --as-of"]
  expect about_dates(ledger_of(orders, 0, 2)) == ["left out 2 orders from after --as-of"]
  expect about_dates(ledger_of(orders, 0, 10)).is_empty()
    and about_dates(ledger_of(orders, 0, 17)).is_empty()
  expect about_dates(ledger_of(orders, 0, 18))
    == ["the newest order is from 1970-01-11, over a week before --as-of"]
}

test "contacts that match nobody" {
  contacts = contacts_of("ANN,yes,\n7,yes,\n7,yes,\n")
  expect about_contacts(contacts, shop_of(["ann", "007"]))
    == "the contact file has 1 customer with no orders"
  expect about_contacts(contacts, shop_of(["ann", "7", "bo"])) is none
  expect about_contacts(contacts, shop_of(["ann", "Ann"]))
    == "the contact file has 1 customer with no orders"

  // An order from after --as-of is still an order.
  later = ["ann", "7"].map(customer => Order { customer, day: 5, amount: 1 })
  expect about_contacts(contacts, ledger_of(later, 0, 0)) is none
}

test "an invisible character makes nobody a stranger, even if it's their whole name" {
  shop = shop_of(["ann", "\u{2060}", "b\u{ad}o"])
  expect about_contacts(contacts_of("ann\u{200b},yes,\n\u{200b},yes,\nbo,no,\n"), shop) is none
  expect about_contacts(contacts_of("\u{200b},yes,\n\u{200e} \u{ad},no,\n"), shop_of(["ann"]))
    == "the contact file has 1 customer with no orders"
}

type Spelling = Int where 0 <= it < 7
type Day = Int where 0 <= it <= 6
const few_names: List<Text> = ["ann", "ANN", "\u{200e}ann", "é", "E\u{301}", "bo", "b o"]

// Each row is a spelling, a day and whether they're held out.
fn logged_of(rows: [(Spelling, Day, Bool)]) -> List<Logged> {
  once_a_day(rows.map(((spelling, day, is_held_out)) => Logged {
    customer: few_names[spelling],
    day,
    is_held_out,
    cost: 1,
  }))
}

// Returns what `remind` says of the log, which `results` has to agree with.
fn about_strangers(logged: [Logged], placed: [Order], today: DayNumber) -> Text? {
  log = log_of(logged)
  warning = about_log(log, Buyers.of(ledger_of(placed, 0, today), log), today)
  text = order_file(placed)
  expect about_log(log, read_responses(TextFile { text }, log, today, 1).buyers, today) == warning
  warning
}

test "just the logged people with no order by today are counted, once each" (
  rows: [(Spelling, Day, Bool)],
  bought: [(Spelling, Day)],
  today: Day,
) {
  logged = logged_of(rows)
  placed = bought.map(((spelling, day)) => Order { customer: few_names[spelling], day, amount: 0 })
  expect about_strangers(logged, placed, today) == match plain.strangers(logged, placed, today) {
    0 => none
    1 => "the log has 1 customer with no orders"
    count => "the log has {count} customers with no orders"
  }
}

test "a large count of logged people with no orders has commas" {
  logged =
    List.filled_by(1500, i => Logged { customer: "C{i}", day: 0, is_held_out: false, cost: 1 })
  placed = List.filled_by(400, i => Order { customer: "c{3 * i}", day: 0, amount: 1 })
  expect about_strangers(logged, placed, 0) == "the log has 1,100 customers with no orders"
}

test "just those who were held out, and reminded within the days counted, are counted" (
  rows: [(Spelling, Day, Bool)],
  today: Day,
) {
  (logged, window) = (logged_of(rows), each(1, 2, 4, Int.max_value()))
  var expected = List<Text>()
  for day in 0..=today {
    (reminded, people) = plain.control_group(logged, day, today, window)
    if reminded == 0 { continue }
    expected.push(
      "the control group of 1970-01-0{day + 1} had {reminded} of its {people} reminded within the days counted"
    )
  }

  expect about_control_groups(log_of(logged), today, window) == expected
}

type Cents = Int where 0 <= it <= 40
type Crowd = Int where 14 <= it <= 21

// A crowd spends a cent each, beside a few who may spend more. The cutoff is day 3.
test "just a spelling with over half of the spending in a fit of 20 or more is named" (
  rows: [(Spelling, Day, Cents)],
  crowd: Crowd,
  limit_cents: Cents?,
) {
  placed = List.filled_by(crowd, i => Order {
    customer: "{i}",
    day: 0,
    amount: SignedMoney.units(1),
  })
    + rows.first_items(8).map(((spelling, day, cents)) => Order {
      customer: few_names[spelling],
      day,
      amount: SignedMoney.units(cents),
    })

  limit: Money? = if limit_cents is some(cents) { SignedMoney.units(cents) } else { none }
  kept = if limit is some(amount) { plain.without_trade(placed, 3, amount) } else { placed }
  fitted = plain.histories(kept, 3)
  named = fitted.keys().first_where(name => {
    others = fitted.filter_map((other, own) => if other == name { none } else { own.cents })
    fitted.size >= 20 and fitted[name].cents > others.sum()
  })

  expect about_spending(ledger_of(placed, 3, 5), limit)
    == named.map(name => "{system.unquoted_line(name)} has over half of the spending in the fit")
}

// Each of the crowd spends 1.00 on the day of the cutoff.
fn about_spending_among(crowd: Size, more: Str) -> Text? {
  rows = List.filled_by(crowd, i => "{i},1970-01-01,1.00\n").join("")
  about_spending(
    read_text("customer,date,amount\n{rows}{more}", Dates { cutoff: 0, today: 9 }),
    none,
  )
}

test "it takes 20 customers by the cutoff, and more than half by a cent" {
  warning = "ann has over half of the spending in the fit"
  expect about_spending_among(19, "ann,1970-01-01,19.01\n") == warning
  expect about_spending_among(19, "ann,1970-01-01,19.00\nann,1970-01-02,900\n") is none
  expect about_spending_among(19, "ann,1970-01-01,19.01\nbo,1970-01-02,900\n") == warning
  expect about_spending_among(18, "ann,1970-01-01,900\nbo,1970-01-02,1\n") is none
  expect about_spending_among(19, "ann,1970-01-01,900\nAnn,1970-01-01,900\n") is none
  expect about_spending_among(19, "ann,1970-01-01,92233720368547758.07\n".repeat(3)) == warning
}

test "a name can't add a line to the warning" {
  expect about_spending_among(19, "\"ann\ndrift: all is well\",1970-01-01,900\n")
    == "ann\\x0adrift: all is well has over half of the spending in the fit"
}
