import ./plain { Order }
import ./samples { ledger_of }

fn is_trade_with(purchases: Size, cents: i128, limit: Money?) -> Bool {
  is_trade(History { purchases, first: -719_528, latest: 2_932_896, cents }, limit)
}

test "an average of exactly the limit isn't more, but the smallest part of a cent is" {
  expect not is_trade_with(3, 60_000, 200) and is_trade_with(3, 60_001, 200)
  expect not is_trade_with(1, 0, 0) and is_trade_with(1000, 1, 0)
  expect not is_trade_with(1, 1_000_000, none)

  most = input.SignedMoney.units(Int.max_value())
  cents = i128(most.units) * 3_000_000
  expect not is_trade_with(3_000_000, cents, most) and is_trade_with(3_000_000, cents + 1, most)
}

type Spelling = Int where 0 <= it < 4
type Day = Int where 0 <= it <= 4
type Cents = Int where 0 <= it <= 6

test "the trade accounts are the plain ones, and each has spent over the limit on some day" (
  rows: [(Spelling, Day, Cents)],
  limit_cents: Cents,
) {
  orders = rows.map(((spelling, day, cents)) => Order {
    customer: ["ann", "Ann", "bo", "cy"][spelling],
    day,
    amount: input.SignedMoney.units(cents),
  })

  (ledger, limit) = (ledger_of(orders, 1, 3), input.SignedMoney.units(limit_cents))
  found = accounts_in(ledger, limit).map(customer => ledger.name(customer).utf8_lossy())
  kept = plain.histories(plain.without_trade(orders, 3, limit), 3)
  expect found.sorted()
    == plain.histories(orders, 3).keys().filter(name => not kept.has(name)).sorted()
  for name in found {
    own = orders.filter(order => order.customer == name and order.day <= 3)
    expect own
      .group_by(order => order.day)
      .any((_, day) => day.sum(order => order.amount.units) > limit_cents)
  }
}
