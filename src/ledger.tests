import ./input { Money }
import ./plain
import ./samples { histories_in, ledger_of }

fn expect_plain_answers(orders: [plain.Order], cutoff: DayNumber, today: DayNumber) {
  ledger = ledger_of(orders, cutoff, today)
  (then, now) = (plain.histories(orders, cutoff), plain.histories(orders, today))
  expect histories_in(ledger) == now
  expect ledger.customers() == now.size
  expect ledger.shards.sum(shard => shard.books.newcomers) == now.size - then.size
  expect ledger.shards.sum(shard => shard.books.later_orders)
    == orders.count(order => order.day > today)

  returns = orders.filter(order => order.day > cutoff and then.has(order.customer))
  later = plain.histories(returns, today)
  var expected = Map<(History, Sales), Int>(), found = Map<(History, Sales), Int>()
  for customer, history in then { expected.increment((history, sales_of(later.get(customer)))) }
  for shard in ledger.shards {
    for (history, sales, place) in shard.at_cutoff() {
      found.increment((history, sales))
      expect then[shard.names.name(place).utf8_lossy()] == history
    }
  }

  expect found == expected

  var by_day = Map<Int, Sales>(), expected_by_day = Map<Int, Sales>()
  for shard in ledger.shards {
    for day, sales in shard.books.held_back { by_day.get_or_insert(day, Sales {}).add(sales) }
  }

  for day, own in returns.group_by(order => order.day) {
    for _, history in plain.histories(own, today) {
      expected_by_day.get_or_insert(day, Sales {}).add(sales_of(history))
    }
  }

  expect by_day == expected_by_day
}

fn sales_of(history: History?) -> Sales {
  if history is some(own) { Sales { purchases: own.purchases, cents: own.cents } } else { Sales {} }
}

type Number = Int where 0 <= it < 3
type Day = Int where -3 <= it <= 3

test "agrees with a count of each customer's days, whether or not they come in order" (
  rows: [(Number, Day, Money)],
  one: Day,
  other: Day,
) {
  orders = rows.map(((number, day, amount)) => plain.Order { customer: "{number}", day, amount })
  (cutoff, today) = (min(one, other), max(one, other))
  expect_plain_answers(orders, cutoff, today)
  expect_plain_answers(orders.sorted_by(order => order.day), cutoff, today)
  expect_plain_answers(orders.sorted_by(order => (order.customer[..], order.day)), cutoff, today)
}

test "the ends of the calendar don't mix up two customers" {
  (first, latest) = (-719_528, 2_932_896)
  orders = [("a", latest), ("b", first), ("a", first), ("b", latest)].map(
    ((customer, day)) => plain.Order { customer, day, amount: 1 }
  )

  history = History { purchases: 2, first, latest, cents: 200 }
  expect histories_in(ledger_of(orders, first, latest))
    == Map.of_pairs([("a", history), ("b", history)])
  expect_plain_answers(orders, first, latest)
  expect_plain_answers(orders, first, first)
}

test "no cent is lost from a total that's too large to pack" {
  orders = [cents_limit - 1, 1, 0, Int.max_value(), 5, Int.max_value()].map(cents => plain.Order {
    customer: "a",
    day: cents % 3,
    amount: input.SignedMoney.units(cents),
  })

  expect_plain_answers(orders, 0, 2)
  expect_plain_answers(orders.sorted_by(order => order.day), 1, 2)
}
