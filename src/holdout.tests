import sim
import ./plain { Order }
import ./samples { is_close, ledger_of, simulated_orders, true_rhythm }

test "only known customers' orders in the held-back days are counted" {
  // Day 0 is 1970-01-01. Customers 0 and 4 are new, and customer 3 doesn't come back.
  orders = [
    (1, 0),
    (1, 20),
    (2, 20),
    (3, 10),
    (1, 21),
    (1, 21),
    (2, 30),
    (1, 31),
    (1, 60),
    (1, 61),
    (0, 25),
    (0, 26),
    (4, 40),
    (5, 61),
  ].map(((customer, day)) => Order { customer: "{customer}", day, amount: 1 })
  model = Model { rhythm: true_rhythm, mean_purchase: 1.0, customers: 3, log_likelihood: 0.0 }
  found = check(model, ledger_of(orders, 20, 60))

  expect found.months.map(m => "{m.first} {m.last} {m.totals.purchases} {m.totals.cents}")
    == ["1970-01-22 1970-01-31 2 300", "1970-02-01 1970-02-28 1 100", "1970-03-01 1970-03-02 1 100"]
  expect (found.totals.purchases, found.totals.cents, found.newcomers) == (4, 500, 2)
  expect found.bands.map(band => (band.customers, band.returned))
    == [(0, 0), (0, 0), (0, 0), (1, 0), (2, 2)]

  // At the same pace they'd buy 2, 0 and 0 times, and they bought 3, 1 and 0 times.
  expect is_close(found.same_pace_error, F64(2.0 / 3.0).sqrt(), 1e-12)
}

test "the forecast for a simulated shop is close, and beats keeping the same pace" {
  ledger = ledger_of(simulated_orders(2, 4000, 545), 364, 545)
  found = check(model.fit(ledger), ledger)

  Totals { forecast_purchases, purchases, forecast_spending, cents } = found.totals
  expect is_close(forecast_purchases, F64(purchases), 0.08)
  expect is_close(forecast_spending, F64(cents) / 100.0, 0.08)
  expect found.model_error < 0.7 * found.same_pace_error
  expect found.bands.map(band => F64(band.returned) / F64(band.customers)).is_sorted()

  expect found.months.size == 6
  expect found.months.sum(month => month.totals.purchases) == purchases
  monthly = math.sum_of(found.months, month => month.totals.forecast_spending)
  expect is_close(monthly, forecast_spending, 1e-12)
}

// The forecast of each known customer, and what they bought, in the days from the cutoff to `end`.
fn plain_totals(model: Model, orders: [Order], cutoff: Int, end: Int) -> List<(F64, Totals)> {
  later = plain.histories(orders.filter(order => order.day > cutoff), end)
  plain.histories(orders, cutoff).map((customer, history) => {
    expected = plain.forecast(model, history, cutoff, end - cutoff)
    (
      expected.active,
      Totals {
        forecast_purchases: expected.purchases,
        purchases: later.get(customer)?.purchases else 0,
        forecast_spending: expected.spending,
        cents: later.get(customer)?.cents else 0,
      },
    )
  })
}

fn expect_sum(found: [Totals], customers: [(F64, Totals)]) {
  expected = customers.map(customer => customer.1)
  expect found.sum(part => part.purchases) == expected.sum(part => part.purchases)
  expect found.sum(part => part.cents) == expected.sum(part => part.cents)
  expect is_close(
    math.sum_of(found, part => part.forecast_purchases),
    math.sum_of(expected, part => part.forecast_purchases),
    1e-13,
  )
  expect is_close(
    math.sum_of(found, part => part.forecast_spending),
    math.sum_of(expected, part => part.forecast_spending),
    1e-13,
  )
}

test "the months and the bands are the sums of each customer's plain forecast" (seed: u8) {
  (cutoff, end) = (100 + Sim.below(100), 200 + Sim.below(60))
  orders = simulated_orders(seed, 150, 270)
  model = Model { rhythm: true_rhythm, mean_purchase: 30.0, customers: 0, log_likelihood: 0.0 }
  found = check(model, ledger_of(orders, cutoff, end))

  for i, month in found.months {
    so_far = found.months[..i + 1].map(earlier => earlier.totals)
    expect_sum(so_far, plain_totals(model, orders, cutoff, month.last.day_number()))
  }

  customers = plain_totals(model, orders, cutoff, end)
  expect_sum([found.totals], customers)
  for i, band in found.bands {
    own = customers.filter(((active, _)) => F64(i) <= 5.0 * active < F64(i + 1))
    expect_sum([band.totals], own)
    expect (band.customers, band.returned) == (own.size, own.count(one => one.1.purchases > 0))
  }

  squares =
    math.sum_of(customers, ((_, own)) => (own.forecast_purchases - F64(own.purchases)).powi(2))
  expect is_close(found.model_error, (squares / F64(customers.size)).sqrt(), 1e-13)
}
