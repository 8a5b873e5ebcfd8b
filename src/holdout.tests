import ./plain { Order }
import ./samples { is_close, ledger_of, simulated_orders, true_rhythm }

test "only known customers' orders in the held-back days are counted" {
  // Day 0 is 1970-01-01. Customers 0 and 4 are new, and customer 3 doesn't come back.
  orders = [
    (1, 0),
    (1, 20),
    (2, 20),
    (3, 10),
    (1, 21),
    (1, 21),
    (2, 30),
    (1, 31),
    (1, 60),
    (1, 61),
    (0, 25),
    (0, 26),
    (4, 40),
    (5, 61),
  ].map(((customer, day)) => Order { customer: "{customer}", day, amount: 1 })
  model = Model { rhythm: true_rhythm, mean_purchase: 1.0, customers: 3, log_likelihood: 0.0 }
  found = check(model, ledger_of(orders, 20, 60))

  expect found.months.map(m => "{m.first} {m.last} {m.totals.purchases} {m.totals.cents}")
    == ["1970-01-22 1970-01-31 2 300", "1970-02-01 1970-02-28 1 100", "1970-03-01 1970-03-02 1 100"]
  expect (found.totals.purchases, found.totals.cents, found.newcomers) == (4, 500, 2)
  expect found.bands.map(band => (band.customers, band.returned))
    == [(0, 0), (0, 0), (0, 0), (1, 0), (2, 2)]

  // At the same pace they'd buy 2, 0 and 0 times, and they bought 3, 1 and 0 times.
  expect is_close(found.same_pace_error, F64(2.0 / 3.0).sqrt(), 1e-12)
}

test "the forecast for a simulated shop is close, and beats keeping the same pace" {
  ledger = ledger_of(simulated_orders(2, 4000, 545), 364, 545)
  found = check(model.fit(ledger), ledger)

  Totals { forecast_purchases, purchases, forecast_spending, cents } = found.totals
  expect is_close(forecast_purchases, F64(purchases), 0.08)
  expect is_close(forecast_spending, F64(cents) / 100.0, 0.08)
  expect found.model_error < 0.7 * found.same_pace_error
  expect found.bands.map(band => F64(band.returned) / F64(band.customers)).is_sorted()

  expect found.months.size == 6
  expect found.months.sum(month => month.totals.purchases) == purchases
  monthly = math.sum_of(found.months, month => month.totals.forecast_spending)
  expect is_close(monthly, forecast_spending, 1e-12)
}
