import random
import ./input { Money }
import ./ledger { History }
import ./plain { Order }
import ./samples { is_close, ledger_of, sample_of, simulated_orders, true_rhythm }

fn fit_through(orders: [Order], cutoff: Int) -> Model { fit(ledger_of(orders, cutoff, 50_000)) }

test "recovers the model that made the orders" {
  model = fit_through(simulated_orders(1, 4000, 900), 900)
  Rhythm { r, alpha, a, b } = model.rhythm

  // Counting each day once makes the fastest customers look a little slower.
  expect 0.9 < r / alpha / (true_rhythm.r / true_rhythm.alpha) < 1.05
  expect 0.8 < r / true_rhythm.r < 1.25
  expect 0.8 < a / true_rhythm.a < 1.25
  expect 0.9 < a / (a + b) * 7.0 < 1.1
  expect is_close(model.mean_purchase, 30.0, 0.03)
}

test "no nearby model fits better" (seed: u8) {
  orders = simulated_orders(seed, 40, 400)
  known = plain.histories(orders, 400).values()
  sample = sample_of(known.map(history => Pattern.of(history, 400)))
  best = coordinates_of(fit_through(orders, 400).rhythm)
  for i in 0..4 {
    for step in [-1e-4, 1e-4] {
      var near = copy best
      near[i] += step
      expect misfit(sample, known.size, near).value > misfit(sample, known.size, best).value
    }
  }
}

// One customer arrives on any day of the year. After each order they leave with the chance
// `dropout`, or else come back in `gap` days, exactly or on average.
fn year_of_orders(
  edit rng: random.Rng,
  customer: Int,
  dropout: F64,
  gap: F64,
  is_clockwork: Bool,
) -> List<Order> {
  var orders = List<Order>(), moment = F64(rng.below(365))
  while moment.floor().to_int() is some(day) and day <= 365 {
    orders.push(Order { customer: "{customer}", day, amount: 9 })
    if rng.chance(dropout) { break }
    moment += if is_clockwork { gap } else { -gap * (1.0 - rng.float()).ln() }
  }

  orders
}

// Some share of the customers buy once. The rest come back at random, or like clockwork.
fn mixed_shop(seed: Int) -> List<Order> {
  var rng = random.new(seed), orders = List<Order>()
  (once, leaves, gap) = (rng.float(), 0.2 * rng.float().powi(2), F64(rng.between(3, 60)))
  is_clockwork = rng.chance(0.5)
  for customer in 0..rng.between(20, 200) {
    dropout = if rng.chance(once) { 1.0 } else { leaves }
    orders.append(year_of_orders(edit rng, customer, dropout, gap, is_clockwork))
  }

  orders + [0, 1].map(day => Order { customer: "sure to repeat", day, amount: 9 })
}

test "no distant model fits better, whoever the shop's customers are" {
  expect_best_fit(mixed_shop(each(0..64)))
}

// Some share of the customers buy once. The rest hardly ever leave, and each has their own rate. It
// takes a shop of about this size for that to outweigh the prior.
fn loyal_shop(seed: Int) -> List<Order> {
  var rng = random.new(seed), orders = List<Order>()
  (once, leaves) = (0.05 + 0.25 * rng.float(), 0.001 * F64(rng.below(2)))
  usual_gap = F64(rng.between(10, 40))
  for customer in 0..rng.between(1000, 4000) {
    dropout = if rng.chance(once) { 1.0 } else { leaves }
    gap = usual_gap / rng.normal().powi(2)
    orders.append(year_of_orders(edit rng, customer, dropout, gap, is_clockwork: false))
  }

  orders
}

test "no distant model fits better, however loyal the regulars are" {
  expect_best_fit(loyal_shop(each(0..24)))
}

// Counting the prior, no search ends at a better fit. They start from the corners of a box around
// the guess, and of one that reaches to nearly certain staying or leaving, and from the fit's first
// two starts. Those are written out here, so that a change to them can't make the fit worse unseen.
fn expect_best_fit(orders: [Order]) {
  known = plain.histories(orders, 365).values()
  sample = sample_of(known.map(history => Pattern.of(history, 365)))
  total_misfit = F64(known.size)
    * misfit(sample, known.size, coordinates_of(fit_through(orders, 365).rhythm)).value

  month = F64(30.0).ln()
  usual: List<Vector> = [[0.0, month, 2.0, 4.0], [2.0, 2.0 + month, -1.0, -3.0]]
  for start in corners([3.0, 3.0, 3.0, 3.0]) + corners([1.0, 1.0, 7.0, 7.0]) + usual {
    rival = minimize.minimum(start, at => misfit(sample, known.size, at)) else panic("it settles")
    expect total_misfit <= F64(known.size) * misfit(sample, known.size, rival).value + 1e-6
  }
}

fn corners(reach: Vector) -> List<Vector> {
  List.filled_by(16, corner => map_axes([0, 1, 2, 3], i => {
    guess()[i] + if corner & (1 << i) == 0 { -reach[i] } else { reach[i] }
  }))
}

fn coordinates_of(rhythm: Rhythm) -> Vector {
  map_axes(
    [rhythm.r, rhythm.alpha, rhythm.a, rhythm.b],
    value => max_log * (value.ln() / max_log).atanh(),
  )
}

test "those who tried a shop of fortnightly regulars once, long ago, have left" {
  var orders = List<Order>()
  for customer in 0..365 {
    for day in customer..(if customer % 5 == 0 { 365 } else { customer + 1 }) by 14 {
      orders.push(Order { customer: "{customer}", day, amount: 9 })
    }
  }

  once = History { purchases: 1, first: 100, latest: 100, cents: 900 }
  expected = plain.forecast(fit_through(orders, 365), once, 365, 180)
  expect expected.active < 0.01 and 13.0 < expected.usual_gap < 15.0
}

test "later orders change no bit of the fit, even if they reorder the customers" (seed: u8) {
  all = simulated_orders(seed, 40, 400)
  earlier = all.filter(order => order.day <= 150)
  var mixed = all.map(order => Order { ..order, customer: "x{order.customer}" })
  var rng = random.new(seed)
  mixed.push(Order { customer: "x0", day: 151, amount: 1_000_000 })
  expect fit_through(mixed.sorted_by(order => order.day), 150) == fit_through(earlier, 150)
  rng.shuffle(edit mixed)
  expect fit_through(mixed, 150) == fit_through(earlier, 150)
}

test "the fit leaves out the cutoff's trade accounts, whatever anyone spends later" (seed: u8) {
  all = simulated_orders(seed, 60, 400)
  early = [
    Order { customer: "big", day: 0, amount: 90 },
    Order { customer: "small", day: 0, amount: 9 },
  ]
  late = [
    Order { customer: "big", day: 301, amount: 0 },
    Order { customer: "big", day: 302, amount: 0 },
    Order { customer: "small", day: 301, amount: 9000 },
  ]

  earlier = all.filter(order => order.day <= 300) + early
  expected = fit_through(plain.without_trade(earlier, 300, 35), 300)
  expect fit(ledger_of(earlier, 300, 400), 35) == expected
  expect fit(ledger_of(all + early + late, 300, 400), 35) == expected
  expect fit(ledger_of(all + early + late, 300, 400), 0) fails :no_repeats
}

test "an order on the day of the cutoff counts" {
  orders = [0, 0, 10].map(day => Order { customer: "x0", day, amount: 4 })
  expect fit_through(orders, 10).mean_purchase == 6.0
  expect fit_through(orders, 9) fails :no_repeats
  expect fit_through(orders, -1) fails :no_repeats
}

type Customer = Int where 0 <= it < 4

test "any orders with a repeat purchase can be fitted" (rows: [(Customer, i16, Money)]) {
  orders = (rows + [(0, 0, 1), (0, 1, 1)]).map(((customer, day, amount)) => Order {
    customer: "{customer}",
    day,
    amount,
  })

  expect fit_through(orders, 40_000).log_likelihood.is_finite()
}

test "subscribers who all buy every 30 days are fitted at that rate" {
  orders = List.filled_by(20_000, i => Order { customer: "{i / 20}", day: i % 20 * 30, amount: 9 })
  rhythm = fit_through(orders, 570).rhythm
  expect is_close(rhythm.alpha / rhythm.r, 30.0, 0.001)
  expect rhythm.a / rhythm.b < 0.001
}
