import ./plain
import ./samples { Exponent, is_close, pattern_of, rhythm_of }

// Today is day 0, and they've spent 10 on each purchase.
fn history_of(pattern: Pattern) -> History {
  purchases = pattern.repeats + 1
  latest = -pattern.silence
  History { purchases, first: latest - pattern.span, latest, cents: 1000 * purchases }
}

fn model_of(rhythm: Rhythm) -> Model {
  Model { rhythm, mean_purchase: 40.0, customers: 1, log_likelihood: 0.0 }
}

fn forecast_of(pattern: Pattern, rhythm: Rhythm, days: Days) -> Forecast {
  of_batch(model_of(rhythm), [history_of(pattern)], 0, days)[0]
}

// Gauss's hypergeometric series.
fn hypergeometric(p: F64, q: F64, c: F64, z: F64) -> F64 {
  var sum = 1.0, term = 1.0, n = 0.0
  while term.abs() > 1e-17 * sum.abs() {
    term *= (p + n) * (q + n) / (c + n) / (n + 1.0) * z
    sum += term
    n += 1.0
  }

  sum
}

test "the vector loops give the paper's closed forms" (
  customers: [(u8, u8, u8)],
  exponents: [Exponent; 4],
  days: u8,
) {
  // The closed form has no value at a = 1, and overflows for a large r with a small alpha.
  drawn = rhythm_of(exponents)
  (r, alpha, a, b) = (drawn.r / 16.0, drawn.alpha + 30.0, drawn.a * 1.1, drawn.b)
  patterns = customers.map(((repeats, gap, silence)) => pattern_of(repeats, gap, silence))
  found = of_batch(model_of(Rhythm { r, alpha, a, b }), patterns.map(history_of), 0, days)

  for i, pattern in patterns {
    (x, latest, t) = (F64(pattern.repeats), F64(pattern.span), F64(days))
    age = latest + F64(pattern.silence)
    active = 1.0 / (1.0 + a / (b + x) * ((alpha + age) / (alpha + latest)).pow(r + x))
    z = t / (alpha + age + t)
    visits = (a + b + x) / (a - 1.0)
      * (1.0 - (1.0 - z).pow(r + x) * hypergeometric(r + x, b + x + 1.0, a + b + x, z))
    basket = (10.0 * (x + 1.0) + 40.0) / (x + 2.0)

    expect is_close(found[i].active, active, 1e-12)
    expect is_close(found[i].purchases, active * visits, 1e-8)
    expect is_close(found[i].spending, active * visits * basket, 1e-7)
    expect is_close(found[i].at_risk, (1.0 - active) * visits * basket, 1e-7)
  }
}

test "and the plain loop's answers, to the last bit" (
  customers: [(u8, u8, u8, u32)],
  exponents: [Exponent; 4],
  days: u8,
) {
  drawn = rhythm_of(exponents)
  model = model_of(Rhythm { ..drawn, alpha: drawn.alpha + 10.1 })
  histories = customers.map(((repeats, gap, silence, cents)) => History {
    ..history_of(pattern_of(repeats, gap, silence)),
    cents: i128(cents) * i128(cents) * 7,
  })

  expect of_batch(model, histories, 0, days)
    == histories.map(history => plain.forecast(model, history, 0, days))
}

const typical = Rhythm { r: 0.8, alpha: 30.0, a: 1.0, b: 4.0 }

test "the forecast is right where the closed form breaks down" {
  newcomer = Pattern { repeats: 0, span: 0, silence: 0 }
  [below, at_one, above] = [0.9999, 1.0, 1.0001].map(
    a => forecast_of(newcomer, Rhythm { ..typical, a }, 365).purchases
  ) else panic("there are 3")
  expect is_close(at_one, (below + above) / 2.0, 1e-7)

  daily = Pattern { repeats: 3000, span: 3000, silence: 0 }
  loyal = Rhythm { r: 1.0, alpha: 1.0, a: 1e-6, b: 1e6 }
  expect is_close(forecast_of(daily, loyal, 3650).purchases, 3650.0, 1e-8)
}

test "three quiet months mean little for a yearly shopper and a lot for a weekly one" {
  yearly = forecast_of(Pattern { repeats: 4, span: 4 * 365, silence: 90 }, typical, 90)
  weekly = forecast_of(Pattern { repeats: 52, span: 52 * 7, silence: 90 }, typical, 90)
  expect yearly.active > 0.85 and 300.0 < yearly.usual_gap < 365.0
  expect weekly.active < 0.01 and 7.0 < weekly.usual_gap < 8.0
}

test "a customer's forecast doesn't depend on who else is in the shop" {
  patterns = List.filled_by(4107, i => pattern_of(u8(i % 7), u8(i % 100), u8(i % 251)))
  together = of_batch(model_of(typical), patterns.map(history_of), 0, 60)
  expect together == patterns.map(pattern => forecast_of(pattern, typical, 60))
}

fn expect_silence_never_helps(rhythm: Rhythm, start: Pattern) {
  // Time passes with no purchase.
  waits = range(start.silence, min(start.silence + 64, max_days + 1))
  expect never_rises(chances_active(waits.map(silence => Pattern { ..start, silence }), rhythm))

  // Their latest purchase was longer ago, in a history of the same length.
  shifts = range(0, min(waits.size, start.span + 1))
  earlier = shifts.map(n => Pattern { ..start, span: start.span - n, silence: start.silence + n })
  expect never_rises(chances_active(earlier, rhythm))
}

fn range(from: Int, to: Int) -> List<Int> { List.filled_by(to - from, i => from + i) }

fn never_rises(values: [F64]) -> Bool {
  values.all(value => 0.0 <= value <= 1.0) and values.reversed().is_sorted()
}

test "longer silence never raises the chance of being active" (rhythm: Rhythm, start: Pattern) {
  expect_silence_never_helps(rhythm, start)
}

test "nor does it at the ends of every range" {
  ends = [1e-6, 1.0, 1e6]
  for corner in 0..81 {
    rhythm = Rhythm {
      r: ends[corner % 3],
      alpha: ends[corner / 3 % 3],
      a: ends[corner / 9 % 3],
      b: ends[corner / 27],
    }

    for (repeats, span) in [(0, 0), (1, 1), (1, 3_000_000), (500, 3500)] {
      for silence in [0, 3000, 600_000] {
        expect_silence_never_helps(rhythm, Pattern { repeats, span, silence })
      }
    }
  }
}
