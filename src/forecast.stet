// Each customer's chance of being active, and what they can be expected to spend.
import time { DayNumber }
import ./ledger { History }
import ./model { Model }
import ./rhythm { Days, Pattern, PatternRow, Rhythm, Row, lanes, zeros }

const customers_per_job = 4096

// The last three are totals for the days that were asked about.
pub data Forecast {
  usual_gap: F64,  // Days between purchases, as it looked at their latest one.
  active: F64,
  purchases: F64,
  spending: F64,
  at_risk: F64,  // How much more we'd expect them to spend if we knew that they were active.
}

// Returns a forecast for each history, of the `days` that follow `today`.
pub fn ahead(model: Model, histories: [History], today: DayNumber, days: Days) -> List<Forecast> {
  blank = Forecast { usual_gap: 0.0, active: 0.0, purchases: 0.0, spending: 0.0, at_risk: 0.0 }
  var forecasts = List.filled(histories.size, blank)
  forecasts.parallel_chunks(customers_per_job, (start, edit part) => {
    fill(edit part, histories[start..start + part.size], model, today, F64(days))
  })

  forecasts
}

simd fn fill(
  edit out: [Forecast],
  histories: [History],
  model: Model,
  today: DayNumber,
  days: F64,
) {
  require out.size == histories.size

  Rhythm { r, alpha, .. } = model.rhythm
  for start in 0..out.size by lanes {
    count = min(lanes, out.size - start)
    var row = PatternRow.empty(), spent = zeros
    for k, history in histories[start..start + count] {
      row.set(k, Pattern.of(history, today))
      spent[k] = F64(history.cents) / 100.0
    }

    active = chances_active(row, model.rhythm)
    visits = purchases_if_active(row, model.rhythm, days)
    var usual_gap = zeros, if_active = zeros
    for k in 0..lanes {
      usual_gap[k] = (alpha + row.span[k]) / (r + row.repeats[k])

      // Their own purchases are averaged with one typical one, since a single basket says little.
      if_active[k] = visits[k] * (spent[k] + model.mean_purchase) / (row.repeats[k] + 2.0)
    }

    for k in 0..count {
      out[start + k] = Forecast {
        usual_gap: usual_gap[k],
        active: active[k],
        purchases: active[k] * visits[k],
        spending: active[k] * if_active[k],
        at_risk: (1.0 - active[k]) * if_active[k],
      }
    }
  }
}

// The silence appears only once here, and each step after it moves one way, so that rounding can't
// let the chance rise. Within a Parameter's range, one more day changes the results of `ln` and
// `exp` by far more than their error. An overflow gives a chance of 0, as it should.
inline fn chances_active(row: PatternRow, model: Rhythm) -> Row {
  Rhythm { r, alpha, a, b } = model
  var chances = zeros
  for k in 0..lanes {
    x = row.repeats[k]
    surprise = ((r + x) * (1.0 + row.silence[k] / (alpha + row.span[k])).ln()).exp()
    chances[k] = 1.0 / (1.0 + a / (b + x) * surprise)
  }

  chances
}

// A count that's less likely than this, compared with all smaller ones, ends the series.
const negligible = 1e-15

// An active customer who never dropped out would buy n times, where n has a negative binomial
// distribution. This averages, over n, how many of those purchases they'd stay for.
//
// The paper's closed form divides by a - 1 and overflows for frequent shoppers. A running mean has
// neither problem, as every number in it is a chance or a count.
inline fn purchases_if_active(row: PatternRow, model: Rhythm, days: F64) -> Row {
  Rhythm { r, alpha, a, b } = model
  var future_part = zeros
  for k in 0..lanes {
    future_part[k] = days / (alpha + row.span[k] + row.silence[k] + days)
  }

  var mean = zeros
  var share = [1.0; lanes]    // The chance of exactly n, given at most n.
  var staying = [1.0; lanes]  // The chance that they're still active after n more purchases.
  var stayed_for = zeros      // The sum of `staying` for the counts below n.
  var n = 0.0
  loop {
    for k in 0..lanes {
      count = row.repeats[k] + n
      odds = share[k] * future_part[k] * (r + count)
      next = odds / (odds + n + 1.0)

      // A lane that has ended stays as it is, so no customer's result depends on their neighbors.
      share[k] = if next > negligible { next } else { 0.0 }
      stayed_for[k] += staying[k]
      staying[k] *= (b + count + 1.0) / (a + b + count + 1.0)
      mean[k] += share[k] * (stayed_for[k] - mean[k])
    }

    var unfinished = 0
    for k in 0..lanes { unfinished |= Int(share[k] > 0.0) }
    if unfinished == 0 { return mean }
    n += 1.0
  }
}
