// Each customer's chance of being active, and what they can be expected to spend.
import time { DayNumber }
import ./ledger { History }
import ./model { Model }
import ./power { Fraction }
import ./rhythm { Days, Parameter, Pattern, Rhythm, lanes, max_days, zeros }

part proofs/forecast

// A batch of this size stays in the cache, and has enough similar customers to fill the lanes.
pub const batch_size = 4096

// The last three are totals for the days that were asked about.
pub data Forecast {
  usual_gap: F64,  // Days between purchases, as it looked at their latest one.
  active: F64,
  purchases: F64,
  spending: F64,
  at_risk: F64,  // How much more we'd expect them to spend if we knew that they were active.
}

// Returns a forecast for each history, of the `days` that follow `today`.
pub simd fn of_batch(
  model: Model,
  histories: [History],
  today: DayNumber,
  days: Days,
) -> List<Forecast> {
  claim result.size == histories.size
  claim every i, history in histories {
    has_pattern(history, today)
      and identical(result[i].active, chance(pattern_for(history, today), model.rhythm))
  }

  Rhythm { r, alpha, .. } = model.rhythm
  patterns = histories.map(history => Pattern.of(history, today))
  outlooks = patterns.map(pattern => Outlook {
    repeats: F64(pattern.repeats),
    future_part: F64(days) / (alpha + F64(pattern.span) + F64(pattern.silence) + F64(days)),
  })

  visits = purchases_if_active(outlooks, model.rhythm)
  active = chances_active(patterns, model.rhythm)
  List.filled_by(histories.size, i => {
    History { purchases, first, latest, .. } = histories[i]
    repeats = F64(purchases - 1)
    if_active = spending_on(visits[i], histories[i], model)
    Forecast {
      usual_gap: (alpha + F64(latest - first)) / (r + repeats),
      active: active[i],
      purchases: active[i] * visits[i],
      spending: active[i] * if_active,
      at_risk: (1.0 - active[i]) * if_active,
    }
  })
}

// Their own purchases are averaged with one typical one, since a single basket says little.
pub inline fn spending_on(visits: F64, history: History, model: Model) -> F64 {
  // An Int is much quicker to convert than an i128.
  cents = if Int.of(history.cents) is some(small) { F64(small) } else { F64(history.cents) }
  visits * (cents / 100.0 + model.mean_purchase) / F64(history.purchases + 1)
}

// Under one model, take two customers with as many purchases. If one has been silent for longer,
// and took no longer to make those purchases, their chance is no higher. That covers the same
// customer on a later day, and one whose latest purchase is moved back.
pub proof fn longer_silence_never_raises_the_chance(
  model: Model,
  days: Days,
  histories: [History],
  i: Size,
  today: DayNumber,
  quieter: [History],
  j: Size,
  later: DayNumber,
) {
  require i < histories.size, j < quieter.size, quieter[j].purchases == histories[i].purchases
  require later - quieter[j].latest > today - histories[i].latest
  require quieter[j].latest - quieter[j].first <= histories[i].latest - histories[i].first

  claim if of_batch(model, histories, today, days) returns before
      and of_batch(model, quieter, later, days) returns after {
    0.0 <= after[j].active <= before[i].active <= 1.0
  }

  chance_falls(pattern_for(histories[i], today), pattern_for(quieter[j], later), model.rhythm)
}

// The odds that they've left are a / (b + x) * (1 + silence / (alpha + span)) ^ (r + x).
simd fn chances_active(patterns: [Pattern], model: Rhythm) -> List<F64> {
  claim result.size == patterns.size
  claim every i, pattern in patterns { identical(result[i], chance(pattern, model)) }

  whole = whole_part(model.r)
  surprises = power.raise_all(
    patterns.map(pattern => growth(pattern.span, pattern.silence, model.alpha)),
    patterns.map(pattern => Size(whole + pattern.repeats)),
    Fraction.of(model.r),
  )

  List.filled_by(patterns.size, i => chance_given(surprises[i], patterns[i].repeats, model))
}

fn whole_part(r: Parameter) -> Days { r.floor().to_int_clamped(0, max_days) }

inline fn growth(span: Days, silence: Days, alpha: Parameter) -> F64 {
  1.0 + F64(silence) / (alpha + F64(span))
}

// A surprise that's too great to work out leaves a chance of under 1e-16.
inline fn chance_given(surprise: F64, repeats: Days, model: Rhythm) -> F64 {
  chance = 1.0 / (1.0 + model.a / (model.b + F64(repeats)) * surprise)
  if surprise < power.max_power { chance } else { 0.0 }
}

// All that decides how often an active customer will buy. `future_part` is the share that the days
// ahead have of alpha, the days since their first purchase, and the days ahead.
pub type Outlook { repeats: F64, future_part: F64 }

pub inline fn Outlook.of(repeats: Days, age: Days, days: Days, model: Rhythm) -> Outlook {
  Outlook { repeats: F64(repeats), future_part: F64(days) / (model.alpha + F64(age) + F64(days)) }
}

// Each term of the series waits for a division in the last, so many customers are run side by side.
const series_lanes = 32
type SeriesRow = [F64; series_lanes]

// A row takes as long as its longest series, so each gets customers whose series are alike.
pub simd fn purchases_if_active(outlooks: [Outlook], model: Rhythm) -> List<F64> {
  order = by_series_length(outlooks, model.r)
  var visits = List.filled(outlooks.size, 0.0)
  for group in order.chunks(series_lanes) {
    var repeats = [0.0; series_lanes], future_part = [0.0; series_lanes]
    for k, i in group {
      (repeats[k], future_part[k]) = (outlooks[i].repeats, outlooks[i].future_part)
    }

    means = sum_series(repeats, future_part, model)
    for k, i in group { visits[i] = means[k] }
  }

  visits
}

// Returns the positions, sorted by a rough count of the terms that each will need.
inline fn by_series_length(outlooks: [Outlook], r: F64) -> List<Size> {
  var classes = List.filled(outlooks.size, u8(0)), starts = [Size(0); 257]
  for i, outlook in outlooks {
    (shape, z) = (F32(r + outlook.repeats), F32(outlook.future_part))
    terms = 8.0 + (shape * z + 8.0 * (shape * z).sqrt() + 25.0 * z) / (1.0 - z)

    // A float's top bits are nearly its logarithm, here with 8 steps for each doubling.
    classes[i] = u8.wrap(terms.bits() >> 20)
  }

  for class in classes { starts[Int(class) + 1] += 1 }
  for class in 0..256 { starts[class + 1] += starts[class] }
  var order = List.filled(outlooks.size, Size(0))
  for i, class in classes {
    order[starts[class]] = i
    starts[class] += 1
  }

  order
}

// A count that's less likely than this, compared with all smaller ones, ends the series.
const negligible = 1e-15

// An active customer who never dropped out would buy n times, where n has a negative binomial
// distribution. This averages, over n, how many of those purchases they'd stay for.
//
// The paper's closed form divides by a - 1 and overflows for frequent shoppers. A running mean has
// neither problem, as every number in it is a chance or a count.
inline fn sum_series(repeats: SeriesRow, future_part: SeriesRow, model: Rhythm) -> SeriesRow {
  Rhythm { r, a, b, .. } = model
  var mean = [0.0; series_lanes]
  var share = [1.0; series_lanes]  // The chance of exactly n, given at most n.
  var staying = [1.0; series_lanes]  // The chance that they're still active after n more purchases.
  var stayed_for = [0.0; series_lanes]  // The sum of `staying` for the counts below n.
  var n = 0.0
  loop {
    for k in 0..series_lanes {
      count = repeats[k] + n
      odds = share[k] * future_part[k] * (r + count)
      next = odds / (odds + n + 1.0)

      // A lane that has ended stays as it is, so no customer's result depends on their neighbors.
      share[k] = if next > negligible { next } else { 0.0 }
      stayed_for[k] += staying[k]
      staying[k] *= (b + count + 1.0) / (a + b + count + 1.0)
      mean[k] += share[k] * (stayed_for[k] - mean[k])
    }

    var shares = zeros, unfinished = 0
    for row in 0..series_lanes / lanes {
      for k in 0..lanes { shares[k] += share[row * lanes + k] }
    }

    for k in 0..lanes { unfinished |= Int(shares[k] > 0.0) }
    if unfinished == 0 { return mean }
    n += 1.0
  }
}
