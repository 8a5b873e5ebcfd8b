// Each customer's chance of being active, and what they can be expected to spend.
import time { DayNumber }
import ./ledger { History }
import ./model { Model }
import ./power { Fraction }
import ./rhythm { Days, Parameter, Pattern, Rhythm, lanes, max_days, zeros }

part proofs/forecast

// A batch of this size stays in the cache, and has enough similar customers to fill the lanes.
pub const batch_size = 4096

// The last three are totals for the days that were asked about.
pub data Forecast {
  usual_gap: F64,  // Days between purchases, as it looked at their latest one.
  active: F64,
  purchases: F64,
  spending: F64,
  at_risk: F64,  // How much more we'd expect them to spend if we knew that they were active.
}

// Returns a forecast for each history, of the `days` that follow `today`.
pub simd fn of_batch(
  model: Model,
  histories: [History],
  today: DayNumber,
  days: Days,
) -> List<Forecast> {
  claim result.size == histories.size

  // Nobody's forecast depends on who else is in the batch.
  claim every i, history in histories {
    has_pattern(history, today) and identical(result[i], of_one(model, history, today, days))
  }

  patterns = histories.map(history => Pattern.of(history, today))
  outlooks = patterns.map(pattern => Outlook.after(pattern, days, model.rhythm))
  visits = purchases_if_active(outlooks, model.rhythm)
  active = chances_active(patterns, model.rhythm)

  List.filled_by(histories.size, i => Forecast.of(histories[i], active[i], visits[i], model))
}

pub spec fn of_one(model: Model, history: History, today: DayNumber, days: Days) -> Forecast {
  opaque
  pattern = pattern_for(history, today)
  outlook = Outlook.after(pattern, days, model.rhythm)
  Forecast.of(history, chance(pattern, model.rhythm), visits_for(outlook, model.rhythm), model)
}

inline fn Forecast.of(history: History, active: F64, visits: F64, model: Model) -> Forecast {
  History { purchases, first, latest, .. } = history
  if_active = spending_on(visits, history, model)
  Forecast {
    usual_gap: (model.rhythm.alpha + F64(latest - first)) / (model.rhythm.r + F64(purchases - 1)),
    active,
    purchases: active * visits,
    spending: active * if_active,
    at_risk: (1.0 - active) * if_active,
  }
}

// Their own purchases are averaged with one typical one, since a single basket says little.
pub inline fn spending_on(visits: F64, history: History, model: Model) -> F64 {
  // An Int is much quicker to convert than an i128.
  cents = if Int.of(history.cents) is some(small) { F64(small) } else { F64(history.cents) }
  visits * (cents / 100.0 + model.mean_purchase) / F64(history.purchases + 1)
}

// Under one model, take two customers with as many purchases. If one has been silent for longer,
// and took no longer to make those purchases, their chance is no higher. That covers the same
// customer on a later day, and one whose latest purchase is moved back.
pub proof fn longer_silence_never_raises_the_chance(
  model: Model,
  days: Days,
  histories: [History],
  i: Size,
  today: DayNumber,
  quieter: [History],
  j: Size,
  later: DayNumber,
) {
  require i < histories.size, j < quieter.size, quieter[j].purchases == histories[i].purchases
  require later - quieter[j].latest > today - histories[i].latest
  require quieter[j].latest - quieter[j].first <= histories[i].latest - histories[i].first

  claim if of_batch(model, histories, today, days) returns before
      and of_batch(model, quieter, later, days) returns after {
    0.0 <= after[j].active <= before[i].active <= 1.0
  }

  chance_falls(pattern_for(histories[i], today), pattern_for(quieter[j], later), model.rhythm)
}

// The odds that they've left are a / (b + x) * (1 + silence / (alpha + span)) ^ (r + x).
simd fn chances_active(patterns: [Pattern], model: Rhythm) -> List<F64> {
  claim result.size == patterns.size
  claim every i, pattern in patterns { identical(result[i], chance(pattern, model)) }

  whole = whole_part(model.r)
  surprises = power.raise_all(
    patterns.map(pattern => growth(pattern.span, pattern.silence, model.alpha)),
    patterns.map(pattern => Size(whole + pattern.repeats)),
    Fraction.of(model.r),
  )

  List.filled_by(patterns.size, i => chance_given(surprises[i], patterns[i].repeats, model))
}

fn whole_part(r: Parameter) -> Days { r.floor().to_int_clamped(0, max_days) }

inline fn growth(span: Days, silence: Days, alpha: Parameter) -> F64 {
  1.0 + F64(silence) / (alpha + F64(span))
}

// A surprise that's too great to work out leaves a chance of under 1e-16.
inline fn chance_given(surprise: F64, repeats: Days, model: Rhythm) -> F64 {
  chance = 1.0 / (1.0 + model.a / (model.b + F64(repeats)) * surprise)
  if surprise < power.max_power { chance } else { 0.0 }
}

// All that decides how often an active customer will buy. `future_part` is the share that the days
// ahead have of alpha, the days since their first purchase, and the days ahead.
pub type Outlook { repeats: F64, future_part: F64 }

pub inline fn Outlook.of(repeats: Days, age: Days, days: Days, model: Rhythm) -> Outlook {
  Outlook { repeats: F64(repeats), future_part: F64(days) / (model.alpha + F64(age) + F64(days)) }
}

inline fn Outlook.after(pattern: Pattern, days: Days, model: Rhythm) -> Outlook {
  Outlook {
    repeats: F64(pattern.repeats),
    future_part: F64(days) / (model.alpha + F64(pattern.span) + F64(pattern.silence) + F64(days)),
  }
}

// Each term of the series waits for a division in the last, so many customers are run side by side.
const series_lanes = 32
type SeriesRow = [F64; series_lanes]
type Lane = Int where 0 <= it < series_lanes

data OutlookRow {
  repeats: SeriesRow = [0.0; series_lanes],
  future_part: SeriesRow = [0.0; series_lanes],
}

inline fn OutlookRow.lane(self, k: Lane) -> Outlook {
  Outlook { repeats: @repeats[k], future_part: @future_part[k] }
}

// A row takes as long as its longest series, so each gets customers whose series are alike.
pub simd fn purchases_if_active(outlooks: [Outlook], model: Rhythm) -> List<F64> {
  claim result.size == outlooks.size
  claim every i, outlook in outlooks { identical(result[i], visits_for(outlook, model)) }

  order = by_series_length(outlooks, model.r)
  var visits = List.filled(outlooks.size, 0.0)
  for start in 0..order.size by series_lanes {
    group = order[start..].first_items(series_lanes)
    var row = OutlookRow {}
    for k, i in group {
      (row.repeats[k], row.future_part[k]) = (outlooks[i].repeats, outlooks[i].future_part)
    }

    means = sum_series(row, model)
    for k, i in group {
      invariant every j in 0..start + k { has_visits(visits, outlooks, order[j], model) }

      visits[i] = means[k]
    }
  }

  visits
}

// Returns the positions, sorted by a rough count of the terms that each will need.
inline fn by_series_length(outlooks: [Outlook], r: F64) -> List<Size> {
  claim every i in 0..outlooks.size { result.has(i) }

  var classes = List.filled(outlooks.size, u8(0))
  for i, outlook in outlooks {
    (shape, z) = (F32(r + outlook.repeats), F32(outlook.future_part))
    terms = 8.0 + (shape * z + 8.0 * (shape * z).sqrt() + 25.0 * z) / (1.0 - z)

    // A float's top bits are nearly its logarithm, here with 8 steps for each doubling.
    classes[i] = u8.wrap(terms.bits() >> 20)
  }

  by_class(classes)
}

// A counting sort.
inline fn by_class(classes: [u8]) -> List<Size> {
  claim every i in 0..classes.size { result.has(i) }

  var starts = [Size(0); 257]
  for i, class in classes {
    invariant starts[0] == 0
      and every other in 0..256 { starts[other + 1] == count_at(classes[..i], other) }

    starts[Int(class) + 1] += 1
  }

  for class in 0..256 {
    invariant every other in 0..class + 1 { starts[other] == count_below(classes, other) }
    invariant every other in class..256 { starts[other + 1] == count_at(classes, other) }

    starts[class + 1] += starts[class]
  }

  var order = List.filled(classes.size, Size(0))
  for i, class in classes {
    invariant every other in 0..256 {
      starts[other] == count_below(classes, other) + count_at(classes[..i], other)
    }

    invariant every j in 0..i { order.get(position(classes, j)) == j }

    prove every j in 0..i { position(classes, j) != position(classes, i) } by {
      positions_differ(classes, j, i)
    }

    order[starts[class]] = i
    starts[class] += 1
  }

  order
}

// A count that's less likely than this, compared with all smaller ones, ends the series.
const negligible = 1e-15

// An active customer who never dropped out would buy n times, where n has a negative binomial
// distribution. This averages, over n, how many of those purchases they'd stay for.
//
// The paper's closed form divides by a - 1 and overflows for frequent shoppers. A running mean has
// neither problem, as every number in it is a chance or a count.
inline fn sum_series(outlooks: OutlookRow, model: Rhythm) -> SeriesRow {
  claim every k in 0..series_lanes { identical(result[k], visits_for(outlooks.lane(k), model)) }

  var terms = TermRow {}
  for n in 0..max_terms {
    for k in 0..series_lanes {
      invariant every j in 0..series_lanes {
        is_on_course(terms.lane(j), if j < k { n + 1 } else { n }, outlooks.lane(j), model)
      }

      proof stays_on_course(terms.lane(k), n, outlooks.lane(k), model)
      terms.set(k, terms.lane(k).next(F64(n), outlooks.lane(k), model))
    }

    var unfinished = false
    for k in 0..series_lanes {
      invariant unfinished or every j in 0..k { not (terms.share[j] > 0.0) }

      unfinished |= terms.share[k] > 0.0
    }

    if not unfinished { return terms.mean }
  }

  panic("a series ends long before a float stops counting")
}

const max_terms = 1 << 53

// One customer's series, as far as some count n.
data Term {
  mean: F64 = 0.0,
  share: F64 = 1.0,  // The chance of exactly n, given at most n. It's 0 once the series has ended.
  staying: F64 = 1.0,  // The chance that they're still active after n more purchases.
  stayed_for: F64 = 0.0,  // The sum of `staying` for the counts below n.
}

data TermRow {
  mean: SeriesRow = [0.0; series_lanes],
  share: SeriesRow = [1.0; series_lanes],
  staying: SeriesRow = [1.0; series_lanes],
  stayed_for: SeriesRow = [0.0; series_lanes],
}

inline fn TermRow.lane(self, k: Lane) -> Term {
  Term { mean: @mean[k], share: @share[k], staying: @staying[k], stayed_for: @stayed_for[k] }
}

inline fn TermRow.set(edit self, k: Lane, term: Term) {
  (@mean[k], @share[k]) = (term.mean, term.share)
  (@staying[k], @stayed_for[k]) = (term.staying, term.stayed_for)
}

// The mean of a series that has ended stays as it is, while its neighbors go on.
inline fn Term.next(self, n: F64, outlook: Outlook, model: Rhythm) -> Term {
  Rhythm { r, a, b, .. } = model
  count = outlook.repeats + n
  odds = @share * outlook.future_part * (r + count)
  share = odds / (odds + n + 1.0)
  goes_on = (@share > 0.0) & (share > negligible)
  stayed_for = @stayed_for + @staying
  mean = @mean + share * (stayed_for - @mean)
  Term {
    mean: if goes_on { mean } else { @mean },
    share: if goes_on { share } else { 0.0 },
    staying: @staying * ((b + count + 1.0) / (a + b + count + 1.0)),
    stayed_for,
  }
}
