// Compares the forecast that was made at the cutoff with what the same customers then did.
import math
import time { Date, DayNumber }
import ./forecast { Forecast }
import ./ledger { History, Ledger, Sales }
import ./model { Model }

pub data Totals {
  forecast_purchases: F64 = 0.0,
  purchases: Int = 0,
  forecast_spending: F64 = 0.0,
  cents: i128 = 0,
}

// A calendar month, or the part of one that was held back.
pub data Month { first: Date, last: Date, totals: Totals }

// The customers whose chance of being active was in one fifth of the range.
pub data Band { customers: Int = 0, returned: Int = 0, totals: Totals = Totals {} }
pub const band_count = 5

pub data Check {
  months: List<Month>,
  bands: [Band; band_count],
  totals: Totals,
  newcomers: Size,       // They first bought after the cutoff, so they're in no other figure.
  model_error: F64,      // The root mean square error in a customer's purchases.
  same_pace_error: F64,  // The same, if each was expected to keep up their average pace so far.
}

pub fn check(model: Model, ledger: Ledger) -> Check {
  require ledger.dates.cutoff < ledger.dates.today

  (cutoff, end) = (ledger.dates.cutoff, ledger.dates.today)
  var known = List<History>(), purchases = List<Int>(), cents = List<i128>()
  for shard in ledger.shards {
    shard.each_at_cutoff((history, later) => {
      known.push(history)
      purchases.push(later.purchases)
      cents.push(later.cents)
    })
  }

  var bands = [Band {}; band_count], totals = Totals {}, model_squares = 0.0, pace_squares = 0.0
  for i, expected in forecast.ahead(model, known, cutoff, end - cutoff) {
    edit band = bands[band_of(expected.active)]
    band.customers += 1
    band.returned += Int(purchases[i] > 0)
    band.totals.add(expected, purchases[i], cents[i])
    totals.add(expected, purchases[i], cents[i])
    model_squares += (expected.purchases - F64(purchases[i])).powi(2)
    pace_squares += (pace(known[i], cutoff) * F64(end - cutoff) - F64(purchases[i])).powi(2)
  }

  Check {
    months: by_month(model, known, ledger, cutoff, end),
    bands,
    totals,
    newcomers: ledger.shards.sum(shard => shard.books.newcomers),
    model_error: (model_squares / F64(known.size)).sqrt(),
    same_pace_error: (pace_squares / F64(known.size)).sqrt(),
  }
}

fn Totals.add(edit self, expected: Forecast, purchases: Int, cents: i128) {
  @forecast_purchases += expected.purchases
  @purchases += purchases
  @forecast_spending += expected.spending
  @cents += cents
}

// A chance of exactly 1 goes in the top band.
fn band_of(chance: F64) -> Size {
  (chance * band_count).floor().to_int_clamped(0, band_count - 1)
}

// Repeat purchases per day, since their first.
fn pace(history: History, today: DayNumber) -> F64 {
  if history.purchases == 1 { 0.0 } else { F64(history.purchases - 1) / F64(today - history.first) }
}

fn by_month(
  model: Model,
  known: [History],
  ledger: Ledger,
  cutoff: DayNumber,
  end: DayNumber,
) -> List<Month> {
  var months = List<Month>(), done = cutoff, purchases_before = 0.0, spending_before = 0.0
  while done < end {
    first = Date.from_day_number(done + 1)
    last = min(first.year_month().last_day().day_number(), end)
    actual = sales_between(ledger, done + 1, last)
    so_far = forecast.ahead(model, known, cutoff, last - cutoff)
    purchases = math.sum_of(so_far, expected => expected.purchases)
    spending = math.sum_of(so_far, expected => expected.spending)
    totals = Totals {
      forecast_purchases: purchases - purchases_before,
      purchases: actual.purchases,
      forecast_spending: spending - spending_before,
      cents: actual.cents,
    }

    months.push(Month { first, last: Date.from_day_number(last), totals })
    (done, purchases_before, spending_before) = (last, purchases, spending)
  }

  months
}

fn sales_between(ledger: Ledger, first: DayNumber, last: DayNumber) -> Sales {
  var total = Sales {}
  for shard in ledger.shards {
    for day in first..=last {
      if shard.books.held_back.get(day) is some(sales) { total.add(sales) }
    }
  }

  total
}
