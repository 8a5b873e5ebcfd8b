// Compares the forecast that was made at the cutoff with what the same customers then did.
import cores
import math
import parallel
import time { Date, DayNumber }
import ./forecast { Outlook }
import ./ledger { Dates, History, Ledger, Sales, Shard }
import ./model { Model }
import ./rhythm { Days }

pub data Totals {
  forecast_purchases: F64 = 0.0,
  purchases: Int = 0,
  forecast_spending: F64 = 0.0,
  cents: i128 = 0,
}

// A calendar month, or the part of one that was held back.
pub data Month { first: Date, last: Date, totals: Totals }

// The customers whose chance of being active was in one fifth of the range.
pub data Band { customers: Int = 0, returned: Int = 0, totals: Totals = Totals {} }
pub const band_count = 5

pub data Check {
  months: List<Month>,
  bands: [Band; band_count],
  totals: Totals,
  newcomers: Size,       // They first bought after the cutoff, so they're in no other figure.
  model_error: F64,      // The root mean square error in a customer's purchases, or NaN for nobody.
  same_pace_error: F64,  // The same, if each was expected to keep up their average pace so far.
}

pub fn check(model: Model, ledger: Ledger) -> Check {
  require ledger.dates.cutoff < ledger.dates.today

  (found, cohorts) = cores.fold(
    ledger.shards,
    :in_order,
    (Comparison {}, Cohorts {}),
    shard => compare(model, shard, ledger.dates),
    (edit whole, take part) => {
      whole.0.add(part.0)
      whole.1.add(part.1)
    },
  )

  var totals = Totals {}
  for band in found.bands { totals.add(band.totals) }
  customers = F64(found.bands.sum(band => band.customers))
  Check {
    months: by_month(model, cohorts.list(), ledger),
    bands: found.bands,
    totals,
    newcomers: ledger.shards.sum(shard => shard.books.newcomers),
    model_error: (found.model_squares / customers).sqrt(),
    same_pace_error: (found.pace_squares / customers).sqrt(),
  }
}

// Sums over some of the customers, for all of the held-back days together.
data Comparison {
  bands: [Band; band_count] = [Band {}; band_count],
  model_squares: F64 = 0.0,
  pace_squares: F64 = 0.0,
}

fn Comparison.add(edit self, more: Comparison) {
  for i, edit band in @bands { band.add(more.bands[i]) }
  @model_squares += more.model_squares
  @pace_squares += more.pace_squares
}

inline fn Band.add(edit self, more: Band) {
  @customers += more.customers
  @returned += more.returned
  @totals.add(more.totals)
}

inline fn Totals.add(edit self, more: Totals) {
  @forecast_purchases += more.forecast_purchases
  @purchases += more.purchases
  @forecast_spending += more.forecast_spending
  @cents += more.cents
}

// Also returns a cohort of one for each customer.
fn compare(model: Model, shard: Shard, dates: Dates) -> (Comparison, List<Cohort>) {
  var found = Comparison {}, cohorts = List<Cohort>()
  var histories = List<History>(), later = List<Sales>()
  cohorts.reserve_exact(shard.books.customers - shard.books.newcomers)
  for (history, sales, _) in shard.at_cutoff() {
    histories.push(history)
    later.push(sales)
    if histories.size == forecast.batch_size {
      found.add(compare_batch(model, histories, later, dates, edit cohorts))
      histories.clear()
      later.clear()
    }
  }

  found.add(compare_batch(model, histories, later, dates, edit cohorts))
  (found, cohorts)
}

simd fn compare_batch(
  model: Model,
  histories: [History],
  later: [Sales],
  dates: Dates,
  edit cohorts: List<Cohort>,
) -> Comparison {
  require histories.size == later.size

  days = dates.today - dates.cutoff
  var found = Comparison {}
  for i, expected in forecast.of_batch(model, histories, dates.cutoff, days) {
    (history, Sales { purchases, cents }) = (histories[i], later[i])
    found.bands[band_of(expected.active)].add(Band {
      customers: 1,
      returned: Int(purchases > 0),
      totals: Totals {
        forecast_purchases: expected.purchases,
        purchases,
        forecast_spending: expected.spending,
        cents,
      },
    })

    found.model_squares += (expected.purchases - F64(purchases)).powi(2)
    found.pace_squares += (pace(history, dates.cutoff) * F64(days) - F64(purchases)).powi(2)
    cohorts.push(Cohort {
      age: u32(dates.cutoff - history.first),
      repeats: u32(history.purchases - 1),
      active: expected.active,
      baskets: forecast.spending_on(expected.active, history, model),
    })
  }

  found
}

// A chance of exactly 1 goes in the top band.
fn band_of(chance: F64) -> Size {
  (chance * band_count).floor().to_int_clamped(0, band_count - 1)
}

// Repeat purchases per day, since their first.
fn pace(history: History, today: DayNumber) -> F64 {
  if history.purchases == 1 { 0.0 } else { F64(history.purchases - 1) / F64(today - history.first) }
}

// Customers who first bought on the same day, and have bought as often, can be expected to buy
// equally often if they're active. So the months are forecast for cohorts, which are far fewer.
data Cohort {
  age: u32,  // Days from their first purchase to the cutoff.
  repeats: u32,
  active: F64,   // The sum of their chances of being active.
  baskets: F64,  // The sum of each one's chance times their next basket.
}

// Each age has the sums of `active` and `baskets` for each count of repeats.
type Cohorts { by_age: Map<u32, List<(F64, F64)>> = Map() }

fn Cohorts.add(edit self, more: [Cohort]) {
  var at = 0
  while at < more.size {
    age = more[at].age
    edit sums = @by_age.get_or_insert(age, [])
    while more.get(at) is some(cohort) and cohort.age == age {
      if Int(cohort.repeats) >= sums.size { sums.grow_to(Int(cohort.repeats) + 1, (0.0, 0.0)) }
      sums[cohort.repeats].0 += cohort.active
      sums[cohort.repeats].1 += cohort.baskets
      at += 1
    }
  }
}

fn Cohorts.list(self) -> List<Cohort> {
  var found = List<Cohort>()
  for age, sums in @by_age {
    for repeats, (active, baskets) in sums {
      if active > 0.0 {
        found.push(Cohort { age, repeats: u32(repeats), active, baskets })
      }
    }
  }

  found
}

// Returns the purchases and the spending that are expected in the `days` after the cutoff.
fn expected_within(days: Days, model: Model, cohorts: [Cohort]) -> (F64, F64) {
  sums = parallel.map(cohorts.chunks(forecast.batch_size).list(), batch => {
    outlooks = batch.map(cohort => Outlook.of(cohort.repeats, cohort.age, days, model.rhythm))
    var purchases = 0.0, spending = 0.0
    for i, visits in forecast.purchases_if_active(outlooks, model.rhythm) {
      purchases += visits * batch[i].active
      spending += visits * batch[i].baskets
    }

    (purchases, spending)
  })

  (math.sum_of(sums, sum => sum.0), math.sum_of(sums, sum => sum.1))
}

fn by_month(model: Model, cohorts: [Cohort], ledger: Ledger) -> List<Month> {
  (cutoff, end) = (ledger.dates.cutoff, ledger.dates.today)
  var months = List<Month>(), done = cutoff, purchases_before = 0.0, spending_before = 0.0
  while done < end {
    first = Date.from_day_number(done + 1)
    last = min(first.year_month().last_day().day_number(), end)
    actual = sales_between(ledger, done + 1, last)
    (purchases, spending) = expected_within(last - cutoff, model, cohorts)
    totals = Totals {
      forecast_purchases: purchases - purchases_before,
      purchases: actual.purchases,
      forecast_spending: spending - spending_before,
      cents: actual.cents,
    }

    months.push(Month { first, last: Date.from_day_number(last), totals })
    (done, purchases_before, spending_before) = (last, purchases, spending)
  }

  months
}

fn sales_between(ledger: Ledger, first: DayNumber, last: DayNumber) -> Sales {
  var total = Sales {}
  for shard in ledger.shards {
    for day in first..=last {
      if shard.books.held_back.get(day) is some(sales) { total.add(sales) }
    }
  }

  total
}
