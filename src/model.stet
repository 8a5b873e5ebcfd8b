// Fits the model to the orders up to a cutoff.
import parallel
import time { DayNumber }
import ./ledger { Ledger, Sales, Shard }
import ./likelihood { Sample }
import ./patterns { Patterns, Sorted }
import ./minimize { Reading, Vector, map_axes }
import ./rhythm { Pattern, Rhythm, max_parameter }

pub data Model { rhythm: Rhythm, mean_purchase: F64, customers: Size, log_likelihood: F64 }

pub table Unfit | message: Str {
  no_repeats    | "nobody had bought on two different days by the cutoff, so there's nothing to fit"
  unsettled     | "the fit didn't settle"
}

pub fn fit(ledger: Ledger) -> Model {
  var parts = List<Patterns>(), customers = 0, sales = Sales {}
  for part in take parallel.map(ledger.shards, shard => known_in(shard, ledger.dates.cutoff)) {
    customers += part.customers
    sales.add(part.sales)
    parts.push(take part.patterns)
  }

  if sales.purchases == customers { fail Unfit.no_repeats }

  sample = Sample.of(Sorted.of(parts))
  best = minimize.minimum(guess(), at => misfit(sample, customers, at)) else fail Unfit.unsettled
  Model {
    rhythm: rhythm_at(best),
    mean_purchase: F64(sales.cents) / 100.0 / F64(sales.purchases),
    customers,
    log_likelihood: sample.log_likelihood(rhythm_at(best)).value,
  }
}

// All that the fit is given about one shard's customers.
data Known { patterns: Patterns, customers: Size, sales: Sales }

fn known_in(shard: Shard, cutoff: DayNumber) -> Known {
  var patterns = Patterns.new(), customers: Size = 0, sales = Sales {}
  for (history, _) in shard.at_cutoff() {
    patterns.add(Pattern.of(history, cutoff))
    customers += 1
    sales.add(Sales { purchases: history.purchases, cents: history.cents })
  }

  Known { patterns, customers, sales }
}

// The search starts at a purchase a month, and one chance in four of dropping out.
fn guess() -> Vector { [0.0, F64(30.0).ln(), 0.0, F64(3.0).ln()] }

// A weak pull toward the guess settles whatever the data leaves open, as in a tiny shop, or one
// whose customers are all alike. It's a normal prior with this variance on each coordinate.
const prior_variance = 4.0

// The number to minimize, which is per customer so that its scale doesn't depend on the shop's.
fn misfit(sample: Sample, customers: Size, at: Vector) -> Reading {
  reading = sample.log_likelihood(rhythm_at(at))
  var value = -reading.value, gradient = [0.0; 4]
  for i, offset in minimize.plus(at, -1.0, guess()) {
    value += offset * offset / (2.0 * prior_variance)
    gradient[i] = offset / prior_variance - reading.gradient[i] * parameter_slope(at[i])
  }

  Reading {
    value: value / F64(customers),
    gradient: map_axes(gradient, slope => slope / F64(customers)),
  }
}

fn rhythm_at(at: Vector) -> Rhythm {
  [r, alpha, a, b] = map_axes(at, parameter)
  Rhythm { r, alpha, a, b }
}

// A coordinate is close to its parameter's logarithm, but levels off just inside a Parameter's
// range, so the search can go anywhere.
const max_log = max_parameter.ln() - 0.001

fn parameter(coordinate: F64) -> F64 { (max_log * (coordinate / max_log).tanh()).exp() }

fn parameter_slope(coordinate: F64) -> F64 {
  parameter(coordinate) * (1.0 - (coordinate / max_log).tanh().powi(2))
}
