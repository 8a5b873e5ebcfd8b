// Fits the model to the orders up to a cutoff.
import parallel
import time { DayNumber }
import ./accounts { Account, Summary, through }
import ./input { Money }
import ./ledger { AtCutoff, History, Ledger, Sales, Shard }
import ./likelihood { Sample }
import ./patterns { Patterns, Sorted }
import ./minimize { Reading, Vector, map_axes }
import ./names { Place }
import ./rhythm { Days, Pattern, Rhythm, max_days, max_parameter }
import ./trade

part proofs/model

pub data Model { rhythm: Rhythm, mean_purchase: F64, customers: Size, log_likelihood: F64 }

pub table Unfit | message: Str {
  no_repeats    | "nobody had bought on two different days by the cutoff, so there's nothing to fit"
  unsettled     | "the fit didn't settle"
}

// It leaves out those who were trade accounts at the cutoff. Going by who is one today would let
// later orders influence it.
pub fn fit(ledger: Ledger, trade_over: Money? = none) -> Model {
  fit_to(gather(ledger, trade_over))
}

// Two ledgers with the same orders through the cutoff get the same fit, to the last bit. It doesn't
// matter what else is in them, in what order the rows came, or how the names were hashed.
// - That a ledger is given each row of its file is only tested.
pub proof fn later_orders_never_influence_the_fit(one: Ledger, other: Ledger, trade_over: Money?) {
  spec cutoff = one.dates.cutoff

  require other.dates.cutoff == cutoff, one.has_snapshots(), other.has_snapshots()
  require is_permutation(through(one.orders(), cutoff), through(other.orders(), cutoff))

  claim if fit(one, trade_over) returns model and fit(other, trade_over) returns other_model {
    identical(model, other_model)
  }

  claim if fit(one, trade_over) fails reason and gather(other, trade_over) returns _ {
    fit(other, trade_over) fails reason
  }

  // Each ledger's histories at the cutoff sum up just those orders. So the two have the same ones,
  // in some order, and gathering them undoes that order.
  ledger.accounts_stop_at_the_cutoff(one)
  ledger.accounts_stop_at_the_cutoff(other)
  accounts.same_orders_same_accounts(
    one.accounts(),
    through(one.orders(), cutoff),
    other.accounts(),
    through(other.orders(), cutoff),
  )
  same_evidence(
    gather(one, trade_over),
    one.accounts(),
    gather(other, trade_over),
    other.accounts(),
    cutoff,
    trade_over,
  )
}

// Goes through those of a shard's customers who are in the fit, each with their history at the
// cutoff and their place.
pub type InFit { everyone: AtCutoff, trade_over: Money? }

pub inline fn InFit.of(shard: Shard, trade_over: Money?) -> InFit {
  claim result.remaining() == summaries(shard.accounts(), trade_over)

  InFit { everyone: shard.at_cutoff(), trade_over }
}

pub InFit is Iterator {
  inline fn next(edit self) -> (History, Place)? {
    claim (old self).remaining()
      == if result is some((history, _)) { [history.summary()] + @remaining() } else { [] }
    claim if result is none { @remaining().is_empty() }

    loop {
      invariant @remaining() == (old self).remaining()

      (history, _, place) = try @everyone.next()
      if not trade.is_trade(history, @trade_over) { return (history, place) }
    }
  }
}

// How many customers there are, and all that they had bought.
data Census { customers: Size = 0, sales: Sales = Sales {} }

inline fn Census.add(edit self, customers: Size, sales: Sales) {
  @customers += customers
  @sales.add(sales)
}

// All that the fit is given.
data Evidence { patterns: Sorted, census: Census }

fn gather(ledger: Ledger, trade_over: Money?) -> Evidence {
  claim result.is_from(summaries(ledger.accounts(), trade_over), ledger.dates.cutoff)

  cutoff = ledger.dates.cutoff
  found =
    parallel.filled_by(ledger.shards.size, i => known_in(ledger.shards[i], cutoff, trade_over))
  spec all = found
  prove every i, (patterns, counted) in all {
    are_from(patterns, counted, summaries(ledger.shards[i].accounts(), trade_over), cutoff)
  }

  var parts = List<Patterns>(), census = Census {}
  for i, (patterns, counted) in take found {
    spec done = first_summaries(ledger, i, trade_over)

    invariant parts.flat_map(one => one.added) == patterns_of(done, cutoff) and census.counts(done)

    proof next_summaries(ledger, i, trade_over)
    census.add(counted.customers, counted.sales)
    parts.push(patterns)
  }

  prove ledger.shards[..ledger.shards.size] == ledger.shards
  Evidence { patterns: Sorted.of(parts), census }
}

// Returns one shard's part of the evidence.
fn known_in(shard: Shard, cutoff: DayNumber, trade_over: Money?) -> (Patterns, Census) {
  claim are_from(result.0, result.1, summaries(shard.accounts(), trade_over), cutoff)

  var patterns = Patterns.new(), census = Census {}
  spec var done: List<Summary> = []
  for (history, _) in InFit.of(shard, trade_over) {
    invariant done + _rest.remaining() == summaries(shard.accounts(), trade_over)
    invariant are_from(patterns, census, done, cutoff)

    spec done = done + [history.summary()]
    patterns.add(Pattern.of(history, cutoff))
    census.add(1, Sales { purchases: history.purchases, cents: history.cents })
  }

  (patterns, census)
}

fn fit_to(take evidence: Evidence) -> Model {
  Evidence { patterns, census } = take evidence
  Census { customers, sales } = census
  if sales.purchases == customers { fail Unfit.no_repeats }

  sample = Sample.of(patterns)
  best = best_peak(sample, customers)
  Model {
    rhythm: rhythm_at(best),
    mean_purchase: F64(sales.cents) / 100.0 / F64(sales.purchases),
    customers,
    log_likelihood: sample.log_likelihood(rhythm_at(best)).value,
  }
}

// Those who bought just once may be slow buyers who are still there, or may have left at once. Or
// some may have left at once while the rest stay for good, so that a and b are both near 0. The
// likelihood often has a peak for each of the three, with valleys between, so each gets a search.
table Start      | at: Vector {
  few_leave      | [0.0, log_month, 2.0, 4.0]
  most_leave     | [2.0, 2.0 + log_month, -1.0, -3.0]
  loyal_regulars | [-2.0, log_month - 4.0, -8.0, -7.0]
}

const log_month = F64(30.0).ln()

data Peak { at: Vector, misfit: F64 }

// The first two searches have to settle, and the better of them stands unless the third clearly
// beats it. So the third can only improve on the fit, and it doesn't matter if it fails to settle.
fn best_peak(sample: Sample, customers: Size) -> Vector {
  first = search(:few_leave, sample, customers) else fail Unfit.unsettled
  second = search(:most_leave, sample, customers) else fail Unfit.unsettled
  third = search(:loyal_regulars, sample, customers)

  best = if second.misfit < first.misfit { second } else { first }
  if third is some(peak) and best.misfit - peak.misfit > rounding_gain { peak.at } else { best.at }
}

// Returns none if the search doesn't settle.
fn search(start: Start, sample: Sample, customers: Size) -> Peak? {
  at = try minimize.minimum(start.at, point => misfit(sample, customers, point))
  Peak { at, misfit: misfit(sample, customers, at).value }
}

// Two searches that end on the same peak differ by less than this, in misfit per customer.
const rounding_gain = 1e-10

// A purchase a month, and one chance in four of dropping out.
fn guess() -> Vector { [0.0, log_month, 0.0, F64(3.0).ln()] }

// A weak pull toward the guess settles whatever the data leaves open, as in a tiny shop, or one
// whose customers are all alike. It's a normal prior with this variance on each coordinate.
const prior_variance = 4.0

// The number to minimize, which is per customer so that its scale doesn't depend on the shop's.
fn misfit(sample: Sample, customers: Size, at: Vector) -> Reading {
  reading = sample.log_likelihood(rhythm_at(at))
  var value = -reading.value, gradient = [0.0; 4]
  for i, offset in minimize.plus(at, -1.0, guess()) {
    value += offset * offset / (2.0 * prior_variance)
    gradient[i] = offset / prior_variance - reading.gradient[i] * parameter_slope(at[i])
  }

  Reading {
    value: value / F64(customers),
    gradient: map_axes(gradient, slope => slope / F64(customers)),
  }
}

fn rhythm_at(at: Vector) -> Rhythm {
  [r, alpha, a, b] = map_axes(at, parameter)
  Rhythm { r, alpha, a, b }
}

// A coordinate is close to its parameter's logarithm, but levels off just inside a Parameter's
// range, so the search can go anywhere.
const max_log = max_parameter.ln() - 0.001

fn parameter(coordinate: F64) -> F64 { (max_log * (coordinate / max_log).tanh()).exp() }

fn parameter_slope(coordinate: F64) -> F64 {
  parameter(coordinate) * (1.0 - (coordinate / max_log).tanh().powi(2))
}
