// How likely the customers' patterns are under a Rhythm. With x repeats, one customer's is
//
//     product over j < x of (r + j) / alpha * (b + j) / (a + b + j)
//       / (a + b + x)
//       * (1 + span / alpha) ^ -(r + x)
//       * (a + (b + x) * (1 + silence / (alpha + span)) ^ -(r + x))
//
// The first two lines depend only on x, so they're worked out once for each count. The vector loop
// does the other two.
import math
import parallel
import ./minimize { Reading }
import ./patterns { Sorted, day_bits }
import ./rhythm { Rhythm, lanes, zeros }

const rows_per_job = 512

// Each distinct pattern takes one lane, whose weight is the number of customers who share it.
type Counts = [u32; lanes]
data WeightedRow { repeats: Counts, span: Counts, silence: Counts, weights: Counts }

pub type Sample { rows: List<WeightedRow>, customers_by_repeats: List<Size> }

pub fn Sample.of(take patterns: Sorted) -> Sample {
  var groups = List<Group>()
  for timings in take patterns.into_groups() { groups.push(Group { timings }) }
  customers_by_repeats: List<Size> = groups.map(group => group.timings.size)
  groups.parallel_each((_, edit group) => group.count())

  nobody: Counts = [0; lanes]
  blank = WeightedRow { repeats: nobody, span: nobody, silence: nobody, weights: nobody }
  var rows = List.filled(groups.sum(group => group.distinct.size).ceil_div(lanes), blank), at = 0
  for repeats, group in take groups {
    for timing in group.distinct {
      edit row = rows[at / lanes]
      k = at % lanes
      (row.repeats[k], row.weights[k]) = (u32(repeats), timing.customers)
      (row.span[k], row.silence[k]) = (timing.span, timing.silence)
      at += 1
    }
  }

  Sample { rows, customers_by_repeats }
}

// The customers with one count of repeats. `count` moves them from `timings` to `distinct`.
data Group { timings: List<u64>, distinct: List<Timing> = [] }
data Timing { span: u32, silence: u32, customers: u32 }

fn Group.count(edit self) {
  timings = @timings.take()
  var start = 0
  for i, timing in timings {
    if timings.get(i + 1) == timing { continue }
    @distinct.push(Timing {
      span: u32(timing >> day_bits),
      silence: u32(timing % (1 << day_bits)),
      customers: u32(i + 1 - start),
    })

    start = i + 1
  }
}

// Returns the logarithm of the likelihood, and its gradient in r, alpha, a and b.
pub fn Sample.log_likelihood(self, model: Rhythm) -> Reading {
  var total = count_terms(@customers_by_repeats, model)
  for part in parallel.map(@rows.chunks(rows_per_job).list(), rows => timing_terms(rows, model)) {
    total.value += part.value
    total.gradient = minimize.plus(total.gradient, 1.0, part.gradient)
  }

  total
}

fn count_terms(customers_by_repeats: [Size], model: Rhythm) -> Reading {
  Rhythm { r, alpha, a, b } = model
  var value = 0.0, by_r = 0.0, by_alpha = 0.0, by_a = 0.0, by_b = 0.0, with_more = 0.0
  for repeats, customers in reverse customers_by_repeats {
    (x, with_as_many) = (F64(repeats), with_more + F64(customers))
    value += with_more * ((r + x) / alpha * (b + x)).ln() - with_as_many * (a + b + x).ln()
    by_r += with_more / (r + x)
    by_alpha -= with_more / alpha
    by_a -= with_as_many / (a + b + x)
    by_b += with_more / (b + x) - with_as_many / (a + b + x)
    with_more = with_as_many
  }

  Reading { value, gradient: [by_r, by_alpha, by_a, by_b] }
}

// Each step has a loop of its own over a few rows, so that the processor can overlap the rows.
const rows_per_step = 16

simd fn timing_terms(rows: [WeightedRow], model: Rhythm) -> Reading {
  Rhythm { r, alpha, a, b } = model
  var value = zeros, by_r = zeros, by_alpha = zeros, by_a = zeros, by_b = zeros
  var span_growth = [zeros; rows_per_step], log_span = [zeros; rows_per_step]
  var log_silence = [zeros; rows_per_step], log_either = [zeros; rows_per_step]
  var quiet = [zeros; rows_per_step]  // The chance of this silence, if they're active.
  for batch in rows.chunks(rows_per_step) {
    for i, row in batch {
      for k in 0..lanes {
        span_growth[i][k] = F64(row.span[k]) / alpha
        log_span[i][k] = (1.0 + span_growth[i][k]).ln()
      }
    }

    for i, row in batch {
      for k in 0..lanes {
        log_silence[i][k] = (1.0 + F64(row.silence[k]) / (alpha + F64(row.span[k]))).ln()
      }
    }

    for i, row in batch {
      for k in 0..lanes {
        quiet[i][k] = (-(r + F64(row.repeats[k])) * log_silence[i][k]).exp()
      }
    }

    for i, row in batch {
      for k in 0..lanes {
        log_either[i][k] = (a + (b + F64(row.repeats[k])) * quiet[i][k]).ln()
      }
    }

    for i, row in batch {
      for k in 0..lanes {
        (x, weight) = (F64(row.repeats[k]), F64(row.weights[k]))
        (span, silence) = (F64(row.span[k]), F64(row.silence[k]))
        share = weight / (a + (b + x) * quiet[i][k])
        active = share * (b + x) * quiet[i][k]

        value[k] += weight * (log_either[i][k] - (r + x) * log_span[i][k])
        by_r[k] -= weight * log_span[i][k] + active * log_silence[i][k]
        by_alpha[k] += (r + x) / (alpha + span)
          * (weight * span_growth[i][k] + active * silence / (alpha + span + silence))
        by_a[k] += share
        by_b[k] += share * quiet[i][k]
      }
    }
  }

  Reading {
    value: math.sum(value),
    gradient: [math.sum(by_r), math.sum(by_alpha), math.sum(by_a), math.sum(by_b)],
  }
}
