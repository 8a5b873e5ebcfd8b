// How likely the customers' patterns are under a Rhythm. With x repeats, one customer's is
//
//     product over j < x of (r + j) / alpha * (b + j) / (a + b + j)
//       / (a + b + x)
//       * (1 + span / alpha) ^ -(r + x)
//       * (a + (b + x) * (1 + silence / (alpha + span)) ^ -(r + x))
//
// The first two lines depend only on x, so they're worked out once for each count. The vector loop
// does the other two.
import math
import parallel
import ./minimize { Reading }
import ./rhythm { Pattern, PatternRow, Rhythm, Row, lanes, zeros }

const rows_per_job = 512

// Each distinct pattern takes one lane, whose weight is the number of customers who share it.
data WeightedRow { patterns: PatternRow, weights: Row }

// The patterns are sorted, so that not even rounding depends on the order in which they came.
pub type Sample { rows: List<WeightedRow>, customers_by_repeats: List<Size> }

pub fn Sample.of(take patterns: List<Pattern>) -> Sample {
  parallel.sort_by(edit patterns, pattern => (pattern.repeats, pattern.span, pattern.silence))

  var customers_by_repeats = List<Size>()
  for pattern in patterns {
    customers_by_repeats.grow_to(pattern.repeats + 1, 0)
    customers_by_repeats[pattern.repeats] += 1
  }

  var rows = List<WeightedRow>()
  for groups in patterns.chunks_by(pattern => pattern).chunks(lanes) {
    var weights = zeros
    for k, group in groups { weights[k] = F64(group.size) }
    rows.push(WeightedRow { patterns: PatternRow.of(groups.map(group => group[0])), weights })
  }

  Sample { rows, customers_by_repeats }
}

// Returns the logarithm of the likelihood, and its gradient in r, alpha, a and b.
pub fn Sample.log_likelihood(self, model: Rhythm) -> Reading {
  var total = count_terms(@customers_by_repeats, model)
  for part in parallel.map(@rows.chunks(rows_per_job).list(), rows => timing_terms(rows, model)) {
    total.value += part.value
    total.gradient = minimize.plus(total.gradient, 1.0, part.gradient)
  }

  total
}

fn count_terms(customers_by_repeats: [Size], model: Rhythm) -> Reading {
  Rhythm { r, alpha, a, b } = model
  var value = 0.0, by_r = 0.0, by_alpha = 0.0, by_a = 0.0, by_b = 0.0, with_more = 0.0
  for repeats, customers in reverse customers_by_repeats {
    (x, with_as_many) = (F64(repeats), with_more + F64(customers))
    value += with_more * ((r + x) / alpha * (b + x)).ln() - with_as_many * (a + b + x).ln()
    by_r += with_more / (r + x)
    by_alpha -= with_more / alpha
    by_a -= with_as_many / (a + b + x)
    by_b += with_more / (b + x) - with_as_many / (a + b + x)
    with_more = with_as_many
  }

  Reading { value, gradient: [by_r, by_alpha, by_a, by_b] }
}

simd fn timing_terms(rows: [WeightedRow], model: Rhythm) -> Reading {
  Rhythm { r, alpha, a, b } = model
  var value = zeros, by_r = zeros, by_alpha = zeros, by_a = zeros, by_b = zeros
  for row in rows {
    for k in 0..lanes {
      x = row.patterns.repeats[k]
      span = row.patterns.span[k]
      silence = row.patterns.silence[k]
      weight = row.weights[k]

      (span_growth, silence_growth) = (span / alpha, silence / (alpha + span))
      (log_span, log_silence) = ((1.0 + span_growth).ln(), (1.0 + silence_growth).ln())
      quiet = (-(r + x) * log_silence).exp()  // The chance of this silence, if they're active.
      either = a + (b + x) * quiet
      share = weight / either
      active = share * (b + x) * quiet

      value[k] += weight * (either.ln() - (r + x) * log_span)
      by_r[k] -= weight * log_span + active * log_silence
      by_alpha[k] += (r + x) / (alpha + span)
        * (weight * span_growth + active * silence / (alpha + span + silence))
      by_a[k] += share
      by_b[k] += share * quiet
    }
  }

  Reading {
    value: math.sum(value),
    gradient: [math.sum(by_r), math.sum(by_alpha), math.sum(by_a), math.sum(by_b)],
  }
}
