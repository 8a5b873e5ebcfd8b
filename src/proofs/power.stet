// Each loop that works out a power, one step at a time, and why no step lets a larger base fall
// behind.
part of power

spec fn Fraction.power_of(self, base: F64) -> F64 {
  times(
    @with_roots(base, root_count),
    @last_terms(1.0 - 1.0 / nth_root(base, root_count), term_count),
  )
}

spec fn nth_root(base: F64, n: Int) -> F64 {
  if n <= 0 { base } else { nth_root(base, n - 1).sqrt() }
}

spec fn Fraction.with_roots(self, base: F64, n: Int) -> F64 {
  if not (0 < n <= root_count) { return 1.0 }
  power = @with_roots(base, n - 1)
  if @digits[n - 1] { times(power, nth_root(base, n)) } else { power }
}

spec fn Fraction.last_terms(self, t: F64, n: Int) -> F64 {
  if 0 < n <= term_count { @last_terms(t, n - 1) * t + @terms[term_count - n] } else { 0.0 }
}

spec fn with_whole(power: F64, base: F64, whole: Int) -> F64 {
  decreases whole

  if whole <= 0 { return power }
  with_whole(if whole % 2 == 1 { times(power, base) } else { power }, times(base, base), whole / 2)
}

proof fn times_rises(low: F64, high: F64, low_factor: F64, high_factor: F64) {
  require is_rise(low, high), is_rise(low_factor, high_factor)
  claim is_rise(times(low, low_factor), times(high, high_factor))
}

// A square root halves the gap between two numbers, and its rounding takes a little more.
const gaps = [
  1.000_000_1, 1.000_000_04, 1.000_000_016, 1.000_000_006, 1.000_000_002, 1.000_000_000_8,
  1.000_000_000_3, 1.000_000_000_1, 1.000_000_000_04,
]

spec fn are_apart(low: F64, high: F64, n: Int) -> Bool {
  0 <= n <= root_count and 1.0 <= low <= high <= max_base and low * gaps[n] <= high
}

proof fn roots_stay_apart(low: F64, high: F64, n: Int) {
  require are_apart(low, high, n), n < root_count
  claim are_apart(low.sqrt(), high.sqrt(), n + 1)
}

proof fn roots_rise(fraction: Fraction, low: F64, high: F64, n: Int) {
  require are_apart(low, high, 0), 0 <= n <= root_count
  decreases n
  claim are_apart(nth_root(low, n), nth_root(high, n), n)
  claim is_rise(fraction.with_roots(low, n), fraction.with_roots(high, n))

  if n > 0 {
    roots_rise(fraction, low, high, n - 1)
    roots_stay_apart(nth_root(low, n - 1), nth_root(high, n - 1), n - 1)
    times_rises(
      fraction.with_roots(low, n - 1),
      fraction.with_roots(high, n - 1),
      nth_root(low, n),
      nth_root(high, n),
    )
  }
}

proof fn terms_rise(fraction: Fraction, low: F64, high: F64, n: Int) {
  require 0.0 <= low <= high <= 1.0, 0 <= n <= term_count
  decreases n
  claim 0.0 <= fraction.last_terms(low, n) <= fraction.last_terms(high, n) <= 2.0 * F64(n)

  if n > 0 {
    terms_rise(fraction, low, high, n - 1)
    term_rises(
      fraction.last_terms(low, n - 1),
      fraction.last_terms(high, n - 1),
      low,
      high,
      fraction.terms[term_count - n],
      n,
    )
  }
}

proof fn term_rises(low_sum: F64, high_sum: F64, low: F64, high: F64, term: F64, n: Int) {
  require 0 < n <= term_count, 0.0 <= low_sum <= high_sum <= 2.0 * F64(n - 1)
  require 0.0 <= low <= high <= 1.0, 0.0 <= term <= 1.0
  claim 0.0 <= low_sum * low + term <= high_sum * high + term <= 2.0 * F64(n)
}

proof fn whole_rises(low: F64, high: F64, low_base: F64, high_base: F64, whole: Int) {
  require is_rise(low, high), is_rise(low_base, high_base)
  decreases whole
  claim is_rise(with_whole(low, low_base, whole), with_whole(high, high_base, whole))

  if whole > 0 {
    (low_square, high_square) = (times(low_base, low_base), times(high_base, high_base))
    if whole % 2 == 1 {
      whole_rises(times(low, low_base), times(high, high_base), low_square, high_square, whole / 2)
    } else {
      whole_rises(low, high, low_square, high_square, whole / 2)
    }
  }
}
