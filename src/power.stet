// Raises numbers to a power, so that a larger base never gives a smaller result, even after
// rounding. The library's `ln`, `exp` and `pow` don't promise that. This uses only square roots,
// and sums and products that all move the same way.

part proofs/power

// A larger result is given as this.
pub const max_power = 1e29

pub const max_base = 1e13

// An exponent from 0 up to 1. Its first binary digits each stand for a repeated square root. What's
// left of it is applied to the last of those, as a series with no negative terms.
pub type Fraction { digits: [Bool; root_count], terms: [F64; term_count] }
  claim every term in @terms { 0.0 <= term <= 1.0 }

// The last root is under 1.13, so the terms that are left out come to less than 1e-16.
const root_count = 8
const term_count = 17

// Leaves out the exponent's whole part.
pub fn Fraction.of(exponent: F64) -> Fraction {
  require 0.0 <= exponent <= 1e9
  claim never panics

  var rest = exponent - exponent.floor(), digits = [false; root_count], terms = [1.0; term_count]
  for edit digit in digits {
    digit = 2.0 * rest >= 1.0
    rest = if digit { 2.0 * rest - 1.0 } else { 2.0 * rest }
  }

  // The binomial series of (1 - t) ^ -rest.
  for n in 1..term_count { terms[n] = next_term(terms[n - 1], rest, n) }

  Fraction { digits, terms }
}

fn next_term(last: F64, rest: F64, n: Int) -> F64 {
  require 0.0 <= last <= 1.0, 0.0 <= rest <= 1.0, 0 < n < term_count
  claim 0.0 <= result <= 1.0 by { cases n }

  last * (rest + F64(n - 1)) / F64(n)
}

// The base, raised to `whole` plus the fraction.
pub spec fn raised(base: F64, whole: Int, fraction: Fraction) -> F64 {
  opaque
  with_whole(fraction.power_of(base), base, whole)
}

pub simd fn raise_all(bases: [F64], wholes: [Size], fraction: Fraction) -> List<F64> {
  require wholes.size == bases.size
  claim result.size == bases.size
  claim every i, base in bases { identical(result[i], raised(base, wholes[i], fraction)) }

  var powers = fraction.raise_all(bases), squares = copy bases
  var left: List<Size> = copy wholes, most = wholes.max() else 0
  while most > 0 {
    invariant every i, base in bases {
      left[i] <= most
        and identical(with_whole(powers[i], squares[i], left[i]), raised(base, wholes[i], fraction))
    }

    use_last_digit(edit powers, edit squares, edit left)
    most /= 2
  }

  powers
}

inline fn use_last_digit(edit powers: [F64], edit squares: [F64], edit left: [Size]) {
  require squares.size == powers.size, left.size == powers.size
  claim every i in 0..powers.size {
    left[i] == (old left)[i] / 2
      and identical(
        with_whole(powers[i], squares[i], left[i]),
        with_whole((old powers)[i], (old squares)[i], (old left)[i]),
      )
  }

  for i in 0..powers.size {
    powers[i] = if left[i] % 2 == 1 { times(powers[i], squares[i]) } else { powers[i] }
    squares[i] = times(squares[i], squares[i])
    left[i] /= 2
  }
}

// Each step is a loop of its own over all the bases, so that it can use vectors.
inline fn Fraction.raise_all(self, bases: [F64]) -> List<F64> {
  claim result.size == bases.size
  claim every i, base in bases { identical(result[i], @power_of(base)) }

  var roots = copy bases, powers = List.filled(bases.size, 1.0), sums = List.filled(bases.size, 0.0)
  for n, digit in @digits {
    invariant every i, base in bases {
      identical(roots[i], nth_root(base, n)) and identical(powers[i], @with_roots(base, n))
    }

    for edit root in roots { root = root.sqrt() }
    if digit {
      for i, edit power in powers { power = times(power, roots[i]) }
    }
  }

  ts = roots.map(root => 1.0 - 1.0 / root)
  for n in 0..term_count {
    invariant every i, t in ts { identical(sums[i], @last_terms(t, n)) }

    term = @terms[term_count - 1 - n]
    for i, edit sum in sums { sum = sum * ts[i] + term }
  }

  for i, edit power in powers { power = times(power, sums[i]) }
  powers
}

inline fn times(one: F64, other: F64) -> F64 {
  product = one * other
  if product < max_power { product } else { max_power }
}

// The bases have to differ by more than the square roots' rounding could undo.
pub proof fn never_falls(low: F64, high: F64, whole: Size, fraction: Fraction) {
  require 1.0 <= low <= max_base, 1.0 <= high <= max_base, low * 1.000_000_1 <= high
  claim is_rise(raised(low, whole, fraction), raised(high, whole, fraction))

  roots_rise(fraction, low, high, root_count)
  (low_root, high_root) = (nth_root(low, root_count), nth_root(high, root_count))
  terms_rise(fraction, 1.0 - 1.0 / low_root, 1.0 - 1.0 / high_root, term_count)
  times_rises(
    fraction.with_roots(low, root_count),
    fraction.with_roots(high, root_count),
    fraction.last_terms(1.0 - 1.0 / low_root, term_count),
    fraction.last_terms(1.0 - 1.0 / high_root, term_count),
  )
  whole_rises(fraction.power_of(low), fraction.power_of(high), low, high, whole)
}

pub spec fn is_rise(low: F64, high: F64) -> Bool { 0.0 <= low <= high <= max_power }
