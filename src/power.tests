fn expect_library_powers(bases: [F64], exponent: F64) {
  wholes = List.filled(bases.size, Size(exponent.floor().to_int_clamped(0, 5_000_000)))
  for i, found in raise_all(bases, wholes, Fraction.of(exponent)) {
    // Each squaring doubles the rounding that came before it.
    expected = min(bases[i].pow(exponent), max_power)
    expect (found / expected - 1.0).abs() <= (20.0 + exponent) * F64.epsilon()
  }
}

test "gives the library's powers" (sizes: [u32], whole: u8, part: u32) {
  bases = sizes.flat_map(size => [1.0 + F64(size) * 2000.0, 1.0 + F64(size) / 1e9].map(x => x))
  expect_library_powers(bases, F64(whole % 40) + F64(part) / F64(1 << 32))
}

test "and does so at the ends of their ranges" {
  for exponent in [0.0, 1e-6, 0.003_906_249, 0.5, 1.0 - 1e-16, 1.0, 2.2, 1e6 + 0.3, 4_652_424.0] {
    expect_library_powers([1.0, 1.0 + 1e-7, 1.000_01, 2.0, max_base], exponent)
  }
}

test "each base has its own exponent" {
  expect raise_all([4.0, 4.0, 9.0, 1.0], [0, 5, 1, 1000], Fraction.of(0.5))
    == [2.0, 2048.0, 27.0, 1.0]
}
