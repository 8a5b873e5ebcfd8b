import ./rhythm { Pattern }
import ./samples { Exponent, is_close, pattern_of, rhythm_of, sample_of }

// The likelihood as the paper writes it, with gamma and beta functions.
fn plain_log_likelihood(patterns: [Pattern], parameters: [F64; 4]) -> F64 {
  [r, alpha, a, b] = parameters
  math.sum_of(patterns, pattern => {
    (x, latest, age) =
      (F64(pattern.repeats), F64(pattern.span), F64(pattern.span + pattern.silence))
    shared = (r + x).ln_gamma() - r.ln_gamma() + r * alpha.ln() - ln_beta(a, b)
    stayed = ln_beta(a, b + x + 1.0) - (r + x) * (alpha + age).ln()
    left = ln_beta(a + 1.0, b + x) - (r + x) * (alpha + latest).ln()
    shared + max(stayed, left) + (-(stayed - left).abs()).exp().log1p()
  })
}

fn ln_beta(a: F64, b: F64) -> F64 { a.ln_gamma() + b.ln_gamma() - (a + b).ln_gamma() }

fn expect_plain_answers(patterns: [Pattern], model: Rhythm) {
  found = sample_of(patterns).log_likelihood(model)
  parameters: [F64; 4] = [model.r, model.alpha, model.a, model.b]
  expect is_close(found.value, plain_log_likelihood(patterns, parameters), 1e-10)

  for i in 0..4 {
    // A fourth-order difference, since a plain one is too rough where large slopes cancel.
    var rise = 0.0
    for (step, weight) in [(-2.0, 1.0), (-1.0, -8.0), (1.0, 8.0), (2.0, -1.0)] {
      var moved = copy parameters
      moved[i] *= 1.0 + step * 1e-3
      rise += weight / 12.0 * plain_log_likelihood(patterns, moved)
    }

    expect is_close(found.gradient[i] * parameters[i], rise / 1e-3, 1e-5)
  }
}

test "the vector loop gives the paper's likelihood, and its slopes" (
  customers: [(u8, u8, u8)],
  exponents: [Exponent; 4],
) {
  patterns = customers.map(((repeats, gap, silence)) => pattern_of(repeats, gap, silence))
  expect_plain_answers(patterns, rhythm_of(exponents))
}

test "and does so over several jobs, with patterns that repeat" {
  patterns = List.filled_by(9001, i => pattern_of(u8(i % 31), 16, u8(i % 251)))
  expect_plain_answers(patterns, Rhythm { r: 0.5, alpha: 20.0, a: 0.8, b: 3.0 })
}

test "a daily shopper who left years ago doesn't overflow" {
  patterns = [Pattern { repeats: 3000, span: 3000, silence: 30_000 }]
  expect_plain_answers(patterns, Rhythm { r: 0.5, alpha: 20.0, a: 0.8, b: 3.0 })
}
