// Inputs that several modules' tests share.
import ./rhythm { Pattern, Rhythm }

// Each parameter is a power of 2, from 1/16 to 256.
pub type Exponent = Int where -4 <= it <= 8

pub fn rhythm_of(exponents: [Exponent; 4]) -> Rhythm {
  [r, alpha, a, b] = exponents.map(exponent => F64(2.0).powi(exponent)) else panic("there are 4")
  Rhythm { r, alpha, a, b }
}

pub fn pattern_of(repeats: u8, gap: u8, silence: u8) -> Pattern {
  Pattern { repeats, span: Int(repeats) * (1 + gap / 16), silence }
}

pub fn is_close(found: F64, expected: F64, tolerance: F64) -> Bool {
  (found - expected).abs() <= tolerance * (1.0 + expected.abs())
}
