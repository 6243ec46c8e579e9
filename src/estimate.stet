// Vectors have no logarithm and no 128-bit product, so a row works in floats, with a bound on their
// error. That nearly always settles which whole number the exact code would get. In a lane where it
// doesn't, the exact code is asked.
import ./rows { Small }

pub data Estimate { whole: Small, is_doubtful: Bool }

// Rounds numbers down by adding a power of two that's larger than any of them, after which a
// float's bits are a fixed-point number. It also adds a margin that's more than the error. So if
// the fraction is then at least twice the margin, the exact number has the same whole part.
pub type Rounder { addend: F64, fraction_bits: Int where 0 <= it <= 52, sure_bits: u64 }

// It's for numbers from 0 to `most`, each within `error` of the exact one, and adds `offset` to
// them. If those are too large for a float to settle, every estimate is doubtful.
pub fn Rounder.new(offset: Int, most: F64, error: F64) -> Rounder {
  require offset >= 0

  whole_bits = min((F64(offset) + most + 2.0).to_int_clamped(0).bit_width(), 52)
  fraction_bits = 52 - whole_bits

  // In the fraction's units, one of which is for rounding the sum.
  margin_bits = error.ldexp(fraction_bits).ceil().to_int_clamped(0, 1 << 52).bit_width()
  margin = if most == 0.0 { 0.5 } else { F64(1).ldexp(margin_bits - fraction_bits) }
  Rounder {
    addend: F64(1 << whole_bits) + F64(offset) + margin,
    fraction_bits,
    sure_bits: ((u64(1) << fraction_bits) - 1) & ~((u64(2) << margin_bits) - 1),
  }
}

// Rounds down `a * b`.
pub inline fn Rounder.product(self, a: F64, b: F64) -> Estimate {
  bits = a.mul_add(b, @addend).bits()
  Estimate {
    whole: Int((bits & ((1 << 52) - 1)) >> @fraction_bits),
    is_doubtful: bits & @sure_bits == 0,
  }
}

// Chooses field by field, which vectors can do in each lane.
pub inline fn Rounder.either(is_first: Bool, first: Rounder, second: Rounder) -> Rounder {
  Rounder {
    addend: if is_first { first.addend } else { second.addend },
    fraction_bits: if is_first { first.fraction_bits } else { second.fraction_bits },
    sure_bits: if is_first { first.sure_bits } else { second.sure_bits },
  }
}

test "an estimate is doubtful if its error could cross a whole number" {
  rounder = Rounder.new(100, 8.0, 0.001)
  expect rounder.product(each(7.01, 7.5, 7.99), 1.0) == Estimate { whole: 107, is_doubtful: false }
  expect rounder.product(each(7.0, 7.0009, 7.999, -0.001), 1.0).is_doubtful
}

test "an estimate is doubtful if a float can't settle it" {
  expect Rounder.new(0, 8.0, 0.3).product(7.5, 1.0).is_doubtful
  expect Rounder.new(each(1 << 51, 1 << 60), 8.0, 0.0).product(7.5, 1.0).is_doubtful
  expect Rounder.new(0, 1e30, 0.0).product(each(7.5, 1e29), 1.0).is_doubtful
}

test "a number that can only be 0 is never doubtful" {
  expect Rounder.new(5, 0.0, 0.0).product(each(0.0, 36.0), 0.0)
    == Estimate { whole: 5, is_doubtful: false }
}
