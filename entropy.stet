// The sum behind both Theil indexes. It's the only place where the package takes a logarithm.

import big { Integer }

// Returns x ln(x / y) - x + y, for the shares x = a / whole and y = b / whole.
//
// Over shares that each add up to 1, `- x + y` adds up to nothing. It's there so that no term is
// negative, and a sum that's close to 0 keeps its digits.
internal fn divergence(a: Integer, b: Integer, whole: Integer) -> F64 {
  require not a.negative, b.sign() > 0

  if a.is_zero() { return quotient(b, whole) }
  gap = a.sub(b)
  if gap.magnitude.shl(1).compare(b.magnitude) <= 0 {
    return quotient(b, whole) * divergence_near_one(quotient(gap, b))
  }

  // Shares near the smallest float have so few digits that this can round to just below 0.
  max(quotient(a, whole) * log_of_ratio(a, b) - quotient(gap, whole), 0.0)
}

// Returns (1 + d) ln(1 + d) - d by its series, since that subtraction would cancel most digits.
// With d within 1/2 of 0, the terms that are left out are too small for an F64 to show.
fn divergence_near_one(d: F64) -> F64 {
  var sum = 0.0
  for k in reverse 2..48 { sum = 1.0 / F64(k * (k - 1)) - d * sum }
  d * d * sum
}

// Returns ln(a / b), even where a / b is beyond an F64's range.
fn log_of_ratio(a: Integer, b: Integer) -> F64 {
  bits = a.magnitude.bit_length() - b.magnitude.bit_length()
  if bits.abs() < 1000 { return quotient(a, b).ln() }
  near_one = if bits > 0 { quotient(a, b.shl(bits)) } else { quotient(a.shl(-bits), b) }
  near_one.ln() + F64(bits) * 2.0.ln()
}

fn quotient(a: Integer, b: Integer) -> F64 {
  a.divide_to_float(b) else panic("the divisor isn't 0, and the quotient is below 2^1000")
}
