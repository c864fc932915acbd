expect "{Fraction(6, 8)} {Fraction(6, -8)} {Fraction(-6, -3)} {Fraction(0, -5)}" == "3/4 -3/4 2 0"
expect "{Fraction(Int.min_value(), -1)}" == "9223372036854775808"
expect Fraction(1, 3).to_float() == 1.0 / 3.0

test "a fraction beyond the range of floats converts to an infinity" {
  huge = Integer.from_int(10).pow(400)
  expect Fraction.of_big(huge, Integer.from_int(-3)).to_float() == -F64.infinity()
  expect Fraction.of_big(huge, huge.add_int(1)).to_float() == 1.0
}

type Top = Int where -60 <= it <= 60
type Bottom = Int where 1 <= it <= 60

test "arithmetic follows the school rules, in lowest terms" (a: Top, b: Bottom, c: Top, d: Bottom) {
  left = Fraction(a, b)
  right = Fraction(c, d)
  expect left.denominator.to_int() == b / a.gcd(b)
  expect left.add(right) == Fraction(a * d + c * b, b * d)
  expect left.sub(right) == Fraction(a * d - c * b, b * d)
  expect left.mul(right) == Fraction(a * c, b * d)
  expect left.compare(right) == (a * d - c * b).sign()
  if c != 0 { expect left.div(right) == Fraction(a * d, b * c) }
}

test "a share is from 0 to 1" (a: Top, b: Bottom) {
  expect Fraction(a, b).is_share() == (0 <= a <= b)
  expect Fraction(a, b).rest() == Fraction(b - a, b)
}
