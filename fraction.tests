expect "{Fraction(6, 8)} {Fraction(6, -8)} {Fraction(-6, -3)} {Fraction(0, -5)}" == "3/4 -3/4 2 0"
expect "{Fraction(Int.min_value(), -1)}" == "9223372036854775808"
expect Fraction(1, 3).to_float() == 1.0 / 3.0

test "a fraction beyond the range of floats converts to an infinity" {
  huge = Integer.from_int(10).pow(400)
  expect Fraction.of_big(huge, Integer.from_int(-3)).to_float() == -F64.infinity()
  expect Fraction.of_big(huge, huge.add_int(1)).to_float() == 1.0
}

type Top = Int where -60 <= it <= 60
type Bottom = Int where 1 <= it <= 60

test "arithmetic follows the school rules, in lowest terms" (a: Top, b: Bottom, c: Top, d: Bottom) {
  left = Fraction(a, b)
  right = Fraction(c, d)
  expect left.denominator.to_int() == b / a.gcd(b)
  expect left.add(right) == Fraction(a * d + c * b, b * d)
  expect left.sub(right) == Fraction(a * d - c * b, b * d)
  expect left.mul(right) == Fraction(a * c, b * d)
  expect left.compare(right) == (a * d - c * b).sign()
  if c != 0 { expect left.div(right) == Fraction(a * d, b * c) }
}

test "a share is from 0 to 1" (a: Top, b: Bottom) {
  expect Fraction(a, b).is_share() == (0 <= a <= b)
  expect Fraction(a, b).rest() == Fraction(b - a, b)
}

// A number of up to about 400 bits, with its sign. Products share factors far more often than sums.
data Large { factors: List<Int>, twos: u8 }

fn Large.integer(self) -> Integer {
  var product = Integer.from_int(1).shl(Int(@twos) % 130)
  for factor in @factors.first_items(4) {
    if factor != 0 { product = product.mul_int(factor) }
  }

  product
}

fn euclid(a: Nat, b: Nat) -> Nat {
  division = a.div_rem(b) else return a
  euclid(b, division.remainder)
}

fn is_lowest_form(found: Fraction, top: Integer, bottom: Integer) -> Bool {
  found.denominator.sign() > 0
    and found.numerator.mul(bottom) == top.mul(found.denominator)
    and euclid(found.numerator.magnitude, found.denominator.magnitude).to_u64() == 1
}

test "large fractions are in lowest terms, however they're made" (
  numbers: [Large; 5],
  offset: Top,
) {
  shared = numbers[4].integer()
  a = numbers[0].integer().add_int(offset).mul(shared)
  b = numbers[1].integer().mul(shared).mul(shared)
  c = numbers[2].integer()
  d = numbers[3].integer().mul(shared)
  left = Fraction.of_big(a, b)
  right = Fraction.of_big(c, d)
  expect is_lowest_form(left, a, b)
  expect is_lowest_form(left.rest(), b.sub(a), b)
  expect is_lowest_form(left.add(right), a.mul(d).add(c.mul(b)), b.mul(d))
  expect is_lowest_form(left.sub(right), a.mul(d).sub(c.mul(b)), b.mul(d))
  expect is_lowest_form(left.mul(right), a.mul(c), b.mul(d))
  expect is_lowest_form(left.div(right), a.mul(d), b.mul(c))
  expect left.add(right).sub(right) == left
  expect left.sub(left) == Fraction(0)
}

// Neighboring Fibonacci numbers have no common factor, and take a gcd the most steps.
test "a factor of thousands of bits cancels" {
  var before = Integer.from_int(1), last = Integer.from_int(1)
  for at in 1..=3000 {
    next = before.add(last)
    before = last
    last = next
    if at % 100 != 0 { continue }
    factor = Integer.from_int(3).pow(at).add_int(2)
    reduced = Fraction.of_big(before.mul(factor), last.mul(factor))
    expect reduced.numerator == before and reduced.denominator == last
  }
}
