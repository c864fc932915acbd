// Exact fractions of any size, in which the package gives its shares and Gini indexes.

part proofs/fraction, proofs/lowest

import big { Integer, Nat }

// A fraction is always in lowest terms, so `==` compares values.
pub type Fraction { pub readonly numerator: Integer, pub readonly denominator: Integer }
  claim @bottom() > 0
  claim if gcd_is_right() { are_coprime(@top(), @bottom()) }

// `Nat.gcd` has no claims, so lowest terms are proved on the condition that it's right: its result
// is a sum of multiples of its arguments. That the result divides them is checked on every call.
pub spec fn gcd_is_right() -> Bool {
  opaque

  every a: Nat {
    every b: Nat {
      if a.gcd(b) returns common { is_combination(common.value(), a.value(), b.value()) }
    }
  }
}

// By Bézout's identity, two numbers have no common factor exactly when 1 is such a sum.
spec fn are_coprime(a: Int, b: Int) -> Bool { is_combination(1, a, b) }

spec data Multipliers { a: Int, b: Int }

spec fn is_combination(sum: Int, a: Int, b: Int) -> Bool {
  opaque

  any times: Multipliers { times.give(sum, a, b) }
}

spec fn Multipliers.give(self, sum: Int, a: Int, b: Int) -> Bool { @a * a + @b * b == sum }

pub spec fn Fraction.top(self) -> Int { @numerator.value() }
pub spec fn Fraction.bottom(self) -> Int { @denominator.value() }

// Whether the fraction's value is top / bottom.
pub spec fn Fraction.is_ratio(self, top: Int, bottom: Int) -> Bool {
  @top() * bottom == top * @bottom()
}

// These two need a `bottom` that's above 0.
pub spec fn Fraction.is_at_most(self, top: Int, bottom: Int) -> Bool {
  bottom > 0 and @top() * bottom <= top * @bottom()
}

pub spec fn Fraction.is_at_least(self, top: Int, bottom: Int) -> Bool {
  bottom > 0 and @top() * bottom >= top * @bottom()
}

pub spec fn Fraction.is_below(self, other: Fraction) -> Bool {
  @top() * other.bottom() < other.top() * @bottom()
}

pub spec fn Fraction.is_times(self, other: Fraction, factor: Int) -> Bool {
  @is_ratio(other.top() * factor, other.bottom())
}

internal spec fn Fraction.is_quotient(self, a: Fraction, b: Fraction) -> Bool {
  @is_ratio(a.top() * b.bottom(), a.bottom() * b.top())
}

// Whether this is a / b, or none if b is 0.
pub spec fn is_quotient_if_any(found: Fraction?, a: Fraction, b: Fraction) -> Bool {
  if found is some(quotient) { b.top() != 0 and quotient.is_quotient(a, b) } else { b.top() == 0 }
}

pub Fraction is Equal

pub Fraction is Shown {
  fn text(self) -> Text {
    if @denominator.to_int() == 1 { "{@numerator}" } else { "{@numerator}/{@denominator}" }
  }
}

pub fn Fraction.new(numerator: Int, denominator: Int = 1) -> Fraction {
  require denominator != 0

  claim result.is_ratio(numerator, denominator)

  Fraction.of_big(Integer.from_int(numerator), Integer.from_int(denominator))
}

pub fn Fraction.of_big(numerator: Integer, denominator: Integer) -> Fraction {
  require not denominator.is_zero()

  claim result.is_ratio(numerator.value(), denominator.value())

  greatest = gcd(numerator, denominator)
  common = greatest.mul_int(denominator.sign())
  top = divide_exactly(numerator, common)
  bottom = divide_exactly(denominator, common)
  proof if gcd_is_right() {
    signs_are_ignored(
      greatest.value(),
      numerator.value(),
      denominator.value(),
      common.value(),
      numerator.value(),
      denominator.value(),
    )
    quotients_are_coprime(
      common.value(),
      numerator.value(),
      denominator.value(),
      top.value(),
      bottom.value(),
    )
  }

  Fraction { numerator: top, denominator: bottom }
}

internal fn Fraction.whole(take number: Integer) -> Fraction {
  claim result.top() == (old number).value() and result.bottom() == 1

  proof combine(1, number.value(), 1, 0, 1)
  Fraction { numerator: number, denominator: Integer.from_int(1) }
}

// Returns true if the fraction is from 0 to 1.
pub fn Fraction.is_share(self) -> Bool {
  claim result == (0 <= @top() <= @bottom())

  prove if @numerator.negative { not @numerator.is_zero() }
  not @numerator.negative and @numerator.compare(@denominator) <= 0
}

// Returns true if the fraction is above 0 and below 1.
internal fn Fraction.is_inner_share(self) -> Bool {
  claim result == (0 < @top() < @bottom())

  @numerator.sign() > 0 and @numerator.compare(@denominator) < 0
}

// Returns 1 minus this fraction.
internal fn Fraction.rest(self) -> Fraction {
  claim result.top() == @bottom() - @top() and result.bottom() == @bottom()

  proof if gcd_is_right() {
    signs_are_ignored(1, @top(), @bottom(), 1, -@top(), @bottom())
    multiples_are_ignored(-@top(), @bottom(), 1)
  }

  Fraction { numerator: @denominator.sub(@numerator), denominator: @denominator }
}

pub fn Fraction.add(self, other: Fraction) -> Fraction {
  claim result.is_ratio(
    @top() * other.bottom() + other.top() * @bottom(),
    @bottom() * other.bottom(),
  )

  // Only a factor that the denominators share can cancel. Looking for no other keeps a long sum
  // fast, since each gcd then has one small argument.
  shared = gcd(@denominator, other.denominator)
  own = divide_exactly(@denominator, shared)
  others = divide_exactly(other.denominator, shared)
  sum = @numerator.mul(others).add(other.numerator.mul(own))
  common = gcd(sum, shared)
  top = divide_exactly(sum, common)
  kept = divide_exactly(shared, common)
  proof if gcd_is_right() {
    sum_is_in_lowest_terms(
      self,
      other,
      shared.value(),
      own.value(),
      others.value(),
      common.value(),
      top.value(),
      kept.value(),
    )
  }

  Fraction { numerator: top, denominator: own.mul(others.mul(kept)) }
}

pub fn Fraction.sub(self, other: Fraction) -> Fraction {
  claim result.is_ratio(
    @top() * other.bottom() - other.top() * @bottom(),
    @bottom() * other.bottom(),
  )

  proof if gcd_is_right() {
    signs_are_ignored(1, other.top(), other.bottom(), 1, -other.top(), other.bottom())
  }

  @add(Fraction { numerator: other.numerator.neg(), denominator: other.denominator })
}

pub fn Fraction.mul(self, other: Fraction) -> Fraction {
  claim result.is_ratio(@top() * other.top(), @bottom() * other.bottom())

  Fraction.of_big(@numerator.mul(other.numerator), @denominator.mul(other.denominator))
}

pub fn Fraction.div(self, other: Fraction) -> Fraction {
  require not other.numerator.is_zero()

  claim result.is_ratio(@top() * other.bottom(), @bottom() * other.top())

  Fraction.of_big(@numerator.mul(other.denominator), @denominator.mul(other.numerator))
}

internal fn Fraction.checked_div(self, other: Fraction) -> Fraction? {
  claim is_quotient_if_any(result, self, other)

  if other.numerator.is_zero() { none } else { @div(other) }
}

// Returns -1, 0 or 1, as this fraction is less than, equal to or greater than the other.
pub fn Fraction.compare(self, other: Fraction) -> Int {
  claim result == (@top() * other.bottom() - other.top() * @bottom()).sign()

  @numerator.mul(other.denominator).compare(other.numerator.mul(@denominator))
}

// Returns the nearest F64, which is an infinity if the fraction is beyond an F64's range.
pub fn Fraction.to_float(self) -> F64 {
  @numerator.divide_to_float(@denominator) else F64.infinity().copysign(F64(@numerator.sign()))
}

fn gcd(a: Integer, b: Integer) -> Integer {
  claim result.value() >= 0
  claim if gcd_is_right() { is_combination(result.value(), a.value(), b.value()) }

  common = a.magnitude.gcd(b.magnitude)
  proof if gcd_is_right() {
    signs_are_ignored(
      common.value(),
      a.magnitude.value(),
      b.magnitude.value(),
      common.value(),
      a.value(),
      b.value(),
    )
  }

  common.to_integer()
}

fn divide_exactly(multiple: Integer, factor: Integer) -> Integer {
  claim factor.value() != 0 and result.value() * factor.value() == multiple.value()

  division = multiple.div_rem_truncated(factor) else panic("a common factor is never 0")
  if not division.remainder.is_zero() { panic("a common factor leaves no remainder") }
  division.quotient
}
