// Why a fraction is always in lowest terms, and why that lets `==` compare values.

part of fraction

proof fn combine(sum: Int, a: Int, b: Int, a_times: Int, b_times: Int) {
  require a_times * a + b_times * b == sum

  claim is_combination(sum, a, b)

  prove Multipliers { a: a_times, b: b_times }.give(sum, a, b)
}

proof fn signs_are_ignored(sum: Int, a: Int, b: Int, new_sum: Int, new_a: Int, new_b: Int) {
  require is_combination(sum, a, b),
    new_sum.abs() == sum.abs(),
    new_a.abs() == a.abs(),
    new_b.abs() == b.abs()

  claim is_combination(new_sum, new_a, new_b)

  prove every times: Multipliers {
    if times.give(sum, a, b) { is_combination(new_sum, new_a, new_b) }
  } by {
    combine(
      new_sum,
      new_a,
      new_b,
      if (new_sum == sum) == (new_a == a) { times.a } else { -times.a },
      if (new_sum == sum) == (new_b == b) { times.b } else { -times.b },
    )
  }
}

proof fn multiples_are_ignored(a: Int, b: Int, count: Int) {
  require are_coprime(a, b)

  claim are_coprime(a + count * b, b)

  prove every times: Multipliers {
    if times.give(1, a, b) { are_coprime(a + count * b, b) }
  } by {
    combine(1, a + count * b, b, times.a, times.b - times.a * count)
  }
}

proof fn quotients_are_coprime(common: Int, a: Int, b: Int, a_part: Int, b_part: Int) {
  require is_combination(common, a, b), common != 0, a_part * common == a, b_part * common == b

  claim are_coprime(a_part, b_part)
}

// This also swaps the two.
proof fn factors_stay_coprime(a: Int, b: Int, factor: Int, other_factor: Int) {
  require are_coprime(a, b), a == factor * other_factor

  claim are_coprime(b, factor)

  prove every times: Multipliers {
    if times.give(1, a, b) { are_coprime(b, factor) }
  } by {
    combine(1, b, factor, times.b, times.a * other_factor)
  }
}

proof fn products_stay_coprime(a: Int, b: Int, c: Int) {
  require are_coprime(a, b), are_coprime(a, c)

  claim are_coprime(a, b * c)

  prove every p: Multipliers {
    every q: Multipliers {
      if p.give(1, a, b) and q.give(1, a, c) { are_coprime(a, b * c) }
    }
  } by {
    combine(1, a, b * c, p.a + p.b * b * q.a, p.b * q.b)
  }
}

// The sum's numerator has no factor in common with the part of a denominator that isn't shared.
proof fn own_part_stays(
  a: Fraction,
  b: Fraction,
  shared: Int,
  own: Int,
  others: Int,
  common: Int,
  top: Int,
) {
  require are_coprime(a.top(), a.bottom()), are_coprime(own, others), own * shared == a.bottom()
  require top * common == a.top() * others + b.top() * own

  claim are_coprime(top, own)

  factors_stay_coprime(a.top(), a.bottom(), a.top(), 1)
  factors_stay_coprime(a.bottom(), a.top(), own, shared)
  factors_stay_coprime(a.top(), own, a.top(), 1)
  products_stay_coprime(own, a.top(), others)
  factors_stay_coprime(own, a.top() * others, own, 1)
  multiples_are_ignored(a.top() * others, own, b.top())
  factors_stay_coprime(top * common, own, top, common)
  factors_stay_coprime(own, top, own, 1)
}

proof fn sum_is_in_lowest_terms(
  a: Fraction,
  b: Fraction,
  shared: Int,
  own: Int,
  others: Int,
  common: Int,
  top: Int,
  kept: Int,
) {
  spec sum = a.top() * others + b.top() * own

  require gcd_is_right(),
    is_combination(shared, a.bottom(), b.bottom()),
    is_combination(common, sum, shared)
  require own * shared == a.bottom(), others * shared == b.bottom(), shared != 0
  require top * common == sum, kept * common == shared, common != 0

  claim are_coprime(top, own * (others * kept))

  quotients_are_coprime(shared, a.bottom(), b.bottom(), own, others)
  quotients_are_coprime(common, sum, shared, top, kept)
  factors_stay_coprime(own, others, own, 1)
  own_part_stays(a, b, shared, own, others, common, top)
  own_part_stays(b, a, shared, others, own, common, top)
  products_stay_coprime(top, others, kept)
}

proof fn lowest_bottom_is_least(a: Fraction, b: Fraction) {
  require are_coprime(a.top(), a.bottom()), a.is_ratio(b.top(), b.bottom())

  claim a.bottom() <= b.bottom()

  prove every times: Multipliers {
    if times.give(1, a.top(), a.bottom()) { a.bottom() <= b.bottom() }
  } by {
    // The second denominator is a multiple of the first.
    prove (times.a * b.top() + times.b * b.bottom()) * a.bottom() == b.bottom()
  }
}

internal proof fn equal_values_are_equal(a: Fraction, b: Fraction) {
  claim if gcd_is_right() { (a == b) == a.is_ratio(b.top(), b.bottom()) }

  a.numerator.equals_by_value(b.numerator)
  a.denominator.equals_by_value(b.denominator)
  if gcd_is_right() and a.is_ratio(b.top(), b.bottom()) { lowest_bottom_is_least(b, a) }
}
