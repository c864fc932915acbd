// Arithmetic on fractions whose values are known as ratios that may not be in lowest terms.

part of fraction

internal spec fn Fraction.is_sum(self, a: Fraction, b: Fraction) -> Bool {
  @is_ratio(a.top() * b.bottom() + b.top() * a.bottom(), a.bottom() * b.bottom())
}

internal spec fn Fraction.is_difference(self, a: Fraction, b: Fraction) -> Bool {
  @is_ratio(a.top() * b.bottom() - b.top() * a.bottom(), a.bottom() * b.bottom())
}

internal spec fn Fraction.is_product(self, a: Fraction, b: Fraction) -> Bool {
  @is_ratio(a.top() * b.top(), a.bottom() * b.bottom())
}

internal proof fn sum_over_one_bottom(
  a: Fraction,
  b: Fraction,
  sum: Fraction,
  n: Int,
  m: Int,
  d: Int,
) {
  require a.is_ratio(n, d), b.is_ratio(m, d), sum.is_sum(a, b)

  claim sum.is_ratio(n + m, d)

  prove (sum.top() * d - (n + m) * sum.bottom()) * (a.bottom() * b.bottom()) == 0
}

internal proof fn difference_over_one_bottom(
  a: Fraction,
  b: Fraction,
  rest: Fraction,
  n: Int,
  m: Int,
  d: Int,
) {
  require a.is_ratio(n, d), b.is_ratio(m, d), rest.is_difference(a, b)

  claim rest.is_ratio(n - m, d)

  prove (rest.top() * d - (n - m) * rest.bottom()) * (a.bottom() * b.bottom()) == 0
}

internal proof fn product_of_ratios(
  a: Fraction,
  b: Fraction,
  product: Fraction,
  n: Int,
  d: Int,
  m: Int,
  k: Int,
) {
  require a.is_ratio(n, d), b.is_ratio(m, k), product.is_product(a, b)

  claim product.is_ratio(n * m, d * k)

  prove (product.top() * (d * k) - n * m * product.bottom()) * (a.bottom() * b.bottom()) == 0
}

internal proof fn quotient_of_ratios(
  a: Fraction,
  b: Fraction,
  quotient: Fraction,
  n: Int,
  d: Int,
  m: Int,
  k: Int,
) {
  require a.is_ratio(n, d), b.is_ratio(m, k), b.top() != 0, quotient.is_quotient(a, b)

  claim quotient.is_ratio(n * k, d * m)

  prove (quotient.top() * (d * m) - n * k * quotient.bottom()) * (a.bottom() * b.top()) == 0
}

internal proof fn equal_ratios(a: Fraction, n: Int, d: Int, m: Int, k: Int) {
  require a.is_ratio(n, d), d != 0, n * k == m * d

  claim a.is_ratio(m, k)
}

internal proof fn ratio_has_its_sign(a: Fraction, n: Int, d: Int) {
  require a.is_ratio(n, d), d > 0

  claim a.top().sign() == n.sign()
}

internal proof fn ratio_compares(a: Fraction, n: Int, d: Int, m: Int, k: Int) {
  require a.is_ratio(n, d), d > 0, k > 0

  claim a.is_at_least(m, k) == (n * k >= m * d) and a.is_at_most(m, k) == (n * k <= m * d)
}

internal proof fn sum_is_at_least(a: Fraction, b: Fraction, sum: Fraction, n: Int, m: Int, d: Int) {
  require a.is_at_least(n, d), b.is_at_least(m, d), sum.is_sum(a, b)

  claim sum.is_at_least(n + m, d)

  ratio_compares(
    sum,
    a.top() * b.bottom() + b.top() * a.bottom(),
    a.bottom() * b.bottom(),
    n + m,
    d,
  )
}

// Adding m / k - n / d to n / d gives m / k, when all three are shares of one whole.
internal proof fn difference_is_added(
  a: Fraction,
  step: Fraction,
  sum: Fraction,
  n: Int,
  d: Int,
  m: Int,
  k: Int,
  whole: Int,
) {
  require a.is_ratio(n, whole * d),
    step.is_ratio(m * d - n * k, whole * d * k),
    sum.is_sum(a, step),
    d > 0

  claim sum.is_ratio(m, whole * k)

  sum_over_one_bottom(a, step, sum, n * k, m * d - n * k, whole * d * k)
}
