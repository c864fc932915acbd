// Arithmetic on fractions whose values are known as ratios that may not be in lowest terms.

part of fraction

internal proof fn sum_over_one_bottom(
  a: Fraction,
  b: Fraction,
  sum: Fraction,
  n: Int,
  m: Int,
  d: Int,
) {
  require a.is_ratio(n, d), b.is_ratio(m, d)
  require sum.is_ratio(a.top() * b.bottom() + b.top() * a.bottom(), a.bottom() * b.bottom())

  claim sum.is_ratio(n + m, d)

  prove (sum.top() * d - (n + m) * sum.bottom()) * (a.bottom() * b.bottom()) == 0
}

internal proof fn difference_over_one_bottom(
  a: Fraction,
  b: Fraction,
  rest: Fraction,
  n: Int,
  m: Int,
  d: Int,
) {
  require a.is_ratio(n, d), b.is_ratio(m, d)
  require rest.is_ratio(a.top() * b.bottom() - b.top() * a.bottom(), a.bottom() * b.bottom())

  claim rest.is_ratio(n - m, d)

  prove (rest.top() * d - (n - m) * rest.bottom()) * (a.bottom() * b.bottom()) == 0
}

internal proof fn product_of_ratios(
  a: Fraction,
  b: Fraction,
  product: Fraction,
  n: Int,
  d: Int,
  m: Int,
  k: Int,
) {
  require a.is_ratio(n, d), b.is_ratio(m, k)
  require product.is_ratio(a.top() * b.top(), a.bottom() * b.bottom())

  claim product.is_ratio(n * m, d * k)

  prove (product.top() * (d * k) - n * m * product.bottom()) * (a.bottom() * b.bottom()) == 0
}

internal proof fn ratio_has_its_sign(a: Fraction, n: Int, d: Int) {
  require a.is_ratio(n, d), d > 0

  claim a.top().sign() == n.sign()
}
