// The textbook definitions that the tests judge the package by. They work on a plain list with one
// amount for each person, and call nothing of the package's but `Fraction`.

import inequality { Fraction, Point, Row }
import ./generators { Exponent }

// Lists each person's amount, the lowest first.
pub fn people(rows: [Row]) -> List<Int> {
  rows.flat_map(row => List.filled(row.weight, row.amount)).sorted()
}

// Returns the two ends of the curve, and a point wherever the next person has more.
pub fn plain_points(amounts: [Int]) -> List<Point> {
  var points = List<Point>()
  for at in 0..=amounts.size {
    if 0 < at < amounts.size and amounts[at - 1] == amounts[at] { continue }
    points.push(Point {
      holders: Fraction(at, amounts.size),
      share: Fraction(amounts[..at].sum(), amounts.sum()),
    })
  }

  points
}

// Adds up the gap between two amounts, over all ordered pairs.
pub fn all_gaps(amounts: [Int]) -> Int { amounts.sum(a => amounts.sum(b => (a - b).abs())) }

// Cuts each person into `slices` equal slices, and adds up the amounts of the lowest `taken`
// slices. That's a share of `slices * amounts.sum()`.
pub fn held_by_slices(amounts: [Int], slices: Int, taken: Int) -> Int {
  whole = taken / slices
  amounts[..whole].sum() * slices + (amounts.get(whole) else 0) * (taken % slices)
}

// Returns how far a's curve is above b's at each of `a.size * b.size` even steps, and at 0. Both
// curves are straight between the steps. The unit is 1 / (steps * a.sum() * b.sum()).
pub fn curve_gaps(a: [Int], b: [Int]) -> List<Int> {
  a_unit = a.size * b.sum()
  b_unit = b.size * a.sum()
  var gaps: List<Int> = [0]
  for step in 0..a.size * b.size {
    gaps.push(gaps[step] + a[step / b.size] * a_unit - b[step / a.size] * b_unit)
  }

  gaps
}

// Returns the least amount such that those with that much or less are at least n / d of the people.
pub fn plain_percentile(amounts: [Int], n: Int, d: Int) -> Int {
  enough = amounts.filter(amount => amounts.count(other => other <= amount) * d >= n * amounts.size)
  enough.min() else panic("the highest amount is always enough")
}

pub fn mean(amounts: [Int]) -> F64 { F64(amounts.sum()) / F64(amounts.size) }

pub fn plain_theil(amounts: [Int]) -> F64 {
  var sum = 0.0
  for amount in amounts {
    ratio = F64(amount) / mean(amounts)
    if amount > 0 { sum += ratio * ratio.ln() }
  }

  sum / F64(amounts.size)
}

// This is infinite if any amount is 0.
pub fn plain_log_deviation(amounts: [Int]) -> F64 {
  var sum = 0.0
  for amount in amounts { sum += (mean(amounts) / F64(amount)).ln() }
  sum / F64(amounts.size)
}

// The plain formulas round at every step, so they're only this good.
pub fn is_close(a: F64, b: F64) -> Bool { a == b or (a - b).abs() <= 1e-12 }

pub fn power_of_ten(exponent: Exponent) -> Fraction {
  var power = Fraction(1)
  for _ in 0..exponent.abs() { power = power.mul(Fraction(10)) }
  if exponent < 0 { Fraction(1).div(power) } else { power }
}
