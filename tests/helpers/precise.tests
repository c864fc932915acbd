// The Theil indexes by their definitions, to far more digits than a float has. Each number here is
// a whole count of 2^-places.

import big { Integer }
import inequality { Row }

// An index of a few Ints can be as small as 2^-250, and it's a sum of much larger terms.
const places = 400

pub fn precise(number: F64) -> Integer {
  Integer.from_float(number.ldexp(places)) else panic("the number is finite")
}

pub fn precise_theil(rows: [Row]) -> Integer {
  var sum = Integer.from_int(0)
  for row in rows {
    if row.amount > 0 { sum = sum.add(log_over_mean(row, rows).mul(held_by(row))) }
  }

  divide(sum, total_of(rows))
}

// Returns none if anyone holds nothing.
pub fn precise_log_deviation(rows: [Row]) -> Integer? {
  var sum = Integer.from_int(0)
  for row in rows {
    if row.weight == 0 { continue }
    if row.amount == 0 { return none }
    sum = sum.sub(log_over_mean(row, rows).mul_int(row.weight))
  }

  divide(sum, weight_of(rows))
}

fn held_by(row: Row) -> Integer { Integer.from_int(row.amount).mul_int(row.weight) }

fn total_of(rows: [Row]) -> Integer {
  var sum = Integer.from_int(0)
  for row in rows { sum = sum.add(held_by(row)) }
  sum
}

fn weight_of(rows: [Row]) -> Integer { Integer.from_i128(rows.sum(row => i128(row.weight))) }

fn log_over_mean(row: Row, rows: [Row]) -> Integer {
  log(weight_of(rows).mul_int(row.amount), total_of(rows))
}

// Returns ln(a / b).
fn log(a: Integer, b: Integer) -> Integer {
  twos = a.magnitude.bit_length() - b.magnitude.bit_length()
  if twos == 0 { return log_near_one(a, b) }
  rest = log_near_one(a.shl(max(-twos, 0)), b.shl(max(twos, 0)))
  rest.add(log_near_one(Integer.from_int(2), Integer.from_int(1)).mul_int(twos))
}

// ln(a / b) is 2 (s + s^3 / 3 + s^5 / 5 + ...), where s is (a - b) / (a + b).
fn log_near_one(a: Integer, b: Integer) -> Integer {
  gap = a.sub(b)
  both = a.add(b)
  var sum = Integer.from_int(0), power = divide(gap.shl(places + 1), both), k = 1
  while not power.is_zero() {
    sum = sum.add(divide(power, Integer.from_int(k)))
    power = divide(power.mul(gap).mul(gap), both.mul(both))
    k += 2
  }

  sum
}

fn divide(a: Integer, b: Integer) -> Integer {
  (a.div_rem_truncated(b) else panic("the divisor isn't 0")).quotient
}

// These were worked out to 80 digits with Python's decimal module.
test "the precise indexes round to known values" {
  one = precise(1.0)
  rows = [1, 2, 3, 4, 5].map(amount => Row { amount })
  expect precise_theil(rows).divide_to_float(one) == 0.11968759358350925
  expect precise_log_deviation(rows)?.divide_to_float(one) == 0.1411139401117005
}
