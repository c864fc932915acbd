// Small generated populations, and the textbook definitions to judge them by. The definitions work
// on a plain list with one amount for each person, and call nothing of the package's but
// `Fraction`.

import inequality { Curve, FloatRow, Fraction, Point, Population, Row }

// With so few values, ties, zeros and curves that touch are common.
pub type Amount = Int where 0 <= it <= 12
pub type Weight = Int where 0 <= it <= 4
pub type Label = east | north | west
pub data SmallRow { amount: Amount, weight: Weight, label: Label }

// The first row has some weight and some amount, so that every sample has a curve.
pub data Sample { first: SmallRow, rest: List<SmallRow> }

pub fn Sample.rows(self) -> List<Row> {
  first = Row { amount: @first.amount + 1, weight: @first.weight + 1, group: @first.label.name }
  [first] + @rest.map(row => Row { amount: row.amount, weight: row.weight, group: row.label.name })
}

pub fn Sample.curve(self) -> Curve { Population(@rows()).curve }

// Lists each person's amount, the lowest first.
pub fn people(rows: [Row]) -> List<Int> {
  rows.flat_map(row => List.filled(row.weight, row.amount)).sorted()
}

// Returns the two ends of the curve, and a point wherever the next person has more.
pub fn plain_points(amounts: [Int]) -> List<Point> {
  var points = List<Point>()
  for at in 0..=amounts.size {
    if 0 < at < amounts.size and amounts[at - 1] == amounts[at] { continue }
    points.push(Point {
      holders: Fraction(at, amounts.size),
      share: Fraction(amounts[..at].sum(), amounts.sum()),
    })
  }

  points
}

// Adds up the gap between two amounts, over all ordered pairs.
pub fn all_gaps(amounts: [Int]) -> Int { amounts.sum(a => amounts.sum(b => (a - b).abs())) }

// Cuts each person into `slices` equal slices, and adds up the amounts of the lowest `taken`
// slices. That's a share of `slices * amounts.sum()`.
pub fn held_by_slices(amounts: [Int], slices: Int, taken: Int) -> Int {
  whole = taken / slices
  amounts[..whole].sum() * slices + (amounts.get(whole) else 0) * (taken % slices)
}

// Returns how far a's curve is above b's at each of `a.size * b.size` even steps, and at 0. Both
// curves are straight between the steps. The unit is 1 / (steps * a.sum() * b.sum()).
pub fn gaps_between(a: [Int], b: [Int]) -> List<Int> {
  a_unit = a.size * b.sum()
  b_unit = b.size * a.sum()
  var gaps: List<Int> = [0]
  for step in 0..a.size * b.size {
    gaps.push(gaps[step] + a[step / b.size] * a_unit - b[step / a.size] * b_unit)
  }

  gaps
}

// Returns the least amount such that those with that much or less are at least n / d of the people.
pub fn plain_percentile(amounts: [Int], n: Int, d: Int) -> Int {
  enough = amounts.filter(amount => amounts.count(other => other <= amount) * d >= n * amounts.size)
  enough.min() else panic("the highest amount is always enough")
}

pub fn mean(amounts: [Int]) -> F64 { F64(amounts.sum()) / F64(amounts.size) }

pub fn plain_theil(amounts: [Int]) -> F64 {
  var sum = 0.0
  for amount in amounts {
    ratio = F64(amount) / mean(amounts)
    if amount > 0 { sum += ratio * ratio.ln() }
  }

  sum / F64(amounts.size)
}

// This is infinite if any amount is 0.
pub fn plain_log_deviation(amounts: [Int]) -> F64 {
  var sum = 0.0
  for amount in amounts { sum += (mean(amounts) / F64(amount)).ln() }
  sum / F64(amounts.size)
}

// The plain formulas round at every step, so they're only this good.
pub fn is_close(a: F64, b: F64) -> Bool { a == b or (a - b).abs() <= 1e-12 }

pub type Exponent = Int where -300 <= it <= 300

// The sample's amounts times 10^amount, and its weights times 10^weight.
pub fn Sample.float_rows(self, amount: Exponent, weight: Exponent) -> List<FloatRow> {
  @rows().map(row => FloatRow {
    amount: F64.from_decimal(row.amount, amount),
    weight: F64.from_decimal(row.weight, weight),
    group: row.group,
  })
}

pub fn power_of_ten(exponent: Exponent) -> Fraction {
  var power = Fraction(1)
  for _ in 0..exponent.abs() { power = power.mul(Fraction(10)) }
  if exponent < 0 { Fraction(1).div(power) } else { power }
}

pub type Places = Int where 0 <= it <= 6

// The share that 1 in a figure's last place stands for.
pub fn last_place(places: Places) -> Fraction { power_of_ten(-2 - places) }

// Returns the share that a figure such as "31.6%" shows. It panics if that has any other form.
pub fn shown(figure: Str, places: Places) -> Fraction {
  number = figure.strip_suffix("%") else panic("a figure ends with %")
  (whole, decimals) = number.cut('.')
  if whole.is_empty() or (whole.size > 1 and whole[0] == '0') { panic("the whole part is plain") }
  if (decimals is none) != (places == 0) { panic("there's a point only if there are places") }
  after = decimals else ""
  if after.size != places { panic("a figure has exactly its places") }
  digits = "{whole}{after}".parse_digits(10) else panic("the rest is digits")
  Fraction(Int(digits)).mul(last_place(places))
}

// The rows that several tests work out by hand.
pub fn tens() -> Population {
  Population([40, 10, 30, 20].map(amount => Row { amount }) + [Row { amount: 1000, weight: 0 }])
}

pub fn decimals() -> Population {
  Population.of_floats([
    FloatRow { amount: 0.1, weight: 1.5 },
    FloatRow { amount: 0.25, weight: 0.5 },
    FloatRow { amount: 1200.0, weight: 0.5 },
  ])
}

pub fn north_and_south() -> Population {
  Population([
    Row { amount: 0, group: "north" },
    Row { amount: 50, weight: 2, group: "north" },
    Row { amount: 50, group: "south" },
  ])
}

pub fn idle_and_busy() -> Population {
  Population([Row { amount: 0, weight: 3, group: "idle" }, Row { amount: 8, group: "busy" }])
}
