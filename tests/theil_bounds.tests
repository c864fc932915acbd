// A table's bounds on the Theil indexes.

import big { Integer }
import inequality { Bracket, Brackets, Population, Row, TheilBounds }
import ./helpers/fixtures { closed_county }
import ./helpers/generators { Amount, Positive, Sample, Total, Weight }
import ./helpers/model { is_close, people, plain_log_deviation, plain_theil }
import ./helpers/precise { precise, precise_log_deviation, precise_theil }
import ./helpers/tables {
  Edge, Step, Third, at_the_edges, at_the_means, tabulate, with_extremes, with_gaps,
}

// A missing bound counts as infinite.
fn is_about_within(value: F64, bounds: TheilBounds?) -> Bool {
  low = bounds?.low else F64.infinity()
  high = bounds?.high else F64.infinity()
  low <= high and (low < value or is_close(low, value)) and (value < high or is_close(value, high))
}

// Half of the holders have a fifth of the total, so T is (ln(2/5) + 4 ln(8/5)) / 5, and L is
// ln(5/4).
test "the lower Theil bounds of a table are as worked out by hand" {
  expect is_close(Brackets(closed_county()).theil().low, 0.19274475702175743)
  expect Brackets(closed_county()).mean_log_deviation() is some(bounds)
    and is_close(bounds.low, 0.22314355131420976)
}

test "a Theil index has no upper bound only where it could be any size" {
  open = Brackets([Bracket { count: 2, total: 40, low: 10 }])
  expect open.theil() == TheilBounds { low: 0.0, high: none }
  expect open.mean_log_deviation()?.high is some(high) and is_close(high, 2.0.ln())
  expect Brackets([Bracket { count: 2, total: 20, low: 10 }]).theil().high == 0.0
  expect Brackets(closed_county()).mean_log_deviation() is some(bounds) and bounds.high is none

  some_have_nothing = Brackets([Bracket { count: 1, total: 0 }, closed_county()[1]])
  expect some_have_nothing.mean_log_deviation() is none
  expect some_have_nothing.theil().high is some(high) and is_close(high, plain_theil([0, 10, 30]))
}

test "the true Theil indexes are within the bounds" (sample: Sample, edges: List<Edge>) {
  amounts = people(sample.rows())
  brackets = tabulate(amounts, edges)
  expect is_about_within(plain_theil(amounts), brackets.theil())
  expect is_about_within(plain_log_deviation(amounts), brackets.mean_log_deviation())
}

test "the Theil bounds hold for a closed table with gaps between its brackets" (
  members: List<List<Third>>,
) {
  (brackets, amounts) = with_gaps(members)
  expect brackets.theil().high is not none
    and is_about_within(plain_theil(amounts), brackets.theil())
  expect brackets.mean_log_deviation()?.high is not none
  expect is_about_within(plain_log_deviation(amounts), brackets.mean_log_deviation())
}

test "people at the means reach the lower Theil bounds" (
  members: List<(Weight, Step)>,
  has_edges: Bool,
) {
  (brackets, amounts) = at_the_means(members + [(1, 1)], has_edges)
  expect is_close(brackets.theil().low, plain_theil(amounts))
  expect is_close(
    brackets.mean_log_deviation()?.low else F64.infinity(),
    plain_log_deviation(amounts),
  )
}

test "people at the edges reach the upper Theil bounds" (counts: List<(Amount, Amount)>) {
  // With the first bracket empty, nobody holds nothing.
  (brackets, amounts) = at_the_edges([(0, 0)] + counts + [(1, 1)])
  expect brackets.theil().high is some(high) and is_close(high, plain_theil(amounts))
  expect brackets.mean_log_deviation()?.high is some(high)
    and is_close(high, plain_log_deviation(amounts))
}

test "counts and totals of any size give finite Theil bounds" (pairs: List<(Positive, Total)>) {
  brackets = with_extremes(pairs)
  expect brackets.theil().high is some(high)
    and 0.0 <= brackets.theil().low <= high < F64.infinity()
  if brackets.mean_log_deviation() is some(bounds) { expect 0.0 < bounds.low < F64.infinity() }
}

// Data that reaches a Theil bound has no room to spare, so the rest allow none for rounding.

test "the Theil indexes of people at the edges aren't above the bounds, even in the last digit" {
  curve = Population.of_amounts([1, 3, 3, 5]).curve
  brackets = Brackets([
    Bracket { count: 2, total: 4, low: 1, high: 3 },
    Bracket { count: 2, total: 8, low: 3, high: 5 },
  ])

  expect brackets.theil().high is some(high) and curve.theil() <= high
  expect brackets.mean_log_deviation()?.high is some(high)
    and curve.mean_log_deviation() is some(index)
    and index <= high
}

// One bracket's holders. `poor` of them are `inset` above its low edge, and `rich` more are
// `spread` above those, and `inset` below its high edge.
data Members { poor: u16, rich: u16, spread: u32, inset: u32 }

data Table { lowest: u32, first: Members, rest: List<Members> }

// With no spread, the data reaches the lower bounds. With no inset, it reaches the upper ones.
type Shape = at_the_means | at_the_edges | anywhere

fn Table.fill(self, shape: Shape) -> (Brackets, List<Row>) {
  var listed = List<Bracket>(), rows = List<Row>(), low = Int(@lowest) + 1
  for members in [@first] + @rest.first_items(3) {
    spread = if shape is :at_the_means { 0 } else { Int(members.spread) }
    inset = if shape is :at_the_edges { 0 } else { Int(members.inset) }
    inside = [
      Row { amount: low + inset, weight: Int(members.poor) + 1 },
      Row { amount: low + inset + spread, weight: members.rich },
    ]

    high = low + spread + 2 * inset
    total = inside.sum(row => row.amount * row.weight)
    listed.push(Bracket { count: inside.sum(row => row.weight), total, low, high })
    rows.extend(inside)
    low = high
  }

  (Brackets(listed), rows)
}

// Whether the bounds take in both the true index and the float that the package gives for it.
fn has_both(bounds: TheilBounds?, exact: Integer?, rounded: F64?) -> Bool {
  low = bounds?.low else return false
  high = bounds?.high else return false
  value = exact else return false
  index = rounded else return false
  precise(low).compare(value) <= 0 and value.compare(precise(high)) <= 0 and low <= index <= high
}

test "no data has a Theil index outside its bounds, by any margin" (drawn: Table, shape: Shape) {
  (brackets, rows) = drawn.fill(shape)
  curve = Population(rows).curve
  expect has_both(brackets.theil(), precise_theil(rows), curve.theil())
  expect has_both(
    brackets.mean_log_deviation(),
    precise_log_deviation(rows),
    curve.mean_log_deviation(),
  )
}

fn has_12_digits(bound: F64?, index: F64?) -> Bool {
  bound is some(a) and index is some(b) and (a - b).abs() <= b * 1e-12
}

test "a Theil bound matches the data that reaches it to 12 digits, however small" (drawn: Table) {
  (of_means, means) = drawn.fill(:at_the_means)
  least = Population(means).curve
  expect has_12_digits(of_means.theil().low, least.theil())
  expect has_12_digits(of_means.mean_log_deviation()?.low, least.mean_log_deviation())

  (of_edges, edges) = drawn.fill(:at_the_edges)
  most = Population(edges).curve
  expect has_12_digits(of_edges.theil().high, most.theil())
  expect has_12_digits(of_edges.mean_log_deviation()?.high, most.mean_log_deviation())
}
