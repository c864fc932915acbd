// Data that reaches a Theil bound has no room to spare, so these tests allow none for rounding.

import big { Integer }
import inequality { Bracket, Brackets, Population, Row, TheilBounds }
import ./helpers/precise { precise, precise_log_deviation, precise_theil }

// One bracket's holders. `poor` of them are `inset` above its low edge, and `rich` more are
// `spread` above those, and `inset` below its high edge.
data Members { poor: u16, rich: u16, spread: u32, inset: u32 }

data Table { lowest: u32, first: Members, rest: List<Members> }

// With no spread, the data reaches the lower bounds. With no inset, it reaches the upper ones.
type Shape = at_the_means | at_the_edges | anywhere

fn Table.fill(self, shape: Shape) -> (Brackets, List<Row>) {
  var listed = List<Bracket>(), rows = List<Row>(), low = Int(@lowest) + 1
  for members in [@first] + @rest.first_items(3) {
    spread = if shape is :at_the_means { 0 } else { Int(members.spread) }
    inset = if shape is :at_the_edges { 0 } else { Int(members.inset) }
    inside = [
      Row { amount: low + inset, weight: Int(members.poor) + 1 },
      Row { amount: low + inset + spread, weight: members.rich },
    ]

    high = low + spread + 2 * inset
    total = inside.sum(row => row.amount * row.weight)
    listed.push(Bracket { count: inside.sum(row => row.weight), total, low, high })
    rows.extend(inside)
    low = high
  }

  (Brackets(listed), rows)
}

// Whether the bounds take in both the true index and the float that the package gives for it.
fn has_both(bounds: TheilBounds?, exact: Integer?, rounded: F64?) -> Bool {
  low = bounds?.low else return false
  high = bounds?.high else return false
  value = exact else return false
  index = rounded else return false
  precise(low).compare(value) <= 0 and value.compare(precise(high)) <= 0 and low <= index <= high
}

test "no data has a Theil index outside its bounds, by any margin" (drawn: Table, shape: Shape) {
  (brackets, rows) = drawn.fill(shape)
  curve = Population(rows).curve
  expect has_both(brackets.theil(), precise_theil(rows), curve.theil())
  expect has_both(
    brackets.mean_log_deviation(),
    precise_log_deviation(rows),
    curve.mean_log_deviation(),
  )
}

fn has_12_digits(bound: F64?, index: F64?) -> Bool {
  bound is some(a) and index is some(b) and (a - b).abs() <= b * 1e-12
}

test "a Theil bound matches the data that reaches it to 12 digits, however small" (drawn: Table) {
  (of_means, means) = drawn.fill(:at_the_means)
  least = Population(means).curve
  expect has_12_digits(of_means.theil().low, least.theil())
  expect has_12_digits(of_means.mean_log_deviation()?.low, least.mean_log_deviation())

  (of_edges, edges) = drawn.fill(:at_the_edges)
  most = Population(edges).curve
  expect has_12_digits(of_edges.theil().high, most.theil())
  expect has_12_digits(of_edges.mean_log_deviation()?.high, most.mean_log_deviation())
}
