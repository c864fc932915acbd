import inequality { Bounds, Bracket, Brackets, Fraction, Population, TheilBounds }
import ./helpers/figures { exact_span }
import ./helpers/fixtures { closed_county }
import ./helpers/generators { Amount, Positive, Sample, Total, Weight, in_order_of_mean }
import ./helpers/model {
  all_gaps, held_by_slices, is_close, people, plain_log_deviation, plain_percentile, plain_points,
  plain_theil,
}

fn gini(brackets: [Bracket]) -> Text { exact_span(Brackets(brackets).gini()) }

expect gini(closed_county()) == "3/10 to 9/20"
expect gini([Bracket { count: 5, total: 10 }]) == "0 to 1"
expect gini([Bracket { count: 5, total: 10, low: 2, high: 2 }]) == "0 to 0"

test "an edge that's left out comes from a neighbor's edge, or else from its mean" {
  bottom = Bracket { count: 2, total: 10 }
  top = Bracket { count: 2, total: 40, high: 30 }
  expect gini([bottom, Bracket { ..top, low: 10 }]) == gini(closed_county())
  expect gini([Bracket { ..bottom, high: 10 }, top]) == gini(closed_county())
  expect gini([bottom, Bracket { count: 0, total: 0, low: 10 }, top]) == gini(closed_county())
  expect gini([bottom, top]) == "3/10 to 99/200"
}

test "with an open top, the upper bound is approached as fewer and fewer hold the excess" {
  expect gini([closed_county()[0], Bracket { count: 2, total: 40 }]) == "3/10 to 11/20"
  near = Population.of_amounts(List.filled(1000, 0) + List.filled(2999, 10) + [20_010])
  expect 0.5498 < near.curve.gini().to_float() < 0.55
}

// An edge between two brackets, and whether each of them states it.
data Edge { amount: Amount, ends_lower: Bool, starts_upper: Bool, ties_go_up: Bool }

// Tabulates amounts that are in order.
fn tabulate(amounts: [Int], edges: [Edge]) -> Brackets {
  var brackets = List<Bracket>(), done = 0
  var low: Int? = none
  for edge in edges.sorted_by(edge => edge.amount) {
    count =
      amounts[done..].count(a => a < edge.amount or (a == edge.amount and not edge.ties_go_up))
    high: Int? = if edge.ends_lower { edge.amount } else { none }
    brackets.push(Bracket { count, total: amounts[done..done + count].sum(), low, high })
    low = if edge.starts_upper { edge.amount } else { none }
    done += count
  }

  brackets.push(Bracket { count: amounts.size - done, total: amounts[done..].sum(), low })
  Brackets(brackets)
}

fn is_within(value: Fraction, bounds: Bounds) -> Bool {
  bounds.low.is_share()
    and bounds.high.is_share()
    and bounds.low.compare(value) <= 0
    and value.compare(bounds.high) <= 0
}

test "the true Gini index is within the bounds" (sample: Sample, edges: List<Edge>) {
  amounts = people(sample.rows())
  brackets = tabulate(amounts, edges)
  expect is_within(Fraction(all_gaps(amounts), 2 * amounts.size * amounts.sum()), brackets.gini())
  expect brackets.most_equal.rank(sample.curve()) is :same | :more_equal
}

test "the mean is exact, and the true percentiles are within the bounds" (
  sample: Sample,
  edges: List<Edge>,
  cut: u16,
) {
  amounts = people(sample.rows())
  brackets = tabulate(amounts, edges)
  expect brackets.mean() == Fraction(amounts.sum(), amounts.size)

  all = 3 * amounts.size
  for taken in [0, Int(cut) % all, all / 2, all - 1, all] {
    amount = Fraction(plain_percentile(amounts, taken, all))
    bounds = brackets.percentile(Fraction(taken, all))
    expect bounds.low.compare(amount) <= 0
    if bounds.high is some(high) { expect amount.compare(high) <= 0 }
  }
}

// Brackets from 0 to 3, 3 to 6 and so on, with some people at each edge, and those people.
fn at_the_edges(counts: [(Amount, Amount)]) -> (Brackets, List<Int>) {
  var brackets = List<Bracket>(), amounts = List<Int>()
  for at, (poor, rich) in counts {
    members = List.filled(poor, 3 * at) + List.filled(rich, 3 * at + 3)
    brackets.push(Bracket {
      count: members.size,
      total: members.sum(),
      low: 3 * at,
      high: 3 * at + 3,
    })

    amounts.append(members)
  }

  (Brackets(brackets), amounts)
}

test "people at the edges reach the upper Gini bound" (counts: List<(Amount, Amount)>) {
  (brackets, amounts) = at_the_edges(counts + [(1, 1)])
  expect brackets.gini().high == Fraction(all_gaps(amounts), 2 * amounts.size * amounts.sum())
}

test "the true shares are within the bounds" (sample: Sample, edges: List<Edge>, cut: u16) {
  amounts = people(sample.rows())
  brackets = tabulate(amounts, edges)
  all = 3 * amounts.size
  for taken in [0, Int(cut) % all, all / 2, all - 1, all] {
    bottom = Fraction(held_by_slices(amounts, 3, taken), 3 * amounts.sum())
    top = Fraction(held_by_slices(amounts.reversed(), 3, taken), 3 * amounts.sum())
    expect is_within(bottom, brackets.bottom_share(Fraction(taken, all)))
    expect is_within(top, brackets.top_share(Fraction(taken, all)))
  }
}

test "a share is known exactly where two brackets meet, and at the ends" {
  brackets = Brackets([closed_county()[0], Bracket { count: 2, total: 40 }])
  expect brackets.bottom_share(Fraction(1, 2))
    == Bounds { low: Fraction(1, 5), high: Fraction(1, 5) }
  expect brackets.bottom_share(Fraction(1)) == Bounds { low: Fraction(1), high: Fraction(1) }
  expect brackets.top_share(Fraction(1, 4)) == Bounds { low: Fraction(2, 5), high: Fraction(3, 5) }
}

// A missing bound counts as infinite.
fn is_about_within(value: F64, bounds: TheilBounds?) -> Bool {
  low = bounds?.low else F64.infinity()
  high = bounds?.high else F64.infinity()
  low <= high and (low < value or is_close(low, value)) and (value < high or is_close(value, high))
}

test "the true Theil indexes are within the bounds" (sample: Sample, edges: List<Edge>) {
  amounts = people(sample.rows())
  brackets = tabulate(amounts, edges)
  expect is_about_within(plain_theil(amounts), brackets.theil())
  expect is_about_within(plain_log_deviation(amounts), brackets.mean_log_deviation())
}

test "people at the edges reach the other bounds" (counts: List<(Amount, Amount)>, cut: u16) {
  // With the first bracket empty, nobody holds nothing.
  (brackets, amounts) = at_the_edges([(0, 0)] + counts + [(1, 1)])
  expect brackets.theil().high is some(high) and is_close(high, plain_theil(amounts))
  expect brackets.mean_log_deviation()?.high is some(high)
    and is_close(high, plain_log_deviation(amounts))

  taken = Int(cut) % amounts.size
  least = brackets.bottom_share(Fraction(taken, amounts.size)).low
  expect least == Fraction(amounts[..taken].sum(), amounts.sum())
}

test "the Theil indexes of people at the edges aren't above the bounds, even in the last digit" {
  curve = Population.of_amounts([1, 3, 3, 5]).curve
  brackets = Brackets([
    Bracket { count: 2, total: 4, low: 1, high: 3 },
    Bracket { count: 2, total: 8, low: 3, high: 5 },
  ])

  expect brackets.theil().high is some(high) and curve.theil() <= high
  expect brackets.mean_log_deviation()?.high is some(high)
    and curve.mean_log_deviation() is some(index)
    and index <= high
}

// Brackets whose edges are 3 apart, in which everyone has the same amount, and those people.
fn at_the_means(members: [(Weight, Step)], has_edges: Bool) -> (Brackets, List<Int>) {
  var brackets = List<Bracket>(), amounts = List<Int>()
  for at, (count, step) in members {
    amount = 3 * at + step
    bracket = Bracket { count, total: count * amount }
    brackets.push(
      if has_edges { Bracket { ..bracket, low: 3 * at, high: 3 * at + 3 } } else { bracket }
    )
    amounts.append(List.filled(count, amount))
  }

  (Brackets(brackets), amounts)
}

type Step = Int where 0 <= it <= 3

test "people at the means reach the most equal bounds" (
  members: List<(Weight, Step)>,
  has_edges: Bool,
) {
  (brackets, amounts) = at_the_means(members + [(1, 1)], has_edges)
  expect brackets.most_equal.points() == plain_points(amounts)
  expect brackets.gini().low == Fraction(all_gaps(amounts), 2 * amounts.size * amounts.sum())
  expect is_close(brackets.theil().low, plain_theil(amounts))
  expect is_close(
    brackets.mean_log_deviation()?.low else F64.infinity(),
    plain_log_deviation(amounts),
  )

  for taken in 0..=amounts.size {
    holders = Fraction(taken, amounts.size)
    expect brackets.bottom_share(holders).high == Fraction(amounts[..taken].sum(), amounts.sum())
    expect brackets.top_share(holders).low
      == Fraction(amounts.last_items(taken).sum(), amounts.sum())
  }
}

// Half of the holders have a fifth of the total, so T is (ln(2/5) + 4 ln(8/5)) / 5, and L is
// ln(5/4).
test "the lower Theil bounds of a table are as worked out by hand" {
  expect is_close(Brackets(closed_county()).theil().low, 0.19274475702175743)
  expect Brackets(closed_county()).mean_log_deviation() is some(bounds)
    and is_close(bounds.low, 0.22314355131420976)
}

// Amounts from 1 to 3, 4 to 6 and so on, as tables of whole numbers are often written.
type Third = Int where 1 <= it <= 3

test "the bounds hold for a closed table with gaps between its brackets" (
  members: List<List<Third>>,
) {
  var listed = List<Bracket>(), amounts = List<Int>()
  for at, steps in members.first_items(6) + [[2]] {
    inside = steps.first_items(4).map(step => 3 * at + step)
    listed.push(Bracket {
      count: inside.size,
      total: inside.sum(),
      low: 3 * at + 1,
      high: 3 * at + 3,
    })

    amounts.append(inside.sorted())
  }

  brackets = Brackets(listed)
  expect is_within(Fraction(all_gaps(amounts), 2 * amounts.size * amounts.sum()), brackets.gini())
  expect brackets.theil().high is not none
    and is_about_within(plain_theil(amounts), brackets.theil())
  expect brackets.mean_log_deviation()?.high is not none
  expect is_about_within(plain_log_deviation(amounts), brackets.mean_log_deviation())
}

test "a Theil index has no upper bound only where it could be any size" {
  open = Brackets([Bracket { count: 2, total: 40, low: 10 }])
  expect open.theil() == TheilBounds { low: 0.0, high: none }
  expect open.mean_log_deviation()?.high is some(high) and is_close(high, 2.0.ln())
  expect Brackets([Bracket { count: 2, total: 20, low: 10 }]).theil().high == 0.0
  expect Brackets(closed_county()).mean_log_deviation() is some(bounds) and bounds.high is none

  some_have_nothing = Brackets([Bracket { count: 1, total: 0 }, closed_county()[1]])
  expect some_have_nothing.mean_log_deviation() is none
  expect some_have_nothing.theil().high is some(high) and is_close(high, plain_theil([0, 10, 30]))
}

test "counts and totals of any size give bounds that are in order" (
  pairs: List<(Positive, Total)>,
) {
  most = Int.max_value()
  var listed = in_order_of_mean(pairs + [(1, most), (most, 1)])
  listed[listed.size - 1].high = most
  brackets = Brackets(listed)
  expect is_within(brackets.most_equal.gini(), brackets.gini())
  third = brackets.percentile(Fraction(1, 3))
  expect third.high is some(high) and third.low.compare(high) <= 0
  expect is_within(
    brackets.most_equal.top_share(Fraction(1, 3)),
    brackets.top_share(Fraction(1, 3)),
  )
  expect brackets.theil().high is some(high)
    and 0.0 <= brackets.theil().low <= high < F64.infinity()
  if brackets.mean_log_deviation() is some(bounds) { expect 0.0 < bounds.low < F64.infinity() }
}
