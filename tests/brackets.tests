// A table's most equal curve, and its bounds on the Gini index and on shares.

import inequality { Bounds, Bracket, Brackets, Fraction, Population }
import ./helpers/figures { exact_span, span }
import ./helpers/fixtures { closed_county }
import ./helpers/generators { Amount, Positive, Sample, Total, Weight }
import ./helpers/model { all_gaps, held_by_slices, people, plain_points }
import ./helpers/tables {
  Edge, Step, Third, at_the_edges, at_the_means, tabulate, with_extremes, with_gaps,
}

fn gini(brackets: [Bracket]) -> Text { exact_span(Brackets(brackets).gini()) }

expect gini(closed_county()) == "3/10 to 9/20"
expect gini([Bracket { count: 5, total: 10 }]) == "0 to 1"
expect gini([Bracket { count: 5, total: 10, low: 2, high: 2 }]) == "0 to 0"

test "an edge that's left out comes from a neighbor's edge, or else from its mean" {
  bottom = Bracket { count: 2, total: 10 }
  top = Bracket { count: 2, total: 40, high: 30 }
  expect gini([bottom, Bracket { ..top, low: 10 }]) == gini(closed_county())
  expect gini([Bracket { ..bottom, high: 10 }, top]) == gini(closed_county())
  expect gini([bottom, Bracket { count: 0, total: 0, low: 10 }, top]) == gini(closed_county())
  expect gini([bottom, top]) == "3/10 to 99/200"
}

test "a table of fifths with no edges has bounds" {
  fifths = Brackets([3, 8, 14, 23, 52].map(total => Bracket { count: 20, total }))
  expect exact_span(fifths.gini()) == "113/250 to 2257791/4180000"
  expect span(fifths.gini_in_percent(1)) == "45.2% to 54.1%"
  expect span(fifths.top_share_in_percent(Fraction(1, 5), 1)) == "52.0% to 52.0%"
}

test "with an open top, the upper bound is approached as fewer and fewer hold the excess" {
  expect gini([closed_county()[0], Bracket { count: 2, total: 40 }]) == "3/10 to 11/20"
  near = Population.of_amounts(List.filled(1000, 0) + List.filled(2999, 10) + [20_010])
  expect 0.5498 < near.curve.gini().to_float() < 0.55
}

fn is_within(value: Fraction, bounds: Bounds) -> Bool {
  bounds.low.is_share()
    and bounds.high.is_share()
    and bounds.low.compare(value) <= 0
    and value.compare(bounds.high) <= 0
}

test "the true Gini index is within the bounds" (sample: Sample, edges: List<Edge>) {
  amounts = people(sample.rows())
  brackets = tabulate(amounts, edges)
  expect is_within(Fraction(all_gaps(amounts), 2 * amounts.size * amounts.sum()), brackets.gini())
  expect brackets.most_equal.rank(sample.curve()) is :same | :more_equal
}

test "people at the edges reach the upper Gini bound" (counts: List<(Amount, Amount)>) {
  (brackets, amounts) = at_the_edges(counts + [(1, 1)])
  expect brackets.gini().high == Fraction(all_gaps(amounts), 2 * amounts.size * amounts.sum())
}

test "the true shares are within the bounds" (sample: Sample, edges: List<Edge>, cut: u16) {
  amounts = people(sample.rows())
  brackets = tabulate(amounts, edges)
  all = 3 * amounts.size
  for taken in [0, Int(cut) % all, all / 2, all - 1, all] {
    bottom = Fraction(held_by_slices(amounts, 3, taken), 3 * amounts.sum())
    top = Fraction(held_by_slices(amounts.reversed(), 3, taken), 3 * amounts.sum())
    expect is_within(bottom, brackets.bottom_share(Fraction(taken, all)))
    expect is_within(top, brackets.top_share(Fraction(taken, all)))
  }
}

test "a share is known exactly where two brackets meet, and at the ends" {
  brackets = Brackets([closed_county()[0], Bracket { count: 2, total: 40 }])
  expect brackets.bottom_share(Fraction(1, 2))
    == Bounds { low: Fraction(1, 5), high: Fraction(1, 5) }
  expect brackets.bottom_share(Fraction(1)) == Bounds { low: Fraction(1), high: Fraction(1) }
  expect brackets.top_share(Fraction(1, 4)) == Bounds { low: Fraction(2, 5), high: Fraction(3, 5) }
}

test "people at the edges reach the least bottom share" (counts: List<(Amount, Amount)>, cut: u16) {
  (brackets, amounts) = at_the_edges([(0, 0)] + counts + [(1, 1)])
  taken = Int(cut) % amounts.size
  least = brackets.bottom_share(Fraction(taken, amounts.size)).low
  expect least == Fraction(amounts[..taken].sum(), amounts.sum())
}

test "people at the means reach the most equal bounds" (
  members: List<(Weight, Step)>,
  has_edges: Bool,
) {
  (brackets, amounts) = at_the_means(members + [(1, 1)], has_edges)
  expect brackets.most_equal.points() == plain_points(amounts)
  expect brackets.gini().low == Fraction(all_gaps(amounts), 2 * amounts.size * amounts.sum())

  for taken in 0..=amounts.size {
    holders = Fraction(taken, amounts.size)
    expect brackets.bottom_share(holders).high == Fraction(amounts[..taken].sum(), amounts.sum())
    expect brackets.top_share(holders).low
      == Fraction(amounts.last_items(taken).sum(), amounts.sum())
  }
}

test "the Gini bounds hold for a closed table with gaps between its brackets" (
  members: List<List<Third>>,
) {
  (brackets, amounts) = with_gaps(members)
  expect is_within(Fraction(all_gaps(amounts), 2 * amounts.size * amounts.sum()), brackets.gini())
}

test "counts and totals of any size give bounds that are in order" (
  pairs: List<(Positive, Total)>,
) {
  brackets = with_extremes(pairs)
  expect is_within(brackets.most_equal.gini(), brackets.gini())
  third = brackets.percentile(Fraction(1, 3))
  expect third.high is some(high) and third.low.compare(high) <= 0
  expect is_within(
    brackets.most_equal.top_share(Fraction(1, 3)),
    brackets.top_share(Fraction(1, 3)),
  )
}
