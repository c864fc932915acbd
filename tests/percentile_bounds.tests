// A table's mean, and its bounds on percentiles.

import inequality { Bracket, Brackets, Fraction }
import ./helpers/figures { percentile_span }
import ./helpers/generators { Sample }
import ./helpers/model { people, plain_percentile }
import ./helpers/tables { Edge, tabulate }

fn bounds(listed: [Bracket], n: Int, d: Int) -> Text {
  percentile_span(Brackets(listed).percentile(Fraction(n, d)))
}

test "a bracket's mean narrows the bounds within its edges" {
  listed = [
    Bracket { count: 60, total: 600, low: 0, high: 20 },
    Bracket { count: 30, total: 750, low: 20, high: 50 },
    Bracket { count: 10, total: 1000, low: 50 },
  ]

  expect Brackets(listed).mean() == Fraction(47, 2)
  expect bounds(listed, 0, 1) == "0 to 10"
  expect bounds(listed, 1, 2) == "8 to 20"
  expect bounds(listed, 3, 5) == "10 to 20"
  expect bounds(listed, 3, 4) == "20 to 30"
  expect bounds(listed, 19, 20) == "50 to 150"
  expect bounds(listed, 1, 1) == "100 up"
}

test "with no edges, the bounds come from the means" {
  listed = [Bracket { count: 2, total: 10 }, Bracket { count: 2, total: 40 }]
  expect Brackets(listed).mean() == Fraction(25, 2)
  expect bounds(listed, 1, 4) == "0 to 10"
  expect bounds(listed, 1, 2) == "5 to 20"
  expect bounds(listed, 3, 4) == "5 to 35"
}

test "a mean at an edge leaves everyone there" {
  expect bounds([Bracket { count: 2, total: 20, low: 10 }], each(0, 1, 2), 2) == "10 to 10"
  expect bounds([Bracket { count: 2, total: 20, high: 10 }], each(0, 1, 2), 2) == "10 to 10"
}

test "an empty bracket at either end holds no percentile, but limits the others" {
  listed = [
    Bracket { count: 0, total: 0, high: 3 },
    Bracket { count: 2, total: 10 },
    Bracket { count: 0, total: 0, low: 9 },
  ]

  expect bounds(listed, 0, 1) == "3 to 5"
  expect bounds(listed, 1, 1) == "5 to 9"
}

test "the mean is exact, and the true percentiles are within the bounds" (
  sample: Sample,
  edges: List<Edge>,
  cut: u16,
) {
  amounts = people(sample.rows())
  brackets = tabulate(amounts, edges)
  expect brackets.mean() == Fraction(amounts.sum(), amounts.size)

  all = 3 * amounts.size
  for taken in [0, Int(cut) % all, all / 2, all - 1, all] {
    amount = Fraction(plain_percentile(amounts, taken, all))
    bounds = brackets.percentile(Fraction(taken, all))
    expect bounds.low.compare(amount) <= 0
    if bounds.high is some(high) { expect amount.compare(high) <= 0 }
  }
}

// The rest searches for data that fits a table, and knows nothing of how the bounds are found.

data Holding { bracket: Int, amount: Fraction, weight: Fraction }

fn is_at_most(a: Fraction, b: Fraction) -> Bool { a.compare(b) <= 0 }

// Whether the holdings are in order, and each is on the right side of every edge.
fn fits(holdings: [Holding], listed: [Bracket]) -> Bool {
  var reached = Fraction(0)
  for holding in holdings {
    if not is_at_most(reached, holding.amount) { return false }
    reached = holding.amount
    for at, bracket in listed {
      for (edge, is_below) in [
        (bracket.low, at <= holding.bracket),
        (bracket.high, at < holding.bracket),
      ] {
        side = reached.compare(Fraction(edge else continue))
        if side == (if is_below { -1 } else { 1 }) { return false }
      }
    }
  }

  true
}

fn percentile(holdings: [Holding], cut: Fraction) -> Fraction {
  var reached = Fraction(0)
  for holding in holdings {
    reached = reached.add(holding.weight)
    if is_at_most(cut, reached) { return holding.amount }
  }

  panic("a cut is within the whole weight")
}

fn mean_holdings(listed: [Bracket]) -> List<Holding> {
  var holdings = List<Holding>()
  for at, bracket in listed {
    if bracket.count == 0 { continue }
    holdings.push(Holding {
      bracket: at,
      amount: Fraction(bracket.total, bracket.count),
      weight: Fraction(bracket.count),
    })
  }

  holdings
}

// Lists the data in which everyone has their bracket's mean, or one bracket has two of the amounts.
fn candidates(listed: [Bracket], amounts: [Fraction]) -> List<List<Holding>> {
  means = mean_holdings(listed)
  var found: List<List<Holding>> = [means]
  for at, whole in means {
    for low in amounts.filter(amount => amount.compare(whole.amount) < 0) {
      for high in amounts.filter(amount => amount.compare(whole.amount) > 0) {
        rich = whole.weight.mul(whole.amount.sub(low)).div(high.sub(low))
        two = [
          Holding { ..whole, amount: low, weight: whole.weight.sub(rich) },
          Holding { ..whole, amount: high, weight: rich },
        ]

        found.push(means[..at] + two + means[at + 1..])
      }
    }
  }

  found
}

type Small = Int where 0 <= it <= 2
type Sixth = Int where 0 <= it <= 6

// A bracket's mean is `excess / count` above 2 * its position + 1, and each edge is a step or so
// away. An edge that would overlap is left out.
data Drawn { count: Small, excess: Small, below: Small?, above: Small? }

fn table_of(drawn: [Drawn]) -> List<Bracket> {
  var listed = List<Bracket>()
  for at, each in drawn {
    base = 2 * at + 1
    total = each.count * base + min(each.excess, 2 * each.count)
    listed.push(Bracket { count: each.count, total })
  }

  if listed.all(bracket => bracket.count == 0) { listed[0] = Bracket { count: 1, total: 1 } }
  for at, each in drawn {
    listed[at].low = each.below.map(step => 2 * at + 1 - step)
    _ = Brackets(listed) catch _ { listed[at].low = none }
    listed[at].high = each.above.map(step => 2 * at + 2 + step)
    _ = Brackets(listed) catch _ { listed[at].high = none }
  }

  listed
}

test "no data passes a bound, and some comes as near to it as we ask" (
  first: Drawn,
  rest: List<Drawn>,
  sixths: Sixth,
) {
  listed = table_of([first] + rest.first_items(3))
  count = listed.sum(bracket => bracket.count)
  p = Fraction(sixths, 6)
  found = Brackets(listed).percentile(p)
  huge = Fraction(1_000_000)
  hair = Fraction(1, 1_000_000)
  high = found.high else huge

  amounts = [Fraction(0), huge]
    + mean_holdings(listed).map(holding => holding.amount)
    + listed.filter_map(bracket => Fraction(try bracket.low))
    + listed.filter_map(bracket => Fraction(try bracket.high))
    + [found.low, high].flat_map(bound => [bound.sub(hair), bound.add(hair)])
  percentiles = candidates(listed, amounts)
    .filter(holdings => fits(holdings, listed))
    .map(holdings => percentile(holdings, p.mul(Fraction(count))))

  expect percentiles.all(amount => is_at_most(found.low, amount))
  expect found.high is none or percentiles.all(amount => is_at_most(amount, high))
  expect percentiles.any(amount => is_at_most(amount, found.low.add(hair)))
  expect percentiles.any(amount => is_at_most(high.sub(hair), amount))
}

type Factor = Int where 1 <= it <= 1 << 50

test "multiplying all amounts multiplies the mean and the bounds" (
  first: Drawn,
  rest: List<Drawn>,
  sixths: Sixth,
  factor: Factor,
) {
  listed = table_of([first] + rest.first_items(3))
  scaled = Brackets(listed.map(bracket => Bracket {
    count: bracket.count,
    total: bracket.total * factor,
    low: bracket.low.map(edge => edge * factor),
    high: bracket.high.map(edge => edge * factor),
  }))

  before = Brackets(listed).percentile(Fraction(sixths, 6))
  after = scaled.percentile(Fraction(sixths, 6))
  expect scaled.mean() == Brackets(listed).mean().mul(Fraction(factor))
  expect after.low == before.low.mul(Fraction(factor))
  expect after.high == before.high.map(high => high.mul(Fraction(factor)))
}
