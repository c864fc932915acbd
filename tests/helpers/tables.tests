// Tables that are made from drawn data, so that a test knows the truth behind them.

import inequality { Bracket, Brackets }
import ./generators { Amount, Positive, Total, Weight }

// An edge between two brackets, and whether each of them states it.
pub data Edge { amount: Amount, ends_lower: Bool, starts_upper: Bool, ties_go_up: Bool }

// Tabulates amounts that are in order.
pub fn tabulate(amounts: [Int], edges: [Edge]) -> Brackets {
  var brackets = List<Bracket>(), done = 0
  var low: Int? = none
  for edge in edges.sorted_by(edge => edge.amount) {
    count =
      amounts[done..].count(a => a < edge.amount or (a == edge.amount and not edge.ties_go_up))
    high: Int? = if edge.ends_lower { edge.amount } else { none }
    brackets.push(Bracket { count, total: amounts[done..done + count].sum(), low, high })
    low = if edge.starts_upper { edge.amount } else { none }
    done += count
  }

  brackets.push(Bracket { count: amounts.size - done, total: amounts[done..].sum(), low })
  Brackets(brackets)
}

// Brackets from 0 to 3, 3 to 6 and so on, with some people at each edge, and those people.
pub fn at_the_edges(counts: [(Amount, Amount)]) -> (Brackets, List<Int>) {
  var brackets = List<Bracket>(), amounts = List<Int>()
  for at, (poor, rich) in counts {
    members = List.filled(poor, 3 * at) + List.filled(rich, 3 * at + 3)
    brackets.push(Bracket {
      count: members.size,
      total: members.sum(),
      low: 3 * at,
      high: 3 * at + 3,
    })

    amounts.append(members)
  }

  (Brackets(brackets), amounts)
}

pub type Step = Int where 0 <= it <= 3

// Brackets whose edges are 3 apart, in which everyone has the same amount, and those people.
pub fn at_the_means(members: [(Weight, Step)], has_edges: Bool) -> (Brackets, List<Int>) {
  var brackets = List<Bracket>(), amounts = List<Int>()
  for at, (count, step) in members {
    amount = 3 * at + step
    bracket = Bracket { count, total: count * amount }
    brackets.push(
      if has_edges { Bracket { ..bracket, low: 3 * at, high: 3 * at + 3 } } else { bracket }
    )
    amounts.append(List.filled(count, amount))
  }

  (Brackets(brackets), amounts)
}

pub type Third = Int where 1 <= it <= 3

// Brackets from 1 to 3, 4 to 6 and so on, as tables of whole numbers are often written, and their
// people.
pub fn with_gaps(members: [List<Third>]) -> (Brackets, List<Int>) {
  var listed = List<Bracket>(), amounts = List<Int>()
  for at, steps in members.first_items(6) + [[2]] {
    inside = steps.first_items(4).map(step => 3 * at + step)
    listed.push(Bracket {
      count: inside.size,
      total: inside.sum(),
      low: 3 * at + 1,
      high: 3 * at + 3,
    })

    amounts.append(inside.sorted())
  }

  (Brackets(listed), amounts)
}

// Brackets with these counts and totals and no edges, in order of their means.
pub fn in_order_of_mean(sums: [(Positive, Total)]) -> List<Bracket> {
  var listed = sums.map(((count, total)) => Bracket { count, total })
  listed.sort_with((a, b) => i128(a.total) * b.count < i128(b.total) * a.count)
  listed
}

// Those brackets, with the most uneven count and total there are at each end, and a closed top.
pub fn with_extremes(sums: [(Positive, Total)]) -> Brackets {
  most = Int.max_value()
  var listed = in_order_of_mean(sums + [(1, most), (most, 1)])
  listed[listed.size - 1].high = most
  Brackets(listed)
}
