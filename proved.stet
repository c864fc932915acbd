// Laws about several calls, in terms of only what a user can call. A function that returns a Bool
// returns true if its law held. Nothing imports this file.

import ./curve { Curve }
import ./fraction { Fraction }
import ./population { Population, Row, masses_of }
import ./textbook { all_gaps, total_of, weight_of }

// The Gini index is the mean gap between two holders, divided by twice the mean amount.
pub fn gini_of(rows: [Row]) -> Fraction {
  spec masses = masses_of(rows)

  claim fails == (rows.any(row => row.amount < 0 or row.weight < 0) or total_of(masses) == 0)
  claim if succeeds { weight_of(masses) > 0 and total_of(masses) > 0 }
  claim if succeeds {
    result.is_ratio(all_gaps(masses), 2 * weight_of(masses) * total_of(masses))
  }

  Population(rows).curve.gini()
}

// Whatever the data, the index is never below 0 or above 1.
pub fn gini_is_a_share(rows: [Row]) -> Bool {
  claim if succeeds { result }

  gini = gini_of(rows)
  proof textbook.gaps_are_bounded(masses_of(rows))
  gini.is_share()
}

// Multiplying all amounts alike doesn't change the index.
pub fn gini_ignores_the_unit(rows: [Row], scaled: [Row], factor: Int) -> Bool {
  require factor > 0, scaled.size == rows.size
  require every at, row in rows {
    scaled[at].amount == row.amount * factor and scaled[at].weight == row.weight
  }

  claim if succeeds { result }

  before = gini_of(rows)
  after = gini_of(scaled)
  proof textbook.sums_scale(masses_of(rows), masses_of(scaled), factor)
  spec gaps = all_gaps(masses_of(rows))
  spec unit = 2 * weight_of(masses_of(rows)) * total_of(masses_of(rows))
  prove after.top() * unit == gaps * after.bottom()
  prove (before.top() * after.bottom() - after.top() * before.bottom()) * unit == 0
  before.compare(after) == 0
}

// No bottom fraction of a population that's called more equal has a smaller share.
pub fn more_equal_is_nowhere_lower(a: Curve, b: Curve, holders: Fraction) -> Bool {
  require holders.is_share()

  claim result

  own = a.bottom_share(holders)
  others = b.bottom_share(holders)
  proof curve.shares_show_sides(a, b, holders, own, others)
  match a.rank(b) {
    :same => own.compare(others) == 0
    :more_equal => own.compare(others) >= 0
    :less_equal => own.compare(others) <= 0
    :crossing(_) => true
  }
}
