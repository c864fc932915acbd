// Laws about several calls, in terms of only what a user can call. Each function makes the calls,
// and returns true if its law held. Nothing imports this file.

import ./curve { Curve }
import ./fraction { Fraction }

// No bottom fraction of a population that's called more equal has a smaller share.
pub fn more_equal_is_nowhere_lower(a: Curve, b: Curve, holders: Fraction) -> Bool {
  require holders.is_share()

  claim result

  own = a.bottom_share(holders)
  others = b.bottom_share(holders)
  proof curve.shares_show_sides(a, b, holders, own, others)
  match a.rank(b) {
    :same => own.compare(others) == 0
    :more_equal => own.compare(others) >= 0
    :less_equal => own.compare(others) <= 0
    :crossing(_) => true
  }
}
