// A table's bounds on the Gini index and on shares, in percent.

part of brackets

// Bounds as figures in percent, such as "33.3%" and "66.7%".
pub data PercentBounds { low: Text, high: Text }

// Returns the bounds of `gini` in percent, with from 0 to 6 decimal places.
pub fn Brackets.gini_in_percent(self, places: Int) -> PercentBounds fails Problem {
  claim if 0 <= places <= 6 { succeeds } else { fails :bad_places }
  claim if succeeds { result.are_rounded_from(@gini(), places) }

  checked = checked_places(places)
  @gini().in_percent(checked)
}

// The same for `bottom_share`. `holders` is from 0 to 1 here too, so 10% is 1/10.
pub fn Brackets.bottom_share_in_percent(self, holders: Fraction, places: Int) -> PercentBounds
    fails Problem {
  claim if refusal_of(holders, places) is some(problem) { fails problem } else { succeeds }
  claim if succeeds { result.are_rounded_from(@bottom_share(holders), places) }

  checked = check_share_and_places(holders, places)
  @bottom_share(holders).in_percent(checked)
}

// The same for `top_share`.
pub fn Brackets.top_share_in_percent(self, holders: Fraction, places: Int) -> PercentBounds
    fails Problem {
  claim if refusal_of(holders, places) is some(problem) { fails problem } else { succeeds }
  claim if succeeds { result.are_rounded_from(@top_share(holders), places) }

  checked = check_share_and_places(holders, places)
  @top_share(holders).in_percent(checked)
}

// A bad share is the reason for the refusal, even if the number of places is bad too.
fn check_share_and_places(holders: Fraction, places: Int) -> Places fails Problem {
  if not holders.is_share() { fail :bad_share }
  checked_places(places)
}

// Each bound is rounded away from the other, since the nearest figure could leave the truth
// outside.
fn Bounds.in_percent(self, places: Places) -> PercentBounds {
  claim result.are_rounded_from(self, places)

  PercentBounds { low: percent.rounded_down(@low, places), high: percent.rounded_up(@high, places) }
}
