// Why everyone in a bracket has from its floor to its ceiling, even if it leaves out its edges.

part of brackets

// Whether a fraction is one of the bracket's edges, or its mean.
spec fn Bracket.has_mark(self, mark: Fraction) -> Bool {
  opaque

  (@low is some(low) and mark.is_ratio(low, 1))
    or (@count > 0 and mark.is_ratio(@total, @count))
    or (@high is some(high) and mark.is_ratio(high, 1))
}

spec fn is_mark_before(mark: Fraction, brackets: [Bracket], at: Int) -> Bool {
  mark.top() == 0 or any k, bracket in brackets { k < at and bracket.has_mark(mark) }
}

spec fn is_mark_from(mark: Fraction, brackets: [Bracket], at: Int) -> Bool {
  any k, bracket in brackets { k >= at and bracket.has_mark(mark) }
}

spec fn is_floor(floor: Fraction, brackets: [Bracket], at: Int) -> Bool {
  (0 <= at < brackets.size and brackets[at].low is some(low) and floor.is_ratio(low, 1))
    or is_mark_before(floor, brackets, at)
}

spec fn is_ceiling(ceiling: Fraction?, brackets: [Bracket], at: Int) -> Bool {
  top = ceiling else return true
  (0 <= at < brackets.size and brackets[at].high is some(high) and top.is_ratio(high, 1))
    or is_mark_from(top, brackets, at + 1)
}

proof fn marks_divide_the_data(
  filling: Filling,
  brackets: [Bracket],
  at: Int,
  mass: Mass,
  k: Int,
  mark: Fraction,
) {
  require fits(filling, brackets), 0 <= at < brackets.size, filling.groups[at].has(mass)
  require 0 <= k < brackets.size, k != at, brackets[k].has_mark(mark)

  claim if k < at {
    mark.is_at_most(mass.amount, filling.per_amount)
  } else {
    mark.is_at_least(mass.amount, filling.per_amount)
  }

  bracket = brackets[k]
  prove keeps_to_edges(mass.amount, at, brackets, filling.per_amount)
  if bracket.low is some(low) and mark.is_ratio(low, 1) {
    fraction.ratio_compares(mark, low, 1, mass.amount, filling.per_amount)
  } else if bracket.high is some(high) and mark.is_ratio(high, 1) {
    // An edge is compared directly. A mean is between its bracket's lowest and highest amounts.
    fraction.ratio_compares(mark, high, 1, mass.amount, filling.per_amount)
  } else {
    if k < at {
      textbook.mean_is_under(filling.groups[k], mass.amount)
    } else {
      textbook.mean_is_over(filling.groups[k], mass.amount)
    }
  }
}

spec fn is_within(mass: Mass, floor: Fraction, ceiling: Fraction?, per_amount: Int) -> Bool {
  floor.is_at_most(mass.amount, per_amount)
    and if ceiling is some(top) { top.is_at_least(mass.amount, per_amount) } else { true }
}

proof fn limits_hold(
  filling: Filling,
  brackets: [Bracket],
  at: Int,
  mass: Mass,
  floor: Fraction,
  ceiling: Fraction?,
) {
  require fits(filling, brackets), 0 <= at < brackets.size, filling.groups[at].has(mass)
  require is_floor(floor, brackets, at), is_ceiling(ceiling, brackets, at)

  claim is_within(mass, floor, ceiling, filling.per_amount)

  prove every k, bracket in brackets {
    if k < at and bracket.has_mark(floor) { floor.is_at_most(mass.amount, filling.per_amount) }
  } by {
    marks_divide_the_data(filling, brackets, at, mass, k, floor)
  }

  if ceiling is some(top) {
    prove every k, bracket in brackets {
      if k > at and bracket.has_mark(top) { top.is_at_least(mass.amount, filling.per_amount) }
    } by {
      marks_divide_the_data(filling, brackets, at, mass, k, top)
    }
  }
}
