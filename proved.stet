// Laws about several calls, in terms of only what a user can call. A function that returns a Bool
// returns true if its law held. Nothing imports this file.

import ./brackets {
  Bounds, Bracket, Brackets, Filling, PercentBounds, PercentileBounds, cuts_at, fits,
  gini_denominator, gini_numerator, has_mean, share_denominator, share_numerator,
}
import ./curve { Curve, Point, Ranking, are_lorenz_points }
import ./fraction { Fraction, gcd_is_right }
import ./groups { Split, is_split_of }
import ./percent
import ./population { Population, Row, are_cut_at, masses_of }
import ./textbook {
  Cut, Level, Mass, all_gaps, are_valid, in_group, is_bottom_share, is_ever_ahead, is_percentile,
  joined, total_of, weight_of,
}

// The Gini index is the mean gap between two holders, divided by twice the mean amount.
pub fn gini_of(rows: [Row]) -> Fraction {
  spec masses = masses_of(rows)

  claim fails == (rows.any(row => row.amount < 0 or row.weight < 0) or total_of(masses) == 0)
  claim if succeeds { weight_of(masses) > 0 and total_of(masses) > 0 }
  claim if succeeds {
    result.is_ratio(all_gaps(masses), 2 * weight_of(masses) * total_of(masses))
  }

  Population(rows).curve.gini()
}

// Whatever the data, the index is never below 0 or above 1.
pub fn gini_is_a_share(rows: [Row]) -> Bool {
  claim if succeeds { result }

  gini = gini_of(rows)
  proof textbook.gaps_are_bounded(masses_of(rows))
  gini.is_share()
}

// Multiplying all amounts alike doesn't change the index.
pub fn gini_ignores_the_unit(rows: [Row], scaled: [Row], factor: Int) -> Bool {
  require factor > 0, scaled.size == rows.size
  require every at, row in rows {
    scaled[at].amount == row.amount * factor and scaled[at].weight == row.weight
  }

  claim if succeeds { result }

  before = gini_of(rows)
  after = gini_of(scaled)
  proof textbook.sums_scale(masses_of(rows), masses_of(scaled), factor)
  spec gaps = all_gaps(masses_of(rows))
  spec unit = 2 * weight_of(masses_of(rows)) * total_of(masses_of(rows))
  prove after.top() * unit == gaps * after.bottom()
  prove (before.top() * after.bottom() - after.top() * before.bottom()) * unit == 0
  before.compare(after) == 0
}

// A curve has a point for each amount that anyone has, and no others but the origin.
pub fn points_of(rows: [Row]) -> List<Point> {
  claim if succeeds { are_lorenz_points(result, masses_of(rows)) }

  lorenz = Population(rows).curve
  points = lorenz.points()
  proof curve.points_fit_rows(lorenz, points, masses_of(rows))
  points
}

// A bottom share is what that fraction of the rows' holders have, taking the poorest first.
pub fn bottom_share_of(rows: [Row], holders: Fraction) -> Fraction {
  require holders.is_share()

  claim if succeeds {
    is_bottom_share(masses_of(rows), holders.top(), holders.bottom(), result.top(), result.bottom())
  }

  lorenz = Population(rows).curve
  share = lorenz.bottom_share(holders)
  proof curve.share_fits_rows(
    lorenz,
    masses_of(rows),
    holders.top(),
    holders.bottom(),
    share.top(),
    share.bottom(),
  )
  share
}

// A top share is what the rest of the holders don't have.
pub fn top_share_of(rows: [Row], holders: Fraction) -> Fraction {
  require holders.is_share()

  spec rest = holders.bottom() - holders.top()

  claim if succeeds {
    is_bottom_share(
      masses_of(rows),
      rest,
      holders.bottom(),
      result.bottom() - result.top(),
      result.bottom(),
    )
  }

  lorenz = Population(rows).curve
  share = lorenz.top_share(holders)
  proof curve.share_fits_rows(
    lorenz,
    masses_of(rows),
    rest,
    holders.bottom(),
    share.bottom() - share.top(),
    share.bottom(),
  )
  share
}

// A population's sums are those of its rows.
pub fn sums_of(rows: [Row]) -> (Fraction, Fraction, Fraction) {
  claim if succeeds {
    are_valid(masses_of(rows)) and are_sums(result, masses_of(rows))
  }

  whole = Population(rows)
  proof textbook.kept_are_alike(whole.masses(), masses_of(rows))
  (whole.weight(), whole.total(), whole.mean())
}

spec fn are_sums(found: (Fraction, Fraction, Fraction), masses: [Mass]) -> Bool {
  (weight, total, mean) = found
  weight_of(masses) > 0
    and weight.is_ratio(weight_of(masses), 1)
    and total.is_ratio(total_of(masses), 1)
    and mean.is_ratio(total_of(masses), weight_of(masses))
}

// A percentile is the least amount in the rows that has enough of the weight at or below it.
pub fn percentile_of(rows: [Row], p: Fraction) -> Fraction {
  require p.is_share()

  claim if succeeds { is_percentile_of(result, masses_of(rows), p) }

  whole = Population(rows)
  proof textbook.kept_are_alike(whole.masses(), masses_of(rows))
  proof textbook.alike_share_percentiles(whole.masses(), masses_of(rows), p.top(), p.bottom())
  whole.percentile(p)
}

spec fn is_percentile_of(found: Fraction, masses: [Mass], p: Fraction) -> Bool {
  any level: Level {
    is_percentile(masses, p.top(), p.bottom(), level.amount) and found.is_ratio(level.amount, 1)
  }
}

// Multiplying all amounts alike multiplies the mean and every percentile by the same.
pub fn amounts_follow_the_unit(
  rows: [Row],
  scaled: [Row],
  factor: Int,
  p: Fraction,
) -> ProofOnly<Bool> {
  require factor > 0, scaled.size == rows.size, p.is_share()
  require every at, row in rows {
    scaled[at].amount == row.amount * factor and scaled[at].weight == row.weight
  }

  claim if succeeds { result }

  mean = sums_of(rows).2
  scaled_mean = sums_of(scaled).2
  percentile = percentile_of(rows, p)
  scaled_percentile = percentile_of(scaled, p)
  proof textbook.sums_scale(masses_of(rows), masses_of(scaled), factor)
  proof textbook.percentiles_scale(masses_of(rows), masses_of(scaled), factor, p.top(), p.bottom())
  proof_only(scaled_mean.is_times(mean, factor) and scaled_percentile.is_times(percentile, factor))
}

// A ranking says whether any bottom fraction of the rows has a larger share, or a smaller one.
pub fn ranking_of(rows: [Row], other_rows: [Row]) -> Ranking {
  spec is_ever_higher = is_ever_ahead(masses_of(rows), masses_of(other_rows))
  spec is_ever_lower = is_ever_ahead(masses_of(other_rows), masses_of(rows))

  claim if succeeds {
    match result {
      :same => not is_ever_higher and not is_ever_lower
      :more_equal => is_ever_higher and not is_ever_lower
      :less_equal => is_ever_lower and not is_ever_higher
      :crossing(_) => is_ever_higher and is_ever_lower
    }
  }

  own = Population(rows).curve
  others = Population(other_rows).curve
  proof curve.sides_fit_rows(own, others, masses_of(rows), masses_of(other_rows))
  own.rank(others)
}

// No bottom fraction of a population that's called more equal has a smaller share.
pub fn more_equal_is_nowhere_lower(a: Curve, b: Curve, holders: Fraction) -> Bool {
  require holders.is_share()

  claim result

  own = a.bottom_share(holders)
  others = b.bottom_share(holders)
  proof curve.shares_show_sides(a, b, holders, own, others)
  match a.rank(b) {
    :same => own.compare(others) == 0
    :more_equal => own.compare(others) >= 0
    :less_equal => own.compare(others) <= 0
    :crossing(_) => true
  }
}

// A split has one group for each label that has any weight, with that label's shares and curve.
// The Gini parts follow their definitions, and none is negative.
pub fn split_of(rows: [Row]) -> Split {
  claim if succeeds { is_split_of(result, masses_of(rows)) }

  whole = Population(rows)
  split = whole.split()
  proof groups.kept_split_alike(split, whole.masses(), masses_of(rows))
  split
}

// A group's sums and percentiles are those of just its label's rows, even if they hold nothing.
pub fn group_has_its_own_amounts(rows: [Row], at: Size, p: Fraction) -> ProofOnly<Bool> {
  require p.is_share()

  claim if succeeds { result }

  whole = Population(rows)
  split = whole.split()
  proof groups.kept_split_alike(split, whole.masses(), masses_of(rows))
  group = split.groups.get(at) else return proof_only(true)
  sums = (group.weight(), group.total(), group.mean())
  percentile = group.percentile(p)
  spec own = in_group(masses_of(rows), group.label)
  prove groups.is_group_of(group, masses_of(rows)) and are_valid(masses_of(rows))
  proof_only(are_sums(sums, own) and is_percentile_of(percentile, own, p))
}

// The three parts add up to exactly the population's Gini index.
pub fn gini_parts_add_up(whole: Population) -> Bool {
  claim result

  split = whole.split()
  parts = split.gini
  gini = whole.curve.gini()
  apart = parts.within.add(parts.between)
  sum = apart.add(parts.overlap)
  proof groups.parts_add_up(split, apart, sum, gini, whole.curve, whole.masses())
  sum.compare(gini) == 0
}

// Each band is the one that the rows call for, in whatever order they're given.
pub fn bands_are_of_rows(rows: [Row], shuffled: [Row], cuts: [Fraction]) -> ProofOnly<Bool> {
  proved require is_permutation(masses_of(shuffled), masses_of(rows))

  claim if succeeds { result }

  whole = Population(shuffled)
  bands = whole.bands(cuts)
  prove every band in bands { whole.has_band(band, masses_of(rows)) } by {
    population.kept_share_a_band(whole, band, masses_of(rows))
  }

  proof_only(
    whole.is_whole() and are_cut_at(bands, cuts) and whole.has_bands(bands, masses_of(rows))
  )
}

// The bands' shares add up to exactly 1.
pub fn sum_of_band_shares(whole: Population, cuts: [Fraction]) -> Fraction {
  claim if succeeds { result.is_ratio(1, 1) }

  bands = whole.bands(cuts)
  var sum = Fraction(0)
  proof population.nothing_is_under_the_first(whole, bands[0], "", sum)
  for at, band in bands {
    invariant whole.has_share_under(population.end_of(bands, at), sum)

    prove at == 0 or band.from == cuts[at - 1]
    next = sum.add(band.share)
    proof population.one_more_share(whole, band, sum, next)
    sum = next
  }

  proof population.all_is_under_the_last(whole, bands[cuts.size], "", sum)
  sum
}

// A group's weight in the bands adds up to exactly its whole weight. Both are shares of the
// population's here.
pub fn sum_of_group_in_bands(whole: Population, cuts: [Fraction], label: Text) -> Fraction {
  claim if succeeds {
    result.is_ratio(weight_of(in_group(whole.masses(), label)), weight_of(whole.masses()))
  }

  bands = whole.bands(cuts)
  var sum = Fraction(0)
  proof population.nothing_is_under_the_first(whole, bands[0], label, sum)
  for at, band in bands {
    invariant whole.has_group_under(population.end_of(bands, at), label, sum)

    prove at == 0 or band.from == cuts[at - 1]
    share = if band.makeup.find_where(part => part.label == label) is some(found) {
      band.makeup[found].share
    } else {
      Fraction(0)
    }

    width = band.to.sub(band.from)
    weight = share.mul(width)
    next = sum.add(weight)
    proof population.one_more_weight(whole, band, label, share, width, weight, sum, next)
    sum = next
  }

  proof population.all_is_under_the_last(whole, bands[cuts.size], label, sum)
  sum
}

// The Gini index of any data that fits the brackets is within their bounds.
pub fn gini_bounds_of(listed: [Bracket]) -> Bounds {
  claim if succeeds {
    every filling: Filling {
      if fits(filling, listed) {
        result.has(gini_numerator(filling), gini_denominator(filling))
      }
    }
  }

  Brackets(listed).gini()
}

// So is what any bottom fraction of that data has.
pub fn bottom_share_bounds_of(listed: [Bracket], holders: Fraction) -> Bounds {
  require holders.is_share()

  claim if succeeds {
    every filling: Filling {
      every cut: Cut {
        if fits(filling, listed) and cuts_at(cut, filling, holders.top(), holders.bottom()) {
          result.has(share_numerator(filling, cut), share_denominator(filling, cut))
        }
      }
    }
  }

  Brackets(listed).bottom_share(holders)
}

// And so is what any top fraction has, which is what the rest don't.
pub fn top_share_bounds_of(listed: [Bracket], holders: Fraction) -> Bounds {
  require holders.is_share()

  claim if succeeds {
    every filling: Filling {
      every cut: Cut {
        if fits(filling, listed)
            and cuts_at(cut, filling, holders.bottom() - holders.top(), holders.bottom()) {
          result.has(
            share_denominator(filling, cut) - share_numerator(filling, cut),
            share_denominator(filling, cut),
          )
        }
      }
    }
  }

  Brackets(listed).top_share(holders)
}

// And so is any percentile.
pub fn percentile_bounds_of(listed: [Bracket], p: Fraction) -> PercentileBounds {
  require p.is_share()

  claim if succeeds { result.hold_for(listed, p) }

  Brackets(listed).percentile(p)
}

// Bounds in percent have all that the exact ones do, so rounding never leaves the truth outside.
pub proof fn figures_keep_the_truth(
  figures: PercentBounds,
  exact: Bounds,
  places: Int,
  top: Int,
  bottom: Int,
) {
  require figures.are_rounded_from(exact, places), exact.has(top, bottom)

  claim figures.has(top, bottom, places)

  percent.stays_on_its_side(figures.low, places, exact.low, top, bottom)
  percent.stays_on_its_side(figures.high, places, exact.high, top, bottom)
}

// All data that fits has the table's mean.
pub fn mean_of_table(listed: [Bracket]) -> Fraction {
  claim if succeeds {
    every filling: Filling {
      if fits(filling, listed) { has_mean(filling, result) }
    }
  }

  Brackets(listed).mean()
}

// The laws on brackets would say nothing if no data fit. Here, half a holder has 1, and one and a
// half have 6 1/3, in a bracket that ends at 10. Two more are in a bracket with no edges.
pub proof fn some_data_fits() {
  spec lower = [Mass { amount: 3, weight: 1, group: "" }, Mass { amount: 19, weight: 3, group: "" }]
  spec upper = [Mass { amount: 60, weight: 4, group: "" }]
  spec filling = Filling { groups: [lower, upper], per_count: 2, per_amount: 3 }

  claim fits(filling, [Bracket { count: 2, total: 10, high: 10 }, Bracket { count: 2, total: 40 }])
  claim cuts_at(Cut { n: 1, d: 3, amount: 19 }, filling, 1, 3)
  claim is_percentile(joined(filling.groups), 1, 3, 19)
}

// Two fractions are `==` exactly when they have the same value, as long as `big`'s gcd is right.
pub fn equality_is_by_value(a: Fraction, b: Fraction) -> Bool {
  claim if gcd_is_right() { result }

  proof fraction.equal_values_are_equal(a, b)
  (a == b) == (a.compare(b) == 0)
}
