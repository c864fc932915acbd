// Why each band is the one that its population's rows call for.

part of population

// Whether these are the first bands for the cuts, and the next one would begin at `next`.
spec fn lead_to(bands: [Band], cuts: [Fraction], next: Fraction) -> Bool {
  if bands.size == 0 { return next.is_ratio(0, 1) }
  bands[0].from.is_ratio(0, 1)
    and bands[bands.size - 1].to == next
    and (if bands.size <= cuts.size { next == cuts[bands.size - 1] } else { next.is_ratio(1, 1) })
    and every at, cut in cuts {
      at + 1 >= bands.size or (bands[at].to == cut and bands[at + 1].from == cut)
    }
}

proof fn next_cut_is_higher(bands: [Band], cuts: [Fraction], from: Fraction, to: Fraction) {
  require are_good_cuts(cuts, cuts.size), lead_to(bands, cuts, from), bands.size <= cuts.size
  require if bands.size < cuts.size { to == cuts[bands.size] } else { to.is_ratio(1, 1) }

  claim from.is_below(to)

  prove bands.size == 0 or is_good_cut(cuts, bands.size - 1)
  prove bands.size == cuts.size or is_good_cut(cuts, bands.size)
}

spec fn are_even_cuts(cuts: [Fraction], count: Int) -> Bool {
  cuts.size == count - 1 and every at, cut in cuts { cut.is_ratio(at + 1, count) }
}

proof fn even_cuts_are_good(cuts: [Fraction], count: Int) {
  require are_even_cuts(cuts, count)

  claim are_good_cuts(cuts, cuts.size)
}

spec fn Boundary.cut(self) -> Cut {
  Cut { n: @holders.top(), d: @holders.bottom(), amount: @tie.amount.value() }
}

spec fn Boundary.is_in(self, masses: [Mass]) -> Bool {
  cut = @cut()
  0 <= cut.n <= cut.d
    and @tie.is_at(masses, cut.n, cut.d)
    and @share.is_ratio(held_under(masses, cut), total_of(masses) * cut.d)
    and is_slice_of(masses, @start, @end, cut.amount)
    and @taken.value() == cut.n * weight_of(masses) - @tie.below.value() * cut.d
    and @slices.value() == @tie.weight.value() * cut.d
}

// Whether those who have an amount are the ones at `start..end`.
spec fn is_slice_of(masses: [Mass], start: Int, end: Int, amount: Int) -> Bool {
  textbook.is_parted_at(masses, start, amount)
    and textbook.is_parted_at(masses, end, amount + 1)
    and start < end
    and masses[start].amount == amount
}

proof fn tie_is_a_slice(masses: [Mass], tie: Tie, p: Fraction, start: Int, end: Int) {
  spec amount = tie.amount.value()

  require are_valid(masses), tie.is_at(masses, p.top(), p.bottom())
  require textbook.is_parted_at(masses, start, amount),
    textbook.is_parted_at(masses, end, amount + 1)

  claim is_slice_of(masses, start, end, amount)
}

proof fn share_is_under_the_tie(whole: Population, tie: Tie, p: Fraction, share: Fraction) {
  spec masses = whole.masses()
  spec cut = Cut { n: p.top(), d: p.bottom(), amount: tie.amount.value() }

  require tie.is_at(masses, cut.n, cut.d), cut.n >= 0
  require whole.curve.has_share(cut.n, cut.d, share.top(), share.bottom())

  claim share.is_ratio(held_under(masses, cut), total_of(masses) * cut.d)

  curve.share_fits_rows(whole.curve, masses, cut.n, cut.d, share.top(), share.bottom())
  textbook.any_cut_gives_the_share(masses, cut, share.top(), share.bottom())
}

proof fn lowest_is_above(masses: [Mass], from: Boundary, level: Level) {
  require from.is_in(masses), is_rising(masses), all_have_weight(masses), are_valid(masses)
  require if from.taken.value() == from.slices.value() {
    from.end < masses.size and level.amount == masses[from.end].amount
  } else {
    level.amount == from.cut().amount
  }

  claim is_lowest_above(masses, from.cut(), level.amount)

  cut = from.cut()
  textbook.first_is_the_cut(masses, cut.n, cut.d, cut.amount)
  if from.taken.value() == from.slices.value() {
    textbook.below_is_a_prefix(masses, from.end, cut.amount + 1)
    textbook.below_is_a_prefix(masses, from.end, level.amount)
    textbook.below_only_grows(masses, level.amount, level.amount + 1)
  }
}

proof fn sums_are_between(
  whole: Population,
  from: Boundary,
  to: Boundary,
  band: Band,
  width: Fraction,
  relative: Fraction,
  whole_mean: Fraction,
) {
  spec masses = whole.masses()
  spec a = from.cut()
  spec b = to.cut()
  spec held = held_between(masses, a, b)
  spec span = b.n * a.d - a.n * b.d

  require from.is_in(masses), to.is_in(masses), from.holders.is_below(to.holders)
  require band.share.is_difference(to.share, from.share),
    width.is_difference(to.holders, from.holders)
  require relative.is_quotient(band.share, width), band.mean.is_product(whole_mean, relative)
  require whole.units.is_amount(whole_mean, total_of(masses), weight_of(masses))

  claim cut_of(masses, from.holders) == a and cut_of(masses, to.holders) == b
  claim is_percentile(masses, a.n, a.d, a.amount) and is_percentile(masses, b.n, b.d, b.amount)
  claim band.share.is_ratio(held, total_of(masses) * a.d * b.d)
  claim whole.units.is_amount(band.mean, held, span * weight_of(masses))

  textbook.first_is_the_cut(masses, a.n, a.d, a.amount)
  textbook.first_is_the_cut(masses, b.n, b.d, b.amount)
  total = total_of(masses)
  share_is_a_difference(
    from.share,
    to.share,
    band.share,
    held_under(masses, a),
    a.d,
    held_under(masses, b),
    b.d,
    total,
  )
  mean_is_a_quotient(
    band,
    width,
    relative,
    whole_mean,
    held,
    span,
    a.d * b.d,
    total,
    weight_of(masses),
    whole.units.amount,
  )
}

proof fn share_is_a_difference(
  low: Fraction,
  high: Fraction,
  share: Fraction,
  n: Int,
  d: Int,
  m: Int,
  k: Int,
  total: Int,
) {
  require low.is_ratio(n, total * d), high.is_ratio(m, total * k), share.is_difference(high, low)

  claim share.is_ratio(m * d - n * k, total * d * k)

  fraction.difference_over_one_bottom(high, low, share, m * d, n * k, total * d * k)
}

proof fn mean_is_a_quotient(
  band: Band,
  width: Fraction,
  relative: Fraction,
  whole_mean: Fraction,
  held: Int,
  span: Int,
  slices: Int,
  total: Int,
  weight: Int,
  unit: Fraction,
) {
  require span > 0, slices > 0, total > 0
  require band.share.is_ratio(held, total * slices), width.is_ratio(span, slices)
  require relative.is_quotient(band.share, width), band.mean.is_product(whole_mean, relative)
  require whole_mean.is_ratio(total * unit.top(), weight * unit.bottom())

  claim band.mean.is_ratio(held * unit.top(), span * weight * unit.bottom())

  fraction.quotient_of_ratios(band.share, width, relative, held, total * slices, span, slices)
  fraction.product_of_ratios(
    whole_mean,
    relative,
    band.mean,
    total * unit.top(),
    weight * unit.bottom(),
    held,
    total * span,
  )
}

internal proof fn kept_share_a_band(whole: Population, band: Band, masses: [Mass]) {
  require whole.has_band(band, whole.masses()),
    are_kept_from(whole.masses(), masses),
    are_valid(masses)

  claim whole.has_band(band, masses)

  kept = whole.masses()
  textbook.kept_are_alike(kept, masses)
  textbook.alike_share_a_cut(kept, masses, band.from.top(), band.from.bottom())
  textbook.alike_share_a_cut(kept, masses, band.to.top(), band.to.bottom())
  textbook.alike_share_the_lowest(kept, masses, cut_of(kept, band.from))
  kept_share_a_makeup(band.makeup, kept, masses, cut_of(kept, band.from), cut_of(kept, band.to))
}
