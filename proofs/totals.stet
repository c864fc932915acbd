// Why bands add up: each has what's under its end, less what's under its beginning.

part of population

// Where the first `count` bands end.
internal spec fn end_of(bands: [Band], count: Int) -> Fraction? {
  if count == 0 { bands.first()?.from } else { bands.get(count - 1)?.to }
}

// Whether `sum` is the share of the total that's under a cut.
internal spec fn Population.has_share_under(self, end: Fraction?, sum: Fraction) -> Bool {
  holders = end else return false
  cut = cut_of(@masses(), holders)
  sum.is_ratio(held_under(@masses(), cut), total_of(@masses()) * cut.d)
}

// Whether it's the share of the weight that's under a cut and has a label.
internal spec fn Population.has_group_under(
  self,
  end: Fraction?,
  label: Text,
  sum: Fraction,
) -> Bool {
  masses = @masses()
  holders = end else return false
  cut = cut_of(masses, holders)
  sum.is_ratio(
    weight_under(in_group(masses, label), masses, cut),
    weight_of(masses) * slices_of(masses, cut),
  )
}

internal proof fn nothing_is_under_the_first(
  whole: Population,
  band: Band,
  label: Text,
  sum: Fraction,
) {
  require whole.has_band(band, whole.masses()), band.from.is_ratio(0, 1), sum.is_ratio(0, 1)

  claim whole.has_share_under(band.from, sum) and whole.has_group_under(band.from, label, sum)

  textbook.cuts_at_the_ends(whole.masses(), cut_of(whole.masses(), band.from), label)
}

internal proof fn one_more_share(whole: Population, band: Band, before: Fraction, after: Fraction) {
  spec masses = whole.masses()

  require whole.has_band(band, masses),
    whole.has_share_under(band.from, before),
    after.is_sum(before, band.share)

  claim whole.has_share_under(band.to, after)

  from = cut_of(masses, band.from)
  to = cut_of(masses, band.to)
  fraction.difference_is_added(
    before,
    band.share,
    after,
    held_under(masses, from),
    from.d,
    held_under(masses, to),
    to.d,
    total_of(masses),
  )
}

internal proof fn one_more_weight(
  whole: Population,
  band: Band,
  label: Text,
  share: Fraction,
  width: Fraction,
  weight: Fraction,
  before: Fraction,
  after: Fraction,
) {
  spec masses = whole.masses()

  require whole.has_band(band, masses), whole.has_group_under(band.from, label, before)
  require if band.makeup.find_where(part => part.label == label) is some(at) {
    share == band.makeup[at].share
  } else {
    share.is_ratio(0, 1)
  }

  require width.is_difference(band.to, band.from),
    weight.is_product(share, width),
    after.is_sum(before, weight)

  claim whole.has_group_under(band.to, label, after)

  own = in_group(masses, label)
  from = cut_of(masses, band.from)
  to = cut_of(masses, band.to)
  inside = weight_inside(own, masses, from, to)
  prove share.is_ratio(inside, weight_inside(masses, masses, from, to))

  textbook.cuts_at_the_ends(masses, from, label)
  textbook.all_weigh_the_span(masses, from, to)
  span_cancels(
    share,
    width,
    weight,
    inside,
    to.n * from.d - from.n * to.d,
    weight_of(masses) * weight_at(masses, from.amount) * weight_at(masses, to.amount),
    from.d * to.d,
  )
  unfold weight_inside(own, masses, from, to)
  fraction.difference_is_added(
    before,
    weight,
    after,
    weight_under(own, masses, from),
    slices_of(masses, from),
    weight_under(own, masses, to),
    slices_of(masses, to),
    weight_of(masses),
  )
}

proof fn span_cancels(
  share: Fraction,
  width: Fraction,
  product: Fraction,
  n: Int,
  span: Int,
  d: Int,
  k: Int,
) {
  require span > 0,
    share.is_ratio(n, span * d),
    width.is_ratio(span, k),
    product.is_product(share, width)

  claim product.is_ratio(n, d * k)

  fraction.product_of_ratios(share, width, product, n, span * d, span, k)
}

internal proof fn all_is_under_the_last(whole: Population, band: Band, label: Text, sum: Fraction) {
  spec masses = whole.masses()

  require whole.has_band(band, masses), band.to.is_ratio(1, 1)

  claim if whole.has_share_under(band.to, sum) { sum.is_ratio(1, 1) }
  claim if whole.has_group_under(band.to, label, sum) {
    sum.is_ratio(weight_of(in_group(masses, label)), weight_of(masses))
  }

  cut = cut_of(masses, band.to)
  textbook.cuts_at_the_ends(masses, cut, label)
  curve.positive_factor(sum.top() - sum.bottom(), total_of(masses) * cut.d)
}
