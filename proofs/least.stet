// Why no bottom fraction of data that fits the brackets has less than it would at their edges.

part of brackets

// The variables of `least_bottom_share`.
spec data Walk { holders: Fraction, left: Fraction, held: Fraction }

// How much of the cut is left after some sums, times its denominator and their scale.
spec fn Walk.left_after(self, sums: Sums, scale: Int, whole: Curve) -> Int {
  @holders.top() * whole.weight() * scale - @holders.bottom() * sums.weight
}

spec fn Walk.is_after(self, sums: Sums, scale: Int, whole: Curve) -> Bool {
  @left.top() >= 0
    and @left.is_ratio(
      @left_after(sums, scale, whole),
      @holders.bottom() * (scale * whole.weight()),
    )
    and @held.is_ratio(sums.total, scale * whole.total())
}

spec fn Brackets.sums_before(self, count: Int) -> Sums {
  blocks = @blocks[..count.clamp(0, @blocks.size)]
  Sums { weight: blocks.sum(block => block.x()), total: blocks.sum(block => block.y()) }
}

spec fn Brackets.has_passed(self, count: Int, walk: Walk) -> Bool {
  walk.is_after(@sums_before(count), 1, @most_equal)
}

spec fn Extremes.part(self, side: Int) -> Part {
  if side == 0 { @poor } else { @rich }
}

spec fn Extremes.sums(self, side: Int) -> Sums {
  if side == 0 { @pair.poor } else { @pair.rich }
}

// The sums of the brackets before this one, and of its first `count` parts, in its scale.
spec fn Extremes.sums_after(self, before: Sums, count: Int) -> Sums {
  if count <= 0 {
    return Sums { weight: before.weight * @pair.scale, total: before.total * @pair.scale }
  }

  earlier = @sums_after(before, count - 1)
  Sums {
    weight: earlier.weight + @sums(count - 1).weight,
    total: earlier.total + @sums(count - 1).total,
  }
}

spec fn Brackets.has_passed_parts(self, at: Int, count: Int, walk: Walk) -> Bool {
  opaque

  0 <= at < @extremes.size
    and walk.is_after(
      @extremes[at].sums_after(@sums_before(at), count),
      @extremes[at].pair.scale,
      @most_equal,
    )
}

proof fn scale_is_ignored(walk: Walk, sums: Sums, scale: Int, whole: Curve) {
  require scale > 0

  spec scaled = Sums { weight: sums.weight * scale, total: sums.total * scale }

  claim walk.is_after(scaled, scale, whole) == walk.is_after(sums, 1, whole)

  curve.positive_factor(
    walk.left.top() * (walk.holders.bottom() * whole.weight())
      - walk.left_after(sums, 1, whole) * walk.left.bottom(),
    scale,
  )
}

proof fn a_bracket_begins(bounded: Brackets, at: Int, walk: Walk) {
  require 0 <= at < bounded.extremes.size, bounded.has_passed(at, walk)

  claim bounded.has_passed_parts(at, 0, walk)

  scale_is_ignored(
    walk,
    bounded.sums_before(at),
    bounded.extremes[at].pair.scale,
    bounded.most_equal,
  )
}

proof fn both_parts_make_a_bracket(bounded: Brackets, at: Int) {
  require 0 <= at < bounded.extremes.size

  spec one = bounded.extremes[at]
  spec after = bounded.sums_before(at + 1)

  claim one.pair.scale > 0
    and one.sums_after(bounded.sums_before(at), 2)
      == Sums { weight: after.weight * one.pair.scale, total: after.total * one.pair.scale }

  prove one.pair.adds_up_to(bounded.blocks[at].x(), bounded.blocks[at].y())
}

proof fn a_bracket_ends(bounded: Brackets, at: Int, walk: Walk) {
  require bounded.has_passed_parts(at, 2, walk)

  claim bounded.has_passed(at + 1, walk)

  both_parts_make_a_bracket(bounded, at)
  scale_is_ignored(
    walk,
    bounded.sums_before(at + 1),
    bounded.extremes[at].pair.scale,
    bounded.most_equal,
  )
}

proof fn a_part_is_passed(bounded: Brackets, at: Int, side: Int, walk: Walk, next: Walk) {
  require 0 <= at < bounded.extremes.size, 0 <= side < 2, bounded.has_passed_parts(at, side, walk)

  spec one = bounded.extremes[at]
  spec passed = one.part(side)

  require identical(next.holders, walk.holders),
    passed.holders.is_at_most(walk.left.top(), walk.left.bottom())
  require next.left.is_difference(walk.left, passed.holders),
    next.held.is_sum(walk.held, passed.share)

  claim bounded.has_passed_parts(at, side + 1, next)

  whole = bounded.most_equal
  scale = one.pair.scale
  before = one.sums_after(bounded.sums_before(at), side)
  slices = walk.holders.bottom()
  prove walk.is_after(before, scale, whole)
    and passed.shows(one.sums(side), scale, whole.weight(), whole.total())
  fraction.difference_over_one_bottom(
    walk.left,
    passed.holders,
    next.left,
    walk.left_after(before, scale, whole),
    slices * one.sums(side).weight,
    slices * (scale * whole.weight()),
  )
  fraction.sum_over_one_bottom(
    walk.held,
    passed.share,
    next.held,
    before.total,
    one.sums(side).total,
    scale * whole.total(),
  )
  fraction.ratio_has_its_sign(
    next.left,
    walk.left.top() * passed.holders.bottom() - passed.holders.top() * walk.left.bottom(),
    walk.left.bottom() * passed.holders.bottom(),
  )
  prove next.is_after(one.sums_after(bounded.sums_before(at), side + 1), scale, whole)
}

// Whether the cut falls inside a part that comes after some sums, and this is the share up to it.
spec fn ends_inside(
  share: Fraction,
  walk: Walk,
  before: Sums,
  inner: Sums,
  scale: Int,
  whole: Curve,
) -> Bool {
  left = walk.left_after(before, scale, whole)
  slices = walk.holders.bottom()
  0 <= left < slices * inner.weight
    and share.is_ratio(
      before.total * slices * inner.weight + inner.total * left,
      slices * inner.weight * (scale * whole.total()),
    )
}

proof fn share_is_inside(
  walk: Walk,
  before: Sums,
  inner: Sums,
  scale: Int,
  whole: Curve,
  last: Part,
  product: Fraction,
  inside: Fraction,
  share: Fraction,
) {
  require scale > 0,
    walk.is_after(before, scale, whole),
    last.shows(inner, scale, whole.weight(), whole.total())
  require not last.holders.is_at_most(walk.left.top(), walk.left.bottom())
  require product.is_product(last.share, walk.left),
    inside.is_quotient(product, last.holders),
    share.is_sum(walk.held, inside)

  claim ends_inside(share, walk, before, inner, scale, whole)

  left = walk.left_after(before, scale, whole)
  slices = walk.holders.bottom()
  weight = scale * whole.weight()
  total = scale * whole.total()
  prove whole.weight() > 0
  prove weight > 0 and total > 0 and slices * weight > 0 and last.holders.top() > 0
  fraction.ratio_has_its_sign(walk.left, left, slices * weight)
  fraction.ratio_has_its_sign(last.holders, inner.weight, weight)
  fraction.ratio_compares(
    walk.left,
    left,
    slices * weight,
    last.holders.top(),
    last.holders.bottom(),
  )
  prove (slices * inner.weight - left) * last.holders.bottom() > 0
  prove left < slices * inner.weight
  fraction.product_of_ratios(
    last.share,
    walk.left,
    product,
    inner.total,
    total,
    left,
    slices * weight,
  )
  fraction.quotient_of_ratios(
    product,
    last.holders,
    inside,
    inner.total * left,
    total * (slices * weight),
    inner.weight,
    weight,
  )
  prove total * (slices * weight) * inner.weight > 0
  fraction.equal_ratios(
    inside,
    inner.total * left * weight,
    total * (slices * weight) * inner.weight,
    inner.total * left,
    slices * inner.weight * total,
  )
  fraction.sum_over_one_bottom(
    walk.held,
    inside,
    share,
    before.total * slices * inner.weight,
    inner.total * left,
    slices * inner.weight * total,
  )
}

// The data's curve is over its tangent at the end of the first `count` brackets.
proof fn data_is_over_a_tangent(
  bounded: Brackets,
  filling: Filling,
  cut: Cut,
  count: Int,
  amount: Int,
) {
  require fits(filling, bounded.listed), is_cut(joined(filling.groups), cut)
  require 0 <= count <= bounded.blocks.size, textbook.divides(amount, filling.nonempty(), count)

  spec sums = filling.scaled(bounded.sums_before(count))

  claim share_numerator(filling, cut)
    >= sums.total * cut.d
      + amount * (cut.n * bounded.most_equal.weight() * filling.per_count - sums.weight * cut.d)

  table_has_the_sums(bounded, filling)
  sums_of_a_prefix(bounded.blocks, filling, count)
  textbook.cut_is_over_a_tangent(filling.nonempty(), count, amount, cut)
}

proof fn a_group_has_two_divides(bounded: Brackets, filling: Filling, at: Int) {
  require fits(filling, bounded.listed), 0 <= at < bounded.blocks.size

  spec group = filling.nonempty()[at]

  claim group.size > 0
    and textbook.divides(group[textbook.poorest(group)].amount, filling.nonempty(), at)
    and textbook.divides(group[textbook.richest(group)].amount, filling.nonempty(), at + 1)

  table_has_the_sums(bounded, filling)
  prove every k in 0..at { is_under(filling.nonempty()[k], group) }
  prove every k in at + 1..filling.nonempty().size { is_under(group, filling.nonempty()[k]) }
}

// The poor's line starts at a bracket's start, and rises no faster than the data's tangent there.
// The rich's line ends at its end, and rises no slower.
proof fn line_is_under_the_data(
  bounded: Brackets,
  filling: Filling,
  cut: Cut,
  at: Int,
  side: Int,
  left: Int,
) {
  require fits(filling, bounded.listed),
    is_cut(joined(filling.groups), cut),
    0 <= at < bounded.extremes.size,
    0 <= side < 2

  spec one = bounded.extremes[at]
  spec before = one.sums_after(bounded.sums_before(at), side)
  spec inner = one.sums(side)

  require left == cut.n * bounded.most_equal.weight() * one.pair.scale - cut.d * before.weight,
    0 <= left < cut.d * inner.weight

  claim (before.total * cut.d * inner.weight + inner.total * left)
      * (filling.per_count * filling.per_amount)
    <= share_numerator(filling, cut) * (one.pair.scale * inner.weight)

  extremes_straddle_the_data(bounded, filling, at)
  group = filling.nonempty()[at]
  scaled = filling.scaled(inner)
  unit = filling.per_count * filling.per_amount
  held = share_numerator(filling, cut) * one.pair.scale
  a_group_has_two_divides(bounded, filling, at)
  both_parts_make_a_bracket(bounded, at)
  amount = group[if side == 0 { textbook.poorest(group) } else { textbook.richest(group) }].amount
  data_is_over_a_tangent(bounded, filling, cut, at + side, amount)
  sums = filling.scaled(bounded.sums_before(at + side))
  spare = share_numerator(filling, cut)
    - sums.total * cut.d
    - amount * (cut.n * bounded.most_equal.weight() * filling.per_count - sums.weight * cut.d)
  steeper = amount * scaled.weight - scaled.total
  if side == 0 {
    prove before == Sums {
      weight: bounded.sums_before(at).weight * one.pair.scale,
      total: bounded.sums_before(at).total * one.pair.scale,
    }

    prove steeper >= 0
    prove held * inner.weight - (before.total * cut.d * inner.weight + inner.total * left) * unit
      == spare * (one.pair.scale * inner.weight) + steeper * left
  } else {
    prove before.weight + inner.weight == bounded.sums_before(at + 1).weight * one.pair.scale
    prove before.total + inner.total == bounded.sums_before(at + 1).total * one.pair.scale
    prove steeper <= 0
    prove held * inner.weight - (before.total * cut.d * inner.weight + inner.total * left) * unit
      == spare * (one.pair.scale * inner.weight) + steeper * (left - cut.d * inner.weight)
  }
}

proof fn edges_give_the_least_at(
  bounded: Brackets,
  filling: Filling,
  cut: Cut,
  at: Int,
  side: Int,
  walk: Walk,
  share: Fraction,
) {
  require fits(filling, bounded.listed),
    cuts_at(cut, filling, walk.holders.top(), walk.holders.bottom())
  require 0 <= at < bounded.extremes.size, 0 <= side < 2

  spec one = bounded.extremes[at]
  spec before = one.sums_after(bounded.sums_before(at), side)
  spec inner = one.sums(side)

  require ends_inside(share, walk, before, inner, one.pair.scale, bounded.most_equal)

  claim share.is_at_most(share_numerator(filling, cut), share_denominator(filling, cut))

  left = walk.left_after(before, one.pair.scale, bounded.most_equal)
  top = before.total * cut.d * inner.weight + inner.total * left
  bottom = cut.d * inner.weight * (one.pair.scale * bounded.most_equal.total())
  unit = filling.per_count * filling.per_amount
  table_has_the_sums(bounded, filling)
  line_is_under_the_data(bounded, filling, cut, at, side, left)
  prove one.pair.scale > 0 and cut.d * inner.weight > 0
  prove share_denominator(filling, cut) == cut.d * bounded.most_equal.total() * unit
  curve.positive_factor(
    share_numerator(filling, cut) * (one.pair.scale * inner.weight) - top * unit,
    cut.d * bounded.most_equal.total(),
  )
  fraction.ratio_compares(
    share,
    top,
    bottom,
    share_numerator(filling, cut),
    share_denominator(filling, cut),
  )
}

proof fn edges_give_the_least(
  bounded: Brackets,
  at: Int,
  side: Int,
  walk: Walk,
  product: Fraction,
  inside: Fraction,
  share: Fraction,
) {
  require 0 <= at < bounded.extremes.size, 0 <= side < 2, bounded.has_passed_parts(at, side, walk)

  spec one = bounded.extremes[at]
  spec last = one.part(side)

  require not last.holders.is_at_most(walk.left.top(), walk.left.bottom())
  require product.is_product(last.share, walk.left),
    inside.is_quotient(product, last.holders),
    share.is_sum(walk.held, inside)

  claim bounded.is_never_more(share, walk.holders.top(), walk.holders.bottom())

  share_is_inside(
    walk,
    one.sums_after(bounded.sums_before(at), side),
    one.sums(side),
    one.pair.scale,
    bounded.most_equal,
    last,
    product,
    inside,
    share,
  )
  prove every filling: Filling {
    every cut: Cut {
      if fits(filling, bounded.listed)
          and cuts_at(cut, filling, walk.holders.top(), walk.holders.bottom()) {
        share.is_at_most(share_numerator(filling, cut), share_denominator(filling, cut))
      }
    }
  } by {
    edges_give_the_least_at(bounded, filling, cut, at, side, walk, share)
  }
}

proof fn everyone_has_it_all(bounded: Brackets, walk: Walk) {
  require bounded.has_passed(bounded.extremes.size, walk),
    walk.holders.top() <= walk.holders.bottom()

  claim bounded.is_never_more(walk.held, walk.holders.top(), walk.holders.bottom())

  whole = bounded.most_equal
  size = bounded.blocks.size
  prove whole.weight() > 0 and size > 0
  prove bounded.sums_before(size) == Sums { weight: whole.weight(), total: whole.total() }
  fraction.ratio_has_its_sign(
    walk.left,
    walk.left_after(bounded.sums_before(size), 1, whole),
    walk.holders.bottom() * whole.weight(),
  )
  prove walk.holders.top() == walk.holders.bottom() and walk.held.top() == walk.held.bottom()
  prove every filling: Filling {
    every cut: Cut {
      if fits(filling, bounded.listed)
          and cuts_at(cut, filling, walk.holders.top(), walk.holders.bottom()) {
        walk.held.is_at_most(share_numerator(filling, cut), share_denominator(filling, cut))
      }
    }
  } by {
    table_has_the_sums(bounded, filling)
    group = filling.nonempty()[size - 1]
    a_group_has_two_divides(bounded, filling, size - 1)
    data_is_over_a_tangent(bounded, filling, cut, size, group[textbook.richest(group)].amount)
    prove share_numerator(filling, cut) >= share_denominator(filling, cut)
      and share_denominator(filling, cut) > 0
  }
}
