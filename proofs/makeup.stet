// Why a band's makeup has each group's weight between its cuts.

part of population

spec fn weight_in(weights: Tally, label: Text) -> Int {
  if weights.get(label) is some(weight) { weight.value() } else { 0 }
}

spec fn has_no_zero(weights: Tally) -> Bool {
  every label: Text { not weights.has(label) or weight_in(weights, label) > 0 }
}

spec fn is_tally(weights: Tally, masses: [Mass]) -> Bool {
  has_no_zero(weights) and every label: Text {
    weight_in(weights, label) == weight_of(in_group(masses, label))
  }
}

// Whether this is the tally of those who have at least `low`, and less than `high`.
spec fn is_tally_of(weights: Tally, masses: [Mass], low: Int, high: Int) -> Bool {
  every label: Text {
    weight_in(weights, label)
      == weight_below(in_group(masses, label), high) - weight_below(in_group(masses, label), low)
  }
}

spec fn is_tally_at(weights: Tally, masses: [Mass], amount: Int) -> Bool {
  is_tally_of(weights, masses, amount, amount + 1)
}

spec fn is_tally_of_tie(weights: Tally, tie: Tie, masses: [Mass]) -> Bool {
  has_no_zero(weights)
    and is_tally_at(weights, masses, tie.amount.value())
    and tie.weight.value() == weight_at(masses, tie.amount.value())
}

// Whether these are the groups of all who have one amount.
spec fn TiedGroups.are_at(self, masses: [Mass], amount: Int) -> Bool {
  opaque

  has_no_zero(@weights)
    and is_tally_at(@weights, masses, amount)
    and if @makeup is some(parts) { is_makeup_at(parts, masses, amount) } else { true }
}

proof fn slice_is_tallied(whole: Population, start: Int, end: Int, low: Int, high: Int) {
  spec masses = whole.masses()

  require textbook.is_parted_at(masses, start, low),
    textbook.is_parted_at(masses, end, high),
    start <= end

  claim every label: Text {
    weight_of(in_group(held_masses(whole.holders[start..end]), label))
      == weight_below(in_group(masses, label), high) - weight_below(in_group(masses, label), low)
  } by {
    textbook.group_below_is_a_prefix(masses, start, low, label)
    textbook.group_below_is_a_prefix(masses, end, high, label)
    prove masses[..end] == masses[..start] + held_masses(whole.holders[start..end])
  }
}

spec fn Portions.are_between(self, from: Boundary, to: Boundary) -> Bool {
  opaque

  @lower.value() == (from.slices.value() - from.taken.value()) * to.slices.value()
    and @middle.value() == from.slices.value() * to.slices.value()
    and @upper.value() == to.taken.value() * from.slices.value()
}

spec fn Portions.applied_to(self, lower: Int, middle: Int, upper: Int) -> Int {
  opaque

  lower * @lower.value() + middle * @middle.value() + upper * @upper.value()
}

proof fn weight_is_inside(
  own: [Mass],
  masses: [Mass],
  from: Boundary,
  to: Boundary,
  portions: Portions,
) {
  require from.is_in(masses), to.is_in(masses), portions.are_between(from, to)

  spec low = from.cut().amount
  spec high = to.cut().amount

  claim weight_inside(own, masses, from.cut(), to.cut()) == portions.applied_to(
    weight_at(own, low),
    weight_below(own, high) - weight_below(own, low + 1),
    weight_at(own, high),
  )

  prove slices_of(masses, from.cut()) == from.slices.value()
    and slices_of(masses, to.cut()) == to.slices.value()
  prove weight_under(own, masses, from.cut())
    == weight_below(own, low) * from.slices.value() + weight_at(own, low) * from.taken.value()
  prove weight_under(own, masses, to.cut())
    == weight_below(own, high) * to.slices.value() + weight_at(own, high) * to.taken.value()
}

// Whether this is the makeup, as far as some labels go.
spec fn is_makeup_among(
  makeup: [GroupShare],
  labels: [Text],
  masses: [Mass],
  from: Cut,
  to: Cut,
) -> Bool {
  makeup.all_distinct(part => part.label)
    and (every part in makeup { labels.has(part.label) and part.is_part_of(masses, from, to) })
    and every label in labels {
      weight_inside(in_group(masses, label), masses, from, to) == 0
        or makeup.any(part => part.label == label)
    }
}

proof fn one_more_label(
  before: [GroupShare],
  after: [GroupShare],
  labels: [Text],
  label: Text,
  masses: [Mass],
  from: Cut,
  to: Cut,
) {
  require is_makeup_among(before, labels, masses, from, to), not labels.has(label)
  require if weight_inside(in_group(masses, label), masses, from, to) == 0 {
    after == before
  } else {
    after.last() is some(part)
      and after == before + [part]
      and part.label == label
      and part.is_part_of(masses, from, to)
  }

  claim is_makeup_among(after, labels + [label], masses, from, to)
}

proof fn others_have_no_weight(
  makeup: [GroupShare],
  labels: [Text],
  lower: Tally,
  middle: Tally,
  upper: Tally,
  masses: [Mass],
  from: Boundary,
  to: Boundary,
  portions: Portions,
) {
  spec low = from.cut().amount
  spec high = to.cut().amount

  require from.is_in(masses), to.is_in(masses), portions.are_between(from, to)
  require is_tally_at(lower, masses, low), is_tally_at(upper, masses, high)
  require is_tally_of(middle, masses, low + 1, high)
  require is_makeup_among(makeup, labels, masses, from.cut(), to.cut())
  require every label: Text {
    labels.has(label) == (lower.has(label) or middle.has(label) or upper.has(label))
  }

  claim is_makeup_of(makeup, masses, from.cut(), to.cut())

  prove every label: Text {
    if not labels.has(label) {
      weight_inside(in_group(masses, label), masses, from.cut(), to.cut()) == 0
    }
  } by {
    weight_is_inside(in_group(masses, label), masses, from, to, portions)
  }
}

// Whether this is the makeup of all who have one amount.
spec fn is_makeup_at(makeup: [GroupShare], masses: [Mass], amount: Int) -> Bool {
  opaque

  makeup.all_distinct(part => part.label)
    and (every part in makeup { part.is_part_at(masses, amount) })
    and every label: Text {
      weight_at(in_group(masses, label), amount) == 0 or makeup.any(part => part.label == label)
    }
}

spec fn GroupShare.is_part_at(self, masses: [Mass], amount: Int) -> Bool {
  weight = weight_at(in_group(masses, @label), amount)
  weight != 0 and @share.is_ratio(weight, weight_at(masses, amount))
}

proof fn each_label_is_listed_once(makeup: [GroupShare], labels: [Text], weights: Tally) {
  require labels == weights.keys().sorted(), makeup.map(part => part.label) == labels

  claim makeup.all_distinct(part => part.label)
  claim every label: Text {
    weights.has(label) == makeup.any(part => part.label == label)
  }

  prove labels.all_distinct(label => label)
}

// A band inside one tie takes the same proportion of each group there, however wide it is.
proof fn inside_has_the_ties_makeup(
  makeup: [GroupShare],
  masses: [Mass],
  from: Boundary,
  to: Boundary,
) {
  spec amount = from.cut().amount

  require from.is_in(masses), to.is_in(masses), from.holders.is_below(to.holders)
  require are_valid(masses), from.start == to.start

  claim to.cut().amount == amount
  claim is_makeup_of(makeup, masses, from.cut(), to.cut()) == is_makeup_at(makeup, masses, amount)

  a = from.cut()
  b = to.cut()
  factor = (b.n * a.d - a.n * b.d) * weight_of(masses) * weight_at(masses, amount)
  prove weight_at(masses, amount) > 0 and weight_of(masses) > 0
  prove factor > 0
  inside_is_in_proportion(masses, masses, a, b, factor)
  prove every label: Text {
    (weight_inside(in_group(masses, label), masses, a, b) == 0)
      == (weight_at(in_group(masses, label), amount) == 0)
  } by {
    inside_is_in_proportion(in_group(masses, label), masses, a, b, factor)
  }

  prove every part in makeup {
    part.is_part_of(masses, a, b) == part.is_part_at(masses, amount)
  } by {
    own = in_group(masses, part.label)
    inside_is_in_proportion(own, masses, a, b, factor)
    factor_cancels(part.share, weight_at(own, amount), weight_at(masses, amount), factor)
  }
}

proof fn inside_is_in_proportion(own: [Mass], masses: [Mass], from: Cut, to: Cut, factor: Int) {
  require from.amount == to.amount
  require factor
    == (to.n * from.d - from.n * to.d) * weight_of(masses) * weight_at(masses, from.amount)

  claim weight_inside(own, masses, from, to) == weight_at(own, from.amount) * factor
}

proof fn factor_cancels(share: Fraction, top: Int, bottom: Int, factor: Int) {
  require factor > 0

  claim share.is_ratio(top * factor, bottom * factor) == share.is_ratio(top, bottom)
}

proof fn kept_share_a_makeup(
  makeup: [GroupShare],
  kept: [Mass],
  masses: [Mass],
  from: Cut,
  to: Cut,
) {
  require is_makeup_of(makeup, kept, from, to), are_kept_from(kept, masses)

  claim is_makeup_of(makeup, masses, from, to)

  textbook.kept_are_alike(kept, masses)
  textbook.alike_weigh_the_same(kept, masses, kept, masses, from, to)
  prove every label: Text {
    weight_inside(in_group(kept, label), kept, from, to)
      == weight_inside(in_group(masses, label), masses, from, to)
  } by {
    textbook.groups_are_kept(kept, masses, label)
    textbook.alike_weigh_the_same(
      in_group(kept, label),
      in_group(masses, label),
      kept,
      masses,
      from,
      to,
    )
  }
}
