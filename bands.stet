// Cutting a population into bands, such as its tenths.

part of population

// The holders between two cuts.
pub data Band {
  // The shares of the population's weight where it begins and ends.
  from: Fraction,
  to: Fraction,
  // The lowest and highest amounts that have any weight in it.
  lowest: Fraction,
  highest: Fraction,
  mean: Fraction,
  // Its share of the total.
  share: Fraction,
  // Each group that has any weight in it, in a split's order. The bands inside one tie share a
  // list, which reads as any other does.
  makeup: Frozen<List<GroupShare>>,
}

// A group's share of a band's weight.
pub data GroupShare { label: Text, share: Fraction }

// The weight of some holders, by label.
type Tally = Map<Text, Integer>

// Where one band ends and the next begins.
data Boundary {
  // The shares of the weight and of the total that are under it.
  holders: Fraction,
  share: Fraction,
  // The tie that it cuts, or ends, whose holders are those at `start..end`.
  tie: Tie,
  start: Size,
  end: Size,
  tied: Frozen<Tally>,
  // Each group in the tie has `taken / slices` of its weight under the boundary.
  taken: Integer,
  slices: Integer,
}

// Cuts the population at these shares of its weight, and returns the bands, the poorest first. Each
// cut has to be above the one before, above 0 and below 1.
pub fn Population.bands(self, cuts: [Fraction]) -> List<Band> fails Problem {
  claim if fails {
    fails :bad_cut(at) and is_first_bad_cut(cuts, at)
  } else {
    are_good_cuts(cuts, cuts.size)
  }

  claim if succeeds { are_cut_at(result, cuts) and @has_bands(result, @masses()) }

  check_cuts(cuts)
  var bands = List<Band>(), from = @boundary(Fraction(0), none)

  // The bands inside one tie all have the same makeup, and there may be very many of them, with
  // very many groups. So they share this, which is the last band's if that was inside a tie.
  var tie_makeup: Frozen<List<GroupShare>>? = none
  for at, cut in cuts + [Fraction(1)] {
    // The bands so far are right, and `from` is where the last of them ends.
    invariant from.is_in(@masses())
      and @has_bands(bands, @masses())
      and bands.size == at
      and lead_to(bands, cuts, from.holders)
    invariant if tie_makeup is some(same) { is_makeup_at(same, @masses(), from.cut().amount) }

    proof next_cut_is_higher(bands, cuts, from.holders, cut)
    to = @boundary(cut, from)
    is_inside_tie = from.start == to.start
    makeup = if is_inside_tie and tie_makeup is some(same) {
      same
    } else {
      Frozen.of(@makeup(from, to))
    }

    proof if is_inside_tie { inside_has_the_ties_makeup(makeup, @masses(), from, to) }
    tie_makeup = if is_inside_tie { makeup } else { none }
    bands.push(@band(from, to, makeup))
    from = to
  }

  bands
}

// Returns `count` bands of equal weight, the poorest first. There can be from 1 to 100,000.
pub fn Population.equal_bands(self, count: Int) -> List<Band> fails Problem {
  claim if 1 <= count <= 100_000 { succeeds } else { fails :bad_band_count }
  claim if succeeds { are_even(result, count) and @has_bands(result, @masses()) }

  @bands(even_cuts(count))
}

fn check_cuts(cuts: [Fraction]) fails Problem {
  claim if fails {
    fails :bad_cut(at) and is_first_bad_cut(cuts, at)
  } else {
    are_good_cuts(cuts, cuts.size)
  }

  for at, cut in cuts {
    if not cut.is_inner_share() or (at > 0 and cut.compare(cuts[at - 1]) <= 0) { fail :bad_cut(at) }
  }
}

fn even_cuts(count: Int) -> List<Fraction> fails Problem {
  if not (1 <= count <= max_equal_bands) { fail :bad_band_count }
  cuts = List.filled_by(count - 1, at => Fraction(at + 1, count))
  proof even_cuts_are_good(cuts, count)
  cuts
}

// Many cuts can fall in one large tie, so a boundary shares the `previous` one's tally if it can.
fn Population.boundary(self, holders: Fraction, previous: read Boundary?) -> Boundary {
  require holders.is_share()
  proved require if previous is some(last) { last.is_in(@masses()) } else { true }

  claim result.is_in(@masses()) and result.holders == holders

  tie = @curve.tie_at(holders)
  start = @holders.partition_point(holder => holder.amount.compare(tie.amount) < 0)
  end = @holders.partition_point(holder => holder.amount.compare(tie.amount) <= 0)
  proof tie_is_a_slice(@masses(), tie, holders, start, end)
  tied = if previous is some(last) and last.start == start {
    last.tied
  } else {
    fresh = tally(@holders[start..end], Tally())
    proof slice_is_tallied(self, start, end, tie.amount.value(), tie.amount.value() + 1)
    Frozen.of(fresh)
  }

  share = @curve.bottom_share(holders)
  proof share_is_under_the_tie(self, tie, holders, share)
  cut = holders.numerator.mul(@curve.as_block().weight)
  taken = cut.sub(tie.below.mul(holders.denominator))
  slices = tie.weight.mul(holders.denominator)
  Boundary { holders, share, tie, start, end, tied, taken, slices }
}

fn Population.band(
  self,
  from: Boundary,
  to: Boundary,
  take makeup: Frozen<List<GroupShare>>,
) -> Band {
  proved require from.is_in(@masses()), to.is_in(@masses()), from.holders.is_below(to.holders)
  proved require is_makeup_of(makeup, @masses(), from.cut(), to.cut())

  claim result.from == from.holders and result.to == to.holders and @has_band(result, @masses())

  is_tie_used_up = from.taken.compare(from.slices) == 0
  lowest = if is_tie_used_up { @holders[from.end].amount } else { from.tie.amount }
  share = to.share.sub(from.share)
  width = to.holders.sub(from.holders)
  relative = share.div(width)
  whole_mean = @mean()
  band = Band {
    from: from.holders,
    to: to.holders,
    lowest: @units.amount_of(lowest),
    highest: @units.amount_of(to.tie.amount),
    mean: whole_mean.mul(relative),
    share,
    makeup,
  }

  proof lowest_is_above(@masses(), from, Level { amount: lowest.value() })
  proof sums_are_between(self, from, to, band, width, relative, whole_mean)
  band
}

// Only the groups near the band are looked at, since there may be very many groups and bands.
fn Population.makeup(self, from: Boundary, to: Boundary) -> List<GroupShare> {
  proved require from.is_in(@masses()), to.is_in(@masses())

  claim is_makeup_of(result, @masses(), from.cut(), to.cut())

  // This is the tally of `from.start..to.start`, without going over the first tie again.
  passed = if from.start == to.start {
    Tally()
  } else {
    both = tally(@holders[from.end..to.start], from.tied)
    proof slice_is_tallied(self, from.end, to.start, from.cut().amount + 1, to.cut().amount)
    both
  }

  prove is_tally_of(passed, @masses(), from.cut().amount, to.cut().amount)

  labels = Set.of(passed.keys() + to.tied.keys()).keys().sorted()
  prove labels.all_distinct(label => label)
  prove every label: Text {
    labels.has(label) == (passed.has(label) or to.tied.has(label))
  }

  whole = weight_between(from, to, to.tie.below.sub(from.tie.below), from.tie.weight, to.tie.weight)
  zero = Integer.from_int(0)
  var makeup = List<GroupShare>()
  proof weight_is_inside(@masses(), @masses(), from, to)
  for at, label in labels {
    invariant is_makeup_among(makeup, labels[..at], @masses(), from.cut(), to.cut())

    weight = weight_between(
      from,
      to,
      passed.get(label) else zero,
      from.tied.get(label) else zero,
      to.tied.get(label) else zero,
    )

    proof weight_is_inside(in_group(@masses(), label), @masses(), from, to)
    prove weight.value()
      == weight_inside(in_group(@masses(), label), @masses(), from.cut(), to.cut())
    prove labels[..at + 1] == labels[..at] + [label] and not labels[..at].has(label)
    spec before = makeup
    if not weight.is_zero() {
      makeup.push(GroupShare { label, share: Fraction.of_big(weight, whole) })
    }

    proof one_more_label(before, makeup, labels[..at], label, @masses(), from.cut(), to.cut())
  }

  proof others_have_no_weight(makeup, labels, passed, @masses(), from, to)
  makeup
}

// Returns the weight that some holders have between two boundaries, times each one's `slices`. They
// weigh `first` in the tie of `from`, `last` in the tie of `to`, and `passed` from the start of
// one tie to the start of the other.
fn weight_between(
  from: Boundary,
  to: Boundary,
  passed: Integer,
  first: Integer,
  last: Integer,
) -> Integer {
  claim result.value() == mix(from, to, passed.value(), first.value(), last.value())

  under_to = passed.mul(to.slices).add(last.mul(to.taken))
  under_to.mul(from.slices).sub(first.mul(from.taken).mul(to.slices))
}

// Adds the holders' weights to those in `weights`.
fn tally(holders: [Holder], take weights: Tally) -> Tally {
  claim is_tally_with(result, old weights, held_masses(holders))

  for at, holder in holders {
    invariant is_tally_with(weights, old weights, held_masses(holders)[..at])

    edit weight = weights.get_or_insert(holder.group, Integer.from_int(0))
    weight = weight.add(holder.weight)
  }

  weights
}
