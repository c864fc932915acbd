// Cutting a population into bands, such as its tenths.

part of population

// The holders between two cuts.
pub data Band {
  // The shares of the population's weight where it begins and ends.
  from: Fraction,
  to: Fraction,
  // The lowest and highest amounts that have any weight in it.
  lowest: Fraction,
  highest: Fraction,
  mean: Fraction,
  // Its share of the total.
  share: Fraction,
  // Each group that has any weight in it, in a split's order. The bands inside one tie share a
  // list, which reads as any other does.
  makeup: Frozen<List<GroupShare>>,
}

// Where one band ends and the next begins.
data Boundary {
  // The shares of the weight and of the total that are under it.
  holders: Fraction,
  share: Fraction,
  // The tie that it cuts, or ends, whose holders are those at `start..end`.
  tie: Tie,
  start: Size,
  end: Size,
  // Each group in the tie has `taken / slices` of its weight under the boundary.
  taken: Integer,
  slices: Integer,
}

// Cuts the population at these shares of its weight, and returns the bands, the poorest first. Each
// cut has to be above the one before, above 0 and below 1.
pub fn Population.bands(self, cuts: [Fraction]) -> List<Band> fails Problem {
  claim if fails {
    fails :bad_cut(at) and is_first_bad_cut(cuts, at)
  } else {
    are_good_cuts(cuts, cuts.size)
  }

  claim if succeeds { are_cut_at(result, cuts) and @has_bands(result, @masses()) }

  check_cuts(cuts)
  var bands = List<Band>(), from = @boundary(Fraction(0))
  var tied = @groups_tied_at(from)
  for at, cut in cuts + [Fraction(1)] {
    // The bands so far are right, and `from` is where the last of them ends.
    invariant from.is_in(@masses())
      and tied.are_at(@masses(), from.cut().amount)
      and @has_bands(bands, @masses())
      and bands.size == at
      and lead_to(bands, cuts, from.holders)

    proof next_cut_is_higher(bands, cuts, from.holders, cut)
    to = @boundary(cut)
    makeup = @next_makeup(from, to, edit tied)
    bands.push(@band(from, to, makeup))
    from = to
  }

  bands
}

// Returns `count` bands of equal weight, the poorest first. There can be from 1 to 100,000.
pub fn Population.equal_bands(self, count: Int) -> List<Band> fails Problem {
  claim if 1 <= count <= 100_000 { succeeds } else { fails :bad_band_count }
  claim if succeeds { are_even(result, count) and @has_bands(result, @masses()) }

  @bands(even_cuts(count))
}

fn check_cuts(cuts: [Fraction]) fails Problem {
  claim if fails {
    fails :bad_cut(at) and is_first_bad_cut(cuts, at)
  } else {
    are_good_cuts(cuts, cuts.size)
  }

  for at, cut in cuts {
    if not cut.is_inner_share() or (at > 0 and cut.compare(cuts[at - 1]) <= 0) { fail :bad_cut(at) }
  }
}

fn even_cuts(count: Int) -> List<Fraction> fails Problem {
  if not (1 <= count <= max_equal_bands) { fail :bad_band_count }
  cuts = List.filled_by(count - 1, at => Fraction(at + 1, count))
  proof even_cuts_are_good(cuts, count)
  cuts
}

fn Population.boundary(self, holders: Fraction) -> Boundary {
  require holders.is_share()

  claim result.is_in(@masses()) and result.holders == holders

  tie = @curve.tie_at(holders)
  start = @holders.partition_point(holder => holder.amount.compare(tie.amount) < 0)
  end = @holders.partition_point(holder => holder.amount.compare(tie.amount) <= 0)
  proof tie_is_a_slice(@masses(), tie, holders, start, end)
  share = @curve.bottom_share(holders)
  proof share_is_under_the_tie(self, tie, holders, share)
  cut = holders.numerator.mul(@curve.as_block().weight)
  taken = cut.sub(tie.below.mul(holders.denominator))
  slices = tie.weight.mul(holders.denominator)
  Boundary { holders, share, tie, start, end, taken, slices }
}

fn Population.band(
  self,
  from: Boundary,
  to: Boundary,
  take makeup: Frozen<List<GroupShare>>,
) -> Band {
  proved require from.is_in(@masses()), to.is_in(@masses()), from.holders.is_below(to.holders)
  proved require is_makeup_of(makeup, @masses(), from.cut(), to.cut())

  claim result.from == from.holders and result.to == to.holders and @has_band(result, @masses())

  is_tie_used_up = from.taken.compare(from.slices) == 0
  lowest = if is_tie_used_up { @holders[from.end].amount } else { from.tie.amount }
  share = to.share.sub(from.share)
  width = to.holders.sub(from.holders)
  relative = share.div(width)
  whole_mean = @mean()
  band = Band {
    from: from.holders,
    to: to.holders,
    lowest: @units.amount_of(lowest),
    highest: @units.amount_of(to.tie.amount),
    mean: whole_mean.mul(relative),
    share,
    makeup,
  }

  proof lowest_is_above(@masses(), from, Level { amount: lowest.value() })
  proof sums_are_between(self, from, to, band, width, relative, whole_mean)
  band
}
