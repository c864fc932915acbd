// Cutting a population into bands, such as its tenths.

part of population

// The holders between two cuts.
pub data Band {
  // The shares of the population's weight where it begins and ends.
  from: Fraction,
  to: Fraction,
  // The lowest and highest amounts that have any weight in it.
  lowest: Fraction,
  highest: Fraction,
  mean: Fraction,
  // Its share of the total.
  share: Fraction,
  // Each group that has any weight in it, in a split's order.
  makeup: List<GroupShare>,
}

// A group's share of a band's weight.
pub data GroupShare { label: Text, share: Fraction }

// The weight of some holders, by label.
type Tally = Map<Text, Integer>

// Where one band ends and the next begins.
data Boundary {
  // The shares of the weight and of the total that are under it.
  holders: Fraction,
  share: Fraction,
  // The tier that it cuts, or ends, whose holders are those at `start..end`.
  tier: Tier,
  start: Size,
  end: Size,
  tied: Tally,
  // How much of the tier's weight is under it, from 0 to 1. That's the same for each group.
  taken: Fraction,
}

// Cuts the population at these shares of its weight, and returns the bands, the poorest first. Each
// cut has to be above the one before, above 0 and below 1.
pub fn Population.bands(self, cuts: [Fraction]) -> List<Band> fails Problem {
  for at, cut in cuts {
    before = if at == 0 { Fraction(0) } else { cuts[at - 1] }
    if cut.compare(before) <= 0 or cut.compare(Fraction(1)) >= 0 { fail :bad_cut(at) }
  }

  var bands = List<Band>(), from = @boundary(Fraction(0), none)
  for cut in cuts + [Fraction(1)] {
    to = @boundary(cut, from)
    bands.push(@band(from, to))
    from = to
  }

  bands
}

// Returns `count` bands of equal weight, the poorest first. There can be from 1 to 100,000.
pub fn Population.equal_bands(self, count: Int) -> List<Band> fails Problem {
  if not (1 <= count <= max_equal_bands) { fail :bad_band_count }
  @bands(List.filled_by(count - 1, at => Fraction(at + 1, count)))
}

// Many cuts can fall in one large tier, so its tally is taken from the `previous` one if it can be.
fn Population.boundary(self, holders: Fraction, previous: read Boundary?) -> Boundary {
  require holders.is_share()

  tier = @curve.tier_at(holders)
  start = @holders.partition_point(holder => holder.amount.compare(tier.amount) < 0)
  end = @holders.partition_point(holder => holder.amount.compare(tier.amount) <= 0)
  slices = holders.denominator
  inside = holders.numerator.mul(@curve.as_block().weight).sub(tier.below.mul(slices))
  Boundary {
    holders,
    share: @curve.bottom_share(holders),
    start,
    end,
    tied: if previous is some(last) and last.start == start {
      last.tied
    } else {
      tally(@holders[start..end], Tally())
    },
    taken: Fraction.of_big(inside, tier.weight.mul(slices)),
    tier,
  }
}

fn Population.band(self, from: Boundary, to: Boundary) -> Band {
  is_tier_used_up = from.taken.compare(Fraction(1)) == 0
  lowest = if is_tier_used_up { @holders[from.end].amount } else { from.tier.amount }
  share = to.share.sub(from.share)
  Band {
    from: from.holders,
    to: to.holders,
    lowest: @units.amount_of(lowest),
    highest: @units.amount_of(to.tier.amount),
    mean: @mean().mul(share).div(to.holders.sub(from.holders)),
    share,
    makeup: @makeup(from, to),
  }
}

// Only the groups near the band are looked at, since there may be very many groups and bands.
fn Population.makeup(self, from: Boundary, to: Boundary) -> List<GroupShare> {
  // This is the tally of `from.start..to.start`, without going over the first tier again.
  passed = if from.start == to.start {
    Tally()
  } else {
    tally(@holders[from.end..to.start], from.tied)
  }

  var labels = (passed.keys() + to.tied.keys()).sorted()
  labels.dedup()

  whole =
    weight_between(from, to, to.tier.below.sub(from.tier.below), from.tier.weight, to.tier.weight)
  zero = Integer.from_int(0)
  var makeup = List<GroupShare>()
  for label in labels {
    weight = weight_between(
      from,
      to,
      passed.get(label) else zero,
      from.tied.get(label) else zero,
      to.tied.get(label) else zero,
    )

    if weight.is_zero() { continue }
    makeup.push(GroupShare { label, share: Fraction.of_big(weight, whole) })
  }

  makeup
}

// Returns the weight that some holders have between two boundaries, times the denominator of each
// one's `taken`. They weigh `first` in the tier of `from`, `last` in the tier of `to`, and `passed`
// from the start of one tier to the start of the other.
fn weight_between(
  from: Boundary,
  to: Boundary,
  passed: Integer,
  first: Integer,
  last: Integer,
) -> Integer {
  under_to = passed.mul(to.taken.denominator).add(last.mul(to.taken.numerator))
  under_from = first.mul(from.taken.numerator)
  under_to.mul(from.taken.denominator).sub(under_from.mul(to.taken.denominator))
}

// Adds the holders' weights to those in `weights`.
fn tally(holders: [Holder], take weights: Tally) -> Tally {
  for holder in holders {
    edit weight = weights.get_or_insert(holder.group, Integer.from_int(0))
    weight = weight.add(holder.weight)
  }

  weights
}
