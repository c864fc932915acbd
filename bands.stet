// Cutting a population into bands, such as its tenths.

part of population

// The holders between two cuts.
pub data Band {
  // The shares of the population's weight where it begins and ends.
  from: Fraction,
  to: Fraction,
  // The lowest and highest amounts that have any weight in it.
  lowest: Fraction,
  highest: Fraction,
  mean: Fraction,
  // Its share of the total.
  share: Fraction,
}

// Where one band ends and the next begins.
data Boundary {
  // The shares of the weight and of the total that are under it.
  holders: Fraction,
  share: Fraction,
  // The tier that it cuts, or ends, and the position of the first holder above that tier.
  tier: Tier,
  end: Size,
  // How much of the tier's weight is under it, from 0 to 1.
  taken: Fraction,
}

// Cuts the population at these shares of its weight, and returns the bands, the poorest first. Each
// cut has to be above the one before, above 0 and below 1.
pub fn Population.bands(self, cuts: [Fraction]) -> List<Band> fails Problem {
  for at, cut in cuts {
    before = if at == 0 { Fraction(0) } else { cuts[at - 1] }
    if cut.compare(before) <= 0 or cut.compare(Fraction(1)) >= 0 { fail :bad_cut(at) }
  }

  var bands = List<Band>(), from = @boundary(Fraction(0))
  for cut in cuts + [Fraction(1)] {
    to = @boundary(cut)
    bands.push(@band(from, to))
    from = to
  }

  bands
}

// Returns `count` bands of equal weight, the poorest first. There can be from 1 to 100,000.
pub fn Population.equal_bands(self, count: Int) -> List<Band> fails Problem {
  if not (1 <= count <= max_equal_bands) { fail :bad_band_count }
  @bands(List.filled_by(count - 1, at => Fraction(at + 1, count)))
}

fn Population.boundary(self, holders: Fraction) -> Boundary {
  require holders.is_share()

  tier = @curve.tier_at(holders)
  slices = holders.denominator
  inside = holders.numerator.mul(@curve.as_block().weight).sub(tier.below.mul(slices))
  Boundary {
    holders,
    share: @curve.bottom_share(holders),
    end: @holders.partition_point(holder => holder.amount.compare(tier.amount) <= 0),
    taken: Fraction.of_big(inside, tier.weight.mul(slices)),
    tier,
  }
}

fn Population.band(self, from: Boundary, to: Boundary) -> Band {
  is_tier_used_up = from.taken.compare(Fraction(1)) == 0
  lowest = if is_tier_used_up { @holders[from.end].amount } else { from.tier.amount }
  share = to.share.sub(from.share)
  Band {
    from: from.holders,
    to: to.holders,
    lowest: @units.amount_of(lowest),
    highest: @units.amount_of(to.tier.amount),
    mean: @mean().mul(share).div(to.holders.sub(from.holders)),
    share,
  }
}
