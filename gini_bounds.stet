// Bounds on the Gini index, when only brackets are known.

part of brackets

// Returns bounds on the Gini index. These are Gastwirth's, and if all the edges between brackets
// are given, no tighter ones hold.
pub fn Brackets.gini(self) -> Bounds {
  claim every filling: Filling {
    if fits(filling, @listed) {
      result.has(gini_numerator(filling), gini_denominator(filling))
    }
  }

  low = @most_equal.gini()
  proof means_give_the_least_gini(self, low)
  within = @most_gini_within(0, @extremes.size)
  high = low.add(within)
  proof edges_give_the_most_gini(self, low, within, high)
  Bounds { low, high }
}

// Returns the most that the gaps within the brackets `from..to` can add to the Gini index. The
// sum's denominator grows with each bracket, so adding by halves is much faster than one at a time.
fn Brackets.most_gini_within(self, from: Size, to: Size) -> Fraction {
  require from < to <= @extremes.size
  decreases to - from

  claim @covers_gaps_within(result, from, to)

  if from + 1 == to {
    within = @extremes[from].gini(proof_only(@most_equal))
    proof edges_cover_one_bracket(self, from, within)
    return within
  }

  middle = (from + to) / 2
  @most_gini_within(from, middle).add(@most_gini_within(middle, to))
}

// Returns what the gap between a bracket's edges adds to the Gini index of a `whole`.
fn Extremes.gini(self, whole: ProofOnly<Curve>) -> Fraction {
  proved require @shows(whole.weight(), whole.total())

  claim result.is_ratio(@pair.gap(), @pair.scale * whole.weight() * (@pair.scale * whole.total()))

  larger = @poor.holders.mul(@rich.share)
  smaller = @rich.holders.mul(@poor.share)
  gap = larger.sub(smaller)
  proof gap_of_parts(self, whole.weight(), whole.total(), larger, smaller, gap)
  gap
}
