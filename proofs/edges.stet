// Why a group's gaps are greatest if all its members are at two edges.

part of textbook

// A group's weight and total, times `scale`, shared out between two amounts. The rich may have some
// of the total with no weight, which stands for an amount with no limit.
internal spec data Pair { poor: Sums, rich: Sums, scale: Int }

internal spec fn Pair.adds_up_to(self, weight: Int, total: Int) -> Bool {
  @scale > 0
    and @poor.weight + @rich.weight == weight * @scale
    and @poor.total + @rich.total == total * @scale
}

// Whether nobody in the group is poorer than the poor, or richer than the rich.
internal spec fn Pair.straddles(self, group: [Mass]) -> Bool {
  @adds_up_to(weight_of(group), total_of(group)) and every mass in group {
    @poor.total <= mass.amount * @poor.weight and mass.amount * @rich.weight <= @rich.total
  }
}

internal spec fn Pair.gap(self) -> Int { @poor.weight * @rich.total - @rich.weight * @poor.total }

// A linear function of an amount.
spec data Line { slope: Int, base: Int }

spec fn Line.at(self, mass: Mass) -> Int { @slope * mass.amount + @base }

spec fn Line.over(self, masses: [Mass]) -> Int {
  @slope * total_of(masses) + @base * weight_of(masses)
}

spec fn is_gap_under(a: Mass, b: Mass, factor: Int, f: Line, g: Line) -> Bool {
  max(a.amount - b.amount, b.amount - a.amount) * factor <= f.at(a) * g.at(b) + f.at(b) * g.at(a)
}

proof fn gaps_from_stay_under(one: Mass, masses: [Mass], factor: Int, f: Line, g: Line) {
  require one.weight >= 0,
    are_valid(masses),
    every mass in masses { is_gap_under(one, mass, factor, f, g) }

  claim gaps_from(one, masses) * factor
    <= one.weight * (f.at(one) * g.over(masses) + f.over(masses) * g.at(one))

  if masses.last() is some(last) {
    earlier = masses[..masses.size - 1]
    gaps_from_stay_under(one, earlier, factor, f, g)
    spare = f.at(one) * g.at(last)
      + f.at(last) * g.at(one)
      - max(one.amount - last.amount, last.amount - one.amount) * factor
    prove spare * (one.weight * last.weight) >= 0
    prove weight_of(masses) == weight_of(earlier) + last.weight
      and total_of(masses) == total_of(earlier) + last.amount * last.weight
    prove gaps_from(one, masses) == gaps_from(one, earlier) + gap(one, last)
  }
}

proof fn gaps_stay_under(masses: [Mass], factor: Int, f: Line, g: Line) {
  require are_valid(masses),
    every a in masses {
      every b in masses { is_gap_under(a, b, factor, f, g) }
    }

  claim all_gaps(masses) * factor <= 2 * f.over(masses) * g.over(masses)

  if masses.last() is some(last) {
    earlier = masses[..masses.size - 1]
    gaps_stay_under(earlier, factor, f, g)
    gaps_from_stay_under(last, earlier, factor, f, g)
    gaps_after_push(earlier, last)
    prove earlier + [last] == masses
    prove f.at(last) * g.at(last) * (last.weight * last.weight) >= 0
    prove f.over(masses) == f.over(earlier) + f.at(last) * last.weight
    prove g.over(masses) == g.over(earlier) + g.at(last) * last.weight
  }
}

proof fn line_sum_is_not_negative(masses: [Mass], f: Line) {
  require are_valid(masses), every mass in masses { f.at(mass) >= 0 }

  claim f.over(masses) >= 0

  if masses.last() is some(last) {
    line_sum_is_not_negative(masses[..masses.size - 1], f)
    prove f.at(last) * last.weight >= 0
  }
}

// How far an amount is above the poor's, and below the rich's, times their weights.
spec fn Pair.above(self) -> Line { Line { slope: @poor.weight, base: -@poor.total } }
spec fn Pair.below(self) -> Line { Line { slope: -@rich.weight, base: @rich.total } }

spec fn Pair.both(self) -> Line {
  Line { slope: @poor.weight - @rich.weight, base: @rich.total - @poor.total }
}

// The gap between two amounts, times the pair's, is one's distance above the poor times the other's
// below the rich, less the same the other way round. Adding both products bounds it by sums.
internal proof fn edges_have_the_most_gaps(pair: Pair, group: [Mass]) {
  require are_valid(group), weight_of(group) > 0, pair.straddles(group)

  claim all_gaps(group) * (pair.scale * pair.scale) <= 2 * pair.gap()

  weight = pair.poor.weight + pair.rich.weight
  prove every a in group {
    every b in group {
      is_gap_under(a, b, pair.gap(), pair.above(), pair.below())
        and is_gap_under(a, b, weight, pair.both(), Line { slope: 0, base: 1 })
    }
  }

  excess = pair.above().over(group)
  line_sum_is_not_negative(group, pair.above())
  prove excess * pair.scale == pair.gap() and pair.below().over(group) * pair.scale == pair.gap()
  prove pair.below().over(group) == excess
  if excess > 0 {
    gaps_stay_under(group, pair.gap(), pair.above(), pair.below())
    prove all_gaps(group) * pair.scale <= 2 * excess
  } else {
    gaps_stay_under(group, weight, pair.both(), Line { slope: 0, base: 1 })
  }
}
