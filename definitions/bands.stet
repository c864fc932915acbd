// What it means for bands to be right, in the terms that the claims use. None of this is compiled.

part of population

spec fn is_good_cut(cuts: [Fraction], at: Int) -> Bool {
  0 <= at < cuts.size
    and 0 < cuts[at].top() < cuts[at].bottom()
    and (at == 0 or cuts[at - 1].is_below(cuts[at]))
}

spec fn are_good_cuts(cuts: [Fraction], count: Int) -> Bool {
  every at in 0..count { is_good_cut(cuts, at) }
}

spec fn is_first_bad_cut(cuts: [Fraction], at: Int) -> Bool {
  0 <= at < cuts.size and are_good_cuts(cuts, at) and not is_good_cut(cuts, at)
}

// Whether the bands go from 0 to 1, and meet at the cuts.
pub spec fn are_cut_at(bands: [Band], cuts: [Fraction]) -> Bool {
  bands.size == cuts.size + 1
    and bands[0].from.is_ratio(0, 1)
    and bands[cuts.size].to.is_ratio(1, 1)
    and every at, cut in cuts { bands[at].to == cut and bands[at + 1].from == cut }
}

spec fn are_even(bands: [Band], count: Int) -> Bool {
  bands.size == count and every at, band in bands {
    band.from.is_ratio(at, count) and band.to.is_ratio(at + 1, count)
  }
}

// Whether each band has a figure that's off by less than 1 in its last place, and they make 100%.
spec fn are_figures_of(figures: [Text], bands: [Band], places: Int) -> Bool {
  figures.size == bands.size and percent.make_a_whole(figures, places) and every at, band in bands {
    percent.is_near(figures[at], places, band.share.top(), band.share.bottom())
  }
}

internal spec fn Population.has_bands(self, bands: [Band], masses: [Mass]) -> Bool {
  every band in bands { @has_band(band, masses) }
}

// Whether the band has the amounts, the share and the makeup of the masses between its ends.
internal spec fn Population.has_band(self, band: Band, masses: [Mass]) -> Bool {
  opaque

  from = cut_of(masses, band.from)
  to = cut_of(masses, band.to)
  held = held_between(masses, from, to)
  band.from.is_below(band.to)
    and is_percentile(masses, from.n, from.d, from.amount)
    and is_percentile(masses, to.n, to.d, to.amount)
    and (any level: Level {
      is_lowest_above(masses, from, level.amount) and @units.is_amount(band.lowest, level.amount, 1)
    })
    and @units.is_amount(band.highest, to.amount, 1)
    and @units.is_amount(band.mean, held, (to.n * from.d - from.n * to.d) * weight_of(masses))
    and band.share.is_ratio(held, total_of(masses) * from.d * to.d)
    and is_makeup_of(band.makeup, masses, from, to)
}

// Whether just the groups that have any weight between the cuts are listed, once each.
spec fn is_makeup_of(makeup: [GroupShare], masses: [Mass], from: Cut, to: Cut) -> Bool {
  opaque

  makeup.all_distinct(part => part.label)
    and (every part in makeup { part.is_part_of(masses, from, to) })
    and every label: Text {
      weight_inside(in_group(masses, label), masses, from, to) == 0
        or makeup.any(part => part.label == label)
    }
}

spec fn GroupShare.is_part_of(self, masses: [Mass], from: Cut, to: Cut) -> Bool {
  weight = weight_inside(in_group(masses, @label), masses, from, to)
  weight != 0 and @share.is_ratio(weight, weight_inside(masses, masses, from, to))
}

internal spec fn cut_of(masses: [Mass], share: Fraction) -> Cut {
  cut_at(masses, share.top(), share.bottom())
}
