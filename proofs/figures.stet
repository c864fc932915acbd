// Why figures that are worked out from the curve are those of the bands.

part of population

// Whether the ends are 0, the curve's share at each cut, and 1.
spec fn Population.has_ends(self, ends: [Fraction], cuts: [Fraction]) -> Bool {
  ends.size == cuts.size + 2
    and ends[0].is_ratio(0, 1)
    and ends[cuts.size + 1].is_ratio(1, 1)
    and every at, cut in cuts {
      @curve.has_share(cut.top(), cut.bottom(), ends[at + 1].top(), ends[at + 1].bottom())
    }
}

proof fn figures_fit_the_bands(
  whole: Population,
  cuts: [Fraction],
  ends: [Fraction],
  figures: [Text],
  places: Int,
) {
  require whole.has_ends(ends, cuts), figures.size == cuts.size + 1
  require percent.make_a_whole(figures, places)
  require every at, text in figures { percent.is_near_part(text, places, ends[at], ends[at + 1]) }

  claim every bands: List<Band> {
    if are_cut_at(bands, cuts) and whole.has_bands(bands, whole.masses()) {
      are_figures_of(figures, bands, places)
    }
  } by {
    each_figure_fits_its_band(whole, cuts, bands, ends, figures, places)
  }
}

proof fn each_figure_fits_its_band(
  whole: Population,
  cuts: [Fraction],
  bands: [Band],
  ends: [Fraction],
  figures: [Text],
  places: Int,
) {
  require are_cut_at(bands, cuts), whole.has_bands(bands, whole.masses())
  require whole.has_ends(ends, cuts), figures.size == bands.size
  require every at, text in figures { percent.is_near_part(text, places, ends[at], ends[at + 1]) }

  claim every at, band in bands {
    percent.is_near(figures[at], places, band.share.top(), band.share.bottom())
  } by {
    if at == 0 {
      nothing_is_under_the_first(whole, band, "", ends[0])
    } else {
      prove bands[at - 1].to == cuts[at - 1] and band.from == cuts[at - 1]
      share_is_under_the_band(whole, bands[at - 1], ends[at])
    }

    // The same goes for where the band ends.
    share_is_under_the_band(whole, band, ends[at + 1])
    part_is_the_band(whole, band, ends[at], ends[at + 1], figures[at], places)
  }
}

proof fn share_is_under_the_band(whole: Population, band: Band, share: Fraction) {
  spec masses = whole.masses()

  require whole.has_band(band, masses)
  require (band.to.is_ratio(1, 1) and share.is_ratio(1, 1))
    or whole.curve.has_share(band.to.top(), band.to.bottom(), share.top(), share.bottom())

  claim whole.has_share_under(band.to, share)

  unfold whole.has_band(band, masses)
  cut = cut_of(masses, band.to)
  if band.to.is_ratio(1, 1) and share.is_ratio(1, 1) {
    textbook.cuts_at_the_ends(masses, cut, "")
  } else {
    textbook.first_is_the_percentile(masses, cut.n, cut.d, cut.amount)
    curve.share_fits_rows(whole.curve, masses, cut.n, cut.d, share.top(), share.bottom())
    textbook.any_cut_gives_the_share(masses, cut, share.top(), share.bottom())
  }
}

proof fn part_is_the_band(
  whole: Population,
  band: Band,
  from: Fraction,
  to: Fraction,
  text: [u8],
  places: Int,
) {
  spec masses = whole.masses()

  require whole.has_band(band, masses), percent.is_near_part(text, places, from, to)
  require whole.has_share_under(band.from, from), whole.has_share_under(band.to, to)

  claim percent.is_near(text, places, band.share.top(), band.share.bottom())

  a = cut_of(masses, band.from)
  b = cut_of(masses, band.to)
  difference_is_the_share(
    from,
    to,
    band.share,
    held_under(masses, a),
    a.d,
    held_under(masses, b),
    b.d,
    total_of(masses),
  )
  percent.equals_are_as_near(
    text,
    places,
    band.share,
    to.top() * from.bottom() - from.top() * to.bottom(),
    to.bottom() * from.bottom(),
  )
}

proof fn difference_is_the_share(
  low: Fraction,
  high: Fraction,
  share: Fraction,
  n: Int,
  d: Int,
  m: Int,
  k: Int,
  total: Int,
) {
  require d > 0, k > 0, total > 0, low.is_ratio(n, total * d), high.is_ratio(m, total * k)
  require share.is_ratio(m * d - n * k, total * d * k)

  claim share.is_difference(high, low)

  fraction.equal_ratios(
    share,
    m * d - n * k,
    total * d * k,
    high.top() * low.bottom() - low.top() * high.bottom(),
    high.bottom() * low.bottom(),
  )
}
