// Bands' shares of the total, in percent.

part of population

// Returns each band's share of the total in percent, with from 0 to 6 decimal places. The figures
// add up to 100%, so one may not be the nearest, but it's off by less than 1 in its last place.
pub fn Population.bands_in_percent(self, cuts: [Fraction], places: Int) -> List<Text>
    fails Problem {
  claim if not are_good_cuts(cuts, cuts.size) {
    fails :bad_cut(at) and is_first_bad_cut(cuts, at)
  } else if 0 <= places <= 6 {
    succeeds
  } else {
    fails :bad_places
  }

  claim if succeeds and @bands(cuts) returns bands { are_figures_of(result, bands, places) }

  check_cuts(cuts)
  checked = checked_places(places)

  // The curve has the shares. `bands` would also work out each makeup, which can take far longer.
  ends = [Fraction(0)] + cuts.map(cut => @curve.bottom_share(cut)) + [Fraction(1)]
  figures = percent.rounded_parts(ends, checked)
  proof figures_fit_the_bands(self, cuts, ends, figures, places)
  figures
}

// The same for `count` bands of equal weight.
pub fn Population.equal_bands_in_percent(self, count: Int, places: Int) -> List<Text>
    fails Problem {
  claim if not (1 <= count <= 100_000) {
    fails :bad_band_count
  } else if 0 <= places <= 6 {
    succeeds
  } else {
    fails :bad_places
  }

  claim if succeeds and @equal_bands(count) returns bands { are_figures_of(result, bands, places) }

  @bands_in_percent(even_cuts(count), places)
}
