// Writing bounds as text, and reading figures in percent.

import inequality { Bounds, Fraction, PercentBounds, PercentileBounds }
import ./generators { Places }
import ./model { power_of_ten }

pub fn exact_span(bounds: Bounds) -> Text { low_to_high(bounds.low, bounds.high) }
pub fn span(bounds: PercentBounds) -> Text { low_to_high(bounds.low, bounds.high) }

pub fn percentile_span(bounds: PercentileBounds) -> Text {
  if bounds.high is some(high) { low_to_high(bounds.low, high) } else { "{bounds.low} up" }
}

fn low_to_high<T: Shown>(low: T, high: T) -> Text { "{low} to {high}" }

// The share that 1 in a figure's last place stands for.
pub fn last_place(places: Places) -> Fraction { power_of_ten(-2 - places) }

// Returns the share that a figure such as "31.6%" shows. It panics if that has any other form.
pub fn shown(figure: Str, places: Places) -> Fraction {
  number = figure.strip_suffix("%") else panic("a figure ends with %")
  (whole, decimals) = number.cut('.')
  if whole.is_empty() or (whole.size > 1 and whole[0] == '0') { panic("the whole part is plain") }
  if (decimals is none) != (places == 0) { panic("there's a point only if there are places") }
  after = decimals else ""
  if after.size != places { panic("a figure has exactly its places") }
  digits = "{whole}{after}".parse_digits(10) else panic("the rest is digits")
  Fraction(Int(digits)).mul(last_place(places))
}
