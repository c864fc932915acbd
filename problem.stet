internal const max_equal_bands = 100_000
internal const max_places = 6

// Why some data or a request was refused. A number is a position in the caller's list, counted
// from 0.
pub type Problem =
  | no_holders
  | nothing_held
  | negative(Int)
  | not_finite(Int)
  | impossible_bracket(Int)
  | out_of_order(Int)
  | bad_cut(Int)
  | bad_band_count
  | bad_places
  | bad_share

pub Problem is Shown {
  fn text(self) -> Text {
    match self {
      :no_holders => "there's nobody to measure: no item has a weight or a count above 0"
      :nothing_held => "every amount is 0, so there are no shares"
      :negative(at) => "the item at index {at} has a negative number"
      :not_finite(at) => "the item at index {at} has an infinity or a NaN"
      :impossible_bracket(at) =>
        "no amounts fit the count, total and edges of the bracket at index {at}"
      :out_of_order(at) => "the bracket at index {at} is below an earlier one, or overlaps it"
      :bad_cut(at) => "the cut at index {at} has to be above the one before, above 0 and below 1"
      :bad_band_count => "the number of bands has to be from 1 to {max_equal_bands.with_commas()}"
      :bad_places => "the number of decimal places has to be from 0 to {max_places}"
      :bad_share => "the share of the holders has to be from 0 to 1, so 10% is 1/10"
    }
  }
}
