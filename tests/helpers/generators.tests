// The types that tests draw their inputs from.

import inequality { Curve, FloatRow, Population, Row }

// With so few values, ties, zeros and curves that touch are common.
pub type Amount = Int where 0 <= it <= 12
pub type Weight = Int where 0 <= it <= 4
pub type Label = east | north | west
pub data SmallRow { amount: Amount, weight: Weight, label: Label }

// The first row has some weight and some amount, so that every sample has a curve.
pub data Sample { first: SmallRow, rest: List<SmallRow> }

pub fn Sample.rows(self) -> List<Row> {
  first = Row { amount: @first.amount + 1, weight: @first.weight + 1, group: @first.label.name }
  [first] + @rest.map(row => Row { amount: row.amount, weight: row.weight, group: row.label.name })
}

pub fn Sample.curve(self) -> Curve { Population(@rows()).curve }

pub type Exponent = Int where -300 <= it <= 300

// The sample's amounts times 10^amount, and its weights times 10^weight.
pub fn Sample.float_rows(self, amount: Exponent, weight: Exponent) -> List<FloatRow> {
  @rows().map(row => FloatRow {
    amount: F64.from_decimal(row.amount, amount),
    weight: F64.from_decimal(row.weight, weight),
    group: row.group,
  })
}

pub type Places = Int where 0 <= it <= 6

pub type BandCount = Int where 1 <= it <= 30
pub type Positive = Int where it >= 1
pub type Total = Int where it >= 0
