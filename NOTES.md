# Notes

## Open questions
SPEC.md is silent on these. Each has the answer that the package gives today.
- **May an amount be negative, as net wealth can be?** No, it's refused. With debts the Gini index can pass 1, and the Theil indexes have no value.
- **Is the Gini index corrected for a small sample, by n / (n - 1)?** No. A weight of 2 then means the same as two rows, and weights can be in any unit.
- **Is a bracket's count a number of whole people?** Not necessarily. Tables give counts in thousands or in percent, so the bounds allow for a count that's split in any way.
- **Should a ranking of floats ignore gaps as small as rounding?** No, any gap counts. So 1, 3 and 4 are said to cross the same amounts multiplied by 1.1 as floats. A tolerance would call them the same, but would break rules 3 and 4 for curves that really are that close.
- **Should the upper bounds be the tightest ones when edges are missing?** They aren't. Each bracket may reach its neighbor's mean, though both can't at once. For two holders with 10 between them, and two with 40 and at most 30 each, the Gini bound is 0.495, and no data is above 0.45. Tighter bounds need a search over the missing edges, and needn't be fractions.

## Rules that must always hold
1. The Gini index is exact: it's the mean gap between two holders, divided by twice the mean amount.
2. Multiplying all amounts alike doesn't change it.
3. A population is called more equal only if its curve is nowhere lower and somewhere higher.
4. Curves that cross are never ranked, and every crossing is reported at its exact place.
5. The parts of a split among groups add up to the whole, and none is negative. Gini's add up exactly, and Theil's apart from rounding.
6. The true figure for any data that fits the brackets lies within their bounds.
7. Data that has no answer is refused with the reason. It never gives a wrong number, an overflow or a NaN.

## Other rules
- A row whose weight is 0 counts for nothing, but its amount is still checked.
- A label whose rows all have a weight of 0 isn't listed as a group.
- Labels are compared exactly, so "North" and "north" are two groups. Rows with no label make up the group "".
- A bracket whose count is 0 must have a total of 0. Its edges still limit the brackets beside it.
- A bracket whose mean is outside its edges is refused, even if a table's rounding is the cause.
