# Notes

## Open questions
None.

## Rules that must always hold
1. The Gini index is exact: it's the mean gap between two holders, divided by twice the mean amount.
2. Multiplying all amounts alike multiplies every mean and percentile by the same, and changes no Gini index, share or makeup.
3. A population is called more equal only if its curve is nowhere lower and somewhere higher. Curves that cross are never ranked, and every crossing is reported at its exact place.
4. The parts of a split among groups add up to the whole, and none is negative. Gini's add up exactly, and Theil's apart from rounding.
5. Every index, share and percentile of any data that fits a table is within the table's bounds. That goes for bounds in percent too, so a low one is rounded down and a high one up. Counts and totals are taken as exact, so the data behind a rounded table may not fit it.
6. Data that has no answer is refused with the reason. It never gives a wrong number, an overflow or a NaN. A call that gives figures in percent refuses a bad argument in the same way, and never stops the program over one.
7. Bands add up exactly: their shares to 1, their figures in percent to 100%, and each group's weight in them to its whole weight. Each has the makeup of the rows between its cuts, however many lie in one tie. The order of the rows never changes a band.
8. A figure in percent differs from the exact one by less than 1 in its last place, however large or small the numbers behind it.

## Other rules
- A row whose weight is 0 counts for nothing, but its amount is still checked.
- A bracket whose count is 0 must have a total of 0. Its edges still limit the brackets beside it.
