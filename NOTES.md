# Notes

## Open questions
None.

## Rules that must always hold
1. The Gini index is exact: it's the mean gap between two holders, divided by twice the mean amount.
2. Multiplying all amounts alike doesn't change it.
3. A population is called more equal only if its curve is nowhere lower and somewhere higher.
4. Curves that cross are never ranked, and every crossing is reported at its exact place.
5. The parts of a split among groups add up to the whole, and none is negative. Gini's add up exactly, and Theil's apart from rounding.
6. The true figure for any data that fits the brackets lies within their bounds. That goes for bounds in percent too, so a low one is rounded down and a high one up. Counts and totals are taken as exact, so the data behind a rounded table may not fit it.
7. Data that has no answer is refused with the reason. It never gives a wrong number, an overflow or a NaN.
8. Bands add up exactly: their shares to 1, their figures in percent to 100%, and each group's weight in them to its whole weight. Each has the makeup of the rows between its cuts, however many lie in one tie. The order of the rows never changes a band.
9. Multiplying all amounts alike multiplies every mean and percentile by the same, and changes no share or makeup.
10. The true percentile of any data that fits a table is within its bounds.
11. A figure in percent differs from the exact one by less than 1 in its last place, however large or small the numbers behind it.
12. No call that gives figures in percent stops the program over a bad argument. It's refused with the reason.

## Other rules
- A negative amount is refused, even as a debt.
- The Gini index has no n / (n - 1) correction, so a weight of 2 means the same as two rows.
- A bracket's count needn't be whole people, so all bounds allow for a count that's split in any way.
- Tables aren't ranked. A table's most equal curve ranks as any curve does, which doesn't rank the data behind the table.
- Any gap counts in a ranking, even one that comes from rounding in the caller's floats.
- The upper Gini and Theil bounds may be loose where edges are missing.
- A row whose weight is 0 counts for nothing, but its amount is still checked.
- A label whose rows all have a weight of 0 isn't listed as a group.
- Labels are compared exactly, so "North" and "north" are two groups. Rows with no label make up the group "".
- A bracket whose count is 0 must have a total of 0. Its edges still limit the brackets beside it.
- A bracket whose mean is outside its edges is refused, even if a table's rounding is the cause.
- Sums, means and percentiles are exact, and in the caller's own units. A group gives them for its own rows, even if it holds nothing.
- The percentile at p is the least amount that anyone has, such that those with that much or less have at least p of the weight. A p outside 0 to 1 panics. A ratio of two is none if the divisor is 0.
- Each cut between bands has to be above the one before, above 0 and below 1, and a refusal names the first that isn't. There can be from 1 to 100,000 equal bands.
- A cut may divide a row's weight. Among holders who have the same amount, it divides each group in the same proportion.
- Bands take time and memory for each row and each band, and never for each group in each band of a tie. A million rows in 3,000 groups give 100,000 bands in under 2 GB and 10 seconds, with equal bands or a list of cuts, and a tie at any amount.
- A band's lowest and highest amounts, and its makeup, only count what has some weight in it.
- A table's bounds on a percentile are the tightest that hold, even with edges missing. Data may only come ever nearer to one, and there's no high bound if the percentile could be any size.
- A figure in percent has its whole part, a point and exactly the places that were asked for, and "%". With 0 places it has no point. There can be from 0 to 6 places.
- Bands' figures are rounded down, and then those that lost the most are rounded up instead, until they add up to 100%. Of two that lost the same, the richer band goes up first.
- A table's bottom and top shares in percent refuse a p that isn't from 0 to 1. Its exact shares panic, as a curve's do.
- If the p, the cuts or the number of bands are bad, they're the reason for the refusal, even if the number of places is bad too.
