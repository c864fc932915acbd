# Reviews

## 2027-01-09, at 4465e86: no bug found

**What I tried,** from a separate program that imports the package:
- 16,000 random cases against a model in Python's exact fractions: curves, indexes, splits, percentiles, bands, figures in percent and crossings. They had many ties, weights of 0, whole numbers up to 2^63 - 1, and floats from 5e-324 to the largest. Every exact answer matched, and the Theil indexes were within 2 parts in 10^15.
- A third of those were tables made from known data, with empty brackets and missing edges. The truth was within every bound, exact or in percent.
- Bad places, cuts and n, alone and together; NaN, infinity and -0.0; empty tables; README.md's example and the demo.
- A million rows: all tied, in falling order, with a group for each row, and with 499,999 crossings. No call took over 5 s. With floats that span the whole range the slowest was `points`, at 28 s. The Gini bounds of 200,000 brackets took 7 s.

**For the owner to decide.** README.md or NOTES.md names each of these, so none is a bug, but each could hurt a user. A bracket is written here as (count, total).
1. **A table whose lowest bracket includes losses gets bounds that don't hold, with no warning.** A missing low edge is taken as 0, and a negative one is refused, but tax tables often count losses under "up to X". The amounts -20, 10, 10, 10, 10 and 30 make the table (4, 10) up to 10, and (2, 40) up to 30. Their Gini index is 83.3%, and the package says 46.6% to 63.4%. Should such tables be supported, or is a warning in README.md enough?
2. **Counts and totals in different units can be accepted.** 2,000 holders with 50,000 between them, up to 30, have a Gini index from 0.0% to 16.7%. With the total given in thousands, as 50, the answer is 0.0% to 100.0%, and the mean is 1/40 for 25. With no edges nothing is ever refused for this, and the mean and percentiles are off by the whole factor.
3. **With no edges, the upper Gini bound is higher than any data reaches.** That's the usual form of a published table of fifths. For counts of 20 with totals of 3, 8, 14, 23 and 52, the package says 45.2% to 54.1%. A search over the possible edges reached only 52.1%.
4. **Equal shares can print as unequal.** If everyone has the same, seven equal bands to 0 places are five of 14% and two of 15%, and 200 bands are a hundred of 0% and then a hundred of 1%. That keeps the sum at 100%, which the ticket didn't ask for, but a report then shows the richer bands ahead.
5. **Rounding in floats turns "same" into "crossing".** The amounts 1, 3 and 4 cross the same amounts times 1.1, so a population can't be ranked against itself in another currency.
6. **A published table can be refused for its own rounding.** (3, 29) from 10 to 20 fails with `:impossible_bracket`, though a total of 30 would pass.
7. **Many bands over a large tie take a lot of memory.** Each band in the tie lists every group in it. With a million rows in 3,000 groups, and 40% of them at 0, 10,000 bands took 5 s, and the program peaked at 3.4 GB. I didn't run the 100,000 that are allowed, which would list ten times as much. Only the calls in percent skip the makeup.
8. **A `p` outside 0 to 1 panics,** as in `percentile(Fraction(50))` for the median, where a bad cut is refused with a reason. That includes `bottom_share_in_percent` and `top_share_in_percent`, whose names invite 10 for 10%.
