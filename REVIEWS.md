# Reviews

## 2027-01-09, at 4465e86: no bug found

**What I tried,** from a separate program that imports the package:
- 16,000 random cases against a model in Python's exact fractions: curves, indexes, splits, percentiles, bands, figures in percent and crossings. They had many ties, weights of 0, whole numbers up to 2^63 - 1, and floats from 5e-324 to the largest. Every exact answer matched, and the Theil indexes were within 2 parts in 10^15.
- A third of those were tables made from known data, with empty brackets and missing edges. The truth was within every bound, exact or in percent.
- Bad places, cuts and n, alone and together; NaN, infinity and -0.0; empty tables; README.md's example and the demo.
- A million rows: all tied, in falling order, with a group for each row, and with 499,999 crossings. No call took over 5 s. With floats that span the whole range the slowest was `points`, at 28 s. The Gini bounds of 200,000 brackets took 7 s.

**For the owner to decide.** README.md or NOTES.md names each of these, so none is a bug, but each could hurt a user. A bracket is written here as (count, total).
1. **A table whose lowest bracket includes losses gets bounds that don't hold, with no warning.** A missing low edge is taken as 0, and a negative one is refused, but tax tables often count losses under "up to X". The amounts -20, 10, 10, 10, 10 and 30 make the table (4, 10) up to 10, and (2, 40) up to 30. Their Gini index is 83.3%, and the package says 46.6% to 63.4%. Should such tables be supported, or is a warning in README.md enough?
2. **Counts and totals in different units can be accepted.** 2,000 holders with 50,000 between them, up to 30, have a Gini index from 0.0% to 16.7%. With the total given in thousands, as 50, the answer is 0.0% to 100.0%, and the mean is 1/40 for 25. With no edges nothing is ever refused for this, and the mean and percentiles are off by the whole factor.
3. **With no edges, the upper Gini bound is higher than any data reaches.** That's the usual form of a published table of fifths. For counts of 20 with totals of 3, 8, 14, 23 and 52, the package says 45.2% to 54.1%. A search over the possible edges reached only 52.1%.
4. **Equal shares can print as unequal.** If everyone has the same, seven equal bands to 0 places are five of 14% and two of 15%, and 200 bands are a hundred of 0% and then a hundred of 1%. That keeps the sum at 100%, which the ticket didn't ask for, but a report then shows the richer bands ahead.
5. **Rounding in floats turns "same" into "crossing".** The amounts 1, 3 and 4 cross the same amounts times 1.1, so a population can't be ranked against itself in another currency.
6. **A published table can be refused for its own rounding.** (3, 29) from 10 to 20 fails with `:impossible_bracket`, though a total of 30 would pass.
7. **Many bands over a large tie take a lot of memory.** Each band in the tie lists every group in it. With a million rows in 3,000 groups, and 40% of them at 0, 10,000 bands took 5 s, and the program peaked at 3.4 GB. I didn't run the 100,000 that are allowed, which would list ten times as much. Only the calls in percent skip the makeup.
8. **A `p` outside 0 to 1 panics,** as in `percentile(Fraction(50))` for the median, where a bad cut is refused with a reason. That includes `bottom_share_in_percent` and `top_share_in_percent`, whose names invite 10 for 10%.

## 2027-01-09, at ec57f6b: a second look, no bug found

**What I tried,** where the review above didn't look, from a project that took the package by `stet add`:
- `Fraction` by itself, since its gcd is only tested: 9,000 pairs against Python, with up to 60,000 digits, either sign, long carries and ties in `to_float`. All matched.
- 28,000 floats, with every power of 2 and of 10 and their neighbors. Each counted as the decimal that it prints as.
- 7,660 tables whose data lies right on the bounds, with counts and totals up to 2^63 - 1 and means a hair from an edge. Against 120-digit logarithms, the Theil and Gini bounds always held, and with every edge given they were tight.
- 3,956 nearly equal or very uneven populations, with weights from 1e-25 to 1e25. The Theil indexes and their parts were within about 2 parts in 10^15.
- All of those again in JavaScript and WebAssembly builds of the caller, which printed the same as the native one.
- `stet release` of the package and of the caller, 32 tasks that read one population, and forging a `Fraction` or replacing a curve, which doesn't compile.
- A million float rows in 300,000 groups: a split took 4 s, and 100 bands 1 s, or 11 s with 40% at 0 (item 7 above). With 100,000 brackets, no edges and counts up to 10^8, the Gini bounds took 9 s, and multiplying the upper one by 100 took 14 s. With 10,000 brackets each took 0.2 s.

**For the owner to decide,** besides the eight above. Each follows from a rule in README.md or NOTES.md, so none is a bug.

9. **Dividing the weights by their sum can change the median.** The floats 10, 20 and 1,000, with weights 1, 2 and 3, have a median of 20. With weights `1.0 / 6.0`, `2.0 / 6.0` and `3.0 / 6.0` it's 1,000, and so is the bottom half's `highest`. It takes a cut that falls exactly between two amounts. README.md warns of rounding in floats only for rankings.
10. **A table with rounded counts gets narrow bounds that miss the truth, with no warning.** If 99,000 holders have 10 and 1,400 have 1,000, the top 1% has 42.0%. In thousands, which README.md allows, that's (99, 990) up to 20 and (1, 1400) from 20, and the package says 58.5% to 58.6%. A count has to be whole, so 1.4 can't be given without rescaling the table.
11. **Ranking two tables by `most_equal` can give an answer that's false of their data.** It's a table's only curve, so it's what a user would try. With high edges of 10 and 30, the table (2, 10), (2, 40) is `:more_equal` than (2, 8), (2, 42). But they can come from 0, 10, 10, 30 and from 4, 4, 21, 21, whose curves cross, and the first has the higher Gini index, 45% against 34%. Should tables have a ranking of their own, or README.md a warning?
12. **One band can print as two figures in the same report.** For the amounts 103, 203 and 694, to 0 places, the top third is 70% among three equal bands, and 69% with a single cut at 2/3.
13. **Labels that look the same can turn inequality within a group into inequality between groups.** The amounts 10 and 90, both in "Zürich", have 2/5 within and 0 between. If one label has a trailing space, or a "u" with a combining mark, it's 0 within and 2/5 between.
14. **One holder with nothing removes the whole split of the mean log deviation.** That happened with one 0 among two million holders. The part between groups goes too, though it's finite if every group holds something.
