# inequality
A Stet package that measures how unevenly something is spread, such as income, traffic or storage. It builds the Lorenz curve of weighted data, gives its Gini and Theil indexes, splits them among groups, and says whether two populations can be ranked. It also gives the amounts behind the shares: means, percentiles and bands such as tenths. If you only have counts and totals by bracket, it gives bounds. Those take the counts and totals as exact, so a table that was rounded can get bounds that miss the truth, or be refused (see Rounded tables, below). Bands' shares and a table's bounds also come in percent, ready for a report.

Add it to a project with `stet add PATH_TO_THIS_FOLDER local/inequality`, and then:

```stet
import local/inequality { Bracket, Brackets, Fraction, Population, Row }

fn main() {
  town = Population([
    Row { amount: 0, group: "north" },
    Row { amount: 50, weight: 2, group: "north" },
    Row { amount: 50, group: "south" },
  ])

  Console.print("{town.curve.gini()}")  // 1/4
  Console.print("{town.curve.bottom_share(Fraction(1, 2))}")  // 1/3
  Console.print("{town.split().gini.between}")  // 1/12

  Console.print("{town.mean()}")  // 75/2
  Console.print("{town.percentile(Fraction(1, 2))}")  // 50
  Console.print("{town.split().groups[0].mean()}")  // 100/3, for north
  for band in town.equal_bands(2) {
    first = band.makeup[0]
    // 0 to 50, 5/6 north, and then 50 to 50, 2/3 north
    Console.print("{band.lowest} to {band.highest}, {first.share} {first.label}")
  }

  Console.print(town.equal_bands_in_percent(2, 1).join(" and "))  // 33.3% and 66.7%

  other = Population.of_amounts([1, 1, 1, 7])
  match town.curve.rank(other.curve) {
    :more_equal => Console.print("the town is more equal")
    :less_equal => Console.print("the town is less equal")
    :same => Console.print("their curves are the same")
    :crossing(at) => Console.print("they cross at {at[0].from.holders}")  // they cross at 5/14
  }

  county = Brackets([
    Bracket { count: 2, total: 10, high: 10 },
    Bracket { count: 2, total: 40, high: 30 },
  ])

  bounds = county.gini()
  Console.print("{bounds.low} to {bounds.high}")  // 3/10 to 9/20
  Console.print("{county.percentile(Fraction(1, 2)).low}")  // the median is at least 5

  figures = county.gini_in_percent(1)
  Console.print("{figures.low} to {figures.high}")  // 30.0% to 45.0%
}
```
demo/main.stet is a longer program to start from.

## The calls
| Call | What it gives |
|-|-|
| `Population(rows)` | A population, from `Row { amount, weight, group }` in any order. The weight and the group are optional. |
| `Population.of_amounts(amounts)` | The same, from one amount for each holder. |
| `Population.of_floats(rows)` | The same, from `FloatRow`s. Each float counts as the decimal that it prints as, so 0.1 is exactly a tenth. |
| `population.weight()`, `total()`, `mean()` | Its total weight, its total amount and its mean. |
| `population.percentile(p)` | The least amount that anyone has, such that those with that much or less have at least `p` of the weight. That's the lowest amount at 0, the median at 1/2 and the highest at 1. |
| `population.percentile_ratio(p, q)` | The percentile at `p` divided by that at `q`, or none if that's 0. P90/P10 is `percentile_ratio(Fraction(9, 10), Fraction(1, 10))`. |
| `population.bands(cuts)` | The `Band`s between these shares of the weight, such as 1/2, 9/10 and 99/100, the poorest first. No cuts give one band. |
| `population.equal_bands(n)` | The same, for `n` bands of equal weight. `n` can be from 1 to 100,000. |
| `population.bands_in_percent(cuts, places)`, `equal_bands_in_percent(n, places)` | Each of those bands' share of the total, as text such as `31.6%`. The figures add up to 100%. |
| `population.curve` | Its Lorenz curve. |
| `curve.points()` | The points where the curve bends, from (0, 0) to (1, 1). |
| `curve.bottom_share(p)`, `top_share(p)` | The share that's held by the bottom or top `p` of the population. `p` has to be from 0 to 1, which `p.is_share()` tests. |
| `curve.gini()` | The Gini index, with no n / (n - 1) correction. |
| `curve.theil()`, `mean_log_deviation()` | Theil's T and L indexes, as floats, in natural logarithms. L is none if anyone holds nothing. |
| `curve.rank(other)` | `:more_equal` if the curve is nowhere lower and somewhere higher, or `:less_equal`, `:same`, or `:crossing` with each place where they change sides. |
| `population.split()` | Each group's shares and curve, and how much of each index lies within and between groups. Gini has a third part, for groups whose amounts overlap. |
| `group.weight()`, `total()`, `mean()`, `percentile(p)`, `percentile_ratio(p, q)` | The same as a population's, for the rows of one of a split's `groups`, even if it holds nothing. |
| `Brackets(brackets)` | A table, from `Bracket { count, total, low, high }`, the lowest first. The counts and totals are taken as exact, and the edges are optional. |
| `brackets.gini()`, `theil()`, `mean_log_deviation()`, `bottom_share(p)`, `top_share(p)` | A `low` and a `high` bound. |
| `brackets.gini_in_percent(places)`, `bottom_share_in_percent(p, places)`, `top_share_in_percent(p, places)` | Those bounds as text, with `low` rounded down and `high` up. `p` is from 0 to 1 here too, so 10% is `Fraction(1, 10)`. |
| `brackets.mean()` | The exact mean. |
| `brackets.percentile(p)` | The tightest `low` and `high` bounds that hold for all data that fits. `high` is none if the percentile could be any size. Data may only come ever nearer to a bound. |
| `brackets.most_equal` | The curve if everyone had their bracket's mean. The true curve is nowhere above it. Ranking it doesn't rank the data behind the table (see Comparing tables, below). |

Amounts, weights, shares, crossing points and Gini indexes are exact `Fraction`s of any size. Amounts and weights are in your own units. A fraction prints as `4/15`, and has `to_float`, `compare`, `add`, `sub`, `mul` and `div`. Dividing by 0 panics, as does asking for an exact share or a percentile at a `p` that isn't from 0 to 1. The calls in percent refuse a bad argument instead.

**Tools that interpolate give another median.** A percentile here is always an amount that someone has. The median of 10, 20, 30 and 40 is 20, where a spreadsheet, R or NumPy gives 25 by default. Other percentiles differ in the same way.

Nothing is rounded in a ranking, so rounding that's already in your floats counts. The amounts 1, 3 and 4 cross the same amounts multiplied by 1.1, since `3.0 * 1.1` is 3.3000000000000003. Round computed amounts first, or give whole numbers.

The constructors fail with a `Problem` for a negative or non-finite number, for data in which nothing is held, and for brackets that overlap, are out of order or have a mean outside their edges.

**Bands.** A band has `from` and `to`, the shares of the weight where it begins and ends; the `lowest` and `highest` amount that has any weight in it; its `mean`; its `share` of the total; and its `makeup`. That lists each group that has any weight in it, in a split's order, with its `label` and its `share` of the band's weight. It's a `Frozen` list, since the bands inside one tie share it. Read it as any list, and write `band.makeup.value` to compare it with a plain one. A cut may divide a row, so there can be more bands than rows. Among holders who have the same amount, it divides each group in the same proportion. Each cut has to be above the one before, above 0 and below 1, or the call fails with `:bad_cut` and the index of the first that isn't. A bad `n` fails with `:bad_band_count`.

**Percent.** A `p` that isn't from 0 to 1 fails with `:bad_share`, even if `places` is bad too. `places` can be from 0 to 6, and any other number fails with `:bad_places`. A figure has exactly that many places, as in `0.50%`, `100.00%` or `54%`. It differs from the exact one by less than 1 in its last place, so one that fits is given exactly. It isn't always the nearest:
- A table's bounds are rounded outward, so that they still hold. A share that's known to be 1/3 is from 33.3% to 33.4%.
- Bands' figures add up to exactly 100%. They're rounded down, and then those that lost the most are rounded up instead, the richer band first in a tie. So three equal shares are 33.3%, 33.3% and 33.4%, and a band's figure can change in its last place if you move the other cuts. A larger share never gets a smaller figure.

**Brackets.** Give the edges if you have them, since the bounds are then tighter. A missing edge is taken from the nearest edge or mean of a bracket on that side, or is 0 at the bottom. Counts may be in any unit, such as thousands or percent, so the bounds don't assume whole people. But in any unit, counts and totals are taken as exact: a count of 1 in thousands means 1,000, and not 1,400 rounded. And if you give edges, or ask for the mean or a percentile, `total / count` has to be the bracket's mean in the amounts' unit, so counts in thousands need totals in thousands. A mismatch is only refused if it puts a mean on the wrong side of an edge. A Theil index's `high` is none if the index could be any size: for T when the top is open, and for L when someone could hold nothing. If your counts are whole people, the top bracket's total is a safe `high` for it.

**Rounded tables.** A table can't show that it was rounded, as a published one in thousands or percent usually was. So give the unrounded counts and totals if you can get them, in a unit that's small enough to make them whole. Multiplying rounded ones by 1,000 doesn't help. With only rounded ones, treat every answer as an estimate, since two things can go wrong:
- **The truth can be outside the bounds,** however narrow they are, and most of all in a thin top bracket. If 99,000 holders have 10 and 1,400 have 1,000, the top 1% has 42.0%. With an edge at 20, the exact table gives 42.0% to 58.3%. In thousands the top count is 1, and the bounds are 58.5% to 58.6%. To see how much the rounding matters, go back to single units and try the least and the most that a thin bracket's count and total could have been. Here, top counts of 500 and 1,499 give bounds from 39.2% to 59.0% between them. Or merge the thin bracket with the one beside it: add their counts and their totals, and keep the outer edges. That gives wider bounds, in which the rounding matters less. Neither is a guarantee.
- **The table can be refused,** with `:impossible_bracket` or `:out_of_order` and the bracket's index. With 400 holders at the top, the count rounds to 0 though the total doesn't, and you have to merge that bracket. Rounding can also push a mean past an edge, as with a count of 3 and a total of 29, from 10 to 20. Leave that edge out of both the brackets that share it, or merge them. If two means are then out of order, merge their brackets.

**Comparing tables.** Tables aren't ranked. `most_equal` is only a limit on the true curve, so ranking it, against another table's or a population's, doesn't rank the data behind the table. The amounts 0, 10, 10, 30 and 4, 4, 21, 21 have curves that cross, and the first has the higher Gini index. But in brackets up to 10 and up to 30, the first's `most_equal` is `:more_equal` than the second's. Compare the bounds on one figure instead, from tables that weren't rounded:
- If one table's `high` is below the other's `low`, its data has the lower figure. That goes for an index, or for a share or a percentile at the same `p`. It says nothing of other figures, so the data with the lower Gini index needn't be more equal: the curves may still cross.
- If the bounds overlap, they don't say which is lower. Those two tables' Gini bounds overlap, at 30.0% to 45.0% and 34.0% to 48.7%.

## What's proved
These hold for every call that returns. It isn't proved that no call panics or runs forever. Rows of floats are first turned into whole numbers, and that step is only tested, so for floats the proofs start from its result.

The laws are in proved.stet and on the functions. Most of the definitions that they use are in textbook.stet and definitions/.

**Rows of whole numbers**
- They're refused exactly when one has a negative number or nothing is held, and the `Problem` has the right reason and row.
- The Gini index is exactly the mean gap between two holders, divided by twice the mean amount. The two are picked at random, and may be the same one. The index is from 0 to 1, and multiplying all amounts alike doesn't change its value.
- `points` has the origin, and then one point for each amount that anyone has, at the right place. `bottom_share` and `top_share` are exactly what that fraction of the holders has.
- One population is called more equal exactly when no bottom fraction of its holders has a smaller share, and some fraction has a larger one. The same goes for less equal. They're said to cross exactly when each is ahead somewhere.
- A split has one group for each label that has any weight, with the shares and the curve of just that label's rows.
- The Gini part within groups is the sum of each group's index, times its shares of the holders and of the total. The part between groups is the index if everyone had their group's mean. With the overlap they add up to the index, and none of the three is negative.
- The weight, total, mean and percentiles follow their definitions, for a population and for each of its groups. A ratio is one percentile divided by the other, and is none exactly when the divisor is 0.
- Multiplying all amounts alike multiplies a population's mean and percentiles by the same.
- Each band's lowest and highest amount, mean, share and makeup are those of the rows between its cuts, in whatever order the rows are given. A makeup lists just the groups that have weight there, once each.

**Bands, of whole numbers or floats**
- A list of cuts is refused exactly when one is bad, and the refusal names the first. An `n` is refused exactly when it isn't from 1 to 100,000. Otherwise the bands go from 0 to 1, and meet at the cuts.
- The bands' shares add up to 1. A group's weights in the bands add up to its whole weight.

**Any two curves, however they were made**
- The ranking is right at every point, between corners too.
- A `:crossing` list is never empty. It has every place where the curves change sides, once each and from left to right, and no place where they only touch.
- At each crossing, the curves meet at `from`, run together, and part at `to`, which may be the same point. `was_higher` is true exactly when the curve that you called `rank` on was the higher one just before.

**Brackets**
- If a table is accepted, any data that fits it has the table's mean. That data's Gini index, bottom and top shares and percentiles are all within the bounds. This covers missing edges, empty brackets, an open top, and weights and amounts that are fractions.
- Data fits if it has exactly the table's counts and totals, no amount is negative, nobody is on the wrong side of any bracket's edge, and nobody has more than anyone in a later bracket. **So the bounds may not hold if the table was rounded, or if the lowest bracket includes losses or debts.**

**Figures in percent**
- A `p` is refused exactly when it isn't from 0 to 1. Cuts and an `n` are refused just as they are for `bands` and `equal_bands`. If those are good, a number of places is refused exactly when it isn't from 0 to 6.
- Each figure has the form given under Percent, above. It differs from the band's exact share, or the table's exact bound, by less than 1 in its last place.
- There's one figure for each band, and they add up to exactly 100%.
- A table's low bound is rounded down and its high bound up, so the figures also hold for any data that fits.

**Rows of floats**
- The first row with a negative or non-finite number is refused with the right reason, even if its weight is 0. No other row is refused for those reasons.
- The Gini parts add up to the index, and none is negative.

**Fractions**
- Adding, subtracting, multiplying, dividing and comparing are exact. Reducing a fraction is checked on every call, and would panic rather than change its value.
- If the gcd in Stet's `big` module is right, fractions are in lowest terms, and `==` compares their values. That gcd is only tested.

## What's only tested
The tests compare these with the textbook definitions on generated data, and try extreme numbers.
- Everything about the Theil indexes: their values, their parts in a split, and their bounds from brackets. The indexes match their definitions to 14 digits, unless they're below about 1e-300, and their parts add up apart from rounding. The bounds are widened by one part in 10^13, so that rounding doesn't leave a true value outside them.
- Turning rows of floats into whole numbers. Every answer for such rows depends on that, as do its units and a refusal for holding nothing.
- Which tables of brackets are refused, and why. Every pair of small brackets is tried, and some longer tables.
- That the bounds from brackets aren't too wide: some data reaches the most equal ones, and some reaches the others when the edges are known. With an edge missing between two brackets, the upper Gini and Theil bounds can be higher than any data reaches.
- That a table's bounds on a percentile are the tightest, and that `high` is none only if there's no limit. The tests search for data that comes within a millionth of each bound.
- That multiplying all amounts alike does the same to the amounts of groups, bands and tables, and changes no band's share or makeup.
- That no call in percent panics, whatever its arguments.
- Which bands' figures are rounded up. So it's only tested that a larger share never gets a smaller figure, and that neither the unit nor the order of the rows changes one.
- That `most_equal` has the right points.
- The time and memory that bands take.
- The order of a split's groups and of a makeup, the wording of each `Problem`, and how a fraction prints or becomes a float.

## Speed
With a million different amounts, building a population takes about 1.5 s, an index or a ranking under 1 s, and a split 3 to 4 s. bench/main.stet measures these.

With those rows in 50 groups, a hundred bands take about a fifth of a split's time, and a thousand percentiles a few milliseconds. test/fast_amounts.stet checks that neither takes longer than a split, with ties too. A hundred thousand bands take 1 to 3 s, however many of them lie in one tie. With floats that span the whole range, that's 20 s or more. In percent they take under 1 s, however many groups there are, or about 5 s with such floats. A table's percentile takes time in proportion to its brackets.

A million rows take about 0.4 GB. Each band adds about 1 KB, and its makeup. The bands inside a tie share one makeup, so a row is in at most three that take memory. So with 3,000 groups and 40% of the rows tied, 100,000 bands take 0.5 GB in all, and test/large_tie.stet checks that they stay under 2 GB and 10 s. With many ties and a group for each row, they take 1 GB. Two things can need far more memory than the rows do:
- **Very many groups, together with very long numbers,** since each share in a makeup is exact. The numbers can come from float weights that differ by hundreds of powers of ten, or from cuts with thousands of digits. A million rows in groups of their own took 2 GB when some weighed 1e300 and the rest 1. With 100,000 groups, one cut of 10,000 digits took 0.9 GB.
- **Keeping something of your own for each group of each band,** such as `band.makeup.map(…)` for them all. That isn't shared, and with 3,000 groups and 40% tied, the makeups have 120 million entries. Go through one band at a time.

The upper Gini bound of a table is an exact fraction that gains digits with each bracket, so its time grows faster than the table does. With no edges, 10,000 brackets take about 0.1 s, and 100,000 about 4 s. With edges it's faster.
