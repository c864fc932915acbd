# inequality
This Stet package measures how unevenly something is spread, such as income, traffic or storage. From your rows, it builds the Lorenz curve, which shows the share of the total that each bottom fraction of the holders has. It gives the Gini and Theil indexes, splits them among groups, and says whether one population is more equal than another. If you only have a table of brackets, it gives bounds.

Add it to a project with `stet add PATH_TO_THIS_FOLDER local/inequality`. This program measures a town of four people:

```stet
import local/inequality { Fraction, Population, Row }

fn main() {
  town = Population([
    Row { amount: 0, group: "north" },
    Row { amount: 50, weight: 2, group: "north" },
    Row { amount: 50, group: "south" },
  ])

  Console.print("The Gini index is {town.curve.gini()}.")
  Console.print("Of that, {town.split().gini.between} lies between the groups.")

  // allow(slow-guard): checking a share only compares two numbers.
  share = town.curve.bottom_share(Fraction(1, 2))
  Console.print("The poorer half has {share} of the total.")
}
```
```text
The Gini index is 1/4.
Of that, 1/12 lies between the groups.
The poorer half has 1/3 of the total.
```
demo/main.stet is a longer program to start from.

## Fractions and shares
Every number that you get is an exact `Fraction` of any size, except for the Theil indexes, which are floats. A fraction prints as `4/15`, and has `to_float`, `compare`, `add`, `sub`, `mul` and `div`. Dividing by 0 panics, as does a denominator of 0.

Below, `p` and `q` are shares of the holders, so 10% is `Fraction(1, 10)`. **One that isn't from 0 to 1 panics,** except in the calls in percent, which refuse it.

That check is why your build may print a `slow-guard` warning for `bottom_share`, `top_share`, `percentile` or `percentile_ratio`. The compiler can't tell that your fraction is from 0 to 1, so it checks at run time, and warns because comparing numbers of any size takes a loop. The loop goes over the fraction's digits and not over your rows, so it costs almost nothing. If `p` comes from input, put the call inside `if p.is_share() { … }`, which prevents both the panic and the warning. If it's a constant, write `// allow(slow-guard): why` above the call, as the example does.

## Populations
| Call | What it gives |
|-|-|
| `Population(rows)` | A population, from `Row { amount, weight, group }` in any order. The weight and the group are optional, and a weight of 2 means the same as two rows. |
| `Population.of_amounts(amounts)` | The same, from one amount for each holder. |
| `Population.of_floats(rows)` | The same, from `FloatRow`s. Each float counts as the decimal that it prints as, so 0.1 is exactly a tenth. |
| `population.weight()`, `total()`, `mean()` | Its total weight, its total amount and its mean, in your own units. |
| `population.percentile(p)` | The least amount that anyone has, such that those with that much or less have at least `p` of the weight. That's the lowest amount at 0, the median at 1/2 and the highest at 1. |
| `population.percentile_ratio(p, q)` | The percentile at `p` divided by that at `q`, or none if that's 0. |

The constructors fail with a `Problem` if nothing is held, or if a number is negative or isn't finite. So a debt is refused.

**A percentile is always an amount that someone has.** The median of 10, 20, 30 and 40 is 20, where a spreadsheet, R or NumPy interpolates and gives 25.

**Rounding in your floats can move a percentile** to the next amount, however far off that is. The amounts 10, 20 and 1,000, with weights 1, 2 and 3, have a median of 20. With weights `1.0 / 6.0`, `2.0 / 6.0` and `3.0 / 6.0`, it's 1,000, since the first two then add up to just under half. So give weights as you got them, and don't divide them by their sum.

## Curves and indexes
A population's Lorenz curve is `population.curve`.

| Call | What it gives |
|-|-|
| `curve.points()` | The points where the curve bends, from (0, 0) to (1, 1). |
| `curve.bottom_share(p)`, `top_share(p)` | The share of the total that the bottom or top `p` has. |
| `curve.gini()` | The Gini index, with no n / (n - 1) correction. |
| `curve.theil()`, `mean_log_deviation()` | Theil's T and L indexes, in natural logarithms. L is none if anyone holds nothing. |
| `curve.rank(other)` | `:more_equal` if the curve is nowhere lower and somewhere higher, or `:less_equal`, `:same`, or `:crossing` with each place where they change sides. |

**Rounding in your floats counts in a ranking,** as any gap does. The amounts 1, 3 and 4 cross the same amounts times 1.1, since `3.0 * 1.1` is 3.3000000000000003. Round computed amounts first, or give whole numbers.

## Groups
`population.split()` says how much of each index lies `within` the groups and how much `between` them. Gini has a third part, `overlap`, for groups whose amounts overlap.

The split's `groups` have each label's shares and curve. A group also has `weight`, `total`, `mean`, `percentile` and `percentile_ratio` for its own rows, even if it holds nothing.

**Labels are compared exactly.** "North", "north" and "north " are three groups, and labels that look the same can differ in how an accent is encoded. Inequality within one group would then count as inequality between groups, so clean your labels first. Rows with no label make up the group "".

## Bands
`population.bands(cuts)` cuts a population at shares of its weight, such as 1/2, 9/10 and 99/100, and returns the `Band`s, the poorest first. No cuts give one band. `population.equal_bands(n)` gives `n` bands of equal weight.

A band runs `from` one share `to` another. It has the `lowest` and `highest` amounts that have any weight in it, its `mean`, and its `share` of the total. Its `makeup` lists each group that has any weight in it, in a split's order, with its `label` and its `share` of the band's weight.

- A cut may divide a row, so there can be more bands than rows. In a tie, where holders have the same amount, it divides each group in the same proportion.
- Each cut has to be above the one before, above 0 and below 1, or the call fails with `:bad_cut` and the index of the first that isn't. An `n` that isn't from 1 to 100,000 fails with `:bad_band_count`.
- A makeup is a `Frozen` list, since the bands inside one tie share it. Read it as any list, but write `band.makeup.value` to compare it with a plain one.
- Go through the makeups one band at a time. If you keep your own copy of each, nothing is shared, and 100,000 bands over a large tie of 3,000 groups can come to 120 million entries.
- Very many groups together with very long numbers take far more memory than the rows do, since each share in a makeup is exact. A million groups with weights of 1 and 1e300 take about 2 GB, and 100,000 groups with a cut of 10,000 digits about 1 GB.

## Tables of brackets
A table gives only the `count` and the `total` of each bracket, the lowest first, and perhaps its `low` and `high` edges. Many populations fit one table, so most answers are a `low` and a `high` bound.

```stet
import local/inequality { Bracket, Brackets }

fn main() {
  county = Brackets([
    Bracket { count: 2, total: 10, high: 10 },
    Bracket { count: 2, total: 40, high: 30 },
  ])

  gini = county.gini()
  Console.print("The Gini index is from {gini.low} to {gini.high}.")
}
```
```text
The Gini index is from 3/10 to 9/20.
```

| Call | What it gives |
|-|-|
| `brackets.mean()` | The exact mean. |
| `brackets.gini()`, `bottom_share(p)`, `top_share(p)` | Bounds on each. |
| `brackets.theil()`, `mean_log_deviation()` | Bounds whose `high` is none if the index could be any size: for T when the top is open, and for L when someone could hold nothing. L has no bounds at all if someone must. |
| `brackets.percentile(p)` | The tightest bounds, though data may only come ever nearer to one. `high` is none if the percentile could be any size. |
| `brackets.most_equal` | The curve if everyone had their bracket's mean. The true curve is nowhere above it. |

`Brackets` fails with a `Problem` if nothing is held, if a number is negative, or if brackets overlap, are out of order or have a mean outside their edges.

**Give the edges if you have them,** since the bounds are then tighter. A missing edge is taken from the nearest edge or mean on that side, or is 0 at the bottom. If one is missing between two brackets, the upper Gini and Theil bounds can be higher than any data reaches. If your counts are whole people, the top bracket's total is a safe `high` for it.

**The bounds may not hold if the lowest bracket includes losses or debts.** They assume that no amount is negative, and a total can't show otherwise. The amounts -20, 10, 10, 10, 10 and 30 have a Gini index of 83.3%, but in brackets up to 10 and up to 30, the bounds are 46.6% to 63.4%. A negative edge is refused.

**Counts and totals need matching units.** Counts may be in any unit, such as thousands or percent, so the bounds don't assume whole people. But if you give edges, or ask for the mean or a percentile, `total / count` has to be the bracket's mean, so counts in thousands need totals in thousands. A mismatch is only refused if it puts a mean on the wrong side of an edge.

### Rounded tables
Counts and totals are taken as exact, though a published table was usually rounded. Give the unrounded ones if you can, in a unit that makes them whole. Multiplying rounded ones by 1,000 doesn't help. Otherwise treat every answer as an estimate, since two things can go wrong.

**The truth can be outside the bounds,** however narrow they are, and most of all with a thin top bracket. If 99,000 holders have 10 and 1,400 have 1,000, the top 1% has 42.0%. In thousands the top count is 1, and with an edge at 20 the bounds are 58.5% to 58.6%. To see how much the rounding matters, go back to single units and try the least and the most that the thin bracket's count and total could have been. Or merge it with the one beside it, by adding their counts and totals and keeping the outer edges. Neither is a guarantee.

**The table can be refused,** with `:impossible_bracket` or `:out_of_order` and the bracket's index. If a count was rounded to 0 and its total wasn't, merge that bracket. If a mean was rounded past an edge, leave that edge out of both the brackets that share it, or merge them. If two means are then out of order, merge their brackets.

### Comparing tables
Tables aren't ranked. `most_equal` is only a limit on the true curve, so ranking it against any other curve doesn't rank the data behind the table. It can be `:more_equal` than another table's where the true curves cross.

Instead, compare the bounds on one figure, from tables that weren't rounded. If one table's `high` is below the other's `low`, its data has the lower figure. That says nothing of other figures, so the curves may still cross. If the bounds overlap, they don't say which is lower.

## Figures in percent
These calls give text that's ready for a report, such as `31.6%`, `100.00%` or `54%`.

| Call | What it gives |
|-|-|
| `population.bands_in_percent(cuts, places)`, `equal_bands_in_percent(n, places)` | Each band's share of the total. |
| `brackets.gini_in_percent(places)`, `bottom_share_in_percent(p, places)`, `top_share_in_percent(p, places)` | A `low` and a `high` bound. |

A figure has exactly the decimal places that you ask for, and no point if that's 0. It differs from the exact one by less than 1 in its last place, but it isn't always the nearest:
- A table's bounds are rounded outward, so that they still hold. A share that's known to be 1/3 is from 33.3% to 33.4%.
- Bands' figures add up to exactly 100%. They're rounded down, and then those that lost the most are rounded up instead, the richer band first if two lost the same. So three equal shares are 33.3%, 33.3% and 33.4%, and a band's figure can change in its last place if you move the other cuts. A larger share never gets a smaller figure.

These calls refuse a bad argument, and never panic over one. A `p` that isn't from 0 to 1 fails with `:bad_share`, and bad cuts or a bad `n` fail as they do for bands. If those are good, a number of places that isn't from 0 to 6 fails with `:bad_places`.

## Speed
A million rows take about 0.4 GB, and each band about 1 KB besides its makeup. Building a population from those rows takes a second or two, an index or a ranking less than a second, and a split a few seconds. A percentile takes almost no time, and a hundred bands take less than a split. bench/main.stet measures these on your machine.

Bands take time and memory for each row and each band, and never for each group in each band of a tie. A million rows in 3,000 groups give 100,000 bands in under 2 GB and 10 seconds, wherever the cuts and the ties are. The calls in percent are faster, since they need no makeup. With floats that span the whole range, that many bands take 20 seconds or more, or about 5 in percent.

A table's percentile takes time in proportion to its brackets. Its upper Gini bound gains digits with each bracket, so that time grows faster, to about 4 seconds for 100,000 brackets with no edges.

## What's proved
These hold for every call that returns. It isn't proved that no call panics or runs forever. The claims are in proved.stet and on the functions, and most of their terms are defined in textbook.stet and definitions/.

**Rows of whole numbers**
- They're refused exactly when one has a negative number or nothing is held, with the right reason and row.
- The Gini index is the mean gap between two holders, who are picked at random and may be the same one, divided by twice the mean amount. It's from 0 to 1.
- A curve's points and shares follow their definitions. So do the weight, total, mean, percentiles and their ratios, for a population and for each group.
- Multiplying all amounts alike multiplies a population's mean and percentiles by the same, and doesn't change its Gini index.
- One population is called more equal exactly when no bottom fraction of it has a smaller share, and some fraction has a larger one. The same goes for less equal, and they cross exactly when each is ahead somewhere.
- A split has one group for each label that has any weight, with that label's shares and curve. The Gini part within groups is the sum of each group's index, times its shares of the holders and of the total. The part between them is the index if everyone had their group's mean.
- Each band's amounts, share and makeup are those of the rows between its cuts, in whatever order the rows are given.

**Rows of floats**
- The first row with a negative or non-finite number is refused with the right reason, even if its weight is 0. No other row is refused for those reasons.

**Any population**
- The three Gini parts add up to the index, and none is negative.
- Cuts and an `n` are refused exactly as Bands says, above. Otherwise the bands go from 0 to 1 and meet at the cuts. Their shares add up to 1, and a group's weights in them add up to its whole weight.

**Any two curves**
- The ranking is right at every point, between corners too.
- A `:crossing` list is never empty. It has every place where the curves change sides, once each and from left to right, and none where they only touch. They meet at `from` and part at `to`, and `was_higher` says whether the curve that you called `rank` on was the higher one just before.

**Tables**
- Any data that fits an accepted table has the table's mean, and its Gini index, shares and percentiles are within the bounds. This covers missing edges, empty brackets, an open top, and weights and amounts that are fractions.
- Data fits if it has exactly the table's counts and totals, no amount is negative, nobody is on the wrong side of any edge, and nobody has more than anyone in a later bracket.

**Figures in percent**
- Arguments are refused exactly as that section says. Each figure has the right form, and differs from the exact share or bound by less than 1 in its last place.
- There's one figure for each band, and they add up to exactly 100%. A table's figures are rounded outward, so they hold for any data that fits.

**Fractions**
- Adding, subtracting, multiplying, dividing and comparing are exact. Reducing a fraction is checked on every call, and would panic rather than change its value.
- If the gcd in Stet's `big` module is right, fractions are in lowest terms, and `==` compares their values. That gcd is only tested.

## What's only tested
The tests compare answers with the textbook definitions on generated data, and try extreme numbers.
- Nothing about the Theil indexes is proved. In the tests, they match their definitions to 14 digits unless they're below about 1e-300, and their parts add up apart from rounding. A table's Theil bounds are widened by one part in 10^13, so that rounding doesn't leave a true value outside them.
- Rows of floats are first turned into whole numbers, and that step is only tested. Every answer for such rows depends on it, as do their units and a refusal for holding nothing.
- The tests check which tables are refused and why, and that `most_equal` has the right points.
- They check that a table's bounds aren't too wide. Some data reaches the most equal bounds, and some reaches the others when the edges are known. Some comes within a millionth of each bound on a percentile, whose `high` is none only if there's no limit.
- They check that multiplying all amounts alike does the same to the amounts of groups, bands and tables, and changes no band's share or makeup.
- They check that no call in percent panics, and which bands' figures are rounded up. So it's only tested that a larger share never gets a smaller figure, and that neither the unit nor the order of the rows changes one.
- They check the time and memory that bands take, the order of a split's groups and of a makeup, the wording of each `Problem`, and how a fraction prints or becomes a float.
