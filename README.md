# inequality
A Stet package that measures how unevenly something is spread, such as income, traffic or storage. It builds the Lorenz curve of weighted data, gives its Gini and Theil indexes, splits them among groups, and says whether two populations can be ranked. If you only have counts and totals by bracket, it gives bounds.

Add it to a project with `stet add PATH_TO_THIS_FOLDER local/inequality`, and then:

```stet
import local/inequality { Bracket, Brackets, Fraction, Population, Row }

fn main() {
  town = Population([
    Row { amount: 0, group: "north" },
    Row { amount: 50, weight: 2, group: "north" },
    Row { amount: 50, group: "south" },
  ])

  Console.print("{town.curve.gini()}")  // 1/4
  Console.print("{town.curve.bottom_share(Fraction(1, 2))}")  // 1/3
  Console.print("{town.split().gini.between}")  // 1/12

  other = Population.of_amounts([1, 1, 1, 7])
  match town.curve.rank(other.curve) {
    :more_equal => Console.print("the town is more equal")
    :less_equal => Console.print("the town is less equal")
    :same => Console.print("their curves are the same")
    :crossing(at) => Console.print("they cross at {at[0].from.holders}")  // they cross at 5/14
  }

  bounds = Brackets([
    Bracket { count: 2, total: 10, high: 10 },
    Bracket { count: 2, total: 40, high: 30 },
  ]).gini()

  Console.print("{bounds.low} to {bounds.high}")  // 3/10 to 9/20
}
```
demo/main.stet is a longer program to start from.

## The calls
| Call | What it gives |
|-|-|
| `Population(rows)` | A population, from `Row { amount, weight, group }` in any order. The weight and the group are optional. |
| `Population.of_amounts(amounts)` | The same, from one amount for each holder. |
| `Population.of_floats(rows)` | The same, from `FloatRow`s. Each float counts as the decimal that it prints as, so 0.1 is exactly a tenth. |
| `population.curve` | Its Lorenz curve. |
| `curve.points()` | The points where the curve bends, from (0, 0) to (1, 1). |
| `curve.bottom_share(p)`, `top_share(p)` | The share that's held by the bottom or top `p` of the population. `p` has to be from 0 to 1, which `p.is_share()` tests. |
| `curve.gini()` | The Gini index. |
| `curve.theil()`, `mean_log_deviation()` | Theil's T and L indexes, as floats, in natural logarithms. L is none if anyone holds nothing. |
| `curve.rank(other)` | `:more_equal` if the curve is nowhere lower and somewhere higher, or `:less_equal`, `:same`, or `:crossing` with each place where they change sides. |
| `population.split()` | Each group's shares and curve, and how much of each index lies within and between groups. Gini has a third part, for groups whose amounts overlap. |
| `Brackets(brackets)` | A table, from `Bracket { count, total, low, high }`, the lowest first. The edges are optional. |
| `brackets.gini()`, `theil()`, `mean_log_deviation()`, `bottom_share(p)`, `top_share(p)` | A `low` and a `high` bound. |
| `brackets.most_equal` | The curve if everyone had their bracket's mean. The true curve is nowhere above it. |

Shares, crossing points and Gini indexes are exact `Fraction`s of any size. A fraction prints as `4/15`, and has `to_float`, `compare`, `add`, `sub`, `mul` and `div`.

The constructors fail with a `Problem` for a negative or non-finite number, for data in which nothing is held, and for brackets that overlap, are out of order or have a mean outside their edges.

**Brackets.** Give the edges if you have them, since the bounds are then tighter. A missing edge is taken from the nearest edge or mean of a bracket on that side, or is 0 at the bottom. Counts may be in any unit, such as thousands or percent, so the bounds don't assume whole people. A Theil index's `high` is none if the index could be any size: for T when the top is open, and for L when someone could hold nothing. If your counts are whole people, the top bracket's total is a safe `high` for it.

## What's proved
These hold for every call that returns. They're stated in proved.stet and on the functions.
- For `Population(rows)`, whose numbers are whole, the Gini index is exactly the mean gap between two holders divided by twice the mean amount. It's from 0 to 1, and multiplying all amounts alike doesn't change its value.
- Such rows are refused exactly when one has a negative number or nothing is held.
- A curve is called more equal exactly when it's nowhere lower than the other and somewhere higher, between corners too. The same goes for less equal, and they're said to cross exactly when each is higher somewhere.
- `bottom_share` is the curve's exact height, so it's never smaller for the curve that's called more equal.
- Adding, subtracting, multiplying, dividing and comparing fractions is exact. That a common factor leaves no remainder is checked on every call.

## What's only tested
The tests compare these with the textbook definitions on generated data, and try extreme numbers.
- That a curve's points are the right ones for its rows. Only the area under them is proved.
- Where curves cross, `top_share`, and that fractions are in lowest terms, which `==` relies on.
- Rows of floats, and the split among groups.
- The Theil indexes, which match 80-digit references to 14 digits.
- The bounds from brackets: that they contain the true values, and that some data reaches them when the edges are known.

## Speed
With a million different amounts, building a population takes about 1.5 s, an index or a ranking under 1 s, and a split 3 to 4 s. bench/main.stet measures these.
