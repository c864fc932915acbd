// The data that several tests work out by hand.

import inequality { Bracket, FloatRow, Population, Row }

pub fn tens() -> Population {
  Population([40, 10, 30, 20].map(amount => Row { amount }) + [Row { amount: 1000, weight: 0 }])
}

pub fn decimals() -> Population {
  Population.of_floats([
    FloatRow { amount: 0.1, weight: 1.5 },
    FloatRow { amount: 0.25, weight: 0.5 },
    FloatRow { amount: 1200.0, weight: 0.5 },
  ])
}

pub fn of_float_amounts(amounts: [F64]) -> Population {
  Population.of_floats(amounts.map(amount => FloatRow { amount }))
}

pub fn north_and_south() -> Population {
  Population([
    Row { amount: 0, group: "north" },
    Row { amount: 50, weight: 2, group: "north" },
    Row { amount: 50, group: "south" },
  ])
}

pub fn idle_and_busy() -> Population {
  Population([Row { amount: 0, weight: 3, group: "idle" }, Row { amount: 8, group: "busy" }])
}

// Two holders have `lower` between them, and up to 10 each. Two more have `upper`, and up to 30.
pub fn county(lower: Int = 10, upper: Int = 40) -> List<Bracket> {
  [Bracket { count: 2, total: lower, high: 10 }, Bracket { count: 2, total: upper, high: 30 }]
}

// The county with its low edges written out too. Its extremes are 5, 5, 20, 20 and 0, 10, 10, 30.
pub fn closed_county() -> List<Bracket> {
  [Bracket { ..county()[0], low: 0 }, Bracket { ..county()[1], low: 10 }]
}
