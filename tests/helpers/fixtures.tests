// The data that several tests work out by hand.

import inequality { FloatRow, Population, Row }

pub fn tens() -> Population {
  Population([40, 10, 30, 20].map(amount => Row { amount }) + [Row { amount: 1000, weight: 0 }])
}

pub fn decimals() -> Population {
  Population.of_floats([
    FloatRow { amount: 0.1, weight: 1.5 },
    FloatRow { amount: 0.25, weight: 0.5 },
    FloatRow { amount: 1200.0, weight: 0.5 },
  ])
}

pub fn north_and_south() -> Population {
  Population([
    Row { amount: 0, group: "north" },
    Row { amount: 50, weight: 2, group: "north" },
    Row { amount: 50, group: "south" },
  ])
}

pub fn idle_and_busy() -> Population {
  Population([Row { amount: 0, weight: 3, group: "idle" }, Row { amount: 8, group: "busy" }])
}
