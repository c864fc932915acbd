// What the scripts share. It has no `main`, so it isn't run as one of them.

import inequality

pub fn time_of<T: Owned>(work: fn() -> T fails inequality.Problem) -> Duration {
  start = Clock.monotonic()
  _ = work()
  Clock.monotonic() - start
}
