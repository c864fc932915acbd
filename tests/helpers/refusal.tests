import inequality { Problem }

// Returns why a call was refused, or none if it wasn't.
pub fn refusal<T: Owned>(call: fn() -> T fails Problem) -> Problem? {
  _ = call() catch problem { return problem }
  none
}
