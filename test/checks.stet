// What the scripts in this folder use in place of `expect`, which only a test has.

pub fn check(holds: Bool, what: Str) {
  if not holds { panic("expected that {what}") }
}

// Checks that work which began at this time hasn't yet run for too long. Each timed piece of work
// takes well under a second, and would take minutes if its calls cost more than they should.
pub fn check_time(began: MonotonicTime) {
  took = Clock.monotonic() - began
  if took >= 5s {
    panic("expected that it takes a few seconds at most, and not {took}")
  }
}
