// What the scripts in test/ have in common.
//
// Stet runs each program that's directly in test/ as a script, for `stet test --scripts`. Those are
// the checks that need a real clock, every core or a large input. This folder, tests/, has the
// tests that a plain `stet test` runs, and the samples, references and helpers that both kinds
// share.

// Returns the script's argument, which says how many times larger to make its inputs.
pub fn scale_from_args() -> Int {
  match Env.args() {
    [arg] => arg.to_int() else panic("the scale has to be a number")
    else => 1
  }
}

pub fn check(is_right: Bool, fault: Str) {
  if not is_right { panic("{fault}") }
}

// Prints how long the work took, and panics unless that's under the limit.
pub fn timed<T: Owned, E>(name: Str, limit: Duration, work: fn() -> T fails E) -> T fails E {
  start = Clock.monotonic()
  answer = work()
  took = Clock.monotonic() - start
  Console.print("{name}: {took}")
  check(took < limit, "it took too long")
  answer
}
