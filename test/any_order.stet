// Checks that a call doesn't take far longer just because of how its input is numbered or ordered.
import hiring { StablePlans }
import random
import ../tests/samples { Rankings }

// Times are noisy, but work that grows with the square of the input is well over this.
const max_ratio = 20

fn main() {
  var rng = random.new(1)
  hashed = samples.stores(edit rng, 100_000, 4, 4, samples.hashed_store)
  compare("new", time_to_build(hashed), time_to_build(hashed.renumbered(edit rng)))
}

fn compare(name: Str, one: Duration, other: Duration) {
  Console.print("{name}: {one} and {other}")
  if max(one, other) > min(one, other) * max_ratio { panic("the order matters too much") }
}

fn time_to_build(rankings: Rankings) -> Duration {
  least_time(() => StablePlans.new(rankings.applicants, rankings.managers).rotation_count())
}

fn least_time<E>(work: fn() -> Int fails E) -> Duration fails E {
  var least = forever, results = Set<Int>()
  for _ in 0..7 {
    start = Clock.monotonic()
    results.add(work())
    least = min(least, Clock.monotonic() - start)
  }

  if results.size != 1 { panic("the answer changed") }
  least
}
