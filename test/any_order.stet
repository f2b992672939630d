// Checks that a call doesn't take far longer just because of how its input is numbered or ordered.
import hiring { Applicant, Placement, StablePlans }
import random
import ../tests/samples { Rankings }

// Times are noisy, but work that grows with the square of the input is well over this.
const max_ratio = 20

fn main() {
  var rng = random.new(1)
  hashed = samples.stores(edit rng, 100_000, 4, 4, samples.hashed_store)
  compare("new", time_to_build(hashed), time_to_build(hashed.renumbered(edit rng)))

  // The longer ladder's edges pay for the shorter one's closures. The request leaves it alone.
  (short, long) = (400_000, 2_800_000)
  var ladders = samples.ladder(short)
  ladders.add_market(samples.ladder(long))
  ladders.add_market(samples.ladder(2))
  plans = StablePlans.new(ladders.applicants, ladders.managers)
  request = plans.plan_with([], favor: :managers)
    .placements()
    .filter(held => not (Applicant(short) <= held.applicant < Applicant(short + long)))
  compare("a request", time_to_answer(plans, request), time_to_answer(plans, request.reversed()))
}

fn compare(name: Str, one: Duration, other: Duration) {
  Console.print("{name}: {one} and {other}")
  if max(one, other) > min(one, other) * max_ratio { panic("the order matters too much") }
}

fn time_to_build(rankings: Rankings) -> Duration {
  least_time(() => StablePlans.new(rankings.applicants, rankings.managers).rotation_count())
}

fn time_to_answer(plans: StablePlans, request: [Placement]) -> Duration {
  least_time(() => plans.candidates_with(0, request).size)
}

fn least_time<E>(work: fn() -> Int fails E) -> Duration fails E {
  var least = forever, results = Set<Int>()
  for _ in 0..7 {
    start = Clock.monotonic()
    results.add(work())
    least = min(least, Clock.monotonic() - start)
  }

  if results.size != 1 { panic("the answer changed") }
  least
}
