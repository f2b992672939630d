// Checks that a call doesn't take far longer just because of how its input is numbered or ordered.
import hiring { Placement, SeatedPlans, StablePlans }
import random
import ../tests/samples { Rankings }

// Times are noisy, but work that grows with the square of the input is well over this.
const max_ratio = 20
const people = 100_000

fn main() {
  try_numberings()
  try_orders()
}

// These are the usual ways to share ids out, each of which is the worst case for some hash.
fn try_numberings() {
  try_stores("by hash", 4, samples.hashed_store)
  try_stores("by 64-bit hash", 4, id => Int((u64(id) *% 0x9e37_79b9_7f4a_7c15) >> 62))
  try_stores("in blocks", 4, id => id * 4 / people)
  for count in [4, 233, 256] { try_stores("in turn to {count}", count, id => id % count) }
}

fn try_stores(name: Str, store_count: Size, store_of: fn(Int) -> Int) {
  var rng = random.new(1)
  rankings = samples.stores(edit rng, people, store_count, 4, store_of)
  compare("new, {name}", time_to_build(rankings), time_to_build(rankings.renumbered(edit rng)))
  compare("with seats, {name}", time_to_seat(rankings), time_to_seat(rankings.renumbered(edit rng)))
}

// The ladder in the middle has the edges that pay for its neighbors' closures. Each request has one
// of those neighbors, and a swap at the far end, so that its greatest seed is no help.
fn try_orders() {
  (short, long) = (400_000, 2_400_000)
  var ladders = samples.ladder(2)
  for size in [short, long, short, 2] { ladders.add_market(samples.ladder(size)) }
  plans = StablePlans.new(ladders.applicants, ladders.managers)
  first = plans.starting_plan.placements()
  last = plans.plan_with([], favor: :managers).placements()
  try_request("needing rotations", plans, last[2..2 + short] + last.last_items(2))
  try_request("barring rotations", plans, first[..2] + first.last_items(short + 2)[..short])
}

fn try_request(name: Str, plans: StablePlans, request: [Placement]) {
  compare(name, time_to_answer(plans, request), time_to_answer(plans, request.reversed()))
}

fn compare(name: Str, one: Duration, other: Duration) {
  Console.print("{name}: {one} and {other}")
  if max(one, other) > min(one, other) * max_ratio { panic("the order matters too much") }
}

fn time_to_build(rankings: Rankings) -> Duration {
  least_time(() => StablePlans.new(rankings.applicants, rankings.managers).rotation_count())
}

// There's a seat for everyone.
fn time_to_seat(rankings: Rankings) -> Duration {
  seats = List<Size>.filled(rankings.managers.size, people.ceil_div(rankings.managers.size))
  least_time(() => SeatedPlans.new(rankings.applicants, rankings.managers, seats).rotation_count())
}

fn time_to_answer(plans: StablePlans, request: [Placement]) -> Duration {
  least_time(() => plans.candidates_with(0, request).size)
}

fn least_time<E>(work: fn() -> Int fails E) -> Duration fails E {
  var least = forever, results = Set<Int>()
  for _ in 0..7 {
    start = Clock.monotonic()
    results.add(work())
    least = min(least, Clock.monotonic() - start)
  }

  if results.size != 1 { panic("the answer changed") }
  least
}
