// Times the package against its plain version, on rankings that it wasn't tuned for.
import hiring { Applicant, Opening, Placement, StablePlans }
import random
import ../tests/plain/plain
import ../tests/samples { Rankings }

fn main() {
  var rng = random.new(1)
  time_both("4 a side", samples.tangled(4), 50_000)
  time_both("30 a side, lists of 3", samples.short_lists(edit rng, 30, 3), 50_000)
  time_both("50 a side, opposed", samples.opposed(edit rng, 50, 50), 1000)
  time_both("a chain of 2,000", samples.chain(edit rng, 2000), 100)
  time_both(
    "a chain with shuffled openings",
    samples.chain(edit rng, 500_000).renumbered(edit rng),
    2,
  )
  time_both("20,000 a side, lists of 300", samples.short_lists(edit rng, 20_000, 300), 2)
  time_both("500,000 applicants for 8 openings", samples.shuffled(edit rng, 500_000, 8), 2)
  time_both("8 applicants for 500,000 openings", samples.shuffled(edit rng, 8, 500_000), 2)
  time_both("2,000 a side who all agree", unanimous(2000), 2)

  var fairs = samples.circles(10, 2)
  for _ in 0..10 {
    fairs.add_market(samples.opposed(edit rng, 500, 500, taste: 0.1))
  }

  time_both("ten opposed fairs in one", fairs.renumbered(edit rng), 2)
}

fn unanimous(n: Size) -> Rankings {
  Rankings {
    applicants: List.filled(n, List.filled_by(n, o => Opening(o))),
    managers: List.filled(n, List.filled_by(n, a => Applicant(n - 1 - a))),
  }
}

fn time_both(name: Str, rankings: Rankings, repeats: Int) {
  Rankings { applicants, managers, given_seats: _ } = rankings
  (before, after) =
    (plain.StablePlans.new(applicants, managers), StablePlans.new(applicants, managers))
  old_new = mean_time(repeats, () => plain.StablePlans.new(applicants, managers).rotation_count())
  new_new = mean_time(repeats, () => StablePlans.new(applicants, managers).rotation_count())

  opening = after.starting_plan.placements()[0].opening
  candidates = after.candidates(opening)
  request = [Placement { applicant: candidates[candidates.size / 2], opening }]
  old_plan = mean_time(repeats, () => before.plan_with(request).placements().size)
  new_plan = mean_time(repeats, () => after.plan_with(request).placements().size)
  Console.print("{name}: new {old_new} -> {new_new}, a plan and its list {old_plan} -> {new_plan}")
}

fn mean_time<E>(repeats: Int, work: fn() -> Int fails E) -> Text fails E {
  var results = Set<Int>()
  start = Clock.monotonic()
  for _ in 0..repeats { results.add(work()) }
  if results.size != 1 { panic("the answer changed") }
  "{(F64((Clock.monotonic() - start).micros()) / F64(repeats)).to_fixed(1)}us"
}
