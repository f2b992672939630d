// Checks and times openings with seats, at sizes where the plans can't be listed.
// An argument multiplies the number of people in the timed cases.
import hiring { Applicant, Opening, Placement, Rotation, SeatedPlan, SeatedPlans, Side }
import random
import ../tests/numbered_seats { compare_with_numbered }
import ../tests/samples { Rankings }
import ../tests/scripts { check, scale_from_args, timed }

// Each case takes under a second, and would take minutes if its work grew with the seats.
const time_limit = 10s

fn main() {
  scale = scale_from_args()
  var rng = random.new(1)
  compare_many(edit rng)
  (total, limit) = ("  in all, with checks", time_limit * scale)
  timed(total, limit, () => swap_teams(100_000 * scale))
  ordinary = samples.warehouses(edit rng, 200_000 * scale, 200, 8)
  timed(total, limit, () => exercise("200 warehouses", ordinary))
  var opposed = samples.opposed(edit rng, 40_000 * scale, 40)
  opposed.given_seats = List<Size>.filled(40, 1000 * scale)
  timed(total, limit, () => exercise("40 opposed warehouses", opposed))
}

fn compare_many(edit rng: random.Rng) {
  var rotations = 0
  for seed in 0..400 {
    var rankings = match seed % 4 {
      0 => samples.medium(seed)
      1 => samples.warehouses(edit rng, 600, 60, 12)
      else => samples.opposed(edit rng, rng.between(20, 80), rng.between(3, 16), rng.float() * 0.3)
    }

    if seed % 8 != 0 { rankings.deal_seats(edit rng) }
    rotations += compare_with_numbered(edit rng, rankings)
  }

  Console.print("compared {rotations.with_commas()} rotations with numbered seats")
  check(rotations >= 4000, "the samples have too few rotations")
}

fn build(name: Str, rankings: Rankings) -> SeatedPlans {
  Console.print(name)
  start = Clock.monotonic()
  plans = SeatedPlans.new(rankings.applicants, rankings.managers, rankings.seats())
  took = Clock.monotonic() - start
  Console.print("  new: {took}, {plans.rotation_count().with_commas()} rotations")
  plans
}

fn ids(start: Int, end: Int) -> List<Applicant> {
  List.filled_by(end - start, at => Applicant(start + at))
}

// The teams swap one pair at a time.
fn swap_teams(size: Size) {
  plans = build("two teams that swap", samples.two_teams(size))
  check(plans.rotation_count() == size, "wrong rotation count")
  for index in 0..size { check(plans.moves(Rotation(index)).size == 2, "wrong moves") }
  check(plans.sure_hires(0, []).is_empty() and plans.sure_hires(1, []).is_empty(), "nobody is sure")

  mover = size / 5 * 3
  request = [Placement { applicant: Applicant(mover), opening: 1 }]
  arrivals = ids(size + mover, 2 * size)
  check(plans.plan_with(request).hires(0) == arrivals + ids(0, mover), "wrong hires")
  check(plans.sure_hires(0, request) == arrivals, "wrong sure hires")
}

fn exercise(name: Str, rankings: Rankings) {
  plans = build(name, rankings)
  halfway = if plans.rotation_count() == 0 {
    plans.starting_plan.placements()
  } else {
    plans.plan_with(plans.moves(Rotation(plans.rotation_count() / 2))).placements()
  }

  for request in [halfway[..0], halfway[..3], halfway[..]] {
    start = Clock.monotonic()
    (left, sure) = (plans.candidates_with(0, request), plans.sure_hires(0, request))
    middle = Clock.monotonic()
    extremes = Side.all.map(favor => plans.plan_with(request, favor))
    Console.print(
      "  with {request.size.with_commas()} placements: a question {(middle - start) / 2}, a plan {(Clock.monotonic() - middle) / 2}"
    )

    for plan in extremes {
      check_stable(rankings, plan)
      check(request.all(asked => plan.opening_of(asked.applicant) == asked.opening), "not honored")
      check(Set.of(left).has_all(Set.of(plan.hires(0))), "a hire isn't a candidate")
    }

    in_both = left.filter(applicant => extremes.all(plan => plan.opening_of(applicant) == 0))
    check(sure == in_both, "wrong sure hires")
  }
}

// Reads the plan only from the applicants' side.
fn check_stable(rankings: Rankings, plan: SeatedPlan) {
  var hire_count = 0
  for index, ranking in rankings.managers {
    opening = Opening(index)
    var empty_seats: Int = rankings.seats_in(opening)
    for applicant in ranking {
      job = plan.opening_of(applicant)
      choices = rankings.applicants[Int(applicant)]
      if job == opening {
        check(empty_seats > 0 and choices.has(opening), "someone was wrongly hired")
        empty_seats -= 1
        hire_count += 1
      } else if empty_seats > 0 {
        first = choices.first_where(choice => choice == opening or choice == job)
        check(first != opening, "an applicant and a manager would rather have each other")
      }
    }
  }

  check(hire_count == plan.placements().size, "a manager was given someone whom they left off")
}
