// Checks and times each call on rankings whose plans are far too many, or too large, to list.
// An argument multiplies the number of people, and has to be a power of two.
import hiring { Applicant, Opening, Placement, Rotation, StablePlans }
import random
import ../tests/direct
import ../tests/samples { Rankings }
import ../tests/scripts { scale_from_args }

fn main() {
  scale = scale_from_args()
  var rng = random.new(1)
  (few, many) = (512 * scale, 125_000 * scale)
  exercise("lists of 10", samples.short_lists(edit rng, many, 10))
  exercise("separate swaps", samples.circles(many / 2, 2), rotations: many / 2)
  exercise("one circle", samples.circles(1, many), rotations: 1)
  exercise("full random lists", samples.shuffled(edit rng, few, few))
  exercise("full opposed lists", samples.opposed(edit rng, few, few))
  exercise("most rotations", samples.tangled(few), rotations: few * (few - 1) / 2)
}

fn exercise(name: Str, rankings: Rankings, rotations: Int? = none) {
  Console.print("{name}, {rankings.applicants.size.with_commas()} on each side")
  var start = Clock.monotonic()
  plans = StablePlans.new(rankings.applicants, rankings.managers)
  Console.print(
    "  new: {Clock.monotonic() - start}, {plans.rotation_count().with_commas()} rotations"
  )
  if rotations is some(count) and plans.rotation_count() != count { panic("wrong rotation count") }

  halfway = halfway_placements(plans)
  start = Clock.monotonic()
  if not halfway.all(held => plans.could_fill(held.applicant, held.opening)) {
    panic("a stable placement was said to be impossible")
  }

  Console.print("  could_fill: {(Clock.monotonic() - start).micros() * 1000 / halfway.size}ns")
  for request in [halfway[..0], halfway[..3], halfway[..]] {
    exercise_request(rankings, plans, request)
  }

  exercise_favoring(rankings, plans, halfway[..3])
  exercise_refusals(rankings, plans, halfway)
}

fn exercise_request(rankings: Rankings, plans: StablePlans, request: [Placement]) {
  var line = "  with {request.size.with_commas()} placements:"
  last = Opening(plans.opening_count - 1)
  var start = Clock.monotonic()
  left = plans.candidates_with(last, request)
  line.add(" candidates {Clock.monotonic() - start}")

  for favor in hiring.Side.all {
    start = Clock.monotonic()
    plan = plans.plan_with(request, favor)
    line.add(", plan for {favor.name} {Clock.monotonic() - start}")

    hired = plan.placements()
    if not direct.is_stable(rankings, hired) { panic("a plan isn't stable") }
    holders = Map.of(hired, held => (Int(held.opening), held.applicant))
    for index in 0..plans.opening_count {
      if plan.applicant_in(Opening(index)) != holders.get(index) { panic("a plan's sides differ") }
    }

    if request.any(asked => plan.opening_of(asked.applicant) != asked.opening) {
      panic("a placement wasn't honored")
    }

    expected = if favor == :managers { left.first() } else { left.last() }
    if plan.applicant_in(last) != expected { panic("the candidates don't agree with the plan") }
  }

  Console.print(line)
}

fn exercise_favoring(rankings: Rankings, plans: StablePlans, request: [Placement]) {
  for_managers = plans.plan_with(request, favor: :managers)
  all = List.filled_by(plans.opening_count, index => Opening(index))
  for named in [all.last_items(1), all[..]] {
    start = Clock.monotonic()
    plan = plans.plan_favoring(named, request)
    Console.print("  favoring {named.size.with_commas()}: {Clock.monotonic() - start}")

    hires = named.filter_map(opening => Placement {
      applicant: try for_managers.applicant_in(opening),
      opening,
    })

    if direct.plan_with(rankings, request + hires) != plan.placements() {
      panic("a direct search favors them differently")
    }
  }
}

// Returns the placements of the plan that the first half of the rotations lead to.
fn halfway_placements(plans: StablePlans) -> List<Placement> {
  var by_opening = Map.of(plans.starting_plan.placements(), held => (held.opening, held))
  for rotation in 0..plans.rotation_count().ceil_div(2) {
    for move in plans.moves(Rotation(rotation)) { by_opening[move.opening] = move }
  }

  by_opening.values()
}

// Asks for two placements that one rotation begins and ends, and for one that's out of reach.
fn exercise_refusals(rankings: Rankings, plans: StablePlans, halfway: [Placement]) {
  if plans.rotation_count() > 0 {
    [made, next, ..] = plans.moves(0) else panic("a rotation moves at least two")
    left = Placement { applicant: next.applicant, opening: made.opening }
    for request in [[made, left][..], halfway + [left]] {
      if direct.check_request(rankings, plans, request) != :conflict { panic("a missed conflict") }
    }
  }

  // Nobody does better than in the starting plan.
  for held in plans.starting_plan.placements() {
    favorite = Placement { ..held, opening: rankings.applicants[Int(held.applicant)][0] }
    if favorite == held { continue }
    if direct.check_request(rankings, plans, halfway + [favorite]) == :never_stable { break }
    panic("a placement that's never stable wasn't named")
  }
}
