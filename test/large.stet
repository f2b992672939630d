// Checks and times each call on rankings whose plans are far too many, or too large, to list.
// An argument multiplies the number of people, and has to be a power of two.
import hiring { Applicant, Opening, Placement, Plan, Rotation, StablePlans }
import random
import ../tests/samples { Rankings }

fn main() {
  scale = match Env.args() {
    [arg] => arg.to_int() else panic("the scale has to be a number")
    else => 1
  }

  var rng = random.new(1)
  (few, many) = (512 * scale, 125_000 * scale)
  exercise("lists of 10", samples.short_lists(edit rng, many, 10))
  exercise("separate swaps", samples.circles(many / 2, 2), rotations: many / 2)
  exercise("one circle", samples.circles(1, many), rotations: 1)
  exercise("full random lists", samples.shuffled(edit rng, few, few))
  exercise("full opposed lists", samples.opposed(edit rng, few, few))
  exercise("most rotations", samples.tangled(few), rotations: few * (few - 1) / 2)
}

fn exercise(name: Str, rankings: Rankings, rotations: Int? = none) {
  Console.print("{name}, {rankings.applicants.size.with_commas()} on each side")
  var start = Clock.monotonic()
  plans = StablePlans.new(rankings.applicants, rankings.managers)
  Console.print(
    "  new: {Clock.monotonic() - start}, {plans.rotation_count().with_commas()} rotations"
  )
  if rotations is some(count) and plans.rotation_count() != count { panic("wrong rotation count") }

  halfway = halfway_placements(plans)
  start = Clock.monotonic()
  if not halfway.all(held => plans.could_fill(held.applicant, held.opening)) {
    panic("a stable placement was said to be impossible")
  }

  Console.print("  could_fill: {(Clock.monotonic() - start).micros() * 1000 / halfway.size}ns")
  for request in [halfway[..0], halfway[..3], halfway[..]] {
    exercise_request(rankings, plans, request)
  }
}

fn exercise_request(rankings: Rankings, plans: StablePlans, request: [Placement]) {
  var line = "  with {request.size.with_commas()} placements:"
  last = Opening(plans.opening_count - 1)
  var start = Clock.monotonic()
  left = plans.candidates_with(last, request)
  line.add(" candidates {Clock.monotonic() - start}")

  for favor in hiring.Side.all {
    start = Clock.monotonic()
    plan = plans.plan_with(request, favor)
    line.add(", plan for {favor.name} {Clock.monotonic() - start}")

    check_stable(rankings, plan)
    if request.any(asked => plan.opening_of(asked.applicant) != asked.opening) {
      panic("a placement wasn't honored")
    }

    expected = if favor == :managers { left.first() } else { left.last() }
    if plan.applicant_in(last) != expected { panic("the candidates don't agree with the plan") }
  }

  Console.print(line)
}

// Returns the placements of the plan that the first half of the rotations lead to.
fn halfway_placements(plans: StablePlans) -> List<Placement> {
  var by_opening = Map.of(plans.starting_plan.placements(), held => (held.opening, held))
  for rotation in 0..plans.rotation_count().ceil_div(2) {
    for move in plans.moves(Rotation(rotation)) { by_opening[move.opening] = move }
  }

  by_opening.values()
}

// This takes linear time, where the model's check would take hours.
fn check_stable(rankings: Rankings, plan: Plan) {
  var admirers = List.filled(rankings.managers.size, List<Applicant>())
  for index, ranking in rankings.applicants {
    applicant = Applicant(index)
    held = plan.opening_of(applicant)
    if held is some(opening) and plan.applicant_in(opening) != applicant {
      panic("a shared opening")
    }

    for opening in better_than(ranking, held) { admirers[Int(opening)].push(applicant) }
  }

  for index, ranking in rankings.managers {
    opening = Opening(index)
    holder = plan.applicant_in(opening)
    if holder is some(applicant) and plan.opening_of(applicant) != opening { panic("hired twice") }
    willing = Set.of(admirers[index])
    if better_than(ranking, holder).any(applicant => willing.has(applicant)) {
      panic("an applicant and a manager would both rather have each other")
    }
  }
}

fn better_than<T: Plain + Equal>(ranking: [T], current: T?) -> [T] {
  held = current else return ranking
  ranking[..ranking.find(held) else panic("paired with a choice that they left off")]
}
