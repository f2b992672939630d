// Compares the answers for openings with seats to a list of all the stable plans.
import hiring { Opening, Placement, Refusal, Rotation, SeatedPlan, SeatedPlans }
import random
import ./model
import ./samples { Rankings }

fn plans_for(rankings: Rankings) -> SeatedPlans {
  SeatedPlans.new(rankings.applicants, rankings.managers, rankings.seats())
}

fn all_openings(rankings: Rankings) -> List<Opening> {
  List.filled_by(rankings.managers.size, index => Opening(index))
}

// Returns a plan's placements, once it's clear that each way to read it agrees with them.
fn read_plan(rankings: Rankings, plan: SeatedPlan) -> List<Placement> {
  hired = plan.placements()
  for Placement { applicant, opening } in model.all_placements(rankings) {
    expect plan.opening_of(applicant) == model.opening_of(hired, applicant)
    expect plan.hires(opening) == model.hires(rankings, hired, opening)
    expect plan.applicant_in(opening) == plan.hires(opening).first()
  }

  hired
}

test "the starting plan is stable, and the best for every applicant" (seed: Int) {
  rankings = samples.small_with_seats(seed)
  start = read_plan(rankings, plans_for(rankings).starting_plan)
  expect model.is_stable(rankings, start)
  for other in model.stable_plans(rankings) {
    expect model.no_applicant_prefers(rankings, other, start)
  }
}

fn rotated(plan: [Placement], moves: [Placement]) -> List<Placement> {
  expect moves.size >= 2
  for at, move in moves {
    expect model.opening_of(plan, move.applicant) != move.opening
    expect model.opening_of(plan, moves[(at + 1) % moves.size].applicant) == move.opening
  }

  plan.map(held => moves.first_where(move => move.applicant == held.applicant) else held)
}

data Reached { made: List<Rotation>, plan: List<Placement> }

test "the graph holds every stable plan once, and no other plan" (seed: Int) {
  rankings = samples.small_with_seats(seed)
  plans = plans_for(rankings)
  var reached: List<Reached> = [Reached { made: [], plan: plans.starting_plan.placements() }]
  for index in 0..plans.rotation_count() {
    rotation = Rotation(index)
    needed = plans.prerequisites(rotation)
    expect Set.of(needed).size == needed.size
    for ready in reached.filter(each => needed.all(other => each.made.has(other))) {
      plan = rotated(ready.plan, plans.moves(rotation))
      reached.push(Reached { made: ready.made + [rotation], plan })
    }
  }

  listed = model.stable_plans(rankings)
  expect reached.size == listed.size
  expect Set.of(reached.map(each => each.plan)) == Set.of(listed)
}

test "an opening's candidates are those who have a seat there in some stable plan" (seed: Int) {
  rankings = samples.small_with_seats(seed)
  plans = plans_for(rankings)
  listed = model.stable_plans(rankings)
  for opening in all_openings(rankings) {
    expect plans.candidates(opening) == model.candidates(rankings, listed, opening)
  }

  for placement in model.all_placements(rankings) {
    is_possible = listed.any(plan => plan.has(placement))
    expect plans.could_fill(placement.applicant, placement.opening) == is_possible
  }
}

// Whether each opening's first hire, its second, and so on, rank at least as high as in `other`.
fn suits_managers(rankings: Rankings, chosen: [Placement], other: [Placement]) -> Bool {
  for opening in all_openings(rankings) {
    hires = model.hires(rankings, chosen, opening)
    for at, rival in model.hires(rankings, other, opening) {
      if model.prefers(rankings.managers[Int(opening)], rival, hires.get(at)) { return false }
    }
  }

  true
}

fn is_true(refusal: Refusal, listed: [List<Placement>], request: [Placement]) -> Bool {
  first_impossible = request.first_where(one => model.plans_with(listed, [one]).is_empty())
  match refusal {
    :never_stable(one) => first_impossible == one
    :conflict(one, other) => first_impossible is none
      and model.plans_with(listed, [one, other]).is_empty()
      and request.find(one) is some(at)
      and request[at + 1..].has(other)
  }
}

test "a request gets the answers of the plans that have it, or a true refusal" (seed: Int) {
  rankings = samples.small_with_seats(seed)
  plans = plans_for(rankings)
  listed = model.stable_plans(rankings)
  var rng = random.stream(seed, 1)
  for _ in 0..20 {
    request = model.draw_request(edit rng, rankings, listed)
    fitting = model.plans_with(listed, request)
    plan = plans.plan_with(request) catch refusal {
      expect is_true(refusal, listed, request)
      expect plans.candidates_with(0, request) fails refusal
      expect plans.sure_hires(0, request) fails refusal
      expect plans.early_offers(request) fails refusal
      continue
    }

    for_applicants = read_plan(rankings, plan)
    for_managers = read_plan(rankings, plans.plan_with(request, favor: :managers))
    expect fitting.has(for_applicants) and fitting.has(for_managers)
    expect fitting.all(other => model.no_applicant_prefers(rankings, other, for_applicants))
    expect fitting.all(other => suits_managers(rankings, for_managers, other))
    expect plans.early_offers(request) == model.early_offers(rankings, fitting)
    for opening in all_openings(rankings) {
      expect plans.candidates_with(opening, request) == model.candidates(rankings, fitting, opening)
      expect plans.sure_hires(opening, request) == model.sure_hires(rankings, fitting, opening)
    }
  }
}

test "named openings get their managers' favorites, and others change only if they must" (
  seed: Int,
) {
  rankings = samples.small_with_seats(seed)
  plans = plans_for(rankings)
  listed = model.stable_plans(rankings)
  var rng = random.stream(seed, 1)
  for _ in 0..10 {
    request = model.draw_request(edit rng, rankings, listed)
    named = model.draw_openings(edit rng, rankings)
    for_applicants = plans.plan_with(request).placements() catch refusal {
      expect plans.plan_favoring(named, request) fails refusal
      continue
    }

    model.expect_favors(
      rankings,
      named,
      chosen: read_plan(rankings, plans.plan_favoring(named, request)),
      fitting: model.plans_with(listed, request),
      for_applicants: for_applicants,
      for_managers: plans.plan_with(request, favor: :managers).placements(),
    )
  }
}

fn error_of<T: Owned, E: Shown>(build: fn() -> T fails E) -> Text? {
  _ = build() catch error { return "{error}" }
  none
}

test "a fault in a list gets the same error as it does without seats" (seed: Int) {
  var rankings = samples.small_with_seats(seed), rng = random.stream(seed, 1)
  for _ in 0..rng.between(1, 3) { rankings.spoil(edit rng) }
  expected = error_of(() => hiring.StablePlans.new(rankings.applicants, rankings.managers))
  expect error_of(() => plans_for(rankings)) == expected
}
