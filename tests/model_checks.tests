// Compares the answers of either kind of plans with the model's list of all the stable plans.
import hiring { Opening, Placement, Refusal, Rotation }
import random
import ./either_kind { Plans }
import ./model

pub fn expect_best_start(plans: Plans) {
  start = plans.starting_plan()
  expect model.is_stable(plans.rankings, start)
  for other in model.stable_plans(plans.rankings) {
    expect model.no_applicant_prefers(plans.rankings, other, start)
  }
}

// Each mover has to change opening, and take the one that the next mover leaves.
fn rotated(plan: [Placement], moves: [Placement]) -> List<Placement> {
  expect moves.size >= 2
  for at, move in moves {
    expect model.opening_of(plan, move.applicant) != move.opening
    expect model.opening_of(plan, moves[(at + 1) % moves.size].applicant) == move.opening
  }

  plan.map(held => moves.first_where(move => move.applicant == held.applicant) else held)
}

pub fn expect_rotations_meet_all(plans: Plans) {
  var plan = plans.starting_plan()
  var met = Set.of(plan)
  for rotation in 0..plans.rotation_count() {
    plan = rotated(plan, plans.moves(Rotation(rotation)))
    expect model.is_stable(plans.rankings, plan)
    met.extend(plan)
  }

  expect model.stable_plans(plans.rankings).all(other => met.has_all(Set.of(other)))
}

data Reached { made: List<Rotation>, plan: List<Placement> }

pub fn expect_exact_graph(plans: Plans) {
  var reached: List<Reached> = [Reached { made: [], plan: plans.starting_plan() }]
  for index in 0..plans.rotation_count() {
    rotation = Rotation(index)
    needed = plans.prerequisites(rotation)
    expect Set.of(needed).size == needed.size
    for ready in reached.filter(each => needed.all(other => each.made.has(other))) {
      plan = rotated(ready.plan, plans.moves(rotation))
      reached.push(Reached { made: ready.made + [rotation], plan })
    }
  }

  listed = model.stable_plans(plans.rankings)
  expect reached.size == listed.size
  expect Set.of(reached.map(each => each.plan)) == Set.of(listed)
}

pub fn expect_exact_candidates(plans: Plans) {
  listed = model.stable_plans(plans.rankings)
  for opening in model.all_openings(plans.rankings) {
    expect plans.candidates(opening) == model.candidates(plans.rankings, listed, opening)
  }

  for placement in model.all_placements(plans.rankings) {
    is_possible = listed.any(plan => plan.has(placement))
    expect plans.could_fill(placement.applicant, placement.opening) == is_possible
  }
}

// Whether it names the first placement that no listed plan has, or if there's none, two that no
// listed plan has together, in the order that they were asked for.
fn is_true(refusal: Refusal, listed: [List<Placement>], request: [Placement]) -> Bool {
  first_impossible = request.first_where(one => model.plans_with(listed, [one]).is_empty())
  match refusal {
    :never_stable(one) => first_impossible == one
    :conflict(one, other) => first_impossible is none
      and model.plans_with(listed, [one, other]).is_empty()
      and request.find(one) is some(at)
      and request[at + 1..].has(other)
  }
}

pub fn expect_right_answers(plans: Plans, seed: Int) {
  rankings = plans.rankings
  listed = model.stable_plans(rankings)
  var rng = random.stream(seed, 1)
  for _ in 0..30 {
    request = model.draw_request(edit rng, rankings, listed)
    fitting = model.plans_with(listed, request)
    for_applicants = plans.plan_with(request) catch refusal {
      expect fitting.is_empty() and is_true(refusal, listed, request)
      expect plans.early_offers(request) fails refusal
      for opening in model.all_openings(rankings) {
        expect plans.candidates_with(opening, request) fails refusal
        expect plans.sure_hires(opening, request) fails refusal
      }

      continue
    }

    for_managers = plans.plan_with(request, favor: :managers)
    expect fitting.has(for_applicants) and fitting.has(for_managers)
    expect fitting.all(other => model.no_applicant_prefers(rankings, other, for_applicants))
    expect fitting.all(other => model.no_manager_prefers(rankings, other, for_managers))
    expect plans.early_offers(request) == model.early_offers(rankings, fitting)
    for opening in model.all_openings(rankings) {
      expect plans.candidates_with(opening, request) == model.candidates(rankings, fitting, opening)
      expect plans.sure_hires(opening, request) == model.sure_hires(rankings, fitting, opening)
    }
  }
}

pub fn expect_right_favoring(plans: Plans, seed: Int) {
  rankings = plans.rankings
  listed = model.stable_plans(rankings)
  var rng = random.stream(seed, 1)
  for _ in 0..10 {
    request = model.draw_request(edit rng, rankings, listed)
    named = model.draw_openings(edit rng, rankings)
    for_applicants = plans.plan_with(request) catch refusal {
      expect plans.plan_favoring(named, request) fails refusal
      continue
    }

    model.expect_favors(
      rankings,
      named,
      chosen: plans.plan_favoring(named, request),
      fitting: model.plans_with(listed, request),
      for_applicants: for_applicants,
      for_managers: plans.plan_with(request, favor: :managers),
    )
  }
}
