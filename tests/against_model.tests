// Compares the package's answers with a list of all the stable plans.
import hiring { Applicant, Opening, Placement, Rotation, StablePlans }
import random
import ./model
import ./samples { Rankings }

fn no_manager_prefers(rankings: Rankings, other: [Placement], chosen: [Placement]) -> Bool {
  not other.any(
    offer => model.prefers(
      rankings.managers[Int(offer.opening)],
      offer.applicant,
      model.applicant_in(chosen, offer.opening),
    )
  )
}

test "the starting plan is stable, and the best for every applicant" (seed: Int) {
  rankings = samples.small(seed)
  start = StablePlans.new(rankings.applicants, rankings.managers).starting_plan.placements()
  expect model.is_stable(rankings, start)
  expect model.stable_plans(rankings)
    .all(other => model.no_applicant_prefers(rankings, other, start))
}

fn rotated(plan: [Placement], moves: [Placement]) -> List<Placement> {
  expect moves.size >= 2
  for at, move in moves {
    expect model.applicant_in(plan, move.opening) == moves[(at + 1) % moves.size].applicant
  }

  plan.map(held => moves.first_where(move => move.applicant == held.applicant) else held)
}

test "the rotations lead through stable plans, and meet every stable placement" (seed: Int) {
  rankings = samples.small(seed)
  plans = StablePlans.new(rankings.applicants, rankings.managers)
  var plan = plans.starting_plan.placements()
  var met = Set.of(plan)
  for rotation in 0..plans.rotation_count() {
    plan = rotated(plan, plans.moves(Rotation(rotation)))
    expect model.is_stable(rankings, plan)
    met.extend(plan)
  }

  expect model.stable_plans(rankings).all(other => met.has_all(Set.of(other)))
}

test "an opening's candidates are those who fill it in some stable plan" (seed: Int) {
  rankings = samples.small(seed)
  plans = StablePlans.new(rankings.applicants, rankings.managers)
  listed = model.stable_plans(rankings)
  for opening in 0..rankings.managers.size {
    expect plans.candidates(Opening(opening))
      == model.candidates(rankings, listed, Opening(opening))
  }

  for placement in model.all_placements(rankings) {
    is_possible = listed.any(plan => plan.has(placement))
    expect plans.could_fill(placement.applicant, placement.opening) == is_possible
  }
}

data Reached { made: List<Rotation>, plan: List<Placement> }

test "the graph holds every stable plan once, and no other plan" (seed: Int) {
  rankings = samples.small(seed)
  plans = StablePlans.new(rankings.applicants, rankings.managers)
  var reached: List<Reached> = [Reached { made: [], plan: plans.starting_plan.placements() }]
  for index in 0..plans.rotation_count() {
    rotation = Rotation(index)
    needed = plans.prerequisites(rotation)
    expect Set.of(needed).size == needed.size
    for ready in reached.filter(each => needed.all(other => each.made.has(other))) {
      plan = rotated(ready.plan, plans.moves(rotation))
      reached.push(Reached { made: ready.made + [rotation], plan })
    }
  }

  listed = model.stable_plans(rankings)
  expect reached.size == listed.size
  expect Set.of(reached.map(each => each.plan)) == Set.of(listed)
}

test "placements are honored if any stable plan has them, or refused for a true reason" (
  seed: Int,
) {
  rankings = samples.small(seed)
  plans = StablePlans.new(rankings.applicants, rankings.managers)
  listed = model.stable_plans(rankings)
  var rng = random.stream(seed, 1)
  for _ in 0..30 {
    request = model.draw_request(edit rng, rankings, listed)
    fitting = model.plans_with(listed, request)
    chosen = plans.plan_with(request).placements() catch refusal {
      expect fitting.is_empty()
      expect plans.early_offers(request) fails refusal
      match refusal {
        :never_stable(one) => expect request.has(one) and model.plans_with(listed, [one]).is_empty()
        :conflict(one, other) => {
          expect model.plans_with(listed, [one, other]).is_empty()
          for blamed in [one, other] {
            expect request.has(blamed) and not model.plans_with(listed, [blamed]).is_empty()
          }
        }
      }

      continue
    }

    expect fitting.has(chosen)
    expect fitting.all(other => model.no_applicant_prefers(rankings, other, chosen))

    for_managers = plans.plan_with(request, favor: :managers).placements()
    expect fitting.has(for_managers)
    expect fitting.all(other => no_manager_prefers(rankings, other, for_managers))
    expect plans.early_offers(request) == model.early_offers(rankings, fitting)
  }
}

test "the candidates and sure hires that placements leave are those of their plans" (seed: Int) {
  rankings = samples.small(seed)
  plans = StablePlans.new(rankings.applicants, rankings.managers)
  listed = model.stable_plans(rankings)
  var rng = random.stream(seed, 1)
  for _ in 0..10 {
    request = model.draw_request(edit rng, rankings, listed)
    fitting = model.plans_with(listed, request)
    for index in 0..rankings.managers.size {
      opening = Opening(index)
      if fitting.is_empty() {
        expect plans.candidates_with(opening, request) fails _
        expect plans.sure_hires(opening, request) fails _
      } else {
        expect plans.candidates_with(opening, request)
          == model.candidates(rankings, fitting, opening)
        expect plans.sure_hires(opening, request) == model.sure_hires(rankings, fitting, opening)
      }
    }
  }
}

test "named openings get their managers' favorites, and others change only if they must" (
  seed: Int,
) {
  rankings = samples.small(seed)
  plans = StablePlans.new(rankings.applicants, rankings.managers)
  listed = model.stable_plans(rankings)
  var rng = random.stream(seed, 1)
  for _ in 0..10 {
    request = model.draw_request(edit rng, rankings, listed)
    named = model.draw_openings(edit rng, rankings)
    for_applicants = plans.plan_with(request).placements() catch refusal {
      expect plans.plan_favoring(named, request) fails refusal
      continue
    }

    model.expect_favors(
      rankings,
      named,
      chosen: plans.plan_favoring(named, request).placements(),
      fitting: model.plans_with(listed, request),
      for_applicants: for_applicants,
      for_managers: plans.plan_with(request, favor: :managers).placements(),
    )
  }
}

test "a plan's two sides agree, so nobody is hired twice and no opening is shared" (seed: Int) {
  rankings = samples.medium(seed)
  plans = StablePlans.new(rankings.applicants, rankings.managers)
  var rng = random.stream(seed, 1)
  rotation = rng.below(plans.rotation_count() + 1)
  var request = List<Placement>()
  if rotation < plans.rotation_count() { request.extend(plans.moves(Rotation(rotation))) }
  for favor in hiring.Side.all {
    plan = plans.plan_with(request, favor)
    hired = plan.placements()
    expect hired.all(held => plan.opening_of(held.applicant) == held.opening)
    expect hired.all(held => plan.applicant_in(held.opening) == held.applicant)
    holders = List.filled_by(plans.opening_count, index => plan.applicant_in(Opening(index)))
    openings = List.filled_by(plans.applicant_count, index => plan.opening_of(Applicant(index)))
    expect holders.count(holder => holder is not none) == hired.size
    expect openings.count(opening => opening is not none) == hired.size
  }
}
