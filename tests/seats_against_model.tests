// Compares the answers for openings with seats to a list of all the stable plans.
import hiring { Opening, Placement, Rotation, SeatedPlan, SeatedPlans }
import ./model
import ./samples { Rankings }

fn plans_for(rankings: Rankings) -> SeatedPlans {
  SeatedPlans.new(rankings.applicants, rankings.managers, rankings.seats())
}

fn all_openings(rankings: Rankings) -> List<Opening> {
  List.filled_by(rankings.managers.size, index => Opening(index))
}

// Returns a plan's placements, once it's clear that each way to read it agrees with them.
fn read_plan(rankings: Rankings, plan: SeatedPlan) -> List<Placement> {
  hired = plan.placements()
  for Placement { applicant, opening } in model.all_placements(rankings) {
    expect plan.opening_of(applicant) == model.opening_of(hired, applicant)
    expect plan.hires(opening) == model.hires(rankings, hired, opening)
    expect plan.applicant_in(opening) == plan.hires(opening).first()
  }

  hired
}

test "the starting plan is stable, and the best for every applicant" (seed: Int) {
  rankings = samples.small_with_seats(seed)
  start = read_plan(rankings, plans_for(rankings).starting_plan)
  expect model.is_stable(rankings, start)
  for other in model.stable_plans(rankings) {
    expect model.no_applicant_prefers(rankings, other, start)
  }
}

fn rotated(plan: [Placement], moves: [Placement]) -> List<Placement> {
  expect moves.size >= 2
  for at, move in moves {
    expect model.opening_of(plan, move.applicant) != move.opening
    expect model.opening_of(plan, moves[(at + 1) % moves.size].applicant) == move.opening
  }

  plan.map(held => moves.first_where(move => move.applicant == held.applicant) else held)
}

data Reached { made: List<Rotation>, plan: List<Placement> }

test "the graph holds every stable plan once, and no other plan" (seed: Int) {
  rankings = samples.small_with_seats(seed)
  plans = plans_for(rankings)
  var reached: List<Reached> = [Reached { made: [], plan: plans.starting_plan.placements() }]
  for index in 0..plans.rotation_count() {
    rotation = Rotation(index)
    needed = plans.prerequisites(rotation)
    expect Set.of(needed).size == needed.size
    for ready in reached.filter(each => needed.all(other => each.made.has(other))) {
      plan = rotated(ready.plan, plans.moves(rotation))
      reached.push(Reached { made: ready.made + [rotation], plan })
    }
  }

  listed = model.stable_plans(rankings)
  expect reached.size == listed.size
  expect Set.of(reached.map(each => each.plan)) == Set.of(listed)
}

test "an opening's candidates are those who have a seat there in some stable plan" (seed: Int) {
  rankings = samples.small_with_seats(seed)
  plans = plans_for(rankings)
  listed = model.stable_plans(rankings)
  for opening in all_openings(rankings) {
    expect plans.candidates(opening) == model.candidates(rankings, listed, opening)
  }

  for placement in model.all_placements(rankings) {
    is_possible = listed.any(plan => plan.has(placement))
    expect plans.could_fill(placement.applicant, placement.opening) == is_possible
  }
}
