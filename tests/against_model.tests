// Compares the answers for openings without seats to a list of all the stable plans.
import hiring { Applicant, Opening, Placement, Rotation, StablePlans }
import random
import ./either_kind { Plans }
import ./model_checks
import ./samples

fn sample(seed: Int) -> Plans { Plans.single(samples.small(seed)) }

test "the starting plan is stable, and the best for every applicant" (seed: Int) {
  model_checks.expect_best_start(sample(seed))
}

test "the rotations lead through stable plans, and meet every stable placement" (seed: Int) {
  model_checks.expect_rotations_meet_all(sample(seed))
}

test "the graph holds every stable plan once, and no other plan" (seed: Int) {
  model_checks.expect_exact_graph(sample(seed))
}

test "an opening's candidates are those who fill it in some stable plan" (seed: Int) {
  model_checks.expect_exact_candidates(sample(seed))
}

test "a request gets the answers of the plans that have it, or a true refusal" (seed: Int) {
  model_checks.expect_right_answers(sample(seed), seed)
}

test "named openings get their managers' favorites, and others change only if they must" (
  seed: Int,
) {
  model_checks.expect_right_favoring(sample(seed), seed)
}

test "a plan's two sides agree, so nobody is hired twice and no opening is shared" (seed: Int) {
  rankings = samples.medium(seed)
  plans = StablePlans.new(rankings.applicants, rankings.managers)
  var rng = random.stream(seed, 1)
  rotation = rng.below(plans.rotation_count() + 1)
  var request = List<Placement>()
  if rotation < plans.rotation_count() { request.extend(plans.moves(Rotation(rotation))) }
  for favor in hiring.Side.all {
    plan = plans.plan_with(request, favor)
    hired = plan.placements()
    expect hired.all(held => plan.opening_of(held.applicant) == held.opening)
    expect hired.all(held => plan.applicant_in(held.opening) == held.applicant)
    holders = List.filled_by(plans.opening_count, index => plan.applicant_in(Opening(index)))
    openings = List.filled_by(plans.applicant_count, index => plan.opening_of(Applicant(index)))
    expect holders.count(holder => holder is not none) == hired.size
    expect openings.count(opening => opening is not none) == hired.size
  }
}
