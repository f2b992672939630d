import random
import ./model

test "the direct search finds a plan just if the model lists one" (seed: Int) {
  rankings = samples.small(seed)
  listed = model.stable_plans(rankings)
  doubtful = doubtful_placements(rankings)
  for held in listed.flatten() {
    expect doubtful.has(held) or listed.all(plan => plan.has(held))
  }

  var rng = random.stream(seed, 1)
  for pool in [doubtful, model.all_placements(rankings)] {
    for _ in 0..15 {
      request = rng.sample(pool, min(rng.below(4), pool.size))
      fitting = model.plans_with(listed, request)
      match plan_with(rankings, request) {
        some(plan) => expect fitting.has(plan)
        none => expect fitting.is_empty()
      }
    }
  }
}

test "the quick check of stability is the model's, on plans that have been damaged" (seed: Int) {
  rankings = samples.small(seed)
  var rng = random.stream(seed, 1), plan = plan_with(rankings, []) else panic("some plan is stable")
  for _ in 0..4 {
    expect is_stable(rankings, plan) == model.is_stable(rankings, plan)
    if not plan.is_empty() and rng.chance(0.7) { _ = plan.remove(rng.below(plan.size)) }
    if rng.chance(0.7) {
      plan.push(rng.choice(model.all_placements(rankings)) else continue)
    }
  }
}

test "requests on medium rankings get the direct search's answers" (seed: Int) {
  rankings = samples.medium(seed)
  plans = StablePlans.new(rankings.applicants, rankings.managers)
  doubtful = doubtful_placements(rankings)
  var rng = random.stream(seed, 1)
  for _ in 0..6 {
    _ = check_request(rankings, plans, rng.sample(doubtful, min(rng.between(1, 3), doubtful.size)))
  }
}
