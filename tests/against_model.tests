// Compares the package's answers with a list of all the stable plans.
import hiring { Applicant, Opening, Placement, StablePlans }
import ./model
import ./samples { Rankings }

fn no_applicant_prefers(rankings: Rankings, other: [Placement], chosen: [Placement]) -> Bool {
  not other.any(
    offer => model.prefers(
      rankings.applicants[Int(offer.applicant)],
      offer.opening,
      model.opening_of(chosen, offer.applicant),
    )
  )
}

test "the starting plan is stable, and the best for every applicant" (seed: Int) {
  rankings = samples.small(seed)
  start = StablePlans.new(rankings.applicants, rankings.managers).starting_plan.placements()
  expect model.is_stable(rankings, start)
  expect model.stable_plans(rankings).all(other => no_applicant_prefers(rankings, other, start))
}
