// Asks the package and its plain version the same questions, and panics if an answer differs.
// The plain version has no seats, sure hires, favoring of named openings or early offers.
import hiring { Applicant, Opening, Placement, Rotation, StablePlans }
import random
import ./plain/plain
import ./samples { Rankings }
import ./scripts { check }

pub fn compare_with_plain(edit rng: random.Rng, rankings: Rankings) {
  expected = plain.StablePlans.new(rankings.applicants, rankings.managers) catch expected_error {
    _ = StablePlans.new(rankings.applicants, rankings.managers) catch error {
      check("{error}" == "{expected_error}", "the errors differ")
      return
    }

    panic("bad rankings were accepted")
  }

  plans = StablePlans.new(rankings.applicants, rankings.managers)
  compare_graphs(plans, expected)
  compare_candidates(edit rng, rankings, plans, expected)
  for _ in 0..12 {
    compare_answers(edit rng, plans, expected, draw_request(edit rng, expected))
  }
}

fn compare_graphs(plans: StablePlans, expected: plain.StablePlans) {
  check(
    plans.starting_plan.placements() == expected.starting_plan.placements(),
    "the starts differ",
  )
  check(plans.rotation_count() == expected.rotation_count(), "the rotation counts differ")
  for index in 0..plans.rotation_count() {
    rotation = Rotation(index)
    check(plans.moves(rotation) == expected.moves(rotation), "the moves differ")
    check(
      plans.prerequisites(rotation) == expected.prerequisites(rotation),
      "the prerequisites differ",
    )
  }
}

fn compare_candidates(
  edit rng: random.Rng,
  rankings: Rankings,
  plans: StablePlans,
  expected: plain.StablePlans,
) {
  for index, ranking in rankings.managers {
    opening = Opening(index)
    check(plans.candidates(opening) == expected.candidates(opening), "the candidates differ")
    others: List<Applicant> = [Applicant(rng.below(plans.applicant_count + 2)), 0xffff_ffff]
    for applicant in ranking + others {
      check(
        plans.could_fill(applicant, opening) == expected.could_fill(applicant, opening),
        "could_fill differs",
      )
    }
  }
}

// Most placements are made by rotations that are close together, so they may or may not conflict.
fn draw_request(edit rng: random.Rng, plans: plain.StablePlans) -> List<Placement> {
  var request = List<Placement>()
  near = rng.below(plans.rotation_count() + 1)
  spread = if rng.chance(0.7) { 4 } else { plans.rotation_count() }
  for _ in 0..rng.below(8) {
    rotation = near + rng.between(-spread, spread)
    opening = Opening(rng.below(plans.opening_count + 1))
    if rng.chance(0.02) or Int(opening) == plans.opening_count {
      request.push(Placement {
        applicant: Applicant(rng.below(plans.applicant_count + 1)),
        opening,
      })
    } else if 0 <= rotation < plans.rotation_count() and rng.chance(0.9) {
      request.extend(rng.sample(plans.moves(Rotation(rotation)), 1))
    } else if plans.starting_plan.applicant_in(opening) is some(applicant) {
      request.push(Placement { applicant, opening })
    }
  }

  request
}

fn compare_answers(
  edit rng: random.Rng,
  plans: StablePlans,
  expected: plain.StablePlans,
  request: [Placement],
) {
  for_applicants = expected.plan_with(request) catch expected_refusal {
    _ = plans.plan_with(request) catch refusal {
      check("{refusal}" == "{expected_refusal}", "the refusals differ")
      return
    }

    panic("an impossible request was accepted")
  }

  for_managers = expected.plan_with(request, favor: :managers)
  for (favor, wanted) in [
    (hiring.Side.applicants, for_applicants),
    (hiring.Side.managers, for_managers),
  ] {
    plan = plans.plan_with(request, favor)
    check(plan.placements() == wanted.placements(), "the plans differ")
    for index in 0..plans.opening_count {
      opening = Opening(index)
      check(plan.applicant_in(opening) == wanted.applicant_in(opening), "the holders differ")
    }
  }

  for _ in 0..min(plans.opening_count, 8) {
    opening = Opening(rng.below(plans.opening_count))
    left = plans.candidates_with(opening, request)
    check(left == expected.candidates_with(opening, request), "the candidates left differ")
  }
}
