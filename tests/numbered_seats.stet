// Checks the answers for seats against `StablePlans`, by making each seat an opening of its own.
// Applicants rank an opening's seats in order, so the manager's favorite hire has its first.
import hiring { Applicant, Opening, Placement, Rotation, SeatedPlans, Side, StablePlans }
import random
import ./samples { Rankings }
import ./scripts { check }

type Numbered { plans: StablePlans, seats_of: List<List<Opening>> }

fn Numbered.new(rankings: Rankings) -> Numbered {
  var managers = List<List<Applicant>>(), seats_of = List<List<Opening>>()
  for index, ranking in rankings.managers {
    // Any more seats would be sure to stay empty.
    count = min(rankings.seats_in(Opening(index)), ranking.size)
    seats_of.push(List.filled_by(count, seat => Opening(managers.size + seat)))
    managers.grow_by(count, ranking)
  }

  applicants = rankings.applicants.map(ranking => ranking.flat_map(o => seats_of[Int(o)]))
  Numbered { plans: StablePlans.new(applicants, managers), seats_of }
}

fn Numbered.hires(self, opening: Opening, favor: Side) -> List<Applicant> {
  plan = @plans.plan_with([], favor)
  @seats_of[Int(opening)].filter_map(seat => plan.applicant_in(seat))
}

// Whether the applicants can all be given seats, in any way that agrees with those already chosen.
fn Numbered.allows(self, request: [Placement], chosen: [Placement] = []) -> Bool {
  decreases request.size

  _ = @plans.plan_with(chosen) catch _ { return false }
  Placement { applicant, opening } = request.first() else return true
  @seats_of[Int(opening)].any(seat => {
    more = chosen + [Placement { applicant, opening: seat }]

    // allow(deep-input): there's a level for each placement, and at most three of those.
    @plans.could_fill(applicant, seat) and @allows(request[1..], more)
  })
}

// Returns how many rotations there were.
pub fn compare_with_numbered(edit rng: random.Rng, rankings: Rankings) -> Size {
  plans = SeatedPlans.new(rankings.applicants, rankings.managers, rankings.seats())
  numbered = Numbered.new(rankings)
  check(plans.rotation_count() == numbered.plans.rotation_count(), "the rotation counts differ")
  for index, ranking in rankings.managers {
    opening = Opening(index)
    for favor in Side.all {
      check(
        plans.plan_with([], favor).hires(opening) == numbered.hires(opening, favor),
        "the plans differ",
      )
    }

    candidates = ranking.filter(applicant => numbered.allows([Placement { applicant, opening }]))
    check(plans.candidates(opening) == candidates, "the candidates differ")
  }

  if plans.rotation_count() > 0 {
    for _ in 0..10 { compare_request(edit rng, plans, numbered) }
  }

  plans.rotation_count()
}

fn compare_request(edit rng: random.Rng, plans: SeatedPlans, numbered: Numbered) {
  request = List.filled_by(2, _ => {
    moves = plans.moves(Rotation(rng.below(plans.rotation_count())))
    moves[rng.below(moves.size)]
  })

  opening = request[0].opening
  left = plans.candidates_with(opening, request) catch _ {
    check(not numbered.allows(request), "only seats refuse the request")
    return
  }

  expected = plans.candidates(opening).filter(applicant => numbered.allows([
    request[0],
    request[1],
    Placement { applicant, opening },
  ]))
  check(left == expected, "the candidates left differ")
}
