// Makes every request, with seats and without. slow/callers.sh checks that none is left out.
import hiring { Placement, SeatedPlans, StablePlans }

const request: List<Placement> = [Placement { applicant: 1, opening: 1 }]

fn main() {
  ask_without_seats()
  ask_with_seats()
}

fn ask_without_seats() {
  plans = StablePlans.new(applicants: [[0, 1, 2], [1, 2, 0], [2, 0, 1]], managers: [
    [1, 2, 0],
    [2, 0, 1],
    [0, 1, 2],
  ])

  Console.print("{plans.candidates(0)} {plans.could_fill(1, 0)}")  // [1, 2, 0] true
  Console.print("{plans.candidates_with(0, request)} {plans.sure_hires(2, request)}")  // [0] [2]
  Console.print("{plans.early_offers(request).map(offer => offer.opening)}")  // [0, 1, 2]
  Console.print("{plans.rotation_count()} {plans.prerequisites(1)}")  // 2 [0]
  Console.print("{plans.moves(0)[0]}")  // applicant 0 in opening 1

  plan = plans.plan_with([], favor: :managers)
  Console.print("{plan.placements().map(held => held.opening)}")  // [2, 0, 1]
  Console.print("{plan.opening_of(0) == 2} {plan.applicant_in(0) == 1}")  // true true
  Console.print("{Set.of([plan, plans.plan_favoring([0], []), plans.starting_plan]).size}")  // 2

  _ = plans.plan_with([Placement { applicant: 3, opening: 0 }]) catch refusal {
    Console.print("{refusal}")  // no stable plan has applicant 3 in opening 0
  }
}

fn ask_with_seats() {
  seated = SeatedPlans.new(
    applicants: [[0, 1], [0, 1], [1, 0], [1, 0], [0], [0, 1]],
    managers: [[2, 4, 3, 0, 1, 5], [0, 1, 2, 3, 5]],
    seats: [3, 2],
  )

  Console.print("{seated.candidates(0)} {seated.could_fill(5, 0)}")  // [2, 4, 3, 0, 1] false
  Console.print("{seated.candidates_with(1, request)}")  // [0, 1, 2]
  Console.print("{seated.sure_hires(0, request)}")  // [4, 3]
  Console.print("{seated.early_offers([])}")  // [applicant 4 in opening 0]
  Console.print("{seated.rotation_count()} {seated.prerequisites(1)}")  // 2 [0]
  Console.print("{seated.moves(0).has(request[0])}")  // true

  teams = seated.plan_with([], favor: :managers)
  Console.print("{teams.hires(0)} {teams.placements().size}")               // [2, 4, 3] 5
  Console.print("{teams.opening_of(0) == 1} {teams.applicant_in(0) == 2}")  // true true
  Console.print("{teams == seated.plan_favoring([0], [])}")                 // true
  Console.print("{teams == seated.starting_plan}")                          // false
}
