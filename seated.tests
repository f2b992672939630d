import sim
import tasks

// Six applicants for two openings.
const choices: List<List<Opening>> = [[0, 1], [0, 1], [1, 0], [1, 0], [0], [0, 1]]
const favorites: List<List<Applicant>> = [[2, 4, 3, 0, 1, 5], [0, 1, 2, 3, 5]]

fn store_with(seats: [Size]) -> SeatedPlans { SeatedPlans.new(choices, favorites, seats) }

fn teams(plan: SeatedPlan) -> List<List<Applicant>> { [plan.hires(0), plan.hires(1)] }

test "a plan lists each opening's hires, with the manager's favorite first" {
  start = store_with([3, 2]).starting_plan
  expect teams(start) == [[4, 0, 1], [2, 3]]
  expect start.applicant_in(0) == 4 and start.opening_of(1) == 0 and start.opening_of(5) is none
  expect start.placements() == [place(0, 0), place(1, 0), place(2, 1), place(3, 1), place(4, 0)]
}

test "an opening with no seats hires nobody" {
  plans = store_with([0, 2])
  expect teams(plans.starting_plan) == [[], [0, 1]]
  expect plans.starting_plan.applicant_in(0) is none
}

test "there may be far more seats than applicants" {
  plans = store_with([each(1_000_000_000, Size.largest()), 2])
  expect teams(plans.starting_plan) == [[4, 0, 1, 5], [2, 3]]
}

test "with seats, either side may be empty" {
  expect SeatedPlans.new([], [], []).starting_plan.placements().is_empty()
  expect SeatedPlans.new([[]], [], []).starting_plan.opening_of(0) is none
  expect SeatedPlans.new([], [[]], [3]).starting_plan.hires(0).is_empty()
}

test "plans with the same placements are equal, whatever their seats and their managers' orders" {
  reversed = SeatedPlans.new(choices, [favorites[0].reversed(), favorites[1]], [4, 2]).starting_plan
  expect teams(reversed) == [[5, 1, 0, 4], [2, 3]]
  expect reversed == store_with([1_000_000_000, 2]).starting_plan
  expect reversed != store_with([3, 2]).starting_plan
}

test "plans with seats aren't equal if they're for different numbers of people" {
  plan = SeatedPlans.new([[0]], [[0]], [2]).starting_plan
  expect plan != SeatedPlans.new([[0], []], [[0]], [2]).starting_plan
  expect plan != SeatedPlans.new([[0]], [[0], []], [2, 0]).starting_plan
}

test "each opening needs exactly one count of seats" {
  expect store_with([3]) fails SeatCountError { counts: 1, openings: 2 }
  expect store_with([3, 2, 1]) fails SeatCountError { counts: 3, openings: 2 }
  expect store_with([]) fails SeatCountError { counts: 0, openings: 2 }
  expect "{SeatCountError { counts: 1, openings: 2 }}" == "1 count of seats for 2 openings"
}

test "the counts of seats are checked first, then the managers' lists, then the applicants'" {
  expect SeatedPlans.new([[7]], [[0, 0], []], [3]) fails SeatCountError { counts: 1, openings: 2 }
  expect SeatedPlans.new([[7]], [[0, 0], []], [0, 2]) fails RankingError.repeated_applicant(0, 0)
  expect SeatedPlans.new([[7]], [[0], []], [3, 2]) fails RankingError.unknown_opening(0, 7)
}

test "a rotation names only those who change opening" {
  plans = store_with([3, 2])
  expect plans.rotation_count() == 2
  expect Set.of(plans.moves(0)) == Set.of([place(1, 1), place(3, 0)])
  expect Set.of(plans.moves(1)) == Set.of([place(0, 1), place(2, 0)])
  expect plans.prerequisites(0).is_empty() and plans.prerequisites(1) == [0]
}

test "too few seats, or too many, leave only one plan" {
  seats = each<List<Size>>([0, 2], [1, 1], [1_000_000_000, 2])
  expect store_with(seats).rotation_count() == 0
}

test "an opening's candidates are all who ever have a seat there" {
  plans = store_with([3, 2])
  expect plans.candidates(0) == [2, 4, 3, 0, 1] and plans.candidates(1) == [0, 1, 2, 3]
  expect plans.could_fill(3, 0) and not plans.could_fill(5, 0) and not plans.could_fill(4, 1)
  expect not plans.could_fill(6, 0) and not plans.could_fill(0xffff_ffff, 0xffff_ffff)
  expect store_with([0, 2]).candidates(0).is_empty()
}

fn left_by(plans: SeatedPlans, request: [Placement]) -> List<List<Applicant>> {
  [plans.candidates_with(0, request), plans.candidates_with(1, request)]
}

fn sure_with(plans: SeatedPlans, request: [Placement]) -> List<List<Applicant>> {
  [plans.sure_hires(0, request), plans.sure_hires(1, request)]
}

test "with no placements, either side may be favored, and few are sure of a seat" {
  plans = store_with([3, 2])
  expect plans.plan_with([]) == plans.starting_plan
  for_managers = plans.plan_with([], favor: :managers)
  expect teams(for_managers) == [[2, 4, 3], [0, 1]] and for_managers.opening_of(5) is none
  expect left_by(plans, []) == [[2, 4, 3, 0, 1], [0, 1, 2, 3]]
  expect sure_with(plans, []) == [[4], []]
}

test "a placement leaves fewer candidates, and makes more of them sure" {
  plans = store_with([3, 2])
  expect teams(plans.plan_with([place(1, 1)])) == [[4, 3, 0], [1, 2]]
  expect left_by(plans, [place(1, 1)]) == [[2, 4, 3, 0], [0, 1, 2]]
  expect sure_with(plans, [place(1, 1)]) == [[4, 3], [1]]
  expect left_by(plans, [place(1, 0)]) == [[4, 0, 1], [2, 3]]
}

test "a request may place several people in one opening" {
  plans = store_with([3, 2])
  request = [place(0, 0), place(3, 0)]
  expect teams(plans.plan_with(request, each(Side.all))) == [[4, 3, 0], [1, 2]]
  expect sure_with(plans, request) == [[4, 3, 0], [1, 2]]
}

test "early offers go to everyone who is sure of a seat, however many share an opening" {
  plans = store_with([3, 2])
  expect plans.early_offers([]) == [place(4, 0)]
  expect plans.early_offers([place(1, 1)]) == [place(1, 1), place(3, 0), place(4, 0)]
  expect plans.early_offers([place(5, 0)]) fails Refusal.never_stable(place(5, 0))
  expect store_with([0, 0]).early_offers([]).is_empty()
}

test "a placement's early offers are the sure hires of every opening" {
  plans = store_with([3, 2])
  expect plans.early_offers([place(0, 0)]) == [place(0, 0), place(2, 1), place(4, 0)]
  expect sure_with(plans, [place(0, 0)]) == [[4, 0], [2]]
}

test "with no seats in an opening, or far too many, every hire gets an early offer" {
  closed = store_with([0, 2])
  expect closed.early_offers([]) == [place(0, 1), place(1, 1)]
  expect closed.plan_favoring([0], []).placements() == [place(0, 1), place(1, 1)]
  expect store_with([1_000_000_000, 2]).early_offers([])
    == [place(0, 0), place(1, 0), place(2, 1), place(3, 1), place(4, 0), place(5, 0)]
}

test "every question refuses alike, even a request for more people than seats" {
  plans = store_with([3, 2])
  (request, refusal) = each<(List<Placement>, Refusal)>(
    ([place(4, 0), place(0, 0), place(1, 0), place(3, 0)], :conflict(place(1, 0), place(3, 0))),
    ([place(3, 0), place(1, 0)], :conflict(place(3, 0), place(1, 0))),
    ([place(1, 0), place(2, 0), place(5, 1)], :never_stable(place(5, 1))),
    ([place(6, 0), place(0, 2)], :never_stable(place(6, 0))),
  )

  expect plans.plan_with(request) fails refusal
  expect plans.plan_favoring([1], request) fails refusal
  expect plans.candidates_with(0, request) fails refusal
  expect plans.sure_hires(0, request) fails refusal
  expect plans.early_offers(request) fails refusal
  expect store_with([0, 2]).plan_with([place(4, 0)]) fails Refusal.never_stable(place(4, 0))
}

test "one seat each is the same as giving no seats" {
  (seated, single) = (store_with([1, 1]), StablePlans.new(choices, favorites))
  expect teams(seated.starting_plan) == [[2], [0]] and sure_with(seated, []) == [[2], [0]]
  expect single.starting_plan.placements() == seated.starting_plan.placements()
  expect single.rotation_count() == 0
  expect single.sure_hires(0, []) == [2] and single.sure_hires(1, []) == [0]
}

// The store above, and a second town with three openings.
fn two_towns() -> SeatedPlans {
  SeatedPlans.new(choices + [[2, 3], [3, 2], [4, 2]], favorites + [[8, 7, 6], [6, 7], [8]], [
    3, 2, 2, 1, 0,
  ])
}

fn favored_teams(named: [Opening], request: [Placement] = []) -> List<List<Applicant>> {
  plan = two_towns().plan_favoring(named, request)
  List.filled_by(5, index => copy plan.hires(Opening(index)))
}

test "one town's managers can be favored, with seats" {
  expect favored_teams([0, 1]) == [[2, 4, 3], [0, 1], [8, 6], [7], []]
  expect favored_teams([2, 3, 4]) == [[4, 0, 1], [2, 3], [8, 7], [6], []]
  expect favored_teams([0, 1], [place(0, 0)]) == [[4, 3, 0], [1, 2], [8, 6], [7], []]
}

test "with seats, naming none or all gives a side's favorite, and repeats don't count" {
  plans = two_towns()
  expect plans.plan_favoring([], []) == plans.starting_plan
  expect plans.plan_favoring([4, 3, 2, 1, 0], []) == plans.plan_with([], favor: :managers)
  expect favored_teams([1, 0, 1]) == favored_teams([0, 1])
}

test "an opening that isn't named gives up the hires whom a named one takes" {
  expect favored_teams([0]) == [[2, 4, 3], [0, 1], [8, 6], [7], []]
  expect favored_teams([3]) == [[4, 0, 1], [2, 3], [8, 7], [6], []]
}

const seated_early: SeatedPlans = store_with([3, 2]) catch _ { panic("its rankings are good") }

test "a constant can hold the plans with seats" {
  expect seated_early.plan_with([place(1, 1)]).hires(0) == [4, 3, 0]
}

test "with seats too, a question about an id that doesn't exist panics" {
  plans = store_with([3, 2])
  sim.allow_panics(1)
  question = each(0..10)
  expect tasks.isolated(() => match question {
    0 => plans.candidates(2).is_empty()
    1 => plans.candidates_with(2, [place(5, 1)]).is_empty()
    2 => plans.sure_hires(2, [place(5, 1)]).is_empty()
    3 => plans.moves(2).is_empty()
    4 => plans.prerequisites(2).is_empty()
    5 => plans.starting_plan.opening_of(6) is none
    6 => plans.starting_plan.hires(2).is_empty()
    7 => plans.plan_favoring([0, 2], []) == plans.starting_plan
    8 => plans.plan_favoring([2], [place(5, 1)]) == plans.starting_plan
    else => plans.starting_plan.applicant_in(2) is none
  }) fails tasks.StopReport { .. }
}
