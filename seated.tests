// Six applicants for two openings.
const choices: List<List<Opening>> = [[0, 1], [0, 1], [1, 0], [1, 0], [0], [0, 1]]
const favorites: List<List<Applicant>> = [[2, 4, 3, 0, 1, 5], [0, 1, 2, 3, 5]]

fn store_with(seats: [Size]) -> SeatedPlans { SeatedPlans.new(choices, favorites, seats) }

fn teams(plan: SeatedPlan) -> List<List<Applicant>> { [plan.hires(0), plan.hires(1)] }

test "a plan lists each opening's hires, with the manager's favorite first" {
  start = store_with([3, 2]).starting_plan
  expect teams(start) == [[4, 0, 1], [2, 3]]
  expect start.applicant_in(0) == 4 and start.opening_of(1) == 0 and start.opening_of(5) is none
  expect start.placements() == [place(0, 0), place(1, 0), place(2, 1), place(3, 1), place(4, 0)]
}

test "an opening with no seats hires nobody" {
  plans = store_with([0, 2])
  expect teams(plans.starting_plan) == [[], [0, 1]]
  expect plans.starting_plan.applicant_in(0) is none
}

test "there may be far more seats than applicants" {
  plans = store_with([each(1_000_000_000, Size.largest()), 2])
  expect teams(plans.starting_plan) == [[4, 0, 1, 5], [2, 3]]
}

test "with seats, either side may be empty" {
  expect SeatedPlans.new([], [], []).starting_plan.placements().is_empty()
  expect SeatedPlans.new([[]], [], []).starting_plan.opening_of(0) is none
  expect SeatedPlans.new([], [[]], [3]).starting_plan.hires(0).is_empty()
}

test "plans with the same placements are equal, whatever their seats and their managers' orders" {
  reversed = SeatedPlans.new(choices, [favorites[0].reversed(), favorites[1]], [4, 2]).starting_plan
  expect teams(reversed) == [[5, 1, 0, 4], [2, 3]]
  expect reversed == store_with([1_000_000_000, 2]).starting_plan
  expect reversed != store_with([3, 2]).starting_plan
}

test "plans with seats aren't equal if they're for different numbers of people" {
  plan = SeatedPlans.new([[0]], [[0]], [2]).starting_plan
  expect plan != SeatedPlans.new([[0], []], [[0]], [2]).starting_plan
  expect plan != SeatedPlans.new([[0]], [[0], []], [2, 0]).starting_plan
}

test "each opening needs exactly one count of seats" {
  expect store_with([3]) fails SeatCountError { counts: 1, openings: 2 }
  expect store_with([3, 2, 1]) fails SeatCountError { counts: 3, openings: 2 }
  expect store_with([]) fails SeatCountError { counts: 0, openings: 2 }
  expect "{SeatCountError { counts: 1, openings: 2 }}" == "1 count of seats for 2 openings"
}

test "the counts of seats are checked first, then the managers' lists, then the applicants'" {
  expect SeatedPlans.new([[7]], [[0, 0], []], [3]) fails SeatCountError { counts: 1, openings: 2 }
  expect SeatedPlans.new([[7]], [[0, 0], []], [0, 2]) fails RankingError.repeated_applicant(0, 0)
  expect SeatedPlans.new([[7]], [[0], []], [3, 2]) fails RankingError.unknown_opening(0, 7)
}

test "a rotation names only those who change opening" {
  plans = store_with([3, 2])
  expect plans.rotation_count() == 2
  expect Set.of(plans.moves(0)) == Set.of([place(1, 1), place(3, 0)])
  expect Set.of(plans.moves(1)) == Set.of([place(0, 1), place(2, 0)])
  expect plans.prerequisites(0).is_empty() and plans.prerequisites(1) == [0]
}

test "too few seats, or too many, leave only one plan" {
  seats = each<List<Size>>([0, 2], [1, 1], [1_000_000_000, 2])
  expect store_with(seats).rotation_count() == 0
}

test "an opening's candidates are all who ever have a seat there" {
  plans = store_with([3, 2])
  expect plans.candidates(0) == [2, 4, 3, 0, 1] and plans.candidates(1) == [0, 1, 2, 3]
  expect plans.could_fill(3, 0) and not plans.could_fill(5, 0) and not plans.could_fill(4, 1)
  expect not plans.could_fill(6, 0) and not plans.could_fill(0xffff_ffff, 0xffff_ffff)
  expect store_with([0, 2]).candidates(0).is_empty()
}
