fn place(applicant: Applicant, opening: Opening) -> Placement { Placement { applicant, opening } }

test "a plan reads the same from both sides" {
  start = StablePlans.new([[0, 1], [0], [0]], [[1, 0, 2], [0], [2]]).starting_plan
  expect start.placements() == [place(0, 1), place(1, 0)]
  expect start.opening_of(0) == 1 and start.applicant_in(1) == 0
  expect start.opening_of(2) is none and start.applicant_in(2) is none
}

test "nobody is paired with a choice that they left off" {
  expect StablePlans.new([[0]], [[]]).starting_plan.placements().is_empty()
  expect StablePlans.new([[]], [[0]]).starting_plan.placements().is_empty()
}

test "either side may be empty" {
  expect StablePlans.new([], []).starting_plan.placements().is_empty()
  expect StablePlans.new([[]], []).starting_plan.opening_of(0) is none
  expect StablePlans.new([], [[]]).starting_plan.applicant_in(0) is none
}
