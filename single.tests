import sim
import tasks

test "a plan reads the same from both sides" {
  start = StablePlans.new([[0, 1], [0], [0]], [[1, 0, 2], [0], [2]]).starting_plan
  expect start.placements() == [place(0, 1), place(1, 0)]
  expect start.opening_of(0) == 1 and start.applicant_in(1) == 0
  expect start.opening_of(2) is none and start.applicant_in(2) is none
}

test "nobody is paired with a choice that they left off" {
  expect StablePlans.new([[0]], [[]]).starting_plan.placements().is_empty()
  expect StablePlans.new([[]], [[0]]).starting_plan.placements().is_empty()
}

test "either side may be empty" {
  expect StablePlans.new([], []).starting_plan.placements().is_empty()
  expect StablePlans.new([[]], []).starting_plan.opening_of(0) is none
  expect StablePlans.new([], [[]]).starting_plan.applicant_in(0) is none
}

test "an error names the first fault in the managers' lists, or else in the applicants'" {
  (choices_of_one, favorites_of_one, message) = each<(List<Opening>, List<Applicant>, Text)>(
    ([7], [0, 0], "opening 0 ranks applicant 0 twice"),
    ([0, 7, 0], [0], "applicant 0 ranks opening 7, which doesn't exist"),
  )

  _ = StablePlans.new([choices_of_one], [favorites_of_one]) catch error {
    expect "{error}" == message
    return
  }

  panic("bad rankings were accepted")
}

// This has three stable plans, in which every applicant gets their first, second or third choice.
fn three_in_a_circle() -> StablePlans {
  StablePlans.new([[0, 1, 2], [1, 2, 0], [2, 0, 1]], [[1, 2, 0], [2, 0, 1], [0, 1, 2]])
}

test "a rotation moves each of its applicants one place around the circle" {
  plans = three_in_a_circle()
  expect plans.rotation_count() == 2
  expect plans.moves(0) == [place(0, 1), place(1, 2), place(2, 0)]
  expect plans.moves(1) == [place(0, 2), place(1, 0), place(2, 1)]
}

test "a vacant opening or an applicant who isn't hired can rule a swap out" {
  expect StablePlans.new([[0, 1], [1, 0]], [[1, 0], [0, 1]]).rotation_count() == 1
  expect StablePlans.new([[0, 2, 1], [1, 0]], [[1, 0], [0, 1], [0]]).rotation_count() == 0
  expect StablePlans.new([[0, 1], [1, 0], [0]], [[1, 2, 0], [0, 1]]).rotation_count() == 0
}

test "candidates come in the manager's order" {
  expect three_in_a_circle().candidates(0) == [1, 2, 0]
}

test "being on both lists doesn't make a candidate" {
  plans = StablePlans.new([[0, 1], [0]], [[0, 1], [0]])
  expect plans.candidates(0) == [0] and plans.candidates(1).is_empty()
  expect plans.could_fill(0, 0) and not plans.could_fill(0, 1) and not plans.could_fill(1, 0)
}

test "an id that doesn't exist is in no plan" {
  plans = three_in_a_circle()
  expect not plans.could_fill(3, 0) and not plans.could_fill(0, 3)
  expect not plans.could_fill(0xffff_ffff, 0xffff_ffff)
}

test "one placement brings along the swaps that it needs" {
  plans = three_in_a_circle()
  expect plans.plan_with([]) == plans.starting_plan
  expect plans.plan_with([place(1, 0)]).placements() == [place(0, 2), place(1, 0), place(2, 1)]
  expect plans.plan_with([place(1, 0), place(1, 0)]) == plans.plan_with([place(1, 0)])
}

test "plans for the same people are compared and hashed by their placements" {
  plans = three_in_a_circle()
  same = StablePlans.new([[2], [0], [1]], [[1], [2], [0]]).starting_plan
  expect Set.of([plans.starting_plan, plans.plan_with([], favor: :managers), same]).size == 2
}

test "plans for different numbers of people aren't equal, though their placements may be" {
  (one, other) = (StablePlans.new([[0]], [[0]]), StablePlans.new([[0], []], [[0]]))
  expect one.starting_plan != other.starting_plan
  expect one.starting_plan.placements() == other.starting_plan.placements()
}

const built_early: StablePlans = three_in_a_circle() catch _ { panic("its rankings are good") }

test "a constant can hold the plans" {
  expect built_early.plan_with([place(0, 1)]).applicant_in(0) == 2
}

test "a refusal names the placements at fault, in the order that they were asked for" {
  plans = three_in_a_circle()
  (one, other) = each(
    (place(0, 0), place(1, 2)),
    (place(1, 2), place(0, 0)),
    (place(0, 0), place(0, 1)),
    (place(0, 0), place(1, 0)),
  )

  expect plans.plan_with([one, other]) fails Refusal.conflict(one, other)
  expect plans.plan_with([one, place(3, 0)]) fails Refusal.never_stable(place(3, 0))
}

test "managers get their first choices, unless a placement is in the way" {
  plans = three_in_a_circle()
  expect plans.plan_with([], favor: :managers).applicant_in(0) == 1
  expect plans.plan_with([place(0, 1)], favor: :managers).applicant_in(0) == 2
}

test "a placement narrows another opening's candidates" {
  plans = three_in_a_circle()
  expect plans.candidates_with(0, []) == [1, 2, 0]
  expect plans.candidates_with(0, [place(0, 1)]) == [2]
}

test "someone is sure of an opening once the placements leave nobody else" {
  plans = three_in_a_circle()
  expect plans.sure_hires(0, []).is_empty()
  expect plans.sure_hires(0, [place(0, 1)]) == [2]
  expect plans.sure_hires(0, [place(3, 0)]) fails Refusal.never_stable(place(3, 0))
  expect StablePlans.new([[]], [[0]]).sure_hires(0, []).is_empty()
}

// Openings 0 to 2 have three stable plans, 3 and 4 have two, and 5 has one.
fn three_towns() -> StablePlans {
  StablePlans.new(
    [[0, 1, 2], [1, 2, 0], [2, 0, 1], [3, 4], [4, 3], [5]],
    [[1, 2, 0], [2, 0, 1], [0, 1, 2], [4, 3], [3, 4], [5]],
  )
}

test "a season's early offers are all its sure hires, each with its opening" {
  plans = StablePlans.new(
    [[0, 1, 2], [1, 2, 0], [2, 0, 1], [3, 4], [4, 3]],
    [[1, 2, 0], [2, 0, 1], [0, 1, 2], [4, 3], [3, 4]],
  )

  expect plans.early_offers([]).is_empty()
  expect plans.early_offers([place(4, 3)]) == [place(3, 4), place(4, 3)]
  expect plans.early_offers([place(0, 0), place(0, 1)]) fails Refusal.conflict(
    place(0, 0),
    place(0, 1),
  )
}

test "a vacant opening, or an applicant who isn't hired, has no early offer" {
  expect StablePlans.new([[0], [0]], [[1, 0], [0]]).early_offers([]) == [place(1, 0)]
  expect StablePlans.new([], []).early_offers([]).is_empty()
}

// Like `three_towns`, but two applicants want opening 5, and none wants opening 6.
fn uneven_towns() -> StablePlans {
  StablePlans.new(
    [[0, 1, 2], [1, 2, 0], [2, 0, 1], [3, 4], [4, 3], [5], [5]],
    [[1, 2, 0], [2, 0, 1], [0, 1, 2], [4, 3], [3, 4], [6, 5], [0]],
  )
}

test "early offers come once each and in order of applicant, however they were asked for" {
  plans = uneven_towns()
  expect plans.early_offers([]) == [place(6, 5)]
  expect plans.early_offers([place(4, 3), place(0, 1), place(4, 3)])
    == [place(0, 1), place(1, 2), place(2, 0), place(3, 4), place(4, 3), place(6, 5)]
}

test "early offers are refused for the first impossible placement, or else for a conflict" {
  (request, refusal) = each<(List<Placement>, Refusal)>(
    ([place(0, 0), place(0, 1), place(5, 5)], :never_stable(place(5, 5))),
    ([place(7, 0), place(5, 5)], :never_stable(place(7, 0))),
    ([place(3, 3), place(0, 0), place(4, 3)], :conflict(place(3, 3), place(4, 3))),
  )

  expect uneven_towns().early_offers(request) fails refusal
}

fn favored(plans: StablePlans, named: [Opening], request: [Placement] = []) -> List<Applicant?> {
  plan = plans.plan_favoring(named, request)
  List.filled_by(plans.opening_count, index => plan.applicant_in(Opening(index)))
}

test "one town's managers can be favored, in any order and with repeats" {
  plans = three_towns()
  expect favored(plans, [0, 1, 2]) == [1, 2, 0, 3, 4, 5]
  expect favored(plans, [3, 4]) == [0, 1, 2, 4, 3, 5]
  expect favored(plans, [4, 5, 3, 4]) == [0, 1, 2, 4, 3, 5]
  expect plans.plan_favoring([3, 4], []) == plans.plan_with([place(4, 3)])
  expect Set.of([plans.plan_favoring([4, 5, 3, 4], []), plans.plan_with([place(4, 3)])]).size == 1
}

test "naming no openings favors the applicants, and naming them all favors the managers" {
  plans = three_towns()
  expect favored(plans, []) == [0, 1, 2, 3, 4, 5] and favored(plans, [5]) == [0, 1, 2, 3, 4, 5]
  expect favored(plans, [0, 1, 2, 3, 4, 5]) == [1, 2, 0, 4, 3, 5]
}

test "placements come before a favored manager's wishes" {
  plans = three_towns()
  expect favored(plans, [3, 4], [place(2, 0)]) == [2, 0, 1, 4, 3, 5]
  expect favored(plans, [0, 1, 2], [place(2, 0)]) == [2, 0, 1, 3, 4, 5]
  expect favored(plans, [3, 4], [place(3, 3)]) == [0, 1, 2, 3, 4, 5]
}

test "naming openings doesn't change a refusal" {
  plans = three_towns()
  expect plans.plan_favoring([3, 4], [place(0, 0), place(0, 1)]) fails Refusal.conflict(
    place(0, 0),
    place(0, 1),
  )
  expect plans.plan_favoring([3, 4], [place(3, 3), place(5, 0)]) fails Refusal.never_stable(
    place(5, 0)
  )
}

test "an opening that isn't named gives up a hire whom a named one takes" {
  expect favored(three_towns(), [0]) == [1, 2, 0, 3, 4, 5]
  expect favored(three_towns(), [4]) == [0, 1, 2, 4, 3, 5]
}

test "an opening that isn't named changes its hire if keeping them would be unstable" {
  // If only 0 and 1 swapped, applicant 0 and manager 2 would both rather have each other.
  plans = StablePlans.new([[0, 2, 1], [1, 0], [2, 3], [3, 2]], [[1, 0], [0, 1], [3, 0, 2], [2, 3]])
  expect favored(plans, [0, 1]) == [1, 0, 3, 2]
  expect favored(plans, [2, 3]) == [0, 1, 3, 2]
}

test "a vacant opening can be named" {
  expect favored(StablePlans.new([[0]], [[0], [0]]), [1]) == [0, none]

  plan = uneven_towns().plan_favoring([6, 5, 4], [])
  expect plan.placements()
    == [place(0, 0), place(1, 1), place(2, 2), place(3, 4), place(4, 3), place(6, 5)]
  expect plan.opening_of(5) is none and plan.applicant_in(6) is none
}

test "naming an opening that doesn't exist panics, whatever the placements" {
  plans = three_towns()
  sim.allow_panics(1)
  named = each<List<Opening>>([6], [3, 0xffff_ffff])
  request = each<List<Placement>>([], [place(5, 0)])
  expect tasks.isolated(() => plans.plan_favoring(named, request)) fails tasks.StopReport { .. }
}

test "any other question about an id that doesn't exist panics" {
  plans = three_in_a_circle()
  sim.allow_panics(1)
  question = each(0..7)
  expect tasks.isolated(() => match question {
    0 => plans.candidates(3).is_empty()
    1 => plans.candidates_with(3, []).is_empty()
    2 => plans.moves(2).is_empty()
    3 => plans.prerequisites(2).is_empty()
    4 => plans.starting_plan.opening_of(3) is none
    5 => plans.sure_hires(3, []).is_empty()
    else => plans.starting_plan.applicant_in(3) is none
  }) fails tasks.StopReport { .. }
}
