// The package's interface for openings that have any number of seats.
part of hiring

pub type SeatedPlan = seated_plan.SeatedPlan

// This one is only for claims. core/seats/stability.stet defines the words that they use.
pub type SeatedRankings = seated_stability.SeatedRankings

// There wasn't exactly one count of seats for each opening.
pub data SeatCountError { counts: Size, openings: Size }

SeatCountError is Shown {
  fn text(self) -> Text {
    counts = @counts.with_noun("count", "counts")
    "{counts} of seats for {@openings.with_noun("opening", "openings")}"
  }
}

// `is_true`, for openings with seats.
pub spec fn Refusal.is_true_of_seats(self, given: SeatedRankings, asked: [Placement]) -> Bool {
  match self {
    :never_stable(one) => not given.allow([one])
      and any at, placement in asked { placement == one and given.allow_each(asked[..at]) }
    :conflict(one, other) => not given.allow([one, other])
      and given.allow_each(asked)
      and any at, placement in asked { placement == other and asked[..at].has(one) }
  }
}

// Every stable plan for one set of rankings and seats.
pub type SeatedPlans {
  pub readonly applicant_count: Size,
  pub readonly opening_count: Size,

  // The stable plan that is best for every applicant.
  pub readonly starting_plan: SeatedPlan,
  moves_by_rotation: Rows<Placement>,
  order: Order,
  stays: Map<Placement, Stay>,
  candidates_by_opening: Rows<Applicant>,
  course: ProofOnly<Course>,
}
  // The starting plan is stable, and no stable plan is better for any applicant.
  claim @rankings().is_stable(@starting_plan.jobs())
    and @starting_plan.is_in_order_of(@rankings().given)
  claim every other: List<Int> {
    if @rankings().is_stable(other) { @rankings().suits_applicants(@starting_plan.jobs(), other) }
  }
  claim @applicant_count == @rankings().given.applicants.size
    and @opening_count == @rankings().given.managers.size
  // Every table records the same course of rotations.
  claim @starting_plan.jobs() == @course.rankings.jobs(@course.stage(0))
  claim @course.has_graph(@order.earlier.lists())
    and @moves_by_rotation.lists() == @course.rotations
  claim are_tables(@course, @stays, @candidates_by_opening.lists())

// The rankings and the seats that it was made from, for claims.
pub spec fn SeatedPlans.rankings(self) -> SeatedRankings { seated_in(@course) }

// The lists are as for `StablePlans.new`, and `seats[o]` is how many people opening o may hire.
pub fn SeatedPlans.new(
  applicants: [List<Opening>],
  managers: [List<Applicant>],
  seats: [Size],
) -> SeatedPlans fails RankingError | SeatCountError {
  spec lists = Rankings { applicants, managers, seats }
  claim if succeeds { result.rankings().given == lists }
  claim succeeds
    == (not lists.are_too_large() and seats.size == managers.size and lists.are_valid())
  claim if fails fault {
    match fault {
      RankingError(error) => error.is_true(lists)
        and (error == :too_large) == lists.are_too_large()
        and (error == :too_large or seats.size == managers.size)
      SeatCountError(error) => not lists.are_too_large()
        and error.counts == seats.size
        and error.openings == managers.size
        and error.counts != error.openings
    }
  }

  if not fits(applicants, max_count) or not fits(managers, max_count) {
    fail RankingError.too_large
  }

  if seats.size != managers.size {
    fail SeatCountError { counts: seats.size, openings: managers.size }
  }

  (movers, roster, jobs) = seating.market_of(applicants, managers, seats)
  source: ProofOnly<Origin> =
    proof_only(Origin.of(Rankings { applicants, managers, seats }, roster))
  found = find_rotations(movers, Staffing { managers, jobs }, source)
  proof numbers_are_ids(found, source, movers.shortlists.lists())
  proof rotations.moves_are_changes(found, source, movers.shortlists.lists())
  past = History.new(movers.holders, found, source)
  record: ProofOnly<Found<u32>> = proof_only(found)
  moves = take found.moves
  prerequisites =
    find_prerequisites(take movers.shortlists, moves, take found.spans, past, record, source)

  stays = find_stays(jobs, moves, proof_only(record.course))
  candidates_by_opening = find_candidates(stays, managers)
  proof rows_are_candidates(record.course, stays, candidates_by_opening.lists())
  proof seated_start_suits_applicants(record.course)
  proof plan_is_drawable(
    record.course,
    stays,
    candidates_by_opening.lists(),
    record.course.stage(0),
  )
  starting_plan = seated_plan.plan_of(jobs, candidates_by_opening)
  proof teams_are_in_order(record.course, stays, candidates_by_opening.lists(), starting_plan)

  SeatedPlans {
    applicant_count: applicants.size,
    opening_count: managers.size,
    starting_plan,
    moves_by_rotation: moves,
    order: Order.new(prerequisites),
    stays,
    candidates_by_opening,
    course: proof_only(record.course),
  }
}

// Returns everyone who has a seat in the opening in some stable plan, with the manager's favorite
// first.
pub fn SeatedPlans.candidates(self, opening: Opening) -> [Applicant] {
  require Int(opening) < @opening_count
  claim every applicant: Applicant {
    result.has(applicant) == @rankings().allow([Placement { applicant, opening }])
  } by {
    seated_candidates_are_allowed(@course, @stays, Placement { applicant, opening })
  }

  claim @rankings().given.are_best_first(Int(opening), result)

  @candidates_by_opening.row(Int(opening))
}

// Whether some stable plan gives this applicant a seat in this opening.
pub fn SeatedPlans.could_fill(self, applicant: Applicant, opening: Opening) -> Bool {
  claim result == @rankings().allow([Placement { applicant, opening }])

  proof seated_candidates_are_allowed(@course, @stays, Placement { applicant, opening })
  @stays.has(Placement { applicant, opening })
}

// Returns a stable plan that has all these placements. No other such plan is better for any
// applicant, or if managers are favored, has a better first hire in any opening, or second, and so
// on.
pub fn SeatedPlans.plan_with(self, placements: [Placement], favor: Side = :applicants) -> SeatedPlan
    fails Refusal {
  // It's refused just when no stable plan has them all.
  claim succeeds == @rankings().allow(placements)

  // The plan has them all, is stable, fits the seats and pairs only people who list each other.
  claim if succeeds {
    @rankings().honors(result.jobs(), placements) and result.is_in_order_of(@rankings().given)
  }

  claim every other: List<Int> {
    if succeeds and @rankings().honors(other, placements) {
      match favor {
        :applicants => @rankings().suits_applicants(result.jobs(), other)
        :managers => @rankings().suits_managers(result.jobs(), other)
      }
    }
  }

  claim if fails refusal { refusal.is_true_of_seats(@rankings(), placements) }

  request = @check_request(placements)
  spec asked = request
  cut = request.favorite_cut(favor)
  chosen = @plan_at(cut)
  proof {
    teams_are_in_order(@course, @stays, @candidates_by_opening.lists(), chosen)
    match favor {
      :applicants => least_suits_applicants(@course, asked, placements)
      :managers => most_suits_managers(@course, asked, cut, placements)
    }
  }

  chosen
}

// Returns a stable plan that has all these placements, and gives each of these openings the hires
// that it has when managers are favored. Any other opening keeps the hires that it has when
// applicants are favored, unless no such plan lets it.
pub fn SeatedPlans.plan_favoring(self, openings: [Opening], placements: [Placement]) -> SeatedPlan
    fails Refusal {
  require every opening in openings { Int(opening) < @opening_count }

  // It's refused just when `plan_with` is, and for the same reason.
  claim succeeds == @rankings().allow(placements)
  claim if fails refusal {
    @plan_with(placements) fails refusal and @plan_with(placements, favor: :managers) fails refusal
  }

  claim if succeeds {
    @rankings().honors(result.jobs(), placements)
      and result.is_in_order_of(@rankings().given)
      and hire_alike(result.jobs(), @plan_with(placements, favor: :managers).jobs(), openings)
  }

  // No other such plan is better for any applicant, or spares an opening that this one changes.
  claim every other: List<Int> {
    if @plan_with(placements) returns for_applicants {
      if succeeds
          and @rankings().honors(other, placements)
          and hire_alike(other, result.jobs(), openings) {
        @rankings().suits_applicants(result.jobs(), other)
          and @rankings().spares_as_many(result.jobs(), other, for_applicants.jobs())
      }
    }
  }

  for_managers = @plan_with(placements, favor: :managers)
  var wanted = copy placements

  // A repeated name would otherwise cost as much as the opening has hires.
  distinct_openings = Set.of(openings).keys()
  for at, opening in distinct_openings {
    invariant seated_adds_hires(wanted, placements, for_managers.jobs(), distinct_openings[..at])

    wanted.extend(for_managers.hires(opening).map(applicant => Placement { applicant, opening }))
  }

  prove seated_adds_hires(wanted, placements, for_managers.jobs(), openings)
  proof seated_hires_fix_openings(@rankings(), wanted, placements, for_managers.jobs(), openings)
  chosen = @plan_with(wanted)
  proof seated_middle_spares(@rankings(), chosen.jobs())
  chosen
}

// Returns everyone who has a seat in the opening in some stable plan that has all these placements,
// with the manager's favorite first.
pub fn SeatedPlans.candidates_with(
  self,
  opening: Opening,
  placements: [Placement],
) -> List<Applicant> fails Refusal {
  require Int(opening) < @opening_count
  claim succeeds == @rankings().allow(placements)
  claim if succeeds {
    every applicant: Applicant {
      result.has(applicant) == @rankings().allow(placements + [Placement { applicant, opening }])
    }
  }

  claim if succeeds { @rankings().given.are_best_first(Int(opening), result) }
  claim if fails refusal { refusal.is_true_of_seats(@rankings(), placements) }

  request = @check_request(placements)
  allowed = request.allowed()
  prove every applicant: Applicant {
    placement = Placement { applicant, opening }
    @rankings().allow(placements + [placement]) == spans(@stays, placement, allowed, request.needed)
  } by {
    seated_candidates_lie_between(@course, @stays, request, allowed, placements, Placement {
      applicant,
      opening,
    })
  }

  @candidates_spanning(opening, begun_in: allowed, unended_in: request.needed)
}

// Returns everyone who has a seat in the opening in every stable plan that has all these
// placements, with the manager's favorite first. Each call goes through all the placements, so to
// ask about every opening, use `early_offers`.
pub fn SeatedPlans.sure_hires(self, opening: Opening, placements: [Placement]) -> List<Applicant>
    fails Refusal {
  require Int(opening) < @opening_count
  claim succeeds == @rankings().allow(placements)
  claim if succeeds {
    every applicant: Applicant {
      result.has(applicant) == @rankings().ensure(placements, Placement { applicant, opening })
    }
  }

  claim if succeeds { @rankings().given.are_best_first(Int(opening), result) }
  claim if fails refusal { refusal.is_true_of_seats(@rankings(), placements) }

  request = @check_request(placements)
  allowed = request.allowed()
  prove every applicant: Applicant {
    placement = Placement { applicant, opening }
    @rankings().ensure(placements, placement) == spans(@stays, placement, request.needed, allowed)
  } by {
    stay_shows_sure_hire(@course, @stays, request, allowed, placements, Placement {
      applicant,
      opening,
    })
  }

  @candidates_spanning(opening, begun_in: request.needed, unended_in: allowed)
}

// Returns every opening's sure hires, in order of applicant. Those are the placements that are in
// every stable plan that has these ones.
pub fn SeatedPlans.early_offers(self, placements: [Placement]) -> List<Placement> fails Refusal {
  claim if succeeds {
    is_in_order(result)
      and every offer: Placement { result.has(offer) == @rankings().ensure(placements, offer) }
  }

  // It's refused just when `plan_with` is, and for the same reason.
  claim succeeds == @rankings().allow(placements)
  claim if fails refusal { @plan_with(placements) fails refusal }

  // `StablePlans` compares the two sides' favorite plans. With seats, the managers' would take time
  // for every move and candidate, and those can far outnumber the hires. So this asks of each hire
  // in the applicants' plan whether it would last until the managers'.
  request = @check_request(placements)
  allowed = request.allowed()
  hires = @plan_at(request.needed).placements()
  proof least_suits_applicants(@course, request, placements)
  prove every offer: Placement {
    @rankings().ensure(placements, offer) == spans(@stays, offer, request.needed, allowed)
  } by {
    stay_shows_sure_hire(@course, @stays, request, allowed, placements, offer)
  }

  hires.filter(held => @stays[held].spans(request.needed, allowed))
}

inline fn SeatedPlans.plan_at(self, cut: Cut) -> SeatedPlan {
  proved require cut.is_closed(@course)
  claim result.jobs() == @course.rankings.jobs(plan_of_cut(@course, cut))
  claim result.is_drawn_from(@candidates_by_opening.lists())

  proof cut_has_plan(@course, cut)
  proof plan_is_drawable(@course, @stays, @candidates_by_opening.lists(), plan_of_cut(@course, cut))
  seated_plan.plan_at(@starting_plan, @moves_by_rotation, cut, @candidates_by_opening, @course)
}

fn SeatedPlans.candidates_spanning(
  self,
  opening: Opening,
  begun_in: Cut,
  unended_in: Cut,
) -> List<Applicant> {
  proved require Int(opening) < @opening_count
  claim every applicant: Applicant {
    result.has(applicant) == spans(@stays, Placement { applicant, opening }, begun_in, unended_in)
  }

  claim @course.rankings.are_best_first(Int(opening), result)

  var found = List<Applicant>()
  candidates = @candidates_by_opening.row(Int(opening))
  for at, applicant in candidates {
    invariant @course.rankings.are_best_first(Int(opening), found)
    invariant every other: Applicant {
      found.has(other)
        == (candidates[..at].has(other)
          and spans(@stays, Placement { applicant: other, opening }, begun_in, unended_in))
    }

    if @stays[Placement { applicant, opening }].spans(begun_in, unended_in) {
      found.push(applicant)
    }
  }

  found
}

fn SeatedPlans.check_request(self, placements: [Placement]) -> Request fails Refusal {
  claim succeeds == @rankings().allow(placements)
  claim if succeeds { result.seated_stands_for(@course, placements) }
  claim if fails refusal { refusal.is_true_of_seats(@rankings(), placements) }

  var begins = List<Rotation>(), ends = List<Rotation>()
  for at, placement in placements {
    invariant seated_stays_match(@course, placements[..at], begins, ends)
    invariant @rankings().allow_each(placements[..at])

    proof seated_candidates_are_allowed(@course, @stays, placement)
    stay = @stays.get(placement) else fail :never_stable(placement)
    begins.push(stay.begin)
    ends.push(stay.end)
  }

  proof seated_stays_decide(@course, placements, begins, ends)
  proof seated_conflicts_are_true(@course, placements, begins, ends)
  spec undoing = ends
  request = Request.new(@order, placements, begins, ends, @course)
  proof request_has_plan(@course, request, placements, begins, undoing)
  request
}

pub fn SeatedPlans.rotation_count(self) -> Size { @moves_by_rotation.count() }

// Returns the placements that a rotation makes. Each applicant takes the opening that the one after
// them leaves, and the last takes the first's. Everyone else stays in their opening.
pub fn SeatedPlans.moves(self, rotation: Rotation) -> [Placement] {
  require Int(rotation) < @rotation_count()

  @moves_by_rotation.row(Int(rotation))
}

// Returns rotations that have to be made before this one, as `StablePlans.prerequisites` does.
pub fn SeatedPlans.prerequisites(self, rotation: Rotation) -> [Rotation] {
  require Int(rotation) < @rotation_count()

  @order.earlier.row(Int(rotation))
}

// `chosen` says which rotations to make. This is whether it has its members' prerequisites.
pub spec fn SeatedPlans.can_make(self, chosen: [Bool]) -> Bool {
  chosen.size == @rotation_count() < unranked and every rotation, is_chosen in chosen {
    not is_chosen
      or every needed in @prerequisites(Rotation(rotation)) { chosen.get(Int(needed)) == true }
  }
}

// The starting plan, once the chosen rotations' moves have been made in order.
pub spec fn SeatedPlans.after(self, chosen: [Bool]) -> Jobs {
  is_chosen = chosen.last() else return @starting_plan.jobs()
  last = chosen.size - 1
  before = @after(chosen[..last])
  if is_chosen and last < min(@rotation_count(), unranked) {
    moved(before, @moves(Rotation(last)))
  } else {
    before
  }
}

// These three say that the graph, as a caller reads it, holds each stable plan once and no other.
pub proof fn seated_graph_holds_only_stable_plans(plans: SeatedPlans, chosen: [Bool]) {
  require plans.can_make(chosen)
  claim plans.rankings().is_stable(plans.after(chosen))

  seated_choice_has_plan(plans, chosen)
}

pub proof fn seated_graph_holds_every_stable_plan(plans: SeatedPlans, jobs: Jobs) {
  require plans.rankings().is_stable(jobs)
  claim any chosen: List<Bool> { plans.can_make(chosen) and plans.after(chosen) == jobs }

  seated_plan_has_choice(plans, jobs)
}

pub proof fn seated_graph_holds_no_plan_twice(plans: SeatedPlans, one: [Bool], other: [Bool]) {
  require plans.can_make(one), plans.can_make(other), one != other
  claim plans.after(one) != plans.after(other)

  seated_choice_has_plan(plans, one)
  seated_choice_has_plan(plans, other)
  jobs_decide_holders(
    plans.course,
    plans.course.plan_for(one, one.size),
    plans.course.plan_for(other, other.size),
  )
}

// At any plan that's ready for a rotation, each mover changes opening, and takes the one that the
// next mover leaves.
pub proof fn movers_change_opening(plans: SeatedPlans, chosen: [Bool], rotation: Rotation) {
  spec moves = plans.moves(rotation)
  spec jobs = plans.after(chosen)

  require plans.can_make(chosen), chosen.get(Int(rotation)) == false
  require every needed in plans.prerequisites(rotation) { chosen.get(Int(needed)) == true }

  claim every at, move in moves {
    next = moves[next_around(at, moves.size)]
    not has_seat(jobs, move) and job_in(jobs, next.applicant) == Int(move.opening)
  }

  seated_choice_has_plan(plans, chosen)
  unfold plans.course.needs_just(Int(rotation), plans.order.earlier.lists()[Int(rotation)])
  theory.jobs_follow_moves(plans.course, plans.course.plan_for(chosen, chosen.size), Int(rotation))
}
