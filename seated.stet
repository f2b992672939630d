// The package's interface for openings that have any number of seats.
part of hiring

pub type SeatedPlan = seated_plan.SeatedPlan

// There wasn't exactly one count of seats for each opening.
pub data SeatCountError { counts: Size, openings: Size }

SeatCountError is Shown {
  fn text(self) -> Text {
    counts = @counts.with_noun("count", "counts")
    "{counts} of seats for {@openings.with_noun("opening", "openings")}"
  }
}

// Every stable plan for one set of rankings and seats.
pub type SeatedPlans {
  pub readonly applicant_count: Size,
  pub readonly opening_count: Size,

  // The stable plan that is best for every applicant.
  pub readonly starting_plan: SeatedPlan,
  moves_by_rotation: Rows<Placement>,
  order: Order,
  stays: Map<Placement, Stay>,
  candidates_by_opening: Rows<Applicant>,
  course: ProofOnly<Course>,
}

// The lists are as for `StablePlans.new`, and `seats[o]` is how many people opening o may hire.
pub fn SeatedPlans.new(
  applicants: [List<Opening>],
  managers: [List<Applicant>],
  seats: [Size],
) -> SeatedPlans fails RankingError | SeatCountError {
  if not fits(applicants, max_count) or not fits(managers, max_count) {
    fail RankingError.too_large
  }

  if seats.size != managers.size {
    fail SeatCountError { counts: seats.size, openings: managers.size }
  }

  (movers, roster, jobs) = seating.market_of(applicants, managers, seats)
  source: ProofOnly<Origin> =
    proof_only(Origin.of(Rankings { applicants, managers, seats }, roster))
  found = find_rotations(movers, Staffing { managers, jobs }, source)
  past = History.new(movers.holders, found, source)
  record: ProofOnly<Found<u32>> = proof_only(found)
  moves = take found.moves
  prerequisites =
    find_prerequisites(take movers.shortlists, moves, take found.spans, past, record, source)

  stays = find_stays(jobs, moves, proof_only(record.course))
  candidates_by_opening = find_candidates(stays, managers)

  SeatedPlans {
    applicant_count: applicants.size,
    opening_count: managers.size,
    starting_plan: seated_plan.plan_of(jobs, candidates_by_opening),
    moves_by_rotation: moves,
    order: Order.new(prerequisites),
    stays,
    candidates_by_opening,
    course: proof_only(record.course),
  }
}

// Returns everyone who has a seat in the opening in some stable plan, with the manager's favorite
// first.
pub fn SeatedPlans.candidates(self, opening: Opening) -> [Applicant] {
  require Int(opening) < @opening_count

  @candidates_by_opening.row(Int(opening))
}

// Whether some stable plan gives this applicant a seat in this opening.
pub fn SeatedPlans.could_fill(self, applicant: Applicant, opening: Opening) -> Bool {
  @stays.has(Placement { applicant, opening })
}

// Returns a stable plan that has all these placements. No other such plan is better for any
// applicant, or if managers are favored, has a better first hire in any opening, or second, and so
// on.
pub fn SeatedPlans.plan_with(self, placements: [Placement], favor: Side = :applicants) -> SeatedPlan
    fails Refusal {
  request = @check_request(placements)
  cut = match favor {
    :applicants => request.needed
    :managers => allowed_by(@order, request.undoing, @course)
  }

  seated_plan.plan_at(@starting_plan, @moves_by_rotation, cut, @candidates_by_opening)
}

// Returns everyone who has a seat in the opening in some stable plan that has all these placements,
// with the manager's favorite first.
pub fn SeatedPlans.candidates_with(
  self,
  opening: Opening,
  placements: [Placement],
) -> List<Applicant> fails Refusal {
  require Int(opening) < @opening_count

  request = @check_request(placements)
  allowed = allowed_by(@order, request.undoing, @course)
  @candidates_spanning(opening, begun_in: allowed, unended_in: request.needed)
}

// Returns everyone who has a seat in the opening in every stable plan that has all these
// placements, with the manager's favorite first.
pub fn SeatedPlans.sure_hires(self, opening: Opening, placements: [Placement]) -> List<Applicant>
    fails Refusal {
  require Int(opening) < @opening_count

  request = @check_request(placements)
  allowed = allowed_by(@order, request.undoing, @course)
  @candidates_spanning(opening, begun_in: request.needed, unended_in: allowed)
}

fn SeatedPlans.candidates_spanning(
  self,
  opening: Opening,
  begun_in: Cut,
  unended_in: Cut,
) -> List<Applicant> {
  @candidates(opening)
    .filter(applicant => @stays[Placement { applicant, opening }].spans(begun_in, unended_in))
}

fn SeatedPlans.check_request(self, placements: [Placement]) -> Request fails Refusal {
  var begins = List<Rotation>(), ends = List<Rotation>()
  for placement in placements {
    stay = @stays.get(placement) else fail :never_stable(placement)
    begins.push(stay.begin)
    ends.push(stay.end)
  }

  request_of(@order, placements, begins, ends, @course)
}

pub fn SeatedPlans.rotation_count(self) -> Size { @moves_by_rotation.count() }

// Returns the placements that a rotation makes. Each applicant takes the opening that the one after
// them leaves, and the last takes the first's. Everyone else stays in their opening.
pub fn SeatedPlans.moves(self, rotation: Rotation) -> [Placement] {
  require Int(rotation) < @rotation_count()

  @moves_by_rotation.row(Int(rotation))
}

// Returns rotations that have to be made before this one, as `StablePlans.prerequisites` does.
pub fn SeatedPlans.prerequisites(self, rotation: Rotation) -> [Rotation] {
  require Int(rotation) < @rotation_count()

  @order.earlier.row(Int(rotation))
}
