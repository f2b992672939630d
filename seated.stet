// The package's interface for openings that have any number of seats.
part of hiring

pub type SeatedPlan = seated_plan.SeatedPlan

// There wasn't exactly one count of seats for each opening.
pub data SeatCountError { counts: Size, openings: Size }

SeatCountError is Shown {
  fn text(self) -> Text {
    counts = @counts.with_noun("count", "counts")
    "{counts} of seats for {@openings.with_noun("opening", "openings")}"
  }
}

// Every stable plan for one set of rankings and seats.
pub type SeatedPlans {
  pub readonly applicant_count: Size,
  pub readonly opening_count: Size,

  // The stable plan that is best for every applicant.
  pub readonly starting_plan: SeatedPlan,
  moves_by_rotation: Rows<Placement>,
  order: Order,
  stays: Map<Placement, Stay>,
  candidates_by_opening: Rows<Applicant>,
  course: ProofOnly<Course>,
}

// The lists are as for `StablePlans.new`, and `seats[o]` is how many people opening o may hire.
pub fn SeatedPlans.new(
  applicants: [List<Opening>],
  managers: [List<Applicant>],
  seats: [Size],
) -> SeatedPlans fails RankingError | SeatCountError {
  if not fits(applicants, max_count) or not fits(managers, max_count) {
    fail RankingError.too_large
  }

  if seats.size != managers.size {
    fail SeatCountError { counts: seats.size, openings: managers.size }
  }

  (movers, roster, jobs) = seating.market_of(applicants, managers, seats)
  source: ProofOnly<Origin> = proof_only(Origin.of(Rankings { applicants, managers }, roster))
  found = find_rotations(movers, Staffing { managers, jobs }, source)
  past = History.new(movers.holders, found, source)
  record: ProofOnly<Found<u32>> = proof_only(found)
  moves = take found.moves
  prerequisites =
    find_prerequisites(take movers.shortlists, moves, take found.spans, past, record, source)

  stays = find_stays(jobs, moves)
  candidates_by_opening = find_candidates(stays, managers)

  SeatedPlans {
    applicant_count: applicants.size,
    opening_count: managers.size,
    starting_plan: seated_plan.plan_of(jobs, candidates_by_opening),
    moves_by_rotation: moves,
    order: Order.new(prerequisites),
    stays,
    candidates_by_opening,
    course: proof_only(record.course),
  }
}

// Returns everyone who has a seat in the opening in some stable plan, with the manager's favorite
// first.
pub fn SeatedPlans.candidates(self, opening: Opening) -> [Applicant] {
  require Int(opening) < @opening_count

  @candidates_by_opening.row(Int(opening))
}

// Whether some stable plan gives this applicant a seat in this opening.
pub fn SeatedPlans.could_fill(self, applicant: Applicant, opening: Opening) -> Bool {
  @stays.has(Placement { applicant, opening })
}

pub fn SeatedPlans.rotation_count(self) -> Size { @moves_by_rotation.count() }

// Returns the placements that a rotation makes. Each applicant takes the opening that the one after
// them leaves, and the last takes the first's. Everyone else stays in their opening.
pub fn SeatedPlans.moves(self, rotation: Rotation) -> [Placement] {
  require Int(rotation) < @rotation_count()

  @moves_by_rotation.row(Int(rotation))
}

// Returns rotations that have to be made before this one, as `StablePlans.prerequisites` does.
pub fn SeatedPlans.prerequisites(self, rotation: Rotation) -> [Rotation] {
  require Int(rotation) < @rotation_count()

  @order.earlier.row(Int(rotation))
}
