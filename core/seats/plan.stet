// One hiring plan for openings that have seats, which can be read from either side.
import ../ids { Applicant, Opening, Placement, Rotation, nowhere }
import ../order { Cut }
import ../rows { Rows }
import ./staffing { make_moves }

pub type SeatedPlan {
  // Each applicant's opening, or `nowhere`.
  openings: List<Opening>,
  hires_by_opening: Rows<Applicant>,
}

// The order of the hires comes from the rankings, so it doesn't count. This test is why a
// SeatedPlan can't be a key, as a Plan can.
pub SeatedPlan is Equal {
  fn equals(self, other: Self) -> Bool {
    @openings == other.openings and @hires_by_opening.count() == other.hires_by_opening.count()
  }
}

// Each row of `candidates` has at least an opening's hires, in its manager's order. These two
// aren't methods, so that the package's users can't make a plan.
pub fn plan_of(take openings: List<Opening>, candidates: Rows<Applicant>) -> SeatedPlan {
  var hires_by_opening = Rows<Applicant>.with_room(openings.size)
  for index in 0..candidates.count() {
    for applicant in candidates.row(index) {
      if openings[Int(applicant)] == Opening(index) { hires_by_opening.push(applicant) }
    }

    hires_by_opening.end_row()
  }

  SeatedPlan { openings, hires_by_opening }
}

// Returns the stable plan that makes just the cut's rotations.
pub fn plan_at(
  start: SeatedPlan,
  moves: Rows<Placement>,
  cut: Cut,
  candidates: Rows<Applicant>,
) -> SeatedPlan {
  var openings = copy start.openings
  for rotation in 0..moves.count() {
    if cut.has(Rotation(rotation)) { make_moves(edit openings, moves.row(rotation)) }
  }

  plan_of(openings, candidates)
}

// Returns none if the applicant isn't hired.
pub fn SeatedPlan.opening_of(self, applicant: Applicant) -> Opening? {
  require Int(applicant) < @openings.size

  opening = @openings[Int(applicant)]
  if opening == nowhere { none } else { opening }
}

// Returns everyone who has a seat in the opening, with the manager's favorite first.
pub fn SeatedPlan.hires(self, opening: Opening) -> [Applicant] {
  require Int(opening) < @hires_by_opening.count()

  @hires_by_opening.row(Int(opening))
}

// Returns the first of the opening's hires, or none if it has none.
pub fn SeatedPlan.applicant_in(self, opening: Opening) -> Applicant? { @hires(opening).first() }

// Lists everyone who is hired, in order of applicant.
pub fn SeatedPlan.placements(self) -> List<Placement> {
  var placements = List<Placement>()
  placements.reserve(@hires_by_opening.items.size)
  for index, opening in @openings {
    if opening != nowhere {
      placements.push(Placement { applicant: Applicant(index), opening })
    }
  }

  placements
}
