// Holds every stable pairing of applicants and openings as one starting plan and a graph of
// rotations, and answers questions about those plans without listing them.

pub module

import ./core/holders { Holders }
import ./core/ids { nobody }
import ./core/market { Market }
import ./core/plan { empty_plan, hire }
import ./core/precedence { find_prerequisites }
import ./core/proposals { propose_all }
import ./core/rotations { find_rotations }
import ./core/rows { Rows }

pub type Applicant = ids.Applicant
pub type Opening = ids.Opening
pub type Placement = ids.Placement
pub type Plan = plan.Plan
pub type RankingError = market.RankingError
pub type Rotation = ids.Rotation

// Every stable plan for one set of rankings.
pub type StablePlans {
  pub readonly applicant_count: Size,
  pub readonly opening_count: Size,

  // The stable plan that is best for every applicant.
  pub readonly starting_plan: Plan,
  moves_by_rotation: Rows<Placement>,
  earlier: Rows<Rotation>,
  holders: Holders,
}

// `applicants[a]` lists the openings that applicant a would take, and `managers[o]` the applicants
// that opening o's manager would hire, both best first. A list may be short, or empty.
pub fn StablePlans.new(applicants: [List<Opening>], managers: [List<Applicant>]) -> StablePlans
    fails RankingError {
  (applicant_count, opening_count) = (applicants.size, managers.size)
  merged = Market.new(applicants, managers)
  start = propose_all(merged)
  var starting_plan = empty_plan(applicant_count, opening_count)
  for opening, holder in start.holders {
    if holder.applicant != nobody { hire(edit starting_plan, holder.applicant, Opening(opening)) }
  }

  moves_by_rotation = find_rotations(merged, start)
  earlier = find_prerequisites(merged, start, moves_by_rotation)
  StablePlans {
    applicant_count,
    opening_count,
    holders: Holders.new(
      starting_plan.placements(),
      moves_by_rotation,
      applicant_count,
      opening_count,
    ),
    starting_plan,
    moves_by_rotation,
    earlier,
  }
}

// Returns everyone who fills the opening in some stable plan, with the manager's favorite first.
// It's empty if the opening always stays vacant.
pub fn StablePlans.candidates(self, opening: Opening) -> [Applicant] {
  require Int(opening) < @opening_count

  @holders.of(opening)
}

// Whether some stable plan gives this applicant this opening.
pub fn StablePlans.could_fill(self, applicant: Applicant, opening: Opening) -> Bool {
  @holders.tenure(Placement { applicant, opening }) is not none
}

pub fn StablePlans.rotation_count(self) -> Size { @moves_by_rotation.count() }

// Returns the placements that a rotation makes. Each applicant takes the opening of the one after
// them, and the last takes the first's.
pub fn StablePlans.moves(self, rotation: Rotation) -> [Placement] {
  require Int(rotation) < @rotation_count()

  @moves_by_rotation.row(Int(rotation))
}

// Returns rotations that have to be made before this one, and which may have prerequisites of their
// own. Each set of rotations that has its members' prerequisites makes a different stable plan, and
// there are no others.
pub fn StablePlans.prerequisites(self, rotation: Rotation) -> [Rotation] {
  require Int(rotation) < @rotation_count()

  @earlier.row(Int(rotation))
}
