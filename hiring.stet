// Holds every stable pairing of applicants and openings as one starting plan and a graph of
// rotations, and answers questions about those plans without listing them.

pub module

import ./core/checkpoints { Checkpoint, find_checkpoints, plan_at }
import ./core/dense/dense
import ./core/holders { Holders, Tenure }
import ./core/ids
import ./core/market { Market, Width }
import ./core/order { Cut, Order }
import ./core/plan { plan_of }
import ./core/precedence { find_prerequisites }
import ./core/rankings { fits, max_count }
import ./core/rotations { find_rotations }
import ./core/rows { Rows }
import ./core/sparse/sparse

pub type Applicant = ids.Applicant
pub type Opening = ids.Opening
pub type Placement = ids.Placement
pub type Plan = plan.Plan
pub type RankingError = rankings.RankingError
pub type Rotation = ids.Rotation

pub type Side = applicants | managers

// Why no stable plan has all the placements that were asked for. One or two of them are always
// enough to show it.
pub type Refusal = never_stable(Placement) | conflict(Placement, Placement)

Refusal is Shown {
  fn text(self) -> Text {
    match self {
      :never_stable(placement) => "no stable plan has {placement}"
      :conflict(one, other) => "no stable plan has both {one} and {other}"
    }
  }
}

// Every stable plan for one set of rankings.
pub type StablePlans {
  pub readonly applicant_count: Size,
  pub readonly opening_count: Size,

  // The stable plan that is best for every applicant.
  pub readonly starting_plan: Plan,
  moves_by_rotation: Rows<Placement>,
  order: Order,
  holders: Holders,
  checkpoints: List<Checkpoint>,
}

// `applicants[a]` lists the openings that applicant a would take, and `managers[o]` the applicants
// that opening o's manager would hire, both best first. A list may be short, or empty.
pub fn StablePlans.new(applicants: [List<Opening>], managers: [List<Applicant>]) -> StablePlans
    fails RankingError {
  if not fits(applicants, max_count) or not fits(managers, max_count) { fail :too_large }
  if dense.suits(applicants.size, managers) {
    StablePlans.of(dense.market_of(applicants, managers))
  } else {
    StablePlans.of(sparse.market_of(applicants, managers))
  }
}

fn StablePlans.of<W: Width>(left: Market<W>) -> StablePlans {
  (applicant_count, opening_count) = (left.shortlists.size, left.holders.size)
  starting_plan = plan_of(left.holders.map(holder => holder.applicant), applicant_count)
  found = find_rotations(left)
  prerequisites = find_prerequisites(left, found)
  moves_by_rotation = take found.moves
  StablePlans {
    applicant_count,
    opening_count,
    holders: Holders.new(
      starting_plan.placements(),
      moves_by_rotation,
      applicant_count,
      opening_count,
    ),
    checkpoints: find_checkpoints(
      starting_plan,
      moves_by_rotation,
      applicant_count + opening_count,
    ),
    starting_plan,
    moves_by_rotation,
    order: Order.new(prerequisites),
  }
}

// Returns everyone who fills the opening in some stable plan, with the manager's favorite first.
// It's empty if the opening always stays vacant.
pub fn StablePlans.candidates(self, opening: Opening) -> [Applicant] {
  require Int(opening) < @opening_count

  @holders.of(opening)
}

// Whether some stable plan gives this applicant this opening.
pub fn StablePlans.could_fill(self, applicant: Applicant, opening: Opening) -> Bool {
  @holders.tenure(Placement { applicant, opening }) is not none
}

// Returns a stable plan that has all these placements. No other such plan is better for anyone on
// the favored side.
pub fn StablePlans.plan_with(self, placements: [Placement], favor: Side = :applicants) -> Plan
    fails Refusal {
  request = @check_request(placements)
  cut = match favor {
    :applicants => request.needed
    :managers => @order.most_without(request.undoing)
  }

  plan_at(@checkpoints, @moves_by_rotation, cut)
}

// Returns everyone who fills the opening in some stable plan that has all these placements, with
// the manager's favorite first.
pub fn StablePlans.candidates_with(self, opening: Opening, placements: [Placement]) -> [Applicant]
    fails Refusal {
  from self
  require Int(opening) < @opening_count

  request = @check_request(placements)
  candidates = @holders.of(opening)
  if candidates.is_empty() { return candidates }

  allowed = @order.most_without(request.undoing)
  best = @holders.position_after(opening, rotation => allowed.has(rotation))
  worst = @holders.position_after(opening, rotation => request.needed.has(rotation))
  candidates[best..worst + 1]
}

// Placements that some stable plan has together. The plans that have them are those that make every
// rotation in `needed` and none in `undoing`.
type Request { needed: Cut, undoing: List<Rotation> }

fn StablePlans.check_request(self, placements: [Placement]) -> Request fails Refusal {
  var tenures = List<Tenure>()
  for placement in placements {
    tenures.push(@holders.tenure(placement) else fail :never_stable(placement))
  }

  needed = @order.least_with(tenures.filter_map(tenure => tenure.begins))
  for undone, tenure in tenures {
    if tenure.ends is some(end) and needed.has(end) {
      allowed = @order.most_without([end])
      culprit = tenures.find_where(other => other.begins is some(start) and not allowed.has(start))
        else panic("a rotation is only needed because some placement needs it")
      fail :conflict(placements[min(undone, culprit)], placements[max(undone, culprit)])
    }
  }

  Request { needed, undoing: tenures.filter_map(tenure => tenure.ends) }
}

pub fn StablePlans.rotation_count(self) -> Size { @moves_by_rotation.count() }

// Returns the placements that a rotation makes. Each applicant takes the opening of the one after
// them, and the last takes the first's.
pub fn StablePlans.moves(self, rotation: Rotation) -> [Placement] {
  require Int(rotation) < @rotation_count()

  @moves_by_rotation.row(Int(rotation))
}

// Returns rotations that have to be made before this one, and which may have prerequisites of their
// own. Each set of rotations that has its members' prerequisites makes a different stable plan, and
// there are no others.
pub fn StablePlans.prerequisites(self, rotation: Rotation) -> [Rotation] {
  require Int(rotation) < @rotation_count()

  @order.earlier.row(Int(rotation))
}
