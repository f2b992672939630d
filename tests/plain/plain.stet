// The package as it was before it was tuned, without its claims. Tests expect the same answers from
// both, so this folder shares nothing with core/ but the types of ids.
import bitset { BitSet }
import ./holders { Holders, Stay }
import /core/ids { Applicant, Opening, Placement, Rotation, nobody }
import ./market { Market, RankingError }
import ./order { Order }
import ./plan { Plan, empty_plan, hire }
import ./precedence { find_prerequisites }
import ./proposals { propose_all }
import ./rotations { find_rotations }
import ./rows { Rows }

pub type Side = applicants | managers

// Why no stable plan has all the placements that were asked for. One or two of them are always
// enough to show it.
pub type Refusal = never_stable(Placement) | conflict(Placement, Placement)

Refusal is Shown {
  fn text(self) -> Text {
    match self {
      :never_stable(placement) => "no stable plan has {placement}"
      :conflict(one, other) => "no stable plan has both {one} and {other}"
    }
  }
}

// Every stable plan for one set of rankings.
pub type StablePlans {
  pub readonly applicant_count: Size,
  pub readonly opening_count: Size,

  // The stable plan that is best for every applicant.
  pub readonly starting_plan: Plan,
  moves_by_rotation: Rows<Placement>,
  order: Order,
  holders: Holders,
}

// `applicants[a]` lists the openings that applicant a would take, and `managers[o]` the applicants
// that opening o's manager would hire, both best first. A list may be short, or empty.
pub fn StablePlans.new(applicants: [List<Opening>], managers: [List<Applicant>]) -> StablePlans
    fails RankingError {
  (applicant_count, opening_count) = (applicants.size, managers.size)
  merged = Market.new(applicants, managers)
  start = propose_all(merged)
  var starting_plan = empty_plan(applicant_count, opening_count)
  for opening, holder in start.holders {
    if holder.applicant != nobody { hire(edit starting_plan, holder.applicant, Opening(opening)) }
  }

  moves_by_rotation = find_rotations(merged, start)
  prerequisites = find_prerequisites(merged, start, moves_by_rotation)
  StablePlans {
    applicant_count,
    opening_count,
    holders: Holders.new(
      starting_plan.placements(),
      moves_by_rotation,
      applicant_count,
      opening_count,
    ),
    starting_plan,
    moves_by_rotation,
    order: Order.new(prerequisites),
  }
}

// Returns everyone who fills the opening in some stable plan, with the manager's favorite first.
// It's empty if the opening always stays vacant.
pub fn StablePlans.candidates(self, opening: Opening) -> [Applicant] {
  require Int(opening) < @opening_count

  @holders.of(opening)
}

// Whether some stable plan gives this applicant this opening.
pub fn StablePlans.could_fill(self, applicant: Applicant, opening: Opening) -> Bool {
  @holders.stay(Placement { applicant, opening }) is not none
}

// Returns a stable plan that has all these placements. No other such plan is better for anyone on
// the favored side.
pub fn StablePlans.plan_with(self, placements: [Placement], favor: Side = :applicants) -> Plan
    fails Refusal {
  request = @check_request(placements)
  match favor {
    :applicants => @plan_after(rotation => request.needed.has(Int(rotation)))
    :managers => {
      barred = @order.onward_from(request.undoing)
      @plan_after(rotation => not barred.has(Int(rotation)))
    }
  }
}

// Returns everyone who fills the opening in some stable plan that has all these placements, with
// the manager's favorite first.
pub fn StablePlans.candidates_with(self, opening: Opening, placements: [Placement]) -> [Applicant]
    fails Refusal {
  from self
  require Int(opening) < @opening_count

  request = @check_request(placements)
  candidates = @holders.of(opening)
  if candidates.is_empty() { return candidates }

  barred = @order.onward_from(request.undoing)
  best = @holders.position_after(opening, rotation => not barred.has(Int(rotation)))
  worst = @holders.position_after(opening, rotation => request.needed.has(Int(rotation)))
  candidates[best..worst + 1]
}

// Placements that some stable plan has together. The plans that have them are those that make every
// rotation in `needed` and none in `undoing`.
type Request { needed: BitSet, undoing: List<Rotation> }

fn StablePlans.check_request(self, placements: [Placement]) -> Request fails Refusal {
  var stays = List<Stay>()
  for placement in placements {
    stays.push(@holders.stay(placement) else fail :never_stable(placement))
  }

  needed = @order.up_to(stays.filter_map(stay => stay.begins))
  for undone, stay in stays {
    if stay.ends is some(end) and needed.has(Int(end)) {
      too_late = @order.onward_from([end])
      culprit = stays.find_where(other => other.begins is some(start) and too_late.has(Int(start)))
        else panic("a rotation is only needed because some placement needs it")
      fail :conflict(placements[min(undone, culprit)], placements[max(undone, culprit)])
    }
  }

  Request { needed, undoing: stays.filter_map(stay => stay.ends) }
}

fn StablePlans.plan_after(self, is_made: fn(Rotation) -> Bool) -> Plan {
  var hired = empty_plan(@applicant_count, @opening_count)
  for index in 0..@opening_count {
    opening = Opening(index)
    candidates = @holders.of(opening)
    if candidates.is_empty() { continue }
    hire(edit hired, candidates[@holders.position_after(opening, is_made)], opening)
  }

  hired
}

pub fn StablePlans.rotation_count(self) -> Size { @moves_by_rotation.count() }

// Returns the placements that a rotation makes. Each applicant takes the opening of the one after
// them, and the last takes the first's.
pub fn StablePlans.moves(self, rotation: Rotation) -> [Placement] {
  require Int(rotation) < @rotation_count()

  @moves_by_rotation.row(Int(rotation))
}

// Returns rotations that have to be made before this one, and which may have prerequisites of their
// own. Each set of rotations that has its members' prerequisites makes a different stable plan, and
// there are no others.
pub fn StablePlans.prerequisites(self, rotation: Rotation) -> [Rotation] {
  require Int(rotation) < @rotation_count()

  @order.earlier.row(Int(rotation))
}
