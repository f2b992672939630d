// Holds every stable pairing of applicants and openings as one starting plan and a graph of
// rotations, and answers questions about those plans without listing them.

pub module

import ./core/batches { run_both }
import ./core/checkpoints { Checkpoint, are_stages, find_checkpoints, plan_at }
import ./core/dense/dense
import ./core/history { History }
import ./core/holders { Holders, moves_are_arrivals }
import ./core/ids { no_rotation }
import ./core/market { Market, Roster, Width }
import ./core/order { Cut, Order }
import ./core/plan
import ./core/precedence { find_prerequisites }
import ./core/rankings { fits, max_count }
import ./core/rotations { Found, find_rotations, rotations_with_ids }
import ./core/rows { Rows }
import ./core/sparse/sparse
import ./core/stability
import ./core/theory/course { Course }
import ./core/theory/origin { Origin }

pub type Rankings = stability.Rankings

pub type Applicant = ids.Applicant
pub type Opening = ids.Opening
pub type Placement = ids.Placement
pub type Plan = plan.Plan
pub type RankingError = rankings.RankingError
pub type Rotation = ids.Rotation

pub type Side = applicants | managers

// Why no stable plan has all the placements that were asked for. One or two of them are always
// enough to show it.
pub type Refusal = never_stable(Placement) | conflict(Placement, Placement)

Refusal is Shown {
  fn text(self) -> Text {
    match self {
      :never_stable(placement) => "no stable plan has {placement}"
      :conflict(one, other) => "no stable plan has both {one} and {other}"
    }
  }
}

// Every stable plan for one set of rankings.
pub type StablePlans {
  pub readonly applicant_count: Size,
  pub readonly opening_count: Size,

  // The stable plan that is best for every applicant.
  pub readonly starting_plan: Plan,
  roster: Roster,
  moves_by_rotation: Rows<Placement>,
  order: Order,
  holders: Holders,

  // The placement at position i begins with handover i + 1, and ends with handover i.
  handovers: List<Rotation>,
  checkpoints: List<Checkpoint>,
  course: ProofOnly<Course>,
}
  claim @course.has_graph(@order.earlier.lists())
    and @moves_by_rotation.lists() == @course.rotations
  claim are_stages(@checkpoints, @course)
  claim @holders.course == @course and @holders.is_for(@roster)

// The rankings that it was made from, for claims.
pub spec fn StablePlans.rankings(self) -> Rankings { @course.rankings }

// `applicants[a]` lists the openings that applicant a would take, and `managers[o]` the applicants
// that opening o's manager would hire, both best first. A list may be short, or empty.
pub fn StablePlans.new(applicants: [List<Opening>], managers: [List<Applicant>]) -> StablePlans
    fails RankingError {
  claim if succeeds { result.rankings() == Rankings { applicants, managers } }

  if not fits(applicants, max_count) or not fits(managers, max_count) { fail :too_large }
  given: ProofOnly<Rankings> = proof_only(Rankings { applicants, managers })
  if dense.suits(applicants.size, managers) {
    (movers, roster) = dense.market_of(applicants, managers)
    StablePlans.of(movers, roster, is_dense: true, given: given)
  } else {
    (movers, roster) = sparse.market_of(applicants, managers)
    StablePlans.of(movers, roster, is_dense: false, given: given)
  }
}

fn StablePlans.of<W: Width>(
  take movers: Market<W>,
  take roster: Roster,
  is_dense: Bool,
  given: ProofOnly<Rankings>,
) -> StablePlans {
  proved require Origin.of(given, roster).gave(movers) and roster.is_for(given)
  proved require roster.has_all() or not is_dense
  claim result.rankings() == given

  source: ProofOnly<Origin> = proof_only(Origin.of(given, roster))
  (applicant_count, opening_count) = (roster.applicants.id_count, roster.openings.id_count)
  found = find_rotations(movers, source)
  proof rotations.rows_are_rotations(found, source, movers.shortlists.lists())
  proof rotations.moves_are_changes(found, source, movers.shortlists.lists())
  proof moves_are_arrivals(found, source)
  work = 10 * (found.moves.items.size + opening_count)
  (holders, (past, checkpoints)) = run_both(
    work,
    () => Holders.new(roster, movers.holders, found.moves.items, is_dense, found.course),
    () => run_both(
      work,
      () => History.new(movers.holders, found, source),
      () => find_checkpoints(roster, found.moves, found.course),
    ),
  )

  // The shortlists and the spans are freed here, before the graph's other tables are made.
  record: ProofOnly<Found<W>> = proof_only(found)
  moves = take found.moves
  prerequisites =
    find_prerequisites(take movers.shortlists, moves, take found.spans, past, record, source)
  prove record.course.has_graph(prerequisites.lists())

  StablePlans {
    applicant_count,
    opening_count,
    starting_plan: checkpoints[0].plan,
    roster,
    moves_by_rotation: rotations_with_ids(moves, roster, proof_only(record.course)),
    order: Order.new(prerequisites),
    holders,
    handovers: past.into_handovers(),
    checkpoints,
    course: proof_only(record.course),
  }
}

// Returns everyone who fills the opening in some stable plan, with the manager's favorite first.
// It's empty if the opening always stays vacant.
pub fn StablePlans.candidates(self, opening: Opening) -> [Applicant] {
  require Int(opening) < @opening_count
  claim every applicant: Applicant {
    result.has(applicant) == @rankings().allow([Placement { applicant, opening }])
  } by {
    course.holders_are_candidates(@course, Placement { applicant, opening })
  }

  claim @rankings().are_best_first(Int(opening), result)

  @holders.of(@roster, opening)
}

// Whether some stable plan gives this applicant this opening.
pub fn StablePlans.could_fill(self, applicant: Applicant, opening: Opening) -> Bool {
  claim result == @rankings().allow([Placement { applicant, opening }])

  proof course.holders_are_candidates(@course, Placement { applicant, opening })
  @holders.has(@roster, Placement { applicant, opening })
}

// Returns a stable plan that has all these placements. No other such plan is better for anyone on
// the favored side.
pub fn StablePlans.plan_with(self, placements: [Placement], favor: Side = :applicants) -> Plan
    fails Refusal {
  claim if succeeds { @rankings().is_stable(result.pairing()) }

  proof course.needs_are_paths(@course, @order.earlier.lists())
  request = @check_request(placements)
  cut = match favor {
    :applicants => request.needed
    :managers => @order.most_without(request.undoing)
  }

  plan_at(@checkpoints, @moves_by_rotation, cut, @course)
}

// Returns everyone who fills the opening in some stable plan that has all these placements, with
// the manager's favorite first.
pub fn StablePlans.candidates_with(self, opening: Opening, placements: [Placement]) -> [Applicant]
    fails Refusal {
  from self
  require Int(opening) < @opening_count

  request = @check_request(placements)
  candidates = @candidates(opening)
  if candidates.size <= 1 { return candidates }

  // Handover i passes the opening from its candidate i + 1 to its candidate i.
  (start, end) = @holders.positions_of(@roster, opening) else panic("it changes hands")
  handovers = @handovers[start + 1..end]
  allowed = @order.most_without(request.undoing)
  best = handovers.partition_point(rotation => not allowed.has(rotation))
  worst = handovers.partition_point(rotation => not request.needed.has(rotation))
  candidates[best..worst + 1]
}

// Placements that some stable plan has together. The plans that have them are those that make every
// rotation in `needed` and none in `undoing`.
type Request { needed: Cut, undoing: List<Rotation> }

simd fn StablePlans.check_request(self, placements: [Placement]) -> Request fails Refusal {
  claim if succeeds { result.needed.is_closed(@course) }

  proof course.needs_are_paths(@course, @order.earlier.lists())

  // A plan has a placement from the rotation that begins it until the one that ends it.
  var begins = List.filled(placements.size, no_rotation), ends = copy begins
  for at, placement in placements {
    if @holders.position(@roster, placement) is some(position) {
      (ends[at], begins[at]) = (@handovers[position], @handovers[position + 1])
    } else if not @holders.has(@roster, placement) {
      fail :never_stable(placement)
    }
  }

  needed = @order.least_with(begins)
  if ends.find_where(end => end != no_rotation and needed.has(end)) is some(undone) {
    allowed = @order.most_without([ends[undone]])
    culprit = begins.find_where(start => start != no_rotation and not allowed.has(start))
      else panic("a rotation is only needed because some placement needs it")
    fail :conflict(placements[min(undone, culprit)], placements[max(undone, culprit)])
  }

  Request { needed, undoing: ends }
}

pub fn StablePlans.rotation_count(self) -> Size { @moves_by_rotation.count() }

// Returns the placements that a rotation makes. Each applicant takes the opening of the one after
// them, and the last takes the first's.
pub fn StablePlans.moves(self, rotation: Rotation) -> [Placement] {
  require Int(rotation) < @rotation_count()

  @moves_by_rotation.row(Int(rotation))
}

// Returns rotations that have to be made before this one, and which may have prerequisites of their
// own. Each set of rotations that has its members' prerequisites makes a different stable plan, and
// there are no others.
pub fn StablePlans.prerequisites(self, rotation: Rotation) -> [Rotation] {
  require Int(rotation) < @rotation_count()

  @order.earlier.row(Int(rotation))
}
