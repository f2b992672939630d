// The package's interface for openings that each have a single seat.
part of hiring

// Every stable plan for one set of rankings.
pub type StablePlans {
  pub readonly applicant_count: Size,
  pub readonly opening_count: Size,

  // The stable plan that is best for every applicant.
  pub readonly starting_plan: Plan,
  roster: Roster,
  moves_by_rotation: Rows<Placement>,
  order: Order,
  holders: Holders,

  // The placement at position i begins with handover i + 1, and ends with handover i.
  handovers: List<Rotation>,
  checkpoints: List<Checkpoint>,
  course: ProofOnly<Course>,
}
  // The starting plan is stable, and no stable plan is better for any applicant.
  claim @rankings().is_stable(@starting_plan.pairing())
  claim every other: List<Applicant> {
    if @rankings().is_stable(other) {
      @rankings().suits_applicants(@starting_plan.pairing(), other)
    }
  }
  claim @rankings().has_single_seats()
  claim @applicant_count == @rankings().applicants.size
    and @opening_count == @rankings().managers.size
  // Every table records the same course of rotations.
  claim @starting_plan.pairing() == @course.stage(0)
  claim @course.has_graph(@order.earlier.lists())
    and @moves_by_rotation.lists() == @course.rotations
  claim are_stages(@checkpoints, @course)
  claim @holders.course == @course and @holders.is_for(@roster)
  claim are_handovers(@handovers, @holders.listed, @holders.source, @course)

// The rankings that it was made from, for claims.
pub spec fn StablePlans.rankings(self) -> Rankings { @course.rankings }

// `applicants[a]` lists the openings that applicant a would take, and `managers[o]` the applicants
// that opening o's manager would hire, both best first. A list may be short, or empty.
pub fn StablePlans.new(applicants: [List<Opening>], managers: [List<Applicant>]) -> StablePlans
    fails RankingError {
  spec lists = Rankings { applicants, managers }
  claim if succeeds { result.rankings() == lists }
  claim succeeds == (lists.are_valid() and not lists.are_too_large())
  claim if fails fault { fault.is_true(lists) }

  if not fits(applicants, max_count) or not fits(managers, max_count) { fail :too_large }
  given: ProofOnly<Rankings> = proof_only(Rankings { applicants, managers })
  if dense.suits(applicants.size, managers) {
    (movers, roster) = dense.market_of(applicants, managers)
    StablePlans.of(movers, roster, is_dense: true, given: given)
  } else {
    (movers, roster) = sparse.market_of(applicants, managers)
    StablePlans.of(movers, roster, is_dense: false, given: given)
  }
}

fn StablePlans.of<W: Width>(
  take movers: Market<W>,
  take roster: Roster,
  is_dense: Bool,
  given: ProofOnly<Rankings>,
) -> StablePlans {
  proved require Origin.of(given, roster).gave(movers) and roster.is_for(given)
  proved require given.has_single_seats() and (roster.has_all() or not is_dense)
  claim result.rankings() == given

  source: ProofOnly<Origin> = proof_only(Origin.of(given, roster))
  (applicant_count, opening_count) = (roster.applicants.id_count, roster.openings.id_count)
  found = find_rotations(movers, none, source)
  proof rotations.rows_are_rotations(found, source, movers.shortlists.lists())
  proof rotations.moves_are_changes(found, source, movers.shortlists.lists())
  proof moves_are_arrivals(found, source)
  work = work_per_visit * (found.moves.items.size + opening_count)
  (holders, (past, checkpoints)) = run_both(
    work,
    () => Holders.new(roster, movers.holders, found.moves.items, is_dense, found.course),
    () => run_both(
      work,
      () => History.new(movers.holders, found, source),
      () => find_checkpoints(roster, found.moves, found.course),
    ),
  )

  proof history.positions_agree(past, holders.listed, source, found.course)
  proof theory.start_suits_applicants(found.course)

  // The shortlists and the spans are freed here, before the graph's other tables are made.
  record: ProofOnly<Found<W>> = proof_only(found)
  moves = take found.moves
  prerequisites =
    find_prerequisites(take movers.shortlists, moves, take found.spans, past, record, source)

  StablePlans {
    applicant_count,
    opening_count,
    starting_plan: checkpoints[0].plan,
    roster,
    moves_by_rotation: rotations_with_ids(moves, roster, proof_only(record.course)),
    order: Order.new(prerequisites),
    holders,
    handovers: past.into_handovers(),
    checkpoints,
    course: proof_only(record.course),
  }
}

// Returns everyone who fills the opening in some stable plan, with the manager's favorite first.
// It's empty if the opening always stays vacant.
pub fn StablePlans.candidates(self, opening: Opening) -> [Applicant] {
  require Int(opening) < @opening_count
  claim every applicant: Applicant {
    result.has(applicant) == @rankings().allow([Placement { applicant, opening }])
  } by {
    theory.candidates_are_allowed(@course, Placement { applicant, opening })
  }

  claim @rankings().are_best_first(Int(opening), result)

  @holders.of(@roster, opening)
}

// Whether some stable plan gives this applicant this opening.
pub fn StablePlans.could_fill(self, applicant: Applicant, opening: Opening) -> Bool {
  claim result == @rankings().allow([Placement { applicant, opening }])

  proof theory.candidates_are_allowed(@course, Placement { applicant, opening })
  @holders.has(@roster, Placement { applicant, opening })
}

// Returns a stable plan that has all these placements. No other such plan is better for anyone on
// the favored side.
pub fn StablePlans.plan_with(self, placements: [Placement], favor: Side = :applicants) -> Plan
    fails Refusal {
  // It's refused just when no stable plan has them all.
  claim succeeds == @rankings().allow(placements)

  // The plan has them all, is stable, hires nobody twice and pairs only people who list each other.
  claim if succeeds { @rankings().honors(result.pairing(), placements) }
  claim every other: List<Applicant> {
    if succeeds and @rankings().honors(other, placements) {
      match favor {
        :applicants => @rankings().suits_applicants(result.pairing(), other)
        :managers => @rankings().suits_managers(result.pairing(), other)
      }
    }
  }

  claim if fails refusal { refusal.is_true(@rankings(), placements) }

  request = @check_request(placements)
  spec asked = request
  cut = request.favorite_cut(favor)
  chosen = @plan_at(cut)
  proof {
    cuts_give_extremes(@course, cut, chosen.pairing())
    prove makes_none(@course, chosen.pairing(), asked.undoing)
      and makes_at_least(@course, chosen.pairing(), asked.needed)
  }

  chosen
}

// Returns a stable plan that has all these placements, and gives each of these openings the hire
// that it has when managers are favored. Any other opening keeps the hire that it has when
// applicants are favored, unless no such plan lets it.
pub fn StablePlans.plan_favoring(self, openings: [Opening], placements: [Placement]) -> Plan
    fails Refusal {
  require every opening in openings { Int(opening) < @opening_count }

  // It's refused just when `plan_with` is, and for the same reason.
  claim succeeds == @rankings().allow(placements)
  claim if fails refusal {
    @plan_with(placements) fails refusal and @plan_with(placements, favor: :managers) fails refusal
  }

  claim if succeeds {
    @rankings().honors(result.pairing(), placements)
      and agree_on(result.pairing(), @plan_with(placements, favor: :managers).pairing(), openings)
  }

  // No other such plan is better for any applicant, or spares an opening that this one changes.
  claim every other: List<Applicant> {
    if @plan_with(placements) returns for_applicants {
      if succeeds
          and @rankings().honors(other, placements)
          and agree_on(other, result.pairing(), openings) {
        @rankings().suits_applicants(result.pairing(), other)
          and spares_as_many(result.pairing(), other, for_applicants.pairing())
      }
    }
  }

  // Just mixing the two sides' favorite plans could hire someone twice, or be unstable.
  for_managers = @plan_with(placements, favor: :managers)
  var wanted = copy placements
  for opening in openings {
    if for_managers.applicant_in(opening) is some(applicant) {
      wanted.push(Placement { applicant, opening })
    }
  }

  proof hires_fix_openings(@rankings(), wanted, placements, for_managers.pairing(), openings)
  chosen = @plan_with(wanted)
  proof middle_spares(@rankings(), chosen.pairing())
  chosen
}

// Returns everyone who fills the opening in some stable plan that has all these placements, with
// the manager's favorite first.
pub fn StablePlans.candidates_with(self, opening: Opening, placements: [Placement]) -> [Applicant]
    fails Refusal {
  from self
  require Int(opening) < @opening_count
  claim succeeds == @rankings().allow(placements)
  claim if succeeds {
    every applicant: Applicant {
      result.has(applicant) == @rankings().allow(placements + [Placement { applicant, opening }])
    }
  }

  claim if succeeds { @rankings().are_best_first(Int(opening), result) }
  claim if fails refusal { refusal.is_true(@rankings(), placements) }

  request = @check_request(placements)
  candidates = @holders.of(@roster, opening)
  if candidates.size <= 1 {
    proof sole_holder_fits(@course, placements, opening, candidates)
    return candidates
  }

  allowed = request.allowed()
  best = @holder_at(allowed, opening, candidates)
  worst = @holder_at(request.needed, opening, candidates)
  proof cut_has_plan(@course, request.needed)
  proof slice_is_exact(
    @course, request.needed, allowed, placements, opening, candidates, best, worst,
  )
  candidates[best..worst + 1]
}

// Returns who fills the opening in every stable plan that has all these placements, if anyone does.
// Each call goes through all the placements, so to ask about every opening, use `early_offers`.
pub fn StablePlans.sure_hires(self, opening: Opening, placements: [Placement]) -> [Applicant]
    fails Refusal {
  from self
  require Int(opening) < @opening_count
  claim succeeds == @rankings().allow(placements)
  claim if succeeds {
    result.size <= 1 and every applicant: Applicant {
      result.has(applicant) == @rankings().ensure(placements, Placement { applicant, opening })
    }
  }

  claim if fails refusal { refusal.is_true(@rankings(), placements) }

  // Every stable plan fills the same openings, so an only candidate can't lose it to a vacancy.
  candidates = @candidates_with(opening, placements)
  proof only_candidate_is_sure(@course, placements, opening, candidates)
  if candidates.size == 1 { candidates } else { candidates[..0] }
}

// Returns every opening's sure hires, in order of applicant. Those are the placements that are in
// every stable plan that has these ones.
pub fn StablePlans.early_offers(self, placements: [Placement]) -> List<Placement> fails Refusal {
  claim if succeeds {
    is_in_order(result)
      and every offer: Placement { result.has(offer) == @rankings().ensure(placements, offer) }
  }

  // It's refused just when `plan_with` is, and for the same reason.
  claim succeeds == @rankings().allow(placements)
  claim if fails refusal { @plan_with(placements) fails refusal }

  // Whoever has the same opening in both sides' favorite plans has it in all those between.
  request = @check_request(placements)
  allowed = request.allowed()
  for_applicants = @plan_at(request.needed)
  for_managers = @plan_at(allowed)
  proof cuts_give_extremes(@course, request.needed, for_applicants.pairing())
  proof cuts_give_extremes(@course, allowed, for_managers.pairing())
  proof extremes_share_sure_hires(
    @rankings(),
    placements,
    for_applicants.pairing(),
    for_managers.pairing(),
  )
  for_applicants.placements()
    .filter(held => for_managers.opening_of(held.applicant) == held.opening)
}

inline fn StablePlans.plan_at(self, cut: Cut) -> Plan {
  proved require cut.is_closed(@course)

  plan_at(@checkpoints, @moves_by_rotation, cut, @course)
}

// Returns which of an opening's several candidates has it in the cut's plan.
inline fn StablePlans.holder_at(self, cut: Cut, opening: Opening, candidates: [Applicant]) -> Size {
  proved require cut.is_closed(@course)
    and candidates.size > 0
    and are_candidates(@course, Int(opening), candidates)
  proved require @holders.are_placed_from(
    @holders.first_position(Int(opening)),
    opening,
    candidates,
  )
  claim candidates.get(result) is some(holder)
    and plan_of_cut(@course, cut).get(Int(opening)) == holder

  // Handover i passes the opening from its candidate i + 1 to its candidate i.
  (start, _) = @holders.positions_of(@roster, opening) else panic("it changes hands")
  at = @handovers[start + 1..start + candidates.size].partition_point(
    rotation => not cut.has(rotation)
  )
  proof {
    held = Placement { applicant: candidates[at], opening }
    (begin, end) =
      (@handovers.get(start + at + 1) else no_rotation, @handovers.get(start + at) else no_rotation)
    prove @course.is_stay(held, begin, end)
    cut_has_plan(@course, cut)
    theory.stay_has_neighbors(@course, held, begin, end)
    theory.stay_decides(@course, plan_of_cut(@course, cut), held, begin, end)
  }

  at
}

fn StablePlans.check_request(self, placements: [Placement]) -> Request fails Refusal {
  claim succeeds == @rankings().allow(placements)
  claim if succeeds { result.stands_for(@course, placements) }
  claim if fails refusal { refusal.is_true(@rankings(), placements) }

  (begins, ends) = @stays_of(placements)
  proof stays_decide(@course, placements, begins, ends)
  proof conflicts_are_true(@course, placements, begins, ends)
  Request.new(@order, placements, begins, ends, @course)
}

// A placement's stay is the rotation that begins it, and the one that ends it. This returns the
// beginnings, and then the ends.
simd fn StablePlans.stays_of(self, placements: [Placement]) -> (List<Rotation>, List<Rotation>)
    fails Refusal {
  claim if succeeds {
    stays_match(@course, placements, result.0, result.1, placements.size)
  }

  claim if fails refusal {
    refusal.is_true(@rankings(), placements) and not @rankings().allow(placements)
  }

  var begins = List.filled(placements.size, no_rotation), ends = copy begins
  for at, placement in placements {
    // Each placement so far has its two rotations, and the rest are still blank.
    invariant stays_match(@course, placements, begins, ends, at)
    invariant @rankings().allow_each(placements[..at])

    proof theory.candidates_are_allowed(@course, placement)
    if @holders.position(@roster, placement) is some(position) {
      (ends[at], begins[at]) = (@handovers[position], @handovers[position + 1])
    } else if @could_fill(placement.applicant, placement.opening) {
      proof theory.fixed_holder_has_stay(@course, placement)
    } else {
      fail :never_stable(placement)
    }
  }

  (begins, ends)
}

pub fn StablePlans.rotation_count(self) -> Size { @moves_by_rotation.count() }

// Returns the placements that a rotation makes. Each applicant takes the opening of the one after
// them, and the last takes the first's.
pub fn StablePlans.moves(self, rotation: Rotation) -> [Placement] {
  require Int(rotation) < @rotation_count()

  @moves_by_rotation.row(Int(rotation))
}

// Returns rotations that have to be made before this one, and which may have prerequisites of their
// own. Each set of rotations that has its members' prerequisites makes a different stable plan, and
// there are no others.
pub fn StablePlans.prerequisites(self, rotation: Rotation) -> [Rotation] {
  require Int(rotation) < @rotation_count()

  @order.earlier.row(Int(rotation))
}

// `chosen` says which rotations to make. This is whether it has its members' prerequisites.
pub spec fn StablePlans.can_make(self, chosen: [Bool]) -> Bool {
  chosen.size == @rotation_count() < unranked and every rotation, is_chosen in chosen {
    not is_chosen
      or every needed in @prerequisites(Rotation(rotation)) { chosen.get(Int(needed)) == true }
  }
}

// The starting plan, once the chosen rotations' moves have been made in order.
pub spec fn StablePlans.after(self, chosen: [Bool]) -> Pairing {
  is_chosen = chosen.last() else return @starting_plan.pairing()
  last = chosen.size - 1
  before = @after(chosen[..last])
  if is_chosen and last < min(@rotation_count(), unranked) {
    with_moves(before, @moves(Rotation(last)))
  } else {
    before
  }
}

// These three say that the graph, as a caller reads it, holds each stable plan once and no other.
pub proof fn graph_holds_only_stable_plans(plans: StablePlans, chosen: [Bool]) {
  require plans.can_make(chosen)
  claim plans.rankings().is_stable(plans.after(chosen))

  choice_has_plan(plans, chosen)
}

pub proof fn graph_holds_every_stable_plan(plans: StablePlans, pairing: Pairing) {
  require plans.rankings().is_stable(pairing)
  claim any chosen: List<Bool> { plans.can_make(chosen) and plans.after(chosen) == pairing }

  plan_has_choice(plans, pairing)
}

pub proof fn graph_holds_no_plan_twice(plans: StablePlans, one: [Bool], other: [Bool]) {
  require plans.can_make(one), plans.can_make(other), one != other
  claim plans.after(one) != plans.after(other)

  choice_has_plan(plans, one)
  choice_has_plan(plans, other)
}
