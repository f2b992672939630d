// One hiring plan, which can be read from either side.
import ./ids { Applicant, Opening, Placement, nobody, nowhere, unranked }
import ./pages { Pages }
import ./stability { Pairing, has_placement, hires_nobody_twice, job_of }
import ./theory/rotation { circle_is_shuffle, is_circle, is_result, is_shuffle, previous_around }

part proofs/plan

pub type Plan { holders: Pages, openings: Pages }
  claim @holders.size < unranked and @openings.size < unranked
  // Each side points back at the other, so no applicant has two openings and no opening has two
  // people.
  claim points_back(@holders.ids(), @openings.ids())
    and points_back(@openings.ids(), @holders.ids())

pub Plan is Equal

// The plan as claims see it. Each way to read a plan claims to agree with this.
pub spec fn Plan.pairing(self) -> Pairing {
  opaque

  claim result.size == @holders.size and hires_nobody_twice(result)

  pairing_from(@holders.ids())
}

// These four aren't methods, so that the package's users can't make or change a plan.
pub fn plan_of(holders: [Applicant], applicant_count: Size) -> Plan {
  proved require hires_nobody_twice(holders)
    and holders.size < unranked
    and applicant_count < unranked
  claim result.pairing() == holders

  var openings = List.filled(applicant_count, nowhere)
  for index, holder in holders {
    invariant every done in 0..index {
      holders[done] == nobody or openings.get(Int(holders[done])) == Opening(done)
    }

    invariant every applicant, opening in openings {
      opening == nowhere or holders.get(Int(opening)) == Applicant(applicant)
    }

    if holder != nobody { openings[Int(holder)] = Opening(index) }
  }

  Plan {
    holders: Pages.filled_by(holders.size, u32(applicant_count), at => {
      if holders[at] == nobody { none } else { u32(holders[at]) }
    }),
    openings: Pages.filled_by(applicant_count, u32(holders.size), at => {
      if openings[at] == nowhere { none } else { u32(openings[at]) }
    }),
  }
}

pub fn copy_of(plan: Plan) -> Plan {
  claim identical(result, plan)

  Plan { holders: plan.holders.copied(), openings: plan.openings.copied() }
}

// Gives each applicant the opening of the one after them.
pub fn rotate(edit plan: Plan, moves: [Placement]) {
  proved require is_circle(plan.pairing(), moves)
  claim is_result(plan.pairing(), (old plan).pairing(), moves)

  proof circle_is_shuffle(plan.pairing(), moves)
  proof shuffle_is_in_range(plan, moves)
  for at, move in moves {
    invariant has_hired(plan.holders, plan.openings, old plan, moves, at)

    hire(edit plan.holders, edit plan.openings, move)
  }

  proof sides_agree_again(plan.holders, plan.openings, old plan, moves)
}

// Gives each applicant back the opening that the one before them took, which restores `before`.
pub fn undo(edit plan: Plan, moves: [Placement], before: ProofOnly<Pairing>) {
  proved require is_circle(before, moves) and is_result(plan.pairing(), before, moves)
  claim plan.pairing() == before

  proof undoing_is_shuffle(before, moves, plan.pairing())
  proof shuffle_is_in_range(plan, left_by(moves))
  var previous = moves[moves.size - 1]
  for at, move in moves {
    invariant previous == moves[previous_around(at, moves.size)]
    invariant has_hired(plan.holders, plan.openings, old plan, left_by(moves), at)

    left = Placement { applicant: move.applicant, opening: previous.opening }
    prove left == left_by(moves)[at]
    hire(edit plan.holders, edit plan.openings, left)
    previous = move
  }

  proof sides_agree_again(plan.holders, plan.openings, old plan, left_by(moves))
}

// The sides only agree again once all of a rotation's moves have been made.
inline fn hire(edit holders: Pages, edit openings: Pages, placement: Placement) {
  proved require Int(placement.opening) < holders.size and Int(placement.applicant) < openings.size

  holders.set(Int(placement.opening), u32(placement.applicant))
  openings.set(Int(placement.applicant), u32(placement.opening))
}

// Returns none if the applicant isn't hired.
pub fn Plan.opening_of(self, applicant: Applicant) -> Opening? {
  require Int(applicant) < @openings.size
  claim every opening: Opening {
    (result == opening) == has_placement(@pairing(), Placement { applicant, opening })
  }

  Opening(try @openings.at(Int(applicant)))
}

// Returns none if the opening stays vacant.
pub fn Plan.applicant_in(self, opening: Opening) -> Applicant? {
  require Int(opening) < @holders.size
  claim every applicant: Applicant {
    (result == applicant) == has_placement(@pairing(), Placement { applicant, opening })
  }

  Applicant(try @holders.at(Int(opening)))
}

// Lists everyone who is hired, in order of applicant.
pub fn Plan.placements(self) -> List<Placement> {
  claim every placement in result { @opening_of(placement.applicant) == placement.opening }
  claim is_in_order(result)
  claim result.size == @hired_count()
  claim every placement: Placement {
    result.has(placement) == has_placement(@pairing(), placement)
  }

  var placements = List<Placement>()
  placements.reserve(min(@openings.size, @holders.size))
  for index in 0..@openings.size {
    invariant is_in_order(placements)
    invariant every held: Placement {
      placements.has(held)
        == (Int(held.applicant) < index
          and @openings.ids()[Int(held.applicant)] == u32(held.opening))
    }

    opening = Opening(@openings.at(index) else continue)
    placements.push(Placement { applicant: Applicant(index), opening })
  }

  placements
}

spec fn Plan.hired_count(self) -> Int { @openings.ids().count(opening => opening is not none) }

// Whether the applicants ascend, so that none appears twice.
pub spec fn is_in_order(placements: [Placement]) -> Bool {
  every j in 0..placements.size {
    every i in 0..j { placements[i].applicant < placements[j].applicant }
  }
}
