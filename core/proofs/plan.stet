// Why a plan's two sides agree again after a circle of hires.
part of plan

spec fn points_back(side: [u32?], other: [u32?]) -> Bool {
  every index, partner in side {
    if partner is some(id) { other.get(id) is some(some(back)) and back == index }
  }
}

spec fn pairing_from(holders: [u32?]) -> Pairing {
  holders.map(holder => Applicant(holder else u32(nobody)))
}

// Whether the two sides are the plan's, with the first `count` of these hires written over them.
spec fn has_hired(
  holders: Pages,
  openings: Pages,
  plan: Plan,
  hires: [Placement],
  count: Int,
) -> Bool {
  holders.size == plan.holders.size
    and openings.size == plan.openings.size
    and count <= hires.size
    and (every at in 0..count {
      Placement { applicant, opening } = hires[at]
      Int(opening) < holders.size
        and holders.ids()[Int(opening)] == u32(applicant)
        and Int(applicant) < openings.size
        and openings.ids()[Int(applicant)] == u32(opening)
    })
    and (every opening, id in holders.ids() {
      id == plan.holders.ids()[opening] or any at in 0..count { Int(hires[at].opening) == opening }
    })
    and every applicant, id in openings.ids() {
      id == plan.openings.ids()[applicant]
        or any at in 0..count { Int(hires[at].applicant) == applicant }
    }
}

// The placements that a rotation's applicants leave.
spec fn left_by(moves: [Placement]) -> [Placement] {
  range_list(0, moves.size).map(at => Placement {
    applicant: moves[at].applicant,
    opening: moves[previous_around(at, moves.size)].opening,
  })
}

proof fn undoing_is_shuffle(before: Pairing, moves: [Placement], after: Pairing) {
  spec left = left_by(moves)

  require is_circle(before, moves), is_result(after, before, moves)

  claim is_shuffle(after, left) and is_result(before, after, left)

  prove every at, move in moves {
    left[rotation.next_around(at, moves.size)].opening == move.opening
      and left[at].applicant == move.applicant
  }
}

proof fn shuffle_is_in_range(plan: Plan, hires: [Placement]) {
  require is_shuffle(plan.pairing(), hires)
  claim rotation.are_apart(hires)
  claim every held in hires {
    Int(held.opening) < plan.holders.size and Int(held.applicant) < plan.openings.size
  }
}

proof fn sides_agree_again(holders: Pages, openings: Pages, plan: Plan, hires: [Placement]) {
  require is_shuffle(plan.pairing(), hires), has_hired(holders, openings, plan, hires, hires.size)
  claim points_back(holders.ids(), openings.ids()) and points_back(openings.ids(), holders.ids())
  claim is_result(pairing_from(holders.ids()), plan.pairing(), hires)
}
