// What a rotation is, and why making one keeps a plan stable (Irving and Leather, 1986).
import ../ids { Applicant, Placement, nobody }
import ../stability { Pairing, Rankings, has_placement, hires_nobody_twice, job_of }
import ./opposition { gains, is_next }

// The place after this one, in a circle of `size`.
pub spec fn next_around(at: Int, size: Int) -> Int {
  if at + 1 < size { at + 1 } else { 0 }
}

pub spec fn previous_around(at: Int, size: Int) -> Int {
  if at > 0 { at - 1 } else { size - 1 }
}

// Whether no two moves share an applicant or an opening.
pub spec fn are_apart(moves: [Placement]) -> Bool {
  every j, move in moves {
    move.applicant != nobody and every i in 0..j {
      moves[i].applicant != move.applicant and moves[i].opening != move.opening
    }
  }
}

// Whether each applicant is moving to the opening of the one after them.
pub spec fn is_circle(pairing: Pairing, moves: [Placement]) -> Bool {
  opaque

  claim if result { moves.size > 0 and are_apart(moves) }

  moves.size > 0 and are_apart(moves) and every at, move in moves {
    pairing.get(Int(move.opening)) == moves[next_around(at, moves.size)].applicant
  }
}

// Whether `after` is `before` with these moves made, and nothing else.
pub spec fn is_result(after: Pairing, before: Pairing, moves: [Placement]) -> Bool {
  after.size == before.size
    and (every move in moves { has_placement(after, move) })
    and every opening, holder in after {
      holder == before[opening] or any move in moves { Int(move.opening) == opening }
    }
}

// A circle in which everyone moves to their next choice.
pub spec fn is_rotation(rankings: Rankings, pairing: Pairing, moves: [Placement]) -> Bool {
  is_circle(pairing, moves) and every move in moves {
    is_next(rankings, pairing, move.applicant, Int(move.opening))
  }
}

// Whether the movers hold, between them, just the openings that they're moving to.
pub spec fn is_shuffle(pairing: Pairing, moves: [Placement]) -> Bool {
  opaque
  are_apart(moves) and every move in moves {
    (any other in moves { pairing.get(Int(other.opening)) == move.applicant })
      and any other in moves { pairing.get(Int(move.opening)) == other.applicant }
  }
}

pub proof fn neighbors(pairing: Pairing, moves: [Placement], at: Int) {
  require is_circle(pairing, moves), 0 <= at < moves.size
  claim pairing.get(Int(moves[at].opening)) == moves[next_around(at, moves.size)].applicant
  claim pairing.get(Int(moves[previous_around(at, moves.size)].opening)) == moves[at].applicant
}

pub proof fn rotation_keeps_stable(
  rankings: Rankings,
  before: Pairing,
  moves: [Placement],
  after: Pairing,
) {
  require rankings.is_stable(before),
    is_rotation(rankings, before, moves),
    is_result(after, before, moves)
  claim rankings.is_stable(after)

  prove rankings.suits_managers(after, before)

  // Every mover's old opening has gone to someone else.
  prove every at, move in moves { after.get(job_of(before, move.applicant)) != move.applicant } by {
    neighbors(before, moves, at)
  }

  prove hires_nobody_twice(after)

  // Whoever loses their opening is a mover.
  prove every at, move in moves {
    is_next(rankings, before, before[Int(move.opening)], job_of(after, before[Int(move.opening)]))
  } by {
    neighbors(before, moves, at)
  }

  prove every opening, holder in before {
    holder == nobody
      or job_of(after, holder) == opening
      or is_next(rankings, before, holder, job_of(after, holder))
  }
}

// Whether the plan gives the move's opening that applicant, or someone better.
pub spec fn reaches(rankings: Rankings, pairing: Pairing, move: Placement) -> Bool {
  not rankings.manager_would_rather(pairing, move.applicant, Int(move.opening))
}

// A stable plan that has begun on a rotation has made all of it.
pub proof fn all_or_nothing(
  rankings: Rankings,
  before: Pairing,
  moves: [Placement],
  other: Pairing,
  begun: Int,
) {
  require rankings.is_stable(before),
    rankings.is_stable(other),
    is_rotation(rankings, before, moves)
  require 0 <= begun < moves.size, gains(rankings, before, other, Int(moves[begun].opening))
  claim every move in moves { reaches(rankings, other, move) }

  reach_spreads(rankings, before, moves, other, begun, moves.size - 1)
  prove every at, move in moves { reaches(rankings, other, move) } by {
    reach_spreads(rankings, before, moves, other, 0, previous_around(at, moves.size))
  }
}

proof fn reach_spreads(
  rankings: Rankings,
  before: Pairing,
  moves: [Placement],
  other: Pairing,
  begun: Int,
  at: Int,
) {
  require rankings.is_stable(before),
    rankings.is_stable(other),
    is_rotation(rankings, before, moves)
  require 0 <= begun <= at < moves.size, gains(rankings, before, other, Int(moves[begun].opening))
  decreases at
  claim reaches(rankings, other, moves[next_around(at, moves.size)])

  if at > begun { reach_spreads(rankings, before, moves, other, begun, at - 1) }
  opposition.gain_spreads(
    rankings,
    before,
    other,
    Int(moves[at].opening),
    Int(moves[next_around(at, moves.size)].opening),
  )
}
