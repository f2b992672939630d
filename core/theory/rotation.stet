// What a rotation is, and why making one keeps a plan stable (Irving and Leather, 1986).
import ../ids { Applicant, Placement, nobody, unranked }
import ../stability { Jobs, Pairing, Rankings, has_placement, headcount, job_in }
import ./headcounts { one_count_changes }
import ./opposition { gains, is_next, is_open }

// The place after this one, in a circle of `size`.
pub spec fn next_around(at: Int, size: Int) -> Int {
  if at + 1 < size { at + 1 } else { 0 }
}

pub spec fn previous_around(at: Int, size: Int) -> Int {
  if at > 0 { at - 1 } else { size - 1 }
}

// Whether no two moves share an applicant or an opening.
pub spec fn are_apart(moves: [Placement]) -> Bool {
  every j, move in moves {
    move.applicant != nobody and every i in 0..j {
      moves[i].applicant != move.applicant and moves[i].opening != move.opening
    }
  }
}

// Whether each applicant is moving to the opening of the one after them.
pub spec fn is_circle(pairing: Pairing, moves: [Placement]) -> Bool {
  opaque

  claim if result { moves.size > 0 and are_apart(moves) }

  moves.size > 0 and are_apart(moves) and every at, move in moves {
    pairing.get(Int(move.opening)) == moves[next_around(at, moves.size)].applicant
  }
}

// Whether `after` is `before` with these moves made, and nothing else.
pub spec fn is_result(after: Pairing, before: Pairing, moves: [Placement]) -> Bool {
  after.size == before.size
    and (every move in moves { has_placement(after, move) })
    and every opening, holder in after {
      holder == before[opening] or any move in moves { Int(move.opening) == opening }
    }
}

// Whether `holder` is the least favorite of a newcomer and the hires who rank above `old_rank`.
pub spec fn is_successor(
  rankings: Rankings,
  jobs: Jobs,
  newcomer: Placement,
  old_rank: Int,
  holder: Applicant,
) -> Bool {
  opening = Int(newcomer.opening)
  rank = rankings.rank(opening, holder)
  rankings.rank(opening, newcomer.applicant) <= rank < old_rank
    and (holder == newcomer.applicant or job_in(jobs, holder) == opening)
    and every other: Applicant {
      job_in(jobs, other) != opening or not (rank < rankings.rank(opening, other) < old_rank)
    }
}

// Who holds an opening once a move has replaced its holder.
pub spec fn successor(rankings: Rankings, before: Pairing, move: Placement) -> Applicant {
  opaque
  spec opening = Int(move.opening)

  claim if rankings.has_single_seats() { result == move.applicant }
  claim if rankings.manager_would_rather(before, move.applicant, opening) {
    is_successor(
      rankings,
      rankings.jobs(before),
      move,
      rankings.rank(opening, before[opening]),
      result,
    )
  }

  if rankings.has_single_seats() { return move.applicant }
  old_rank = rankings.rank(Int(move.opening), before.get(Int(move.opening)) else nobody)
  least_favorite(rankings, rankings.jobs(before), move, old_rank, unranked)
}

// The successor, if only the first `count` applicants are looked at.
pub spec fn least_favorite(
  rankings: Rankings,
  jobs: Jobs,
  newcomer: Placement,
  old_rank: Int,
  count: Int,
) -> Applicant {
  opaque
  spec opening = Int(newcomer.opening)

  claim rankings.rank(opening, newcomer.applicant) <= rankings.rank(opening, result)
  claim result == newcomer.applicant
    or (job_in(jobs, result) == opening and rankings.rank(opening, result) < old_rank)
  claim every other: Applicant {
    if Int(other) < count <= unranked and job_in(jobs, other) == opening {
      not (rankings.rank(opening, result) < rankings.rank(opening, other) < old_rank)
    }
  }

  if not (0 < count <= unranked) { return newcomer.applicant }
  (earlier, next) =
    (least_favorite(rankings, jobs, newcomer, old_rank, count - 1), Applicant(count - 1))
  at = Int(newcomer.opening)
  is_lower = rankings.rank(at, earlier) < rankings.rank(at, next) < old_rank
  if is_lower and job_in(jobs, next) == at { next } else { earlier }
}

// `is_result` for any number of seats.
pub spec fn is_outcome(
  rankings: Rankings,
  after: Pairing,
  before: Pairing,
  moves: [Placement],
) -> Bool {
  after.size == before.size
    and (every move in moves {
      after.get(Int(move.opening)) == successor(rankings, before, move)
    })
    and every opening, holder in after {
      holder == before[opening] or any move in moves { Int(move.opening) == opening }
    }
}

pub spec fn outcome(rankings: Rankings, before: Pairing, moves: [Placement]) -> Pairing {
  opaque

  claim if is_circle(before, moves) { is_outcome(rankings, result, before, moves) }

  range_list(0, before.size).map(opening => {
    if moves.first_where(move => Int(move.opening) == opening) is some(move) {
      successor(rankings, before, move)
    } else {
      before[opening]
    }
  })
}

// Everyone's job, once these moves have been made.
pub spec fn moved(jobs: Jobs, moves: [Placement]) -> Jobs {
  opaque

  claim result.size == jobs.size
  claim every index, job in result {
    (job == jobs[index] and every move in moves { Int(move.applicant) != index })
      or any move in moves { Int(move.applicant) == index and Int(move.opening) == job }
  }

  range_list(0, jobs.size).map(index => {
    if moves.first_where(move => Int(move.applicant) == index) is some(move) {
      Int(move.opening)
    } else {
      jobs[index]
    }
  })
}

// A circle in which everyone moves to their next choice.
pub spec fn is_rotation(rankings: Rankings, pairing: Pairing, moves: [Placement]) -> Bool {
  is_circle(pairing, moves) and every move in moves {
    is_next(rankings, pairing, move.applicant, Int(move.opening))
  }
}

// Whether the movers hold, between them, just the openings that they're moving to.
pub spec fn is_shuffle(pairing: Pairing, moves: [Placement]) -> Bool {
  opaque
  are_apart(moves) and every move in moves {
    (any other in moves { pairing.get(Int(other.opening)) == move.applicant })
      and any other in moves { pairing.get(Int(move.opening)) == other.applicant }
  }
}

pub proof fn neighbors(pairing: Pairing, moves: [Placement], at: Int) {
  require is_circle(pairing, moves), 0 <= at < moves.size
  claim pairing.get(Int(moves[at].opening)) == moves[next_around(at, moves.size)].applicant
  claim pairing.get(Int(moves[previous_around(at, moves.size)].opening)) == moves[at].applicant
}

pub proof fn circle_is_shuffle(before: Pairing, moves: [Placement]) {
  require is_circle(before, moves)
  claim is_shuffle(before, moves)

  prove every at, move in moves {
    before.get(Int(moves[previous_around(at, moves.size)].opening)) == move.applicant
  }
}

// Whether `after` is what a rotation makes of a stable plan.
pub spec fn is_step(
  rankings: Rankings,
  before: Pairing,
  moves: [Placement],
  after: Pairing,
) -> Bool {
  rankings.is_stable(before)
    and is_rotation(rankings, before, moves)
    and is_outcome(rankings, after, before, moves)
}

// A mover leaves one of the rotation's openings as its holder, and nobody else leaves.
proof fn only_holders_move(
  rankings: Rankings,
  before: Pairing,
  moves: [Placement],
  after: Pairing,
  applicant: Applicant,
) {
  spec job = rankings.job(before, applicant)
  spec next = job_in(moved(rankings.jobs(before), moves), applicant)

  require is_step(rankings, before, moves, after)

  claim job_in(rankings.jobs(before), applicant) == job
  claim every move in moves {
    move.applicant != applicant or (Int(move.opening) == next and next != job)
  }

  claim next == job or any move in moves { move.applicant == applicant }
  claim (next != job) == (job >= 0 and before[job] == applicant and after[job] != applicant)

  prove every at, move in moves {
    move.applicant != applicant or job == Int(moves[previous_around(at, moves.size)].opening)
  }

  prove every at, move in moves {
    before[Int(move.opening)] == moves[next_around(at, moves.size)].applicant
      and gains(rankings, before, after, Int(move.opening))
  }
}

proof fn offer_stays_best(
  rankings: Rankings,
  before: Pairing,
  moves: [Placement],
  after: Pairing,
  applicant: Applicant,
) {
  spec next = job_in(moved(rankings.jobs(before), moves), applicant)

  require is_step(rankings, before, moves, after)

  claim rankings.is_best_offer(after, applicant, next)

  only_holders_move(rankings, before, moves, after, applicant)
  prove rankings.suits_managers(after, before)
}

proof fn seats_stay_filled(
  rankings: Rankings,
  before: Pairing,
  moves: [Placement],
  after: Pairing,
  opening: Int,
) {
  spec was = rankings.jobs(before)
  spec now = moved(was, moves)

  require is_step(rankings, before, moves, after), 0 <= opening < before.size

  claim headcount(now, opening) == headcount(was, opening)
  claim (after[opening] == nobody) == (before[opening] == nobody)
  claim after[opening] == nobody or job_in(now, after[opening]) == opening

  only_holders_move(rankings, before, moves, after, after[opening])
  if moves.find_where(move => Int(move.opening) == opening) is some(at) {
    (leaver, newcomer) = (Int(before[opening]), Int(moves[at].applicant))
    neighbors(before, moves, at)
    only_holders_move(rankings, before, moves, after, moves[at].applicant)
    prove was[leaver] == opening and now[leaver] != opening
    prove was[newcomer] != opening and now[newcomer] == opening
    (stayed, stay) = (was.with_item_at(leaver, -1), now.with_item_at(newcomer, -1))
    prove every index, job in stayed { (job == opening) == (stay[index] == opening) }

    one_count_changes(was, leaver, -1, opening)
    one_count_changes(now, newcomer, -1, opening)
  } else {
    prove every index, job in was { (job == opening) == (now[index] == opening) }
  }
}

pub proof fn rotation_keeps_stable(
  rankings: Rankings,
  before: Pairing,
  moves: [Placement],
  after: Pairing,
) {
  spec now = moved(rankings.jobs(before), moves)

  require is_step(rankings, before, moves, after)

  claim rankings.is_stable(after) and rankings.jobs(after) == now

  prove every applicant: Applicant {
    rankings.is_best_offer(after, applicant, job_in(now, applicant))
  } by {
    offer_stays_best(rankings, before, moves, after, applicant)
  }

  prove every opening, holder in after {
    headcount(now, opening) == headcount(rankings.jobs(before), opening)
      and (holder == nobody) == (before[opening] == nobody)
      and (holder == nobody or job_in(now, holder) == opening)
  } by {
    seats_stay_filled(rankings, before, moves, after, opening)
  }

  headcounts.stable_is_described(rankings, before)
  headcounts.described_is_stable(rankings, after, now)
}

// What a rotation does to one applicant.
pub proof fn job_after(
  rankings: Rankings,
  before: Pairing,
  moves: [Placement],
  after: Pairing,
  applicant: Applicant,
) {
  spec job = rankings.job(before, applicant)
  spec next = rankings.job(after, applicant)

  require is_step(rankings, before, moves, after)

  claim every move in moves {
    move.applicant != applicant or (Int(move.opening) == next and next != job)
  }

  claim next == job or any move in moves { move.applicant == applicant }
  claim (next != job) == (job >= 0 and before[job] == applicant and after[job] != applicant)

  only_holders_move(rankings, before, moves, after, applicant)
  rotation_keeps_stable(rankings, before, moves, after)
}

pub proof fn same_successor(rankings: Rankings, one: Pairing, other: Pairing, move: Placement) {
  spec opening = Int(move.opening)

  require rankings.is_stable(one), rankings.is_stable(other)
  require rankings.manager_would_rather(one, move.applicant, opening),
    one[opening] == other[opening]

  claim successor(rankings, one, move) == successor(rankings, other, move)

  (first, second) = (successor(rankings, one, move), successor(rankings, other, move))
  if first != move.applicant { opposition.holder_decides_hires(rankings, other, one, first) }

  // The same goes the other way, so neither ranks below the other.
  if second != move.applicant {
    opposition.holder_decides_hires(rankings, one, other, second)
  }
}

// Whether the plan gives the move's opening the holder that the move does, or someone better.
pub spec fn reaches(
  rankings: Rankings,
  before: Pairing,
  pairing: Pairing,
  move: Placement,
) -> Bool {
  not rankings.manager_would_rather(pairing, successor(rankings, before, move), Int(move.opening))
}

// No stable plan has a holder who ranks between an opening's holders before and after a rotation.
proof fn gain_reaches(
  rankings: Rankings,
  before: Pairing,
  moves: [Placement],
  other: Pairing,
  move: Placement,
) {
  require rankings.is_stable(before),
    rankings.is_stable(other),
    is_rotation(rankings, before, moves)
  require moves.has(move), gains(rankings, before, other, Int(move.opening))
  claim reaches(rankings, before, other, move)

  (after, opening) = (outcome(rankings, before, moves), Int(move.opening))
  rotation_keeps_stable(rankings, before, moves, after)
  if gains(rankings, other, after, opening) {
    // That holder would have had to pass this opening, while it was open to them.
    between = other[opening]
    opposition.holder_moves_down(rankings, other, after, opening)
    job_after(rankings, before, moves, after, between)
    prove is_open(rankings, before, between, opening)
    prove rankings.wish(between, opening) <= rankings.wish(between, rankings.job(after, between))
  }
}

// A stable plan that has begun on a rotation has made all of it.
pub proof fn all_or_nothing(
  rankings: Rankings,
  before: Pairing,
  moves: [Placement],
  other: Pairing,
  begun: Int,
) {
  require rankings.is_stable(before),
    rankings.is_stable(other),
    is_rotation(rankings, before, moves)
  require 0 <= begun < moves.size, gains(rankings, before, other, Int(moves[begun].opening))
  claim every move in moves { reaches(rankings, before, other, move) }

  gain_goes_around(rankings, before, moves, other, begun, moves.size - 1)
  prove every at, move in moves { reaches(rankings, before, other, move) } by {
    gain_goes_around(rankings, before, moves, other, 0, previous_around(at, moves.size))
    gain_reaches(rankings, before, moves, other, move)
  }
}

proof fn gain_goes_around(
  rankings: Rankings,
  before: Pairing,
  moves: [Placement],
  other: Pairing,
  begun: Int,
  at: Int,
) {
  require rankings.is_stable(before),
    rankings.is_stable(other),
    is_rotation(rankings, before, moves)
  require 0 <= begun <= at < moves.size, gains(rankings, before, other, Int(moves[begun].opening))
  decreases at
  claim gains(rankings, before, other, Int(moves[next_around(at, moves.size)].opening))

  if at > begun {
    gain_goes_around(rankings, before, moves, other, begun, at - 1)
  }

  opposition.gain_spreads(
    rankings,
    before,
    other,
    Int(moves[at].opening),
    Int(moves[next_around(at, moves.size)].opening),
  )
}
