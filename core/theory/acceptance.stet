// Why deferred acceptance ends at a stable plan, whatever the order of the proposals, and at the
// one that's worst for every manager (Gale and Shapley, 1962).
import ../ids { Applicant, nobody, unranked }
import ../stability { Pairing, Rankings, job_of }

// What both searches for the starting plan have to return.
pub spec fn is_start(rankings: Rankings, pairing: Pairing) -> Bool {
  rankings.is_stable(pairing)
    and every opening, holder in pairing { is_floor(rankings, opening, holder) }
}

// Whether every stable plan gives the opening this holder, or someone better.
pub spec fn is_floor(rankings: Rankings, opening: Int, holder: Applicant) -> Bool {
  opaque
  every other: List<Applicant> {
    not rankings.is_stable(other) or not rankings.manager_would_rather(other, holder, opening)
  }
}

// Whether the manager has left the applicant off, or has someone better.
pub spec fn turns_away(
  rankings: Rankings,
  opening: Int,
  holder: Applicant,
  applicant: Applicant,
) -> Bool {
  rank = rankings.rank(opening, applicant)
  rank == unranked or rankings.rank(opening, holder) < rank
}

// Whether the applicant's first `count` choices all turn them away.
pub spec fn has_passed(
  rankings: Rankings,
  pairing: Pairing,
  applicant: Applicant,
  count: Int,
) -> Bool {
  every opening, holder in pairing {
    rankings.wish(applicant, opening) >= min(count, unranked)
      or turns_away(rankings, opening, holder, applicant)
  }
}

// What's true of the hires that have been made, at any point of a search with single seats.
pub spec fn is_provisional(rankings: Rankings, pairing: Pairing) -> Bool {
  rankings.has_single_seats()
    and pairing.size == rankings.managers.size
    and every opening, holder in pairing {
      holder == nobody or is_earned(rankings, pairing, opening, holder)
    }
}

pub spec fn is_earned(
  rankings: Rankings,
  pairing: Pairing,
  opening: Int,
  holder: Applicant,
) -> Bool {
  rankings.list_each_other(holder, opening)
    and is_floor(rankings, opening, holder)
    and has_passed(rankings, pairing, holder, rankings.wish(holder, opening))
}

// Whether the applicant is hired, or has no choices left.
pub spec fn is_at_rest(rankings: Rankings, pairing: Pairing, applicant: Applicant) -> Bool {
  pairing.has(applicant) or has_passed(rankings, pairing, applicant, unranked)
}

pub proof fn accept(rankings: Rankings, pairing: Pairing, seeker: Applicant, opening: Int) {
  spec after = pairing.with_item_at(opening, seeker)

  require is_provisional(rankings, pairing), rankings.manager_would_rather(pairing, seeker, opening)
  require rankings.wish(seeker, opening) < unranked
  require has_passed(rankings, pairing, seeker, rankings.wish(seeker, opening))

  claim is_provisional(rankings, after)
  claim has_passed(rankings, after, pairing[opening], rankings.wish(pairing[opening], opening) + 1)

  // No stable plan gives the seeker a choice that they've passed, so they would upset one that gave
  // this manager someone worse.
  prove every other: List<Applicant> {
    if rankings.is_stable(other) { not rankings.manager_would_rather(other, seeker, opening) }
  } by {
    job = job_of(other, seeker)
    prove rankings.wish(seeker, job) <= rankings.wish(seeker, opening)
    unfold is_floor(rankings, job, pairing[job])
  }

  prove is_floor(rankings, opening, seeker)
}

pub proof fn rest_is_start(rankings: Rankings, pairing: Pairing) {
  require is_provisional(rankings, pairing)
  require every applicant: Applicant { is_at_rest(rankings, pairing, applicant) }
  claim is_start(rankings, pairing)

  prove every opening, holder in pairing { holder == nobody or job_of(pairing, holder) == opening }
}
