// From one stable plan to another, a manager only gains where their holder loses (Knuth, 1976). So
// an opening can only change hands if its holder's next choice can.
import ../ids { Applicant, nobody, unranked }
import ../stability { Jobs, Pairing, Rankings, headcount }
import ./headcounts { hires_all_of, holder_shows_count, is_part_of, part_is_smaller }

// Whether the applicant would take the opening, and its manager would rather have them.
pub spec fn is_open(
  rankings: Rankings,
  pairing: Pairing,
  applicant: Applicant,
  opening: Int,
) -> Bool {
  rankings.wish(applicant, opening) < unranked
    and rankings.manager_would_rather(pairing, applicant, opening)
}

pub spec fn has_none_open(
  rankings: Rankings,
  pairing: Pairing,
  applicant: Applicant,
  count: Int,
) -> Bool {
  every opening in 0..pairing.size {
    not is_open(rankings, pairing, applicant, opening) or rankings.wish(applicant, opening) >= count
  }
}

// Whether this is the first opening on the applicant's list that's open to them.
pub spec fn is_next(
  rankings: Rankings,
  pairing: Pairing,
  applicant: Applicant,
  opening: Int,
) -> Bool {
  is_open(rankings, pairing, applicant, opening)
    and has_none_open(rankings, pairing, applicant, rankings.wish(applicant, opening))
}

// Whether the opening's manager likes `other` better.
pub spec fn gains(rankings: Rankings, pairing: Pairing, other: Pairing, opening: Int) -> Bool {
  0 <= opening < other.size and rankings.manager_would_rather(pairing, other[opening], opening)
}

// Whether no stable plan gives the opening someone better than this holder.
pub spec fn is_ceiling(rankings: Rankings, opening: Int, holder: Applicant) -> Bool {
  opaque
  every other: List<Applicant> {
    if rankings.is_stable(other) and 0 <= opening < other.size {
      rankings.rank(opening, other[opening]) >= rankings.rank(opening, holder)
    }
  }
}

// Whether no stable plan gives the applicant a later choice than their first `count`.
pub spec fn stops_within(rankings: Rankings, applicant: Applicant, count: Int) -> Bool {
  opaque
  every other: List<Applicant> {
    job = rankings.job(other, applicant)
    not rankings.is_stable(other) or job == -1 or rankings.wish(applicant, job) < count
  }
}

// Whether `better` gives each applicant whichever of their two jobs they like better.
spec fn is_better_of(rankings: Rankings, better: Jobs, pairing: Pairing, other: Pairing) -> Bool {
  better.size == min(rankings.applicants.size, unranked) and every index, job in better {
    applicant = Applicant(index)
    (one, two) = (rankings.job(pairing, applicant), rankings.job(other, applicant))
    (job == one or job == two)
      and rankings.wish(applicant, job) <= rankings.wish(applicant, one)
      and rankings.wish(applicant, job) <= rankings.wish(applicant, two)
  }
}

spec fn better_of(rankings: Rankings, pairing: Pairing, other: Pairing) -> Jobs {
  opaque

  claim is_better_of(rankings, result, pairing, other)

  range_list(0, min(rankings.applicants.size, unranked)).map(index => {
    applicant = Applicant(index)
    one = rankings.job(pairing, applicant)
    if rankings.applicant_would_rather(other, applicant, one) {
      one
    } else {
      rankings.job(other, applicant)
    }
  })
}

// Whoever works at an opening in `better` does in the plan where its holder is no better.
proof fn better_is_part(
  rankings: Rankings,
  better: Jobs,
  pairing: Pairing,
  other: Pairing,
  opening: Int,
) {
  require rankings.is_stable(pairing), rankings.is_stable(other), 0 <= opening < other.size
  require is_better_of(rankings, better, pairing, other),
    not gains(rankings, pairing, other, opening)
  claim is_part_of(better, rankings.jobs(other), opening)
}

// So no opening has more people in `better`. But nobody is left out of it, so each has as many.
proof fn better_fills_alike(rankings: Rankings, better: Jobs, pairing: Pairing, other: Pairing) {
  spec jobs = rankings.jobs(other)

  require rankings.is_stable(pairing), rankings.is_stable(other)
  require is_better_of(rankings, better, pairing, other)

  claim every opening in 0..other.size { headcount(better, opening) == headcount(jobs, opening) }
  claim hires_all_of(jobs, better, other.size)

  prove every opening in 0..other.size {
    headcount(better, opening) <= headcount(jobs, opening)
  } by {
    if gains(rankings, pairing, other, opening) {
      part_is_smaller(better, rankings.jobs(pairing), opening)
      holder_shows_count(rankings, pairing, opening)
      holder_shows_count(rankings, other, opening)
    } else {
      better_is_part(rankings, better, pairing, other, opening)
    }
  }

  headcounts.counts_agree(better, jobs, other.size)
}

// Every stable plan fills as many of an opening's seats (Roth, 1984).
pub proof fn headcounts_stay(rankings: Rankings, pairing: Pairing, other: Pairing, opening: Int) {
  require rankings.is_stable(pairing), rankings.is_stable(other), 0 <= opening < other.size
  claim headcount(rankings.jobs(pairing), opening) == headcount(rankings.jobs(other), opening)
  claim (pairing[opening] == nobody) == (other[opening] == nobody)

  better = better_of(rankings, pairing, other)
  better_fills_alike(rankings, better, pairing, other)
  better_fills_alike(rankings, better, other, pairing)
}

// Whoever does worse in `other` is still hired there, by a manager who does better.
pub proof fn loss_is_gain(rankings: Rankings, pairing: Pairing, other: Pairing, loser: Applicant) {
  spec job = rankings.job(other, loser)

  require rankings.is_stable(pairing), rankings.is_stable(other)
  require rankings.applicant_would_rather(other, loser, rankings.job(pairing, loser))

  claim gains(rankings, pairing, other, job) and is_open(rankings, pairing, loser, job)

  better = better_of(rankings, pairing, other)
  better_fills_alike(rankings, better, pairing, other)
  if not gains(rankings, pairing, other, job) {
    // Then `better` would have only the opening's other hires, and so too few.
    better_is_part(rankings, better, pairing, other, job)
    part_is_smaller(better, rankings.jobs(other), job)
  }
}

pub proof fn holder_moves_down(rankings: Rankings, pairing: Pairing, other: Pairing, opening: Int) {
  spec holder = pairing[opening]

  require rankings.is_stable(pairing),
    rankings.is_stable(other),
    gains(rankings, pairing, other, opening)

  claim is_open(rankings, pairing, holder, rankings.job(other, holder))
  claim gains(rankings, pairing, other, rankings.job(other, holder))

  headcounts_stay(rankings, pairing, other, opening)
  if rankings.applicant_would_rather(other, holder, opening) {
    // The holder did worse, so another manager gained them.
    loss_is_gain(rankings, pairing, other, holder)
  } else {
    // Had they done better, this manager would have done worse.
    loss_is_gain(rankings, other, pairing, holder)
  }
}

// An opening that has the same holder in two stable plans has the same hires.
pub proof fn holder_decides_hires(
  rankings: Rankings,
  pairing: Pairing,
  other: Pairing,
  applicant: Applicant,
) {
  spec job = rankings.job(other, applicant)

  require rankings.is_stable(pairing), rankings.is_stable(other)
  require job >= 0, pairing[job] == other[job]

  claim rankings.job(pairing, applicant) == job

  if rankings.applicant_would_rather(other, applicant, rankings.job(pairing, applicant)) {
    loss_is_gain(rankings, pairing, other, applicant)
  }
}

pub proof fn gain_spreads(
  rankings: Rankings,
  pairing: Pairing,
  other: Pairing,
  opening: Int,
  next: Int,
) {
  require rankings.is_stable(pairing),
    rankings.is_stable(other),
    gains(rankings, pairing, other, opening)
  require is_next(rankings, pairing, pairing[opening], next)
  claim gains(rankings, pairing, other, next)
  claim rankings.wish(pairing[opening], next)
    <= rankings.wish(pairing[opening], rankings.job(other, pairing[opening]))

  holder_moves_down(rankings, pairing, other, opening)
}

pub proof fn dead_end_is_ceiling(rankings: Rankings, pairing: Pairing, opening: Int) {
  require rankings.is_stable(pairing), 0 <= opening < pairing.size
  require has_none_open(rankings, pairing, pairing[opening], unranked)
  claim is_ceiling(rankings, opening, pairing[opening])

  prove every other: List<Applicant> {
    if rankings.is_stable(other) { not gains(rankings, pairing, other, opening) }
  } by {
    holder_moves_down(rankings, pairing, other, opening)
  }
}

pub proof fn ceiling_spreads(rankings: Rankings, pairing: Pairing, opening: Int, next: Int) {
  require rankings.is_stable(pairing), 0 <= opening < pairing.size
  require is_next(rankings, pairing, pairing[opening], next),
    is_ceiling(rankings, next, pairing[next])
  claim is_ceiling(rankings, opening, pairing[opening])

  prove every other: List<Applicant> {
    if rankings.is_stable(other) { not gains(rankings, pairing, other, opening) }
  } by {
    gain_spreads(rankings, pairing, other, opening, next)
  }
}

pub proof fn nobody_passes_ceiling(
  rankings: Rankings,
  pairing: Pairing,
  applicant: Applicant,
  opening: Int,
) {
  require rankings.has_single_seats()
  require is_open(rankings, pairing, applicant, opening),
    is_ceiling(rankings, opening, pairing[opening])
  claim stops_within(rankings, applicant, rankings.wish(applicant, opening))
}
