// From one stable plan to another, a manager only gains where their holder loses (Knuth, 1976). So
// an opening can only change hands if its holder's next choice can.
import ../ids { Applicant, nobody, unranked }
import ../stability { Pairing, Rankings, job_of }

// Whether the applicant would take the opening, and its manager would rather have them.
pub spec fn is_open(
  rankings: Rankings,
  pairing: Pairing,
  applicant: Applicant,
  opening: Int,
) -> Bool {
  rankings.wish(applicant, opening) < unranked
    and rankings.manager_would_rather(pairing, applicant, opening)
}

pub spec fn has_none_open(
  rankings: Rankings,
  pairing: Pairing,
  applicant: Applicant,
  count: Int,
) -> Bool {
  every opening in 0..pairing.size {
    not is_open(rankings, pairing, applicant, opening) or rankings.wish(applicant, opening) >= count
  }
}

// Whether this is the first opening on the applicant's list that's open to them.
pub spec fn is_next(
  rankings: Rankings,
  pairing: Pairing,
  applicant: Applicant,
  opening: Int,
) -> Bool {
  is_open(rankings, pairing, applicant, opening)
    and has_none_open(rankings, pairing, applicant, rankings.wish(applicant, opening))
}

// Whether the opening's manager likes `other` better.
pub spec fn gains(rankings: Rankings, pairing: Pairing, other: Pairing, opening: Int) -> Bool {
  0 <= opening < other.size and rankings.manager_would_rather(pairing, other[opening], opening)
}

// Whether no stable plan gives the opening someone better than this holder.
pub spec fn is_ceiling(rankings: Rankings, opening: Int, holder: Applicant) -> Bool {
  opaque
  every other: List<Applicant> {
    if rankings.is_stable(other) and 0 <= opening < other.size {
      rankings.rank(opening, other[opening]) >= rankings.rank(opening, holder)
    }
  }
}

// Whether no stable plan gives the applicant a later choice than their first `count`.
pub spec fn stops_within(rankings: Rankings, applicant: Applicant, count: Int) -> Bool {
  opaque
  every other: List<Applicant> {
    not rankings.is_stable(other) or every opening, holder in other {
      holder == nobody or holder != applicant or rankings.wish(applicant, opening) < count
    }
  }
}

// Each gainer's new holder came from another gainer. There are only so many of those, so each
// gainer's old holder went to one too.
pub proof fn holder_moves_down(rankings: Rankings, pairing: Pairing, other: Pairing, opening: Int) {
  require rankings.is_stable(pairing),
    rankings.is_stable(other),
    gains(rankings, pairing, other, opening)
  claim is_open(rankings, pairing, pairing[opening], job_of(other, pairing[opening]))

  gainers = gainers_below(rankings, pairing, other, pairing.size)

  // Sources are gainers too.
  prove every each in gainers { gainers.has(source_of(pairing, other, each)) } by {
    gain_has_source(rankings, pairing, other, each)
  }

  // No two gainers have the same source.
  prove every j, each in gainers {
    every i in 0..j {
      source_of(pairing, other, gainers[i]) != source_of(pairing, other, each)
    }
  } by {
    gain_has_source(rankings, pairing, other, each)
  }

  pigeonhole(gainers, each => source_of(pairing, other, each), gainers)
  prove gainers.has(opening)
}

spec fn gainers_below(rankings: Rankings, pairing: Pairing, other: Pairing, end: Int) -> [Int] {
  opaque

  claim every j, each in result {
    each < end and gains(rankings, pairing, other, each) and every i in 0..j { result[i] < each }
  }

  claim every each in 0..end {
    not gains(rankings, pairing, other, each) or result.has(each)
  }

  if end <= 0 { return [] }
  earlier = gainers_below(rankings, pairing, other, end - 1)
  if gains(rankings, pairing, other, end - 1) { earlier + [end - 1] } else { earlier }
}

// Where an opening's holder in `other` works in `pairing`.
spec fn source_of(pairing: Pairing, other: Pairing, opening: Int) -> Int {
  job_of(pairing, other.get(opening) else nobody)
}

proof fn gain_has_source(rankings: Rankings, pairing: Pairing, other: Pairing, opening: Int) {
  require rankings.is_stable(pairing),
    rankings.is_stable(other),
    gains(rankings, pairing, other, opening)
  claim gains(rankings, pairing, other, source_of(pairing, other, opening))

  prove not rankings.applicant_would_rather(pairing, other[opening], opening)
  prove rankings.applicant_would_rather(other, other[opening], source_of(pairing, other, opening))
}

pub proof fn gain_spreads(
  rankings: Rankings,
  pairing: Pairing,
  other: Pairing,
  opening: Int,
  next: Int,
) {
  require rankings.is_stable(pairing),
    rankings.is_stable(other),
    gains(rankings, pairing, other, opening)
  require is_next(rankings, pairing, pairing[opening], next)
  claim not rankings.manager_would_rather(other, pairing[opening], next)
  claim rankings.wish(pairing[opening], next)
    <= rankings.wish(pairing[opening], job_of(other, pairing[opening]))

  holder_moves_down(rankings, pairing, other, opening)
}

pub proof fn dead_end_is_ceiling(rankings: Rankings, pairing: Pairing, opening: Int) {
  require rankings.is_stable(pairing), 0 <= opening < pairing.size
  require has_none_open(rankings, pairing, pairing[opening], unranked)
  claim is_ceiling(rankings, opening, pairing[opening])

  prove every other: List<Applicant> {
    if rankings.is_stable(other) { not gains(rankings, pairing, other, opening) }
  } by {
    holder_moves_down(rankings, pairing, other, opening)
  }
}

pub proof fn ceiling_spreads(rankings: Rankings, pairing: Pairing, opening: Int, next: Int) {
  require rankings.is_stable(pairing), 0 <= opening < pairing.size
  require is_next(rankings, pairing, pairing[opening], next),
    is_ceiling(rankings, next, pairing[next])
  claim is_ceiling(rankings, opening, pairing[opening])

  prove every other: List<Applicant> {
    if rankings.is_stable(other) { not gains(rankings, pairing, other, opening) }
  } by {
    gain_spreads(rankings, pairing, other, opening, next)
    unfold is_ceiling(rankings, next, pairing[next])
  }
}

pub proof fn nobody_passes_ceiling(
  rankings: Rankings,
  pairing: Pairing,
  applicant: Applicant,
  opening: Int,
) {
  require is_open(rankings, pairing, applicant, opening),
    is_ceiling(rankings, opening, pairing[opening])
  claim stops_within(rankings, applicant, rankings.wish(applicant, opening))

  unfold is_ceiling(rankings, opening, pairing[opening])
}
