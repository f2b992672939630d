// A ranking has no ties.
part of stability

// The best offer among the first `count` openings.
spec fn Rankings.best_offer(self, pairing: Pairing, applicant: Applicant, count: Int) -> Int {
  opaque

  claim result == -1 or @admits(pairing, applicant, result)
  claim every opening in 0..count {
    not @admits(pairing, applicant, opening)
      or @wish(applicant, result) <= @wish(applicant, opening)
  }

  if count <= 0 { return -1 }
  earlier = @best_offer(pairing, applicant, count - 1)
  if @admits(pairing, applicant, count - 1)
      and @wish(applicant, count - 1) < @wish(applicant, earlier) {
    count - 1
  } else {
    earlier
  }
}

pub proof fn wishes_differ(rankings: Rankings, applicant: Applicant, one: Int, other: Int) {
  about rankings.wish(applicant, one), rankings.wish(applicant, other)
  claim if rankings.wish(applicant, one) == rankings.wish(applicant, other) < unranked {
    one == other
  }
}

pub proof fn ranks_differ(rankings: Rankings, opening: Int, one: Applicant, other: Applicant) {
  about rankings.rank(opening, one), rankings.rank(opening, other)
  claim if rankings.rank(opening, one) == rankings.rank(opening, other) < unranked { one == other }
}

pub proof fn job_is_best_offer(rankings: Rankings, pairing: Pairing, applicant: Applicant) {
  about rankings.is_stable(pairing), rankings.job(pairing, applicant)
  claim if rankings.is_stable(pairing) {
    rankings.is_best_offer(pairing, applicant, rankings.job(pairing, applicant))
  }
}

pub proof fn wishes_are_places(rankings: Rankings, applicant: Applicant) {
  spec choices = rankings.applicants[Int(applicant)]

  require applicant != nobody,
    Int(applicant) < rankings.applicants.size,
    rankings.managers.size < unranked
  require is_ranking_of_openings(choices, rankings.managers.size)

  claim choices.size < unranked
    and every at, opening in choices { rankings.wish(applicant, Int(opening)) == at }
  claim every opening in 0..rankings.managers.size {
    at = rankings.wish(applicant, opening)
    at == unranked or Int(choices[at]) == opening
  }

  pigeonhole_in_range(choices, id => Int(id), 0, rankings.managers.size)
}

pub proof fn ranks_are_places(rankings: Rankings, opening: Int) {
  spec favorites = rankings.managers[opening]

  require 0 <= opening < rankings.managers.size, rankings.applicants.size < unranked
  require is_ranking_of_applicants(favorites, rankings.applicants.size)

  claim favorites.size < unranked
  claim if rankings.seats_in(opening) > 0 {
    every at, applicant in favorites { rankings.rank(opening, applicant) == at }
  }

  claim every applicant: Applicant {
    at = rankings.rank(opening, applicant)
    at == unranked or favorites.get(at) == applicant
  }

  pigeonhole_in_range(favorites, id => Int(id), 0, rankings.applicants.size)
}
