// A ranking has no ties.
part of stability

pub proof fn wishes_differ(rankings: Rankings, applicant: Applicant, one: Int, other: Int) {
  about rankings.wish(applicant, one), rankings.wish(applicant, other)
  claim if rankings.wish(applicant, one) == rankings.wish(applicant, other) < unranked {
    one == other
  }
}

pub proof fn ranks_differ(rankings: Rankings, opening: Int, one: Applicant, other: Applicant) {
  about rankings.rank(opening, one), rankings.rank(opening, other)
  claim if rankings.rank(opening, one) == rankings.rank(opening, other) < unranked { one == other }
}

// What one entry of an applicant's list says about their wishes, even if the list has repeats.
pub proof fn wish_at(rankings: Rankings, applicant: Applicant, at: Int) {
  spec choices = rankings.applicants[Int(applicant)]

  require applicant != nobody, Int(applicant) < rankings.applicants.size, 0 <= at < choices.size

  claim rankings.wish(applicant, Int(choices[at])) <= at
  claim every opening in 0..rankings.managers.size {
    if rankings.wish(applicant, opening) == at < unranked { opening == Int(choices[at]) }
  }
}

pub proof fn wishes_are_places(rankings: Rankings, applicant: Applicant) {
  spec choices = rankings.applicants[Int(applicant)]

  require applicant != nobody,
    Int(applicant) < rankings.applicants.size,
    rankings.managers.size < unranked
  require is_ranking_of_openings(choices, rankings.managers.size)

  claim choices.size < unranked
    and every at, opening in choices { rankings.wish(applicant, Int(opening)) == at }
  claim every opening in 0..rankings.managers.size {
    at = rankings.wish(applicant, opening)
    at == unranked or Int(choices[at]) == opening
  }

  pigeonhole_in_range(choices, id => Int(id), 0, rankings.managers.size)
}
