// A ranking has no ties.
part of stability

pub proof fn wishes_differ(rankings: Rankings, applicant: Applicant, one: Int, other: Int) {
  about rankings.wish(applicant, one), rankings.wish(applicant, other)
  claim if rankings.wish(applicant, one) == rankings.wish(applicant, other) < unranked {
    one == other
  }
}

pub proof fn ranks_differ(rankings: Rankings, opening: Int, one: Applicant, other: Applicant) {
  about rankings.rank(opening, one), rankings.rank(opening, other)
  claim if rankings.rank(opening, one) == rankings.rank(opening, other) < unranked { one == other }
}

// What one entry of an applicant's list says about their wishes, even if the list has repeats.
pub proof fn wish_at(rankings: Rankings, applicant: Applicant, at: Int) {
  spec choices = rankings.applicants[Int(applicant)]

  require applicant != nobody, Int(applicant) < rankings.applicants.size, 0 <= at < choices.size

  claim rankings.wish(applicant, Int(choices[at])) <= at
  claim every opening in 0..rankings.managers.size {
    if rankings.wish(applicant, opening) == at < unranked { opening == Int(choices[at]) }
  }
}
