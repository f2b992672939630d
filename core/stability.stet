// The spec's words, for claims. They speak only of the caller's rankings, and use none of the code.
import ./ids { Applicant, Opening, Placement, nobody, unranked }

part proofs/stability

pub spec data Rankings { applicants: [List<Opening>], managers: [List<Applicant>] }

// Whether no list has an unknown or repeated id.
pub spec fn Rankings.are_valid(self) -> Bool {
  (every ranking in @applicants { is_ranking_of_openings(ranking, @managers.size) })
    and every ranking in @managers { is_ranking_of_applicants(ranking, @applicants.size) }
}

// Whether a side has more than 2^32 - 2 lists, or entries in them.
pub spec fn Rankings.are_too_large(self) -> Bool {
  counts = [
    @applicants.size,
    @managers.size,
    @applicants.sum(ranking => ranking.size),
    @managers.sum(ranking => ranking.size),
  ]
  any count in counts { count > (1 << 32) - 2 }
}

pub spec fn is_ranking_of_openings(ranking: [Opening], count: Int) -> Bool {
  has_no_repeats(ranking) and every id in ranking { Int(id) < count }
}

pub spec fn is_ranking_of_applicants(ranking: [Applicant], count: Int) -> Bool {
  has_no_repeats(ranking) and every id in ranking { Int(id) < count }
}

pub spec fn has_no_repeats<T: Plain + Equal>(ranking: [T]) -> Bool {
  every j in 0..ranking.size {
    every i in 0..j { ranking[i] != ranking[j] }
  }
}

// Who fills each opening, or `nobody`.
pub type Pairing = [Applicant]

// Where an id is on a list, with 0 for the favorite. Whatever is left off is `unranked`.
pub spec fn place_on<T: Plain + Equal>(ranking: [T], id: T) -> Int {
  min(ranking.find(id) else Int(unranked), Int(unranked))
}

// Where an opening's manager puts an applicant.
pub spec fn Rankings.rank(self, opening: Int, applicant: Applicant) -> Int {
  opaque

  claim 0 <= result <= unranked
  claim if result < unranked { applicant != nobody and 0 <= opening < @managers.size }

  if applicant == nobody { return unranked }
  place_on(@managers.get(opening) else [], applicant)
}

// Where an applicant puts an opening.
pub spec fn Rankings.wish(self, applicant: Applicant, opening: Int) -> Int {
  opaque

  claim 0 <= result <= unranked
  claim if result < unranked {
    applicant != nobody
      and opening >= 0
      and Int(applicant) < @applicants.size
      and result < @applicants[Int(applicant)].size
  }

  if applicant == nobody { return unranked }
  id = u32.of(opening) else return unranked
  place_on(@applicants.get(Int(applicant)) else [], Opening(id))
}

// Returns -1, which nobody wishes for, if the applicant isn't hired.
pub spec fn job_of(pairing: Pairing, applicant: Applicant) -> Int {
  opaque

  claim if result == -1 {
    not pairing.has(applicant)
  } else {
    0 <= result < pairing.size and pairing[result] == applicant
  }

  pairing.find(applicant) else -1
}

pub spec fn hires_nobody_twice(pairing: Pairing) -> Bool {
  every opening, holder in pairing { holder == nobody or job_of(pairing, holder) == opening }
}

pub spec fn Rankings.list_each_other(self, applicant: Applicant, opening: Int) -> Bool {
  @wish(applicant, opening) < unranked and @rank(opening, applicant) < unranked
}

pub spec fn Rankings.applicant_would_rather(
  self,
  pairing: Pairing,
  applicant: Applicant,
  opening: Int,
) -> Bool {
  @wish(applicant, opening) < @wish(applicant, job_of(pairing, applicant))
}

pub spec fn Rankings.manager_would_rather(
  self,
  pairing: Pairing,
  applicant: Applicant,
  opening: Int,
) -> Bool {
  0 <= opening < pairing.size and @rank(opening, applicant) < @rank(opening, pairing[opening])
}

// Nobody is hired twice or paired with a choice that they left off, and no applicant and manager
// would both rather have each other.
pub spec fn Rankings.is_stable(self, pairing: Pairing) -> Bool {
  pairing.size == @managers.size
    and hires_nobody_twice(pairing)
    and (every opening, holder in pairing { holder == nobody or @list_each_other(holder, opening) })
    and every applicant: Applicant {
      every opening in 0..pairing.size {
        not (@applicant_would_rather(pairing, applicant, opening)
          and @manager_would_rather(pairing, applicant, opening))
      }
    }
}

// Whether no manager would rather have their holder in `other`.
pub spec fn Rankings.suits_managers(self, pairing: Pairing, other: Pairing) -> Bool {
  every opening, holder in other { not @manager_would_rather(pairing, holder, opening) }
}

// Whether no applicant would rather have their opening in `other`.
pub spec fn Rankings.suits_applicants(self, pairing: Pairing, other: Pairing) -> Bool {
  every opening, holder in other { not @applicant_would_rather(pairing, holder, opening) }
}

pub spec fn has_placement(pairing: Pairing, placement: Placement) -> Bool {
  placement.applicant != nobody and pairing.get(Int(placement.opening)) == placement.applicant
}

pub spec fn Rankings.are_best_first(self, opening: Int, applicants: [Applicant]) -> Bool {
  every j, later in applicants {
    every i in 0..j { @rank(opening, applicants[i]) < @rank(opening, later) }
  }
}

// Whether it's a stable plan that has all these placements.
pub spec fn Rankings.honors(self, pairing: Pairing, placements: [Placement]) -> Bool {
  @is_stable(pairing) and every placement in placements { has_placement(pairing, placement) }
}

// Whether some stable plan has all these placements.
pub spec fn Rankings.allow(self, placements: [Placement]) -> Bool {
  any pairing: List<Applicant> { @honors(pairing, placements) }
}

// Whether every stable plan that has all these placements has the other one too.
pub spec fn Rankings.ensure(self, placements: [Placement], other: Placement) -> Bool {
  every pairing: List<Applicant> {
    not @honors(pairing, placements) or has_placement(pairing, other)
  }
}

pub spec fn Rankings.allow_each(self, placements: [Placement]) -> Bool {
  every placement in placements { @allow([placement]) }
}

// The harms that `is_stable` rules out, read straight from the lists. A slip in `rank`, `wish` or
// `job_of` would show here.
pub proof fn stable_plan_does_no_harm(
  rankings: Rankings,
  pairing: Pairing,
  applicant: Applicant,
  opening: Opening,
) {
  spec choices = rankings.applicants[Int(applicant)]
  spec favorites = rankings.managers[Int(opening)]
  spec holder = pairing[Int(opening)]

  require rankings.is_stable(pairing), Int(opening) < rankings.managers.size
  require Int(applicant) < rankings.applicants.size < unranked,
    choices.size < unranked,
    favorites.size < unranked

  // Whoever is hired is on both lists, and has no other opening.
  claim if holder == applicant { choices.has(opening) and favorites.has(applicant) }
  claim if holder == applicant {
    every other, hired in pairing { hired != applicant or other == Int(opening) }
  }

  // If they list each other, one of them has the other, or a choice that they put earlier.
  claim every wished, choice in choices {
    every ranked, favorite in favorites {
      if choice == opening and favorite == applicant {
        favorites[..=ranked].has(holder)
          or any better in choices[..=wished] { pairing.get(Int(better)) == applicant }
      }
    }
  }
}
