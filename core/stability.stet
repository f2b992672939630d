// The spec's words, for claims. They speak only of the caller's rankings, and use none of the code.
import ./ids { Applicant, Opening, Placement, nobody, unranked }

part proofs/stability

// Without `seats`, every opening has one.
pub spec data Rankings {
  applicants: [List<Opening>],
  managers: [List<Applicant>],
  seats: [Size]? = none,
}

pub spec fn Rankings.has_single_seats(self) -> Bool { @seats is none }

pub spec fn Rankings.seats_in(self, opening: Int) -> Int {
  if @seats is some(counts) { Int(counts.get(opening) else 0) } else { 1 }
}

// Whether no list has an unknown or repeated id.
pub spec fn Rankings.are_valid(self) -> Bool {
  (every ranking in @applicants { is_ranking_of_openings(ranking, @managers.size) })
    and every ranking in @managers { is_ranking_of_applicants(ranking, @applicants.size) }
}

// Whether a side has more than 2^32 - 2 lists, or entries in them.
pub spec fn Rankings.are_too_large(self) -> Bool {
  counts = [
    @applicants.size,
    @managers.size,
    @applicants.sum(ranking => ranking.size),
    @managers.sum(ranking => ranking.size),
  ]
  any count in counts { count > (1 << 32) - 2 }
}

pub spec fn is_ranking_of_openings(ranking: [Opening], count: Int) -> Bool {
  has_no_repeats(ranking) and every id in ranking { Int(id) < count }
}

pub spec fn is_ranking_of_applicants(ranking: [Applicant], count: Int) -> Bool {
  has_no_repeats(ranking) and every id in ranking { Int(id) < count }
}

pub spec fn has_no_repeats<T: Plain + Equal>(ranking: [T]) -> Bool {
  every j in 0..ranking.size {
    every i in 0..j { ranking[i] != ranking[j] }
  }
}

// Who holds each opening, or `nobody`. With several seats, that's its least favorite hire, or
// `nobody` while any seat is empty. The holders decide who has the other seats.
pub type Pairing = [Applicant]

// Where an id is on a list, with 0 for the favorite. Whatever is left off is `unranked`.
pub spec fn place_on<T: Plain + Equal>(ranking: [T], id: T) -> Int {
  min(ranking.find(id) else Int(unranked), Int(unranked))
}

// Where an opening's manager puts an applicant. One who has no seats might as well list nobody.
pub spec fn Rankings.rank(self, opening: Int, applicant: Applicant) -> Int {
  opaque

  claim 0 <= result <= unranked
  claim if result < unranked {
    applicant != nobody and 0 <= opening < @managers.size and @seats_in(opening) > 0
  }

  if applicant == nobody or @seats_in(opening) == 0 { return unranked }
  place_on(@managers.get(opening) else [], applicant)
}

// Where an applicant puts an opening.
pub spec fn Rankings.wish(self, applicant: Applicant, opening: Int) -> Int {
  opaque

  claim 0 <= result <= unranked
  claim if result < unranked {
    applicant != nobody
      and opening >= 0
      and Int(applicant) < @applicants.size
      and result < @applicants[Int(applicant)].size
  }

  if applicant == nobody { return unranked }
  id = u32.of(opening) else return unranked
  place_on(@applicants.get(Int(applicant)) else [], Opening(id))
}

// The opening that an applicant holds, or else -1, which nobody wishes for.
pub spec fn job_of(pairing: Pairing, applicant: Applicant) -> Int {
  opaque

  claim if result == -1 {
    not pairing.has(applicant)
  } else {
    0 <= result < pairing.size and pairing[result] == applicant
  }

  pairing.find(applicant) else -1
}

pub spec fn hires_nobody_twice(pairing: Pairing) -> Bool {
  every opening, holder in pairing { holder == nobody or job_of(pairing, holder) == opening }
}

pub spec fn Rankings.list_each_other(self, applicant: Applicant, opening: Int) -> Bool {
  @wish(applicant, opening) < unranked and @rank(opening, applicant) < unranked
}

// Whether they list each other, and the applicant ranks at least as high as the opening's holder.
pub spec fn Rankings.admits(self, pairing: Pairing, applicant: Applicant, opening: Int) -> Bool {
  0 <= opening < pairing.size
    and @list_each_other(applicant, opening)
    and @rank(opening, applicant) <= @rank(opening, pairing[opening])
}

// Whether `job` is the applicant's favorite of the openings that admit them, or -1 if none does.
pub spec fn Rankings.is_best_offer(self, pairing: Pairing, applicant: Applicant, job: Int) -> Bool {
  (job == -1 or @admits(pairing, applicant, job)) and every opening in 0..pairing.size {
    not @admits(pairing, applicant, opening) or @wish(applicant, job) <= @wish(applicant, opening)
  }
}

// Where an applicant works, or -1. With seats, whoever isn't a holder takes their best offer.
pub spec fn Rankings.job(self, pairing: Pairing, applicant: Applicant) -> Int {
  opaque

  claim -1 <= result < pairing.size
  claim if applicant == nobody {
    result == -1
  } else if @has_single_seats() or job_of(pairing, applicant) != -1 {
    result == job_of(pairing, applicant)
  } else {
    @is_best_offer(pairing, applicant, result)
  }

  if applicant == nobody { return -1 }
  held = job_of(pairing, applicant)
  if @has_single_seats() or held != -1 {
    held
  } else {
    @best_offer(pairing, applicant, pairing.size)
  }
}

// Each applicant's opening, or -1.
pub type Jobs = [Int]

pub spec fn job_in(jobs: Jobs, applicant: Applicant) -> Int { jobs.get(Int(applicant)) else -1 }

pub spec fn headcount(jobs: Jobs, opening: Int) -> Int {
  opaque

  claim result >= 0 and (result > 0) == jobs.has(opening)

  jobs.count(job => job == opening)
}

pub spec fn Rankings.jobs(self, pairing: Pairing) -> Jobs {
  opaque

  claim result.size == min(@applicants.size, unranked)
  claim every index, job in result { job == @job(pairing, Applicant(index)) }

  range_list(0, min(@applicants.size, unranked)).map(index => @job(pairing, Applicant(index)))
}

// Whether each opening with a holder is exactly full, and each other has an empty seat, or no
// seats.
pub spec fn Rankings.fills_seats(self, pairing: Pairing, jobs: Jobs) -> Bool {
  opaque
  every opening, holder in pairing {
    if holder == nobody {
      headcount(jobs, opening) < max(@seats_in(opening), 1)
    } else {
      headcount(jobs, opening) == @seats_in(opening)
    }
  }
}

pub spec fn Rankings.applicant_would_rather(
  self,
  pairing: Pairing,
  applicant: Applicant,
  opening: Int,
) -> Bool {
  @wish(applicant, opening) < @wish(applicant, @job(pairing, applicant))
}

pub spec fn Rankings.manager_would_rather(
  self,
  pairing: Pairing,
  applicant: Applicant,
  opening: Int,
) -> Bool {
  0 <= opening < pairing.size and @rank(opening, applicant) < @rank(opening, pairing[opening])
}

// Nobody is hired twice or paired with a choice that they left off, and no applicant and manager
// would both rather have each other.
pub spec fn Rankings.is_stable(self, pairing: Pairing) -> Bool {
  pairing.size == @managers.size
    and hires_nobody_twice(pairing)
    and (@has_single_seats() or @fills_seats(pairing, @jobs(pairing)))
    and (every opening, holder in pairing { holder == nobody or @list_each_other(holder, opening) })
    and every applicant: Applicant {
      every opening in 0..pairing.size {
        not (@applicant_would_rather(pairing, applicant, opening)
          and @manager_would_rather(pairing, applicant, opening))
      }
    }
}

// Whether no manager would rather have their holder in `other`.
pub spec fn Rankings.suits_managers(self, pairing: Pairing, other: Pairing) -> Bool {
  every opening, holder in other { not @manager_would_rather(pairing, holder, opening) }
}

// Whether no applicant would rather have their opening in `other`.
pub spec fn Rankings.suits_applicants(self, pairing: Pairing, other: Pairing) -> Bool {
  every opening, holder in other { not @applicant_would_rather(pairing, holder, opening) }
}

pub spec fn has_placement(pairing: Pairing, placement: Placement) -> Bool {
  placement.applicant != nobody and pairing.get(Int(placement.opening)) == placement.applicant
}

// Whether both plans give each of these openings the same holder, or leave it vacant.
pub spec fn agree_on(one: Pairing, other: Pairing, openings: [Opening]) -> Bool {
  every opening in openings { one.get(Int(opening)) == other.get(Int(opening)) }
}

// Whether it leaves an opening as it is in `base` wherever `other` does.
pub spec fn spares_as_many(pairing: Pairing, other: Pairing, base: Pairing) -> Bool {
  every opening, holder in base {
    other.get(opening) != holder or pairing.get(opening) == holder
  }
}

pub spec fn Rankings.are_best_first(self, opening: Int, applicants: [Applicant]) -> Bool {
  every j, later in applicants {
    every i in 0..j { @rank(opening, applicants[i]) < @rank(opening, later) }
  }
}

// Whether it's a stable plan that has all these placements.
pub spec fn Rankings.honors(self, pairing: Pairing, placements: [Placement]) -> Bool {
  @is_stable(pairing) and every placement in placements { has_placement(pairing, placement) }
}

// Whether some stable plan has all these placements.
pub spec fn Rankings.allow(self, placements: [Placement]) -> Bool {
  any pairing: List<Applicant> { @honors(pairing, placements) }
}

// Whether every stable plan that has all these placements has the other one too.
pub spec fn Rankings.ensure(self, placements: [Placement], other: Placement) -> Bool {
  every pairing: List<Applicant> {
    not @honors(pairing, placements) or has_placement(pairing, other)
  }
}

pub spec fn Rankings.allow_each(self, placements: [Placement]) -> Bool {
  every placement in placements { @allow([placement]) }
}

// The harms that `is_stable` rules out, read straight from the lists. A slip in `rank`, `wish` or
// `job_of` would show here.
pub proof fn stable_plan_does_no_harm(
  rankings: Rankings,
  pairing: Pairing,
  applicant: Applicant,
  opening: Opening,
) {
  spec choices = rankings.applicants[Int(applicant)]
  spec favorites = rankings.managers[Int(opening)]
  spec holder = pairing[Int(opening)]

  require rankings.has_single_seats(), rankings.is_stable(pairing)
  require Int(opening) < rankings.managers.size
  require Int(applicant) < rankings.applicants.size < unranked,
    choices.size < unranked,
    favorites.size < unranked

  // Whoever is hired is on both lists, and has no other opening.
  claim if holder == applicant { choices.has(opening) and favorites.has(applicant) }
  claim if holder == applicant {
    every other, hired in pairing { hired != applicant or other == Int(opening) }
  }

  // If they list each other, one of them has the other, or a choice that they put earlier.
  claim every wished, choice in choices {
    every ranked, favorite in favorites {
      if choice == opening and favorite == applicant {
        favorites[..=ranked].has(holder)
          or any better in choices[..=wished] { pairing.get(Int(better)) == applicant }
      }
    }
  }
}
