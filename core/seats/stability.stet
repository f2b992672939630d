// The spec's words for openings with seats. They speak of a plan as each applicant's job, and use
// none of the code.
import ../ids { Applicant, Opening, Placement, nobody, unranked }
import ../stability as lists { Jobs, Pairing, Rankings, headcount, job_in, job_is_best_offer }
import ../theory/headcounts
import ../theory/opposition
import ../theory/rotation { least_favorite }

part proofs/stability

pub spec data SeatedRankings { given: Rankings }

// Whether the applicant is on the manager's list, and the opening has an empty seat or holds
// someone who is ranked lower.
pub spec fn SeatedRankings.manager_would_rather(
  self,
  jobs: Jobs,
  applicant: Applicant,
  opening: Int,
) -> Bool {
  rank = @given.rank(opening, applicant)
  rank < unranked
    and (headcount(jobs, opening) < @given.seats_in(opening) or any hire: Applicant {
      job_in(jobs, hire) == opening and rank < @given.rank(opening, hire)
    })
}

pub spec fn SeatedRankings.applicant_would_rather(
  self,
  jobs: Jobs,
  applicant: Applicant,
  opening: Int,
) -> Bool {
  @given.wish(applicant, opening) < @given.wish(applicant, job_in(jobs, applicant))
}

// No opening has more people than seats, nobody is paired with a choice that they left off, and no
// applicant and manager would both rather have each other.
pub spec fn SeatedRankings.is_stable(self, jobs: Jobs) -> Bool {
  opaque

  claim if result { jobs.size == @given.applicants.size }

  jobs.size == @given.applicants.size
    and (every opening in 0..@given.managers.size {
      headcount(jobs, opening) <= @given.seats_in(opening)
    })
    and every applicant: Applicant {
      job = job_in(jobs, applicant)
      (job == -1 or @given.list_each_other(applicant, job))
        and every opening in 0..@given.managers.size {
          not (@applicant_would_rather(jobs, applicant, opening)
            and @manager_would_rather(jobs, applicant, opening))
        }
    }
}

pub spec fn has_seat(jobs: Jobs, placement: Placement) -> Bool {
  job_in(jobs, placement.applicant) == Int(placement.opening)
}

// Whether it's a stable plan that has all these placements.
pub spec fn SeatedRankings.honors(self, jobs: Jobs, placements: [Placement]) -> Bool {
  @is_stable(jobs) and every placement in placements { has_seat(jobs, placement) }
}

// Whether some stable plan has all these placements.
pub spec fn SeatedRankings.allow(self, placements: [Placement]) -> Bool {
  any jobs: List<Int> { @honors(jobs, placements) }
}

pub spec fn SeatedRankings.allow_each(self, placements: [Placement]) -> Bool {
  every placement in placements { @allow([placement]) }
}

// Whether every stable plan that has all these placements has the other one too.
pub spec fn SeatedRankings.ensure(self, placements: [Placement], other: Placement) -> Bool {
  every jobs: List<Int> { not @honors(jobs, placements) or has_seat(jobs, other) }
}

// Whether the same people work at the opening in both plans.
pub spec fn have_same_team(one: Jobs, other: Jobs, opening: Int) -> Bool {
  every applicant: Applicant {
    (job_in(one, applicant) == opening) == (job_in(other, applicant) == opening)
  }
}

pub spec fn hire_alike(one: Jobs, other: Jobs, openings: [Opening]) -> Bool {
  every opening in openings { have_same_team(one, other, Int(opening)) }
}

// Whether it leaves an opening as it is in `base` wherever `other` does.
pub spec fn SeatedRankings.spares_as_many(self, jobs: Jobs, other: Jobs, base: Jobs) -> Bool {
  every opening in 0..@given.managers.size {
    not have_same_team(other, base, opening) or have_same_team(jobs, base, opening)
  }
}

// Those on a list who work at the opening, in the list's order.
pub spec fn working_at(jobs: Jobs, opening: Int, list: [Applicant]) -> [Applicant] {
  list.filter(applicant => job_in(jobs, applicant) == opening)
}

// Whether no applicant would rather have their opening in `other`.
pub spec fn SeatedRankings.suits_applicants(self, jobs: Jobs, other: Jobs) -> Bool {
  every applicant: Applicant {
    not @applicant_would_rather(jobs, applicant, job_in(other, applicant))
  }
}

// Whether each opening's first hire, its second, and so on, rank at least as high as in `other`.
pub spec fn SeatedRankings.suits_managers(self, jobs: Jobs, other: Jobs) -> Bool {
  every opening, ranking in @given.managers {
    every at, rival in working_at(other, opening, ranking) {
      working_at(jobs, opening, ranking).get(at) is some(hire)
        and @given.rank(opening, hire) <= @given.rank(opening, rival)
    }
  }
}

// The harms that `is_stable` rules out, read straight from the lists and the seats. A slip in
// `rank`, `wish`, `seats_in` or `headcount` would show here.
pub proof fn stable_plan_does_no_harm(
  applicants: [List<Opening>],
  managers: [List<Applicant>],
  seats: [Size],
  jobs: Jobs,
  placement: Placement,
) {
  spec applicant = placement.applicant
  spec opening = Int(placement.opening)
  spec choices = applicants[Int(applicant)]
  spec favorites = managers[opening]
  spec taken = jobs.count(job => job == opening)

  require SeatedRankings { given: Rankings { applicants, managers, seats } }.is_stable(jobs)
  require opening < managers.size == seats.size, Int(applicant) < applicants.size < unranked
  require choices.size < unranked, favorites.size < unranked

  // There's a seat for everyone who is hired, and they're on both lists.
  claim taken <= seats[opening]
  claim if jobs[Int(applicant)] == opening {
    choices.has(placement.opening) and favorites.has(applicant)
  }

  // If they list each other, the applicant has this choice or an earlier one, or else every seat is
  // taken by someone who is earlier on the manager's list.
  claim every wished, choice in choices {
    every ranked, favorite in favorites {
      if choice == placement.opening and favorite == applicant {
        (any better in choices[..=wished] { jobs[Int(applicant)] == Int(better) })
          or (taken == seats[opening] and every hire, job in jobs {
            job != opening or favorites[..ranked].has(Applicant(hire))
          })
      }
    }
  }

  seated = SeatedRankings { given: Rankings { applicants, managers, seats } }
  prove every hire, job in jobs {
    job != opening
      or (job_in(jobs, Applicant(hire)) == opening
        and seated.given.list_each_other(Applicant(hire), opening))
  }
}
