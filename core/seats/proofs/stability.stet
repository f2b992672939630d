// Why the stable plans with seats are just those that the stable pairings of holders stand for.
part of stability

pub spec fn SeatedRankings.are_checked(self) -> Bool {
  @given.are_valid() and @given.applicants.size < unranked and @given.managers.size < unranked
}

pub proof fn pairing_has_plan(seated: SeatedRankings, pairing: Pairing) {
  spec jobs = seated.given.jobs(pairing)

  require seated.are_checked(), seated.given.is_stable(pairing)

  claim seated.is_stable(jobs) and every job in jobs { -1 <= job < unranked }
  claim every applicant: Applicant {
    job_in(jobs, applicant) == seated.given.job(pairing, applicant)
  }

  given = seated.given
  headcounts.stable_is_described(given, pairing)
}

// The least favorite hire of an opening that's full, or else `nobody`.
spec fn SeatedRankings.holder_in(self, jobs: Jobs, opening: Int) -> Applicant {
  index = jobs.find(opening) else return nobody
  if index >= unranked or not (0 <= opening < unranked) { return nobody }
  if headcount(jobs, opening) < @given.seats_in(opening) { return nobody }
  first = Placement { applicant: Applicant(index), opening: Opening(opening) }
  least_favorite(@given, jobs, first, unranked, unranked)
}

pub spec fn SeatedRankings.holders_in(self, jobs: Jobs) -> Pairing {
  opaque

  claim result.size == @given.managers.size

  range_list(0, @given.managers.size).map(opening => @holder_in(jobs, opening))
}

pub proof fn plan_has_pairing(seated: SeatedRankings, jobs: Jobs) {
  spec given = seated.given
  spec pairing = seated.holders_in(jobs)

  require seated.are_checked(), seated.is_stable(jobs)

  claim given.is_stable(pairing) and given.jobs(pairing) == jobs
  claim every applicant: Applicant { job_in(jobs, applicant) == given.job(pairing, applicant) }

  headcounts.described_is_stable(given, pairing, jobs)
}

pub proof fn filter_keeps_order(
  given: Rankings,
  opening: Int,
  list: [Applicant],
  keep: fn(Applicant) -> Bool,
) {
  require given.are_best_first(opening, list)
  decreases list.size
  claim given.are_best_first(opening, list.filter(keep))

  if list.size > 0 {
    rest = list[..list.size - 1]
    filter_keeps_order(given, opening, rest, keep)
  }
}

// Whether these are all who work at the opening, with the manager's favorite first.
pub spec fn are_hires(given: Rankings, jobs: Jobs, opening: Int, hires: [Applicant]) -> Bool {
  given.are_best_first(opening, hires)
    and every applicant: Applicant { hires.has(applicant) == (job_in(jobs, applicant) == opening) }
}

pub proof fn hires_are_counted(given: Rankings, jobs: Jobs, opening: Int, hires: [Applicant]) {
  require opening >= 0, jobs.size < unranked, are_hires(given, jobs, opening, hires)
  decreases hires.size
  claim hires.size == headcount(jobs, opening)

  if hires.last() is some(last) {
    hires_are_counted(given, jobs.with_item_at(Int(last), -1), opening, hires[..hires.size - 1])
  }
}

proof fn list_has_hires(seated: SeatedRankings, jobs: Jobs, opening: Int) {
  spec ranking = seated.given.managers[opening]
  spec hires = working_at(jobs, opening, ranking)

  require seated.are_checked(), seated.is_stable(jobs), 0 <= opening < seated.given.managers.size

  claim are_hires(seated.given, jobs, opening, hires) and hires.size == headcount(jobs, opening)

  lists.ranks_are_places(seated.given, opening)

  hires_are_counted(seated.given, jobs, opening, hires)
}

proof fn rivals_trail(
  given: Rankings,
  opening: Int,
  hires: [Applicant],
  rivals: [Applicant],
  at: Int,
) {
  require given.are_best_first(opening, hires), given.are_best_first(opening, rivals)
  require 0 <= at < rivals.size == hires.size
  require every rival in rivals {
    hires.has(rival)
      or every hire in hires { given.rank(opening, hire) <= given.rank(opening, rival) }
  }

  decreases at
  claim given.rank(opening, hires[at]) <= given.rank(opening, rivals[at])

  if at > 0 { rivals_trail(given, opening, hires, rivals, at - 1) }
}

// A plan whose holders are no worse is no worse for managers, seat by seat, and no better for any
// applicant.
pub proof fn holders_decide_favor(seated: SeatedRankings, fewer: Pairing, more: Pairing) {
  spec given = seated.given
  spec early = given.jobs(fewer)
  spec late = given.jobs(more)

  require seated.are_checked(), given.is_stable(fewer), given.is_stable(more)
  require given.suits_managers(more, fewer)

  claim seated.suits_applicants(early, late) and seated.suits_managers(late, early)

  pairing_has_plan(seated, fewer)
  pairing_has_plan(seated, more)

  prove every opening, ranking in given.managers {
    every at, rival in working_at(early, opening, ranking) {
      working_at(late, opening, ranking).get(at) is some(hire)
        and given.rank(opening, hire) <= given.rank(opening, rival)
    }
  } by {
    (hires, rivals) = (working_at(late, opening, ranking), working_at(early, opening, ranking))
    list_has_hires(seated, early, opening)
    opposition.headcounts_stay(given, fewer, more, opening)
    prove every hire in hires { given.admits(more, hire, opening) } by {
      job_is_best_offer(given, more, hire)
    }

    prove every other in rivals {
      hires.has(other) or given.rank(opening, more[opening]) <= given.rank(opening, other)
    } by {
      job_is_best_offer(given, fewer, other)
      job_is_best_offer(given, more, other)
      prove job_in(early, other) == opening
      prove not seated.applicant_would_rather(early, other, job_in(late, other))
      lists.wishes_differ(given, other, opening, job_in(late, other))
    }

    rivals_trail(given, opening, hires, rivals, at)
  }
}

// Every stable plan gives an opening as many people, so one that has another's team has no more.
pub proof fn team_is_whole(seated: SeatedRankings, jobs: Jobs, other: Jobs, opening: Int) {
  require seated.are_checked(), seated.is_stable(jobs), seated.is_stable(other)
  require 0 <= opening < seated.given.managers.size
  require every hire: Applicant {
    job_in(jobs, hire) != opening or job_in(other, hire) == opening
  }

  claim have_same_team(other, jobs, opening)

  plan_has_pairing(seated, jobs)
  plan_has_pairing(seated, other)
  opposition.headcounts_stay(
    seated.given,
    seated.holders_in(jobs),
    seated.holders_in(other),
    opening,
  )
  headcounts.part_is_smaller(jobs, other, opening)
}
