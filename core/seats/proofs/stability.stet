// Why the stable plans with seats are just those that the stable pairings of holders stand for.
part of stability

pub spec fn SeatedRankings.are_checked(self) -> Bool {
  @given.are_valid() and @given.applicants.size < unranked and @given.managers.size < unranked
}

pub proof fn pairing_has_plan(seated: SeatedRankings, pairing: Pairing) {
  spec jobs = seated.given.jobs(pairing)

  require seated.are_checked(), seated.given.is_stable(pairing)

  claim seated.is_stable(jobs) and every job in jobs { -1 <= job < unranked }
  claim every applicant: Applicant {
    job_in(jobs, applicant) == seated.given.job(pairing, applicant)
  }

  given = seated.given
  headcounts.stable_is_described(given, pairing)
  prove every opening in 0..pairing.size {
    headcount(jobs, opening) <= given.seats_in(opening) and every applicant: Applicant {
      not seated.manager_would_rather(jobs, applicant, opening)
        or given.manager_would_rather(pairing, applicant, opening)
    }
  } by {
    headcounts.holder_shows_count(given, pairing, opening)
  }

  unfold seated.is_stable(jobs)
}

// The least favorite hire of an opening that's full, or else `nobody`.
spec fn SeatedRankings.holder_in(self, jobs: Jobs, opening: Int) -> Applicant {
  index = jobs.find(opening) else return nobody
  if index >= unranked or not (0 <= opening < unranked) { return nobody }
  if headcount(jobs, opening) < @given.seats_in(opening) { return nobody }
  first = Placement { applicant: Applicant(index), opening: Opening(opening) }
  least_favorite(@given, jobs, first, unranked, unranked)
}

pub spec fn SeatedRankings.holders_in(self, jobs: Jobs) -> Pairing {
  opaque

  claim result.size == @given.managers.size

  range_list(0, @given.managers.size).map(opening => @holder_in(jobs, opening))
}

proof fn holder_is_least_favorite(seated: SeatedRankings, jobs: Jobs, opening: Int) {
  spec given = seated.given
  spec holder = seated.holders_in(jobs)[opening]

  require seated.are_checked(), seated.is_stable(jobs), 0 <= opening < given.managers.size

  claim if holder == nobody {
    headcount(jobs, opening) < max(given.seats_in(opening), 1)
  } else {
    headcount(jobs, opening) == given.seats_in(opening) and job_in(jobs, holder) == opening
  }

  claim every hire: Applicant {
    job_in(jobs, hire) != opening or given.rank(opening, hire) <= given.rank(opening, holder)
  }

  unfold seated.is_stable(jobs)
  prove holder == seated.holder_in(jobs, opening)
}

pub proof fn plan_has_pairing(seated: SeatedRankings, jobs: Jobs) {
  spec given = seated.given
  spec pairing = seated.holders_in(jobs)

  require seated.are_checked(), seated.is_stable(jobs)

  claim given.is_stable(pairing) and given.jobs(pairing) == jobs
  claim every applicant: Applicant { job_in(jobs, applicant) == given.job(pairing, applicant) }

  prove every opening, holder in pairing {
    if holder == nobody {
      headcount(jobs, opening) < max(given.seats_in(opening), 1)
    } else {
      headcount(jobs, opening) == given.seats_in(opening) and job_in(jobs, holder) == opening
    }
  } by {
    holder_is_least_favorite(seated, jobs, opening)
  }

  prove every applicant: Applicant {
    given.is_best_offer(pairing, applicant, job_in(jobs, applicant))
  } by {
    job = job_in(jobs, applicant)
    unfold seated.is_stable(jobs)
    if job != -1 { holder_is_least_favorite(seated, jobs, job) }
    prove every opening, holder in pairing {
      if given.admits(pairing, applicant, opening) and holder != applicant {
        seated.manager_would_rather(jobs, applicant, opening)
      }
    }
  }

  unfold given.fills_seats(pairing, jobs)
  headcounts.described_is_stable(given, pairing, jobs)
}

pub proof fn filter_keeps_order(
  given: Rankings,
  opening: Int,
  list: [Applicant],
  keep: fn(Applicant) -> Bool,
) {
  require given.are_best_first(opening, list)
  decreases list.size
  claim given.are_best_first(opening, list.filter(keep))

  if list.size > 0 {
    rest = list[..list.size - 1]
    filter_keeps_order(given, opening, rest, keep)
    filter_is(rest, keep)
    prove list.filter(keep) == rest.filter(keep) + list[list.size - 1..].filter(keep)
  }
}

// Whether these are all who work at the opening, with the manager's favorite first.
pub spec fn are_hires(given: Rankings, jobs: Jobs, opening: Int, hires: [Applicant]) -> Bool {
  given.are_best_first(opening, hires)
    and every applicant: Applicant { hires.has(applicant) == (job_in(jobs, applicant) == opening) }
}

pub proof fn hires_are_counted(given: Rankings, jobs: Jobs, opening: Int, hires: [Applicant]) {
  require opening >= 0, jobs.size < unranked, are_hires(given, jobs, opening, hires)
  decreases hires.size
  claim hires.size == headcount(jobs, opening)

  if hires.last() is some(last) {
    prove job_in(jobs, last) == opening
    headcounts.one_count_changes(jobs, Int(last), -1, opening)
    hires_are_counted(given, jobs.with_item_at(Int(last), -1), opening, hires[..hires.size - 1])
  } else {
    prove every index, job in jobs { job != opening } by {
      prove job_in(jobs, Applicant(index)) == job
    }
  }
}

proof fn list_has_hires(seated: SeatedRankings, jobs: Jobs, opening: Int) {
  spec ranking = seated.given.managers[opening]
  spec hires = working_at(jobs, opening, ranking)

  require seated.are_checked(), seated.is_stable(jobs), 0 <= opening < seated.given.managers.size

  claim are_hires(seated.given, jobs, opening, hires) and hires.size == headcount(jobs, opening)

  lists.ranks_are_places(seated.given, opening)
  unfold seated.is_stable(jobs)
  filter_is(ranking, applicant => job_in(jobs, applicant) == opening)
  if seated.given.seats_in(opening) > 0 {
    filter_keeps_order(
      seated.given,
      opening,
      ranking,
      applicant => job_in(jobs, applicant) == opening,
    )
  } else {
    prove hires.is_empty()
  }

  hires_are_counted(seated.given, jobs, opening, hires)
}

proof fn rivals_trail(
  given: Rankings,
  opening: Int,
  hires: [Applicant],
  rivals: [Applicant],
  at: Int,
) {
  require given.are_best_first(opening, hires), given.are_best_first(opening, rivals)
  require 0 <= at < rivals.size == hires.size
  require every rival in rivals {
    hires.has(rival)
      or every hire in hires { given.rank(opening, hire) <= given.rank(opening, rival) }
  }

  decreases at
  claim given.rank(opening, hires[at]) <= given.rank(opening, rivals[at])

  if at > 0 { rivals_trail(given, opening, hires, rivals, at - 1) }
}

// A plan whose holders are no worse is no worse for managers, seat by seat, and no better for any
// applicant.
pub proof fn holders_decide_favor(seated: SeatedRankings, fewer: Pairing, more: Pairing) {
  spec given = seated.given
  spec early = given.jobs(fewer)
  spec late = given.jobs(more)

  require seated.are_checked(), given.is_stable(fewer), given.is_stable(more)
  require given.suits_managers(more, fewer)

  claim seated.suits_applicants(early, late) and seated.suits_managers(late, early)

  pairing_has_plan(seated, fewer)
  pairing_has_plan(seated, more)
  prove every applicant: Applicant {
    not seated.applicant_would_rather(early, applicant, job_in(late, applicant))
  } by {
    job_is_best_offer(given, fewer, applicant)
    job_is_best_offer(given, more, applicant)
  }

  prove every opening, ranking in given.managers {
    every at, rival in working_at(early, opening, ranking) {
      working_at(late, opening, ranking).get(at) is some(hire)
        and given.rank(opening, hire) <= given.rank(opening, rival)
    }
  } by {
    (hires, rivals) = (working_at(late, opening, ranking), working_at(early, opening, ranking))
    list_has_hires(seated, early, opening)
    list_has_hires(seated, late, opening)
    opposition.headcounts_stay(given, fewer, more, opening)
    prove every hire in hires { given.admits(more, hire, opening) } by {
      job_is_best_offer(given, more, hire)
    }

    prove every other in rivals {
      hires.has(other) or given.rank(opening, more[opening]) <= given.rank(opening, other)
    } by {
      job_is_best_offer(given, fewer, other)
      job_is_best_offer(given, more, other)
      prove job_in(early, other) == opening
      prove not seated.applicant_would_rather(early, other, job_in(late, other))
      lists.wishes_differ(given, other, opening, job_in(late, other))
    }

    rivals_trail(given, opening, hires, rivals, at)
  }
}
