// What the proposals keep true.
part of proposals

pub spec fn Preferences.rankings(self) -> Rankings {
  Rankings { applicants: @applicants, managers: @ranks.managers, seats: @seats }
}

pub spec fn Preferences.are_checked(self) -> Bool {
  @rankings().are_valid()
    and @applicants.size < unranked
    and @seats.size == @ranks.managers.size < unranked
}

// Every hire has the choice after those that they passed, and no manager regrets turning them away.
pub spec fn Proposals.is_sound(self, rankings: Rankings) -> Bool {
  (pairing, jobs) = (pairing_of(@holders), as_jobs(@staffing.jobs))
  @staffing.is_for(rankings)
    and are_provisional(rankings, pairing, jobs)
    and @empty_seats.size == @holders.size
    and @passed.size == jobs.size
    and (every opening, holder in @holders {
      holder.rank == rankings.rank(opening, holder.applicant)
        and @empty_seats[opening] == rankings.seats_in(opening) - headcount(jobs, opening)
    })
    and every index, count in @passed {
      has_passed(rankings, pairing, Applicant(index), count)
        and (jobs[index] == -1 or rankings.wish(Applicant(index), jobs[index]) == count)
    }
}

// Whether the applicant is hired, or has no choices left.
spec fn Proposals.is_at_rest(self, rankings: Rankings, index: Int) -> Bool {
  @staffing.jobs.get(index) != nowhere
    or Int(@passed.get(index) else 0) >= (rankings.applicants.get(index) else []).size
}

// Whether the first `count` applicants are at rest, but for one, and none of the others is hired.
spec fn Proposals.has_heard(self, rankings: Rankings, count: Int, but: Applicant) -> Bool {
  every index, job in @staffing.jobs {
    if index < count { index == Int(but) or @is_at_rest(rankings, index) } else { job == nowhere }
  }
}

spec fn Proposals.has_hired(self, before: Proposals, opening: Opening, newcomer: Holder) -> Bool {
  at = Int(opening)
  was = before.holders.get(at) else return false
  holder = @holders.get(at) else return false
  empty = before.empty_seats.get(at) else return false
  left = empty - Int(was.applicant == nobody)
  @passed == before.passed
    and @staffing.managers == before.staffing.managers
    and @holders == before.holders.with_item_at(at, holder)
    and @empty_seats.size == before.empty_seats.size
    and (every other, count in @empty_seats {
      count == if other == at { left } else { Int(before.empty_seats[other]) }
    })
    and (if left == 0 {
      before.staffing.is_next_holder(opening, newcomer, was.rank, holder)
    } else {
      holder == was
    })
    and @staffing.jobs.size == before.staffing.jobs.size
    and every index, job in @staffing.jobs {
      job
        == if was.applicant != nobody and index == Int(was.applicant) {
          nowhere
        } else if index == Int(newcomer.applicant) {
          opening
        } else {
          before.staffing.jobs[index]
        }
    }
}

proof fn hiring_keeps_sound(
  before: Proposals,
  after: Proposals,
  rankings: Rankings,
  opening: Opening,
  newcomer: Holder,
) {
  spec seeker = newcomer.applicant
  spec pairing = pairing_of(before.holders)
  spec jobs = as_jobs(before.staffing.jobs)

  require before.is_sound(rankings), after.has_hired(before, opening, newcomer)
  require is_open(rankings, pairing, seeker, Int(opening)), job_in(jobs, seeker) == -1
  require newcomer.rank == rankings.rank(Int(opening), seeker)
  require before.passed[Int(seeker)] == rankings.wish(seeker, Int(opening))

  claim after.is_sound(rankings)

  (was, holder) = (before.holders[Int(opening)], after.holders[Int(opening)])
  move = Placement { applicant: seeker, opening }
  if after.empty_seats[Int(opening)] == 0 {
    staffing.next_holder_succeeds(rankings, before.staffing, opening, newcomer, was.rank, holder)
  }

  seating.give_seat(rankings, pairing, jobs, move, holder.applicant)
  prove pairing_of(after.holders) == pairing.with_item_at(Int(opening), holder.applicant)
  prove as_jobs(after.staffing.jobs) == with_newcomer(jobs, was.applicant, move)
}

proof fn all_are_at_rest(proposals: Proposals, rankings: Rankings) {
  spec pairing = pairing_of(proposals.holders)
  spec jobs = as_jobs(proposals.staffing.jobs)

  require proposals.is_sound(rankings)
  require proposals.has_heard(rankings, rankings.applicants.size, but: nobody)

  claim is_start(rankings, pairing) and rankings.jobs(pairing) == jobs

  seating.rest_is_start(rankings, pairing, jobs)
}
