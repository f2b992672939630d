// Why deferred acceptance also ends at the applicants' favorite plan when openings have seats.
import ../ids { Applicant, Placement, nobody, unranked }
import ../stability { Jobs, Pairing, Rankings, headcount, job_in, job_is_best_offer }
import ./acceptance { has_passed, is_floor, is_start }
import ./headcounts
import ./opposition { is_open }
import ./rotation { is_successor }

// What's true of the hires that have been made, at any point of the search.
pub spec fn are_provisional(rankings: Rankings, pairing: Pairing, jobs: Jobs) -> Bool {
  pairing.size == rankings.managers.size
    and jobs.size == rankings.applicants.size < unranked
    and rankings.fills_seats(pairing, jobs)
    and (every opening, holder in pairing {
      is_floor(rankings, opening, holder) and (holder == nobody or job_in(jobs, holder) == opening)
    })
    and every applicant: Applicant {
      job = job_in(jobs, applicant)
      job == -1 or rankings.is_best_offer(pairing, applicant, job)
    }
}

// Everyone's job, once the newcomer has a seat and the opening's holder has lost theirs.
pub spec fn with_newcomer(jobs: Jobs, holder: Applicant, newcomer: Placement) -> Jobs {
  index = Int(newcomer.applicant)
  if index >= jobs.size { return jobs }
  joined = jobs.with_item_at(index, Int(newcomer.opening))
  if Int(holder) < jobs.size { joined.with_item_at(Int(holder), -1) } else { joined }
}

// No stable plan gives an opening's hires a choice that they've passed. So one that gave the
// opening a worse holder would have to seat them all there too, and there's no room.
proof fn full_is_floor(
  rankings: Rankings,
  before: Pairing,
  jobs: Jobs,
  opening: Int,
  holder: Applicant,
) {
  require 0 <= opening < before.size == rankings.managers.size
  require jobs.size == rankings.applicants.size < unranked
  require 0 < headcount(jobs, opening) == rankings.seats_in(opening)
  require every other, each in before { is_floor(rankings, other, each) }
  require every hire: Applicant {
    if job_in(jobs, hire) == opening {
      rankings.is_best_offer(before, hire, opening)
        and rankings.rank(opening, hire) <= rankings.rank(opening, holder)
    }
  }

  claim is_floor(rankings, opening, holder)

  prove every other: List<Applicant> {
    if rankings.is_stable(other) { not rankings.manager_would_rather(other, holder, opening) }
  } by {
    if rankings.manager_would_rather(other, holder, opening) {
      prove every index, job in jobs {
        if job == opening { rankings.jobs(other)[index] == opening }
      } by {
        hire = Applicant(index)
        prove rankings.is_best_offer(before, hire, opening)
          and rankings.admits(other, hire, opening)
        job_is_best_offer(rankings, other, hire)
      }

      headcounts.part_is_smaller(jobs, rankings.jobs(other), opening)
    }
  }
}

pub proof fn give_seat(
  rankings: Rankings,
  before: Pairing,
  jobs: Jobs,
  newcomer: Placement,
  holder: Applicant,
) {
  spec opening = Int(newcomer.opening)
  spec seeker = newcomer.applicant
  spec after = before.with_item_at(opening, holder)
  spec now = with_newcomer(jobs, before[opening], newcomer)

  require are_provisional(rankings, before, jobs), is_open(rankings, before, seeker, opening)
  require job_in(jobs, seeker) == -1,
    has_passed(rankings, before, seeker, rankings.wish(seeker, opening))
  require if headcount(jobs, opening) + 1 < rankings.seats_in(opening) {
    holder == nobody
  } else {
    is_successor(rankings, jobs, newcomer, rankings.rank(opening, before[opening]), holder)
  }

  claim are_provisional(rankings, after, now)
  claim rankings.rank(opening, holder) <= rankings.rank(opening, before[opening])
  claim every other in 0..before.size {
    headcount(now, other)
      == headcount(jobs, other) + Int(before[opening] == nobody and other == opening)
  }

  prove every other in 0..before.size {
    headcount(now, other)
      == headcount(jobs, other) + Int(before[opening] == nobody and other == opening)
  }

  if holder != nobody { full_is_floor(rankings, before, now, opening, holder) }
}

pub proof fn rest_is_start(rankings: Rankings, pairing: Pairing, jobs: Jobs) {
  require are_provisional(rankings, pairing, jobs)
  require every applicant: Applicant {
    job_in(jobs, applicant) != -1 or has_passed(rankings, pairing, applicant, unranked)
  }

  claim is_start(rankings, pairing) and rankings.jobs(pairing) == jobs

  headcounts.described_is_stable(rankings, pairing, jobs)
}
