// How a plan's holders stand for all its hires, and what can be learned by counting those.
import ../ids { Applicant, nobody, unranked }
import ../stability { Jobs, Pairing, Rankings, headcount, job_in }

pub proof fn one_count_changes(jobs: Jobs, index: Int, job: Int, opening: Int) {
  require 0 <= index < jobs.size
  claim headcount(jobs.with_item_at(index, job), opening)
    == headcount(jobs, opening) - Int(jobs[index] == opening) + Int(job == opening)
}

// Whether all who work at the opening in `fewer` do in `more` too.
pub spec fn is_part_of(fewer: Jobs, more: Jobs, opening: Int) -> Bool {
  fewer.size == more.size and every index, job in fewer { job != opening or more[index] == opening }
}

pub proof fn part_is_smaller(fewer: Jobs, more: Jobs, opening: Int) {
  require is_part_of(fewer, more, opening)
  decreases fewer.size
  claim headcount(fewer, opening) <= headcount(more, opening)
  claim headcount(fewer, opening) < headcount(more, opening) or is_part_of(more, fewer, opening)

  if fewer.size > 0 {
    last = fewer.size - 1
    part_is_smaller(fewer[..last], more[..last], opening)
  }
}

// How many work in the first `count` openings.
spec fn hired_below(jobs: Jobs, count: Int) -> Int {
  opaque
  jobs.count(job => 0 <= job < count)
}

proof fn one_more_opening(jobs: Jobs, opening: Int) {
  require opening >= 0
  claim hired_below(jobs, opening + 1) == hired_below(jobs, opening) + headcount(jobs, opening)
}

spec fn has_no_more(fewer: Jobs, more: Jobs, count: Int) -> Bool {
  every opening in 0..count { headcount(fewer, opening) <= headcount(more, opening) }
}

proof fn counts_add_up(fewer: Jobs, more: Jobs, count: Int) {
  require count >= 0, has_no_more(fewer, more, count)
  decreases count
  claim hired_below(fewer, count) <= hired_below(more, count)
  claim hired_below(fewer, count) < hired_below(more, count) or has_no_more(more, fewer, count)

  if count > 0 {
    counts_add_up(fewer, more, count - 1)
    one_more_opening(fewer, count - 1)
  }
}

// Whether everyone who is hired in `one` is hired in `other`.
pub spec fn hires_all_of(other: Jobs, one: Jobs, count: Int) -> Bool {
  one.size == other.size
    and every index, job in one { not (0 <= job < count) or 0 <= other[index] < count }
}

// If no opening has more people, and yet nobody is left out, then each has just as many.
pub proof fn counts_agree(one: Jobs, other: Jobs, count: Int) {
  require count >= 0, hires_all_of(one, other, count)
  require every opening in 0..count { headcount(one, opening) <= headcount(other, opening) }
  claim every opening in 0..count { headcount(one, opening) == headcount(other, opening) }
  claim hires_all_of(other, one, count)

  counts_add_up(one, other, count)
}

// Whether everyone has their best offer, and these are the openings' holders.
pub spec fn describes(rankings: Rankings, pairing: Pairing, jobs: Jobs) -> Bool {
  pairing.size == rankings.managers.size
    and jobs.size == min(rankings.applicants.size, unranked)
    and (every applicant: Applicant {
      rankings.is_best_offer(pairing, applicant, job_in(jobs, applicant))
    })
    and (every opening, holder in pairing { holder == nobody or job_in(jobs, holder) == opening })
    and rankings.fills_seats(pairing, jobs)
}

pub proof fn stable_is_described(rankings: Rankings, pairing: Pairing) {
  spec jobs = rankings.jobs(pairing)

  require rankings.is_stable(pairing)

  claim every applicant: Applicant { job_in(jobs, applicant) == rankings.job(pairing, applicant) }

  claim describes(rankings, pairing, jobs)
}

pub proof fn holder_shows_count(rankings: Rankings, pairing: Pairing, opening: Int) {
  spec count = headcount(rankings.jobs(pairing), opening)

  require rankings.is_stable(pairing), 0 <= opening < pairing.size

  claim count <= rankings.seats_in(opening)
  claim (pairing[opening] != nobody) == (0 < count == rankings.seats_in(opening))
}

pub proof fn described_is_stable(rankings: Rankings, pairing: Pairing, jobs: Jobs) {
  require describes(rankings, pairing, jobs)
  claim rankings.is_stable(pairing) and rankings.jobs(pairing) == jobs
  claim every applicant: Applicant { job_in(jobs, applicant) == rankings.job(pairing, applicant) }

  prove every applicant: Applicant {
    job_in(jobs, applicant) == rankings.job(pairing, applicant)
  } by {
    job = job_in(jobs, applicant)
    if rankings.has_single_seats() and job != -1 {
      // The only seat is the holder's.
      unfold rankings.fills_seats(pairing, jobs)
    }
  }
}
