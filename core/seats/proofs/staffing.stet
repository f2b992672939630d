// Why going up a manager's list finds an opening's next holder.
part of staffing

pub spec fn as_jobs(openings: [Opening]) -> Jobs {
  opaque

  claim result.size == openings.size
  claim every index, job in result {
    job == if openings[index] == nowhere { -1 } else { Int(openings[index]) }
  }

  openings.map(opening => if opening == nowhere { -1 } else { Int(opening) })
}

pub spec fn Staffing.is_for(self, rankings: Rankings) -> Bool {
  rankings.are_valid()
    and @managers == rankings.managers
    and @managers.size < unranked
    and @jobs.size == rankings.applicants.size < unranked
}

pub spec fn Staffing.is_next_holder(
  self,
  opening: Opening,
  newcomer: Holder,
  old_rank: u32,
  holder: Holder,
) -> Bool {
  opaque
  ranking = @managers.get(Int(opening)) else return false
  (holder == newcomer
      or (newcomer.rank < holder.rank < old_rank
        and ranking.get(holder.rank) == holder.applicant
        and @jobs.get(Int(holder.applicant)) == opening))
    and every rank, other in ranking {
      not (holder.rank < rank < old_rank) or @jobs.get(Int(other)) != opening
    }
}

pub proof fn next_holder_succeeds(
  rankings: Rankings,
  staffing: Staffing,
  opening: Opening,
  newcomer: Holder,
  old_rank: u32,
  holder: Holder,
) {
  spec move = Placement { applicant: newcomer.applicant, opening }

  require staffing.is_for(rankings), staffing.is_next_holder(opening, newcomer, old_rank, holder)
  require newcomer.rank == rankings.rank(Int(opening), newcomer.applicant) < old_rank

  claim holder.rank == rankings.rank(Int(opening), holder.applicant)
  claim is_successor(rankings, as_jobs(staffing.jobs), move, old_rank, holder.applicant)
}
