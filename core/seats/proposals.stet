// Finds the starting plan by deferred acceptance, in which a manager fills every seat before
// letting anyone go.
import ../ids { Applicant, Opening, Placement, nobody, nowhere, unranked }
import ../market { Holder, pairing_of }
import ../sparse/ranks { Ranks }
import ../stability { Rankings, headcount, job_in }
import ../theory/acceptance { has_passed, is_start }
import ../theory/opposition { is_open }
import ../theory/seating { are_provisional, with_newcomer }
import ./staffing { Staffing, as_jobs }

part proofs/proposals

pub data Preferences { applicants: [List<Opening>], ranks: read Ranks, seats: [Size] }

// Returns the applicant's rank, if the manager would rather have them than this holder.
pub inline fn Preferences.offer(
  self,
  applicant: Applicant,
  opening: Opening,
  holder: Holder,
) -> u32? {
  claim if applicant != nobody {
    known = @rankings().rank(Int(opening), applicant)
    if result is some(rank) { rank == known < holder.rank } else { known >= holder.rank }
  }

  if @seats[Int(opening)] == 0 { return none }
  rank = @ranks.rank(Int(opening), applicant, holder.rank)
  if rank < holder.rank { rank } else { none }
}

pub data Proposals {
  staffing: Staffing,
  holders: List<Holder>,
  empty_seats: List<Size>,

  // How many of their choices have turned each applicant away. Whoever is hired has the next one.
  passed: List<u32>,
}

// Returns the stable plan that is best for every applicant.
pub fn propose_all(preferences: Preferences) -> Proposals {
  spec rankings = preferences.rankings()
  proved require preferences.are_checked()
  claim result.is_sound(rankings) and is_start(rankings, pairing_of(result.holders))
  claim as_jobs(result.staffing.jobs) == rankings.jobs(pairing_of(result.holders))

  applicant_count = preferences.applicants.size
  var proposals = Proposals {
    staffing: Staffing {
      managers: preferences.ranks.managers,
      jobs: List.filled(applicant_count, nowhere),
    },
    holders: List.filled(preferences.seats.size, Holder {}),
    empty_seats: copy preferences.seats,
    passed: List.filled(applicant_count, u32(0)),
  }

  for newcomer in 0..applicant_count {
    invariant proposals.is_sound(rankings) and proposals.has_heard(rankings, newcomer, but: nobody)

    var seeker = Applicant(newcomer)
    while seeker != nobody {
      invariant proposals.is_sound(rankings)
        and proposals.has_heard(rankings, newcomer + 1, but: seeker)
      invariant seeker == nobody
        or (Int(seeker) <= newcomer and proposals.staffing.jobs[Int(seeker)] == nowhere)

      seeker = proposals.propose(preferences, seeker)
    }
  }

  proof all_are_at_rest(proposals, rankings)
  proposals
}

// Has the seeker try their next choice, and returns who is then looking for a job.
fn Proposals.propose(edit self, preferences: Preferences, seeker: Applicant) -> Applicant {
  spec rankings = preferences.rankings()
  proved require preferences.are_checked() and @is_sound(rankings)
  proved require @staffing.jobs.get(Int(seeker)) == nowhere
  claim @is_sound(rankings)
  claim result == seeker or @is_at_rest(rankings, Int(seeker))
  claim result == nobody
    or (@staffing.jobs.get(Int(result)) == nowhere
      and (result == seeker or (old @staffing.jobs)[Int(result)] != nowhere))
  claim every other, job in @staffing.jobs {
    other == Int(seeker)
      or other == Int(result)
      or (job == (old @staffing.jobs)[other] and @passed[other] == (old @passed)[other])
  }

  proof stability.wishes_are_places(rankings, seeker)
  opening = preferences.applicants[Int(seeker)].get(@passed[Int(seeker)]) else return nobody
  if preferences.offer(seeker, opening, @holders[Int(opening)]) is some(rank) {
    newcomer = Holder { applicant: seeker, rank }
    displaced = @hire(opening, newcomer)
    proof hiring_keeps_sound(old self, self, rankings, opening, newcomer)
    return displaced
  }

  @passed[Int(seeker)] += 1
  seeker
}

// Returns who had to leave to make room, or `nobody`.
fn Proposals.hire(edit self, opening: Opening, newcomer: Holder) -> Applicant {
  claim @has_hired(old self, opening, newcomer) and result == (old @holders)[Int(opening)].applicant

  displaced = @holders[Int(opening)]
  if displaced.applicant == nobody { @empty_seats[Int(opening)] -= 1 }
  if @empty_seats[Int(opening)] == 0 {
    @holders[Int(opening)] = @staffing.next_holder(opening, newcomer, displaced.rank)
  }

  @staffing.jobs[Int(newcomer.applicant)] = opening
  if displaced.applicant != nobody { @staffing.jobs[Int(displaced.applicant)] = nowhere }
  displaced.applicant
}
