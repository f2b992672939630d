// Finds the starting plan by deferred acceptance, in which a manager fills every seat before
// letting anyone go.
import ../ids { Applicant, Opening, nobody, nowhere }
import ../market { Holder }
import ../sparse/ranks { Ranks }
import ./staffing { Staffing }

pub data Preferences { applicants: [List<Opening>], ranks: read Ranks, seats: [Size] }

// Returns the applicant's rank, if the manager would rather have them than this holder.
pub inline fn Preferences.offer(
  self,
  applicant: Applicant,
  opening: Opening,
  holder: Holder,
) -> u32? {
  if @seats[Int(opening)] == 0 { return none }
  rank = @ranks.rank(Int(opening), applicant, holder.rank)
  if rank < holder.rank { rank } else { none }
}

pub data Proposals {
  staffing: Staffing,
  holders: List<Holder>,
  empty_seats: List<Size>,

  // How many of their choices have turned each applicant away. Whoever is hired has the next one.
  passed: List<u32>,
}

// Returns the stable plan that is best for every applicant.
pub fn propose_all(preferences: Preferences) -> Proposals {
  applicant_count = preferences.applicants.size
  var proposals = Proposals {
    staffing: Staffing {
      managers: preferences.ranks.managers,
      jobs: List.filled(applicant_count, nowhere),
    },
    holders: List.filled(preferences.seats.size, Holder {}),
    empty_seats: copy preferences.seats,
    passed: List.filled(applicant_count, u32(0)),
  }

  for newcomer in 0..applicant_count {
    var seeker = Applicant(newcomer)
    while seeker != nobody { seeker = proposals.propose(preferences, seeker) }
  }

  proposals
}

// Has the seeker try their next choice, and returns who is then looking for a job.
fn Proposals.propose(edit self, preferences: Preferences, seeker: Applicant) -> Applicant {
  opening = preferences.applicants[Int(seeker)].get(@passed[Int(seeker)]) else return nobody
  if preferences.offer(seeker, opening, @holders[Int(opening)]) is some(rank) {
    return @hire(opening, Holder { applicant: seeker, rank })
  }

  @passed[Int(seeker)] += 1
  seeker
}

// Returns who had to leave to make room, or `nobody`.
fn Proposals.hire(edit self, opening: Opening, newcomer: Holder) -> Applicant {
  displaced = @holders[Int(opening)]
  if displaced.applicant == nobody { @empty_seats[Int(opening)] -= 1 }
  if @empty_seats[Int(opening)] == 0 {
    @holders[Int(opening)] = @staffing.next_holder(opening, newcomer, displaced.rank)
  }

  @staffing.jobs[Int(newcomer.applicant)] = opening
  if displaced.applicant != nobody { @staffing.jobs[Int(displaced.applicant)] = nowhere }
  displaced.applicant
}
