// Who works where, while a search moves people among openings that have several seats.
import ../ids { Applicant, Opening, Placement, nowhere, unranked }
import ../market { Holder }
import ../stability { Jobs, Rankings }
import ../theory/rotation { are_apart, is_successor, moved }

part proofs/staffing

// `jobs` has each applicant's opening, or `nowhere`.
pub data Staffing { managers: [List<Applicant>], jobs: List<Opening> }

// Returns who holds a full opening once the newcomer has replaced the holder with this rank, or has
// taken its last seat. Holders only get better, so a search reads each entry of a list once.
pub fn Staffing.next_holder(self, opening: Opening, newcomer: Holder, old_rank: u32) -> Holder {
  claim @is_next_holder(opening, newcomer, old_rank, result)

  ranking = @managers[Int(opening)][..]
  for rank in reverse Int(newcomer.rank) + 1..min(ranking.size, old_rank) {
    if @jobs[Int(ranking[rank])] == opening {
      return Holder { applicant: ranking[rank], rank: u32(rank) }
    }
  }

  newcomer
}

pub fn make_moves(edit jobs: [Opening], moves: [Placement]) {
  claim if are_apart(moves) and every move in moves { move.opening != nowhere } {
    as_jobs(jobs) == moved(as_jobs(old jobs), moves)
  }

  for move in moves { jobs[Int(move.applicant)] = move.opening }
}
