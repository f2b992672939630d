// Every placement that some stable plan has, when openings have seats, and how long it lasts.
import ../ids { Applicant, Opening, Placement, Rotation, no_rotation, nowhere }
import ../order { Cut }
import ../rows { Rows }
import ./staffing { make_moves }

// The rotations that begin and end a placement. It may be there from the start, or to the last.
pub data Stay { begin: Rotation = no_rotation, end: Rotation = no_rotation }

// Whether it has begun in one cut's plan, and hasn't ended in the other's.
pub fn Stay.spans(self, begun_in: Cut, unended_in: Cut) -> Bool {
  (@begin == no_rotation or begun_in.has(@begin))
    and (@end == no_rotation or not unended_in.has(@end))
}

// `jobs` has each applicant's opening in the starting plan.
pub fn find_stays(take jobs: List<Opening>, moves: Rows<Placement>) -> Map<Placement, Stay> {
  var stays = Map<Placement, Stay>()
  stays.reserve(jobs.count(job => job != nowhere) + moves.items.size)
  for index, opening in jobs {
    if opening != nowhere {
      stays[Placement { applicant: Applicant(index), opening }] = Stay {}
    }
  }

  for rotation in 0..moves.count() {
    for move in moves.row(rotation) {
      left = Placement { applicant: move.applicant, opening: jobs[Int(move.applicant)] }
      stays[left].end = Rotation(rotation)
      stays[move] = Stay { begin: Rotation(rotation) }
    }

    make_moves(edit jobs, moves.row(rotation))
  }

  stays
}

// Returns a row for each opening, of those who ever have a seat there, in its manager's order.
pub fn find_candidates(
  stays: Map<Placement, Stay>,
  managers: [List<Applicant>],
) -> Rows<Applicant> {
  var candidates = Rows<Applicant>.with_room(stays.size)
  for index, ranking in managers {
    opening = Opening(index)
    candidates.add_row(ranking.filter(applicant => stays.has(Placement { applicant, opening })))
  }

  candidates
}
