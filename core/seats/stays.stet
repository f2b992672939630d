// Every placement that some stable plan has, when openings have seats, and how long it lasts.
import ../ids { Applicant, Opening, Placement, Rotation, no_rotation, nowhere, unranked }
import ../order { Cut }
import ../rows { Rows }
import ../theory/course as theory { Course }
import ../theory/headcounts
import ../theory/rotation { are_apart }
import ./staffing { as_jobs, make_moves }

part proofs/stays

// The rotations that begin and end a placement. It may be there from the start, or to the last.
pub data Stay { begin: Rotation = no_rotation, end: Rotation = no_rotation }

// Whether it has begun in one cut's plan, and hasn't ended in the other's.
pub fn Stay.spans(self, begun_in: Cut, unended_in: Cut) -> Bool {
  claim result == @is_between(begun_in, unended_in)

  (@begin == no_rotation or begun_in.has(@begin))
    and (@end == no_rotation or not unended_in.has(@end))
}

// `jobs` has each applicant's opening in the starting plan.
pub fn find_stays(
  take jobs: List<Opening>,
  moves: Rows<Placement>,
  course: ProofOnly<Course>,
) -> Map<Placement, Stay> {
  proved require course.is_sound()
    and moves.lists() == course.rotations
    and course.size() < unranked
  proved require as_jobs(jobs) == course.rankings.jobs(course.stage(0))
  claim are_stays(result, course)

  var stays = Map<Placement, Stay>()
  stays.reserve(jobs.count(job => job != nowhere) + moves.items.size)
  for index, opening in jobs {
    invariant has_starters(stays, jobs, index)

    if opening != nowhere {
      stays[Placement { applicant: Applicant(index), opening }] = Stay {}
    }
  }

  proof starters_are_stays(stays, jobs, course)
  for rotation in 0..moves.count() {
    invariant as_jobs(jobs) == course.rankings.jobs(course.stage(rotation))
    invariant are_stays_so_far(stays, course, rotation, [])

    proof theory.stage_follows_moves(course, rotation)
    for at, move in moves.row(rotation) {
      invariant are_stays_so_far(stays, course, rotation, course.rotations[rotation][..at])

      spec before = stays
      left = Placement { applicant: move.applicant, opening: jobs[Int(move.applicant)] }
      stays[left].end = Rotation(rotation)
      stays[move] = Stay { begin: Rotation(rotation) }
      proof one_more_move(before, stays, course, rotation, at, left)
    }

    proof one_more_rotation(stays, course, rotation)
    make_moves(edit jobs, moves.row(rotation))
  }

  stays
}

// Returns a row for each opening, of those who ever have a seat there, in its manager's order.
pub fn find_candidates(
  stays: Map<Placement, Stay>,
  managers: [List<Applicant>],
) -> Rows<Applicant> {
  claim result.lists().size == managers.size
  claim every index, row in result.lists() {
    index >= unranked or row == staying_at(stays, Opening(index), managers[index])
  }

  var candidates = Rows<Applicant>.with_room(stays.size)
  for index, ranking in managers {
    invariant candidates.lists().size == index and candidates.open_row().is_empty()
    invariant every done, row in candidates.lists() {
      done >= unranked or row == staying_at(stays, Opening(done), managers[done])
    }

    opening = Opening(index)
    candidates.add_row(ranking.filter(applicant => stays.has(Placement { applicant, opening })))
  }

  candidates
}
