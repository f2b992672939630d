// The rotations in the order that they're found, and the plans that they lead through. This is only
// for proofs, and is never built.
import ../graph { Graph, descends, leads_to }
import ../ids { Applicant, Placement, Rotation, no_rotation, nobody, nowhere, unranked }
import ../stability { Pairing, Rankings, has_placement, job_is_best_offer }
import ./acceptance { is_floor, is_start }
import ./opposition { is_ceiling, is_next }
import ./rotation { is_circle, is_outcome, is_rotation, moved, neighbors, outcome, previous_around }

part lattice, requests, seated_requests

// `rotations[r]` leads from `stages[r]` to `stages[r + 1]`.
pub spec data Course { rankings: Rankings, stages: [List<Applicant>], rotations: [List<Placement>] }

pub spec fn Course.size(self) -> Int { @rotations.size }

pub spec fn Course.stage(self, made: Int) -> Pairing { @stages.get(made) else [] }

pub spec fn Course.last(self) -> Pairing { @stage(@size()) }

pub spec fn Course.is_sound(self) -> Bool {
  opaque

  claim if result {
    @stages.size == @size() + 1 and @rankings.managers.size < unranked
  }

  @stages.size == @size() + 1
    and @rankings.managers.size < unranked
    and is_start(@rankings, @stage(0))
    and every at, moves in @rotations {
      is_rotation(@rankings, @stage(at), moves)
        and is_outcome(@rankings, @stage(at + 1), @stage(at), moves)
    }
}

// Whether it goes all the way, to the plan that's best for every manager.
pub spec fn Course.is_whole(self) -> Bool {
  opaque

  claim if result { @is_sound() }

  @is_sound() and every opening, holder in @last() { is_ceiling(@rankings, opening, holder) }
}

pub spec fn Course.then(self, moves: [Placement]) -> Course {
  Course {
    rankings: @rankings,
    stages: @stages + [outcome(@rankings, @last(), moves)],
    rotations: @rotations + [moves],
  }
}

pub spec fn with_moves(pairing: Pairing, moves: [Placement]) -> Pairing {
  opaque
  range_list(0, pairing.size).map(opening => {
    moves.first_where(move => Int(move.opening) == opening)?.applicant else pairing[opening]
  })
}

pub proof fn movers_become_holders(rankings: Rankings, pairing: Pairing, moves: [Placement]) {
  require rankings.has_single_seats()
  claim outcome(rankings, pairing, moves) == with_moves(pairing, moves)
}

pub proof fn one_more_rotation(course: Course, moves: [Placement]) {
  require course.is_sound(), is_rotation(course.rankings, course.last(), moves)
  claim course.then(moves).is_sound()
    and is_outcome(course.rankings, course.then(moves).last(), course.last(), moves)
}

pub proof fn stage_is_stable(course: Course, made: Int) {
  require course.is_sound(), 0 <= made <= course.size()
  decreases made
  claim course.rankings.is_stable(course.stage(made))

  if made > 0 {
    stage_is_stable(course, made - 1)
    rotation.rotation_keeps_stable(
      course.rankings,
      course.stage(made - 1),
      course.rotations[made - 1],
      course.stage(made),
    )
  }
}
