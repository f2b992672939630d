// Why following the moves finds each placement's stay.
part of stays

pub spec fn Stay.is_of(self, course: Course, placement: Placement) -> Bool {
  course.begins(placement, @begin) and course.ends(placement, @end)
}

// `spans` for claims.
pub spec fn Stay.is_between(self, begun_in: Cut, unended_in: Cut) -> Bool {
  (@begin == no_rotation or begun_in.holds(Int(@begin)))
    and (@end == no_rotation or not unended_in.holds(Int(@end)))
}

// Whether these are the stays of all the placements that the course meets.
pub spec fn are_stays(stays: Map<Placement, Stay>, course: Course) -> Bool {
  opaque
  every placement: Placement {
    if stays.get(placement) is some(stay) {
      stay.is_of(course, placement)
    } else {
      not course.meets(placement, course.size())
    }
  }
}

spec fn has_starters(stays: Map<Placement, Stay>, jobs: [Opening], count: Int) -> Bool {
  every placement: Placement {
    is_starter = Int(placement.applicant) < count
      and placement.opening != nowhere
      and jobs.get(Int(placement.applicant)) == placement.opening
    if stays.get(placement) is some(stay) { is_starter and stay == Stay {} } else { not is_starter }
  }
}

// The same, once `made` rotations and these moves of the next have been followed.
spec fn is_stay_so_far(
  stay: Stay?,
  placement: Placement,
  course: Course,
  made: Int,
  moves: [Placement],
) -> Bool {
  known = stay else return not (course.meets(placement, made) or moves.has(placement))
  has_moved = any move in moves { move.applicant == placement.applicant }
  course.begins(placement, known.begin)
    and if known.end == no_rotation {
      course.is_seated(course.stage(made + Int(has_moved)), placement)
    } else {
      course.ends(placement, known.end)
    }
}

spec fn are_stays_so_far(
  stays: Map<Placement, Stay>,
  course: Course,
  made: Int,
  moves: [Placement],
) -> Bool {
  opaque
  every placement: Placement {
    is_stay_so_far(stays.get(placement), placement, course, made, moves)
  }
}

proof fn starters_are_stays(stays: Map<Placement, Stay>, jobs: [Opening], course: Course) {
  require course.is_sound(), as_jobs(jobs) == course.rankings.jobs(course.stage(0))
  require has_starters(stays, jobs, jobs.size)
  claim are_stays_so_far(stays, course, 0, [])
}

proof fn one_more_move(
  before: Map<Placement, Stay>,
  after: Map<Placement, Stay>,
  course: Course,
  number: Int,
  at: Int,
  left: Placement,
) {
  spec moves = course.rotations[number]
  spec move = moves[at]

  require course.is_sound(), 0 <= number < course.size() < unranked, 0 <= at < moves.size
  require are_stays_so_far(before, course, number, moves[..at]), are_apart(moves)
  require left.applicant == move.applicant, before.has(left)
  require course.job_at(number, move.applicant) == -1
    or course.is_seated(course.stage(number), left)
  require every placement: Placement {
    if placement == move {
      after.get(placement) == Stay { begin: Rotation(number) }
    } else if placement == left {
      after.get(placement) == Stay { begin: before[left].begin, end: Rotation(number) }
    } else {
      after.get(placement) == before.get(placement)
    }
  }

  claim are_stays_so_far(after, course, number, moves[..at + 1])

  theory.only_movers_move(course, number, move.applicant)
}

proof fn one_more_rotation(stays: Map<Placement, Stay>, course: Course, number: Int) {
  require course.is_sound(), 0 <= number < course.size()
  require are_stays_so_far(stays, course, number, course.rotations[number])
  claim are_stays_so_far(stays, course, number + 1, [])

  prove every placement: Placement {
    is_stay_so_far(stays.get(placement), placement, course, number + 1, [])
  } by {
    theory.only_movers_move(course, number, placement.applicant)
  }
}

// Those on a list who have a stay at the opening.
pub spec fn staying_at(
  stays: Map<Placement, Stay>,
  opening: Opening,
  list: [Applicant],
) -> [Applicant] {
  list.filter(applicant => stays.has(Placement { applicant, opening }))
}
