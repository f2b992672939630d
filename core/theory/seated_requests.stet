// What the rotations say about who has a seat where. An applicant only moves down their list, so a
// placement lasts from the rotation that makes it until the next one that moves them.
//
// `seated_x` is the twin of `x` in requests.stet. Those tell a stay from the rank of the opening's
// holder, which says too little when it has other hires, so these follow the applicant instead.
// `begins` and `ends` together are the twin of `is_stay`.
part of course

pub spec fn Course.job_at(self, made: Int, applicant: Applicant) -> Int {
  @rankings.job(@stage(made), applicant)
}

pub spec fn Course.is_seated(self, pairing: Pairing, placement: Placement) -> Bool {
  @rankings.job(pairing, placement.applicant) == Int(placement.opening)
}

// Whether this is the rotation that makes the placement, or `no_rotation` if it's a starting one.
pub spec fn Course.begins(self, placement: Placement, begin: Rotation) -> Bool {
  if begin == no_rotation { return @is_seated(@stage(0), placement) }
  Int(begin) < @size()
    and not @is_seated(@stage(Int(begin)), placement)
    and @is_seated(@stage(Int(begin) + 1), placement)
}

// Whether this is the rotation that undoes the placement, or `no_rotation` if none does.
pub spec fn Course.ends(self, placement: Placement, end: Rotation) -> Bool {
  if end == no_rotation { return @is_seated(@last(), placement) }
  Int(end) < @size()
    and @is_seated(@stage(Int(end)), placement)
    and not @is_seated(@stage(Int(end) + 1), placement)
}

// Whether it's a starting placement, or one of the first `count` rotations makes it.
pub spec fn Course.meets(self, placement: Placement, count: Int) -> Bool {
  @is_seated(@stage(0), placement)
    or any number, moves in @rotations { number < count and moves.has(placement) }
}

// What a rotation does to everyone's jobs, at any stable plan that's ready for it.
pub proof fn jobs_follow_moves(course: Course, before: Pairing, number: Int) {
  spec rankings = course.rankings
  spec moves = course.rotations[number]

  require course.is_whole(), course.is_ready(before, number)

  claim rankings.jobs(outcome(rankings, before, moves)) == moved(rankings.jobs(before), moves)
  claim rotation.are_apart(moves)
  claim every at, move in moves {
    move.opening != nowhere
      and rankings.job(before, move.applicant) != Int(move.opening)
      and rankings.job(before, moves[rotation.next_around(at, moves.size)].applicant)
        == Int(move.opening)
  }

  needs_are_enough(course, before, number)
  after = outcome(rankings, before, moves)
  rotation.rotation_keeps_stable(rankings, before, moves, after)
  prove every at, move in moves {
    move.opening != nowhere
      and rankings.job(before, move.applicant) != Int(move.opening)
      and rankings.job(before, moves[rotation.next_around(at, moves.size)].applicant)
        == Int(move.opening)
  } by {
    neighbors(before, moves, at)
  }
}

pub proof fn stage_follows_moves(course: Course, number: Int) {
  spec rankings = course.rankings
  spec moves = course.rotations[number]

  require course.is_sound(), 0 <= number < course.size()

  claim rankings.jobs(course.stage(number + 1)) == moved(rankings.jobs(course.stage(number)), moves)
  claim rotation.are_apart(moves) and every move in moves { move.opening != nowhere }

  stage_is_stable(course, number)
  rotation.rotation_keeps_stable(rankings, course.stage(number), moves, course.stage(number + 1))
}

pub proof fn only_movers_move(course: Course, number: Int, applicant: Applicant) {
  spec job = course.job_at(number, applicant)
  spec next = course.job_at(number + 1, applicant)

  require course.is_sound(), 0 <= number < course.size()

  claim every move in course.rotations[number] {
    move.applicant != applicant or (Int(move.opening) == next and next != job)
  }

  claim next == job or any move in course.rotations[number] { move.applicant == applicant }
  claim next == job or (job >= 0 and course.stage(number)[job] == applicant)

  stage_is_stable(course, number)
  rotation.job_after(
    course.rankings,
    course.stage(number),
    course.rotations[number],
    course.stage(number + 1),
    applicant,
  )
}

// Any applicant that a rotation moves shows whether a stable plan has made it.
proof fn any_mover_tells(course: Course, pairing: Pairing, number: Int, mover: Applicant) {
  spec rankings = course.rankings
  spec left = course.job_at(number, mover)
  spec taken = course.job_at(number + 1, mover)
  spec wish = rankings.wish(mover, rankings.job(pairing, mover))

  require course.is_sound(), rankings.is_stable(pairing), 0 <= number < course.size(), left != taken

  claim rankings.wish(mover, left) < rankings.wish(mover, taken) < unranked
  claim if course.makes(pairing, number) {
    wish >= rankings.wish(mover, taken)
  } else {
    wish <= rankings.wish(mover, left)
  }

  (before, moves) = (course.stage(number), course.rotations[number])
  only_movers_move(course, number, mover)
  one_step(course, number)
  stage_is_stable(course, number)
  at = moves.find_where(move => move.applicant == mover) else 0
  prove moves[at].applicant == mover and Int(moves[at].opening) == taken
  job_is_best_offer(rankings, before, mover)
  stability.wishes_differ(rankings, mover, left, taken)
  if course.makes(pairing, number) {
    mover_stays_past(course, pairing, number, at)
  } else {
    rotation.job_after(rankings, before, moves, course.stage(number + 1), mover)
    prove course.raises(number, left, course.bar(number, left) - 1)
    any_opening_tells(course, pairing, number, left, course.bar(number, left) - 1)
    job_is_best_offer(rankings, pairing, mover)
    prove rankings.admits(pairing, mover, left)
  }
}

proof fn job_is_between(course: Course, pairing: Pairing, applicant: Applicant) {
  spec rankings = course.rankings
  spec job = rankings.job(pairing, applicant)
  spec first = course.job_at(0, applicant)
  spec last = course.job_at(course.size(), applicant)

  require course.is_whole(), rankings.is_stable(pairing)

  claim rankings.wish(applicant, first)
    <= rankings.wish(applicant, job)
    <= rankings.wish(applicant, last)

  stage_is_stable(course, 0)
  plan_is_between(course, pairing, job)
  plan_is_between(course, pairing, last)
}

pub proof fn seated_stay_decides(
  course: Course,
  pairing: Pairing,
  placement: Placement,
  begin: Rotation,
  end: Rotation,
) {
  require course.is_whole(), course.rankings.is_stable(pairing)
  require course.begins(placement, begin), course.ends(placement, end)
  claim course.is_seated(pairing, placement) == course.is_during(pairing, begin, end)

  (rankings, applicant, opening) = (course.rankings, placement.applicant, Int(placement.opening))
  job_is_between(course, pairing, applicant)
  if begin != no_rotation { any_mover_tells(course, pairing, Int(begin), applicant) }

  if end != no_rotation { any_mover_tells(course, pairing, Int(end), applicant) }
}

// The course meets every placement of every stable plan, by the stage that's no better for its
// applicant.
proof fn seated_placement_is_met_by(
  course: Course,
  pairing: Pairing,
  placement: Placement,
  made: Int,
) {
  spec rankings = course.rankings
  spec applicant = placement.applicant
  spec wish = rankings.wish(applicant, Int(placement.opening))

  require course.is_whole(), rankings.is_stable(pairing), course.is_seated(pairing, placement)
  require 0 <= made <= course.size(),
    wish <= rankings.wish(applicant, course.job_at(made, applicant))

  decreases made

  claim course.meets(placement, course.size())

  if made == 0 {
    job_is_between(course, pairing, applicant)
  } else if wish <= rankings.wish(applicant, course.job_at(made - 1, applicant)) {
    seated_placement_is_met_by(course, pairing, placement, made - 1)
  } else {
    any_mover_tells(course, pairing, made - 1, applicant)
    only_movers_move(course, made - 1, applicant)
  }
}

pub proof fn seated_placement_is_met(course: Course, pairing: Pairing, placement: Placement) {
  require course.is_whole(),
    course.rankings.is_stable(pairing),
    course.is_seated(pairing, placement)
  claim course.meets(placement, course.size())

  seated_placement_is_met_by(course, pairing, placement, course.size())
}

// The first stage that has a placement.
pub spec fn stage_after(begin: Rotation) -> Int {
  if begin == no_rotation { 0 } else { Int(begin) + 1 }
}

pub proof fn seated_placement_fits_between(
  course: Course,
  least: Pairing,
  most: Pairing,
  placement: Placement,
  begin: Rotation,
  end: Rotation,
) {
  spec made = stage_after(begin)
  spec pairing = course.plan_between(least, most, made)

  require course.is_whole(), course.rankings.is_stable(least), course.rankings.is_stable(most)
  require course.begins(placement, begin), course.ends(placement, end)
  require course.is_during(most, begin, no_rotation), course.is_during(least, no_rotation, end)

  claim course.rankings.is_stable(pairing) and course.is_seated(pairing, placement)
  claim every number in 0..course.size() {
    course.makes(pairing, number)
      == (course.makes(least, number) or (number < made and course.makes(most, number)))
  }

  plan_is_closed(course, least)
  closed_set_has_plan(course, course.made_between(least, most, made), course.size())
  stage_makes_the_first(course, made)
  seated_stay_decides(course, course.stage(made), placement, begin, end)
  seated_stay_decides(course, pairing, placement, begin, end)
}

// Making the chosen rotations' moves in order gives the jobs of the plan that makes just those.
pub proof fn jobs_follow_choice(course: Course, chosen: [Bool], number: Int) {
  spec moves = course.rotations[number]
  spec before = course.rankings.jobs(course.plan_for(chosen, number))

  require course.is_whole(), course.is_closed(chosen), 0 <= number < course.size()

  claim course.rankings.jobs(course.plan_for(chosen, number + 1))
    == if chosen[number] { moved(before, moves) } else { before }
  claim rotation.are_apart(moves) and every move in moves { move.opening != nowhere }

  closed_set_has_plan(course, chosen, number)
  if chosen[number] {
    jobs_follow_moves(course, course.plan_for(chosen, number), number)
  }
}
