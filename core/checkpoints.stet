// Some of the plans on the way through all the rotations. Any other plan is made from a nearby one.
import ./ids { Applicant, Placement, Rotation }
import ./market { Roster }
import ./order { Cut }
import ./plan { Plan, copy_of, plan_of, rotate, undo }
import ./rows { Rows }
import ./theory/course {
  Course, making_one, needs_are_enough, one_step, stage_makes_the_first, undoing_one,
}
import ./theory/origin { Origin }

// The plan that the first `made` rotations lead to.
pub data Checkpoint { made: Size, plan: Plan }

pub spec fn are_stages(checkpoints: [Checkpoint], course: Course) -> Bool {
  every each in checkpoints {
    each.made <= course.size() and each.plan.pairing() == course.stage(each.made)
  }
}

// Returns the first plan, the last, and one after each stretch that has a move for every entry of a
// plan. `moves` goes by the roster's numbers.
pub fn find_checkpoints(
  roster: Roster,
  moves: Rows<Placement>,
  course: ProofOnly<Course>,
) -> List<Checkpoint> {
  spec source = Origin.of(course.rankings, roster)
  proved require source.is_sound()
    and course.rankings.has_single_seats()
    and roster.is_for(course.rankings)
    and source.numbers(course, moves.lists())
  claim are_stages(result, course) and result.first()?.made == 0

  spacing = roster.applicants.id_count + roster.openings.id_count
  start = plan_of(roster.hired, roster.applicants.id_count)
  var checkpoints: List<Checkpoint> = [Checkpoint { made: 0, plan: start }], made: Size = 0
  var circle = List<Placement>()
  while made < moves.count() {
    invariant are_stages(checkpoints, course)
      and checkpoints.first()?.made == 0
      and checkpoints.last()?.made == made

    first = made
    first_move = Int(moves.starts[first])
    made =
      max(first, moves.starts[..moves.count()].partition_point(move => move < first_move + spacing))
    var current = copy_of(checkpoints[checkpoints.size - 1].plan)
    for rotation in first..made {
      invariant current.pairing() == course.stage(rotation)

      proof one_step(course, rotation)
      circle.clear()
      for at, move in moves.row(rotation) {
        invariant circle == course.rotations[rotation][..at]

        circle.push(roster.with_ids(move))
      }

      rotate(edit current, circle)
    }

    checkpoints.push(Checkpoint { made, plan: current })
  }

  checkpoints
}

// Returns the stable plan that makes just the cut's rotations.
pub fn plan_at(
  checkpoints: [Checkpoint],
  moves: Rows<Placement>,
  cut: Cut,
  course: ProofOnly<Course>,
) -> Plan {
  proved require course.is_whole()
    and course.rankings.has_single_seats()
    and are_stages(checkpoints, course)
    and moves.lists() == course.rotations
  proved require cut.is_closed(course)
  claim course.rankings.is_stable(result.pairing())
  claim every rotation in 0..course.size() {
    course.makes(result.pairing(), rotation) == cut.holds(rotation)
  }

  (start, end) = cut.mixed_range()
  nearest = nearest_to(checkpoints, cut.size())
  var current = copy_of(nearest.plan)
  proof stage_makes_the_first(course, nearest.made)
  for rotation in reverse start..nearest.made {
    invariant is_mended(current, course, cut, min(rotation, nearest.made), nearest.made)

    if not cut.has(Rotation(rotation)) {
      proof undoing_one(course, current.pairing(), rotation)
      before: ProofOnly<[Applicant]> = proof_only(course.without(current.pairing(), rotation))
      undo(edit current, moves.row(rotation), before)
    }
  }

  for rotation in nearest.made..end {
    invariant is_mended(current, course, cut, 0, rotation)

    if cut.has(Rotation(rotation)) {
      circle = moves.row(rotation)
      spec before = current.pairing()
      proof needs_are_enough(course, before, rotation)
      rotate(edit current, circle)
      proof making_one(course, before, rotation, current.pairing())
    }
  }

  current
}

// Whether a plan agrees with the cut about start..end, and has made just the rotations before
// those.
spec fn is_mended(current: Plan, course: Course, cut: Cut, start: Int, end: Int) -> Bool {
  course.rankings.is_stable(current.pairing()) and every rotation in 0..course.size() {
    course.makes(current.pairing(), rotation)
      == (rotation < start or (rotation < end and cut.holds(rotation)))
  }
}

fn nearest_to(checkpoints: [Checkpoint], made: Size) -> read Checkpoint {
  after = checkpoints.partition_point(each => each.made < made)
  if after > 0 and made - checkpoints[after - 1].made < checkpoints[after].made - made {
    checkpoints[after - 1]
  } else {
    checkpoints[after]
  }
}
