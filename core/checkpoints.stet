// Some of the plans on the way through all the rotations. Any other plan is made from a nearby one.
import ./ids { Placement, Rotation }
import ./order { Cut }
import ./plan { Plan, make_rotation, undo_rotation }
import ./rows { Rows }

// The plan that the first `made` rotations lead to.
pub type Checkpoint { made: Size, plan: Plan }

// Returns the first plan, the last, and one each time that `spacing` more moves have been made.
pub fn find_checkpoints(start: Plan, moves: Rows<Placement>, spacing: Size) -> List<Checkpoint> {
  var checkpoints: List<Checkpoint> = [Checkpoint { made: 0, plan: start }]
  var current = copy start, since_last = 0
  for rotation in 0..moves.count() {
    make_rotation(edit current, moves.row(rotation))
    since_last += moves.row(rotation).size
    if since_last >= spacing or rotation + 1 == moves.count() {
      checkpoints.push(Checkpoint { made: rotation + 1, plan: current })
      since_last = 0
    }
  }

  checkpoints
}

pub fn plan_at(checkpoints: [Checkpoint], moves: Rows<Placement>, cut: Cut) -> Plan {
  (start, end) = cut.mixed_range()
  nearest = nearest_to(checkpoints, cut.size())
  var current = copy nearest.plan
  for rotation in reverse start..nearest.made {
    if not cut.has(Rotation(rotation)) { undo_rotation(edit current, moves.row(rotation)) }
  }

  for rotation in nearest.made..end {
    if cut.has(Rotation(rotation)) { make_rotation(edit current, moves.row(rotation)) }
  }

  current
}

fn nearest_to(checkpoints: [Checkpoint], made: Size) -> read Checkpoint {
  after = checkpoints.partition_point(each => each.made < made)
  if after > 0 and made - checkpoints[after - 1].made < checkpoints[after].made - made {
    checkpoints[after - 1]
  } else {
    checkpoints[after]
  }
}
