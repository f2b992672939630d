// Some of the plans on the way through all the rotations. Any other plan is made from a nearby one.
import ./ids { Placement, Rotation }
import ./market { Roster }
import ./order { Cut }
import ./plan { Plan, copy_of, hire, plan_of }
import ./rows { Rows }

// The plan that the first `made` rotations lead to.
pub data Checkpoint { made: Size, plan: Plan }

// Returns the first plan, the last, and one after each stretch that has a move for every entry of a
// plan. `moves` goes by the roster's numbers.
pub fn find_checkpoints(roster: Roster, moves: Rows<Placement>) -> List<Checkpoint> {
  spacing = roster.applicants.id_count + roster.openings.id_count
  start = plan_of(roster.hired, roster.applicants.id_count)
  var checkpoints: List<Checkpoint> = [Checkpoint { made: 0, plan: start }], made: Size = 0
  while made < moves.count() {
    first_move = Int(moves.starts[made])
    made = moves.starts[..moves.count()].partition_point(move => move < first_move + spacing)
    var current = copy_of(checkpoints[checkpoints.size - 1].plan)
    for move in moves.items[first_move..moves.starts[made]] {
      hire(edit current, roster.with_ids(move))
    }

    checkpoints.push(Checkpoint { made, plan: current })
  }

  checkpoints
}

pub fn plan_at(checkpoints: [Checkpoint], moves: Rows<Placement>, cut: Cut) -> Plan {
  (start, end) = cut.mixed_range()
  nearest = nearest_to(checkpoints, cut.size())
  var current = copy_of(nearest.plan)
  for rotation in reverse start..nearest.made {
    if not cut.has(Rotation(rotation)) { undo(edit current, moves.row(rotation)) }
  }

  for rotation in nearest.made..end {
    if cut.has(Rotation(rotation)) {
      for move in moves.row(rotation) { hire(edit current, move) }
    }
  }

  current
}

// Gives each applicant back the opening that the one before them took.
fn undo(edit current: Plan, moves: [Placement]) {
  var previous = moves[moves.size - 1]
  for move in moves {
    hire(edit current, Placement { applicant: move.applicant, opening: previous.opening })
    previous = move
  }
}

fn nearest_to(checkpoints: [Checkpoint], made: Size) -> read Checkpoint {
  after = checkpoints.partition_point(each => each.made < made)
  if after > 0 and made - checkpoints[after - 1].made < checkpoints[after].made - made {
    checkpoints[after - 1]
  } else {
    checkpoints[after]
  }
}
