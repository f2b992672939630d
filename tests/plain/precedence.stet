// Finds the graph's edges: which rotations have to be made before which (Gusfield, 1987).
//
// A rotation that moves an applicant has to wait for the one that last moved them. It also has to
// wait until each opening that they skip has a holder who outranks them, or else they and that
// manager would rather have each other. So each entry of a ranking adds at most one edge.
import /core/ids { Placement, Rotation, nobody }
import ./market { Choice, Market }
import ./proposals { Holder, Proposals }
import ./rows { Rows }

// Makes the rotations again in order, and returns a row of direct prerequisites for each.
pub fn find_prerequisites(
  market: Market,
  start: Proposals,
  moves: Rows<Placement>,
) -> Rows<Rotation> {
  var edges = Edges { rows: Rows.new(), last_needed_by: List.filled(moves.count(), u32(0)) }
  var history = History.new(start.holders)
  var last_moved_by = List<Rotation?>.filled(market.applicant_count(), none)
  var tried = copy start.tried
  for index in 0..moves.count() {
    rotation = Rotation(index)
    for move in moves.row(index) {
      applicant = Int(move.applicant)
      edges.add(replace(edit last_moved_by[applicant], rotation))
      for choice in market.choices.row(applicant)[tried[applicant]..] {
        tried[applicant] += 1
        if choice.opening == move.opening {
          history.record(choice, rotation)
          break
        }

        edges.add(history.outranked_by(choice))
      }
    }

    edges.rows.end_row()
  }

  take edges.rows
}

// `last_needed_by` keeps repeats out of a row. It can start at 0, since rotation 0 needs nothing.
type Edges { rows: Rows<Rotation>, last_needed_by: List<u32> }

fn Edges.add(edit self, prerequisite: Rotation?) {
  rotation = prerequisite else return
  current = u32(@rows.count())
  if replace(edit @last_needed_by[Int(rotation)], current) != current { @rows.push(rotation) }
}

type History {
  // How each manager ranks their current holder.
  ranks: List<u32>,

  // For each opening and rank, the rotation that first gave the opening a holder better than that.
  // A row stops at the starting holder's rank, and is only filled in beyond the current holder's.
  outranked: Rows<Rotation>,
}

fn History.new(start: [Holder]) -> History {
  ranks = start.map(holder => if holder.applicant == nobody { u32(0) } else { holder.rank })
  History { outranked: Rows<Rotation>.filled(ranks, 0), ranks }
}

// Records that a rotation gave an opening a holder of this rank.
fn History.record(edit self, hired: Choice, rotation: Rotation) {
  opening = Int(hired.opening)
  previous_rank = replace(edit @ranks[opening], hired.rank)
  @outranked.fill(opening, hired.rank + 1, previous_rank, rotation)
}

// Returns none if the starting plan already gives the opening someone better.
fn History.outranked_by(self, skipped: Choice) -> Rotation? {
  @outranked.row(Int(skipped.opening)).get(skipped.rank)
}
