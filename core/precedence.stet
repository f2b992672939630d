// Finds the graph's edges: which rotations have to be made before which (Gusfield, 1987).
//
// A rotation that moves an applicant has to wait for the one that last moved them. It also has to
// wait until each opening that they skip has a holder who outranks them, or else they and that
// manager would rather have each other. So each entry of a ranking adds at most one edge.
import ./batched_rows { BatchedRows }
import ./history { History }
import ./ids { Placement, Rotation }
import ./market { Choice, Width }
import ./rankings { prefetch_ranking }
import ./rotations { Span }
import ./rows { Rows }

// Returns a row of direct prerequisites for each rotation.
pub fn find_prerequisites<W: Width>(
  take shortlists: BatchedRows<Choice<W>>,
  moves: Rows<Placement>,
  take spans: List<Span<W>>,
  history: History,
) -> BatchedRows<Rotation> {
  trail = Trail { shortlists, moves: moves.items, spans }
  BatchedRows<Rotation>.build(moves.count(), shortlists.item_count(), (start, end) => {
    most_edges = spans[moves.starts[start]..moves.starts[end]].sum(span => span.size())
    var rows = Rows<Rotation>.with_room(most_edges)
    var passed = List<Choice<W>>(), row = List<Rotation>()

    // This keeps repeats out of a row. It can start at 0, since rotation 0 needs nothing.
    var last_needed_by = List.filled(end, u32(0))
    for rotation in start..end {
      passed.clear()
      for move in moves.starts[rotation]..moves.starts[rotation + 1] {
        trail.prefetch(Int(move) + 24)
        passed.extend(trail.passed_by(move))
      }

      row.grow_to(passed.size, 0)
      edit needed = row[..passed.size]
      history.find_firsts(passed, edit needed)
      count = drop_repeats(edit needed, edit last_needed_by, u32(rotation))
      rows.add_row(needed[..count])
    }

    rows.release_room(most_edges)
    rows
  })
}

// Where each move took its applicant on their shortlist.
type Trail<W: Width> {
  shortlists: read BatchedRows<Choice<W>>,
  moves: [Placement],
  spans: [Span<W>],
}

// Returns the choice that a move leaves, unless that's the starting one, and those that it skips.
inline fn Trail.passed_by(self, move: Size) -> [Choice<W>] {
  span = @spans[move]
  @shortlists.row(Int(@moves[move].applicant))[span.from.unpack()..span.to.unpack()]
}

inline fn Trail.prefetch(self, move: Size) {
  if move < @moves.size { prefetch_ranking(@passed_by(move)) }
}

// Moves the first of each prerequisite to the front, and returns how many that is.
fn drop_repeats(edit row: [Rotation], edit last_needed_by: [u32], rotation: u32) -> Size {
  var kept: Size = 0
  for at in 0..row.size {
    needed = row[at]
    row[kept] = needed
    kept += Int(replace(edit last_needed_by[Int(needed)], rotation) != rotation)
  }

  kept
}
