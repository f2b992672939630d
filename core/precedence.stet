// Finds the graph's edges: which rotations have to be made before which (Gusfield, 1987).
//
// A rotation that moves an applicant has to wait for the one that last moved them. It also has to
// wait until each opening that they skip has a holder who outranks them, or else they and that
// manager would rather have each other. So each entry of a ranking adds at most one edge.
import ./batched_rows { BatchedRows }
import ./history { History }
import ./ids { Rotation }
import ./market { Choice, Market, Width }
import ./rotations { Found }
import ./rows { Rows }

// Returns a row of direct prerequisites for each rotation.
pub fn find_prerequisites<W: Width>(
  market: Market<W>,
  found: Found<W>,
  history: History,
) -> BatchedRows<Rotation> {
  BatchedRows<Rotation>.build(found.moves.count(), market.shortlists.item_count(), (start, end) => {
    prerequisites_of(market, found, history, start, end)
  })
}

simd fn prerequisites_of<W: Width>(
  market: Market<W>,
  found: Found<W>,
  history: History,
  start: Size,
  end: Size,
) -> Rows<Rotation> {
  (moves, spans) = (found.moves.items[..], found.spans[..])
  most_edges = spans[found.moves.starts[start]..found.moves.starts[end]].sum(
    span => Int(span.to.unpack() - span.from.unpack())
  )
  var rows = Rows<Rotation>.with_room(most_edges)
  var passed = List<Choice<W>>()
  var row = List<Rotation>()

  // This keeps repeats out of a row. It can start at 0, since rotation 0 needs nothing.
  var last_needed_by = List.filled(end, u32(0))
  for rotation in start..end {
    passed.clear()
    for at in Int(found.moves.starts[rotation])..Int(found.moves.starts[rotation + 1]) {
      if moves.get(at + 16) is some(soon) {
        shortlist = market.shortlists.row(Int(soon.applicant))
        shortlist.prefetch(spans[at + 16].to.unpack())
        shortlist.prefetch(Int(spans[at + 16].to.unpack()) + 16)
      }

      span = spans[at]
      passed.extend(
        market.shortlists.row(Int(moves[at].applicant))[span.from.unpack()..span.to.unpack()]
      )
    }

    row.grow_to(passed.size, 0)
    history.find_firsts(passed, edit row[..passed.size])
    rows.add_row(row[..drop_repeats(edit row[..passed.size], edit last_needed_by, u32(rotation))])
  }

  rows
}

// Moves the first of each prerequisite to the front, and returns how many that is.
fn drop_repeats(edit row: [Rotation], edit last_needed_by: [u32], rotation: u32) -> Size {
  var kept: Size = 0
  for at in 0..row.size {
    needed = row[at]
    row[kept] = needed
    kept += Int(replace(edit last_needed_by[Int(needed)], rotation) != rotation)
  }

  kept
}
