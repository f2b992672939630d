// Finds the graph's edges: which rotations have to be made before which (Gusfield, 1987).
//
// A rotation that moves an applicant has to wait for the one that last moved them. It also has to
// wait until each opening that they skip has a holder who outranks them, or else they and that
// manager would rather have each other. So each entry of a ranking adds at most one edge.
import ./batched_rows { BatchedRows }
import ./history { History, is_ever_shut, shuts }
import ./ids { Placement, Rotation }
import ./market { Choice, Width }
import ./rankings { prefetch_ranking }
import ./rotations { Found, Span }
import ./rows { Rows }
import ./theory/course { bars_only_rise, one_step, stage_is_stable }
import ./theory/origin { Origin }

part proofs/precedence

// Returns a row of direct prerequisites for each rotation.
pub fn find_prerequisites<W: Width>(
  take shortlists: BatchedRows<Choice<W>>,
  moves: Rows<Placement>,
  take spans: List<Span<W>>,
  past: History,
  found: ProofOnly<Found<W>>,
  source: ProofOnly<Origin>,
) -> BatchedRows<Rotation> {
  proved require source.is_sound()
    and source.are_shortlists(shortlists.lists(), 0)
    and past.tells(source, found.course)
  proved require found.is_from(source, shortlists.lists())
    and moves == found.moves
    and identical(spans, found.spans)
  claim result.count == found.course.size() and found.course.has_edges(result.lists(), 0)

  trail = Trail { shortlists, starts: moves.starts, moves: moves.items, spans, found, source }
  edges = BatchedRows<Rotation>.build(moves.count(), shortlists.item_count(), (start, end) => {
    trail.prerequisites_of(start, end, past)
  })

  prove every at, batch in edges.batches {
    found.course.has_edges(batch.lists(), edges.start_of(at))
  }

  proof batched_rows.rows_are_in_batches(edges)
  edges
}

// Where each move took its applicant on their shortlist.
type Trail<W: Width> {
  shortlists: read BatchedRows<Choice<W>>,
  starts: [u32],
  moves: [Placement],
  spans: [Span<W>],
  found: ProofOnly<Found<W>>,
  source: ProofOnly<Origin>,
}

fn Trail.prerequisites_of(self, start: Size, end: Size, past: History) -> Rows<Rotation> {
  proved require @is_sound() and past.tells(@source, @found.course)
  claim @found.course.has_edges(result.lists(), start)

  most_edges = @spans[@starts[start]..@starts[end]].sum(span => span.size())
  var rows = Rows<Rotation>.with_room(most_edges)
  var passed = List<Choice<W>>(), row = List<Rotation>()

  // This keeps repeats out of a row. It can start at 0, since rotation 0 needs nothing.
  var last_needed_by = List.filled(end, u32(0))
  for rotation in start..end {
    invariant rows.lists().size == rotation - start and rows.open_row().is_empty()
    invariant every other in last_needed_by { other < max(rotation, 1) }

    @gather(rotation, edit passed)
    row.grow_to(passed.size, 0)
    edit needed = row[..passed.size]
    past.find_firsts(passed, edit needed)
    proof firsts_are_needs(self, past, passed, rotation, needed)
    prove needed.is_empty() or Int(needed[0]) < rotation
    count = drop_repeats(edit needed, edit last_needed_by, u32(rotation))
    prove @found.course.needs_just(rotation, needed[..count])

    rows.add_row(needed[..count])
  }

  rows.release_room(most_edges)
  rows
}

// Replaces `passed` with all that a rotation's moves pass.
inline fn Trail.gather(self, rotation: Size, edit passed: List<Choice<W>>) {
  proved require @is_sound()
  claim rotation + 1 < @starts.size
    and @are_waits(passed, rotation, @starts[rotation + 1] - @starts[rotation])

  passed.clear()
  for move in @starts[rotation]..@starts[rotation + 1] {
    proof one_more_move(self, passed, rotation, move)
    @prefetch(Int(move) + 24)
    passed.extend(@passed_by(move))
  }
}

// Returns the choice that a move leaves, unless that's the starting one, and those that it skips.
inline fn Trail.passed_by(self, move: Size) -> [Choice<W>] {
  claim identical(result, @passed(move))

  span = @spans[move]
  @shortlists.row(Int(@moves[move].applicant))[span.from.unpack()..span.to.unpack()]
}

inline fn Trail.prefetch(self, move: Size) {
  if move < @moves.size { prefetch_ranking(@passed_by(move)) }
}

// Moves the first of each prerequisite to the front, and returns how many that is.
fn drop_repeats(edit row: [Rotation], edit last_needed_by: [u32], rotation: u32) -> Size {
  spec is_new = every other in old last_needed_by { other != rotation }
  claim every at, other in last_needed_by { other == rotation or other == (old last_needed_by)[at] }
  claim result <= row.size
    and if is_new {
      every other: Rotation { row[..result].has(other) == (old row).has(other) }
    }

  var kept: Size = 0
  for at in 0..row.size {
    invariant every index, other in last_needed_by {
      other == (old last_needed_by)[index]
        or (other == rotation and any done in 0..at { Int((old row)[done]) == index })
    }

    needed = row[at]
    row[kept] = needed
    kept += Int(replace(edit last_needed_by[Int(needed)], rotation) != rotation)
  }

  kept
}
