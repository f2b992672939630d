// Who holds each opening in some stable plan, and which rotations pass it from one to the next.
import /core/ids { Applicant, Opening, Placement, Rotation }
import ./rows { Buckets, Rows }

pub type Holders {
  // Each opening's holders, from the last to the first, which is also its manager's order.
  by_opening: Rows<Applicant>,

  // An opening's handover i is the rotation that passes it from its holder i + 1 to its holder i.
  handovers: Rows<Rotation>,

  // Where each applicant appears in by_opening.items, in ascending order.
  positions: Rows<u32>,
}

// A placement is in the plans that have made the rotation `begins`, and not the rotation `ends`.
// `begins` is none for a placement of the starting plan, and `ends` for one that is never undone.
pub data Stay { begins: Rotation?, ends: Rotation? }

pub fn Holders.new(
  start: [Placement],
  moves: Rows<Placement>,
  applicant_count: Size,
  opening_count: Size,
) -> Holders {
  var sizes = List.filled(opening_count, u32(0))
  for move in moves.items { sizes[Int(move.opening)] += 1 }
  var handovers = Buckets<Rotation>.new(sizes, 0)
  for placement in start { sizes[Int(placement.opening)] += 1 }
  var holders = Buckets<Applicant>.new(sizes, 0)

  for rotation in reverse 0..moves.count() {
    for move in moves.row(rotation) {
      holders.add(Int(move.opening), move.applicant)
      handovers.add(Int(move.opening), Rotation(rotation))
    }
  }

  for placement in start { holders.add(Int(placement.opening), placement.applicant) }
  by_opening = holders.into_rows()
  positions = positions_by_applicant(by_opening.items, applicant_count)
  Holders { by_opening, handovers: handovers.into_rows(), positions }
}

fn positions_by_applicant(applicants: [Applicant], applicant_count: Size) -> Rows<u32> {
  var sizes = List.filled(applicant_count, u32(0))
  for applicant in applicants { sizes[Int(applicant)] += 1 }
  var positions = Buckets<u32>.new(sizes, 0)
  for position, applicant in applicants { positions.add(Int(applicant), u32(position)) }
  positions.into_rows()
}

pub fn Holders.of(self, opening: Opening) -> [Applicant] { @by_opening.row(Int(opening)) }

// Returns none if no stable plan has the placement, which includes one with an unknown id.
pub fn Holders.stay(self, placement: Placement) -> Stay? {
  (applicant, opening) = (Int(placement.applicant), Int(placement.opening))
  if applicant >= @positions.count() or opening >= @by_opening.count() { return none }

  row_start = @by_opening.starts[opening]
  positions = @positions.row(applicant)
  position = try positions.get(positions.partition_point(each => each < row_start))
  if position >= @by_opening.starts[opening + 1] { return none }

  at = Int(position - row_start)
  handovers = @handovers.row(opening)
  Stay { begins: handovers.get(at), ends: handovers.get(at - 1) }
}

// Returns where an opening's holder is in `of(opening)`, once some rotations have been made. Those
// have to include their own prerequisites.
pub fn Holders.position_after(self, opening: Opening, is_made: fn(Rotation) -> Bool) -> Size {
  @handovers.row(Int(opening)).partition_point(rotation => not is_made(rotation))
}
