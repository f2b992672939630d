// Who holds each opening in some stable plan. Each such placement has a position, which is in order
// of opening, and then of its manager's ranking.
import ./bits { Bits }
import ./ids { Applicant, Opening, Placement, nobody }
import ./market { Holder, Roster }
import ./rows { Buckets, Rows }
import ./subset { Subset }

pub type Holders {
  // The ids of the openings that have several. The roster has the answers for the others.
  contested: Bits,

  // The holders of each of the market's openings by position, which is from the last to the first.
  by_opening: Rows<Applicant>,

  // The positions of each of the market's applicants, in ascending order.
  positions: Rows<u32>,

  // If the lists were mostly full, this has applicant * opening_count + opening for each of those.
  pairs: Subset?,
}

pub fn Holders.new(roster: Roster, start: [Holder], moves: [Placement], is_dense: Bool) -> Holders {
  var holder_counts = List.filled(roster.openings.size, u32(0))
  var held_counts = List.filled(roster.applicants.size, u32(0))
  var pairs = Bits.new(if is_dense { roster.applicants.size * roster.openings.size } else { 0 })
  visit_backward(start, moves, (applicant, opening) => {
    holder_counts[opening] += 1
    held_counts[Int(applicant)] += 1
    if is_dense { pairs.add(Int(applicant) * start.size + opening) }
  })

  var holders = Buckets<Applicant>.new(holder_counts, 0)
  visit_backward(start, moves, (applicant, opening) => holders.add(opening, applicant))
  var by_opening = holders.into_rows(), positions = Buckets<u32>.new(held_counts, 0)
  for position, applicant in by_opening.items { positions.add(Int(applicant), u32(position)) }
  if not roster.applicants.has_all() {
    by_opening.replace_each(number => Applicant(roster.applicants.id_of(Int(number))))
  }

  var contested = Bits.new(roster.hired.size)
  for number, count in holder_counts {
    if count > 1 { contested.add(roster.openings.id_of(number)) }
  }

  Holders {
    contested,
    by_opening,
    positions: positions.into_rows(),
    pairs: if is_dense { Subset.of(pairs) } else { none },
  }
}

inline fn visit_backward(start: [Holder], moves: [Placement], visit: fn(Applicant, Size)) {
  for move in reverse moves { visit(move.applicant, Int(move.opening)) }
  for opening, holder in start {
    if holder.applicant != nobody { visit(holder.applicant, opening) }
  }
}

pub inline fn Holders.of(self, roster: Roster, opening: Opening) -> [Applicant] {
  at = Int(opening)
  if @contested.has(at) and roster.openings.number_of(at) is some(row) {
    return @by_opening.row(row)
  }

  roster.hired[at..at + Int(roster.hired[at] != nobody)]
}

// Returns where an opening's positions start and end, or none if it isn't in the market.
pub fn Holders.positions_of(self, roster: Roster, opening: Opening) -> (Size, Size)? {
  row = try roster.openings.number_of(Int(opening))
  (@by_opening.starts[row], @by_opening.starts[row + 1])
}

// Whether some stable plan has the placement. None has one with an unknown id.
pub inline fn Holders.has(self, roster: Roster, placement: Placement) -> Bool {
  (applicant, opening) = (Int(placement.applicant), Int(placement.opening))
  if not roster.knows(placement) { return false }
  if @pairs is some(pairs) { return pairs.has(applicant * roster.hired.size + opening) }
  if not @contested.has(opening) { return roster.hired[opening] == placement.applicant }

  @search_for(roster, placement) is not none
}

// Returns none if no stable plan has the placement, or if every one does.
pub inline fn Holders.position(self, roster: Roster, placement: Placement) -> Size? {
  (applicant, opening) = (Int(placement.applicant), Int(placement.opening))
  if not roster.knows(placement) or not @contested.has(opening) { return none }
  pairs = @pairs else return @search_for(roster, placement)
  pair = applicant * roster.hired.size + opening
  if pairs.has(pair) { @positions.items[pairs.count_below(pair)] } else { none }
}

fn Holders.search_for(self, roster: Roster, placement: Placement) -> Size? {
  positions = @positions.row(try roster.applicants.number_of(Int(placement.applicant)))
  (start, end) = try @positions_of(roster, placement.opening)
  position = try positions.get(positions.partition_point(each => each < start))
  if position < end { position } else { none }
}
