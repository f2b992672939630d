// Who holds each opening in some stable plan. Each such placement has a position, which is in order
// of opening, and then of its manager's ranking.
import ./bits { Bits }
import ./ids { Applicant, Opening, Placement, nobody, unranked }
import ./market { Holder, Roster, Width }
import ./rotations { Found }
import ./rows { Buckets, Rows, rows_are_slices }
import ./subset { Subset }
import ./theory/course { Course, bars_only_rise, holder_has_rank, stage_is_stable }
import ./theory/opposition { is_ceiling }
import ./theory/origin { Origin }

part proofs/holders

pub type Holders {
  // The ids of the openings that have several. The roster has the answers for the others.
  contested: Bits,

  // The holders of each of the market's openings by position, which is from the last to the first.
  by_opening: Rows<Applicant>,

  // The positions of each of the market's applicants, in ascending order.
  positions: Rows<u32>,

  // If the lists were mostly full, this has the `pair_key` of each of those placements.
  pairs: Subset?,

  // The placement at each position, by the roster's numbers.
  pub readonly listed: ProofOnly<[Placement]>,
  pub readonly source: ProofOnly<Origin>,
  pub readonly course: ProofOnly<Course>,
}
  claim lists_holders(@listed, @source, @course)
  claim is_by_opening(@by_opening, @listed, @source)
  claim are_positions(@positions.lists(), @listed, @listed.size)
  claim are_contested(@contested, @source, @course)
  claim if @pairs is some(pairs) {
    @source.has_everyone() and are_pairs(pairs, @positions.items, @listed, @source.start.size)
  }

pub spec fn Holders.is_for(self, roster: Roster) -> Bool {
  @source == Origin.of(@course.rankings, roster) and roster.is_for(@course.rankings)
}

pub fn Holders.new(
  roster: Roster,
  start: [Holder],
  moves: [Placement],
  is_dense: Bool,
  course: ProofOnly<Course>,
) -> Holders {
  spec given = Origin.of(course.rankings, roster)
  proved require roster.is_for(course.rankings) and (roster.has_all() or not is_dense)
  proved require given.are_holders(start) and are_arrivals(moves, given, course)
  claim result.course == course and result.is_for(roster)

  source: ProofOnly<Origin> = proof_only(given)
  var by_opening = group_by_opening(start, moves, source, course)
  listed: ProofOnly<[Placement]> = proof_only(placements_in(by_opening))
  proof rows_list_holders(by_opening, source, course)
  positions = group_by_applicant(by_opening.items, roster.applicants.size, listed)
  pairs = if is_dense { pairs_in(by_opening, positions) } else { none }
  if not roster.applicants.has_all() {
    by_opening.replace_each(number => Applicant(roster.applicants.id_of(Int(number))))
  }

  contested = contested_in(by_opening, roster)
  proof the_rest_are_fixed(contested, by_opening, listed, source, course)
  Holders { contested, by_opening, positions, pairs, listed, source, course }
}

fn group_by_opening(
  start: [Holder],
  moves: [Placement],
  source: ProofOnly<Origin>,
  course: ProofOnly<Course>,
) -> Rows<Applicant> {
  proved require source.are_holders(start) and are_arrivals(moves, source, course)
  claim result.open_row().is_empty() and are_rows_of_holders(result.lists(), source, course)

  var sizes = start.map(holder => u32(holder.applicant != nobody))
  for move in moves { sizes[Int(move.opening)] += 1 }

  var holders = Buckets<Applicant>.new(sizes, 0)
  for at, move in reverse moves {
    proof one_more_arrival(holders.added, moves, at, source, course)
    holders.add(Int(move.opening), move.applicant)
  }

  spec arrivals = holders.added
  for opening, holder in start {
    invariant has_starters(holders.added, arrivals, start, opening)

    if holder.applicant != nobody { holders.add(opening, holder.applicant) }
  }

  proof starters_come_last(holders.added, arrivals, start, moves, source, course)
  holders.into_rows()
}

fn group_by_applicant(
  holders: [Applicant],
  applicant_count: Size,
  listed: ProofOnly<[Placement]>,
) -> Rows<u32> {
  proved require listed.size == holders.size
    and every at, held in listed { held.applicant == holders[at] }
  claim result.open_row().is_empty() and are_positions(result.lists(), listed, listed.size)

  var sizes = List.filled(applicant_count, u32(0))
  for applicant in holders { sizes[Int(applicant)] += 1 }

  var positions = Buckets<u32>.new(sizes, 0)
  for position, applicant in holders {
    invariant are_positions(positions.added, listed, position)

    positions.add(Int(applicant), u32(position))
  }

  positions.into_rows()
}

fn pairs_in(by_opening: Rows<Applicant>, positions: Rows<u32>) -> Subset {
  spec listed = placements_in(by_opening)
  proved require by_opening.open_row().is_empty()
    and by_opening.starts.size <= unranked
    and are_in_order(listed)
  proved require positions.open_row().is_empty()
    and are_positions(positions.lists(), listed, listed.size)
  claim are_pairs(result, positions.items, listed, by_opening.starts.size - 1)

  proof rows_are_slices(by_opening)
  opening_count = by_opening.count()
  var keys = Bits.new(positions.count() * opening_count)
  for opening in 0..opening_count {
    for at in by_opening.starts[opening]..by_opening.starts[opening + 1] {
      invariant are_keys(keys, listed, at, opening_count)

      prove listed[at] == Placement { applicant: by_opening.items[at], opening: Opening(opening) }
      keys.add(
        pair_key(
          Placement { applicant: by_opening.items[at], opening: Opening(opening) },
          opening_count,
        )
      )
    }
  }

  pairs = Subset.of(keys)
  proof keys_count_positions(pairs, positions, listed, opening_count)
  pairs
}

inline fn pair_key(placement: Placement, opening_count: Size) -> Size {
  claim result == key_of(placement, opening_count)

  Int(placement.applicant) * opening_count + Int(placement.opening)
}

fn contested_in(by_opening: Rows<Applicant>, roster: Roster) -> Bits {
  spec ids = roster.openings.all()
  proved require by_opening.starts.size == ids.size + 1
  claim has_long_rows(result, by_opening.starts, ids, ids.size)

  var contested = Bits.new(roster.hired.size)
  for number in 0..by_opening.count() {
    if by_opening.starts[number + 1] - by_opening.starts[number] > 1 {
      contested.add(roster.openings.id_of(number))
    }
  }

  contested
}

pub inline fn Holders.of(self, roster: Roster, opening: Opening) -> [Applicant] {
  proved require @is_for(roster)
  claim every applicant: Applicant {
    result.has(applicant) == @course.ever_holds(Int(opening), applicant)
  }

  claim @course.rankings.are_best_first(Int(opening), result)
  claim if result.size > 1 {
    @are_placed_from(@first_position(Int(opening)), opening, result)
  }

  at = Int(opening)
  if @contested.has(at) and roster.openings.number_of(at) is some(row) {
    proof row_has_holders(self, row, opening)
    return @by_opening.row(row)
  }

  roster.hired[at..at + Int(roster.hired[at] != nobody)]
}

// Returns where an opening's positions start and end, or none if it isn't in the market.
pub fn Holders.positions_of(self, roster: Roster, opening: Opening) -> (Size, Size)? {
  proved require @is_for(roster)
  claim if result is some((start, _)) { start == @first_position(Int(opening)) }
  claim every at, held in @listed {
    (@source.placement(held).opening == opening)
      == (result is some((start, end)) and start <= at < end)
  }

  row = try roster.openings.number_of(Int(opening))
  (@by_opening.starts[row], @by_opening.starts[row + 1])
}

// Whether some stable plan has the placement. None has one with an unknown id.
pub inline fn Holders.has(self, roster: Roster, placement: Placement) -> Bool {
  proved require @is_for(roster)
  claim result == @course.ever_holds(Int(placement.opening), placement.applicant)

  proof lookups_agree(self, placement)
  opening = Int(placement.opening)
  if not roster.knows(placement) { return false }
  if @pairs is some(pairs) { return pairs.has(pair_key(placement, roster.hired.size)) }
  if not @contested.has(opening) { return roster.hired[opening] == placement.applicant }

  @search_for(roster, placement) is not none
}

// Returns none if no stable plan has the placement, or if every one does.
pub inline fn Holders.position(self, roster: Roster, placement: Placement) -> Size? {
  proved require @is_for(roster)
  claim if result is some(at) {
    @is_at(at, placement)
  } else {
    @course.is_fixed(Int(placement.opening))
      or not @course.ever_holds(Int(placement.opening), placement.applicant)
  }

  proof lookups_agree(self, placement)
  if not roster.knows(placement) or not @contested.has(Int(placement.opening)) { return none }
  pairs = @pairs else return @search_for(roster, placement)
  pair = pair_key(placement, roster.hired.size)
  if pairs.has(pair) { @positions.items[pairs.count_below(pair)] } else { none }
}

fn Holders.search_for(self, roster: Roster, placement: Placement) -> Size? {
  proved require @is_for(roster)
  claim if result is some(at) {
    @is_at(at, placement)
  } else {
    every at in 0..@listed.size { not @is_at(at, placement) }
  }

  positions = @positions.row(try roster.applicants.number_of(Int(placement.applicant)))
  (start, end) = try @positions_of(roster, placement.opening)
  position = try positions.get(positions.partition_point(each => each < start))
  if position < end { position } else { none }
}
