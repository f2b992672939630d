// Why the tables have each of the course's placements once, in order.
part of holders

// Whether the moves bring each opening all its later holders, from worst to best.
pub spec fn are_arrivals(moves: [Placement], source: Origin, course: Course) -> Bool {
  opaque

  claim if result { source.is_sound() and source.starts(course) }

  source.is_sound()
    and source.starts(course)
    and (every j, move in moves {
      is_ever_held(move, source, course)
        and rank_of(move, source) < course.bar(0, source.opening(Int(move.opening)))
        and every i in 0..j {
          moves[i].opening != move.opening or rank_of(move, source) < rank_of(moves[i], source)
        }
    })
    and every opening, starter in source.start {
      every applicant: Applicant {
        if course.ever_holds(opening, applicant) and applicant != starter {
          is_listed(moves, source, opening, applicant)
        }
      }
    }
}

pub spec fn rank_of(numbered: Placement, source: Origin) -> Int {
  source.rankings.rank(source.opening(Int(numbered.opening)), source.applicant(numbered.applicant))
}

pub spec fn is_ever_held(numbered: Placement, source: Origin, course: Course) -> Bool {
  course.ever_holds(source.opening(Int(numbered.opening)), source.applicant(numbered.applicant))
}

pub spec fn is_listed(
  numbered: [Placement],
  source: Origin,
  opening: Int,
  applicant: Applicant,
) -> Bool {
  any held in numbered {
    source.opening(Int(held.opening)) == opening and source.applicant(held.applicant) == applicant
  }
}

spec fn is_ranked(row: [Applicant], source: Origin, number: Int) -> Bool {
  every j, later in row {
    every i in 0..j {
      source.rankings.rank(source.opening(number), source.applicant(row[i]))
        < source.rankings.rank(source.opening(number), source.applicant(later))
    }
  }
}

// Whether the rows have just the moves from `first` on.
spec fn has_arrivals(
  rows: [List<Applicant>],
  moves: [Placement],
  first: Int,
  source: Origin,
) -> Bool {
  opaque
  rows.size == source.openings.size and every number, row in rows {
    is_ranked(row, source, number) and every applicant: Applicant {
      row.has(applicant) == any at, move in moves {
        at >= first and Int(move.opening) == number and move.applicant == applicant
      }
    }
  }
}

spec fn has_starters(
  rows: [List<Applicant>],
  arrivals: [List<Applicant>],
  start: [Holder],
  count: Int,
) -> Bool {
  rows.size == arrivals.size == start.size and every number, holder in start {
    rows[number]
      == if number < count and holder.applicant != nobody {
        arrivals[number] + [holder.applicant]
      } else {
        arrivals[number]
      }
  }
}

spec fn is_row_of_holders(row: [Applicant], source: Origin, course: Course, number: Int) -> Bool {
  is_ranked(row, source, number)
    and (every held in row {
      course.ever_holds(source.opening(number), source.applicant(held))
    })
    and every applicant: Applicant {
      not course.ever_holds(source.opening(number), applicant)
        or any held in row { source.applicant(held) == applicant }
    }
}

spec fn are_rows_of_holders(rows: [List<Applicant>], source: Origin, course: Course) -> Bool {
  opaque

  claim if result { rows.size == source.openings.size }

  rows.size == source.openings.size
    and every number, row in rows { is_row_of_holders(row, source, course, number) }
}

spec fn placements_in(by_opening: Rows<Applicant>) -> [Placement] {
  range_list(0, by_opening.items.size).map(at => Placement {
    applicant: by_opening.items[at],
    opening: Opening(u32.of(by_opening.row_at(at)) else 0),
  })
}

// Whether these are all the placements that the market's openings ever have, in order of position.
pub spec fn lists_holders(listed: [Placement], source: Origin, course: Course) -> Bool {
  opaque

  claim if result {
    source.is_sound()
      and source.starts(course)
      and every held in listed { is_ever_held(held, source, course) }
  }

  source.is_sound()
    and source.starts(course)
    and (every j, held in listed {
      is_ever_held(held, source, course) and every i in 0..j {
        listed[i].opening < held.opening
          or (listed[i].opening == held.opening
            and rank_of(listed[i], source) < rank_of(held, source))
      }
    })
    and every opening in source.openings {
      every applicant: Applicant {
        not course.ever_holds(opening, applicant) or is_listed(listed, source, opening, applicant)
      }
    }
}

spec fn are_in_order(listed: [Placement]) -> Bool {
  opaque
  every j, held in listed {
    every i in 0..j { listed[i].opening <= held.opening and listed[i] != held }
  }
}

spec fn is_by_opening(by_opening: Rows<Applicant>, listed: [Placement], source: Origin) -> Bool {
  opaque

  claim if result { by_opening.starts.size == source.openings.size + 1 }

  by_opening.items.size == listed.size
    and by_opening.starts.size == source.openings.size + 1
    and every at, held in listed {
      by_opening.is_in_row(at, Int(held.opening))
        and by_opening.items[at] == source.applicant(held.applicant)
    }
}

// Whether the rows have just the first `count` positions.
spec fn are_positions(rows: [List<u32>], listed: [Placement], count: Int) -> Bool {
  (every number, row in rows {
    every j, position in row {
      position < min(count, listed.size)
        and Int(listed[position].applicant) == number
        and every i in 0..j { row[i] < position }
    }
  })
    and every at, held in listed {
      at >= count
        or (Int(held.applicant) < rows.size
          and any position in rows[Int(held.applicant)] { position == at })
    }
}

spec fn has_long_rows(contested: Bits, starts: [u32], ids: [Int], count: Int) -> Bool {
  starts.size == ids.size + 1
    and (every id: Int { not contested.holds(id) or ids.has(id) })
    and every number, id in ids {
      number >= count or contested.holds(id) or starts[number + 1] - starts[number] <= 1
    }
}

spec fn are_contested(contested: Bits, source: Origin, course: Course) -> Bool {
  every opening in 0..source.start.size {
    if contested.holds(opening) { source.openings.has(opening) } else { course.is_fixed(opening) }
  }
}

spec fn key_of(placement: Placement, opening_count: Int) -> Int {
  opaque
  Int(placement.applicant) * opening_count + Int(placement.opening)
}

spec fn are_keys(keys: Bits, listed: [Placement], count: Int, opening_count: Int) -> Bool {
  (every at, held in listed { at >= count or keys.holds(key_of(held, opening_count)) })
    and every key in 0..keys.limit {
      not keys.holds(key) or any held in listed { key == key_of(held, opening_count) }
    }
}

spec fn are_pairs(
  pairs: Subset,
  positions: [u32],
  listed: [Placement],
  opening_count: Int,
) -> Bool {
  opaque
  are_keys(pairs.members, listed, listed.size, opening_count) and every at, held in listed {
    positions.get(pairs.below(key_of(held, opening_count))) is some(position) and position == at
  }
}

pub spec fn Holders.is_at(self, position: Int, placement: Placement) -> Bool {
  @listed.get(position) is some(held) and @source.placement(held) == placement
}

pub spec fn Holders.first_position(self, opening: Int) -> Int {
  Int(@by_opening.starts.get(@source.openings.find(opening) else 0) else 0)
}

pub spec fn Holders.are_placed_from(
  self,
  first: Int,
  opening: Opening,
  holders: [Applicant],
) -> Bool {
  every at, applicant in holders { @is_at(first + at, Placement { applicant, opening }) }
}

pub proof fn moves_are_arrivals<W: Width>(found: Found<W>, source: Origin) {
  spec moves = found.moves.items

  require source.is_sound(), source.rankings.has_single_seats(), found.has_changes(source)

  claim are_arrivals(moves, source, found.course)

  unfold found.has_changes(source)
  prove every at, move in moves {
    found.is_change(source, found.moves.row_at(at), at) and is_ever_held(move, source, found.course)
  }

  prove every j, move in moves {
    every i in 0..j {
      moves[i].opening != move.opening or rank_of(move, source) < rank_of(moves[i], source)
    }
  } by {
    bars_only_rise(
      found.course,
      found.moves.row_at(i) + 1,
      found.moves.row_at(j),
      source.opening(Int(move.opening)),
    )
  }

  prove every opening, starter in source.start {
    every applicant: Applicant {
      if found.course.ever_holds(opening, applicant) and applicant != starter {
        is_listed(moves, source, opening, applicant)
      }
    }
  } by {
    holder_has_rank(found.course, opening, applicant)
    course.raiser_brings_rank(found.course, opening, source.rankings.rank(opening, applicant))
  }
}

proof fn one_more_arrival(
  rows: [List<Applicant>],
  moves: [Placement],
  at: Int,
  source: Origin,
  course: Course,
) {
  spec number = Int(moves[at].opening)

  require 0 <= at < moves.size,
    are_arrivals(moves, source, course),
    has_arrivals(rows, moves, at + 1, source)

  claim number < rows.size
    and has_arrivals(
      rows.with_item_at(number, rows[number] + [moves[at].applicant]),
      moves,
      at,
      source,
    )

  prove is_ranked(rows[number] + [moves[at].applicant], source, number)
}

proof fn starters_come_last(
  rows: [List<Applicant>],
  arrivals: [List<Applicant>],
  start: [Holder],
  moves: [Placement],
  source: Origin,
  course: Course,
) {
  require source.are_holders(start), are_arrivals(moves, source, course)
  require has_arrivals(arrivals, moves, 0, source), has_starters(rows, arrivals, start, start.size)
  claim are_rows_of_holders(rows, source, course)

  prove every number, row in rows { is_row_of_holders(row, source, course, number) } by {
    opening = source.opening(number)
    prove every held in arrivals[number] {
      course.ever_holds(opening, source.applicant(held))
        and source.rankings.rank(opening, source.applicant(held)) < course.bar(0, opening)
    }

    prove every move in moves { Int(move.opening) != number or row.has(move.applicant) }
  }
}

proof fn rows_list_holders(by_opening: Rows<Applicant>, source: Origin, course: Course) {
  spec listed = placements_in(by_opening)

  require source.is_sound(), source.starts(course)
  require by_opening.open_row().is_empty(), are_rows_of_holders(by_opening.lists(), source, course)

  claim lists_holders(listed, source, course) and are_in_order(listed)
  claim every at, held in listed { by_opening.is_in_row(at, Int(held.opening)) }

  rows_are_slices(by_opening)
  unfold are_rows_of_holders(by_opening.lists(), source, course)
  prove every at, held in listed {
    by_opening.is_in_row(at, Int(held.opening))
      and held.applicant
        == by_opening.lists()[Int(held.opening)][at - by_opening.starts[Int(held.opening)]]
  }

  prove every number, row in by_opening.lists() {
    every at, applicant in row {
      listed[by_opening.starts[number] + at] == Placement { applicant, opening: Opening(number) }
    }
  }

  unfold lists_holders(listed, source, course)
  prove lists_holders(listed, source, course)
}

proof fn the_rest_are_fixed(
  contested: Bits,
  by_opening: Rows<Applicant>,
  listed: [Placement],
  source: Origin,
  course: Course,
) {
  require lists_holders(listed, source, course), is_by_opening(by_opening, listed, source)
  require has_long_rows(contested, by_opening.starts, source.openings, source.openings.size)
  claim are_contested(contested, source, course)

  prove every opening, starter in source.start {
    every applicant: Applicant {
      if course.ever_holds(opening, applicant) and not contested.holds(opening) {
        applicant == starter
      }
    }
  } by {
    holder_has_rank(course, opening, applicant)
    prove course.ever_holds(opening, starter)
    stage_is_stable(course, course.stage_with(opening, applicant))
    unfold is_ceiling(source.rankings, opening, starter)
    if source.openings.find(opening) is some(number) {
      // Both would be in the opening's row, which has room for only one.
      unfold lists_holders(listed, source, course)
      prove is_listed(listed, source, opening, applicant)
        and is_listed(listed, source, opening, starter)
      prove by_opening.starts[number + 1] - by_opening.starts[number] <= 1
      unfold is_by_opening(by_opening, listed, source)
      prove every at, held in listed {
        source.opening(Int(held.opening)) != opening or at == by_opening.starts[number]
      }
    } else {
      prove is_ceiling(source.rankings, opening, starter)
      prove source.rankings.rank(opening, applicant) == source.rankings.rank(opening, starter)
    }
  }
}

proof fn keys_are_in_order(one: Placement, other: Placement, opening_count: Int) {
  about key_of(one, opening_count), key_of(other, opening_count)
  claim if Int(one.opening) < opening_count
      and (one.applicant < other.applicant
        or (one.applicant == other.applicant and one.opening < other.opening)) {
    key_of(one, opening_count) < key_of(other, opening_count)
  }
}

// Going through the applicants' positions meets the keys in ascending order.
proof fn keys_count_positions(
  pairs: Subset,
  positions: Rows<u32>,
  listed: [Placement],
  opening_count: Int,
) {
  require positions.open_row().is_empty(), are_positions(positions.lists(), listed, listed.size)
  require are_in_order(listed), every held in listed { Int(held.opening) < opening_count }
  require are_keys(pairs.members, listed, listed.size, opening_count)
  claim are_pairs(pairs, positions.items, listed, opening_count)

  rows_are_slices(positions)
  prove every at, position in positions.items {
    row = positions.row_at(at)
    position == positions.lists()[row][at - positions.starts[row]]
      and position < listed.size
      and Int(listed[position].applicant) == row
  }

  prove every at in 0..listed.size {
    any position in positions.items { position == at }
  }

  keys = positions.items.map(position => key_of(listed[position], opening_count))
  prove bits.ascends(keys)

  subset.members_are_counted(pairs, keys)
}

proof fn row_has_holders(holders: Holders, number: Int, opening: Opening) {
  spec row = holders.by_opening.lists()[number]

  require holders.source.openings.get(number) == Int(opening)

  claim every applicant: Applicant {
    row.has(applicant) == holders.course.ever_holds(Int(opening), applicant)
  }

  claim holders.course.rankings.are_best_first(Int(opening), row)
  claim holders.are_placed_from(holders.first_position(Int(opening)), opening, row)

  first = Int(holders.by_opening.starts[number])
  unfold is_by_opening(holders.by_opening, holders.listed, holders.source)
  prove holders.are_placed_from(first, opening, row)
  prove every at, held in holders.listed {
    if holders.source.opening(Int(held.opening)) == Int(opening) {
      row.get(at - first) == holders.source.applicant(held.applicant)
    }
  }
}

proof fn lookups_agree(holders: Holders, placement: Placement) {
  spec source = holders.source
  spec is_held = holders.course.ever_holds(Int(placement.opening), placement.applicant)
  spec is_known = Int(placement.applicant) < source.rankings.applicants.size
    and Int(placement.opening) < source.start.size
  claim is_known or not is_held
  claim (is_held and source.openings.has(Int(placement.opening)))
    == any at in 0..holders.listed.size { holders.is_at(at, placement) }
  claim if is_known and holders.pairs is some(pairs) {
    key = key_of(placement, source.start.size)
    pairs.members.holds(key) == is_held
      and (not is_held
        or (holders.positions.items.get(pairs.below(key)) is some(at)
          and holders.is_at(at, placement)))
  }

  if is_held {
    holder_has_rank(holders.course, Int(placement.opening), placement.applicant)
  }

  if is_known and holders.pairs is some(pairs) {
    unfold are_pairs(pairs, holders.positions.items, holders.listed, source.start.size)

    prove source.openings[Int(placement.opening)] == Int(placement.opening)
  }
}
