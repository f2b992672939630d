// Why counting the held slots below a rank finds the rotation that reaches it.
part of history

// An opening's last slot, counting from its first. A vacant one has none.
spec fn top_of(holder: Holder) -> Int {
  if holder.applicant == nobody { -1 } else { holder.rank }
}

spec fn is_top(first_slots: [u32], start: [Holder], slot: Int) -> Bool {
  any number, holder in start {
    top_of(holder) >= 0
      and number < first_slots.size
      and slot == first_slots[number] + top_of(holder)
  }
}

// Whether the openings' slots lie end to end, and stop at `end`.
spec fn is_layout(first_slots: [u32], start: [Holder], end: Int) -> Bool {
  first_slots.size == start.size
    and (end == 0 or is_top(first_slots, start, end - 1))
    and every number, first in first_slots {
      first + top_of(start[number]) < end
        and (first == 0 or is_top(first_slots, start, first - 1))
        and every earlier in 0..number { first_slots[earlier] + top_of(start[earlier]) < first }
    }
}

spec fn slot_of<W: Width>(first_slots: [u32], found: Found<W>, at: Int) -> Int {
  opaque
  move = found.moves.items.get(at) else return -1
  span = found.spans.get(at) else return -1
  Int(first_slots.get(Int(move.opening)) else 0) + span.rank.unpack()
}

spec fn are_held<W: Width>(
  slots: Bits,
  first_slots: [u32],
  start: [Holder],
  found: Found<W>,
  count: Int,
) -> Bool {
  every slot: Int {
    slots.holds(slot)
      == (is_top(first_slots, start, slot)
        or any at in 0..count { slot == slot_of(first_slots, found, at) })
  }
}

// Whether just the first `count` moves have been written after their slots' places.
spec fn are_written<W: Width>(
  handovers: [Rotation],
  held: Subset,
  first_slots: [u32],
  found: Found<W>,
  count: Int,
) -> Bool {
  (every at in 0..count {
    (handovers.get(held.below(slot_of(first_slots, found, at)) + 1) else no_rotation) != no_rotation
  })
    and every place, handover in handovers {
      handover == no_rotation or any at in 0..count {
        found.moves.is_in_row(at, Int(handover))
          and place == held.below(slot_of(first_slots, found, at)) + 1
      }
    }
}

spec fn is_recorded<W: Width>(past: History, found: Found<W>, source: Origin) -> Bool {
  source.is_sound()
    and found.has_changes(source)
    and source.are_holders(past.start)
    and is_layout(past.first_slots, past.start, past.held.members.limit)
    and are_held(past.held.members, past.first_slots, past.start, found, found.moves.items.size)
    and are_written(past.handovers, past.held, past.first_slots, found, found.moves.items.size)
}

proof fn held_slot_is_holder<W: Width>(
  past: History,
  found: Found<W>,
  source: Origin,
  number: Int,
  rank: Int,
) {
  spec course = found.course
  spec opening = source.opening(number)
  spec slot = past.first_slots[number] + rank

  require is_recorded(past, found, source),
    0 <= number < past.start.size,
    0 <= rank <= top_of(past.start[number])

  claim past.held.members.holds(slot) == course.ever_has_rank(opening, rank)
  claim if past.held.members.holds(slot) {
    course.is_handover(
      past.handovers.get(past.held.below(slot) + 1) else no_rotation,
      opening,
      rank,
    )
  }

  unfold found.has_changes(source)
  unfold course.ever_has_rank(opening, rank)
  prove top_of(past.start[number]) == course.bar(0, opening)
  prove is_top(past.first_slots, past.start, slot) == (rank == course.bar(0, opening))
  prove every made in 0..course.size() {
    every at in 0..found.moves.items.size {
      if found.moves.is_in_row(at, made) {
        other = slot_of(past.first_slots, found, at)
        past.held.members.holds(other)
          and (other == slot)
            == (Int(found.moves.items[at].opening) == number
              and course.bar(made + 1, opening) == rank)
      }
    }
  } by {
    unfold slot_of(past.first_slots, found, at)
    prove found.is_change(source, made, at)
  }

  prove every at in 0..found.moves.items.size { found.moves.is_in_row(at, found.moves.row_at(at)) }
  if course.ever_has_rank(opening, rank) and rank < course.bar(0, opening) {
    raiser_brings_rank(course, opening, rank)
    prove past.held.members.holds(slot)
  }

  prove past.held.members.holds(slot) == course.ever_has_rank(opening, rank)
  if past.held.members.holds(slot) {
    prove every other in 0..past.held.members.limit {
      if past.held.members.holds(other) and past.held.below(other) == past.held.below(slot) {
        other == slot
      }
    } by {
      subset.counts_grow(past.held, min(slot, other), max(slot, other))
    }
  }
}

proof fn count_finds_handover<W: Width>(
  past: History,
  found: Found<W>,
  source: Origin,
  number: Int,
  rank: Int,
) {
  require is_recorded(past, found, source),
    0 <= number < past.start.size,
    -1 <= rank <= top_of(past.start[number])
  decreases rank + 1
  claim found.course.is_handover(
    past.handovers.get(past.position(number, rank + 1)) else no_rotation,
    source.opening(number),
    rank,
  )

  slot = past.first_slots[number] + rank
  if slot >= 0 { subset.one_more_number(past.held, slot) }
  if rank >= 0 {
    count_finds_handover(past, found, source, number, rank - 1)
    held_slot_is_holder(past, found, source, number, rank)
  } else if slot >= 0 {
    // The slot before an opening's first is another's starting holder, who has a blank.
    prove every other, holder in past.start {
      if top_of(holder) >= 0 and slot == past.first_slots[other] + top_of(holder) {
        (past.handovers.get(past.held.below(slot + 1)) else no_rotation) == no_rotation
      }
    } by {
      held_slot_is_holder(past, found, source, other, top_of(holder))
      handover = past.handovers.get(past.held.below(slot + 1)) else no_rotation
      raised_from_then_on(found.course, Int(handover), source.opening(other), top_of(holder), 0)
    }
  } else {
    subset.none_below_zero(past.held)
  }
}

proof fn record_is_true<W: Width>(past: History, found: Found<W>, source: Origin) {
  require is_recorded(past, found, source)
  claim past.tells(source, found.course)

  prove every number, holder in past.start {
    every rank in -1..top_of(holder) + 1 {
      found.course.is_handover(
        past.handovers.get(past.position(number, rank + 1)) else no_rotation,
        source.opening(number),
        rank,
      )
    }
  } by {
    count_finds_handover(past, found, source, number, rank)
  }

  prove every number, holder in past.start {
    every rank in 0..top_of(holder) + 1 {
      past.held.members.holds(past.first_slots[number] + rank)
        == found.course.ever_has_rank(source.opening(number), rank)
    }
  } by {
    held_slot_is_holder(past, found, source, number, rank)
  }

  prove every at, move in found.moves.items {
    past.is_slot_of(Int(move.opening), slot_of(past.first_slots, found, at))
  } by {
    prove found.is_change(source, found.moves.row_at(at), at)
  }
}

spec fn History.is_slot_of(self, number: Int, slot: Int) -> Bool {
  0 <= number < min(@start.size, @first_slots.size)
    and 0 <= slot - @first_slots[number] <= top_of(@start[number])
}

pub proof fn handover_at(past: History, source: Origin, course: Course, number: Int, rank: Int) {
  require past.tells(source, course), -1 <= rank <= course.bar(0, source.opening(number)) < unranked
  claim course.is_handover(
    past.handovers.get(past.position(number, rank + 1)) else no_rotation,
    source.opening(number),
    rank,
  )
}

// Whether some rotation gives the choice's opening that applicant, or someone better.
pub spec fn is_ever_shut<W: Width>(source: Origin, course: Course, choice: Choice<W>) -> Bool {
  course.bar(course.size(), source.opening_in(choice))
    <= choice.rank.unpack()
    < course.bar(0, source.opening_in(choice))
}

pub spec fn shuts<W: Width>(
  source: Origin,
  course: Course,
  rotation: Rotation,
  choice: Choice<W>,
) -> Bool {
  course.raises(Int(rotation), source.opening_in(choice), choice.rank.unpack())
}

pub spec fn alone_shuts<W: Width>(
  source: Origin,
  course: Course,
  rotation: Rotation,
  choice: Choice<W>,
) -> Bool {
  every other: Rotation { shuts(source, course, other, choice) == (other == rotation) }
}

pub proof fn first_alone_shuts<W: Width>(
  past: History,
  source: Origin,
  course: Course,
  choice: Choice<W>,
) {
  require past.tells(source, course), course.is_sound(), is_ever_shut(source, course, choice)
  claim alone_shuts(source, course, past.first_for(choice), choice)

  (opening, rank, first) = (source.opening_in(choice), choice.rank.unpack(), past.first_for(choice))
  bars_only_rise(course, 0, course.size(), opening)
  prove every other: Rotation {
    if shuts(source, course, other, choice) { other == first }
  } by {
    raised_from_then_on(course, Int(first), opening, rank, Int(other))
  }
}

// Whether the placement at position i begins with handover i + 1, and ends with handover i.
pub spec fn are_handovers(
  handovers: [Rotation],
  listed: [Placement],
  source: Origin,
  course: Course,
) -> Bool {
  every at, held in listed {
    course.is_stay(
      source.placement(held),
      handovers.get(at + 1) else no_rotation,
      handovers.get(at) else no_rotation,
    )
  }
}

// The held slots and the holders' positions are in the same order, so they count alike.
pub proof fn positions_agree(past: History, listed: [Placement], source: Origin, course: Course) {
  require past.tells(source, course), lists_holders(listed, source, course)
  claim are_handovers(past.handovers, listed, source, course)

  slots = listed.map(held => slot_for(past, held, source))
  slots_are_listed(past, listed, source, course)
  subset.members_are_counted(past.held, slots)
  prove every at, held in listed {
    course.is_stay(
      source.placement(held),
      past.handovers.get(at + 1) else no_rotation,
      past.handovers.get(at) else no_rotation,
    )
  } by {
    (number, rank) = (Int(held.opening), rank_of(held, source))
    holder_has_rank(course, source.opening(number), source.applicant(held.applicant))
    subset.one_more_number(past.held, slots[at])
    handover_at(past, source, course, number, rank)
    handover_at(past, source, course, number, rank - 1)
  }
}

spec fn slot_for(past: History, held: Placement, source: Origin) -> Int {
  Int(past.first_slots.get(Int(held.opening)) else 0) + rank_of(held, source)
}

proof fn slots_are_listed(past: History, listed: [Placement], source: Origin, course: Course) {
  spec slots = listed.map(held => slot_for(past, held, source))

  require past.tells(source, course), lists_holders(listed, source, course)

  claim past.held.members.is_listed_by(slots)

  prove every at, held in listed {
    past.is_slot_of(Int(held.opening), slots[at]) and past.held.members.holds(slots[at])
  } by {
    holder_has_rank(course, source.opening(Int(held.opening)), source.applicant(held.applicant))
  }

  prove every number in 0..past.start.size {
    every slot in 0..past.held.members.limit {
      if past.is_slot_of(number, slot) and past.held.members.holds(slot) { slots.has(slot) }
    }
  } by {
    (opening, rank) = (source.opening(number), slot - past.first_slots[number])
    rank_has_holder(course, opening, rank)
    prove any held in listed {
      Int(held.opening) == number and rank_of(held, source) == rank
    }
  }
}
