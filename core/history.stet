// When each opening got each of its holders.
import ./bits { Bits }
import ./ids { Rotation, no_rotation, nobody }
import ./market { Choice, Holder, Width }
import ./rotations { Found }
import ./subset { Subset }

// An opening has a slot for each rank up to its starting holder's, and `held` has its holders'
// slots.
pub type History {
  first_slots: List<u32>,
  held: Subset,

  // After one blank, the rotation that brings in each of those holders. Starting holders have a
  // blank.
  handovers: List<Rotation>,
}

pub simd fn History.new<W: Width>(start: [Holder], found: Found<W>) -> History {
  var first_slots = List<u32>(), slot_count: u32 = 0
  for holder in start {
    first_slots.push(slot_count)
    if holder.applicant != nobody { slot_count += holder.rank + 1 }
  }

  var slots = Bits.new(slot_count)
  for opening, holder in start {
    if holder.applicant != nobody { slots.add(first_slots[opening] + holder.rank) }
  }

  moves = found.moves
  for at, move in moves.items {
    slots.add(Int(first_slots[Int(move.opening)]) + found.spans[at].rank.unpack())
  }

  held = Subset.of(slots)
  var handovers = List.filled(held.count_below(slot_count) + 1, no_rotation)
  for rotation in 0..moves.count() {
    for at in moves.starts[rotation]..moves.starts[rotation + 1] {
      slot = Int(first_slots[Int(moves.items[at].opening)]) + found.spans[at].rank.unpack()
      handovers[held.count_below(slot) + 1] = Rotation(rotation)
    }
  }

  History { first_slots, held, handovers }
}

// Finds the rotation that first gave each choice's opening that applicant, or someone better.
pub simd fn History.find_firsts<W: Width>(self, choices: [Choice<W>], edit firsts: [Rotation]) {
  require firsts.size == choices.size

  for at, choice in choices {
    slot = Int(@first_slots[choice.opening.unpack()]) + choice.rank.unpack()
    firsts[at] = @handovers[@held.count_below(slot + 1)]
  }
}

pub fn History.into_handovers(take self) -> List<Rotation> { take @handovers }
