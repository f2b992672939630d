// When each opening got each of its holders.
import ./bits { Bits }
import ./holders { lists_holders, rank_of }
import ./ids { Placement, Rotation, no_rotation, nobody, unranked }
import ./market { Choice, Holder, Width }
import ./rotations { Found }
import ./subset { Subset }
import ./theory/course {
  Course, bars_only_rise, holder_has_rank, raised_from_then_on, raiser_brings_rank, rank_has_holder,
}
import ./theory/origin { Origin }

part proofs/history

// An opening has a slot for each rank up to its starting holder's, and `held` has its holders'
// slots.
pub type History {
  first_slots: List<u32>,
  held: Subset,

  // After one blank, the rotation that brings in each of those holders. Starting holders have a
  // blank.
  pub readonly handovers: List<Rotation>,
  start: ProofOnly<[Holder]>,
}

// How many holders come before this rank at the opening with this number.
pub spec fn History.position(self, number: Int, rank: Int) -> Int {
  @held.below(Int(@first_slots.get(number) else 0) + rank)
}

pub spec fn History.first_for<W: Width>(self, choice: Choice<W>) -> Rotation {
  @handovers.get(@position(choice.opening.unpack(), choice.rank.unpack() + 1)) else no_rotation
}

// Whether it has just the course's holders, and the rotations that bring them in.
pub spec fn History.tells(self, source: Origin, course: Course) -> Bool {
  opaque
  source.is_sound()
    and source.starts(course)
    and source.are_holders(@start)
    and is_layout(@first_slots, @start, @held.members.limit)
    and (every slot: Int {
      not @held.members.holds(slot) or any number in 0..@start.size { @is_slot_of(number, slot) }
    })
    and every number, holder in @start {
      opening = source.opening(number)
      (every rank in 0..top_of(holder) + 1 {
        @held.members.holds(@first_slots[number] + rank) == course.ever_has_rank(opening, rank)
      })
        and every rank in -1..top_of(holder) + 1 {
          course.is_handover(
            @handovers.get(@position(number, rank + 1)) else no_rotation,
            opening,
            rank,
          )
        }
    }
}

pub fn History.new<W: Width>(
  start: [Holder],
  found: Found<W>,
  source: ProofOnly<Origin>,
) -> History {
  proved require source.is_sound() and found.has_changes(source) and source.are_holders(start)
  claim result.tells(source, found.course) and found.course.size() < unranked

  (first_slots, slot_count) = lay_out(start)
  held = Subset.of(held_slots(first_slots, slot_count, start, found))
  handovers = find_handovers(first_slots, held, found)
  past = History { first_slots, held, handovers, start: proof_only(start) }
  proof record_is_true(past, found, source)
  past
}

// Returns each opening's first slot, and how many there are in all.
fn lay_out(start: [Holder]) -> (List<u32>, u32) {
  claim is_layout(result.0, start, result.1)

  var first_slots = List<u32>(), slot_count: u32 = 0
  for holder in start {
    first_slots.push(slot_count)
    if holder.applicant != nobody { slot_count += holder.rank + 1 }
  }

  (first_slots, slot_count)
}

simd fn held_slots<W: Width>(
  first_slots: [u32],
  slot_count: u32,
  start: [Holder],
  found: Found<W>,
) -> Bits {
  claim result.limit == slot_count
    and are_held(result, first_slots, start, found, found.moves.items.size)

  var slots = Bits.new(slot_count)
  for opening, holder in start {
    invariant are_held(slots, first_slots, start[..opening], found, 0)

    if holder.applicant != nobody { slots.add(first_slots[opening] + holder.rank) }
  }

  for at, move in found.moves.items {
    invariant are_held(slots, first_slots, start, found, at)

    proof unfold slot_of(first_slots, found, at)
    slots.add(Int(first_slots[Int(move.opening)]) + found.spans[at].rank.unpack())
  }

  slots
}

simd fn find_handovers<W: Width>(
  first_slots: [u32],
  held: Subset,
  found: Found<W>,
) -> List<Rotation> {
  require found.moves.count() < Int(no_rotation)
  claim are_written(
    result,
    held,
    first_slots,
    found,
    found.moves.starts[found.moves.starts.size - 1],
  )

  moves = found.moves
  var handovers = List.filled(held.count_below(held.members.limit) + 1, no_rotation)
  for rotation in 0..moves.count() {
    for at in moves.starts[rotation]..moves.starts[rotation + 1] {
      invariant are_written(handovers, held, first_slots, found, at)

      slot = Int(first_slots[Int(moves.items[at].opening)]) + found.spans[at].rank.unpack()
      prove slot == slot_of(first_slots, found, at)
      handovers[held.count_below(slot) + 1] = Rotation(rotation)
    }
  }

  handovers
}

// Finds the rotation that first gave each choice's opening that applicant, or someone better.
pub simd fn History.find_firsts<W: Width>(self, choices: [Choice<W>], edit firsts: [Rotation]) {
  require firsts.size == choices.size
  claim every at, choice in choices { firsts[at] == @first_for(choice) }

  for at, choice in choices {
    slot = Int(@first_slots[choice.opening.unpack()]) + choice.rank.unpack()
    firsts[at] = @handovers[@held.count_below(slot + 1)]
  }
}

pub fn History.into_handovers(take self) -> List<Rotation> { take @handovers }
