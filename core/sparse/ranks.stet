// Looks ranks up in the managers' own lists. Few of them are ever needed, so that beats a table.
import ../batches { map_each }
import ../bits { Bits, ascends }
import ../ids { Applicant, nobody, unranked }
import ../rankings { prefetch_ranking }
import ../stability { is_ranking_of_applicants, place_on }
import ../subset { Subset }

part proofs/ranks

// A list up to this long is searched without a loop.
const usual_size = 40

// A longer list gets an index.
const max_searched = 256

// A search of an index's hash table reads at most this many slots.
const max_probes = 32

const golden_ratio: u64 = 0x9e37_79b9_7f4a_7c15

pub type Ranks {
  pub readonly managers: [List<Applicant>],
  indexed: Subset,

  // One for each of those openings.
  indexes: List<Index>,
}
  claim every opening, ranking in @managers {
    ranking.size <= max_searched
      or (@indexes.get(@indexed.below(opening)) is some(index) and is_index(index, ranking))
  }

type Entry { applicant: Applicant = nobody, rank: u32 = unranked }

// The `where` keeps callers releasable (RELEASABLE.md, rule 2).
type Index {
  // A hash table of ranks that's keyed by applicant.
  slots: List<Entry>,

  // Those who found no free slot, in order of applicant. The caller chooses the ids, so any number
  // of them may hash alike.
  crowded_out: List<Entry>,
} where slots.size >= max_probes

pub fn Ranks.new(managers: [List<Applicant>]) -> Ranks {
  proved require every ranking in managers { is_ranking_of_applicants(ranking, unranked) }
  claim result.managers == managers

  var indexed = Bits.new(managers.size), long = List<Int>()
  for opening, ranking in managers {
    invariant indexed.is_listed_by(long) and every earlier in long { earlier < opening }
    invariant every earlier in 0..opening {
      indexed.holds(earlier) or managers[earlier].size <= max_searched
    }

    if ranking.size > max_searched {
      indexed.add(opening)
      long.push(opening)
    }
  }

  work = long.sum(opening => managers[opening].size)
  indexes = map_each(long, work, opening => index_of(managers[opening]))
  counted = Subset.of(indexed)
  proof subset.members_are_counted(counted, long)
  Ranks { managers, indexed: counted, indexes }
}

fn index_of(ranking: [Applicant]) -> Index {
  spec is_checked = is_ranking_of_applicants(ranking, unranked)
  claim if is_checked { is_index(result, ranking) }

  var slots = List.filled(ranking.size * 3 / 2 + max_probes, Entry {}), crowded_out = List<Entry>()
  for rank, applicant in ranking {
    invariant if is_checked {
      has_ranks(slots, crowded_out, ranking, rank) and has_no_gaps(slots, crowded_out)
    }

    entry = Entry { applicant, rank: u32(rank) }
    if slot_of(slots, applicant) is some(slot) {
      slots[slot] = entry
    } else {
      crowded_out.push(entry)
    }
  }

  crowded_out.sort_by_int(entry => Int(entry.applicant))
  Index { slots, crowded_out }
}

inline fn first_slot(slots: [Entry], applicant: Applicant) -> Size {
  claim result == home_of(slots.size, applicant)

  Int((u64(applicant) *% golden_ratio).mul_high(u64(slots.size - max_probes)))
}

// Returns the slot that has the applicant, or else the free one that they would go in. It's none if
// others have all the slots that they could be in.
inline fn slot_of(slots: [Entry], applicant: Applicant) -> Size? {
  claim if result is some(slot) {
    slot < slots.size
      and is_within_reach(slots, applicant, slot)
      and (slots[slot].applicant == applicant or slots[slot].applicant == nobody)
  } else {
    is_crowded_out(slots, applicant)
  }

  first = first_slot(slots, applicant)
  for slot in first..first + max_probes {
    if slots[slot].applicant == applicant or slots[slot].applicant == nobody { return slot }
  }

  none
}

inline fn Index.rank(self, applicant: Applicant) -> u32 {
  if slot_of(@slots, applicant) is some(slot) { return @slots[slot].rank }
  at = @crowded_out.partition_point(entry => entry.applicant < applicant)
  if @crowded_out.get(at) is some(entry) and entry.applicant == applicant {
    entry.rank
  } else {
    unranked
  }
}

pub inline fn Ranks.prefetch(self, opening: Size, applicant: Applicant) {
  ranking = @managers[opening][..]
  prefetch_ranking(ranking.first_items(usual_size))
  if ranking.size > max_searched {
    slots = @indexes[@indexed.count_below(opening)].slots[..]
    slots.prefetch(first_slot(slots, applicant))
  }
}

// Returns `unranked` if the manager left the applicant off, and may if they don't beat `to_beat`.
pub inline fn Ranks.rank(self, opening: Size, applicant: Applicant, to_beat: u32) -> u32 {
  claim opening < @managers.size
  claim if applicant != nobody {
    min(result, to_beat) == min(place_on(@managers[opening], applicant), to_beat)
  }

  ranking = @managers[opening][..]
  if not (8 <= ranking.size <= usual_size) { return @rank_in_any_list(opening, applicant, to_beat) }

  // Five blocks cover the list, and may overlap, so that no branch depends on its length.
  var found: u64 = 0
  for block in 0..usual_size / 8 {
    invariant every at in 0..64 {
      has_bit(found, at) == (at < 8 * block and ranking.get(at) == applicant)
    }

    start = min(8 * block, ranking.size - 8)
    lanes = matches(ranking, start, applicant)
    found |= u64(lanes) << start
  }

  proof lowest_bit(found)
  if found == 0 { unranked } else { u32(found.trailing_zeros()) }
}

simd fn Ranks.rank_in_any_list(self, opening: Size, applicant: Applicant, to_beat: u32) -> u32 {
  claim opening < @managers.size
  claim if applicant != nobody {
    min(result, to_beat) == min(place_on(@managers[opening], applicant), to_beat)
  }

  ranking = @managers[opening][..]
  if ranking.size < 8 {
    // Not calling `find` keeps callers releasable (RELEASABLE.md, rule 3).
    return u32(ranking.find_where(id => id == applicant) else return unranked)
  }

  count = min(ranking.size, to_beat)
  if count > max_searched {
    return @indexes[@indexed.count_below(opening)].rank(applicant)
  }

  for block in 0..count by 8 {
    start = min(block, ranking.size - 8)
    found = matches(ranking, start, applicant)
    if found != 0 { return u32(start + found.trailing_zeros()) }
  }

  unranked
}

// Returns a bit for each of eight entries.
inline fn matches(ranking: [Applicant], start: Size, applicant: Applicant) -> u32 {
  require start + 8 <= ranking.size
  claim every lane in 0..64 {
    has_bit(result, lane) == (lane < 8 and ranking[start + lane] == applicant)
  }

  var found: u32 = 0
  for lane in 0..8 {
    found |= if ranking[start + lane] == applicant { u32(1) << lane } else { 0 }
  }

  found
}
