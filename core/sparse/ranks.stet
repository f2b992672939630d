// Looks ranks up in the managers' own lists. Few of them are ever needed, so that beats a table.
import ../batches { flat_map_batches }
import ../bits { Bits }
import ../ids { Applicant, nobody, unranked }
import ../rankings { prefetch_ranking }
import ../subset { Subset }

// A list up to this long is searched without a loop.
const usual_size = 40

// A longer list gets an index, so that a lookup takes constant time.
const max_searched = 256

pub type Ranks {
  pub readonly managers: [List<Applicant>],
  indexed: Subset,

  // For each of those openings, a hash table of ranks that's keyed by applicant.
  indexes: List<List<Entry>>,
}

type Entry { applicant: Applicant = nobody, rank: u32 = unranked }

// The rankings have to have been checked.
pub fn Ranks.new(managers: [List<Applicant>]) -> Ranks {
  var indexed = Bits.new(managers.size), long = List<[Applicant]>()
  for opening, ranking in managers {
    if ranking.size > max_searched {
      indexed.add(opening)
      long.push(ranking)
    }
  }

  indexes = flat_map_batches(
    long.size,
    long.sum(each => each.size),
    (start, end) => long[start..end].map(index_of),
  )
  Ranks { managers, indexed: Subset.of(indexed), indexes }
}

fn index_of(ranking: [Applicant]) -> List<Entry> {
  var index = List.filled(ranking.size * 3 / 2, Entry {})
  for rank, applicant in ranking {
    index[slot_of(index, applicant)] = Entry { applicant, rank: u32(rank) }
  }

  index
}

inline fn first_slot(index: [Entry], applicant: Applicant) -> Size {
  Int((u64(applicant) *% 0x9e37_79b9_7f4a_7c15).mul_high(u64(index.size)))
}

// Returns the slot that has the applicant, or else the free one that they would go in.
inline fn slot_of(index: [Entry], applicant: Applicant) -> Size {
  var slot = first_slot(index, applicant)
  while index[slot].applicant != applicant and index[slot].applicant != nobody {
    slot = if slot + 1 == index.size { 0 } else { slot + 1 }
  }

  slot
}

pub inline fn Ranks.prefetch(self, opening: Size, applicant: Applicant) {
  ranking = @managers[opening][..]
  prefetch_ranking(ranking.first_items(usual_size))
  if ranking.size > max_searched {
    index = @indexes[@indexed.count_below(opening)][..]
    index.prefetch(first_slot(index, applicant))
  }
}

// Returns `unranked` if the manager left the applicant off, and may if they don't beat `to_beat`.
pub inline fn Ranks.rank(self, opening: Size, applicant: Applicant, to_beat: u32) -> u32 {
  ranking = @managers[opening][..]
  if not (8 <= ranking.size <= usual_size) { return @rank_in_any_list(opening, applicant, to_beat) }

  // Five blocks cover the list, and may overlap, so that no branch depends on its length.
  var found: u64 = 0
  for block in 0..usual_size / 8 {
    start = min(8 * block, ranking.size - 8)
    found |= u64(matches(ranking, start, applicant)) << start
  }

  if found == 0 { unranked } else { u32(found.trailing_zeros()) }
}

simd fn Ranks.rank_in_any_list(self, opening: Size, applicant: Applicant, to_beat: u32) -> u32 {
  ranking = @managers[opening][..]
  if ranking.size < 8 { return u32(ranking.find(applicant) else return unranked) }
  count = min(ranking.size, to_beat)
  if count > max_searched {
    index = @indexes[@indexed.count_below(opening)][..]
    return index[slot_of(index, applicant)].rank
  }

  for block in 0..count by 8 {
    start = min(block, ranking.size - 8)
    found = matches(ranking, start, applicant)
    if found != 0 { return u32(start + found.trailing_zeros()) }
  }

  unranked
}

// Returns a bit for each of eight entries.
inline fn matches(ranking: [Applicant], start: Size, applicant: Applicant) -> u32 {
  require start + 8 <= ranking.size

  var found: u32 = 0
  for lane in 0..8 {
    found |= if ranking[start + lane] == applicant { u32(1) << lane } else { 0 }
  }

  found
}
