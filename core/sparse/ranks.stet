// Looks ranks up in the managers' own lists. Few of them are ever needed, so that beats a table.
import ../batches { flat_map_batches }
import ../bits { Bits }
import ../ids { Applicant }
import ../market { unranked }
import ../subset { Subset }

// A longer list gets an index, so that a lookup takes constant time.
const max_searched = 256

pub type Ranks {
  pub readonly managers: [List<Applicant>],
  indexed: Subset,

  // For each of those openings, a hash table of ranks that's keyed by applicant.
  indexes: List<List<u32>>,
}

pub fn Ranks.new(managers: [List<Applicant>]) -> Ranks {
  var indexed = Bits.new(managers.size), long = List<[Applicant]>()
  for opening, ranking in managers {
    if ranking.size > max_searched {
      indexed.add(opening)
      long.push(ranking)
    }
  }

  indexes = flat_map_batches(
    long.size,
    long.sum(each => each.size),
    (start, end) => long[start..end].map(index_of),
  )
  Ranks { managers, indexed: Subset.of(indexed), indexes }
}

fn index_of(ranking: [Applicant]) -> List<u32> {
  var index = List.filled(2 * ranking.size, unranked)
  for rank, applicant in ranking { index[slot_of(index, ranking, applicant)] = u32(rank) }
  index
}

// Returns the slot that has the applicant's rank, or else the free one that it would go in.
fn slot_of(index: [u32], ranking: [Applicant], applicant: Applicant) -> Size {
  var slot = Int((u64(applicant) *% 0x9e37_79b9_7f4a_7c15).mul_high(u64(index.size)))
  while index[slot] != unranked and ranking[index[slot]] != applicant {
    slot = if slot + 1 == index.size { 0 } else { slot + 1 }
  }

  slot
}

// Returns `unranked` if the manager left the applicant off.
pub inline fn Ranks.rank(self, opening: Size, applicant: Applicant) -> u32 {
  ranking = @managers[opening][..]
  if not (8 <= ranking.size <= 40) { return @rank_in_any_list(opening, applicant) }

  // Five blocks cover the list, and may overlap, so that no branch depends on its length.
  last = ranking.size - 8
  found = matches(ranking, 0, applicant)
    | matches(ranking, min(8, last), applicant)
    | matches(ranking, min(16, last), applicant)
    | matches(ranking, min(24, last), applicant)
    | matches(ranking, last, applicant)
  if found == 0 { unranked } else { u32(found.trailing_zeros()) }
}

inline fn matches(ranking: [Applicant], start: Size, applicant: Applicant) -> u64 {
  require start <= 32, start + 8 <= ranking.size

  var found: u32 = 0
  for lane in 0..8 {
    found |= if ranking[start + lane] == applicant { u32(1) << lane } else { 0 }
  }

  u64(found) << start
}

simd fn Ranks.rank_in_any_list(self, opening: Size, applicant: Applicant) -> u32 {
  ranking = @managers[opening][..]
  if ranking.size <= max_searched { return u32(ranking.find(applicant) else return unranked) }
  index = @indexes[@indexed.count_below(opening)][..]
  index[slot_of(index, ranking, applicant)]
}
