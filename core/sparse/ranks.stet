// Looks ranks up in the managers' own lists. Few of them are ever needed, so that beats a table.
import cost
import ../batches { map_each }
import ../bits { Bits, ascends }
import ../ids { Applicant, nobody, unranked }
import ../rankings { prefetch_ranking }
import ../stability { is_ranking_of_applicants, place_on }
import ../subset { Subset }

part proofs/ranks

// A list up to this long is searched without a loop.
const usual_size = 40

// A longer list gets an index, so that a lookup takes constant time.
const max_searched = 256

const golden_ratio: u64 = 0x9e37_79b9_7f4a_7c15

pub type Ranks {
  pub readonly managers: [List<Applicant>],
  indexed: Subset,

  // For each of those openings, a hash table of ranks that's keyed by applicant.
  indexes: List<List<Entry>>,
}
  claim every opening, ranking in @managers {
    ranking.size <= max_searched
      or (@indexes.get(@indexed.below(opening)) is some(index) and is_index(index, ranking))
  }

type Entry { applicant: Applicant = nobody, rank: u32 = unranked }

pub fn Ranks.new(managers: [List<Applicant>]) -> Ranks {
  proved require every ranking in managers { is_ranking_of_applicants(ranking, unranked) }
  claim result.managers == managers

  var indexed = Bits.new(managers.size), long = List<Int>()
  for opening, ranking in managers {
    invariant indexed.is_listed_by(long) and every earlier in long { earlier < opening }
    invariant every earlier in 0..opening {
      indexed.holds(earlier) or managers[earlier].size <= max_searched
    }

    if ranking.size > max_searched {
      indexed.add(opening)
      long.push(opening)
    }
  }

  work = long.sum(opening => managers[opening].size)
  indexes = map_each(long, work, opening => index_of(managers[opening]))
  counted = Subset.of(indexed)
  proof subset.members_are_counted(counted, long)
  Ranks { managers, indexed: counted, indexes }
}

fn index_of(ranking: [Applicant]) -> List<Entry> {
  spec is_checked = is_ranking_of_applicants(ranking, unranked)
  claim if is_checked { is_index(result, ranking) }

  var index = List.filled(ranking.size * 3 / 2, Entry {})
  for rank, applicant in ranking {
    index[slot_of(index, applicant)] = Entry { applicant, rank: u32(rank) }
  }

  index
}

inline fn first_slot(index: [Entry], applicant: Applicant) -> Size {
  claim result == home_of(index.size, applicant)

  Int((u64(applicant) *% golden_ratio).mul_high(u64(index.size)))
}

// Returns the slot that has the applicant, or else the free one that they would go in.
inline fn slot_of(index: [Entry], applicant: Applicant) -> Size {
  claim result < index.size
    and (index[result].applicant == applicant or index[result].applicant == nobody)
  claim is_within_reach(index, applicant, result)
  claim cost.steps() <= 100

  var slot = first_slot(index, applicant)
  while index[slot].applicant != applicant and index[slot].applicant != nobody {
    invariant slot == home_of(index.size, applicant) or is_within_reach(index, applicant, slot)

    slot = if slot + 1 == index.size { 0 } else { slot + 1 }
  }

  slot
}

pub inline fn Ranks.prefetch(self, opening: Size, applicant: Applicant) {
  ranking = @managers[opening][..]
  prefetch_ranking(ranking.first_items(usual_size))
  if ranking.size > max_searched {
    index = @indexes[@indexed.count_below(opening)][..]
    index.prefetch(first_slot(index, applicant))
  }
}

// Returns `unranked` if the manager left the applicant off, and may if they don't beat `to_beat`.
pub inline fn Ranks.rank(self, opening: Size, applicant: Applicant, to_beat: u32) -> u32 {
  claim opening < @managers.size
  claim if applicant != nobody {
    min(result, to_beat) == min(place_on(@managers[opening], applicant), to_beat)
  }

  // It's quick however long the list is, and whoever is on it.
  claim cost.steps() <= 200

  ranking = @managers[opening][..]
  if not (8 <= ranking.size <= usual_size) { return @rank_in_any_list(opening, applicant, to_beat) }

  // Five blocks cover the list, and may overlap, so that no branch depends on its length.
  var found: u64 = 0
  for block in 0..usual_size / 8 {
    invariant every at in 0..64 {
      has_bit(found, at) == (at < 8 * block and ranking.get(at) == applicant)
    }

    start = min(8 * block, ranking.size - 8)
    lanes = matches(ranking, start, applicant)
    found |= u64(lanes) << start
  }

  proof lowest_bit(found)
  if found == 0 { unranked } else { u32(found.trailing_zeros()) }
}

simd fn Ranks.rank_in_any_list(self, opening: Size, applicant: Applicant, to_beat: u32) -> u32 {
  claim opening < @managers.size
  claim if applicant != nobody {
    min(result, to_beat) == min(place_on(@managers[opening], applicant), to_beat)
  }

  ranking = @managers[opening][..]
  if ranking.size < 8 { return u32(ranking.find(applicant) else return unranked) }
  count = min(ranking.size, to_beat)
  if count > max_searched {
    index = @indexes[@indexed.count_below(opening)][..]
    slot = slot_of(index, applicant)
    proof search_finds_rank(index, ranking, applicant, slot)
    return index[slot].rank
  }

  for block in 0..count by 8 {
    start = min(block, ranking.size - 8)
    found = matches(ranking, start, applicant)
    prove every at in start..start + 8 { has_bit(found, at - start) == (ranking[at] == applicant) }
    if found != 0 { return u32(start + found.trailing_zeros()) }
  }

  unranked
}

// Returns a bit for each of eight entries.
inline fn matches(ranking: [Applicant], start: Size, applicant: Applicant) -> u32 {
  require start + 8 <= ranking.size
  claim every lane in 0..64 {
    has_bit(result, lane) == (lane < 8 and ranking[start + lane] == applicant)
  }

  var found: u32 = 0
  for lane in 0..8 {
    found |= if ranking[start + lane] == applicant { u32(1) << lane } else { 0 }
  }

  found
}
