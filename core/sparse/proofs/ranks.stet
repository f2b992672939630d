// What a long list's index holds, and how a mask of matches is read.
part of ranks

spec fn is_index(index: [Entry], ranking: [Applicant]) -> Bool {
  opaque
  is_ranking_of_applicants(ranking, unranked)
    and has_ranks(index, ranking, ranking.size)
    and has_no_gaps(index)
}

// Whether the index has just the first `count` of the ranking.
spec fn has_ranks(index: [Entry], ranking: [Applicant], count: Int) -> Bool {
  (every entry in index {
    if entry.applicant == nobody {
      entry.rank == unranked
    } else {
      ranking.get(entry.rank) == entry.applicant
    }
  })
    and every rank, applicant in ranking {
      rank >= count or any entry in index { entry.applicant == applicant }
    }
}

spec fn has_no_gaps(index: [Entry]) -> Bool {
  every slot, entry in index {
    entry.applicant == nobody or is_within_reach(index, entry.applicant, slot)
  }
}

// Whether a search for the applicant doesn't stop before it gets to this slot.
spec fn is_within_reach(index: [Entry], applicant: Applicant, slot: Int) -> Bool {
  home = home_of(index.size, applicant)
  0 <= home < index.size and every at, entry in index {
    is_passed = if home <= slot { home <= at < slot } else { home <= at or at < slot }
    not is_passed or (entry.applicant != nobody and entry.applicant != applicant)
  }
}

spec fn home_of(size: Int, applicant: Applicant) -> Int {
  opaque
  Int((u64(applicant) *% golden_ratio).mul_high(u64.of(size) else 0))
}

proof fn search_finds_rank(index: [Entry], ranking: [Applicant], applicant: Applicant, slot: Int) {
  require is_index(index, ranking), is_within_reach(index, applicant, slot), 0 <= slot < index.size
  require index[slot].applicant == applicant or index[slot].applicant == nobody
  claim index[slot].rank == place_on(ranking, applicant)
}

proof fn lowest_bit(found: u64) {
  claim found == 0 or has_bit(found, found.trailing_zeros())
  claim every at in 0..64 {
    if has_bit(found, at) { found != 0 and at >= found.trailing_zeros() }
  }
}
