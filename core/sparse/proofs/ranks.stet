// What a long list's index holds, and how a mask of matches is read.
part of ranks

spec fn is_index(index: Index, ranking: [Applicant]) -> Bool {
  opaque
  is_ranking_of_applicants(ranking, unranked)
    and has_ranks(index.slots, index.crowded_out, ranking, ranking.size)
    and has_no_gaps(index.slots, index.crowded_out)
    and index.crowded_out.sorted((one, other) => one.applicant < other.applicant)
}

// Whether they have, between them, just the first `count` of the ranking.
spec fn has_ranks(slots: [Entry], crowded_out: [Entry], ranking: [Applicant], count: Int) -> Bool {
  (every entry in slots {
    if entry.applicant == nobody {
      entry.rank == unranked
    } else {
      ranking.get(entry.rank) == entry.applicant
    }
  })
    and (every entry in crowded_out { ranking.get(entry.rank) == entry.applicant })
    and every rank, applicant in ranking {
      rank >= count
        or (any entry in slots { entry.applicant == applicant })
        or any entry in crowded_out { entry.applicant == applicant }
    }
}

spec fn has_no_gaps(slots: [Entry], crowded_out: [Entry]) -> Bool {
  (every slot, entry in slots {
    entry.applicant == nobody or is_within_reach(slots, entry.applicant, slot)
  }) and every entry in crowded_out { is_crowded_out(slots, entry.applicant) }
}

// Whether a search for the applicant doesn't stop before it gets to this slot.
spec fn is_within_reach(slots: [Entry], applicant: Applicant, slot: Int) -> Bool {
  home = home_of(slots.size, applicant)
  home <= slot < home + max_probes and passes_over(slots, applicant, slot)
}

spec fn is_crowded_out(slots: [Entry], applicant: Applicant) -> Bool {
  passes_over(slots, applicant, home_of(slots.size, applicant) + max_probes)
}

// Whether others have every slot from the applicant's first up to `end`.
spec fn passes_over(slots: [Entry], applicant: Applicant, end: Int) -> Bool {
  home = home_of(slots.size, applicant)
  every at, entry in slots {
    not (home <= at < end) or (entry.applicant != nobody and entry.applicant != applicant)
  }
}

spec fn home_of(size: Int, applicant: Applicant) -> Int {
  opaque
  Int((u64(applicant) *% golden_ratio).mul_high(u64.of(size - max_probes) else 0))
}

proof fn lowest_bit(found: u64) {
  claim found == 0 or has_bit(found, found.trailing_zeros())
  claim every at in 0..64 {
    if has_bit(found, at) { found != 0 and at >= found.trailing_zeros() }
  }
}
