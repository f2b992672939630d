// Why the offers on an applicant's list are their shortlist.
part of dense

spec fn is_table_for(
  source: Origin,
  applicants: [List<Opening>],
  ranks: RankTable,
  to_beat: [u16],
) -> Bool {
  source.rankings == Rankings { applicants, managers: ranks.managers }
    and ranks.applicant_count == applicants.size <= max_side
    and source.start.size == ranks.managers.size <= min(to_beat.size, max_side)
    and source.applicants.size == applicants.size
    and source.openings.size == source.start.size
    and (every number, id in source.applicants { id == number })
    and (every number, id in source.openings { id == number })
    and every opening, holder in source.start {
      to_beat[opening] == min(source.rankings.rank(opening, holder), closed)
    }
}

spec fn are_offers(
  offers: [u16],
  ranks: RankTable,
  to_beat: [u16],
  applicant: Int,
  count: Int,
) -> Bool {
  count <= min(offers.size, to_beat.size) and every opening in 0..count {
    rank = ranks.place(opening, applicant)
    not ranks.knows(opening, applicant)
      or offers[opening] == if rank < to_beat[opening] { rank } else { Int(closed) }
  }
}

spec fn are_good(applicants: [List<Opening>], start: Int, end: Int, opening_count: Int) -> Bool {
  every owner, ranking in applicants {
    not (start <= owner < end) or is_ranking_of_openings(ranking, opening_count)
  }
}

spec fn index_in(ranking: [Opening], opening: Int) -> Int {
  opaque

  claim 0 <= result and if result < ranking.size { Int(ranking[result]) == opening }

  ranking.find_where(listed => Int(listed) == opening) else ranking.size
}

// Whether these are, in order, the offers among the first `count` openings of a ranking.
spec fn are_kept(kept: [Choice<u16>], ranking: [Opening], count: Int, offers: [u16]) -> Bool {
  (every at, choice in kept {
    index_in(ranking, choice.opening) < count
      and offers.get(choice.opening) == choice.rank
      and choice.rank < closed
      and every earlier in 0..at {
        index_in(ranking, kept[earlier].opening) < index_in(ranking, choice.opening)
      }
  })
    and every at, opening in ranking {
      if at < count and (offers.get(Int(opening)) else closed) < closed {
        any choice in kept { choice.opening == Int(opening) }
      }
    }
}

proof fn offers_are_shortlist(
  source: Origin,
  ranks: RankTable,
  to_beat: [u16],
  applicant: Applicant,
  offers: [u16],
  kept: [Choice<u16>],
) {
  spec rankings = source.rankings
  spec ranking = rankings.applicants[Int(applicant)]

  require is_table_for(source, rankings.applicants, ranks, to_beat),
    Int(applicant) < rankings.applicants.size
  require offers.size == source.start.size,
    are_offers(offers, ranks, to_beat, Int(applicant), offers.size)
  require is_ranking_of_openings(ranking, offers.size),
    are_kept(kept, ranking, ranking.size, offers)

  claim source.is_shortlist(applicant, kept)

  stability.wishes_are_places(rankings, applicant)
  prove every opening in 0..offers.size {
    rank = rankings.rank(opening, applicant)
    rank == ranks.place(opening, Int(applicant)) and (rank < closed or rank == unranked)
  } by {
    rank_table.list_is_valid(ranks, opening)
  }

  prove source.lists_open(applicant, kept, unranked) and stops_within(rankings, applicant, unranked)
}
