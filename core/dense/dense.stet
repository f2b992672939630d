// Finds the starting plan and the shortlists from a table of every rank.
import ../batched_rows { BatchedRows }
import ../ids { Applicant, Opening, unranked }
import ../market { Choice, Market, Roster, pairing_of }
import ../numbering { Numbering }
import ../rankings { RankingError }
import ../rows { Rows }
import ../stability { Rankings, is_ranking_of_openings }
import ../theory/opposition { stops_within }
import ../theory/origin { Origin }
import ./proposals { Preferences, propose_all }
import ./rank_table { Cell, RankTable, max_side, tile_width }

part proofs/dense

// Whether the table would take at most 8 bytes for each entry of the managers' rankings.
pub fn suits(applicant_count: Size, managers: [List<Applicant>]) -> Bool {
  0 < applicant_count <= max_side
    and managers.size <= max_side
    and applicant_count * managers.size <= 4 * managers.sum(ranking => ranking.size)
}

// Also checks both sides' rankings.
pub fn market_of(
  applicants: [List<Opening>],
  managers: [List<Applicant>],
) -> (Market<u16>, Roster) {
  spec rankings = Rankings { applicants, managers }
  require managers.size <= max_side
  claim succeeds == rankings.are_valid()
  claim if fails fault { fault.is_true(rankings) }
  claim if succeeds { Origin.of(rankings, result.1).gave(result.0) }
  claim if succeeds { result.1.has_all() and result.1.is_for(rankings) }

  ranks = RankTable.new(managers, applicants.size)
  prove every opening, ranking in managers {
    stability.is_ranking_of_applicants(ranking, applicants.size)
  } by {
    rank_table.list_is_valid(ranks, opening)
  }

  holders = propose_all(Preferences { applicants, ranks, opening_count: managers.size }).holders
  roster = Roster {
    applicants: Numbering.of_all(applicants.size),
    openings: Numbering.of_all(managers.size),
    hired: holders.map(holder => holder.applicant),
  }

  var to_beat = List.filled(managers.size.round_up(tile_width), closed)
  for opening, holder in holders { to_beat[opening] = u16(min(holder.rank, closed)) }

  source: ProofOnly<Origin> = proof_only(Origin.of(rankings, roster))
  shortlists = find_shortlists(applicants, ranks, to_beat, source)
  (Market { holders, shortlists }, roster)
}

// Also checks the applicants' rankings.
fn find_shortlists(
  applicants: [List<Opening>],
  ranks: RankTable,
  to_beat: [u16],
  source: ProofOnly<Origin>,
) -> BatchedRows<Choice<u16>> {
  spec opening_count = ranks.opening_count
  proved require is_table_for(source, applicants, ranks, to_beat)
  claim succeeds == are_good(applicants, 0, applicants.size, opening_count)
  claim if fails fault { fault.is_in_applicants(applicants, opening_count) }
  claim if succeeds {
    result.count == applicants.size and source.are_shortlists(result.lists(), 0)
  }

  work = applicants.size * ranks.opening_count
  shortlists = BatchedRows<Choice<u16>>.build(applicants.size, work, (start, end) => {
    shortlists_of(start, end, applicants, ranks.opening_count, ranks, to_beat, source)
  })

  prove every at, batch in shortlists.batches {
    source.are_shortlists(batch.lists(), shortlists.start_of(at))
      and are_good(applicants, shortlists.start_of(at), shortlists.start_of(at + 1), opening_count)
  }

  proof batched_rows.rows_are_in_batches(shortlists)
  shortlists
}

// Reading `opening_count` from the table would add an instruction to the inner loop.
fn shortlists_of(
  start: Size,
  end: Size,
  applicants: [List<Opening>],
  opening_count: Size,
  ranks: RankTable,
  to_beat: [u16],
  source: ProofOnly<Origin>,
) -> Rows<Choice<u16>> {
  // Not making these `proved require`s keeps callers releasable (RELEASABLE.md, rule 1).
  spec is_right_table = is_table_for(source, applicants, ranks, to_beat)
  require end <= applicants.size <= max_side, applicants.size == ranks.applicant_count
  require opening_count == ranks.opening_count, opening_count <= to_beat.size
  claim if succeeds and is_right_table { source.are_shortlists(result.lists(), start) }
  claim succeeds == are_good(applicants, start, end, opening_count)
  claim if fails fault { fault.is_in_applicants(applicants, opening_count) }

  var offers = List.filled(to_beat.size, closed)
  var kept = List.filled(opening_count, Choice<u16> { opening: 0, rank: 0 })
  var batch = Rows<Choice<u16>>.with_room(applicants[start..end].sum(ranking => ranking.size))
  for applicant in start..end {
    invariant batch.lists().size == applicant - start and batch.open_row().is_empty()

    find_offers(edit offers, ranks, to_beat, applicant)
    spec offered = offers[..opening_count]
    count = keep_offered(edit kept, edit offers[..opening_count], applicants, Applicant(applicant))
    proof if is_right_table {
      offers_are_shortlist(source, ranks, to_beat, Applicant(applicant), offered, kept[..count])
    }

    batch.add_row(kept[..count])
  }

  batch
}

// An applicant's offers have their rank at each opening, or else one of these.
const closed: u16 = 0xfffe
const already_listed: u16 = 0xffff

simd fn find_offers(edit offers: [u16], ranks: RankTable, to_beat: [u16], applicant: Size) {
  require offers.size == to_beat.size
  proved require applicant < ranks.applicant_count
  claim are_offers(offers, ranks, to_beat, applicant, ranks.managers.size)

  var first: Size = 0
  for at, batch in ranks.tiles.batches {
    invariant first == tile_width * ranks.tiles.start_of(at)
    invariant are_offers(offers, ranks, to_beat, applicant, first)

    cells = batch.items[applicant..]
    for tile in 0..batch.count() {
      cell = cells[tile * ranks.tile_size]
      prove ranks.is_cell(cell, first, applicant) by {
        rank_table.cell_in_batch(ranks, at, tile, applicant)
      }

      cells.prefetch(tile * ranks.tile_size + 4 + tile % 4)
      offer_cell(edit offers[first..first + tile_width], cell, to_beat[first..first + tile_width])
      first += tile_width
    }
  }
}

inline fn offer_cell(edit offers: [u16], cell: Cell, limits: [u16]) {
  require offers.size == tile_width, limits.size == tile_width
  claim every lane in 0..tile_width {
    offers[lane] == if 0 < cell[lane] <= limits[lane] { cell[lane] - 1 } else { closed }
  }

  for lane in 0..tile_width {
    offers[lane] = if cell[lane] -% 1 < limits[lane] { cell[lane] -% 1 } else { closed }
  }
}

// Puts the offers on an applicant's ranking at the front of `kept`, and returns how many that is.
fn keep_offered(
  edit kept: [Choice<u16>],
  edit offers: [u16],
  applicants: [List<Opening>],
  applicant: Applicant,
) -> Size {
  spec ranking = applicants.get(Int(applicant)) else []
  require offers.size <= max_side
  proved require not offers.has(already_listed)
  claim succeeds == is_ranking_of_openings(ranking, offers.size)
  claim if fails fault { fault.is_in_applicants(applicants, offers.size) }
  claim if succeeds {
    result <= kept.size and are_kept(kept[..result], ranking, ranking.size, old offers)
  }

  var count: Size = 0
  next = applicants[min(Int(applicant) + 1, applicants.size - 1)][..]
  for at, opening in applicants[Int(applicant)] {
    invariant every other, offer in offers {
      offer == (old offers)[other] or any earlier in 0..at { Int(ranking[earlier]) == other }
    }

    next.prefetch(at)
    edit offer = offers.get(Int(opening)) else fail RankingError.unknown_opening(applicant, opening)
    rank = replace(edit offer, already_listed)
    if rank == already_listed { fail RankingError.repeated_opening(applicant, opening) }
    kept[count] = Choice { opening: u16(opening), rank }
    count += Int(rank < closed)
  }

  count
}
