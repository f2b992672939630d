// Finds the starting plan and the shortlists from a table of every rank.
import ../batched_rows { BatchedRows }
import ../ids { Applicant, Opening }
import ../market { Choice, Market, Roster }
import ../numbering { Numbering }
import ../rankings { RankingError }
import ../rows { Rows }
import ./proposals { Preferences, propose_all }
import ./rank_table { RankTable, max_side, tile_width }

// Whether the table would take at most 8 bytes for each entry of the managers' rankings.
pub fn suits(applicant_count: Size, managers: [List<Applicant>]) -> Bool {
  0 < applicant_count <= max_side
    and managers.size <= max_side
    and applicant_count * managers.size <= 4 * managers.sum(ranking => ranking.size)
}

// Also checks both sides' rankings.
pub fn market_of(
  applicants: [List<Opening>],
  managers: [List<Applicant>],
) -> (Market<u16>, Roster) {
  ranks = RankTable.new(managers, applicants.size)
  holders = propose_all(Preferences { applicants, ranks, opening_count: managers.size }).holders
  var to_beat = List.filled(managers.size.round_up(tile_width), closed)
  for opening, holder in holders { to_beat[opening] = u16(min(holder.rank, closed)) }

  work = applicants.size * managers.size
  shortlists = BatchedRows<Choice<u16>>.build(applicants.size, work, (start, end) => {
    var offers = List.filled(to_beat.size, closed)
    var kept = List.filled(managers.size, Choice<u16> { opening: 0, rank: 0 })
    var batch = Rows<Choice<u16>>.with_room(applicants[start..end].sum(ranking => ranking.size))
    for applicant in start..end {
      find_offers(edit offers, ranks, to_beat, applicant)
      count =
        keep_offered(edit kept, edit offers[..managers.size], applicants, Applicant(applicant))
      batch.add_row(kept[..count])
    }

    batch
  })

  roster = Roster {
    applicants: Numbering.of_all(applicants.size),
    openings: Numbering.of_all(managers.size),
    hired: holders.map(holder => holder.applicant),
  }

  (Market { holders, shortlists }, roster)
}

// An applicant's offers have their rank at each opening, or else one of these.
const closed: u16 = 0xfffe
const already_listed: u16 = 0xffff

simd fn find_offers(edit offers: [u16], ranks: RankTable, to_beat: [u16], applicant: Size) {
  require offers.size == to_beat.size

  var first: Size = 0
  for batch in ranks.tiles.batches {
    cells = batch.items[applicant..]
    for tile in 0..batch.count() {
      cell = cells[tile * ranks.tile_size]
      cells.prefetch(tile * ranks.tile_size + 4 + tile % 4)
      limits = to_beat[first..first + tile_width]
      edit ranked = offers[first..first + tile_width]
      for lane in 0..tile_width {
        ranked[lane] = if cell[lane] -% 1 < limits[lane] { cell[lane] -% 1 } else { closed }
      }

      first += tile_width
    }
  }
}

// Puts the offers on an applicant's ranking at the front of `kept`, and returns how many that is.
fn keep_offered(
  edit kept: [Choice<u16>],
  edit offers: [u16],
  applicants: [List<Opening>],
  applicant: Applicant,
) -> Size {
  require offers.size <= max_side

  var count: Size = 0
  next = applicants[min(Int(applicant) + 1, applicants.size - 1)][..]
  for at, opening in applicants[Int(applicant)] {
    next.prefetch(at)
    edit offer = offers.get(Int(opening)) else fail RankingError.unknown_opening(applicant, opening)
    rank = replace(edit offer, already_listed)
    if rank == already_listed { fail RankingError.repeated_opening(applicant, opening) }
    kept[count] = Choice { opening: u16(opening), rank }
    count += Int(rank < closed)
  }

  count
}
