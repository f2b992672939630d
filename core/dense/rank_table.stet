// How every manager ranks every applicant, for markets whose lists are mostly full.
import ../batched_rows { BatchedRows }
import ../ids { Applicant, Opening }
import ../market { unranked }
import ../rankings { RankingError }
import ../rows { Rows }

// Ids and ranks take 16 bits, and the two largest values are kept for marks.
pub const max_side = 0xfffe

// The table is written by opening and read by applicant. Tiles keep both of those in the cache.
pub const tile_width = 8

// A tile has a cell for each applicant, which has one more than their rank at each of the tile's
// openings, or 0 where they aren't listed.
pub type RankTable { pub readonly tiles: BatchedRows<Cell>, pub readonly tile_size: Size }

pub type Cell = [u16; tile_width]

// Also checks the managers' rankings.
pub fn RankTable.new(managers: [List<Applicant>], applicant_count: Size) -> RankTable {
  require applicant_count <= max_side

  // An odd number of cache lines keeps one applicant's cells from competing for a place in the
  // cache.
  tile_size = applicant_count.round_up(4) | 4
  work = managers.size * applicant_count
  tiles = BatchedRows<Cell>.build(managers.size.ceil_div(tile_width), work, (start, end) => {
    var batch = Rows<Cell>.with_room((end - start) * tile_size)
    for tile in start..end {
      fill_tile(
        edit batch.add_filled(tile_size, [0; tile_width])[..applicant_count],
        managers,
        tile * tile_width,
      )
    }

    batch
  })

  RankTable { tiles, tile_size }
}

fn fill_tile(edit tile: [Cell], managers: [List<Applicant>], first: Size) {
  for lane in 0..min(tile_width, managers.size - first) {
    opening = Opening(first + lane)
    next = managers[min(first + lane + 1, managers.size - 1)][..]
    for rank, applicant in managers[first + lane] {
      next.prefetch(rank)
      edit cell =
        tile.get(Int(applicant)) else fail RankingError.unknown_applicant(opening, applicant)
      if cell[lane] != 0 { fail RankingError.repeated_applicant(opening, applicant) }
      cell[lane] = u16(rank + 1)
    }
  }
}

// Returns `unranked` if the manager left the applicant off.
pub fn RankTable.rank(self, opening: Opening, applicant: Int) -> u32 {
  claim result == @stored_rank(opening, applicant)

  stored = @tiles.row(Int(opening) / tile_width)[applicant][Int(opening) % tile_width]
  if stored == 0 { unranked } else { stored - 1 }
}

pub spec fn RankTable.stored_rank(self, opening: Opening, applicant: Int) -> u32 {
  cell = @tiles.item(Int(opening) / tile_width, applicant) else return unranked
  stored = cell[Int(opening) % tile_width]
  if stored == 0 { unranked } else { stored - 1 }
}
