// How every manager ranks every applicant, for markets whose lists are mostly full.
import ../batches { batch_size }
import ../ids { Applicant, Opening }
import ../market { unranked }
import ../rankings { RankingError }

// Ids and ranks take 16 bits, and the two largest values are kept for marks.
pub const max_side = 0xfffe

// The table is written by opening and read by applicant. Tiles keep both of those in the cache.
pub const tile_width = 8

// A tile has a cell for each applicant, which has one more than their rank at each of the tile's
// openings, or 0 where they aren't listed.
pub type RankTable { applicant_count: Size, cells: List<[u16; tile_width]> }

// Also checks the managers' rankings.
pub fn RankTable.new(managers: [List<Applicant>], applicant_count: Size) -> RankTable {
  require 0 < applicant_count <= max_side

  tile_count = managers.size.ceil_div(tile_width)
  var cells = List.filled(tile_count * applicant_count, [u16(0); tile_width])
  tiles_per_batch = batch_size(tile_count, managers.size * applicant_count)
  cells.parallel_chunks(tiles_per_batch * applicant_count, (start, edit tiles) => {
    for tile in 0..tiles.size / applicant_count {
      first = (start / applicant_count + tile) * tile_width
      fill_tile(edit tiles.chunk(tile, applicant_count), managers, first)
    }
  })

  RankTable { applicant_count, cells }
}

fn fill_tile(edit tile: [[u16; tile_width]], managers: [List<Applicant>], first: Size) {
  for lane in 0..min(tile_width, managers.size - first) {
    opening = Opening(first + lane)
    for rank, applicant in managers[first + lane] {
      edit cell =
        tile.get(Int(applicant)) else fail RankingError.unknown_applicant(opening, applicant)
      if cell[lane] != 0 { fail RankingError.repeated_applicant(opening, applicant) }
      cell[lane] = u16(rank + 1)
    }
  }
}

pub inline fn RankTable.cell(self, tile: Int, applicant: Int) -> [u16; tile_width] {
  @cells[tile * @applicant_count + applicant]
}

pub inline fn RankTable.prefetch(self, tile: Int, applicant: Int) {
  @cells.prefetch(tile * @applicant_count + applicant)
}

// Returns `unranked` if the manager left the applicant off, or doesn't exist.
pub fn RankTable.rank(self, opening: Opening, applicant: Int) -> u32 {
  cell = @cells.get(Int(opening) / tile_width * @applicant_count + applicant) else return unranked
  stored = cell[Int(opening) % tile_width]
  if stored == 0 { unranked } else { stored - 1 }
}
