// How every manager ranks every applicant, for markets whose lists are mostly full.
import ../batched_rows { BatchedRows }
import ../ids { Applicant, Opening, unranked }
import ../rankings { RankingError }
import ../rows { Rows }
import ../stability { is_ranking_of_applicants, place_on }

// Ids and ranks take 16 bits, and the two largest values are kept for marks.
pub const max_side = 0xfffe

// The table is written by opening and read by applicant. Tiles keep both of those in the cache.
pub const tile_width = 8

// A tile has a cell for each applicant, which has one more than their rank at each of the tile's
// openings, or 0 where they aren't listed.
pub type RankTable {
  pub readonly tiles: BatchedRows<Cell>,
  pub readonly tile_size: Size,
  pub readonly applicant_count: Size,
  pub readonly opening_count: Size,
  pub readonly managers: ProofOnly<[List<Applicant>]>,
}
  claim @opening_count == @managers.size
  claim @tiles.count == @managers.size.ceil_div(tile_width) and @applicant_count <= @tile_size
  claim are_tiles(@tiles.lists(), @tile_size, @applicant_count, @managers, 0)

spec fn are_tiles(
  tiles: [List<Cell>],
  size: Int,
  applicant_count: Int,
  managers: [List<Applicant>],
  first: Int,
) -> Bool {
  every at, tile in tiles {
    tile.size == size and is_tile(tile, applicant_count, managers, (first + at) * tile_width)
  }
}

spec fn is_tile(
  tile: [Cell],
  applicant_count: Int,
  managers: [List<Applicant>],
  first: Int,
) -> Bool {
  opaque
  every lane in 0..tile_width {
    not (0 <= first + lane < managers.size)
      or is_lane(tile, applicant_count, lane, managers[first + lane])
  }
}

spec fn is_lane(tile: [Cell], applicant_count: Int, lane: Int, ranking: [Applicant]) -> Bool {
  require 0 <= lane < tile_width

  applicant_count <= tile.size
    and (every rank, applicant in ranking {
      Int(applicant) < applicant_count and tile[Int(applicant)][lane] == rank + 1
    })
    and every applicant in 0..applicant_count {
      stored = Int(tile[applicant][lane])
      stored == 0 or (stored <= ranking.size and Int(ranking[stored - 1]) == applicant)
    }
}

pub type Cell = [u16; tile_width]

// Also checks the managers' rankings.
pub fn RankTable.new(managers: [List<Applicant>], applicant_count: Size) -> RankTable {
  require applicant_count <= max_side
  claim if fails fault { fault.is_in_managers(managers, applicant_count) }

  claim if succeeds {
    result.managers == managers and result.applicant_count == applicant_count
  }

  // An odd number of cache lines keeps one applicant's cells from competing for a place in the
  // cache.
  tile_size = applicant_count.round_up(4) | 4
  work = managers.size * applicant_count
  tiles = BatchedRows<Cell>.build(managers.size.ceil_div(tile_width), work, (start, end) => {
    make_tiles(managers, applicant_count, tile_size, start, end)
  })

  prove every at, batch in tiles.batches {
    are_tiles(batch.lists(), tile_size, applicant_count, managers, tiles.start_of(at))
  }

  proof batched_rows.rows_are_in_batches(tiles)
  RankTable {
    tiles,
    tile_size,
    applicant_count,
    opening_count: managers.size,
    managers: proof_only(managers),
  }
}

fn make_tiles(
  managers: [List<Applicant>],
  applicant_count: Size,
  tile_size: Size,
  start: Size,
  end: Size,
) -> Rows<Cell> {
  claim if succeeds {
    are_tiles(result.lists(), tile_size, applicant_count, managers, start)
  }

  claim if fails fault { fault.is_in_managers(managers, applicant_count) }

  var batch = Rows<Cell>.with_room((end - start) * tile_size)
  for number in start..end {
    invariant batch.lists().size == number - start and batch.open_row().is_empty()

    edit tile = batch.add_filled(tile_size, [0; tile_width])
    fill_tile(edit tile[..applicant_count], managers, number * tile_width)
  }

  batch
}

fn fill_tile(edit tile: [Cell], managers: [List<Applicant>], first: Size) {
  proved require every cell in tile { cell == [0; tile_width] }
  claim if fails fault { fault.is_in_managers(managers, tile.size) }

  claim if succeeds { is_tile(tile, tile.size, managers, first) }

  for lane in 0..min(tile_width, managers.size - first) {
    opening = Opening(first + lane)
    next = managers[min(first + lane + 1, managers.size - 1)][..]
    for rank, applicant in managers[first + lane] {
      invariant is_lane(tile, tile.size, lane, managers[first + lane][..rank])
      invariant every other in 0..tile_width {
        other == lane
          or is_lane(
            tile,
            tile.size,
            other,
            if other < lane { managers[first + other] } else { [] },
          )
      }

      next.prefetch(rank)
      edit cell =
        tile.get(Int(applicant)) else fail RankingError.unknown_applicant(opening, applicant)
      if cell[lane] != 0 { fail RankingError.repeated_applicant(opening, applicant) }
      cell[lane] = u16(rank + 1)
    }
  }
}

pub spec fn RankTable.knows(self, opening: Int, applicant: Int) -> Bool {
  0 <= opening < @managers.size and 0 <= applicant < min(@applicant_count, max_side)
}

pub spec fn RankTable.place(self, opening: Int, applicant: Int) -> Int {
  opaque
  if @knows(opening, applicant) {
    place_on(@managers[opening], Applicant(applicant))
  } else {
    unranked
  }
}

// Whether this is the applicant's cell for the openings that start at `first`.
pub spec fn RankTable.is_cell(self, cell: Cell, first: Int, applicant: Int) -> Bool {
  every lane in 0..tile_width {
    not @knows(first + lane, applicant)
      or @place(first + lane, applicant)
        == if cell[lane] == 0 { Int(unranked) } else { Int(cell[lane]) - 1 }
  }
}

pub proof fn list_is_valid(table: RankTable, opening: Int) {
  spec ranking = table.managers[opening]

  require 0 <= opening < table.managers.size

  claim is_ranking_of_applicants(ranking, table.applicant_count)
    and ranking.size <= table.applicant_count

  tile = table.tiles.lists()[opening / tile_width]
  unfold is_tile(tile, table.applicant_count, table.managers, opening / tile_width * tile_width)

  pigeonhole_in_range(ranking, id => Int(id), 0, table.applicant_count)
}

pub proof fn cell_in_batch(table: RankTable, batch: Int, tile: Int, applicant: Int) {
  spec tiles = table.tiles.batches[batch]
  spec number = table.tiles.start_of(batch) + tile

  require 0 <= batch < table.tiles.batches.size,
    0 <= tile < tiles.lists().size,
    0 <= applicant < table.applicant_count

  claim tiles.items.get(tile * table.tile_size + applicant) is some(cell)
    and table.is_cell(cell, number * tile_width, applicant)

  prove every at, row in tiles.lists() { row.size == table.tile_size } by {
    batched_rows.row_of_batch(table.tiles, batch, at)
  }

  rows.even_rows(tiles, table.tile_size, tile)
  batched_rows.row_of_batch(table.tiles, batch, tile)
  unfold is_tile(
    table.tiles.lists()[number],
    table.applicant_count,
    table.managers,
    number * tile_width,
  )
}

// Returns `unranked` if the manager left the applicant off.
pub fn RankTable.rank(self, opening: Opening, applicant: Int) -> u32 {
  claim if @knows(Int(opening), applicant) { result == @place(Int(opening), applicant) }

  stored = @tiles.row(Int(opening) / tile_width)[applicant][Int(opening) % tile_width]
  if stored == 0 { unranked } else { stored - 1 }
}
