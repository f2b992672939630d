// Gives some of one side's ids numbers of their own, from 0 and in the same order.
import ./bits { Bits }
import ./subset { Subset }

// `chosen` is none if every id is its own number.
pub type Numbering {
  pub readonly id_count: Size,
  pub readonly size: Size,
  chosen: Subset?,
  ids: List<u32>,
}

pub fn Numbering.of_all(id_count: Size) -> Numbering {
  Numbering { id_count, size: id_count, chosen: none, ids: [] }
}

pub fn Numbering.of(take chosen: Bits) -> Numbering {
  if chosen.count() == chosen.limit { return Numbering.of_all(chosen.limit) }
  ids = chosen.list()
  Numbering { id_count: chosen.limit, size: ids.size, chosen: Subset.of(chosen), ids }
}

pub fn Numbering.has_all(self) -> Bool { @chosen is none }

// Returns none for an id that wasn't chosen, or doesn't exist.
pub inline fn Numbering.number_of(self, id: Size) -> Size? {
  if id >= @id_count { return none }
  chosen = @chosen else return id
  if chosen.has(id) { chosen.count_below(id) } else { none }
}

pub inline fn Numbering.id_of(self, number: Size) -> u32 {
  if @has_all() { u32(number) } else { @ids[number] }
}
