// Gives some of one side's ids numbers of their own, from 0 and in the same order.
import ./bits { Bits, ascends }
import ./subset { Subset }

// `chosen` is none if every id is its own number.
pub type Numbering {
  pub readonly id_count: Size,
  pub readonly size: Size,
  chosen: Subset?,
  ids: List<u32>,
}
  claim if @chosen is some(chosen) {
    @size == @ids.size <= @id_count
      and chosen.members.limit == @id_count
      and chosen.members.is_listed_by(@ids.map(id => Int(id)))
  } else {
    @size == @id_count
  }

// The id for each number.
pub spec fn Numbering.all(self) -> [Int] {
  opaque

  claim result.size == @size <= @id_count and ascends(result)
  claim every number, id in result { 0 <= id < @id_count and (id == number or not @has_all()) }

  if @chosen is none { range_list(0, @size) } else { @ids.map(id => Int(id)) }
}

pub fn Numbering.of_all(id_count: Size) -> Numbering {
  Numbering { id_count, size: id_count, chosen: none, ids: [] }
}

pub fn Numbering.of(take chosen: Bits) -> Numbering {
  claim result.id_count == old chosen.limit
  claim every id in 0..result.id_count { not (old chosen).holds(id) or result.all().has(id) }

  if chosen.count() == chosen.limit { return Numbering.of_all(chosen.limit) }
  ids = chosen.list()
  proof pigeonhole_in_range(ids.map(id => Int(id)), id => id, 0, chosen.limit)
  Numbering { id_count: chosen.limit, size: ids.size, chosen: Subset.of(chosen), ids }
}

pub fn Numbering.has_all(self) -> Bool { @chosen is none }

// Returns none for an id that wasn't chosen, or doesn't exist.
pub inline fn Numbering.number_of(self, id: Size) -> Size? {
  claim if result is some(number) { @all().get(number) == id } else { not @all().has(id) }

  if id >= @id_count { return none }
  chosen = @chosen else return id
  proof subset.members_are_counted(chosen, @all())
  if chosen.has(id) { chosen.count_below(id) } else { none }
}

pub inline fn Numbering.id_of(self, number: Size) -> u32 {
  claim if number < @size { result == @all()[number] }

  if @has_all() { u32(number) } else { @ids[number] }
}
