import random

fn pack(ids: [u32?], id_count: u32) -> Pages { Pages.filled_by(ids.size, id_count, at => ids[at]) }

fn check_changes(edit rng: random.Rng, size: Size, id_count: u32) {
  var ids =
    List<u32?>.filled_by(size, _ => if rng.chance(0.2) { none } else { u32(rng.below(id_count)) })
  var changed = pack(ids, id_count).copied()
  for index in [0, rng.below(size), min(page_size, size) - 1, size - 1] {
    id = if rng.chance(0.5) { id_count - 1 } else { u32(rng.below(id_count)) }
    changed.set(index, id)
    ids[index] = id
  }

  expect List.filled_by(size, index => changed.at(index)) == ids
  expect changed == pack(ids, id_count)
}

test "ids of any width read back, and equal lists have equal pages" (seed: Int) {
  var rng = random.new(seed)
  id_count = max((1 << rng.between(1, 32)) - rng.between(1, 2), 1)
  size = rng.between(1, 40)
  check_changes(edit rng, size, u32(id_count))
}

test "ids read back on both sides of a page's end" {
  var rng = random.new(1)
  check_changes(edit rng, each(page_size, page_size + 1), 1 << 18)
}
