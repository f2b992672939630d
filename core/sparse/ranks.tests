import random

test "a rank is found in a list of any length, if it's good enough" {
  size = each(0, 7, 8, 9, 31, usual_size, usual_size + 1, max_searched, max_searched + 1, 700)
  to_beat = each(0, 5, u32(max_searched), u32(max_searched + 1), unranked)
  managers = [List.filled_by(size, rank => Applicant(2 * rank))]
  ranks = Ranks.new(managers)
  for rank in 0..=size {
    expected = if rank < size { min(u32(rank), to_beat) } else { to_beat }
    expect min(ranks.rank(0, Applicant(2 * rank), to_beat), to_beat) == expected
    expect ranks.rank(0, Applicant(2 * rank + 1), to_beat) == unranked
  }
}

// These ids all hash to the same small part of any table.
fn hashing_alike(count: Size) -> List<Applicant> {
  List.filled_by(count, at => Applicant(at * 46_368))
}

test "a rank is found however many of the list's ids hash alike" (seed: Int) {
  var rng = random.new(seed), ids = hashing_alike(rng.between(100, 600))
  ids.extend(List.filled_by(400, at => Applicant(2 * at + 1)))
  rng.shuffle(edit ids)
  managers = [copy ids[..ids.size * 3 / 4]]
  ranks = Ranks.new(managers)
  expect not ranks.indexes[0].crowded_out.is_empty()
  for rank, id in ids {
    expect ranks.rank(0, id, unranked) == if rank < managers[0].size { u32(rank) } else { unranked }
  }
}
