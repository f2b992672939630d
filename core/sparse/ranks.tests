test "a rank is found in a list of any length, if it's good enough" {
  size = each(0, 7, 8, 9, 31, usual_size, usual_size + 1, max_searched, max_searched + 1, 700)
  to_beat = each(0, 5, u32(max_searched), u32(max_searched + 1), unranked)
  managers = [List.filled_by(size, rank => Applicant(2 * rank))]
  lookup = Ranks.new(managers)
  for rank in 0..=size {
    expected = if rank < size { min(u32(rank), to_beat) } else { to_beat }
    expect min(lookup.rank(0, Applicant(2 * rank), to_beat), to_beat) == expected
    expect lookup.rank(0, Applicant(2 * rank + 1), to_beat) == unranked
  }
}
