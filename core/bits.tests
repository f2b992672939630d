test "a range adds just its own numbers" (one: u8, other: u8, single: u8) {
  (start, end) = (min(one, other), max(one, other))
  var bits = Bits.new(256)
  bits.add(single)
  bits.add_range(start, end)
  for number in 0..256 {
    expect bits.has(number) == (start <= number < end or number == single)
  }

  flags = List.filled_by(257, number => bits.has(number))
  expect bits.count() == flags.count(is_set => is_set)
  expect bits.first_missing() == flags.find(false) and bits.end() - 1 == flags.find_last(true)
}
