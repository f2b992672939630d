test "a subset counts its members below each number" (members: List<u8>) {
  var flags = Bits.new(256)
  for member in members { flags.add(member) }
  built = Subset.of(flags)
  distinct_members = Set.of(members)
  for number in 0..=256 {
    expect built.has(number) == members.any(member => member == number)
    expect built.count_below(number) == distinct_members.count(member => member < number)
  }
}
