test "a subset counts its members below each number" (members: List<u8>) {
  var builder = SubsetBuilder.new(256)
  for member in members { builder.add(member) }
  built = builder.into_subset()
  distinct_members = Set.of(members)
  for number in 0..=256 {
    expect built.has(number) == members.any(member => member == number)
    expect built.count_below(number) == distinct_members.count(member => member < number)
  }
}
