// A set of the numbers below some limit, which can count its members below any number at once.

type Block { bits: u32 = 0, members_before: u32 = 0 }

pub type Subset { blocks: List<Block> }

// Collects a subset's members, in any order.
pub type SubsetBuilder { blocks: List<Block> }

pub fn SubsetBuilder.new(limit: Size) -> SubsetBuilder {
  SubsetBuilder { blocks: List.filled(limit / 32 + 1, Block {}) }
}

pub inline fn SubsetBuilder.add(edit self, number: Size) {
  @blocks[number / 32].bits |= u32(1) << (number % 32)
}

pub simd fn SubsetBuilder.into_subset(take self) -> Subset {
  var members: u32 = 0
  for edit block in @blocks {
    block.members_before = members
    members += u32(block.bits.count_ones())
  }

  Subset { blocks: take @blocks }
}

pub inline fn Subset.has(self, number: Size) -> Bool {
  (@blocks[number / 32].bits >> (number % 32)) & 1 != 0
}

pub inline fn Subset.count_below(self, number: Size) -> Size {
  block = @blocks[number / 32]
  Int(block.members_before) + (block.bits & ((u32(1) << (number % 32)) - 1)).count_ones()
}
