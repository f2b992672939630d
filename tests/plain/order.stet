// The graph of rotations, packed so that it can be walked in either direction.
import bitset { BitSet }
import /core/ids { Rotation }
import ./rows { Buckets, Rows }

// A row of `earlier` has a rotation's direct prerequisites, and `later` has the same edges
// reversed.
pub type Order { pub readonly earlier: Rows<Rotation>, later: Rows<Rotation> }

pub fn Order.new(take earlier: Rows<Rotation>) -> Order {
  var sizes = List.filled(earlier.count(), u32(0))
  for prerequisite in earlier.items { sizes[Int(prerequisite)] += 1 }
  var later = Buckets<Rotation>.new(sizes, 0)
  for rotation in 0..earlier.count() {
    for prerequisite in earlier.row(rotation) { later.add(Int(prerequisite), Rotation(rotation)) }
  }

  Order { earlier, later: later.into_rows() }
}

// Returns these rotations, and all that have to be made before any of them.
pub fn Order.up_to(self, rotations: [Rotation]) -> BitSet { reach(@earlier, rotations) }

// Returns these rotations, and all that can only be made after one of them.
pub fn Order.onward_from(self, rotations: [Rotation]) -> BitSet { reach(@later, rotations) }

fn reach(edges: Rows<Rotation>, seeds: [Rotation]) -> BitSet {
  var reached = BitSet.new(), pending = List<Rotation>()
  for seed in seeds {
    if reached.add(Int(seed)) { pending.push(seed) }
  }

  while pending.pop() is some(rotation) {
    row = edges.row(Int(rotation))
    for next in row {
      if reached.add(Int(next)) { pending.push(next) }
    }
  }

  reached
}
