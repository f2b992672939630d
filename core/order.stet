// The graph of rotations, packed so that it can be walked in either direction.
import bitset { BitSet }
import ./ids { Rotation }
import ./rows { Buckets, Rows }

// A row of `earlier` has a rotation's direct prerequisites, and `later` has the same edges
// reversed.
pub type Order { pub readonly earlier: Rows<Rotation>, later: Rows<Rotation> }

pub fn Order.new(take earlier: Rows<Rotation>) -> Order {
  var sizes = List.filled(earlier.count(), u32(0))
  for prerequisite in earlier.items { sizes[Int(prerequisite)] += 1 }
  var later = Buckets<Rotation>.new(sizes, 0)
  for rotation in 0..earlier.count() {
    for prerequisite in earlier.row(rotation) { later.add(Int(prerequisite), Rotation(rotation)) }
  }

  Order { earlier, later: later.into_rows() }
}

// Returns these rotations, and all that have to be made before any of them.
pub fn Order.up_to(self, rotations: [Rotation]) -> BitSet { reach(@earlier, rotations) }

// Returns these rotations, and all that can only be made after one of them.
pub fn Order.onward_from(self, rotations: [Rotation]) -> BitSet { reach(@later, rotations) }

fn reach(edges: Rows<Rotation>, seeds: [Rotation]) -> BitSet {
  claim every seed in seeds { result.has(Int(seed)) }
  claim every node in 0..edges.count() {
    if result.has(node) { has_row(result, edges, node) }
  }

  var reached = BitSet.new(), pending = List<Rotation>()
  for at, seed in seeds {
    invariant every done in 0..at { reached.has(Int(seeds[done])) }
    invariant every node in 0..edges.count() {
      if reached.has(node) { is_among(pending, node) }
    }

    if reached.add(Int(seed)) { pending.push(seed) }
  }

  while pending.pop() is some(rotation) {
    invariant every node in 0..edges.count() {
      if reached.has(node) { is_among(pending, node) or has_row(reached, edges, node) }
    }

    row = edges.row(Int(rotation))
    for at, next in row {
      invariant every seed in seeds { reached.has(Int(seed)) }
      invariant every done in 0..at { reached.has(Int(row[done])) }
      invariant every node in 0..edges.count() {
        if reached.has(node) and node != Int(rotation) {
          is_among(pending, node) or has_row(reached, edges, node)
        }
      }

      if reached.add(Int(next)) { pending.push(next) }
    }
  }

  reached
}

// Whether the set has everything that a node's edges lead to.
spec fn has_row(set: BitSet, edges: Rows<Rotation>, node: Int) -> Bool {
  start = edges.starts.get(node) else return false
  end = edges.starts.get(node + 1) else return false
  every at, next in edges.items {
    if start <= at < end { set.has(Int(next)) }
  }
}

spec fn is_among(rotations: [Rotation], node: Int) -> Bool {
  any rotation in rotations { Int(rotation) == node }
}
