// The graph of rotations, packed so that it can be walked in either direction.
import ./batched_rows { BatchedRows }
import ./bits { Bits }
import ./closures { Closures, Run, find_closures }
import ./ids { Rotation, no_rotation }
import ./rows { Buckets, Rows }

pub type Order {
  // Each rotation's direct prerequisites.
  pub readonly earlier: BatchedRows<Rotation>,
  earlier_closures: Closures,

  // Enough of those edges, reversed. Rotations are numbered from the last here, so that these edges
  // lead to lower numbers too.
  later: BatchedRows<Rotation>,
  later_closures: Closures,
}

pub fn Order.new(take earlier: BatchedRows<Rotation>) -> Order {
  // Each direction's closures may take a quarter as much memory as the edges.
  budget = earlier.item_count() / 8
  earlier_closures = find_closures(earlier, budget)
  later = BatchedRows.of(mirrored(earlier, earlier_closures))
  Order { earlier, earlier_closures, later_closures: find_closures(later, budget), later }
}

fn mirrored(edges: BatchedRows<Rotation>, closures: Closures) -> Rows<Rotation> {
  last = edges.count - 1
  var sizes = List.filled(edges.count, u32(0))
  for node in 0..edges.count {
    for next in closures.thinned(edges, node) { sizes[last - Int(next)] += 1 }
  }

  var reversed = Buckets<Rotation>.new(sizes, 0)
  for node in 0..edges.count {
    for next in closures.thinned(edges, node) {
      reversed.add(last - Int(next), Rotation(last - node))
    }
  }

  reversed.into_rows()
}

// A set of rotations that has its members' prerequisites, and so stands for one stable plan.
// If it's mirrored, `reached` has the rotations that are left out, numbered from the last.
pub type Cut { reached: Bits, is_mirrored: Bool }

// Returns these rotations, and all that have to be made before any of them. Like `most_without`, it
// ignores `no_rotation`.
pub fn Order.least_with(self, rotations: [Rotation]) -> Cut {
  seeds = rotations.filter(rotation => rotation != no_rotation)
  Cut { reached: reach(@earlier, @earlier_closures, seeds), is_mirrored: false }
}

// Returns every rotation but these, and those that can only be made after one of them.
pub fn Order.most_without(self, rotations: [Rotation]) -> Cut {
  seeds = rotations
    .filter(rotation => rotation != no_rotation)
    .map(rotation => Rotation(@later.count - 1 - Int(rotation)))
  Cut { reached: reach(@later, @later_closures, seeds), is_mirrored: true }
}

pub inline fn Cut.has(self, rotation: Rotation) -> Bool {
  if @is_mirrored {
    not @reached.has(@reached.limit - 1 - Int(rotation))
  } else {
    @reached.has(Int(rotation))
  }
}

pub fn Cut.size(self) -> Size {
  if @is_mirrored { @reached.limit - @reached.count() } else { @reached.count() }
}

// The cut has every rotation before this range, and none after it.
pub fn Cut.mixed_range(self) -> (Size, Size) {
  (start, end) = (@reached.first_missing(), @reached.end())
  if @is_mirrored { (@reached.limit - end, @reached.limit - start) } else { (start, end) }
}

fn reach(edges: BatchedRows<Rotation>, closures: Closures, seeds: [Rotation]) -> Bits {
  tested claim every seed in seeds { result.has(Int(seed)) }
  tested claim if are_closed(closures, edges) {
    every node in 0..edges.count {
      if result.has(node) {
        every next in edges.row(node) { result.has(Int(next)) }
      }
    }
  }

  var reached = Bits.new(edges.count), pending = copy seeds

  // The greatest seed goes first, since its closure tends to have most of the others.
  if pending.find_max_by(seed => seed) is some(at) { pending.swap(at, pending.size - 1) }
  while pending.pop() is some(rotation) {
    node = Int(rotation)
    if reached.has(node) { continue }
    reached.add(node)
    runs = closures.of(node)
    for run in runs { reached.add_range(run.start, run.end) }
    if runs.is_empty() {
      for next in edges.row(node) {
        if not reached.has(Int(next)) { pending.push(next) }
      }
    }
  }

  reached
}

// Whether no edge leads out of any node's runs.
spec fn are_closed(closures: Closures, edges: BatchedRows<Rotation>) -> Bool {
  every owner in 0..edges.count {
    every node in 0..edges.count {
      if covers(closures.of(owner), node) {
        every next in edges.row(node) { covers(closures.of(owner), Int(next)) }
      }
    }
  }
}

spec fn covers(runs: [Run], node: Int) -> Bool {
  any run in runs { run.start <= node < run.end }
}
