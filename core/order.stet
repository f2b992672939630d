// The graph of rotations, packed so that it can be walked in either direction.
import ./batched_rows { BatchedRows }
import ./bits { Bits }
import ./closures { Closures, covers, find_closures }
import ./graph { Graph, descends, is_mirror, leads_to, only_reverses, reverses_all }
import ./ids { Rotation, no_rotation }
import ./rows { Buckets, Rows }
import ./theory/course { Course }

pub type Order {
  // Each rotation's direct prerequisites.
  pub readonly earlier: BatchedRows<Rotation>,
  earlier_closures: Closures,

  // Enough of those edges, reversed. Rotations are numbered from the last here, so that these edges
  // lead to lower numbers too.
  later: BatchedRows<Rotation>,
  later_closures: Closures,
}
  claim @earlier_closures.are_for(@earlier.lists()) and @later_closures.are_for(@later.lists())
  claim if descends(@earlier.lists()) { is_mirror(@later.lists(), @earlier.lists()) }

pub fn Order.new(take earlier: BatchedRows<Rotation>) -> Order {
  claim result.earlier == old earlier

  // Each direction's closures may take a quarter as much memory as the edges.
  budget = earlier.item_count() / 8
  earlier_closures = find_closures(earlier, budget)
  later = BatchedRows.of(mirrored(earlier, earlier_closures))
  Order { earlier, earlier_closures, later_closures: find_closures(later, budget), later }
}

fn mirrored(edges: BatchedRows<Rotation>, closures: Closures) -> Rows<Rotation> {
  spec all = edges.lists()
  spec thin = closures.thin(all)
  proved require closures.are_for(all)
  claim if descends(all) { is_mirror(result.lists(), all) }

  last = edges.count - 1
  var sizes = List.filled(edges.count, u32(0))
  for node in 0..edges.count {
    for next in closures.thinned(edges, node) { sizes[last - Int(next)] += 1 }
  }

  var reversed = Buckets<Rotation>.new(sizes, 0)
  prove if descends(all) {
    every node, row in thin { graph.can_stand_in(all, node, row) }
  } by {
    prove every node, row in all { graph.can_stand_in(all, node, row) } by {
      graph.own_edges_stand_in(all, node)
    }
  }

  for node in 0..edges.count {
    invariant if descends(all) { only_reverses(reversed.added, all) }

    for at, next in closures.thinned(edges, node) {
      invariant reversed.added.size == all.size
      invariant every done in 0..node { reverses_all(reversed.added, done, thin[done]) }
      invariant reverses_all(reversed.added, node, thin[node][..at])

      reversed.add(last - Int(next), Rotation(last - node))
    }
  }

  prove if descends(all) { is_mirror(reversed.added, all) } by {
    graph.reversal_is_mirror(reversed.added, all, thin)
  }

  reversed.into_rows()
}

// A set of rotations that has its members' prerequisites, and so stands for one stable plan.
// If it's mirrored, `reached` has the rotations that are left out, numbered from the last.
pub type Cut { reached: Bits, is_mirrored: Bool }

// How many rotations there are.
pub spec fn Cut.limit(self) -> Int { @reached.limit }

pub spec fn Cut.holds(self, rotation: Int) -> Bool {
  if @is_mirrored { not @reached.holds(@limit() - 1 - rotation) } else { @reached.holds(rotation) }
}

// Whether it has each rotation.
pub spec fn Cut.chosen(self) -> [Bool] { range_list(0, @limit()).map(rotation => @holds(rotation)) }

pub spec fn Cut.is_closed(self, course: Course) -> Bool {
  @limit() == course.size() and every rotation in 0..course.size() {
    every earlier in 0..course.size() {
      if @holds(rotation) and course.needs(rotation, earlier) { @holds(earlier) }
    }
  }
}

// Returns these rotations, and all that have to be made before any of them. Like `most_without`, it
// ignores `no_rotation`.
pub fn Order.least_with(self, rotations: [Rotation]) -> Cut {
  spec edges = @earlier.lists()
  claim if descends(edges) {
    result.limit() == edges.size and every node in 0..edges.size {
      result.holds(node)
        == any seed in rotations { seed != no_rotation and leads_to(edges, Int(seed), node) }
    }
  }

  seeds = rotations.filter(rotation => rotation != no_rotation)
  Cut { reached: reach(@earlier, @earlier_closures, seeds), is_mirrored: false }
}

// Returns every rotation but these, and those that can only be made after one of them.
pub fn Order.most_without(self, rotations: [Rotation]) -> Cut {
  spec edges = @earlier.lists()
  claim if descends(edges) {
    result.limit() == edges.size and every node in 0..edges.size {
      result.holds(node)
        == every seed in rotations { seed == no_rotation or not leads_to(edges, node, Int(seed)) }
    }
  }

  seeds = rotations
    .filter(rotation => rotation != no_rotation)
    .map(rotation => Rotation(@later.count - 1 - Int(rotation)))
  Cut { reached: reach(@later, @later_closures, seeds), is_mirrored: true }
}

pub inline fn Cut.has(self, rotation: Rotation) -> Bool {
  claim result == @holds(Int(rotation))

  if @is_mirrored {
    not @reached.has(@reached.limit - 1 - Int(rotation))
  } else {
    @reached.has(Int(rotation))
  }
}

pub fn Cut.size(self) -> Size {
  if @is_mirrored { @reached.limit - @reached.count() } else { @reached.count() }
}

// The cut has every rotation before this range, and none after it.
pub fn Cut.mixed_range(self) -> (Size, Size) {
  claim every rotation in 0..@limit() {
    if @holds(rotation) { rotation < result.1 } else { rotation >= result.0 }
  }

  (start, end) = (@reached.first_missing(), @reached.end())
  if @is_mirrored { (@reached.limit - end, @reached.limit - start) } else { (start, end) }
}

fn reach(edges: BatchedRows<Rotation>, closures: Closures, seeds: [Rotation]) -> Bits {
  spec all = edges.lists()
  proved require closures.are_for(all)
  claim result.limit == edges.count

  // The walk finds all that the seeds lead to, and nothing else.
  claim if descends(all) {
    every node in 0..edges.count { result.holds(node) == any_leads_to(all, seeds, node) }
  }

  prove every node, row in all {
    every next in row {
      if Int(next) < node { leads_to(all, node, Int(next)) }
    }
  } by {
    graph.edge_is_path(all, node, next)
  }

  var reached = Bits.new(edges.count), pending = copy seeds

  // Closures can overlap, so they may only mark about this many words. The rest goes edge by edge,
  // which keeps the work linear whatever the seeds' order.
  var allowance: Int = edges.count

  // The greatest seed goes first, since its closure tends to have most of the others.
  if pending.find_max_by(seed => seed) is some(at) { pending.swap(at, pending.size - 1) }
  while pending.pop() is some(rotation) {
    invariant reached.limit == edges.count
    invariant every seed in seeds { reached.holds(Int(seed)) or pending.has(seed) }
    invariant if descends(all) {
      every next in pending { Int(next) >= all.size or any_leads_to(all, seeds, Int(next)) }
    }

    invariant if descends(all) {
      every node in 0..all.size { not reached.holds(node) or any_leads_to(all, seeds, node) }
    }

    invariant if descends(all) { is_closed(all, reached, pending) }

    node = Int(rotation)
    if reached.has(node) { continue }
    reached.add(node)
    runs = if allowance > 0 { closures.of(node) } else { [] }
    spec before = reached
    for at, run in runs {
      invariant reached.limit == edges.count
      invariant every other: u32 {
        reached.holds(other) == (before.holds(other) or covers(runs[..at], other))
      }

      invariant every other in 1 << 32..all.size { reached.holds(other) == before.holds(other) }

      reached.add_range(run.start, run.end)
      allowance -= 1 + (run.end - run.start) / 64
    }

    if runs.is_empty() {
      spec waiting = pending
      for at, next in edges.row(node) {
        invariant every other in waiting { pending.has(other) }
        invariant every other in pending { waiting.has(other) or all[node].has(other) }
        invariant every other in all[node][..at] { reached.holds(Int(other)) or pending.has(other) }

        if not reached.has(Int(next)) { pending.push(next) }
      }
    }
  }

  prove every seed in seeds {
    every node in 0..all.size {
      if descends(all) and leads_to(all, Int(seed), node) { reached.holds(node) }
    }
  } by {
    no_path_leaves(all, reached, Int(seed), node)
  }

  reached
}

spec fn any_leads_to(edges: Graph, seeds: [Rotation], goal: Int) -> Bool {
  any seed in seeds { leads_to(edges, Int(seed), goal) }
}

// Whether every edge that leads out of `reached` is pending.
spec fn is_closed(edges: Graph, reached: Bits, pending: [Rotation]) -> Bool {
  every node, row in edges {
    not reached.holds(node) or every next in row { reached.holds(Int(next)) or pending.has(next) }
  }
}

proof fn no_path_leaves(edges: Graph, reached: Bits, node: Int, goal: Int) {
  require is_closed(edges, reached, []), reached.holds(node), leads_to(edges, node, goal)
  decreases max(node, 0)
  claim reached.holds(goal)

  step = edges[node].first_where(next => Int(next) < node and leads_to(edges, Int(next), goal))
  if step is some(next) { no_path_leaves(edges, reached, Int(next), goal) }
}
