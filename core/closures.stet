// Shortcuts through a graph whose edges all lead to lower numbers.
//
// A node's closure is itself and all that its edges lead to. Rotations are numbered in an order in
// which they can be made, so a closure is usually just a few runs of consecutive numbers.
import ./batched_rows { BatchedRows }
import ./graph { Graph, can_stand_in, descends, leads_to }
import ./ids { Rotation }
import ./rows { Rows }

// The nodes start..end.
pub data Run { start: u32, end: u32 }

// A node has an empty row, or none, if its closure wasn't worth keeping.
pub type Closures {
  runs: Rows<Run>,

  // The node's edges, without those that its others imply.
  direct: Rows<Rotation>,
}

// Whether each closure that's kept is exact.
pub spec fn Closures.are_for(self, edges: Graph) -> Bool {
  @runs.lists().size == @direct.lists().size and every node, runs in @runs.lists() {
    runs.is_empty()
      or (is_closure(edges, node, runs) and can_stand_in(edges, node, @direct.lists()[node]))
  }
}

pub spec fn is_closure(edges: Graph, node: Int, runs: [Run]) -> Bool {
  ascend(runs) and every goal: u32 { covers(runs, goal) == leads_to(edges, node, goal) }
}

pub spec fn covers(runs: [Run], node: Int) -> Bool {
  any run in runs { run.start <= node < run.end }
}

spec fn ascend(runs: [Run]) -> Bool {
  every j in 0..runs.size {
    every i in 0..j { runs[i].start <= runs[j].start }
  }
}

// What `thinned` returns for each node.
pub spec fn Closures.thin(self, edges: Graph) -> Graph {
  claim result.size == edges.size

  range_list(0, edges.size).map(node => {
    if (@runs.lists().get(node) else []).is_empty() {
      edges[node]
    } else {
      @direct.lists().get(node) else []
    }
  })
}

// Returns a node's closure in ascending order, or nothing if it isn't known.
pub fn Closures.of(self, node: Size) -> [Run] {
  if node < @runs.count() { @runs.row(node) } else { [] }
}

// Returns enough of a node's edges to lead to all that they do.
pub fn Closures.thinned(self, edges: BatchedRows<Rotation>, node: Size) -> [Rotation] {
  claim if node < edges.count { result == @thin(edges.lists())[node] }

  if @of(node).is_empty() { edges.row(node) } else { @direct.row(node) }
}

// This keeps the work for each edge constant. A node that needs more is left to be walked.
const max_steps = 64

// `budget` is about how many runs may be kept in all.
pub fn find_closures(edges: BatchedRows<Rotation>, budget: Size) -> Closures {
  claim result.are_for(edges.lists())

  var runs = Rows<Run>.new(), direct = Rows<Rotation>.new(), closure = Closure {}
  for node in 0..edges.count {
    invariant runs.open_row().is_empty() and direct.open_row().is_empty()
    invariant runs.lists().size == node and Closures { runs, direct }.are_for(edges.lists())

    if runs.items.size >= budget { break }
    if closure.find(u32(node), edges.row(node), runs, proof_only(edges.lists())) {
      runs.add_row(closure.runs)
      direct.add_row(closure.edges)
    } else {
      runs.end_row()
      direct.end_row()
    }
  }

  Closures { runs, direct }
}

// `edges` are those that added something to the runs.
type Closure { runs: List<Run> = [], edges: List<Rotation> = [], spare: List<Run> = [] }

// Goes down the node's edges, and skips each run as a whole. Returns false if it gives up.
simd fn Closure.find(
  edit self,
  node: u32,
  row: [Rotation],
  known: Rows<Run>,
  edges: ProofOnly<Graph>,
) -> Bool {
  proved require node < edges.size and row == edges[node]
  proved require every at, runs in known.lists() { runs.is_empty() or is_closure(edges, at, runs) }
  claim if result {
    is_closure(edges, node, @runs) and can_stand_in(edges, node, @edges)
  }

  @runs.clear()
  @edges.clear()
  @runs.push(Run { start: node, end: node + 1 })
  var limit = node
  for _ in 0..max_steps {
    invariant limit <= node and ascend(@runs)
    invariant every next in @edges { Int(next) < node and leads_to(edges, node, Int(next)) }
    invariant every next in row { not (limit <= Int(next) < node) or covers(@runs, Int(next)) }
    invariant every goal: u32 {
      covers(@runs, goal)
        == (goal == node or any next in @edges { leads_to(edges, Int(next), goal) })
    }

    next = greatest_below(row, limit) else return true

    if start_of_run(@runs, next) is none {
      more = known.row(next)
      if more.is_empty() or @runs.size + more.size > max_steps { return false }
      @add(more)
      @edges.push(Rotation(next))
    }

    limit = start_of_run(@runs, next) else panic("a node is in its own closure")
  }

  false
}

inline fn greatest_below(row: [Rotation], limit: u32) -> u32? {
  claim if result is some(found) { found < limit and row.has(Rotation(found)) }
  claim every node in row {
    u32(node) >= limit or (result is some(found) and u32(node) <= found)
  }

  if limit == 0 { return none }

  // The distance from a node at or above the limit wraps, and so is never the least.
  var least = limit
  for node in row { least = min(least, (limit - 1) -% u32(node)) }
  if least < limit { limit - 1 - least } else { none }
}

fn start_of_run(runs: [Run], node: u32) -> u32? {
  claim (result is not none) == covers(runs, node)
  claim if result is some(start) {
    start <= node and every other in start..node { covers(runs, other) }
  }

  runs.last_where(run => run.start <= node < run.end)?.start
}

fn Closure.add(edit self, more: [Run]) {
  proved require ascend(@runs) and ascend(more)
  claim ascend(@runs) and @edges == old @edges
  claim every node: u32 {
    covers(@runs, node) == (covers(old @runs, node) or covers(more, node))
  }

  swap(edit @runs, edit @spare)
  @runs.clear()
  var taken = 0
  for at, run in @spare {
    while taken < more.size and more[taken].start < run.start {
      invariant has_merged(@runs, @spare, at, more, taken)

      join(edit @runs, more[taken])
      taken += 1
    }

    join(edit @runs, run)
  }

  for at in taken..more.size {
    invariant has_merged(@runs, @spare, @spare.size, more, at)

    join(edit @runs, more[at])
  }
}

// Whether `runs` covers just one[..i] and other[..j], and the rest of each can follow it.
spec fn has_merged(runs: [Run], one: [Run], i: Int, other: [Run], j: Int) -> Bool {
  0 <= i <= one.size
    and 0 <= j <= other.size
    and ascend(runs)
    and (every run in runs {
      (i == one.size or run.start <= one[i].start)
        and (j == other.size or run.start <= other[j].start)
    })
    and every node: u32 {
      covers(runs, node) == (covers(one[..i], node) or covers(other[..j], node))
    }
}

// Adds a run that starts no earlier than the others do.
inline fn join(edit runs: List<Run>, run: Run) {
  proved require ascend(runs) and every other in runs { other.start <= run.start }
  claim ascend(runs) and every other in runs { other.start <= run.start }
  claim every node: u32 {
    covers(runs, node) == (covers(old runs, node) or run.start <= node < run.end)
  }

  if edit runs.last() is some(last) and run.start <= last.end {
    last.end = max(last.end, run.end)
  } else {
    runs.push(run)
  }
}
