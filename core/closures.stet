// Shortcuts through a graph whose edges all lead to lower numbers.
//
// A node's closure is itself and all that its edges lead to. Rotations are numbered in an order in
// which they can be made, so a closure is usually just a few runs of consecutive numbers.
import ./batched_rows { BatchedRows }
import ./ids { Rotation }
import ./rows { Rows }

// The nodes start..end.
pub data Run { start: u32, end: u32 }

// A node has an empty row, or none, if its closure wasn't worth keeping.
pub type Closures {
  runs: Rows<Run>,

  // The node's edges, without those that its others imply.
  direct: Rows<Rotation>,
}

// Returns a node's closure in ascending order, or nothing if it isn't known.
pub fn Closures.of(self, node: Size) -> [Run] {
  if node < @runs.count() { @runs.row(node) } else { [] }
}

// Returns enough of a node's edges to lead to all that they do.
pub fn Closures.thinned(self, edges: BatchedRows<Rotation>, node: Size) -> [Rotation] {
  if @of(node).is_empty() { edges.row(node) } else { @direct.row(node) }
}

// This keeps the work for each edge constant. A node that needs more is left to be walked.
const max_steps = 64

// `budget` is about how many runs may be kept in all.
pub fn find_closures(edges: BatchedRows<Rotation>, budget: Size) -> Closures {
  var runs = Rows<Run>.new(), direct = Rows<Rotation>.new(), closure = Closure {}
  for node in 0..edges.count {
    if runs.items.size >= budget { break }
    if closure.find(u32(node), edges.row(node), runs) {
      runs.add_row(closure.runs)
      direct.add_row(closure.edges)
    } else {
      runs.end_row()
      direct.end_row()
    }
  }

  Closures { runs, direct }
}

// `edges` are those that added something to the runs.
type Closure { runs: List<Run> = [], edges: List<Rotation> = [], spare: List<Run> = [] }

// Goes down the node's edges, and skips each run as a whole. Returns false if it gives up.
simd fn Closure.find(edit self, node: u32, row: [Rotation], known: Rows<Run>) -> Bool {
  @runs.clear()
  @edges.clear()
  @runs.push(Run { start: node, end: node + 1 })
  var limit = node
  for _ in 0..max_steps {
    next = greatest_below(row, limit) else return true
    if start_of_run(@runs, next) is none {
      more = known.row(next)
      if more.is_empty() or @runs.size + more.size > max_steps { return false }
      @add(more)
      @edges.push(Rotation(next))
    }

    limit = start_of_run(@runs, next) else panic("a node is in its own closure")
  }

  false
}

inline fn greatest_below(row: [Rotation], limit: u32) -> u32? {
  if limit == 0 { return none }

  // The distance from a node at or above the limit wraps, and so is never the least.
  var least = limit
  for node in row { least = min(least, (limit - 1) -% u32(node)) }
  if least < limit { limit - 1 - least } else { none }
}

fn start_of_run(runs: [Run], node: u32) -> u32? {
  runs.last_where(run => run.start <= node < run.end)?.start
}

fn Closure.add(edit self, more: [Run]) {
  swap(edit @runs, edit @spare)
  @runs.clear()
  var taken = 0
  for run in @spare {
    while taken < more.size and more[taken].start < run.start {
      join(edit @runs, more[taken])
      taken += 1
    }

    join(edit @runs, run)
  }

  for run in more[taken..] { join(edit @runs, run) }
}

// Adds a run that starts no earlier than the others do.
inline fn join(edit runs: List<Run>, run: Run) {
  if edit runs.last() is some(last) and run.start <= last.end {
    last.end = max(last.end, run.end)
  } else {
    runs.push(run)
  }
}
