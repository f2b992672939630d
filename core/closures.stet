// Shortcuts through a graph whose edges all lead to lower numbers.
//
// A node's closure is itself and all that its edges lead to. Rotations are numbered in an order in
// which they can be made, so a closure is usually just a few runs of consecutive numbers.
import ./batched_rows { BatchedRows }
import ./ids { Rotation }
import ./rows { Rows }

// The nodes start..end.
pub data Run { start: u32, end: u32 }

pub data Closures {
  // Each node's runs in ascending order, or none if its closure wasn't worth keeping.
  runs: Rows<Run>,

  // The graph's edges, without those that the closures show to be implied by others.
  thinned: Rows<Rotation>,
}

// This keeps the work for each edge constant. A node that needs more is left to be walked.
const max_steps = 64

// `budget` is about how many runs may be kept in all.
pub fn find_closures(edges: BatchedRows<Rotation>, budget: Size) -> Closures {
  var runs = Rows<Run>.new(), thinned = Rows<Rotation>.new(), closure = Closure {}
  for node in 0..edges.count {
    row = edges.row(node)
    if runs.items.size < budget and closure.find(u32(node), row, runs) {
      runs.add_row(closure.runs)
      thinned.add_row(closure.edges)
    } else {
      runs.end_row()
      thinned.add_row(row)
    }
  }

  Closures { runs, thinned }
}

// `edges` are those that added something to the runs.
type Closure { runs: List<Run> = [], edges: List<Rotation> = [], spare: List<Run> = [] }

// Goes down the node's edges, and skips each run as a whole. Returns false if it gives up.
simd fn Closure.find(edit self, node: u32, row: [Rotation], known: Rows<Run>) -> Bool {
  @runs.clear()
  @edges.clear()
  @runs.push(Run { start: node, end: node + 1 })
  var limit = node
  for _ in 0..max_steps {
    next = greatest_below(row, limit) else return true
    if start_of_run(@runs, next) is none {
      more = known.row(next)
      if more.is_empty() or @runs.size + more.size > max_steps { return false }
      @add(more)
      @edges.push(Rotation(next))
    }

    limit = start_of_run(@runs, next) else panic("a node is in its own closure")
  }

  false
}

inline fn greatest_below(row: [Rotation], limit: u32) -> u32? {
  if limit == 0 { return none }

  // The distance from a node at or above the limit wraps, and so is never the least.
  var least = limit
  for node in row { least = min(least, (limit - 1) -% u32(node)) }
  if least < limit { limit - 1 - least } else { none }
}

fn start_of_run(runs: [Run], node: u32) -> u32? {
  runs.last_where(run => run.start <= node < run.end)?.start
}

fn Closure.add(edit self, more: [Run]) {
  swap(edit @runs, edit @spare)
  @runs.clear()
  var taken = 0
  for run in @spare {
    while taken < more.size and more[taken].start < run.start {
      join(edit @runs, more[taken])
      taken += 1
    }

    join(edit @runs, run)
  }

  for run in more[taken..] { join(edit @runs, run) }
}

// Adds a run that starts no earlier than the others do.
inline fn join(edit runs: List<Run>, run: Run) {
  if edit runs.last() is some(last) and run.start <= last.end {
    last.end = max(last.end, run.end)
  } else {
    runs.push(run)
  }
}
