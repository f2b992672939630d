// Shares work among the cores, but only if there's enough of it to be worth waking them.
//
// Read RELEASABLE.md before you write or change a parallel pass.
import parallel

// `work` counts steps of about a nanosecond, such as reading one entry of a ranking. These
// rough weights only decide how many batches there are, and never change an answer.
//
// A visit goes to one person's list, or to their place in a large table, and may miss the cache.
pub const work_per_visit = 10

// A shortlist takes about a visit for each choice on its applicant's list.
pub const work_per_shortlist = 100

const min_batch_work = 50_000
const max_batches = 16

pub fn batch_count(work: Int) -> Int { (work / min_batch_work).clamp(1, max_batches) }

// Returns how many of `count` items go in each batch.
pub fn batch_size(count: Size, work: Int) -> Int { max(count.ceil_div(batch_count(work)), 1) }

// Returns the logarithm of a batch size that's a power of two.
pub fn batch_bits(count: Size, work: Int) -> Int {
  if batch_count(work) == 1 { count.bit_width() } else { batch_size(count, work).bit_width() - 1 }
}

// Where a batch of `map_batches` starts.
pub spec fn batch_start(batch: Int, count: Size, work: Int) -> Int {
  opaque
  min(batch * max(count.ceil_div((work / min_batch_work).clamp(1, max_batches)), 1), count)
}

fn batch_bounds(batch: Size, count: Size, work: Int) -> (Size, Size) {
  claim result.0 == batch_start(batch, count, work)
    and result.1 == batch_start(batch + 1, count, work)
  claim result.0 <= result.1 <= count

  size = batch_size(count, work)
  (min(batch * size, count), min((batch + 1) * size, count))
}

fn batches_needed(count: Size, work: Int) -> Size {
  claim every index in 0..count {
    any batch in 0..result {
      batch_start(batch, count, work) <= index < batch_start(batch + 1, count, work)
    }
  }

  size = batch_size(count, work)
  prove every index in 0..count {
    batch = index / size
    batch < count.ceil_div(size)
      and batch_start(batch, count, work) <= index < batch_start(batch + 1, count, work)
  }

  count.ceil_div(size)
}

// Calls `run(start, end)` for each batch of 0..count.
pub inline fn map_batches<T: Owned, E>(
  count: Size,
  work: Int,
  run: pure fn(Size, Size) -> T fails E,
) -> List<T> fails E {
  parallel.filled_by(batches_needed(count, work), at => {
    (start, end) = batch_bounds(at, count, work)
    run(start, end)
  })
}

pub inline fn map_each<T: Plain, U: Owned>(items: [T], work: Int, run: pure fn(T) -> U) -> List<U> {
  if batch_count(work) == 1 { items.map(run) } else { parallel.map(items, item => run(item)) }
}

pub inline fn run_both<A: Owned, B: Owned>(
  work: Int,
  one: pure fn() -> A,
  other: pure fn() -> B,
) -> (A, B) {
  if batch_count(work) == 1 { return (one(), other()) }
  parallel.both_complete(() => one(), () => other())
}
