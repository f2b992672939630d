// Shares work among the cores, but only if there's enough of it to be worth waking them.
import parallel

// `work` counts steps of about a nanosecond, such as reading one entry of a ranking.
const min_batch_work = 50_000
const max_batches = 16

pub fn batch_count(work: Int) -> Int { (work / min_batch_work).clamp(1, max_batches) }

// Returns how many of `count` items go in each batch.
pub fn batch_size(count: Size, work: Int) -> Int { max(count.ceil_div(batch_count(work)), 1) }

// Returns the logarithm of a batch size that's a power of two.
pub fn batch_bits(count: Size, work: Int) -> Int {
  if batch_count(work) == 1 { count.bit_width() } else { batch_size(count, work).bit_width() - 1 }
}

// Calls `run(start, end)` for each batch of 0..count.
pub fn map_batches<T: Owned, E>(
  count: Size,
  work: Int,
  run: pure fn(Size, Size) -> T fails E,
) -> List<T> fails E {
  size = batch_size(count, work)
  parallel.filled_by(count.ceil_div(size), at => run(at * size, min((at + 1) * size, count)))
}

pub fn flat_map_batches<T: Owned, E>(
  count: Size,
  work: Int,
  run: pure fn(Size, Size) -> List<T> fails E,
) -> List<T> fails E {
  var items = List<T>()
  for batch in take map_batches(count, work, run) { items.append(batch) }
  items
}

pub fn run_both<A: Owned, B: Owned>(
  work: Int,
  one: pure fn() -> A,
  other: pure fn() -> B,
) -> (A, B) {
  if batch_count(work) == 1 { return (one(), other()) }
  parallel.both_complete(() => one(), () => other())
}
