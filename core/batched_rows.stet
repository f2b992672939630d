// Rows that are built in batches on every core, and then stay in those batches.
import parallel
import ./batches { batch_bits }
import ./rows { Rows }

// Each batch but the last has 2^bits rows.
pub type BatchedRows<T: Plain> {
  pub readonly count: Size,
  bits: Int where 0 <= it <= 32,
  pub readonly batches: List<Rows<T>>,
}

// The rows as plain lists, for claims.
pub spec fn BatchedRows.lists(self) -> [List<T>] {
  opaque

  claim result.size == @count

  range_list(0, @count).map(index => {
    @batches.get(index >> @bits)?.lists().get(index & ((1 << @bits) - 1)) else []
  })
}

// `build(start, end)` returns those rows.
pub fn BatchedRows.build<T: Plain, E>(
  count: Size,
  work: Int,
  build: pure fn(Size, Size) -> Rows<T> fails E,
) -> BatchedRows<T> fails E {
  bits = batch_bits(count, work)
  batches = parallel.filled_by(
    count.ceil_div(1 << bits),
    at => build(at << bits, min((at + 1) << bits, count)),
  )
  BatchedRows { count, bits, batches }
}

pub fn BatchedRows.of(take rows: Rows<T>) -> BatchedRows<T> {
  require rows.count() <= 1 << 32
  claim identical(result.lists(), (old rows).lists())

  BatchedRows { count: rows.count(), bits: 32, batches: [rows] }
}

pub inline fn BatchedRows.row(self, index: Size) -> [T] {
  require index < @count
  claim identical(result, @lists()[index])

  @batches[index >> @bits].row(index & ((1 << @bits) - 1))
}

pub fn BatchedRows.item_count(self) -> Size { @batches.sum(rows => rows.items.size) }

// This is for claims, which need a value even where an index is out of range.
pub spec fn BatchedRows.item(self, index: Size, at: Int) -> T? {
  @batches.get(index >> @bits)?.item(index & ((1 << @bits) - 1), at)
}
