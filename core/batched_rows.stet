// Rows that are built in batches on every core, and then stay in those batches.
import parallel
import ./batches { batch_bits }
import ./rows { Rows }

part proofs/batched_rows

type BitCount = Int where 0 <= it <= 32

// Each batch but the last has 2^bits rows.
pub type BatchedRows<T: Plain> {
  pub readonly count: Size,
  bits: BitCount,
  pub readonly batches: List<Rows<T>>,
}
  claim are_batches(@batches, @count, @bits)

// The rows as plain lists, for claims.
pub spec fn BatchedRows.lists(self) -> [List<T>] {
  opaque

  claim result.size == @count

  range_list(0, @count).map(index => row_in(@batches, index >> @bits, index & ((1 << @bits) - 1)))
}

// `build(start, end)` returns those rows.
pub inline fn BatchedRows.build<T: Plain, E>(
  count: Size,
  work: Int,
  build: pure fn(Size, Size) -> Rows<T> fails E,
) -> BatchedRows<T> fails E {
  bits = batch_bits(count, work)
  batches = parallel.filled_by(count.ceil_div(1 << bits), at => {
    (start, end) = row_range(at, count, bits)
    build(start, end)
  })

  joined(batches, count, bits)
}

fn row_range(batch: Size, count: Size, bits: BitCount) -> (Size, Size) {
  claim result.0 == rows_before(batch, count, bits)
    and result.1 == rows_before(batch + 1, count, bits)
  claim result.0 <= result.1 <= count

  (min(batch << bits, count), min((batch + 1) << bits, count))
}

fn joined<T: Plain>(take batches: List<Rows<T>>, count: Size, bits: BitCount) -> BatchedRows<T> {
  require batches.size << bits >= count
  require every at, batch in batches {
    batch.count() == min((at + 1) << bits, count) - min(at << bits, count)
  }

  claim result.count == count and result.bits == bits and identical(result.batches, old batches)

  BatchedRows { count, bits, batches }
}

pub fn BatchedRows.of(take rows: Rows<T>) -> BatchedRows<T> {
  require rows.count() <= 1 << 32
  claim identical(result.lists(), (old rows).lists())

  BatchedRows { count: rows.count(), bits: 32, batches: [rows] }
}

pub inline fn BatchedRows.row(self, index: Size) -> [T] {
  require index < @count
  claim identical(result, @lists()[index])

  @batches[index >> @bits].row(index & ((1 << @bits) - 1))
}

pub fn BatchedRows.item_count(self) -> Size { @batches.sum(rows => rows.items.size) }
