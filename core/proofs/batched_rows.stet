// Which rows are in which batch.
part of batched_rows

// How many rows the earlier batches have.
spec fn rows_before(batch: Int, count: Int, bits: BitCount) -> Int {
  opaque

  claim if batch == 0 { result == min(0, count) }

  min(batch * (1 << bits), count)
}

// The index of a batch's first row.
pub spec fn BatchedRows.start_of(self, batch: Int) -> Int { rows_before(batch, @count, @bits) }

spec fn are_batches<T: Plain>(batches: [Rows<T>], count: Int, bits: BitCount) -> Bool {
  rows_before(batches.size, count, bits) == count and every at, batch in batches {
    batch.lists().size == rows_before(at + 1, count, bits) - rows_before(at, count, bits)
  }
}

spec fn row_in<T: Plain>(batches: [Rows<T>], batch: Int, at: Int) -> [T] {
  if 0 <= batch < batches.size and 0 <= at < batches[batch].lists().size {
    batches[batch].lists()[at]
  } else {
    []
  }
}

spec fn is_in_batch<T: Plain>(rows: BatchedRows<T>, index: Int, batch: Int) -> Bool {
  0 <= index < rows.count
    and 0 <= batch < rows.batches.size
    and rows.start_of(batch) <= index < rows.start_of(batch + 1)
    and identical(rows.lists()[index], row_in(rows.batches, batch, index - rows.start_of(batch)))
}

pub proof fn rows_are_in_batches<T: Plain>(rows: BatchedRows<T>) {
  claim every index, row in rows.lists() {
    any at, batch in rows.batches {
      offset = index - rows.start_of(at)
      0 <= offset < batch.lists().size and identical(row, batch.lists()[offset])
    }
  }
}

proof fn batch_of_row<T: Plain>(rows: BatchedRows<T>, index: Int) {
  require 0 <= index < rows.count
  claim is_in_batch(rows, index, index >> rows.bits)

  (batch, size) = (index >> rows.bits, 1 << rows.bits)
  prove batch * size <= index < (batch + 1) * size
}

pub proof fn row_of_batch<T: Plain>(rows: BatchedRows<T>, batch: Int, at: Int) {
  spec index = rows.start_of(batch) + at

  require 0 <= batch < rows.batches.size, 0 <= at < rows.batches[batch].lists().size

  claim 0 <= index < rows.count and identical(rows.batches[batch].lists()[at], rows.lists()[index])

  unfold rows_before(batch + 1, rows.count, rows.bits)
  batch_of_row(rows, index)
}
