test "rows read back in order, however many batches they're in" (count: u8, work: u8) {
  built = BatchedRows<u32>.build(count, 5000 * Int(work), (start, end) => {
    var batch = Rows<u32>.new()
    for index in start..end { batch.add_row(List.filled(index % 3, u32(index))) }
    batch
  })

  expect built.count == count
  for index in 0..Int(count) {
    expect built.row(index) == List.filled(index % 3, u32(index))
  }
}
