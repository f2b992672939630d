fn unpack(rows: Rows<u8>) -> List<List<u8>> {
  List.filled_by(rows.count(), index => copy rows.row(index))
}

fn pack(lists: [List<u8>]) -> Rows<u8> {
  var rows = Rows<u8>.new()
  for list in lists {
    for item in list { rows.push(item) }
    rows.end_row()
  }

  rows
}

test "rows read back as they were pushed" (lists: List<List<u8>>) {
  expect unpack(pack(lists)) == lists
}

test "buckets keep the order of each row's items" (items: List<u8>) {
  expected = List.filled_by(5, row => items.filter(item => item % 5 == row))
  var buckets = Buckets<u8>.new(expected.map(row => u32(row.size)), 0)
  for item in items { buckets.add(item % 5, item) }
  expect unpack(buckets.into_rows()) == expected
}
