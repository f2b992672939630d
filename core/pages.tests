test "changing a copy leaves the original alone" (places: List<u16>) {
  items = List.filled_by(2 * page_size + 7, index => index)
  original = Pages.of(items)
  var draft = original.draft(), expected = copy items
  for place in places {
    draft.set(place % items.size, -1)
    expected[place % items.size] = -1
  }

  changed = draft.into_pages()
  expect original == Pages.of(items) and changed == Pages.of(expected)
  expect List.filled_by(changed.size, index => changed.at(index)) == expected
}
