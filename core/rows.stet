// Many short lists packed end to end, so that they take two allocations between them.

// Row i is items[starts[i]..starts[i + 1]].
pub type Rows<T: Plain> { pub readonly starts: List<u32>, pub readonly items: List<T> }
  where starts.size >= 1

pub fn Rows.new() -> Rows<T> { Rows { starts: [0], items: [] } }

pub fn Rows.with_room(items: Size) -> Rows<T> {
  var rows = Rows<T>.new()
  rows.items.reserve_exact(items)
  rows
}

pub fn Rows.filled(sizes: [u32], item: T) -> Rows<T> {
  var starts: List<u32> = [0], total: u32 = 0
  starts.reserve_exact(sizes.size)
  for size in sizes {
    total += size
    starts.push(total)
  }

  Rows { starts, items: List.filled(total, item) }
}

pub fn Rows.count(self) -> Size { @starts.size - 1 }

pub fn Rows.row(self, index: Int) -> [T] { @items[@starts[index]..@starts[index + 1]] }

// This is for claims, which need a value even where an index is out of range.
pub spec fn Rows.item(self, index: Int, at: Int) -> T? {
  @items.get(Int(try @starts.get(index)) + at)
}

// Adds an item to the row that the next call of end_row completes.
pub fn Rows.push(edit self, item: T) { @items.push(item) }

pub fn Rows.end_row(edit self) { @starts.push(u32(@items.size)) }

pub fn Rows.add_row(edit self, row: [T]) {
  @items.extend(row)
  @end_row()
}

// Adds a row of copies of `item`, and returns it.
pub fn Rows.add_filled(edit self, size: Size, item: T) -> edit [T] {
  @items.grow_by(size, item)
  @end_row()
  @items.last_items(size)
}

// Gives back the room that was reserved, if little enough of it was used to be worth a copy.
pub fn Rows.release_room(edit self, reserved: Size) {
  if @items.size < reserved / 2 { @items.shrink_to_fit() }
}

pub fn Rows.replace_each(edit self, replacement: fn(T) -> T) {
  for edit item in @items { item = replacement(item) }
}

pub fn Rows.into_items(take self) -> List<T> { take @items }

// Builds rows whose sizes are known, from items that come in any order of rows.
pub type Buckets<T: Plain> { rows: Rows<T>, next: List<u32> }

// Each row holds copies of `blank` until its items are added.
pub fn Buckets.new(sizes: [u32], blank: T) -> Buckets<T> {
  rows = Rows.filled(sizes, blank)
  Buckets { next: copy rows.starts[..sizes.size], rows }
}

pub fn Buckets.add(edit self, row: Int, item: T) {
  @rows.items[@next[row]] = item
  @next[row] += 1
}

pub fn Buckets.into_rows(take self) -> Rows<T> {
  // Every row got exactly as many items as it had room for.
  require @next == @rows.starts[1..]

  take @rows
}
