// Many short lists packed end to end, so that they take two allocations between them.

// Row i is items[starts[i]..starts[i + 1]].
pub type Rows<T: Plain> { pub readonly starts: List<u32>, pub readonly items: List<T> }
  where starts.size >= 1
  claim @starts[0] == 0
  claim every j in 0..@starts.size {
    @starts[j] <= @items.size and every i in 0..j { @starts[i] <= @starts[j] }
  }

// The rows as plain lists, for claims.
pub spec fn Rows.lists(self) -> [List<T>] {
  opaque

  claim result.size == @starts.size - 1

  range_list(0, @starts.size - 1).map(index => @items[@starts[index]..@starts[index + 1]])
}

// The items that the next call of end_row makes a row of.
pub spec fn Rows.open_row(self) -> [T] {
  opaque
  @items[@starts[@starts.size - 1]..]
}

pub fn Rows.new() -> Rows<T> {
  claim result.lists().is_empty() and result.open_row().is_empty()

  Rows { starts: [0], items: [] }
}

pub fn Rows.with_room(items: Size) -> Rows<T> {
  claim result.lists().is_empty() and result.open_row().is_empty()

  var rows = Rows<T>.new()
  rows.items.reserve_exact(items)
  rows
}

pub fn Rows.filled(sizes: [u32], item: T) -> Rows<T> {
  claim result.starts.size == sizes.size + 1 and result.starts[sizes.size] == result.items.size

  var starts: List<u32> = [0], total: u32 = 0
  starts.reserve_exact(sizes.size)
  for size in sizes {
    total += size
    starts.push(total)
  }

  Rows { starts, items: List.filled(total, item) }
}

pub fn Rows.count(self) -> Size { @starts.size - 1 }

pub fn Rows.row(self, index: Int) -> [T] {
  claim 0 <= index < @lists().size and identical(result, @lists()[index])

  @items[@starts[index]..@starts[index + 1]]
}

// Adds an item to the row that the next call of end_row completes.
pub fn Rows.push(edit self, item: T) {
  claim identical(@lists(), (old self).lists())
  claim identical(@open_row(), (old self).open_row() + [item])

  @items.push(item)
}

pub fn Rows.end_row(edit self) {
  claim identical(@lists(), (old self).lists() + [(old self).open_row()])
  claim @open_row().is_empty()

  @starts.push(u32(@items.size))
}

pub fn Rows.add_row(edit self, row: [T]) {
  proved require @open_row().is_empty()
  claim identical(@lists(), (old self).lists() + [row]) and @open_row().is_empty()

  @items.extend(row)
  @end_row()
}

// Adds a row of copies of `item`, and returns it.
pub fn Rows.add_filled(edit self, size: Size, item: T) -> edit [T] {
  @items.grow_by(size, item)
  @end_row()
  @items.last_items(size)
}

// Gives back the room that was reserved, if little enough of it was used to be worth a copy.
pub fn Rows.release_room(edit self, reserved: Size) {
  claim identical(self, old self)

  if @items.size < reserved / 2 { @items.shrink_to_fit() }
}

pub inline fn Rows.replace_each(edit self, replacement: fn(T) -> T) {
  claim @starts == old @starts and @items.size == old @items.size

  for edit item in @items { item = replacement(item) }
}

pub spec fn Rows.is_in_row(self, position: Int, index: Int) -> Bool {
  0 <= index < @starts.size - 1 and @starts[index] <= position < @starts[index + 1]
}

// The row that has the item at this position.
pub spec fn Rows.row_at(self, position: Int) -> Int {
  opaque

  claim if 0 <= position < @starts[@starts.size - 1] {
    0 <= result < @starts.size - 1 and @starts[result] <= position < @starts[result + 1]
  }

  (@starts.find_where(start => start > position) else 0) - 1
}

pub proof fn rows_are_slices<T: Plain>(rows: Rows<T>) {
  claim every index, row in rows.lists() {
    identical(row, rows.items[rows.starts[index]..rows.starts[index + 1]])
  }

  claim rows.open_row().is_empty() == (rows.starts[rows.starts.size - 1] == rows.items.size)
}

pub proof fn even_rows<T: Plain>(rows: Rows<T>, size: Int, index: Int) {
  require 0 <= index < rows.lists().size, every row in rows.lists() { row.size == size }
  decreases index
  claim rows.starts[index] == index * size and rows.starts[index + 1] == index * size + size
  claim every at, item in rows.lists()[index] { identical(item, rows.items[index * size + at]) }

  if index > 0 { even_rows(rows, size, index - 1) }
  prove rows.lists()[index].size == size
}

// Builds rows whose sizes are known, from items that come in any order of rows.
pub type Buckets<T: Plain> {
  rows: Rows<T>,
  next: List<u32>,
  pub readonly added: ProofOnly<List<List<T>>>,
}
  claim @added.size == @next.size == @rows.starts.size - 1
  claim @rows.starts[@next.size] == @rows.items.size
  claim every row in 0..@next.size { @next[row] == @rows.starts[row] + @added[row].size }
  // A row that overflows spoils its neighbor, which `into_rows` notices.
  claim if every row in 0..@next.size { @next[row] <= @rows.starts[row + 1] } {
    every row in 0..@next.size {
      every at, item in @added[row] { identical(@rows.items[@rows.starts[row] + at], item) }
    }
  }

pub spec fn Buckets.has(self, item: T) -> Bool {
  opaque
  any row in @added {
    any other in row { identical(other, item) }
  }
}

// Each row holds copies of `blank` until its items are added.
pub fn Buckets.new(sizes: [u32], blank: T) -> Buckets<T> {
  claim every item: T { not result.has(item) }
  claim result.added.size == sizes.size and every row in result.added { row.is_empty() }

  rows = Rows.filled(sizes, blank)
  Buckets {
    next: copy rows.starts[..sizes.size],
    rows,
    added: proof_only(sizes.map(_ => List<T>())),
  }
}

pub fn Buckets.add(edit self, row: Int, item: T) {
  claim 0 <= row < old @added.size
  claim every other: T {
    @has(other) == (identical(other, item) or (old self).has(other))
  }

  claim identical(@added, (old @added).with_item_at(row, (old @added)[row] + [item]))

  @rows.items[@next[row]] = item
  @next[row] += 1
  @added = proof_only(@added.with_item_at(row, @added[row] + [item]))
}

pub fn Buckets.into_rows(take self) -> Rows<T> {
  // Every row got exactly as many items as it had room for.
  require @next == @rows.starts[1..]
  claim identical(result.lists(), old @added) and result.open_row().is_empty()

  take @rows
}

pub fn Buckets.into_items(take self) -> List<T> {
  claim every item: T {
    (old self).has(item) == any other in result { identical(other, item) }
  }

  spec added = @added
  rows = @into_rows()
  prove every position, item in rows.items {
    row = rows.row_at(position)
    identical(item, added[row][position - rows.starts[row]])
  }

  take rows.items
}
