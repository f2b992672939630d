// A list whose copies share each page until one of them changes it. Equal lists have equal pages,
// so it can be compared and hashed as a List can.

// A copy pays for each page that it shares, and for the size of each that it changes.
const page_size = 1024

pub type Pages<T: Plain> { pub readonly size: Size, pages: List<Frozen<List<T>>> }
  claim @pages.size == (@size + page_size - 1) / page_size
  claim every number, page in @pages { page.size == min(page_size, @size - number * page_size) }

Pages is Equal

pub fn Pages.of(items: [T]) -> Pages<T> {
  Pages { size: items.size, pages: items.chunks(page_size).map(page => Frozen.of(copy page)) }
}

pub fn Pages.at(self, index: Size) -> T { @pages[index / page_size][index % page_size] }

pub inline fn Pages.set(edit self, index: Size, item: T) {
  @pages[index / page_size].edit_value((edit page) => { page[index % page_size] = item })
}

pub inline fn Pages.visit_each(self, visit: fn(Int, T)) {
  for number, page in @pages {
    for at, item in page { visit(number * page_size + at, item) }
  }
}
