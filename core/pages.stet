// A list whose copies share each page until one of them changes it. Equal lists have equal pages,
// so it can be compared and hashed as a List can.

// A copy pays for each page that it shares, and for the size of each that it changes.
const page_size = 1024

pub type Pages<T: Plain> { pub readonly size: Size, pages: List<Frozen<List<T>>> }
  claim @pages.size == (@size + page_size - 1) / page_size
  claim every number, page in @pages { page.size == min(page_size, @size - number * page_size) }

Pages is Equal

pub fn Pages.of(items: [T]) -> Pages<T> {
  Pages { size: items.size, pages: items.chunks(page_size).map(page => Frozen.of(copy page)) }
}

pub fn Pages.at(self, index: Size) -> T { @pages[index / page_size][index % page_size] }

pub inline fn Pages.visit_each(self, visit: fn(Int, T)) {
  for number, page in @pages {
    for at, item in page { visit(number * page_size + at, item) }
  }
}

// Changes to some pages. `changed` has a copy of each page that was set, and is empty elsewhere.
pub type Draft<T: Plain> { original: read Pages<T>, changed: List<List<T>> }
  claim @changed.size == @original.pages.size
  claim every number, page in @changed {
    page.is_empty() or page.size == @original.pages[number].size
  }

pub fn Pages.draft(self) -> Draft<T> {
  Draft { original: self, changed: List.filled_by(@pages.size, _ => List<T>()) }
}

pub inline fn Draft.set(edit self, index: Size, item: T) {
  edit page = @changed[index / page_size]
  if page.is_empty() { page = copy @original.pages[index / page_size].value }
  page[index % page_size] = item
}

pub fn Draft.into_pages(take self) -> Pages<T> {
  pages = List.filled_by(@changed.size, number => {
    if @changed[number].is_empty() {
      @original.pages[number]
    } else {
      Frozen.of(@changed[number].take())
    }
  })

  Pages { size: @original.size, pages }
}
