// A list of ids that's quick to copy. It has no more bits than they need, and every core can copy
// some of its pages. Sharing pages by Frozen would be quicker still, but no constant could hold a
// plan.
import parallel

const page_size = 1 << 15

type BitWidth = Int where 0 <= it <= 32

// Each entry has one more than its id, or 0 for none.
pub type Pages { pub readonly size: Size, width: BitWidth, pages: List<List<u8>> }

Pages is Equal

pub fn Pages.filled_by(size: Size, id_count: u32, id_at: pure fn(Size) -> u32?) -> Pages {
  width = id_count.bit_width()
  pages = parallel.filled_by(size.ceil_div(page_size), number => {
    first = number * page_size
    count = min(page_size, size - first)

    // The spare bytes let the last entry be read as part of a whole word.
    var page = List.filled(count * width / 8 + 8, u8(0)), word: u64 = 0
    for at in 0..count {
      bit = at * width
      word |= entry_for(id_at(first + at)) << (bit % 8)
      page.store_le64(bit / 8, word)
      word >>= (bit % 8 + width) / 8 * 8
    }

    page
  })

  Pages { size, width, pages }
}

inline fn entry_for(id: u32?) -> u64 {
  if id is some(known) { u64(known) + 1 } else { 0 }
}

inline fn Pages.mask(self) -> u64 { (u64(1) << @width) - 1 }

pub fn Pages.copied(self) -> Pages {
  if @pages.size <= 1 { return self }
  Pages { size: @size, width: @width, pages: parallel.map(@pages, page => copy page) }
}

pub fn Pages.at(self, index: Size) -> u32? {
  bit = index % page_size * @width
  entry = (@pages[index / page_size].load_le64(bit / 8) >> (bit % 8)) & @mask()
  if entry == 0 { none } else { u32(entry - 1) }
}

pub inline fn Pages.set(edit self, index: Size, id: u32) {
  require id < @mask()

  (bit, mask) = (index % page_size * @width, @mask())
  edit page = @pages[index / page_size]
  others = page.load_le64(bit / 8) & ~(mask << (bit % 8))
  page.store_le64(bit / 8, others | (entry_for(id) << (bit % 8)))
}
