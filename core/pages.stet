// A list of ids that's quick to copy. It has no more bits than they need, and every core can copy
// some of its pages. Sharing pages by Frozen would be quicker still, but no constant could hold a
// plan.
import parallel

part proofs/pages

const page_size = 1 << 15

type BitWidth = Int where 0 <= it <= 32

// A page as a parallel pass returns it.
// The `where` keeps callers releasable (RELEASABLE.md, rule 2).
type NewPage = List<u8> where it.size >= 8

// Each entry has one more than its id, or 0 for none.
pub type Pages { pub readonly size: Size, width: BitWidth, pages: List<List<u8>> }
  claim @pages.size == @size.ceil_div(page_size)
  claim every number, page in @pages {
    has_room(page, min(page_size, @size - number * page_size), @width)
  }

Pages is Equal

// The ids as a plain list, for claims.
pub spec fn Pages.ids(self) -> [u32?] {
  opaque

  claim result.size == @size

  range_list(0, @size).map(index => {
    entry = entry_in(@pages[index / page_size], index % page_size * @width, @width)
    if entry == 0 { none } else { u32(entry - 1) }
  })
}

pub fn Pages.filled_by(size: Size, id_count: u32, id_at: pure fn(Size) -> u32?) -> Pages {
  claim result.size == size
  claim if every at in 0..size { entry_for(id_at(at)) <= id_count } {
    every at in 0..size { result.ids()[at] == id_at(at) }
  }

  width = id_count.bit_width()
  pages = parallel.filled_by(size.ceil_div(page_size), number => {
    first = number * page_size
    pack_page(min(page_size, size - first), width, at => entry_for(id_at(first + at)))
  })

  Pages { size, width, pages: plain_pages(pages) }
}

// Keeping the `where` would slow every write.
fn plain_pages(take pages: List<NewPage>) -> List<List<u8>> {
  claim result == old pages

  var plain = List<List<u8>>()
  for page in take pages { plain.push(page) }
  plain
}

inline fn pack_page(count: Size, width: BitWidth, entry_at: pure fn(Size) -> u64) -> NewPage {
  spec fit = every at in 0..count { entry_at(at) < 1 << width }
  claim has_room(result, count, width)
  claim if fit {
    every at in 0..count { entry_in(result, at * width, width) == entry_at(at) }
  }

  // The spare bytes let the last entry be read as part of a whole word.
  var page = List.filled(count * width / 8 + 8, u8(0)), word: u64 = 0
  for at in 0..count {
    invariant if fit { is_unfinished_byte(page, at * width, word) }
    invariant if fit {
      every done in 0..at { entry_in(page, done * width, width) == entry_at(done) }
    }

    (bit, entry) = (at * width, entry_at(at))
    spec before = page
    append_entry(edit page, edit word, bit, width, entry)
    proof if fit { other_entries_stay(before, page, at, width, at) }
  }

  page
}

// `word` has the bits of the byte that the page ends in.
inline fn append_entry(edit page: [u8], edit word: u64, bit: Size, width: BitWidth, entry: u64) {
  claim if entry < 1 << width and is_unfinished_byte(old page, bit, old word) {
    is_unfinished_byte(page, bit + width, word)
      and entry_in(page, bit, width) == entry
      and every other in 0..bit { has_page_bit(page, other) == has_page_bit(old page, other) }
  }

  spec fit = entry < 1 << width and is_unfinished_byte(page, bit, word)
  word |= entry << (bit % 8)
  store_word(edit page, bit / 8, word)
  proof if fit { entry_is(page, bit, width, entry) }
  word >>= (bit % 8 + width) / 8 * 8
}

inline fn store_word(edit page: [u8], at: Size, word: u64) {
  claim at + 8 <= page.size
  claim every bit in 0..8 * page.size {
    has_page_bit(page, bit)
      == if 0 <= bit - 8 * at < 64 {
        has_bit(word, bit - 8 * at)
      } else {
        has_page_bit(old page, bit)
      }
  }

  page.store_le64(at, word)
  proof word_bits(page, at)
}

inline fn entry_for(id: u32?) -> u64 {
  if id is some(known) { u64(known) + 1 } else { 0 }
}

inline fn Pages.mask(self) -> u64 { (u64(1) << @width) - 1 }

pub fn Pages.copied(self) -> Pages {
  claim result == self

  if @pages.size <= 1 { return self }
  copies = parallel.map(@pages, page => NewPage(copy page))
  Pages { size: @size, width: @width, pages: plain_pages(copies) }
}

pub fn Pages.at(self, index: Size) -> u32? {
  claim if index < @size { result == @ids()[index] }

  bit = index % page_size * @width
  entry = (@pages[index / page_size].load_le64(bit / 8) >> (bit % 8)) & @mask()
  if entry == 0 { none } else { u32(entry - 1) }
}

pub inline fn Pages.set(edit self, index: Size, id: u32) {
  require id < @mask()
  proved require index < @size
  claim @size == old @size and @ids() == (old self).ids().with_item_at(index, id)

  spec before = @pages[index / page_size]
  replace_entry(edit @pages[index / page_size], index % page_size * @width, @width, entry_for(id))
  proof other_entries_stay(
    before,
    @pages[index / page_size],
    min(page_size, @size - index / page_size * page_size),
    @width,
    index % page_size,
  )
}

inline fn replace_entry(edit page: [u8], bit: Size, width: BitWidth, entry: u64) {
  proved require entry < 1 << width
  claim entry_in(page, bit, width) == entry
  claim every other in 0..8 * page.size {
    bit <= other < bit + width or has_page_bit(page, other) == has_page_bit(old page, other)
  }

  word = page.load_le64(bit / 8)
  proof word_bits(page, bit / 8)
  store_word(edit page, bit / 8, with_entry(word, bit % 8, width, entry))
  proof entry_is(page, bit, width, entry)
}

inline fn with_entry(word: u64, shift: Int, width: BitWidth, entry: u64) -> u64 {
  proved require 0 <= shift < 8 and entry < 1 << width
  claim every bit in 0..64 {
    has_bit(result, bit)
      == if shift <= bit < shift + width { has_bit(entry, bit - shift) } else { has_bit(word, bit) }
  }

  (word & ~(((u64(1) << width) - 1) << shift)) | (entry << shift)
}
