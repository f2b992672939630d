// A page as a row of bits.
part of pages

spec fn has_room(page: [u8], count: Int, width: Int) -> Bool { page.size == count * width / 8 + 8 }

spec fn has_page_bit(page: [u8], bit: Int) -> Bool {
  opaque
  0 <= bit < 8 * page.size and has_bit(page[bit / 8], bit % 8)
}

spec fn entry_in(page: [u8], bit: Int, width: BitWidth) -> u64 {
  opaque

  claim result <= u32.max_value()

  if bit < 0 or bit / 8 + 8 > page.size { return 0 }
  (page.load_le64(bit / 8) >> (bit % 8)) & ((u64(1) << width) - 1)
}

// Whether `word` has just the bits that come before `end` in its byte.
spec fn is_unfinished_byte(page: [u8], end: Int, word: u64) -> Bool {
  every bit in 0..64 {
    has_bit(word, bit) == (bit < end % 8 and has_page_bit(page, end / 8 * 8 + bit))
  }
}

proof fn word_bits(page: [u8], at: Int) {
  require 0 <= at, at + 8 <= page.size
  claim every bit in 0..64 {
    has_bit(page.load_le64(at), bit) == has_page_bit(page, 8 * at + bit)
  }

  claim every bit in 8 * at..8 * at + 64 {
    has_page_bit(page, bit) == has_bit(page.load_le64(at), bit - 8 * at)
  }

  loaded_word_has_bytes(page, at)
}

proof fn entry_bits(page: [u8], start: Int, width: BitWidth) {
  require 0 <= start, start / 8 + 8 <= page.size
  claim entry_in(page, start, width) < 1 << width
  claim every bit in 0..width {
    has_bit(entry_in(page, start, width), bit) == has_page_bit(page, start + bit)
  }

  word_bits(page, start / 8)
}

proof fn entry_is(page: [u8], start: Int, width: BitWidth, entry: u64) {
  require 0 <= start, start / 8 + 8 <= page.size, entry < 1 << width
  require every bit in 0..width { has_bit(entry, bit) == has_page_bit(page, start + bit) }
  claim entry_in(page, start, width) == entry

  entry_bits(page, start, width)
}

proof fn other_entries_stay(before: [u8], after: [u8], count: Int, width: BitWidth, changed: Int) {
  require before.size == after.size, count * width / 8 + 8 <= after.size
  require every bit in 0..count * width {
    changed * width <= bit < changed * width + width
      or has_page_bit(after, bit) == has_page_bit(before, bit)
  }

  claim every at in 0..count {
    at == changed or entry_in(after, at * width, width) == entry_in(before, at * width, width)
  } by {
    entry_bits(before, at * width, width)
    entry_is(after, at * width, width, entry_in(before, at * width, width))
  }
}
