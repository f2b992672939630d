// A set of the numbers below some limit. Unlike a BitSet it never grows, and it adds a range
// without counting it.
import masks

pub type Bits { pub readonly limit: Size, pub readonly words: List<u64> }
  claim @words.size == @limit / 64 + 1

// `has` for claims, which need a value even where a number is out of range.
pub spec fn Bits.holds(self, number: Int) -> Bool {
  opaque
  0 <= number < 64 * @words.size and has_bit(@words[number / 64], number % 64)
}

pub fn Bits.new(limit: Size) -> Bits {
  claim result.limit == limit
  claim every number: Int { not result.holds(number) }

  Bits { limit, words: List.filled(limit / 64 + 1, u64(0)) }
}

pub inline fn Bits.has(self, number: Size) -> Bool {
  claim result == @holds(number)

  (@words[number / 64] >> (number % 64)) & 1 != 0
}

pub inline fn Bits.add(edit self, number: Size) {
  claim @limit == old @limit
  claim every other: Int {
    @holds(other) == (other == number or (old self).holds(other))
  }

  @words[number / 64] |= u64(1) << (number % 64)
}

pub inline fn Bits.remove(edit self, number: Size) {
  claim @limit == old @limit
  claim every other: Int {
    @holds(other) == (other != number and (old self).holds(other))
  }

  @words[number / 64] &= ~(u64(1) << (number % 64))
}

pub fn Bits.add_range(edit self, start: Size, end: Size) {
  require start <= end <= @limit
  claim @limit == old @limit
  claim every other: Int {
    @holds(other) == (start <= other < end or (old self).holds(other))
  }

  (first, last) = (start / 64, end / 64)
  if first == last {
    @words[first] |= bits_below(end) & ~bits_below(start)
  } else {
    @words[first] |= ~bits_below(start)
    @words[first + 1..last].fill(u64.max_value())
    @words[last] |= bits_below(end)
  }
}

pub simd fn Bits.count(self) -> Size { @words.sum(word => word.count_ones()) }

pub fn Bits.list(self) -> List<u32> {
  var numbers = List<u32>()
  for at, word in @words {
    var rest = word
    while rest != 0 {
      numbers.push(u32(at * 64 + masks.first_set_bit(rest)))
      rest = masks.clear_first_set_bit(rest)
    }
  }

  numbers
}

// Returns the least number that isn't in the set, which may be the limit.
pub fn Bits.first_missing(self) -> Size {
  claim every number in 0..result { @holds(number) }
  claim not @holds(result)

  at = @words.find_where(word => ~word != 0) else panic("the limit's own bit is never set")
  at * 64 + (~@words[at]).trailing_zeros()
}

// Returns one more than the set's greatest number, or 0 if it's empty.
pub fn Bits.end(self) -> Size {
  claim every number: Int { number < result or not @holds(number) }

  at = @words.find_last_where(word => word != 0) else return 0
  at * 64 + @words[at].bit_width()
}

// Returns the bits that come before this number's in its word.
pub inline fn bits_below(number: Size) -> u64 {
  claim every bit in 0..64 { has_bit(result, bit) == (bit < number % 64) }

  (u64(1) << (number % 64)) - 1
}
