// A set of the numbers below some limit. Unlike a BitSet it never grows, and it adds a range
// without counting it.
import masks

pub type Bits { pub readonly limit: Size, pub readonly words: List<u64> }
  claim @words.size == @limit / 64 + 1
  claim @words[@limit / 64] >> (@limit % 64) == 0

// `has` for claims, which need a value even where a number is out of range.
pub spec fn Bits.holds(self, number: Int) -> Bool {
  opaque

  claim if result { 0 <= number < @limit }

  0 <= number < 64 * @words.size and has_bit(@words[number / 64], number % 64)
}

pub spec fn ascends(numbers: [Int]) -> Bool {
  every j in 0..numbers.size {
    every i in 0..j { numbers[i] < numbers[j] }
  }
}

pub spec fn Bits.is_listed_by(self, numbers: [Int]) -> Bool {
  ascends(numbers)
    and (every number in numbers { @holds(number) })
    and every number in 0..@limit { not @holds(number) or numbers.has(number) }
}

pub fn Bits.new(limit: Size) -> Bits {
  claim result.limit == limit
  claim every number: Int { not result.holds(number) }

  Bits { limit, words: List.filled(limit / 64 + 1, u64(0)) }
}

pub inline fn Bits.has(self, number: Size) -> Bool {
  claim result == @holds(number)

  (@words[number / 64] >> (number % 64)) & 1 != 0
}

pub inline fn Bits.add(edit self, number: Size) {
  require number < @limit
  claim @limit == old @limit
  claim every other: Int {
    @holds(other) == (other == number or (old self).holds(other))
  }

  @words[number / 64] |= u64(1) << (number % 64)
}

pub inline fn Bits.remove(edit self, number: Size) {
  claim @limit == old @limit
  claim every other: Int {
    @holds(other) == (other != number and (old self).holds(other))
  }

  @words[number / 64] &= ~(u64(1) << (number % 64))
}

pub fn Bits.add_range(edit self, start: Size, end: Size) {
  require start <= end <= @limit
  claim @limit == old @limit
  claim every other: Int {
    @holds(other) == (start <= other < end or (old self).holds(other))
  }

  (first, last) = (start / 64, end / 64)
  if first == last {
    @words[first] |= bits_below(end) & ~bits_below(start)
  } else {
    @words[first] |= ~bits_below(start)
    @words[first + 1..last].fill(u64.max_value())
    @words[last] |= bits_below(end)
  }
}

pub simd fn Bits.count(self) -> Size { @words.sum(word => word.count_ones()) }

pub fn Bits.list(self) -> List<u32> {
  claim @is_listed_by(result.map(number => Int(number)))

  var numbers = List<u32>()
  for at, word in @words {
    invariant @lists_below(numbers, 64 * at)

    prove every number in 64 * at..64 * at + 64 {
      @holds(number) == has_bit(word, number - 64 * at)
    }

    var rest = word
    spec var bit = 0
    while rest != 0 {
      invariant 0 <= bit <= 64 and @lists_below(numbers, 64 * at + bit)
      invariant every other in 0..64 {
        has_bit(rest, other) == (other >= bit and has_bit(word, other))
      }

      spec bit = masks.first_set_bit(rest) + 1
      numbers.push(u32(at * 64 + masks.first_set_bit(rest)))
      rest = masks.clear_first_set_bit(rest)
    }
  }

  numbers
}

spec fn Bits.lists_below(self, numbers: [u32], end: Int) -> Bool {
  (every at, number in numbers {
    number < end and @holds(number) and every earlier in 0..at { numbers[earlier] < number }
  })
    and every number in 0..end {
      not @holds(number) or any listed in numbers { listed == number }
    }
}

// Returns the least number that isn't in the set, which may be the limit.
pub fn Bits.first_missing(self) -> Size {
  claim every number in 0..result { @holds(number) }
  claim not @holds(result)

  at = @words.find_where(word => ~word != 0) else panic("the limit's own bit is never set")
  at * 64 + (~@words[at]).trailing_zeros()
}

// Returns one more than the set's greatest number, or 0 if it's empty.
pub fn Bits.end(self) -> Size {
  claim every number: Int { number < result or not @holds(number) }

  at = @words.find_last_where(word => word != 0) else return 0
  at * 64 + @words[at].bit_width()
}

// Returns the bits that come before this number's in its word.
pub inline fn bits_below(number: Size) -> u64 {
  claim every bit in 0..64 { has_bit(result, bit) == (bit < number % 64) }

  (u64(1) << (number % 64)) - 1
}
