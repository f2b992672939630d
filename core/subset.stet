// A set of the numbers below some limit, which can count its members below any number at once.
import ./bits { Bits }

pub type Subset { members: Bits, before_word: List<u32> }

pub simd fn Subset.of(take members: Bits) -> Subset {
  var before_word = List.filled(members.words.size, u32(0))
  for at in 1..before_word.size {
    before_word[at] = before_word[at - 1] + u32(members.words[at - 1].count_ones())
  }

  Subset { members, before_word }
}

pub inline fn Subset.has(self, number: Size) -> Bool { @members.has(number) }

pub inline fn Subset.count_below(self, number: Size) -> Size {
  Int(@before_word[number / 64])
    + (@members.words[number / 64] & bits.bits_below(number)).count_ones()
}
