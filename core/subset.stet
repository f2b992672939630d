// A set of the numbers below some limit, which can count its members below any number at once.
import ./bits { Bits }

part proofs/subset

pub type Subset { pub readonly members: Bits, before_word: List<u32> }
  claim @before_word.size == @members.words.size and @before_word[0] == 0
  claim every at in 1..@before_word.size {
    @before_word[at] == @before_word[at - 1] + @members.words[at - 1].count_ones()
  }

// `count_below` for claims.
pub spec fn Subset.below(self, number: Int) -> Int {
  count_in_words(@members.words, @before_word, number)
}

pub simd fn Subset.of(take members: Bits) -> Subset {
  claim result.members == old members

  var before_word = List.filled(members.words.size, u32(0))
  for at in 1..before_word.size {
    before_word[at] = before_word[at - 1] + u32(members.words[at - 1].count_ones())
  }

  Subset { members, before_word }
}

pub inline fn Subset.has(self, number: Size) -> Bool { @members.has(number) }

pub inline fn Subset.count_below(self, number: Size) -> Size {
  claim result == @below(number)

  Int(@before_word[number / 64])
    + (@members.words[number / 64] & bits.bits_below(number)).count_ones()
}
