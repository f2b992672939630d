// Why counting bits gives each member its place among the others.
part of subset

spec fn count_in_words(words: [u64], before_word: [u32], number: Int) -> Int {
  opaque

  claim result >= 0

  word = words.get(number / 64) else 0
  Int(before_word.get(number / 64) else 0) + ones_below(word, number.floor_mod(64))
}

spec fn ones_below(word: u64, bit: Int) -> Int {
  opaque

  require 0 <= bit < 64

  (word & ((u64(1) << bit) - 1)).count_ones()
}

proof fn one_more_bit(word: u64, bit: Int) {
  require 0 <= bit < 64
  claim ones_below(word, 0) == 0
  claim ones_below(word, bit) + Int(has_bit(word, bit))
    == if bit < 63 { ones_below(word, bit + 1) } else { word.count_ones() }

  prove (word & 0x7fff_ffff_ffff_ffff).count_ones() + Int(has_bit(word, 63))
    == word.count_ones() by bits

  if bit < 63 {
    prove (word & ((u64(1) << bit) - 1)).count_ones() + Int(has_bit(word, bit))
        == (word & ((u64(1) << (bit + 1)) - 1)).count_ones() by {
      cases bit
    }
  }
}

pub proof fn one_more_number(subset: Subset, number: Int) {
  require 0 <= number < subset.members.limit
  claim subset.below(number + 1) == subset.below(number) + Int(subset.members.holds(number))

  one_more_bit(subset.members.words[number / 64], number % 64)
  one_more_bit(subset.members.words[(number + 1) / 64], 0)
}

pub proof fn none_below_zero(subset: Subset) { claim subset.below(0) == 0 }

pub proof fn counts_grow(subset: Subset, member: Int, later: Int) {
  require subset.members.holds(member), member < later <= subset.members.limit
  decreases later
  claim subset.below(member) < subset.below(later)

  one_more_number(subset, later - 1)
  if member < later - 1 { counts_grow(subset, member, later - 1) }
}

// The count below a number is where it would go in the list of members.
pub proof fn count_is_place(subset: Subset, members: [Int], number: Int) {
  spec count = subset.below(number)

  require subset.members.is_listed_by(members), 0 <= number <= subset.members.limit
  decreases number

  claim 0 <= count <= members.size
    and every at, member in members { (member < number) == (at < count) }

  if number == 0 {
    none_below_zero(subset)
  } else {
    count_is_place(subset, members, number - 1)
    one_more_number(subset, number - 1)
    prove if subset.members.holds(number - 1) { members.get(count - 1) == number - 1 }
  }
}

pub proof fn members_are_counted(subset: Subset, members: [Int]) {
  require subset.members.is_listed_by(members)
  claim every at, member in members { subset.below(member) == at } by {
    count_is_place(subset, members, member)
  }
}
