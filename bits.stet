// A word as a set of 64 numbers.

internal type BitIndex = Int where 0 <= it < 64

internal fn with_bit(word: u64, index: BitIndex) -> u64 {
  claim result != 0 by bits
  claim every other: BitIndex {
    has_bit(result, other) == (other == index or has_bit(word, other))
  } by bits

  word | (u64(1) << index)
}

internal fn without_bit_if(condition: Bool, word: u64, index: BitIndex) -> u64 {
  claim result <= word by bits
  claim if condition and has_bit(word, index) { result < word } by bits
  claim every other: BitIndex {
    has_bit(result, other) == (has_bit(word, other) and not (condition and other == index))
  } by bits

  word & ~(u64(Int(condition)) << index)
}

internal fn lowest_bit(word: u64) -> BitIndex {
  require word != 0
  claim has_bit(word, result) by bits
  claim every other: BitIndex {
    if has_bit(word, other) { result <= other }
  } by bits

  word.trailing_zeros()
}

internal spec fn has_bit(word: u64, index: BitIndex) -> Bool {
  claim if result { word != 0 } by bits

  (word >> index) & 1 == 1
}
