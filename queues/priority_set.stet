// A set of priorities that finds its highest member in constant time, by counting leading zeros in
// a two-level bitmap.

// Two levels of 64 bits can tell this many priorities apart.
pub const priority_count = 64 * 64

pub type Priority = Int where 0 <= it < priority_count

// Bit g of the summary says whether groups[g] has any bit set.
pub type PrioritySet { summary: u64 = 0, groups: [u64; 64] = [0; 64] }
  claim every group in 0..64 { has_bit(@summary, group) == (@groups[group] != 0) }

pub fn PrioritySet.new() -> PrioritySet {
  claim every priority: Priority { not result.has(priority) }

  PrioritySet {}
}

pub fn PrioritySet.add(edit self, priority: Priority) {
  claim every other: Priority { @has(other) == (other == priority or (old self).has(other)) }

  group = priority / 64
  @groups[group] = with_bit(@groups[group], priority % 64)
  @summary = with_bit(@summary, group)
}

pub fn PrioritySet.remove(edit self, priority: Priority) {
  claim every other: Priority { @has(other) == (other != priority and (old self).has(other)) }

  group = priority / 64
  @groups[group] = without_bit(@groups[group], priority % 64)
  if @groups[group] == 0 { @summary = without_bit(@summary, group) }
}

pub fn PrioritySet.highest(self) -> Priority? {
  claim if result is some(highest) { @has(highest) }
  claim every other: Priority {
    if @has(other) { result is some(highest) and other <= highest }
  }

  if @summary == 0 { return none }
  group = highest_bit(@summary)
  group * 64 + highest_bit(@groups[group])
}

type BitIndex = Int where 0 <= it < 64

fn with_bit(word: u64, index: BitIndex) -> u64 {
  claim result != 0 by bits
  claim every other: BitIndex {
    has_bit(result, other) == (other == index or has_bit(word, other))
  } by bits

  word | (u64(1) << index)
}

fn without_bit(word: u64, index: BitIndex) -> u64 {
  claim if word == 0 { result == 0 } by bits
  claim every other: BitIndex {
    has_bit(result, other) == (other != index and has_bit(word, other))
  } by bits

  word & ~(u64(1) << index)
}

fn highest_bit(word: u64) -> BitIndex {
  require word != 0
  claim has_bit(word, result) by bits
  claim every other: BitIndex {
    if has_bit(word, other) { other <= result }
  } by bits

  63 - word.leading_zeros()
}

pub spec fn PrioritySet.has(self, priority: Priority) -> Bool {
  has_bit(@groups[priority / 64], priority % 64)
}

spec fn has_bit(word: u64, index: BitIndex) -> Bool { (word >> index) & 1 == 1 }
