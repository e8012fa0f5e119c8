// A set of priorities that finds its highest member in constant time, by counting leading zeros in
// a two-level bitmap.

// Two levels of 64 bits can tell this many priorities apart.
pub const priority_count = 64 * 64

pub type Priority = Int where 0 <= it < priority_count

// Bit g of the summary says whether groups[g] has any bit set.
pub type PrioritySet { summary: u64 = 0, groups: [u64; 64] = [0; 64] }

pub fn PrioritySet.new() -> PrioritySet { PrioritySet {} }

pub fn PrioritySet.add(edit self, priority: Priority) {
  @groups[priority / 64] |= bit(priority % 64)
  @summary |= bit(priority / 64)
}

pub fn PrioritySet.remove(edit self, priority: Priority) {
  group = priority / 64
  @groups[group] &= ~bit(priority % 64)
  if @groups[group] == 0 { @summary &= ~bit(group) }
}

pub fn PrioritySet.highest(self) -> Priority? {
  if @summary == 0 { return none }
  group = highest_bit(@summary)
  group * 64 + highest_bit(@groups[group])
}

type BitIndex = Int where 0 <= it < 64

fn bit(index: BitIndex) -> u64 { u64(1) << index }

fn highest_bit(word: u64) -> BitIndex {
  require word != 0

  63 - word.leading_zeros()
}
