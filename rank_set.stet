// A set of ranks that finds its lowest member in constant time, by counting trailing zeros in a
// two-level bitmap.
import ./bits { has_bit, lowest_bit, with_bit, without_bit_if }

// Two levels of 64 bits can tell this many ranks apart.
internal const rank_count = 64 * 64

// A priority's place among those that are in use. The most urgent has a rank of 0.
internal type Rank = u32 where it < rank_count

// Bit g of the summary says whether groups[g] has any bit set. The first group is left out of it,
// and is looked at directly, since few systems need any other.
internal type RankSet { summary: u64 = 0, groups: [u64; 64] = [0; 64] }
  claim every group in 0..64 {
    has_bit(@summary, group) == (group > 0 and @groups[group] != 0)
  }

internal fn RankSet.new() -> RankSet {
  claim every rank: Rank { not result.has(rank) }

  RankSet {}
}

internal inline fn RankSet.add(edit self, rank: Rank) {
  claim every other: Rank { @has(other) == (other == rank or (old self).has(other)) }

  if rank < 64 {
    @groups[0] = with_bit(@groups[0], rank)
    return
  }

  group = rank / 64
  @groups[group] = with_bit(@groups[group], rank % 64)
  @summary = with_bit(@summary, group)
}

// It takes the condition so that it needn't branch on it.
internal inline fn RankSet.remove_if(edit self, condition: Bool, rank: Rank) {
  claim every other: Rank {
    @has(other) == ((old self).has(other) and not (condition and other == rank))
  }

  if rank < 64 {
    @groups[0] = without_bit_if(condition, @groups[0], rank)
    return
  }

  group = rank / 64
  word = without_bit_if(condition, @groups[group], rank % 64)
  @groups[group] = word
  @summary = without_bit_if(word == 0, @summary, group)
}

internal inline fn RankSet.lowest(self) -> Rank? {
  claim if result is some(lowest) { @has(lowest) }
  claim every other: Rank {
    if @has(other) { result is some(lowest) and lowest <= other }
  }

  if @groups[0] != 0 { return u32(lowest_bit(@groups[0])) }
  if @summary == 0 { return none }
  group = lowest_bit(@summary)
  u32(group * 64 + lowest_bit(@groups[group]))
}

internal spec fn RankSet.has(self, rank: Rank) -> Bool { has_bit(@groups[rank / 64], rank % 64) }
