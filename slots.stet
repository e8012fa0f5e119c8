// Which slot of the timer wheel a time belongs in.
//
// A time is read as digits: a wide lowest one, and then six bits each. It belongs in the slot for
// the highest digit in which it differs from the wheel's base. So the slots are in order of time,
// and each of the lowest ones is for a single tick.

const low_bits = 11
internal const low_slots = 1 << low_bits
const digit_bits = 6
const digit_slots = 1 << digit_bits
internal const slot_count = low_slots + (64 - low_bits + digit_bits - 1) / digit_bits * digit_slots

internal type Slot = u16 where it < slot_count

// Where a digit is in a time, and the slot that its value 0 stands for.
type Digit { shift: u16 where it < 64, mask: u16 where it < low_slots, first_slot: Slot }

// The digit that each bit of a time is in, from the highest bit down.
const digits: [Digit; 64] = digit_table()

fn digit_table() -> [Digit; 64] {
  var by_bit = [digit_of_bit(0); 64]
  for bit in 0..64 { by_bit[63 - bit] = digit_of_bit(bit) }
  by_bit
}

fn digit_of_bit(bit: Int) -> Digit {
  if bit < low_bits {
    return Digit { shift: 0, mask: low_slots - 1, first_slot: 0 }
  }

  level = (bit - low_bits) / digit_bits
  Digit {
    shift: u16(low_bits + level * digit_bits),
    mask: digit_slots - 1,
    first_slot: u16(low_slots + level * digit_slots),
  }
}

inline fn digit_for(base: u64, time: u64) -> Digit {
  claim result.shift == shift_of(base, time)
  claim result.mask == if result.shift == 0 { low_slots - 1 } else { digit_slots - 1 }
  claim result.first_slot == first_slot_of(result.shift)

  zeros = ((time ^ base) | 1).leading_zeros()
  prove digits[zeros].shift == shift_of_bit(63 - zeros) by { cases zeros }

  prove shift_of_bit(63 - zeros) == shift_of(base, time) by bits
  digits[zeros]
}

internal inline fn slot_for(base: u64, time: u64) -> Slot {
  claim result == slot_of(base, time)

  digit = digit_for(base, time)
  digit.first_slot + u16((time >> digit.shift) & digit.mask)
}

// Returns the earliest time that shares a slot with this one.
internal inline fn slot_start(base: u64, time: u64) -> u64 {
  claim result == start_of(base, time)

  shift = digit_for(base, time).shift
  (time >> shift) << shift
}

internal spec fn slot_of(base: u64, time: u64) -> Int {
  opaque

  claim 0 <= result < slot_count by bits
  claim (result < low_slots) == (time / low_slots == base / low_slots) by bits
  claim if result < low_slots { result == time % low_slots } by bits

  plain_slot(base, time)
}

internal spec fn start_of(base: u64, time: u64) -> Int {
  opaque

  plain_start(base, time)
}

// These spell out each digit, since a proof by bits does badly with a shift by a variable.
spec fn plain_slot(base: u64, time: u64) -> Int {
  if time >> 11 == base >> 11 { return time % low_slots }
  if time >> 17 == base >> 17 { return 2048 + (time >> 11) % 64 }
  if time >> 23 == base >> 23 { return 2112 + (time >> 17) % 64 }
  if time >> 29 == base >> 29 { return 2176 + (time >> 23) % 64 }
  if time >> 35 == base >> 35 { return 2240 + (time >> 29) % 64 }
  if time >> 41 == base >> 41 { return 2304 + (time >> 35) % 64 }
  if time >> 47 == base >> 47 { return 2368 + (time >> 41) % 64 }
  if time >> 53 == base >> 53 { return 2432 + (time >> 47) % 64 }
  if time >> 59 == base >> 59 { return 2496 + (time >> 53) % 64 }
  2560 + (time >> 59) % 64
}

spec fn plain_start(base: u64, time: u64) -> Int {
  if time >> 11 == base >> 11 { return time }
  if time >> 17 == base >> 17 { return (time >> 11) << 11 }
  if time >> 23 == base >> 23 { return (time >> 17) << 17 }
  if time >> 29 == base >> 29 { return (time >> 23) << 23 }
  if time >> 35 == base >> 35 { return (time >> 29) << 29 }
  if time >> 41 == base >> 41 { return (time >> 35) << 35 }
  if time >> 47 == base >> 47 { return (time >> 41) << 41 }
  if time >> 53 == base >> 53 { return (time >> 47) << 47 }
  if time >> 59 == base >> 59 { return (time >> 53) << 53 }
  (time >> 59) << 59
}

spec fn shift_of(base: u64, time: u64) -> Int {
  if time >> 11 == base >> 11 { return 0 }
  if time >> 17 == base >> 17 { return 11 }
  if time >> 23 == base >> 23 { return 17 }
  if time >> 29 == base >> 29 { return 23 }
  if time >> 35 == base >> 35 { return 29 }
  if time >> 41 == base >> 41 { return 35 }
  if time >> 47 == base >> 47 { return 41 }
  if time >> 53 == base >> 53 { return 47 }
  if time >> 59 == base >> 59 { return 53 }
  59
}

spec fn shift_of_bit(bit: Int) -> Int {
  if bit < low_bits { 0 } else { bit - (bit - low_bits) % digit_bits }
}

spec fn first_slot_of(shift: Int) -> Int {
  if shift == 0 { 0 } else { low_slots + (shift - low_bits) / digit_bits * digit_slots }
}

internal proof fn slots_are_in_order(base: u64, earlier: u64, later: u64) {
  claim if base <= earlier <= later { slot_of(base, earlier) <= slot_of(base, later) }
}

internal proof fn nothing_is_before_the_start(base: u64, time: u64, other: u64) {
  require base <= time and slot_of(base, time) >= low_slots
  claim start_of(base, time) / low_slots > base / low_slots
  claim if base <= other and slot_of(base, time) <= slot_of(base, other) {
    start_of(base, time) <= other
  }

  prove plain_slot(base, time) >= low_slots
  prove if base <= other and plain_slot(base, time) <= plain_slot(base, other) {
    plain_start(base, time) <= other
  } by bits
}

// When the base moves up to `now`, the times in its slot all leave it, and later ones stay put.
internal proof fn only_one_slot_moves(base: u64, now: u64, time: u64) {
  require base <= now <= time and slot_of(base, now) >= low_slots
  claim slot_of(now, time) != slot_of(base, now)
  claim slot_of(base, time) == slot_of(base, now) or slot_of(base, time) == slot_of(now, time)

  prove plain_slot(base, now) >= low_slots
  prove plain_slot(now, time) != plain_slot(base, now) by bits
  prove plain_slot(base, time) == plain_slot(base, now)
    or plain_slot(base, time) == plain_slot(now, time) by bits
}
