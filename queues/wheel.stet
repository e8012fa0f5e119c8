// Timers in a hierarchical wheel. Starting, canceling and expiring one take constant time.
//
// A time is read as digits: a wide lowest one, and then six bits each. A timer is kept in the slot
// for the highest digit in which its deadline differs from `base`. So the slots are in order of
// time, and each of the lowest ones holds a single tick's timers, in the order that they were
// started. When the clock gets to a higher slot, its timers move down.
//
// A timer is a number below the count given to `new`.
import arrays
import hint
import ./circles { Circles }

const low_bits = 10
const low_slots = 1 << low_bits
const digit_bits = 6
const digit_slots = 1 << digit_bits
const slot_count = low_slots + (64 - low_bits + digit_bits - 1) / digit_bits * digit_slots
const word_count = slot_count / 64

type Slot = u32 where it < slot_count

// Where a digit is in a time, and the slot that its value 0 stands for.
type Digit { shift: u8 where it < 64, mask: u16, first_slot: u16 }

// The digit that each bit of a time is in.
const digits: [Digit; 64] = arrays.filled_by(digit_of_bit)

fn digit_of_bit(bit: Int) -> Digit {
  if bit < low_bits {
    return Digit { shift: 0, mask: low_slots - 1, first_slot: 0 }
  }

  level = (bit - low_bits) / digit_bits
  Digit {
    shift: u8(low_bits + level * digit_bits),
    mask: digit_slots - 1,
    first_slot: u16(low_slots + level * digit_slots),
  }
}

type Timer { deadline: u64, slot: Slot }

// The slots are the first nodes of `lists`, and the timers follow.
pub type Wheel {
  // No timer is due before this. It may be early, as when the first one was canceled.
  pub readonly next_check: u64 = u64.max_value(),
  base: u64 = 0,
  lists: Circles,
  timers: List<Timer>,
  // It has a bit for each slot, which says whether any timer is in it.
  occupied: [u64; word_count] = [0; word_count],
}

pub fn Wheel.new(timer_count: Size) -> Wheel {
  Wheel {
    lists: Circles.new(slot_count + timer_count),
    timers: List.filled(timer_count, Timer { deadline: 0, slot: 0 }),
  }
}

pub inline fn Wheel.is_empty(self) -> Bool { @occupied.all(word => word == 0) }

// The timer mustn't be running, and the deadline has to be later than the last check.
pub inline fn Wheel.start(edit self, timer: u32, deadline: u64) {
  @next_check = min(@next_check, deadline)
  @place(timer, deadline)
}

// The timer has to be running.
pub inline fn Wheel.cancel(edit self, timer: u32) {
  slot = @timers[timer].slot
  is_emptied = @lists.remove(slot_count + timer)
  @occupied[slot / 64] ^= u64(Int(is_emptied)) << (slot % 64)
}

// Call this while the clock reads `next_check`. It stops and returns the earliest started of the
// timers that are due, if there is one.
pub inline fn Wheel.check(edit self) -> u32? {
  now = @next_check
  if (now ^ @base) >= low_slots { @move_down(now) }
  slot: Slot = u32(now % low_slots)
  node = @lists.next(slot)
  var later = @occupied[slot / 64]
  if node != slot {
    later ^= u64(Int(@lists.remove(node))) << (slot % 64)
    @occupied[slot / 64] = later
  }

  @next_check = if later != 0 {
    (now & ~u64(63)) | u64(later.trailing_zeros())
  } else {
    @search_from(slot / 64 + 1)
  }

  if node == slot { none } else { node - slot_count }
}

inline fn Wheel.digit_for(self, time: u64) -> Digit {
  digits[63 - ((time ^ @base) | 1).leading_zeros()]
}

inline fn Wheel.slot_for(self, time: u64) -> Slot {
  digit = @digit_for(time)
  u32(digit.first_slot) + u32((time >> digit.shift) & digit.mask)
}

inline fn Wheel.place(edit self, timer: u32, deadline: u64) {
  slot = @slot_for(deadline)
  @timers[timer] = Timer { deadline, slot }
  @lists.insert_before(slot, slot_count + timer)
  @occupied[slot / 64] |= u64(1) << (slot % 64)
}

// Makes `now` the base. No timer is due before now, so the slots before its own are empty, and
// those after it are still right.
fn Wheel.move_down(edit self, now: u64) {
  hint.no_inline()
  slot = @slot_for(now)
  @base = now
  var node = @lists.next(slot)
  @lists.clear(slot)
  @occupied[slot / 64] &= ~(u64(1) << (slot % 64))
  while node != slot {
    timer = node - slot_count
    node = @lists.next(node)
    @place(timer, @timers[timer].deadline)
  }
}

// Returns when to check next, given that the words of the bitmap before this one are empty.
fn Wheel.search_from(self, first_word: Size) -> u64 {
  hint.no_inline()
  for word in first_word..word_count {
    if @occupied[word] == 0 { continue }
    slot = u32(word * 64 + @occupied[word].trailing_zeros())
    if slot < low_slots { return @base.round_down(low_slots) + slot }

    // A timer that's alone needn't move down a digit at a time.
    first = @lists.next(slot)
    deadline = @timers[first - slot_count].deadline
    if first == @lists.previous(slot) { return deadline }
    shift = @digit_for(deadline).shift
    return (deadline >> shift) << shift
  }

  u64.max_value()
}
