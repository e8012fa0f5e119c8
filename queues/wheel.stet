// Timers in a hierarchical wheel. Starting, canceling and expiring one take constant time.
//
// A time is read as digits: a wide lowest one, and then six bits each. A timer is kept in the slot
// for the highest digit in which its deadline differs from `base`. So the slots are in order of
// time, and each of the lowest ones holds a single tick's timers, in the order that they were
// started. When the clock gets to a higher slot, its timers move down.
import ./blocks { Block, Line }

const low_bits = 11
const low_slots = 1 << low_bits
const digit_bits = 6
const digit_slots = 1 << digit_bits
const slot_count = low_slots + (64 - low_bits + digit_bits - 1) / digit_bits * digit_slots
const word_count = slot_count / 64

type Slot = u16 where it < slot_count

// Where a digit is in a time, and the slot that its value 0 stands for.
type Digit { shift: u16 where it < 64, mask: u16 where it < low_slots, first_slot: Slot }

// The digit that each bit of a time is in, from the highest bit down.
const digits: [Digit; 64] = digit_table()

fn digit_table() -> [Digit; 64] {
  var by_bit = [digit_of_bit(0); 64]
  for bit in 0..64 { by_bit[63 - bit] = digit_of_bit(bit) }
  by_bit
}

fn digit_of_bit(bit: Int) -> Digit {
  if bit < low_bits {
    return Digit { shift: 0, mask: low_slots - 1, first_slot: 0 }
  }

  level = (bit - low_bits) / digit_bits
  Digit {
    shift: u16(low_bits + level * digit_bits),
    mask: digit_slots - 1,
    first_slot: u16(low_slots + level * digit_slots),
  }
}

pub type Wheel {
  // No timer is due before this. It may be early, as when the first one was canceled.
  pub readonly next_check: u64 = u64.max_value(),
  base: u64 = 0,
  slots: Box<[Line; slot_count]>,
  // It has a bit for each slot, which says whether any timer is in it.
  occupied: [u64; word_count] = [0; word_count],
  // It has a bit for each of those words. It's set if the word isn't 0, and is only cleared lazily.
  summary: u64 = 0,
}

pub fn Wheel.new() -> Wheel { Wheel { slots: Box.of([Line.new(); slot_count]) } }

// The task mustn't be in any list, and the deadline has to be later than the last check.
pub inline fn Wheel.start(edit self, edit blocks: [Block], task: u32, deadline: u64) {
  @next_check = min(@next_check, deadline)
  blocks[task].ticks = deadline
  blocks[task].has_timer = true
  @place(edit blocks, task)
}

// The task has to have a timer.
pub inline fn Wheel.cancel(edit self, edit blocks: [Block], task: u32) {
  _ = @stop(edit blocks, task, blocks[task].timer_slot)
}

// Call this while the clock reads `next_check`. Of the timers that are due, if there are any, it
// stops the one that was started first, and returns its task.
pub inline fn Wheel.check(edit self, edit blocks: [Block]) -> u32? {
  now = @next_check
  if (now ^ @base) >= low_slots { @move_down(edit blocks, now) }
  slot: Slot = u16(now % low_slots)
  if @slots[slot].is_empty() {
    @next_check = @search(blocks)
    return none
  }

  task = @slots[slot].first
  word = @stop(edit blocks, task, slot)
  @next_check = if word != 0 {
    (now & ~u64(63)) | u64(word.trailing_zeros())
  } else {
    @summary &= ~(u64(1) << (slot / 64))
    @search(blocks)
  }

  task
}

// Returns what's left of the bitmap's word for that slot.
inline fn Wheel.stop(edit self, edit blocks: [Block], task: u32, slot: Slot) -> u64 {
  blocks[task].ticks = 0
  blocks[task].has_timer = false
  @occupied[slot / 64] ^= u64(Int(@slots[slot].remove(edit blocks, task))) << (slot % 64)
  @occupied[slot / 64]
}

inline fn Wheel.digit_for(self, time: u64) -> Digit { digits[((time ^ @base) | 1).leading_zeros()] }

inline fn Wheel.slot_for(self, time: u64) -> Slot {
  digit = @digit_for(time)
  digit.first_slot + u16((time >> digit.shift) & digit.mask)
}

inline fn Wheel.place(edit self, edit blocks: [Block], task: u32) {
  slot = @slot_for(blocks[task].ticks)
  blocks[task].timer_slot = slot
  @slots[slot].push(edit blocks, task, at_front: false, home: proof_only(:timer(slot)))
  @occupied[slot / 64] |= u64(1) << (slot % 64)
  @summary |= u64(1) << (slot / 64)
}

// Makes `now` the base. No timer is due before now, so the slots before its own are empty, and
// those after it are still right.
fn Wheel.move_down(edit self, edit blocks: [Block], now: u64) {
  slot = @slot_for(now)
  @base = now
  line = replace(edit @slots[slot], Line.new())
  if line.is_empty() { return }
  @occupied[slot / 64] &= ~(u64(1) << (slot % 64))
  @summary &= ~(u64(Int(@occupied[slot / 64] == 0)) << (slot / 64))
  var task = line.first
  loop {
    next = blocks[task].next
    @place(edit blocks, task)
    if next == line.first { return }
    task = next
  }
}

// Returns when to check next.
fn Wheel.search(edit self, blocks: [Block]) -> u64 {
  while @summary != 0 {
    word = @summary.trailing_zeros()
    if @occupied[word] == 0 {
      @summary &= @summary - 1
      continue
    }

    slot = word * 64 + @occupied[word].trailing_zeros()
    if slot < low_slots { return @base.round_down(low_slots) + u64(slot) }

    // A timer that's alone needn't move down a digit at a time.
    first = @slots[slot].first
    deadline = blocks[first].ticks
    if blocks[first].next == first { return deadline }
    shift = @digit_for(deadline).shift
    return (deadline >> shift) << shift
  }

  u64.max_value()
}
