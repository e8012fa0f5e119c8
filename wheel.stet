// Timers in a hierarchical wheel. Starting, canceling and expiring one take constant time.
//
// Each of the lowest slots holds a single tick's timers, in the order that they were started. When
// the clock gets to a higher slot, its timers move down.
import ./bits { has_bit, lowest_bit, with_bit, without_bit_if }
import ./blocks { Block, Line, are_linked, is_alone, nobody }
import ./slots {
  Slot, low_slots, slot_count, slot_for, slot_of, slot_start, start_of, slots_are_in_order,
  nothing_is_before_the_start, only_one_slot_moves,
}

const word_count = slot_count / 64

internal type Wheel {
  // No timer is due before this. It may be early, as when the first one was canceled.
  internal readonly next_check: u64 = u64.max_value(),
  internal readonly base: u64 = 0,
  slots: Box<[Line; slot_count]>,
  // It has a bit for each slot, which says whether any timer is in it.
  occupied: [u64; word_count] = [0; word_count],
  // It has a bit for each of those words. It's set if the word isn't 0, and is only cleared lazily.
  summary: u64 = 0,
}

internal fn Wheel.new(blocks: ProofOnly<List<Block>>) -> Wheel {
  proved require are_linked(blocks)
  proved require every block in blocks { not block.has_timer and block.seat.home is not :timer(_) }
  claim result.is_valid(blocks) and result.base == 0 and result.next_check == u64.max_value()

  Wheel { slots: Box.of([Line.new(); slot_count]) }
}

internal inline fn Wheel.start(edit self, edit blocks: [Block], task: u32, deadline: u64) {
  proved require @is_valid(blocks) and deadline >= @base
  proved require task < blocks.size and blocks[task].seat.home == :nowhere
  claim @is_valid(blocks) and retimes_only(task, old blocks, blocks)
  claim blocks[task].has_timer and blocks[task].ticks == deadline
  claim @next_check == min(old @next_check, deadline) and @base == old @base

  @next_check = min(@next_check, deadline)
  @place(edit blocks, task, deadline)
}

internal inline fn Wheel.cancel(edit self, edit blocks: [Block], task: u32) {
  proved require @is_valid(blocks) and task < blocks.size and blocks[task].has_timer
  claim @is_valid(blocks) and stops_only(task, old blocks, blocks)
  claim @next_check == old @next_check and @base == old @base

  _ = @stop(edit blocks, task, blocks[task].timer_slot)
}

// Call this while the clock reads `next_check`. Of the timers that are due, if there are any, it
// stops the one that was started first, and returns its task.
internal inline fn Wheel.check(edit self, edit blocks: [Block]) -> u32? {
  proved require @is_valid(blocks) and @next_check < u64.max_value()
  claim @is_valid(blocks) and @base <= old @next_check <= @next_check
  claim if result is some(task) {
    stops_only(task, old blocks, blocks)
      and (old blocks)[task].has_timer
      and (old blocks)[task].ticks == old @next_check
  } else {
    retimes_only(nobody, old blocks, blocks) and @next_check > old @next_check
  }

  now = @next_check
  if now / low_slots != @base / low_slots { @move_down(edit blocks, now) }
  slot: Slot = u16(now % low_slots)
  if @slots[slot].is_empty() {
    @next_check = @search(blocks)
    return none
  }

  task = @slots[slot].first
  word = @stop(edit blocks, task, slot)
  if word != 0 {
    proof is_first_in_word(self, blocks, slot / 64)
    @next_check = now - now % 64 + u64(lowest_bit(word))
  } else {
    @summary = without_bit_if(true, @summary, slot / 64)
    @next_check = @search(blocks)
  }

  task
}

// Returns what's left of the bitmap's word for that slot.
inline fn Wheel.stop(edit self, edit blocks: [Block], task: u32, slot: Slot) -> u64 {
  proved require @are_slots_right(blocks) and task < blocks.size
  proved require blocks[task].has_timer and blocks[task].timer_slot == slot
  claim @are_slots_right(blocks)
    and stops_only(task, old blocks, blocks)
    and keeps_slots_but(task, old blocks, blocks)
  claim result == @occupied[slot / 64]

  is_emptied = @slots[slot].remove(edit blocks, task)
  blocks[task].ticks = 0
  blocks[task].has_timer = false
  @occupied[slot / 64] = without_bit_if(is_emptied, @occupied[slot / 64], slot % 64)
  @occupied[slot / 64]
}

inline fn Wheel.place(edit self, edit blocks: [Block], task: u32, deadline: u64) {
  proved require @are_slots_right(blocks)
    and task < blocks.size
    and blocks[task].seat.home == :nowhere
  claim @are_slots_right(blocks)
    and retimes_only(task, old blocks, blocks)
    and keeps_slots_but(task, old blocks, blocks)
  claim blocks[task].has_timer
    and blocks[task].ticks == deadline
    and blocks[task].timer_slot == slot_of(@base, deadline)

  slot = slot_for(@base, deadline)
  @slots[slot].push(edit blocks, task, at_front: false, home: proof_only(:timer(slot)))
  blocks[task].ticks = deadline
  blocks[task].has_timer = true
  blocks[task].timer_slot = slot
  @occupied[slot / 64] = with_bit(@occupied[slot / 64], slot % 64)
  @summary = with_bit(@summary, slot / 64)
}

// Makes `now` the base. No timer is due before now, so the slots before its own are empty, and
// those after it are still right.
fn Wheel.move_down(edit self, edit blocks: [Block], now: u64) {
  proved require @is_valid(blocks) and now == @next_check and now / low_slots != @base / low_slots
  claim @is_valid(blocks) and retimes_only(nobody, old blocks, blocks) and @base == now

  slot = slot_for(@base, now)
  prove every block in blocks {
    if block.has_timer {
      slot_of(now, block.ticks) != slot
        and (block.timer_slot == slot or block.timer_slot == slot_of(now, block.ticks))
    }
  } by {
    only_one_slot_moves(@base, now, block.ticks)
  }

  @base = now
  while not @slots[slot].is_empty() {
    invariant @are_slots_right(blocks) and retimes_only(nobody, old blocks, blocks)
    invariant every block in blocks {
      if block.has_timer {
        slot_of(now, block.ticks) != slot
          and (block.timer_slot == slot or block.timer_slot == slot_of(now, block.ticks))
      }
    }

    decreases timers_in(blocks, slot)

    spec before = blocks
    task = @slots[slot].first
    deadline = blocks[task].ticks
    _ = @stop(edit blocks, task, slot)
    @place(edit blocks, task, deadline)
    proof recount_slot(before, blocks, slot, task)
  }
}

// Returns when to check next. That's a deadline, unless it's past the lowest slots.
fn Wheel.search(edit self, blocks: [Block]) -> u64 {
  proved require @is_valid(blocks)
  claim @is_valid(blocks)
  claim every block in blocks {
    if block.has_timer { result <= block.ticks }
  }

  claim result == u64.max_value()
    or result / low_slots > @base / low_slots
    or any block in blocks { block.has_timer and block.ticks == result }

  while @summary != 0 {
    decreases @summary

    word = lowest_bit(@summary)
    if @occupied[word] == 0 {
      @summary = without_bit_if(true, @summary, word)
      continue
    }

    slot = word * 64 + lowest_bit(@occupied[word])
    proof is_in_bitmaps(self, blocks)

    proof is_first_in_word(self, blocks, word)
    if slot < low_slots { return @base - @base % low_slots + u64(slot) }

    // A timer that's alone needn't move down a digit at a time.
    first = @slots[slot].first
    deadline = blocks[first].ticks
    if blocks[first].next == first {
      proof is_alone(blocks, first)
      prove every block in blocks {
        if block.has_timer { deadline <= block.ticks }
      } by {
        slots_are_in_order(@base, block.ticks, deadline)
      }

      return deadline
    }

    prove every block in blocks {
      if block.has_timer { start_of(@base, deadline) <= block.ticks }
    } by {
      nothing_is_before_the_start(@base, deadline, block.ticks)
    }

    return slot_start(@base, deadline)
  }

  proof is_in_bitmaps(self, blocks)
  u64.max_value()
}

// Each timer is in the slot for its deadline, and none is due before the next check.
internal spec fn Wheel.is_valid(self, blocks: [Block]) -> Bool {
  opaque

  claim if result { are_linked(blocks) }
  claim every block in blocks {
    if result {
      block.has_timer == (block.seat.home is :timer(_))
        and (not block.has_timer or block.ticks >= @next_check)
    }
  }

  @are_slots_right(blocks) and @base <= @next_check and every block in blocks {
    if block.has_timer {
      block.ticks >= @next_check and block.timer_slot == slot_of(@base, block.ticks)
    }
  }
}

// Each slot lists the timers that name it, and the bitmaps say which slots have any.
spec fn Wheel.are_slots_right(self, blocks: [Block]) -> Bool {
  are_linked(blocks)
    and (every slot in 0..slot_count { @slots[slot].holds(blocks, :timer(slot)) })
    and (every slot in 0..slot_count {
      has_bit(@occupied[slot / 64], slot % 64) == (@slots[slot].first != nobody)
    })
    and (every word in 0..64 {
      if has_bit(@summary, word) {
        word < word_count
      } else {
        word >= word_count or @occupied[word] == 0
      }
    })
    and every block in blocks {
      if block.has_timer {
        block.timer_slot < slot_count and block.seat.home == :timer(block.timer_slot)
      } else {
        block.seat.home is not :timer(_)
      }
    }
}

// No other task's timer or work has changed, and no ready list has been touched.
internal spec fn retimes_only(task: Int, before: [Block], after: [Block]) -> Bool {
  after.size == before.size and every other in 0..after.size {
    after[other].has_role_of(before[other])
      and (other == task
        or (after[other].ticks == before[other].ticks
          and after[other].has_timer == before[other].has_timer))
      and if after[other].seat.home is :ready(_) or before[other].seat.home is :ready(_) {
        after[other].seat == before[other].seat
      }
  }
}

internal spec fn stops_only(task: u32, before: [Block], after: [Block]) -> Bool {
  retimes_only(task, before, after)
    and task < after.size
    and not after[task].has_timer
    and after[task].ticks == 0
}

spec fn keeps_slots_but(task: u32, before: [Block], after: [Block]) -> Bool {
  after.size == before.size and every other in 0..after.size {
    other == task or after[other].timer_slot == before[other].timer_slot
  }
}

// A wheel only depends on the blocks that have timers.
internal proof fn wheel_stays_valid(wheel: Wheel, before: [Block], after: [Block]) {
  about wheel.is_valid(before), wheel.is_valid(after)

  require wheel.is_valid(before) and are_linked(after) and after.size == before.size
  require every task in 0..after.size {
    after[task].has_timer == before[task].has_timer
      and if after[task].has_timer {
        after[task].seat == before[task].seat
          and after[task].ticks == before[task].ticks
          and after[task].timer_slot == before[task].timer_slot
      } else {
        after[task].seat.home is not :timer(_)
      }
  }

  claim wheel.is_valid(after)
}

proof fn is_in_bitmaps(wheel: Wheel, blocks: [Block]) {
  require wheel.is_valid(blocks)
  claim every block in blocks {
    if block.has_timer {
      block.timer_slot < slot_count
        and has_bit(wheel.occupied[block.timer_slot / 64], block.timer_slot % 64)
        and wheel.summary != 0
        and has_bit(wheel.summary, block.timer_slot / 64)
    }
  } by {
    if block.has_timer { prove wheel.slots[block.timer_slot].first != nobody }
  }
}

// If no timer is in an earlier word of the bitmap, this word's lowest bit is for the first slot
// that has one.
proof fn is_first_in_word(wheel: Wheel, blocks: [Block], word: Int) {
  require wheel.is_valid(blocks) and 0 <= word < word_count and wheel.occupied[word] != 0
  require every block in blocks {
    if block.has_timer { word <= block.timer_slot / 64 }
  }

  slot = word * 64 + lowest_bit(wheel.occupied[word])
  first = wheel.slots[slot].first
  claim first < blocks.size and blocks[first].has_timer and blocks[first].timer_slot == slot
  claim every block in blocks {
    if block.has_timer { slot <= block.timer_slot }
  }

  claim if slot < low_slots {
    blocks[first].ticks == wheel.base - wheel.base % low_slots + slot and every block in blocks {
      if block.has_timer { blocks[first].ticks <= block.ticks }
    }
  }

  is_in_bitmaps(wheel, blocks)
}

spec fn timers_in(blocks: [Block], slot: Int) -> Int {
  blocks.count(block => is_timer_in(block, slot))
}

spec fn is_timer_in(block: Block, slot: Int) -> Bool {
  block.has_timer and block.timer_slot == slot
}

proof fn recount_slot(before: [Block], after: [Block], slot: Int, task: Int) {
  require after.size == before.size and 0 <= task < after.size
  require every other in 0..after.size {
    other == task or is_timer_in(after[other], slot) == is_timer_in(before[other], slot)
  }

  claim timers_in(after, slot) - Int(is_timer_in(after[task], slot))
    == timers_in(before, slot) - Int(is_timer_in(before[task], slot))
}
