// The block that's set aside for each task, and the lists that are linked through the blocks.
//
// A task is a block's index. It's in at most one list: a ready list, or a slot of the timer wheel.
import ./rank_set { Rank }

pub const nobody: u32 = 0xffff_ffff

pub type Activity = ready | sleeping | locking | sending | receiving | finished

// It holds only what most turns need, so that two fit in a cache line.
pub data Block {
  // The work that a ready task has left, or the deadline of one that has a timer.
  ticks: u64 = 0,
  previous: u32 = nobody,
  next: u32 = nobody,
  rank: Rank,             // This includes what it inherits.
  awaited: u32 = nobody,  // The lock or the mailbox that its activity is about.
  timer_slot: u16 = 0,
  has_timer: Bool = false,
  activity: Activity = :ready,
}

// A list is a circle, so its last task is the one before its first. Whether one is empty is hard to
// predict, so these methods are written to need no branches.
pub type Line { pub readonly first: u32 }

pub fn Line.new() -> Line { Line { first: nobody } }

pub inline fn Line.is_empty(self) -> Bool { @first == nobody }

pub inline fn Line.push(edit self, edit blocks: [Block], task: u32, at_front: Bool) {
  next = if @is_empty() { task } else { @first }
  blocks[task].previous = task
  previous = replace(edit blocks[next].previous, task)
  blocks[task].previous = previous
  blocks[task].next = next
  blocks[previous].next = task
  @first = if at_front { task } else { next }
}

// The task has to be in this list. Returns whether that left it empty.
pub inline fn Line.remove(edit self, edit blocks: [Block], task: u32) -> Bool {
  Block { previous, next, .. } = blocks[task]
  blocks[previous].next = next
  blocks[next].previous = previous
  successor = if next == task { nobody } else { next }
  @first = if @first == task { successor } else { @first }
  next == task
}
