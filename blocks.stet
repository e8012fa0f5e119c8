// The block that's set aside for each task, and the lists that are linked through the blocks.
//
// A task is a block's index. It's in at most one list: a ready list, or a slot of the timer wheel.
import ./rank_set { Rank }

internal const nobody: u32 = 0xffff_ffff

internal type Activity = ready | sleeping | locking | sending | receiving | finished

// It holds only what most turns need, so that two fit in a cache line.
internal data Block {
  // The work that a ready task has left, or the deadline of one that has a timer.
  ticks: u64 = 0,
  previous: u32 = nobody,
  next: u32 = nobody,
  rank: Rank,             // This includes what it inherits.
  awaited: u32 = nobody,  // The lock or the mailbox that its activity is about.
  timer_slot: u16 = 0,
  has_timer: Bool = false,
  activity: Activity = :ready,
  seat: ProofOnly<Seat> = proof_only(Seat {}),
}

// Which list a task is in: a rank's, or a timer slot's.
internal spec type Home = nowhere | ready(Int) | timer(Int)

// The order rises from a list's first task to its last.
internal spec data Seat { home: Home = :nowhere, order: Int = 0 }

// A list is a circle, so its last task is the one before its first. Whether one is empty is hard to
// predict, so these methods are written to need no branches.
internal type Line { internal readonly first: u32 }

internal fn Line.new() -> Line { Line { first: nobody } }

internal inline fn Line.is_empty(self) -> Bool { @first == nobody }

internal inline fn Line.push(
  edit self,
  edit blocks: [Block],
  task: u32,
  at_front: Bool,
  home: ProofOnly<Home>,
) {
  proved require are_linked(blocks) and @holds(blocks, home)
  proved require task < blocks.size and blocks[task].seat.home == :nowhere
  claim are_linked(blocks) and @holds(blocks, home)
  claim blocks[task].seat.home == home and moves_only(task, old blocks, blocks)

  next = if @is_empty() { task } else { @first }
  spec order = if at_front or @is_empty() {
    blocks[next].seat.order - 1
  } else {
    blocks[blocks[next].previous].seat.order + 1
  }

  blocks[task].seat = proof_only(Seat { home, order })
  blocks[task].previous = task
  previous = replace(edit blocks[next].previous, task)
  blocks[task].previous = previous
  blocks[task].next = next
  blocks[previous].next = task
  @first = if at_front { task } else { next }
}

// Returns whether that left the list empty.
internal inline fn Line.remove(edit self, edit blocks: [Block], task: u32) -> Bool {
  proved require are_linked(blocks)
    and task < blocks.size
    and @holds(blocks, blocks[task].seat.home)
  claim are_linked(blocks) and @holds(blocks, (old blocks)[task].seat.home)
  claim blocks[task].seat.home == :nowhere and moves_only(task, old blocks, blocks)
  claim result == @is_empty()

  Block { previous, next, .. } = blocks[task]
  blocks[task].seat = proof_only(Seat {})
  blocks[previous].next = next
  blocks[next].previous = previous
  successor = if next == task { nobody } else { next }
  @first = if @first == task { successor } else { @first }
  next == task
}

// This is the list of all the tasks that have this home.
internal spec fn Line.holds(self, blocks: [Block], home: Home) -> Bool {
  home != :nowhere
    and (@first == nobody or (@first < blocks.size and blocks[@first].seat.home == home))
    and every task in 0..blocks.size {
      if blocks[task].seat.home == home {
        @first != nobody and blocks[@first].seat.order <= blocks[task].seat.order
      }
    }
}

// The tasks that share a home are linked in one circle, in their order.
internal spec fn are_linked(blocks: [Block]) -> Bool {
  opaque

  claim if result { blocks.size <= nobody }

  blocks.size <= nobody
    and (every task in 0..blocks.size {
      blocks[task].seat.home == :nowhere or has_neighbors(blocks, task)
    })
    and every task in 0..blocks.size {
      every other in 0..blocks.size {
        if other != task
            and blocks[task].seat.home != :nowhere
            and blocks[other].seat.home == blocks[task].seat.home {
          is_not_skipped(
            blocks[task].seat.order,
            blocks[blocks[task].next].seat.order,
            blocks[other].seat.order,
          )
        }
      }
    }
}

spec fn has_neighbors(blocks: [Block], task: Int) -> Bool {
  require 0 <= task < blocks.size

  Block { previous, next, seat, .. } = blocks[task]
  previous < blocks.size
    and blocks[previous].next == task
    and blocks[previous].seat.home == seat.home
    and next < blocks.size
    and blocks[next].previous == task
    and blocks[next].seat.home == seat.home
}

// Going round a circle from `from` to `to` doesn't pass `other`.
spec fn is_not_skipped(from: Int, to: Int, other: Int) -> Bool {
  if from < to { other < from or to <= other } else { to <= other < from }
}

// No other task has changed lists, and nothing has changed but the lists.
internal spec fn moves_only(task: Int, before: [Block], after: [Block]) -> Bool {
  after.size == before.size and every other in 0..after.size {
    after[other].is_like(before[other])
      and (other == task or after[other].seat == before[other].seat)
  }
}

// The blocks differ at most in what lists they're in.
internal spec fn Block.is_like(self, other: Block) -> Bool {
  @has_role_of(other)
    and @ticks == other.ticks
    and @has_timer == other.has_timer
    and @timer_slot == other.timer_slot
}

internal spec fn Block.has_role_of(self, other: Block) -> Bool {
  @rank == other.rank and @activity == other.activity and @awaited == other.awaited
}

internal proof fn is_alone(blocks: [Block], task: u32) {
  require are_linked(blocks) and task < blocks.size
  require blocks[task].seat.home != :nowhere and blocks[task].next == task
  claim every other in 0..blocks.size {
    other == task or blocks[other].seat.home != blocks[task].seat.home
  }
}

internal proof fn stay_linked(before: [Block], after: [Block]) {
  about are_linked(before), are_linked(after)

  require are_linked(before) and after.size == before.size
  require every task in 0..after.size {
    after[task].previous == before[task].previous
      and after[task].next == before[task].next
      and after[task].seat == before[task].seat
  }

  claim are_linked(after)
}
