// The running task, and the other ready ones in a list for each rank. Every operation takes
// constant time.
//
// The running task counts as the front of its rank's list, but is kept out of it. That way, finding
// the next one needn't wait for a list to be updated.
import ./blocks { Block, Line, are_linked, moves_only, nobody }
import ./rank_set { Rank, RankSet, rank_count }

internal type ReadyLists {
  internal readonly running: u32,
  running_rank: u32,
  // It's always ready, in a rank of its own after all the others.
  internal readonly idle_task: u32,
  internal readonly idle_rank: u32,
  lines: List<Line>,
  occupied: RankSet,
}

internal fn ReadyLists.new(idle_task: u32, ranks_in_use: Size) -> ReadyLists {
  proved require ranks_in_use <= rank_count
  claim result.idle_task == idle_task and result.running == idle_task
  claim result.idle_rank == ranks_in_use and result.running_rank == ranks_in_use
  claim result.lines.size == ranks_in_use + 1 and every line in result.lines { line.is_empty() }
  claim every rank: Rank { not result.occupied.has(rank) }

  idle_rank = u32(ranks_in_use)
  ReadyLists {
    running: idle_task,
    running_rank: idle_rank,
    idle_task,
    idle_rank,
    lines: List.filled(idle_rank + 1, Line.new()),
    occupied: RankSet.new(),
  }
}

// Adds a task behind its equals.
internal inline fn ReadyLists.push_back(edit self, edit blocks: [Block], task: u32, rank: Rank) {
  proved require @can_add(blocks, task, rank)
  claim @changes_only(task, old self, old blocks, blocks) and @rank_of(blocks, task) == rank

  @push(edit blocks, task, rank, preempts: rank < @running_rank, at_front: rank < @running_rank)
}

// Adds a task in front of its equals.
internal inline fn ReadyLists.push_front(edit self, edit blocks: [Block], task: u32, rank: Rank) {
  proved require @can_add(blocks, task, rank)
  claim @changes_only(task, old self, old blocks, blocks) and @rank_of(blocks, task) == rank

  @push(edit blocks, task, rank, preempts: rank <= @running_rank, at_front: true)
}

// Removes the running task.
internal inline fn ReadyLists.pop(edit self, edit blocks: [Block]) {
  proved require @is_valid(blocks) and @running != @idle_task
  claim @changes_only(old @running, old self, old blocks, blocks)
  claim @rank_of(blocks, old @running) == not_ready and blocks[old @running].seat.home == :nowhere

  @running_rank = @occupied.lowest() else @idle_rank
  @running = @lines[@running_rank].first
  @unlink(edit blocks, @running, @running_rank)
}

internal inline fn ReadyLists.remove(edit self, edit blocks: [Block], task: u32, rank: Rank) {
  proved require @is_valid(blocks) and task < @idle_task and @rank_of(blocks, task) == rank
  claim @changes_only(task, old self, old blocks, blocks)
  claim @rank_of(blocks, task) == not_ready and blocks[task].seat.home == :nowhere

  if task == @running { @pop(edit blocks) } else { @unlink(edit blocks, task, rank) }
}

// Of the new task and the running one, whichever doesn't get the processor goes in its list.
inline fn ReadyLists.push(
  edit self,
  edit blocks: [Block],
  task: u32,
  rank: Rank,
  preempts: Bool,
  at_front: Bool,
) {
  proved require @can_add(blocks, task, rank)
  proved require if preempts { rank <= @running_rank } else { rank >= @running_rank }
  claim @changes_only(task, old self, old blocks, blocks) and @rank_of(blocks, task) == rank

  loser = if preempts { @running } else { task }
  loser_rank = max(rank, @running_rank)
  @running = if preempts { task } else { @running }
  @running_rank = min(rank, @running_rank)
  @lines[loser_rank].push(edit blocks, loser, at_front, proof_only(:ready(loser_rank)))

  // The set only lacks room for the idle rank if every priority is in use.
  if Rank.of(loser_rank) is some(member) { @occupied.add(member) }
}

inline fn ReadyLists.unlink(edit self, edit blocks: [Block], task: u32, rank: u32) {
  proved require @are_lines_right(blocks)
    and task < blocks.size
    and blocks[task].seat.home == :ready(rank)
  claim @are_lines_right(blocks)
    and blocks[task].seat.home == :nowhere
    and moves_only(task, old blocks, blocks)

  is_emptied = @lines[rank].remove(edit blocks, task)
  if Rank.of(rank) is some(member) { @occupied.remove_if(is_emptied, member) }
}

internal const not_ready = -1

// The rank that a task is ready at.
internal spec fn ReadyLists.rank_of(self, blocks: [Block], task: Int) -> Int {
  require 0 <= task < blocks.size

  if task == @running { return @running_rank }
  if blocks[task].seat.home is :ready(rank) { rank } else { not_ready }
}

// No task that's in a list outranks the running one.
internal spec fn ReadyLists.is_valid(self, blocks: [Block]) -> Bool {
  opaque

  claim if result {
    are_linked(blocks)
      and blocks.size == @idle_task + 1
      and @running < blocks.size
      and blocks[@running].seat.home == :nowhere
      and @rank_of(blocks, @idle_task) == @idle_rank
  }

  claim every task in 0..blocks.size {
    if result and blocks[task].seat.home is :ready(rank) { 0 <= rank and @running_rank <= rank }
  }

  @are_lines_right(blocks)
    and blocks.size == @idle_task + 1
    and @running < blocks.size
    and blocks[@running].seat.home == :nowhere
    and @rank_of(blocks, @idle_task) == @idle_rank
    and every task in 0..blocks.size {
      (task == @idle_task or @rank_of(blocks, task) < @idle_rank)
        and if blocks[task].seat.home is :ready(rank) { @running_rank <= rank }
    }
}

// Each list has the tasks of its rank, and the bitmap says which lists have any.
spec fn ReadyLists.are_lines_right(self, blocks: [Block]) -> Bool {
  are_linked(blocks)
    and @idle_rank <= rank_count
    and @lines.size == @idle_rank + 1
    and (every rank in 0..@lines.size { @lines[rank].holds(blocks, :ready(rank)) })
    and (every task in 0..blocks.size {
      if blocks[task].seat.home is :ready(rank) { 0 <= rank <= @idle_rank }
    })
    and every rank: Rank {
      @occupied.has(rank) == (rank <= @idle_rank and @lines[rank].first != nobody)
    }
}

internal spec fn ReadyLists.can_add(self, blocks: [Block], task: u32, rank: Rank) -> Bool {
  @is_valid(blocks)
    and task < @idle_task
    and task != @running
    and rank < @idle_rank
    and blocks[task].seat.home == :nowhere
}

// The lists are still valid, no other task has joined or left them, and no timer has been touched.
internal spec fn ReadyLists.changes_only(
  self,
  task: Int,
  was: ReadyLists,
  before: [Block],
  after: [Block],
) -> Bool {
  @is_valid(after)
    and @idle_task == was.idle_task
    and @idle_rank == was.idle_rank
    and after.size == before.size
    and every other in 0..after.size {
      after[other].is_like(before[other])
        and (other == task or @rank_of(after, other) == was.rank_of(before, other))
        and if after[other].seat.home is :timer(_) or before[other].seat.home is :timer(_) {
          after[other].seat == before[other].seat
        }
    }
}

// The lists only depend on the blocks that are in them.
internal proof fn lists_stay_valid(ready: ReadyLists, before: [Block], after: [Block]) {
  about ready.is_valid(before), ready.is_valid(after)

  require ready.is_valid(before) and are_linked(after) and after.size == before.size
  require after[ready.running].seat.home == :nowhere
  require every task in 0..after.size {
    if after[task].seat.home is :ready(_) or before[task].seat.home is :ready(_) {
      after[task].seat == before[task].seat
    }
  }

  claim ready.is_valid(after)
}
