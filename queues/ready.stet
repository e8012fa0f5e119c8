// The running task, and the other ready ones in a list for each rank. Every operation takes
// constant time.
//
// The running task counts as the front of its rank's list, but is kept out of it. That way, finding
// the next one needn't wait for a list to be updated.
import ./blocks { Block, Line }
import ./rank_set { Rank, RankSet, rank_count }

pub type ReadyLists {
  pub readonly running: u32,
  running_rank: u32,
  // It's always ready, in a rank of its own after all the others.
  pub readonly idle_task: u32,
  idle_rank: u32,
  lines: List<Line>,
  occupied: RankSet,
}

pub fn ReadyLists.new(idle_task: u32, ranks_in_use: Size) -> ReadyLists {
  require ranks_in_use <= rank_count

  idle_rank = u32(ranks_in_use)
  ReadyLists {
    running: idle_task,
    running_rank: idle_rank,
    idle_task,
    idle_rank,
    lines: List.filled(idle_rank + 1, Line.new()),
    occupied: RankSet.new(),
  }
}

// Adds a task behind its equals.
pub inline fn ReadyLists.push_back(edit self, edit blocks: [Block], task: u32, rank: Rank) {
  @push(edit blocks, task, rank, preempts: rank < @running_rank, at_front: rank < @running_rank)
}

// Adds a task in front of its equals.
pub inline fn ReadyLists.push_front(edit self, edit blocks: [Block], task: u32, rank: Rank) {
  @push(edit blocks, task, rank, preempts: rank <= @running_rank, at_front: true)
}

// Removes the running task, which mustn't be the idle one.
pub inline fn ReadyLists.pop(edit self, edit blocks: [Block]) {
  @running_rank = @occupied.lowest() else @idle_rank
  @running = @lines[@running_rank].first
  @unlink(edit blocks, @running, @running_rank)
}

// The task has to be ready at that rank, and mustn't be the idle one.
pub inline fn ReadyLists.remove(edit self, edit blocks: [Block], task: u32, rank: Rank) {
  if task == @running { @pop(edit blocks) } else { @unlink(edit blocks, task, rank) }
}

// Of the new task and the running one, whichever doesn't get the processor goes in its list.
inline fn ReadyLists.push(
  edit self,
  edit blocks: [Block],
  task: u32,
  rank: Rank,
  preempts: Bool,
  at_front: Bool,
) {
  loser = if preempts { @running } else { task }
  loser_rank = max(rank, @running_rank)
  @running = if preempts { task } else { @running }
  @running_rank = min(rank, @running_rank)
  @lines[loser_rank].push(edit blocks, loser, at_front)

  // The set only lacks room for the idle rank if every priority is in use.
  if Rank.of(loser_rank) is some(member) { @occupied.add(member) }
}

inline fn ReadyLists.unlink(edit self, edit blocks: [Block], task: u32, rank: u32) {
  is_emptied = @lines[rank].remove(edit blocks, task)
  if Rank.of(rank) is some(member) { @occupied.remove_if(is_emptied, member) }
}
