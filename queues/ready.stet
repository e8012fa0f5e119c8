// The ready tasks, in one list for each rank. Every operation takes constant time.
//
// A task is a number below the count given to `new`, and is in at most one list. That count itself
// is the idle task, which is always ready, in a rank of its own after all the others.
import ./circles { Circles }
import ./rank_set { Rank, RankSet, rank_count }

// The tasks are the first nodes of `lists`, and each rank's anchor follows.
pub type ReadyLists {
  // The task at the front of the most urgent list that has any, and that list's rank.
  pub readonly first: u32,
  first_rank: u32,
  pub readonly idle_task: u32,
  idle_rank: u32,
  first_anchor: u32,
  lists: Circles,
  occupied: RankSet,
}

pub fn ReadyLists.new(task_count: Size, ranks_in_use: Size) -> ReadyLists {
  require ranks_in_use <= rank_count

  idle_rank = u32(ranks_in_use)
  idle_task = u32(task_count)
  var ready = ReadyLists {
    first: idle_task,
    first_rank: idle_rank,
    idle_task,
    idle_rank,
    first_anchor: idle_task + 1,
    lists: Circles.new(task_count + 1 + idle_rank + 1),
    occupied: RankSet.new(),
  }

  ready.lists.insert_before(ready.anchor(idle_rank), idle_task)

  // If the set has room for the idle rank, going idle needs no branch of its own.
  if Rank.of(idle_rank) is some(rank) { ready.occupied.add(rank) }
  ready
}

pub inline fn ReadyLists.push_back(edit self, task: u32, rank: Rank) {
  @lists.insert_before(@anchor(rank), task)
  @occupied.add(rank)
  @first = if rank < @first_rank { task } else { @first }
  @first_rank = min(rank, @first_rank)
}

pub inline fn ReadyLists.push_front(edit self, task: u32, rank: Rank) {
  @lists.insert_before(@lists.next(@anchor(rank)), task)
  @occupied.add(rank)
  @first = if rank <= @first_rank { task } else { @first }
  @first_rank = min(rank, @first_rank)
}

// The task has to be in that rank's list, and mustn't be the idle one.
pub inline fn ReadyLists.remove(edit self, task: u32, rank: Rank) {
  @occupied.remove_if(@lists.remove(task), rank)
  @first_rank = @occupied.lowest() else @idle_rank
  @first = @lists.next(@anchor(@first_rank))
}

inline fn ReadyLists.anchor(self, rank: u32) -> u32 { @first_anchor + rank }
