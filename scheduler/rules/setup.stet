// What's added to a Setup stays as it was added, and its priorities keep their order as ranks.
//
// `start` also claims that the scheduler has just what the Setup had.
part of punctual

// What had been added has kept its id, and its priority and schedule or its capacity. Every method
// of a Setup claims this.
spec fn Setup.extends(self, before: Setup<Task, Message>) -> Bool {
  @names.tasks.extends(before.names.tasks)
    and @names.locks.extends(before.names.locks)
    and @names.mailboxes.extends(before.names.mailboxes)
    and (every task, priority in before.priorities { @priorities[task] == priority })
    and (every task, log in before.job_logs { identical(@job_logs[task], log) })
    and every index, mailbox in before.mailboxes {
      @mailboxes[index].capacity() == mailbox.capacity()
    }
}

// A scheduler keeps the tasks, locks and mailboxes that it started with. Every method claims this.
spec fn Scheduler.has_setup_of(self, before: Scheduler<Task, Message>) -> Bool {
  @kernel.has_setup_of(before.kernel)
    and identical(@names, before.names)
    and @priority_of_rank == before.priority_of_rank
    and @mailboxes.size == before.mailboxes.size
    and every index, mailbox in @mailboxes {
      mailbox.capacity() == before.mailboxes[index].capacity()
    }
}

// Each priority is below the one before it.
spec fn is_ranking(priorities: [u16]) -> Bool {
  (every priority in priorities { priority < rank_count }) and every later in 0..priorities.size {
    every earlier in 0..later { priorities[earlier] > priorities[later] }
  }
}

proof fn ranking_fits(priorities: [u16]) {
  require is_ranking(priorities)
  claim priorities.size <= rank_count

  pigeonhole_in_range(priorities, priority => Int(priority), 0, rank_count)
}
