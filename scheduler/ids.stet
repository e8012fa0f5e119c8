// Ids, and the check that keeps another scheduler's out.
//
// An id is only for the scheduler whose Setup returned it, or for one that was given the same names
// in the same order. Its index counts from 0, in the order that things of its kind were added.
part of punctual

pub type TaskId { pub readonly index: u32, seal: u32 }
pub type LockId { pub readonly index: u32, seal: u32 }
pub type MailboxId { pub readonly index: u32, seal: u32 }

TaskId is Equal
LockId is Equal
MailboxId is Equal

type Directory { tasks: Names, locks: Names, mailboxes: Names }

inline fn Directory.task_id(self, index: u32) -> TaskId {
  TaskId { index, seal: @tasks.seal(index) }
}

inline fn Directory.lock_id(self, index: u32) -> LockId {
  LockId { index, seal: @locks.seal(index) }
}

inline fn Directory.mailbox_id(self, index: u32) -> MailboxId {
  MailboxId { index, seal: @mailboxes.seal(index) }
}

inline fn Directory.task(self, id: TaskId) -> u32 { checked_index(@tasks, id.index, id.seal) }

inline fn Directory.lock(self, id: LockId) -> u32 { checked_index(@locks, id.index, id.seal) }

inline fn Directory.mailbox(self, id: MailboxId) -> u32 {
  checked_index(@mailboxes, id.index, id.seal)
}

inline fn checked_index(names: Names, index: u32, seal: u32) -> u32 {
  if not names.has(index, seal) { refuse_id() }
  index
}

internal fn refuse_id() -> never { panic("this id is from another scheduler") }

spec fn Directory.fits(self, kernel: Kernel) -> Bool {
  @tasks.count() == kernel.task_count()
    and @locks.count() == kernel.lock_count()
    and @mailboxes.count() == kernel.mailbox_count()
}
