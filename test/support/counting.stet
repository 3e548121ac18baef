// Counts the bytes that a task has allocated. The figure for the whole process wouldn't do, since
// it includes the allocator's spares.

import runtime
import tasks

const task_limit = 1 << 30

// Only a task with a limit has its blocks counted, and small ones only in batches of about 12 KB.
pub fn counted_task() -> tasks.Limits { tasks.Limits { memory: task_limit } }

pub fn bytes_in_use() -> Int {
  task_limit - (runtime.read(:memory_left) else panic("the task has a limit"))
}
