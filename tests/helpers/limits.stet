// Runs work under a limit on its memory.

import tasks

// A narrow sweep can be coded and read in this, but not if a byte is kept for each of many rows.
pub const little_memory = 192 << 10

// Fails with a `tasks.StopReport` if the work needs more than `memory` bytes.
pub fn run_within<R: Copy + Owned, E: Copy>(memory: Size, work: concurrent fn() -> R fails E) -> R {
  tasks.isolated(limits: tasks.Limits { memory }, work)
}
