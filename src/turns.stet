// Reports take turns, since each may need 2 GiB of memory.
import error
import semaphore
import tasks

const max_running = 2

pub locked port Turns = semaphore.Semaphore

pub fn new() -> semaphore.Semaphore { semaphore.Semaphore.new(max_running) }

// Waits for a turn, and gives it up however `report` ends. If the request runs out of time or its
// caller hangs up, the wait ends too.
pub fn in_turn<T>(report: fn() -> T fails error.Error) -> T {
  semaphore.with_permit(Turns, () => report()) catch tasks.CancelReason(_) {
    fail error.stopped("the report never got its turn")
  }
}
