// A session that runs in real time, which is all that a client knows as its head. Its clock goes
// with it when it passes to another task, so no time is lost or counted twice.
import tasks
import ./session { Session }

pub type Simulator { pub session: Session = Session(), synced_at: MonotonicTime }

pub fn Simulator.new(now: MonotonicTime) -> Simulator { Simulator { synced_at: now } }

// Brings the session's clock up to date. Its head then has to catch up.
pub fn Simulator.sync(edit self, now: MonotonicTime) {
  @session.pass_time(now - @synced_at)
  @synced_at = now
}

// Runs the head up to `now` without sending its events, and lets other tasks run meanwhile. Returns
// false if the task was canceled first.
pub fn Simulator.catch_up(edit self, now: MonotonicTime) -> Bool {
  @sync(now)
  while @session.run_batch() is not none {
    // With `yield_now`, 64 busy heads would each take a millisecond before a client was answered.
    if tasks.sleep(0s) is not :woke { return false }
  }

  true
}

// Returns none if the head is waiting for a command.
pub fn Simulator.next_step_at(self) -> MonotonicTime? {
  @session.time_to_next_step().map(wait => @synced_at + wait)
}
