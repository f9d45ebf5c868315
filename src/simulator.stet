// A session that runs in real time, which is all that a client knows as its head. Its clock goes
// with it when it passes to another task, so no time is lost or counted twice.
import tasks
import ./session { Session }

// A stand-in is made after this long, which spares an ordinary send the cost of copying the head.
// It then runs this often, so a takeover has little to catch up with, even at the highest speed.
const stand_in_interval = 1m

pub type Simulator { pub session: Session = Session(), synced_at: MonotonicTime }

pub fn Simulator.new(now: MonotonicTime) -> Simulator { Simulator { synced_at: now } }

// Brings the session's clock up to date. Its head then has to catch up.
pub fn Simulator.sync(edit self, now: MonotonicTime) {
  @session.pass_time(now - @synced_at)
  @synced_at = now
}

// Runs the head up to `now` without sending its events, and lets other tasks run meanwhile. Returns
// false if the task was canceled first.
pub fn Simulator.catch_up(edit self, now: MonotonicTime) -> Bool {
  @sync(now)
  while @session.run_batch() is not none {
    // With `yield_now`, 64 busy heads would each take a millisecond before a client was answered.
    if tasks.sleep(0s) is not :woke { return false }
  }

  true
}

// Returns none if the head is waiting for a command.
pub fn Simulator.next_step_at(self) -> MonotonicTime? {
  @session.time_to_next_step().map(wait => @synced_at + wait)
}

// The head waits while `write` is held up, so that its client misses no event. Meanwhile a copy,
// the *stand-in*, runs on. That takes the head's place if the write fails, or the next holder would
// have up to half an hour to catch up with.
pub fn Simulator.wait_with_stand_in<E>(edit self, write: fn() fails E) fails E {
  if @next_step_at() is none { return write() }

  var stand_in: Simulator? = none
  tasks.cancel_when_with(edit stand_in, write, slot => @run_stand_in(edit slot)) catch reason {
    if take stand_in is some(simulator) { self = simulator }
    fail reason
  }
}

// Runs until it's canceled.
fn Simulator.run_stand_in(self, edit stand_in: Simulator?) {
  while tasks.sleep(stand_in_interval) is :woke {
    if stand_in is none { stand_in = copy self }
    _ = stand_in?.catch_up(Clock.monotonic())
  }
}
