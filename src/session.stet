// One head, through all of its panoramas. It runs commands, and uses neither the network nor the
// clock.
import ./album
import ./command { Command, Speed }
import ./head { Event, Head, is_held, rejects_direction }
import ./journal { Journal }
import ./plan
import ./refusal { Refusal }
import ./report
import ./rig { Rig }
import ./units

// A long stretch of time is simulated in batches of this many steps.
const batch_size = 200

pub type Session {
  head: Head? = none,
  rig: Rig = Rig {},  // for the next plan
  speed: Speed = 1,
  clock: Duration = 0s,  // the simulated time, which the head catches up with in `next_events`
  journal: Journal = Journal(),
}
  // No order of commands leaves the head shooting with nothing due, or ahead of the clock.
  claim if @head is some(head) { not head.is_stalled() and head.now <= @clock }

  // Without a command, the panorama keeps its plan, its frames and any pause.
  claim every method except [run, try_to_run, planned_head] { carries_on(old @head, @head, none) }

  // Events are only kept while there's a plan to write them with.
  claim if @head is none { @journal.first() == @journal.next }

  // Events only get their numbers as they're taken from the head, and no command starts them again.
  claim every pub method except [next_events, run_batch] {
    @journal.history == old @journal.history
  }

// Whether it's the same panorama, with no frame rejected and no pause ended unless that was asked.
spec fn carries_on(before: Head?, after: Head?, request: Command?) -> Bool {
  was = before else return after is none
  after is some(now)
    and now.plan == was.plan
    and now.rig == was.rig
    and (request is some(:retake(_) | :retake_direction(_))
      or album.keeps_frames(was.album, now.album))
    and (request is some(:resume) or was.state is not :paused or is_held(was, now))
}

pub fn Session.new() -> Session { Session {} }

// Returns the reply, whose last line begins with ok or error. A refusal changes nothing. Call
// `next_events` until it returns none, both before this and before sending the reply.
pub fn Session.run(edit self, request: Command) -> Text {
  claim if Session.try_to_run failed _ {
    identical(self, old self) and result.starts_with("error ")
  }

  claim if request is not :plan(..) | :cancel { carries_on(old @head, @head, request) }
  claim if request is :retake(number) and Session.try_to_run returned _ {
    old @head is some(was)
      and @head is some(now)
      and album.rejects_each(was.album, now.album, [number])
  }

  claim if request is :retake_direction(direction) and Session.try_to_run returned _ {
    old @head is some(was) and @head is some(now) and rejects_direction(was, now, direction)
  }

  // The head shoots with the lens, overlap, exposures and rig that the client asked for.
  claim if request is :plan(framing, exposures) and Session.try_to_run returned _ {
    @head is some(made)
      and made.plan.layout.framing == framing
      and made.plan.exposures == exposures
      and made.rig == old @rig
  }

  // Only `rig` changes the rig for the next plan.
  claim if request is not :rig(_) { @rig == old @rig }

  // Only an accepted `plan` or `cancel` discards events, and that discards them all.
  claim if request is :plan(..) | :cancel and Session.try_to_run returned _ {
    @journal.first() == @journal.next
  } else {
    identical(@journal, old @journal)
  }

  // `events` changes nothing. It writes every event that was asked for under its own number, and
  // only refuses if one is gone or the number is still to come.
  claim if request is :events(from) {
    identical(self, old self)
      and (Session.try_to_run returned _) == (@journal.first() <= from <= @journal.next)
  }

  claim if request is :events(from) and @journal.first() <= from < @journal.next {
    report.events called
  }

  claim before report.events(_, _, events, first) {
    request == :events(first) and events == (old @journal.history)[first..]
  }

  // These commands reach the head, and are accepted whenever its state allows.
  claim if request is :start | :pause | :resume {
    (Session.try_to_run returned _)
      == ((request, old @head?.state) is (:start, some(:ready))
        | (:pause, some(:shooting))
        | (:resume, some(:paused)))
  }

  claim if request is :start | :resume and Session.try_to_run returned _ {
    @head is some(now) and now.state is not :ready | :paused
  }

  claim if request is :pause and Session.try_to_run returned _ {
    old @head is some(was) and @head is some(now) and is_held(was, now)
  }

  claim if request is :retake(number) {
    (Session.try_to_run returned _) == (old @head is some(was) and was.can_retake(number))
  }

  claim if request is :retake_direction(direction) {
    (Session.try_to_run returned _)
      == (old @head is some(was) and was.can_retake_direction(direction))
  }

  claim if request is :bump(size) and @head is some(now) { now.mount.wobble >= size }
  claim before Head.bump(_, size) { request == :bump(size) }

  @try_to_run(request) catch reason { report.error(reason) }
}

fn Session.try_to_run(edit self, request: Command) -> Text fails Refusal {
  match request {
    :plan(framing, exposures) => {
      if @head?.state is some(:shooting | :paused) { fail Refusal.wrong_state }
      planned = plan.make(framing, exposures) else fail Refusal.too_many_shots
      @head = Head(planned, @rig)
      @clock = 0s
      @journal.discard()
      return report.rows(planned)
    }
    :shots => return report.shots(@planned_head().plan)
    :status => return report.status(@head else return "ok state=idle\n")
    :frames => return report.frames(@planned_head())
    :start => @planned_head().start()
    :pause => @planned_head().pause()
    :resume => @planned_head().resume()
    :retake(number) => @planned_head().retake(number)
    :retake_direction(direction) => {
      rejected = @planned_head().retake_direction(direction)
      return "ok rejected={rejected}\n"
    }
    :rig(settings) => {
      for setting in settings { @rig.apply(setting) }
      return report.settings(@rig)
    }
    :bump(size) => @planned_head().bump(size)
    :cancel => {
      @head = none
      @journal.discard()
    }
    :speed(speed) => @speed = speed
    :advance(leap) => {
      if @planned_head().state is :ready { fail Refusal.wrong_state }
      @clock += leap
      return "ok time={units.seconds(@clock)}\n"
    }
    :events(from) => return @past_events(from)
  }

  "ok\n"
}

fn Session.planned_head(self) -> edit Head fails Refusal { @head else fail Refusal.no_plan }

pub fn Session.is_idle(self) -> Bool { @head is none }

// Returns the fields that tell an app which has just attached how far the head has got.
pub fn Session.progress(self) -> Text {
  "state={@head?.state.name else "idle"} first={@journal.first()} next={@journal.next}"
}

// Kept events all belong to the current plan, so they're written just as they were at the time.
fn Session.past_events(self, from: Int) -> Text fails Refusal {
  events = @journal.since(from)
  lines = if @head is some(head) { report.events("past", head.plan, events, from) } else { "" }

  lines + "ok next={@journal.next}\n"
}

// Tells the session how much real time has passed. The clock only runs once the head has started.
pub fn Session.pass_time(edit self, elapsed: Duration) {
  require elapsed >= 0s

  if @head is some(head) and head.state is not :ready { @clock += elapsed * @speed }
}

// Returns the real time until the head does something, or none if it's waiting for a command.
pub fn Session.time_to_next_step(self) -> Duration? {
  if @speed == 0 { return none }
  due = try (try @head).next_due()
  (due - @clock).micros().ceil_div(@speed) * 1us
}

// Runs the head a batch closer to the session's clock, and returns the lines for what happened,
// which may be empty. Returns none once the head has caught up and everything has been reported.
pub fn Session.next_events(edit self) -> Text? {
  // The lines are for just the events that enter the history, numbered by their places in it.
  claim before report.events(_, _, events, first) {
    first == old @journal.next and last Session.run_batch returned batch and batch == some(events)
  }

  claim if result is none { @journal.history == old @journal.history }

  first = @journal.next
  events = try @run_batch()
  report.events("event", (try @head).plan, events, first)
}

// Does the work of `next_events` without writing the lines, for when no one is listening.
pub fn Session.run_batch(edit self) -> List<Event>? {
  claim @journal.history == old @journal.history + (result else [])
  claim if old @head is not none {
    last Head.take_events returned taken and taken == (result else [])
  }

  edit head = @head else return none
  spec before = head
  var steps = 0
  while steps < batch_size and head.step(@clock) {
    invariant carries_on(before, head, none) and head.now <= @clock

    steps += 1
  }

  events = head.take_events()
  if steps == 0 and events.is_empty() { return none }
  @journal.record(events)
  events
}
