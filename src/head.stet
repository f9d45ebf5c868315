// The head's controller, which shoots one panorama. It's a simulation of separate events: time
// jumps to whatever is due next, and then `act` decides what to do. The clock starts at `start`.
import random
import ./album { Album, Capture, Frame }
import ./angle { degree, tolerance }
import ./camera { Camera }
import ./mount { Mount, Wobble }
import ./plan { Plan }
import ./refusal { Refusal }
import ./rig { Rig }

part head/bumps, head/retakes, head/specs

pub type State = ready | shooting | paused | finished | battery_empty

pub type Happening =
  | moving(shot: Size)
  | settling(wobble: Int)
  | bumped(wobble: Int)
  | buffer_full
  | shutter(number: Size, shot: Size)
  | frame(number: Size, frame: Frame)
  | entered(State)

pub data Event { at: Duration, what: Happening }

pub type Head {
  pub readonly plan: Plan,
  pub readonly album: Album,
  pub readonly mount: Mount,
  pub readonly camera: Camera,
  pub readonly state: State = :ready,
  pub readonly now: Duration = 0s,
  shot: Size = 0,  // the shot that the head last moved to or fired
  has_reported_full: Bool = false,
  pub readonly rig: Rig,
  next_bump_at: Duration? = none,
  rng: random.Rng,
  events: List<Event> = [],
}
  claim @album.is_taken.size == @plan.shot_count()
  claim @mount.mechanics == @rig.mechanics and @camera.electronics == @rig.electronics

  // A finished panorama has exactly one good frame for each shot.
  claim if @state is :finished {
    @album.has_one_good_frame_per_shot() and @camera.shutter is none
  }

  // Every frame began within the tolerance of its planned direction.
  claim every frame in @album.frames { is_on_target(frame.capture, @plan) }

  // The buffer holds exactly the frames that are being saved, oldest first.
  claim every number in @camera.buffer {
    number < @album.frames.size and @album.frames[number].status is :saving
  }
  claim every number, frame in @album.frames {
    if frame.status is :saving { @camera.buffer.has(number) }
  }
  claim every j in 0..@camera.buffer.size {
    every i in 0..j { @camera.buffer[i] < @camera.buffer[j] }
  }

  // A sound card loses no frame.
  claim if @rig.card_errors == 0 {
    every frame in @album.frames { frame.status is not :lost }
  }

  // The shutter is only open for a shot that has no unspoiled frame. Meanwhile the motors are
  // still, and the frame records any wobble.
  claim if @camera.shutter is some(open) {
    is_on_target(open.capture, @plan)
      and not @album.is_taken[open.capture.shot]
      and not @mount.is_moving
      and @mount.wobble <= open.capture.wobble
  }

  // A knock can't turn the camera during an exposure without blurring the frame.
  claim if @camera.shutter is some(open) and open.capture.wobble <= tolerance {
    @mount.pan.camera == @plan.direction(open.capture.shot).yaw
      and @mount.tilt.camera == @plan.direction(open.capture.shot).pitch
  }

  // The frames, with the open one, stay within the battery. The head only gives up once it has
  // used all of that, saved what it could, and still lacks a shot.
  claim @album.frames.size + (if @camera.shutter is none { 0 } else { 1 }) <= @rig.battery
  claim if @state is :battery_empty {
    @album.frames.size == @rig.battery and @camera.buffer.is_empty() and @album.is_taken.has(false)
  }

  // The clock never runs past something that's due.
  claim is_none_due_before(@camera, @mount, @next_bump_at, @now)

  // The shutter is set for its own shot's exposure.
  claim if @camera.shutter is some(open) {
    open.closes_at == open.capture.opened_at + @plan.exposure(open.capture.shot).time
      and open.capture.opened_at <= @now
  }

  // A head keeps the plan and the rig that it was made with.
  claim every method { @plan == old @plan and @rig == old @rig }

  // A good frame stays good until the client rejects it, and a spoiled one stays spoiled.
  claim every method except [retake, retake_direction, retake_frames] {
    album.keeps_frames(old @album, @album)
  }

  // A shooting head always has something due. Its private methods leave that to `act`.
  claim every pub method {
    if not (old self).is_stalled() { not @is_stalled() }
  }

  // Only `resume` ends a pause.
  claim every pub method except [resume] {
    if old @state is :paused { is_held(old self, self) }
  }

  // A refusal changes nothing.
  claim every pub method {
    if fails { identical(self, old self) }
  }

  // The clock never goes back, and each exposure runs from the time on its frame to its full
  // length.
  claim every method { @now >= old @now and keeps_time(old self, self) }

  // A frame records only wobble that the mount really had, so none is called blurred for nothing.
  claim every method { records_wobble(old self, self) }

// Starts the next move or exposure, unless there's something to wait for.
fn Head.act(edit self) {
  claim not @is_stalled()

  if @state is not :shooting or @mount.is_moving or @camera.shutter is not none { return }

  // The current direction is finished first, and any that were passed wait for another lap.
  shot = @album.next_needed(@shot - @plan.exposure_number(@shot)) else return @finish_if_complete()
  if @album.frames.size >= @rig.battery { return @give_up_once_saved() }

  @shot = shot
  if not @mount.points_at(@plan.direction(shot)) {
    @mount.move_to(@plan.direction(shot), @now)
    @note(:moving(shot))
  } else if not @mount.is_settled() {
    return
  } else if @camera.is_full() {
    if not @has_reported_full { @note(:buffer_full) }
    @has_reported_full = true
  } else {
    @camera.open_shutter(@mount, shot, @now, @plan.exposure(shot).time, edit @rng)
    @has_reported_full = false
    @note(:shutter(@album.frames.size, shot))
  }
}

fn Head.finish_if_complete(edit self) {
  proved require @camera.shutter is none

  if @camera.buffer.is_empty() and @album.is_complete() { @enter(:finished) }
}

fn Head.give_up_once_saved(edit self) {
  proved require @album.frames.size == @rig.battery and @album.is_taken.has(false)

  if @camera.buffer.is_empty() { @enter(:battery_empty) }
}

// Every change of state goes through here.
fn Head.enter(edit self, state: State) {
  proved require if state is :finished {
    @album.has_one_good_frame_per_shot() and @camera.shutter is none
  }

  proved require if state is :battery_empty {
    @album.frames.size == @rig.battery and @camera.buffer.is_empty() and @album.is_taken.has(false)
  }

  @state = state
  @note(:entered(state))
  @schedule_random_bump()
}

// Moves the clock to the next thing that's due by `until`, and runs that. If there is no such
// thing, moves the clock to `until` and returns false.
pub fn Head.step(edit self, until: Duration) -> Bool {
  require until >= @now
  claim @now <= until

  if @state is :ready { return false }
  @now = min(@next_due() else until, until)
  if @camera.shutter is some(open) and open.closes_at <= @now {
    @end_exposure(open.capture)
  } else if @camera.write_ends_at is some(due) and due <= @now {
    @end_write()
  } else if @mount.due is some(due) and due <= @now {
    @tick_mount()
  } else if @next_bump_at is some(due) and due <= @now {
    @bump_at_random()
  } else {
    return false
  }

  @act()
  true
}

// Returns when the next thing will happen by itself, if anything will.
pub fn Head.next_due(self) -> Duration? {
  claim if result is some(due) {
    due >= @now and is_none_due_before(@camera, @mount, @next_bump_at, due)
  }

  claim (result is not none)
    == (@state is not :ready and (@is_working() or @next_bump_at is not none))

  if @state is :ready { return none }
  [@camera.shutter?.closes_at, @camera.write_ends_at, @mount.due, @next_bump_at]
    .filter_map(due => due)
    .min()
}

fn Head.end_exposure(edit self, capture: Capture) {
  proved require @camera.shutter is some(open)
    and open.capture == capture
    and open.closes_at == @now

  number = @album.add(capture)
  @camera.close_shutter(if @album.frames[number].status is :saving { number } else { none }, @now)
  @note_frame(number)
}

fn Head.end_write(edit self) {
  proved require @camera.write_ends_at is not none

  number = @camera.end_write(@now)
  @album.finish_saving(number, @rng.below(100) >= @rig.card_errors)
  @note_frame(number)
}

fn Head.tick_mount(edit self) {
  proved require @mount.due == @now

  was_moving = @mount.is_moving
  @mount.tick(@now)
  if was_moving and not @mount.is_settled() { @note(:settling(@mount.wobble)) }
}

pub fn Head.new(take plan: Plan, rig: Rig) -> Head {
  claim result.plan == plan and result.rig == rig
  claim result.state is :ready and result.album.frames.is_empty()

  Head {
    album: Album(plan.shot_count()),
    plan,
    mount: Mount(rig.mechanics),
    camera: Camera(rig.electronics),
    rig,
    rng: random.new(rig.seed),
  }
}

pub fn Head.start(edit self) fails Refusal {
  claim succeeds == (old @state is :ready)
  claim if succeeds { @state is not :ready | :paused }

  if @state is not :ready { fail Refusal.wrong_state }
  @enter(:shooting)
  @act()
}

// A move, an exposure or a write that is under way runs to its end.
pub fn Head.pause(edit self) fails Refusal {
  claim if old @state is :shooting { succeeds and is_held(old self, self) } else { fails }

  if @state is not :shooting { fail Refusal.wrong_state }
  @enter(:paused)
}

pub fn Head.resume(edit self) fails Refusal {
  claim succeeds == (old @state is :paused)
  claim if succeeds { @state is not :ready | :paused }

  if @state is not :paused { fail Refusal.wrong_state }
  @enter(:shooting)
  @act()
}

// Returns the events since the last call, oldest first.
pub fn Head.take_events(edit self) -> List<Event> { replace(edit @events, []) }

fn Head.note(edit self, take what: Happening) { @events.push(Event { at: @now, what }) }

fn Head.note_frame(edit self, number: Size) { @note(:frame(number, @album.frames[number])) }
