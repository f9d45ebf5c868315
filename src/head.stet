// The head's controller, which shoots one panorama. It's a simulation of separate events: time
// jumps to whatever is due next, and then `act` decides what to do. The clock starts at `start`.
import random
import ./album { Album, Capture, Frame }
import ./angle { degree, tolerance }
import ./camera { Camera }
import ./mount { Mount, Wobble }
import ./plan { Plan }
import ./refusal { Refusal }
import ./rig { Rig }

pub type State = ready | shooting | paused | finished | battery_empty

pub type Happening =
  | moving(shot: Size)
  | settling(wobble: Int)
  | bumped(wobble: Int)
  | buffer_full
  | shutter(number: Size, shot: Size)
  | frame(number: Size, frame: Frame)
  | entered(State)

pub data Event { at: Duration, what: Happening }

pub type Head {
  pub readonly plan: Plan,
  pub readonly album: Album,
  pub readonly mount: Mount,
  pub readonly camera: Camera,
  pub readonly state: State = :ready,
  pub readonly now: Duration = 0s,
  shot: Size = 0,  // the shot that the head last moved to or fired
  has_reported_full: Bool = false,
  pub readonly rig: Rig,
  next_bump_at: Duration? = none,
  rng: random.Rng,
  events: List<Event> = [],
}
  claim @album.is_taken.size == @plan.shot_count()
  claim @mount.mechanics == @rig.mechanics and @camera.electronics == @rig.electronics

  // A finished panorama has exactly one good frame for each shot.
  claim if @state is :finished {
    @album.has_one_good_frame_per_shot() and @camera.shutter is none
  }

  // Every frame began within the tolerance of its planned direction.
  claim every frame in @album.frames { is_on_target(frame.capture, @plan) }

  // The buffer holds exactly the frames that are being saved, oldest first.
  claim every number in @camera.buffer {
    number < @album.frames.size and @album.frames[number].status is :saving
  }
  claim every number, frame in @album.frames {
    if frame.status is :saving { @camera.buffer.has(number) }
  }
  claim every j in 0..@camera.buffer.size {
    every i in 0..j { @camera.buffer[i] < @camera.buffer[j] }
  }

  // A sound card loses no frame.
  claim if @rig.card_errors == 0 {
    every frame in @album.frames { frame.status is not :lost }
  }

  // The shutter is only open for a shot that has no unspoiled frame. Meanwhile the motors are
  // still, and the frame records any wobble.
  claim if @camera.shutter is some(open) {
    is_on_target(open.capture, @plan)
      and not @album.is_taken[open.capture.shot]
      and not @mount.is_moving
      and @mount.wobble <= open.capture.wobble
  }

  // A knock can't turn the camera during an exposure without blurring the frame.
  claim if @camera.shutter is some(open) and open.capture.wobble <= tolerance {
    @mount.pan.camera == @plan.direction(open.capture.shot).yaw
      and @mount.tilt.camera == @plan.direction(open.capture.shot).pitch
  }

  // The frames, with the open one, stay within the battery. The head only gives up once it has
  // used all of that, saved what it could, and still lacks a shot.
  claim @album.frames.size + (if @camera.shutter is none { 0 } else { 1 }) <= @rig.battery
  claim if @state is :battery_empty {
    @album.frames.size == @rig.battery and @camera.buffer.is_empty() and @album.is_taken.has(false)
  }

  // The clock never runs past something that's due.
  claim is_none_due_before(@camera, @mount, @next_bump_at, @now)

  // The shutter is set for its own shot's exposure.
  claim if @camera.shutter is some(open) {
    open.closes_at == open.capture.opened_at + @plan.exposure(open.capture.shot).time
      and open.capture.opened_at <= @now
  }

  // A head keeps the plan and the rig that it was made with.
  claim every method { @plan == old @plan and @rig == old @rig }

  // A good frame stays good until the client rejects it, and a spoiled one stays spoiled.
  claim every method except [retake, retake_direction, retake_frames] {
    album.keeps_frames(old @album, @album)
  }

  // A shooting head always has something due. Its private methods leave that to `act`.
  claim every pub method {
    if not (old self).is_stalled() { not @is_stalled() }
  }

  // Only `resume` ends a pause.
  claim every pub method except [resume] {
    if old @state is :paused { is_held(old self, self) }
  }

  // A refusal changes nothing.
  claim every pub method {
    if fails { identical(self, old self) }
  }

  // The clock never goes back, and each exposure runs from the time on its frame to its full
  // length.
  claim every method { @now >= old @now and keeps_time(old self, self) }

  // A frame records only wobble that the mount really had, so none is called blurred for nothing.
  claim every method { records_wobble(old self, self) }

spec fn is_on_target(capture: Capture, plan: Plan) -> Bool {
  capture.shot < plan.shot_count()
    and -tolerance <= capture.yaw - plan.direction(capture.shot).yaw <= tolerance
    and -tolerance <= capture.pitch - plan.direction(capture.shot).pitch <= tolerance
}

spec fn is_none_due_before(camera: Camera, mount: Mount, bump: Duration?, time: Duration) -> Bool {
  (camera.shutter?.closes_at else time) >= time
    and (camera.write_ends_at else time) >= time
    and (mount.due else time) >= time
    and (bump else time) >= time
}

spec fn keeps_time(before: Head, after: Head) -> Bool {
  is_same_frame = after.album.frames.size == before.album.frames.size
  if before.camera.shutter is some(was_open) and is_same_frame {
    after.camera.shutter is some(open) and continues(was_open.capture, open.capture)
  } else {
    (if after.camera.shutter is some(open) { open.capture.opened_at == after.now })
      and (is_same_frame or has_ended_on_time(before, after))
  }
}

// Whether the frame that was open, and no other, has entered the album just as its time ran out.
spec fn has_ended_on_time(before: Head, after: Head) -> Bool {
  before.camera.shutter is some(was_open)
    and after.now == was_open.closes_at
    and after.album.frames.size == before.album.frames.size + 1
    and continues(was_open.capture, after.album.frames[before.album.frames.size].capture)
}

// Whether it's the same exposure, which may have been shaken since.
spec fn continues(earlier: Capture, later: Capture) -> Bool {
  later == Capture { ..earlier, wobble: later.wobble } and later.wobble >= earlier.wobble
}

spec fn records_wobble(before: Head, after: Head) -> Bool {
  closed = after.album.frames.get(before.album.frames.size)
  so_far = before.camera.shutter?.capture.wobble else 0
  (if closed is some(frame) { frame.capture.wobble == so_far })
    and if after.camera.shutter is some(open) {
      open.capture.wobble == max(after.mount.wobble, if closed is none { so_far } else { 0 })
    }
}

pub fn Head.new(take plan: Plan, rig: Rig) -> Head {
  claim result.plan == plan and result.rig == rig
  claim result.state is :ready and result.album.frames.is_empty()

  Head {
    album: Album(plan.shot_count()),
    plan,
    mount: Mount(rig.mechanics),
    camera: Camera(rig.electronics),
    rig,
    rng: random.new(rig.seed),
  }
}

pub fn Head.start(edit self) fails Refusal {
  claim succeeds == (old @state is :ready)
  claim if succeeds { @state is not :ready | :paused }

  if @state is not :ready { fail Refusal.wrong_state }
  @enter(:shooting)
  @act()
}

// A move, an exposure or a write that is under way runs to its end.
pub fn Head.pause(edit self) fails Refusal {
  claim if old @state is :shooting { succeeds and is_held(old self, self) } else { fails }

  if @state is not :shooting { fail Refusal.wrong_state }
  @enter(:paused)
}

pub fn Head.resume(edit self) fails Refusal {
  claim succeeds == (old @state is :paused)
  claim if succeeds { @state is not :ready | :paused }

  if @state is not :paused { fail Refusal.wrong_state }
  @enter(:shooting)
  @act()
}

// Rejects a good frame, as when someone walked through it. A finished head goes back to work.
pub fn Head.retake(edit self, number: Size) fails Refusal {
  claim succeeds == (old self).can_retake(number)
  claim if succeeds { album.rejects_each(old @album, @album, [number]) }

  // A good frame is never given up if the battery then couldn't finish the panorama.
  claim if succeeds { @has_charge_to_finish(0) }

  if number >= @album.frames.size { fail Refusal.no_such_frame }
  if @album.frames[number].status is not :good { fail Refusal.frame_not_good }
  @retake_frames([number])
}

// Rejects the good frame of each of a direction's shots, and returns how many that is.
pub fn Head.retake_direction(edit self, direction: Int) -> Size fails Refusal {
  claim succeeds == (old self).can_retake_direction(direction)
  claim if succeeds { rejects_direction(old self, self, direction) }
  claim if succeeds { result == @plan.exposures.size and @has_charge_to_finish(0) }

  // No frame of the spoiled set is left to be merged with the new ones, even from the buffer.
  claim if succeeds {
    every frame in @album.frames {
      if @plan.direction_number(frame.capture.shot) == direction { frame.status.is_spoiled }
    }
  }

  if not (0 <= direction < @plan.directions.size) { fail Refusal.no_such_direction }

  shots = @plan.exposures.size
  numbers = @album.good_frames(direction * shots, (direction + 1) * shots)
  proof album.count_good_frames(@album, direction * shots, (direction + 1) * shots)
  if numbers.size < shots {
    if @state is :battery_empty { fail Refusal.direction_given_up }
    fail Refusal.direction_not_done
  }

  prove every number, frame in @album.frames {
    if frame.status is :saving { not @album.has_good_frame(frame.capture.shot) }
  } by {
    album.saving_is_not_good(@album, number)
  }

  @retake_frames(numbers)
  numbers.size
}

// Rejects all of those good frames or none, and only then lets the head act.
fn Head.retake_frames(edit self, numbers: [Size]) fails Refusal {
  proved require not numbers.is_empty() and @album.are_good_and_in_order(numbers)
  claim succeeds == (old self).has_charge_to_finish(numbers.size)
  claim if succeeds { not @is_stalled() } else { identical(self, old self) }
  claim if old @state is :paused { is_held(old self, self) }
  claim if succeeds {
    album.rejects_each(old @album, @album, numbers) and @has_charge_to_finish(0)
  }

  if @album.frames.size + @frames_to_come() + numbers.size > @rig.battery {
    fail Refusal.battery_empty
  }

  // The client is told of the rejections before the change of state. But a finished panorama can
  // never lack a frame, so the state has to change before the album does.
  for number in numbers {
    @note(:frame(number, Frame { ..@album.frames[number], status: :rejected }))
  }

  if @state is :finished { @enter(:shooting) }
  @album.reject_each(numbers)
  @act()
}

// Any good frame can be retaken, if there's charge to spare for it.
pub spec fn Head.can_retake(self, number: Size) -> Bool {
  number < @album.frames.size and @album.frames[number].status is :good and @has_charge_to_finish(1)
}

// A direction can be retaken once each of its shots has a good frame, if there's charge to spare
// for them all.
pub spec fn Head.can_retake_direction(self, direction: Int) -> Bool {
  0 <= direction < @plan.directions.size
    and @has_charge_to_finish(@plan.exposures.size)
    and every shot in 0..@plan.shot_count() {
      if @plan.direction_number(shot) == direction { @album.has_good_frame(shot) }
    }
}

// Whether all of that direction's good frames have been rejected, and no other frame has changed.
pub spec fn rejects_direction(before: Head, after: Head, direction: Int) -> Bool {
  after.album.frames.size == before.album.frames.size and every number, was in before.album.frames {
    if was.status is :good and before.plan.direction_number(was.capture.shot) == direction {
      after.album.frames[number] == Frame { ..was, status: :rejected }
    } else {
      after.album.frames[number] == was
    }
  }
}

// Whether the battery covers every shot that's still to come, with `spare` frames left over.
spec fn Head.has_charge_to_finish(self, spare: Int) -> Bool {
  charge = @rig.battery - @album.frames.size - spare
  missing = @album.is_taken.count(is_taken => not is_taken)
  is_blurring = @camera.shutter is some(open) and open.capture.wobble > tolerance
  if is_blurring { missing < charge } else { missing <= charge }
}

// Jolts the tripod, as a footstep or a slammed door does.
pub fn Head.bump(edit self, size: Wobble) {
  claim @mount.wobble >= size
  claim before Mount.bump(_, felt, _) { felt == size }

  @jolt(size)
  @act()
}

// Whether a head is still paused, and has started no move and no exposure.
pub spec fn is_held(before: Head, after: Head) -> Bool {
  after.state is :paused
    and (before.mount.is_moving or not after.mount.is_moving)
    and after.mount.pan.motor == before.mount.pan.motor
    and after.mount.tilt.motor == before.mount.tilt.motor
    and if after.camera.shutter is some(open) {
      before.camera.shutter is some(was_open)
        and open.capture.shot == was_open.capture.shot
        and open.capture.opened_at == was_open.capture.opened_at
    }
}

// Returns the events since the last call, oldest first.
pub fn Head.take_events(edit self) -> List<Event> { replace(edit @events, []) }

// Whether a move, a swing, an exposure or a write is under way.
spec fn Head.is_working(self) -> Bool {
  @mount.due is not none or @camera.shutter is not none or @camera.write_ends_at is not none
}

// A random bump doesn't count as work, since the head mustn't rely on one to wake it.
pub spec fn Head.is_stalled(self) -> Bool { @state is :shooting and not @is_working() }

// Returns when the next thing will happen by itself, if anything will.
pub fn Head.next_due(self) -> Duration? {
  claim if result is some(due) {
    due >= @now and is_none_due_before(@camera, @mount, @next_bump_at, due)
  }

  claim (result is not none)
    == (@state is not :ready and (@is_working() or @next_bump_at is not none))

  if @state is :ready { return none }
  [@camera.shutter?.closes_at, @camera.write_ends_at, @mount.due, @next_bump_at]
    .filter_map(due => due)
    .min()
}

// Moves the clock to the next thing that's due by `until`, and runs that. If there is no such
// thing, moves the clock to `until` and returns false.
pub fn Head.step(edit self, until: Duration) -> Bool {
  require until >= @now
  claim @now <= until

  if @state is :ready { return false }
  @now = min(@next_due() else until, until)
  if @camera.shutter is some(open) and open.closes_at <= @now {
    @end_exposure(open.capture)
  } else if @camera.write_ends_at is some(due) and due <= @now {
    @end_write()
  } else if @mount.due is some(due) and due <= @now {
    @tick_mount()
  } else if @next_bump_at is some(due) and due <= @now {
    @bump_at_random()
  } else {
    return false
  }

  @act()
  true
}

fn Head.note(edit self, take what: Happening) { @events.push(Event { at: @now, what }) }

fn Head.note_frame(edit self, number: Size) { @note(:frame(number, @album.frames[number])) }

// Every change of state goes through here.
fn Head.enter(edit self, state: State) {
  proved require if state is :finished {
    @album.has_one_good_frame_per_shot() and @camera.shutter is none
  }

  proved require if state is :battery_empty {
    @album.frames.size == @rig.battery and @camera.buffer.is_empty() and @album.is_taken.has(false)
  }

  @state = state
  @note(:entered(state))
  @schedule_random_bump()
}

// Random bumps only come while the head is shooting, so that an idle session has nothing due.
fn Head.schedule_random_bump(edit self) {
  @next_bump_at = if @state is :shooting and @rig.bumps > 0 {
    @now + @gap_between_bumps()
  } else {
    none
  }
}

fn Head.bump_at_random(edit self) {
  @jolt(@rng.between(degree / 20, degree))
  @schedule_random_bump()
}

// A bump has the same chance in each microsecond, so a gap can be drawn afresh at any moment.
fn Head.gap_between_bumps(edit self) -> Duration {
  require @rig.bumps > 0

  chance = F64(@rig.bumps) / F64(1m.micros())
  quiet_micros = ((1.0 - @rng.float()).ln() / (-chance).log1p()).floor().to_int(low: 0)
    else panic("a draw gives from 0 to 37 average gaps")
  (quiet_micros + 1) * 1us
}

fn Head.jolt(edit self, size: Wobble) {
  @mount.bump(size, @now)
  @camera.shake(@mount.wobble)
  @note(:bumped(@mount.wobble))
}

fn Head.end_exposure(edit self, capture: Capture) {
  proved require @camera.shutter is some(open)
    and open.capture == capture
    and open.closes_at == @now

  number = @album.add(capture)
  @camera.close_shutter(if @album.frames[number].status is :saving { number } else { none }, @now)
  @note_frame(number)
}

fn Head.end_write(edit self) {
  proved require @camera.write_ends_at is not none

  number = @camera.end_write(@now)
  @album.finish_saving(number, @rng.below(100) >= @rig.card_errors)
  @note_frame(number)
}

fn Head.tick_mount(edit self) {
  proved require @mount.due == @now

  was_moving = @mount.is_moving
  @mount.tick(@now)
  if was_moving and not @mount.is_settled() { @note(:settling(@mount.wobble)) }
}

// Starts the next move or exposure, unless there's something to wait for.
fn Head.act(edit self) {
  claim not @is_stalled()

  if @state is not :shooting or @mount.is_moving or @camera.shutter is not none { return }

  // The current direction is finished first, and any that were passed wait for another lap.
  shot = @album.next_needed(@shot - @plan.exposure_number(@shot)) else return @finish_if_complete()
  if @album.frames.size >= @rig.battery { return @give_up_once_saved() }

  @shot = shot
  if not @mount.points_at(@plan.direction(shot)) {
    @mount.move_to(@plan.direction(shot), @now)
    @note(:moving(shot))
  } else if not @mount.is_settled() {
    return
  } else if @camera.is_full() {
    if not @has_reported_full { @note(:buffer_full) }
    @has_reported_full = true
  } else {
    @camera.open_shutter(@mount, shot, @now, @plan.exposure(shot).time, edit @rng)
    @has_reported_full = false
    @note(:shutter(@album.frames.size, shot))
  }
}

// One for each shot that isn't taken, and another if the open frame has already been shaken.
fn Head.frames_to_come(self) -> Int {
  is_shaken = @camera.shutter is some(open) and open.capture.wobble > tolerance
  @album.is_taken.count(is_taken => not is_taken) + if is_shaken { 1 } else { 0 }
}

fn Head.give_up_once_saved(edit self) {
  proved require @album.frames.size == @rig.battery and @album.is_taken.has(false)

  if @camera.buffer.is_empty() { @enter(:battery_empty) }
}

fn Head.finish_if_complete(edit self) {
  proved require @camera.shutter is none

  if @camera.buffer.is_empty() and @album.is_complete() { @enter(:finished) }
}
