// The head's mechanics: two geared axes with slack in them, and a camera that wobbles on top.
import ./angle { Direction, degree, full_turn, half_turn, tolerance }

// The mount can't flex any further than this, however often it's hit.
const max_wobble = 10 * degree

// A move this long sets off the full wobble, and a shorter one sets off its share.
const full_wobble_travel = 30 * degree

// The wobble dies down in steps, one at the end of each swing.
const swing_time = 100ms

pub type Slack = Int where 0 <= it <= 5 * degree
pub type SlewRate = Int where degree <= it <= full_turn
pub type Wobble = Int where 0 <= it <= max_wobble
pub type Damping = Int where 1 <= it <= 100

pub data Mechanics {
  slack: Slack = 400,            // how far a motor turns on reversing before the camera follows
  slew: SlewRate = 60 * degree,  // how far a motor turns in a second
  wobble: Wobble = 800,          // what a long move sets off
  damping: Damping = 30,         // the percentage of the wobble that each swing takes away
}

// A motor that turns forward pushes the camera, and their angles are equal. In reverse, the camera
// trails by the slack.
pub type Axis { slack: Slack, pub readonly motor: Int = 0, pub readonly camera: Int = 0 }
  claim @motor <= @camera <= @motor + @slack

// Returns how far the motor turned.
fn Axis.drive(edit self, to: Int) -> Int {
  travel = (to - @motor).abs()
  @motor = to
  @camera = @camera.clamp(to, to + @slack)
  travel
}

// Always ends by turning forward, so a target behind the camera is overshot by the slack first.
// Returns how far the motor turned in all.
fn Axis.aim(edit self, target: Int) -> Int {
  claim @camera == target

  overshoot = if @camera > target { @drive(target - @slack) } else { 0 }
  overshoot + @drive(target)
}

// Only the slack is free to give, so that's as far as the camera can be knocked.
fn Axis.knock(edit self, size: Wobble) { @camera = min(@camera + size, @motor + @slack) }

// The pan axis turns freely, so renumber its angle to make `target` at most half a turn away.
fn Axis.face_shorter_way(edit self, target: Int) {
  shift = (target - @camera + half_turn).floor_div(full_turn) * full_turn
  @motor += shift
  @camera += shift
}

// During a move, the axes already hold the angles at which it will end.
pub type Mount {
  pub readonly mechanics: Mechanics,
  pub readonly pan: Axis,
  pub readonly tilt: Axis,
  pub readonly is_moving: Bool = false,
  pub readonly wobble: Wobble = 0,
  pub readonly due: Duration? = none,  // when the move or the swing ends
}
  // The head is never left waiting for a mount that has nothing due.
  claim if @is_moving or @wobble > 0 { @due is not none }

  // Both axes have the rig's slack.
  claim @pan.slack == @mechanics.slack and @tilt.slack == @mechanics.slack

pub fn Mount.new(mechanics: Mechanics) -> Mount {
  Mount { mechanics, pan: Axis { slack: mechanics.slack }, tilt: Axis { slack: mechanics.slack } }
}

pub fn Mount.points_at(self, direction: Direction) -> Bool {
  @pan.camera == direction.yaw and @tilt.camera == direction.pitch
}

pub fn Mount.is_settled(self) -> Bool { not @is_moving and @wobble <= tolerance }

// Both axes turn at once, and the move lasts as long as the slower one takes.
pub fn Mount.move_to(edit self, direction: Direction, now: Duration) {
  // The camera ends up exactly where it was sent, whatever the slack.
  claim @is_moving and @points_at(direction)
  claim @wobble >= old @wobble

  @pan.face_shorter_way(direction.yaw)
  travel = max(@pan.aim(direction.yaw), @tilt.aim(direction.pitch))
  added = @mechanics.wobble * min(travel, full_wobble_travel) / full_wobble_travel
  @wobble = min(@wobble + added, max_wobble)
  @is_moving = true
  @due = now + 1s * travel / @mechanics.slew
}

// A bump that unsettles a stopped mount also knocks the camera off its aim. During a move, the
// gears are under load and hold it.
pub fn Mount.bump(edit self, size: Wobble, now: Duration) {
  claim @wobble >= size and @wobble >= old @wobble
  claim @is_moving == old @is_moving
  claim if @is_moving or @wobble <= tolerance {
    @pan == old @pan and @tilt == old @tilt
  } else {
    is_knocked(old @pan, @pan, size) and is_knocked(old @tilt, @tilt, size)
  }

  @wobble = min(@wobble + size, max_wobble)
  if @due is none { @due = now + swing_time }
  if not @is_moving and @wobble > tolerance {
    @pan.knock(size)
    @tilt.knock(size)
  }
}

// Whether the motor held, and the camera went as far as the bump or to the end of the slack.
spec fn is_knocked(before: Axis, after: Axis, size: Wobble) -> Bool {
  after.motor == before.motor
    and after.camera - before.camera == min(size, before.motor + before.slack - before.camera)
}

// Ends the move or the swing that was due at `now`.
pub fn Mount.tick(edit self, now: Duration) {
  // Only time settles the mount, so nothing can hurry it.
  proved require @due == now
  claim not @is_moving and @wobble <= old @wobble
  claim @pan == old @pan and @tilt == old @tilt

  // Each swing takes something away, so the mount comes to rest.
  claim if not old @is_moving and old @wobble > 0 { @wobble < old @wobble }

  // Apart from rounding, it takes no more than the rig's damping, and a move takes nothing.
  claim 100 * (old @wobble - @wobble - 1) < old @wobble * @mechanics.damping
  claim if old @is_moving { @wobble == old @wobble }

  if not @is_moving { @wobble = @wobble * (100 - @mechanics.damping) / 100 }
  @is_moving = false
  @due = if @wobble > 0 { now + swing_time } else { none }
}
