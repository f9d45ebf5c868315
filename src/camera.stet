// The camera: a shutter, and a buffer whose frames are written to the card one at a time.
import random
import ./album { Capture }
import ./angle { tolerance }
import ./mount { Mount, Wobble }

pub type BufferSize = Int where 1 <= it <= 1000
pub type WriteTime = Duration where 0s <= it <= 1m

pub data Electronics {
  buffer: BufferSize = 6,      // how many frames the buffer holds
  write_time: WriteTime = 1s,  // how long each takes to reach the card
}

pub data OpenShutter { capture: Capture, closes_at: Duration }

pub type Camera {
  pub readonly electronics: Electronics,
  pub readonly shutter: OpenShutter? = none,
  pub readonly buffer: List<Size> = [],  // frame numbers, oldest first
  pub readonly write_ends_at: Duration? = none,
}
  // The buffer never overflows, and has a place for the frame that is being exposed.
  claim @buffer.size + (if @shutter is none { 0 } else { 1 }) <= @electronics.buffer
  claim (@write_ends_at is none) == @buffer.is_empty()

pub fn Camera.new(electronics: Electronics) -> Camera { Camera { electronics } }

pub fn Camera.is_full(self) -> Bool { @buffer.size >= @electronics.buffer }

// This is the only way to fire the shutter. It catches the mount anywhere in what's left of its
// wobble.
pub fn Camera.open_shutter(
  edit self,
  mount: Mount,
  shot: Size,
  now: Duration,
  time: Duration,
  edit rng: random.Rng,
) {
  proved require not mount.is_moving and mount.wobble <= tolerance
  proved require @shutter is none and not @is_full()

  capture = Capture {
    shot,
    opened_at: now,
    yaw: mount.pan.camera + rng.between(-mount.wobble, mount.wobble),
    pitch: mount.tilt.camera + rng.between(-mount.wobble, mount.wobble),
    wobble: mount.wobble,
  }

  @shutter = OpenShutter { capture, closes_at: now + time }
}

pub fn Camera.shake(edit self, wobble: Wobble) {
  if edit @shutter is some(open) { open.capture.wobble = max(open.capture.wobble, wobble) }
}

// Ends the exposure. If it's worth keeping, it enters the buffer under that frame number.
pub fn Camera.close_shutter(edit self, keep_as: Size?, now: Duration) {
  proved require @shutter is not none

  @shutter = none
  if keep_as is some(number) {
    if @buffer.is_empty() { @write_ends_at = now + @electronics.write_time }
    @buffer.push(number)
  }
}

// Ends the write that was due at `now`, and returns the number of its frame.
pub fn Camera.end_write(edit self, now: Duration) -> Size {
  proved require @write_ends_at is not none

  number = @buffer.remove(0)
  @write_ends_at = if @buffer.is_empty() { none } else { now + @electronics.write_time }
  number
}
