// What a rectilinear lens sees of the sphere around it. This is the only module with floats.
//
// A frame's edges are straight in the picture, so they don't follow lines of equal pitch. Its
// corners sag toward the horizon, and a tilted frame spans less yaw at one edge than at the other.
// Spacing frames by the cosine of their pitch ignores both, and leaves holes with a wide lens.
import ./angle { degree, quarter_turn, tolerance }

// The angles from a frame's center to the middles of its edges.
pub data View { half_width: Int, half_height: Int }

// Returns how far in yaw, to each side, a frame at `pitch` sees every pitch within `half_band` of
// its own, even if it's tilted by the tolerance. Returns 0 if it doesn't see the whole band.
pub fn View.yaw_reach(self, pitch: Int, half_band: Int) -> Int {
  claim 0 <= result < quarter_turn
  claim if result > 0 { @sees_band(pitch, half_band, result) }

  var seen = 0, unseen = quarter_turn
  if not @sees_band(pitch, half_band, 0) { return 0 }
  while unseen - seen > 1 {
    middle = (seen + unseen) / 2
    if @sees_band(pitch, half_band, middle) { seen = middle } else { unseen = middle }
  }

  seen
}

// A frame is convex, so if it sees the top and bottom of a band at some yaw, it sees all between.
fn View.sees_band(self, pitch: Int, half_band: Int, yaw: Int) -> Bool {
  [pitch - tolerance, pitch + tolerance].all(
    tilt => @sees(tilt, yaw, pitch - half_band) and @sees(tilt, yaw, pitch + half_band)
  )
}

// Returns whether a frame that faces yaw 0 at `tilt` has the point at `yaw` and `pitch` in it.
fn View.sees(self, tilt: Int, yaw: Int, pitch: Int) -> Bool {
  right = radians(pitch).cos() * radians(yaw).sin()
  ahead = radians(pitch).cos() * radians(yaw).cos()
  above = radians(pitch).sin()

  depth = ahead * radians(tilt).cos() + above * radians(tilt).sin()
  height = above * radians(tilt).cos() - ahead * radians(tilt).sin()
  right.abs() <= depth * radians(@half_width).tan()
    and height.abs() <= depth * radians(@half_height).tan()
}

fn radians(angle: Int) -> F64 { (F64(angle) / F64(degree)).to_radians() }
