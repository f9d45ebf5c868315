// What a rectilinear lens sees of the sphere around it. No other module has trigonometry.
//
// A frame's edges are straight in the picture, so they don't follow lines of equal pitch. Its
// corners sag toward the horizon, and a tilted frame spans less yaw at one edge than at the other.
// Spacing frames by the cosine of their pitch ignores both, and leaves holes with a wide lens.
import ./angle { degree, quarter_turn, tolerance }

// The angles between the middles of a frame's opposite edges.
pub data Lens { width: Int, height: Int }

// Returns how far in yaw, to each side, a frame at `pitch` sees every pitch within `half_band` of
// its own, even if it's tilted by the tolerance. Returns 0 if it doesn't see the whole band.
pub fn Lens.yaw_reach(self, pitch: Int, half_band: Int) -> Int {
  claim 0 <= result < quarter_turn
  claim if result > 0 { @sees_band(pitch, half_band, result) }

  var seen = 0, unseen = quarter_turn
  if not @sees_band(pitch, half_band, 0) { return 0 }
  while unseen - seen > 1 {
    middle = (seen + unseen) / 2
    if @sees_band(pitch, half_band, middle) { seen = middle } else { unseen = middle }
  }

  seen
}

// A frame is convex, so if it sees the top and bottom of a band at some yaw, it sees all between.
fn Lens.sees_band(self, pitch: Int, half_band: Int, yaw: Int) -> Bool {
  [pitch - tolerance, pitch + tolerance].all(
    tilt => @sees(tilt, yaw, pitch - half_band) and @sees(tilt, yaw, pitch + half_band)
  )
}

// Returns whether a frame that faces yaw 0 at `tilt` has the point at `yaw` and `pitch` in it.
fn Lens.sees(self, tilt: Int, yaw: Int, pitch: Int) -> Bool {
  @margins(tilt, yaw, pitch).all(margin => margin >= 0.0)
}

// Returns how far that point is inside the plane of each of the frame's four edges.
fn Lens.margins(self, tilt: Int, yaw: Int, pitch: Int) -> [F64; 4] {
  right = radians(pitch).cos() * radians(yaw).sin()
  ahead = radians(pitch).cos() * radians(yaw).cos()
  above = radians(pitch).sin()

  depth = ahead * radians(tilt).cos() + above * radians(tilt).sin()
  height = above * radians(tilt).cos() - ahead * radians(tilt).sin()
  to_side = depth * half_span(@width)
  to_top = depth * half_span(@height)
  [to_side - right, to_side + right, to_top - height, to_top + height]
}

// Returns whether two frames at `pitch`, which are `step` apart in yaw, each see `percent` of the
// other's width, even if each is off by the tolerance.
pub fn Lens.shares_width(self, pitch: Int, step: Int, percent: Int) -> Bool {
  wanted = radians(@width) * F64(percent) / 100.0
  tilts = [pitch - tolerance, pitch + tolerance]
  [step + 2 * tolerance, step - 2 * tolerance].all(
    yaw => tilts.all(tilt => tilts.all(other => @width_seen(tilt, yaw, other) >= wanted))
  )
}

// Returns how much a frame that faces yaw 0 at `tilt` sees of one at `yaw` and `pitch`, in radians
// along the line between the middles of that one's left and right edges.
fn Lens.width_seen(self, tilt: Int, yaw: Int, pitch: Int) -> F64 {
  // A point on that line is the center, plus some multiple of the level direction to its right. So
  // each margin changes in step with that multiple, and cuts the line where it reaches 0.
  slopes = @margins(tilt, yaw + quarter_turn, 0)
  var left = -half_span(@width), right = half_span(@width)
  for edge, margin in @margins(tilt, yaw, pitch) {
    if slopes[edge] > 0.0 {
      left = max(left, -margin / slopes[edge])
    } else if slopes[edge] < 0.0 {
      right = min(right, -margin / slopes[edge])
    } else if margin < 0.0 {
      return 0.0
    }
  }

  max(right.atan() - left.atan(), 0.0)
}

// How far the picture's edge is from its center, at a depth of 1.
fn half_span(field_of_view: Int) -> F64 { (radians(field_of_view) / 2.0).tan() }

fn radians(angle: Int) -> F64 { (F64(angle) / F64(degree)).to_radians() }
