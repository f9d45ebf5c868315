// These tests check layouts with vectors of their own, and use none of optics.stet's functions.
import random

data Vector { x: F64, y: F64, z: F64 }

fn Vector.dot(self, other: Vector) -> F64 { @x * other.x + @y * other.y + @z * other.z }

fn toward(yaw: F64, pitch: F64) -> Vector {
  (around, up) = (yaw.to_radians(), pitch.to_radians())
  Vector { x: up.cos() * around.cos(), y: up.cos() * around.sin(), z: up.sin() }
}

data Picture { ahead: Vector, right: Vector, up: Vector }

// The frame is aimed as badly as the tolerance allows, to one side or the other.
fn picture(direction: Direction, edit rng: random.Rng) -> Picture {
  picture_off_by(direction, tolerance * (2 * rng.below(2) - 1), tolerance * (2 * rng.below(2) - 1))
}

fn picture_off_by(direction: Direction, yaw_error: Int, pitch_error: Int) -> Picture {
  yaw = F64(direction.yaw + yaw_error) / 1000.0
  pitch = F64(direction.pitch + pitch_error) / 1000.0
  Picture {
    ahead: toward(yaw, pitch),
    right: toward(yaw + 90.0, 0.0),
    up: toward(yaw, pitch + 90.0),
  }
}

// The angle between the centers of neighbors that overlap by exactly the requested amount.
fn spacing(field: Int, overlap: Int) -> F64 { (F64(field * (100 - overlap)) / 1.0e5).to_radians() }

fn expect_covered(framing: Framing, layout: Layout) {
  var rng = random.new(7), pictures = List<Picture>()
  for direction in layout.directions() { pictures.push(picture(direction, edit rng)) }
  across = (spacing(framing.lens.width, framing.overlap) / 2.0).tan()
  upward = (spacing(framing.lens.height, framing.overlap) / 2.0).tan()

  // A hole would open at a corner between frames, so those are tried as well as random points.
  var points = List<Vector>()
  for _ in 0..200 {
    points.push(toward(360.0 * rng.float(), 180.0 * rng.float() - 90.0))
  }

  for row in layout.rows[1..layout.rows.size - 1] {
    for column in [0, row.columns / 3, row.columns - 1] {
      yaw = (F64(column) + 0.5) * 360.0 / F64(row.columns)
      for edge in [-layout.half_band, 0, layout.half_band] {
        points.push(toward(yaw, F64(row.pitch + edge) / 1000.0))
      }
    }
  }

  for point in points {
    expect pictures.any(each_picture => {
      depth = point.dot(each_picture.ahead)
      point.dot(each_picture.right).abs() <= depth * across
        and point.dot(each_picture.up).abs() <= depth * upward
    })
  }
}

fn expect_neighbors_overlap(framing: Framing, layout: Layout) {
  var rng = random.new(7)
  directions = layout.directions()
  for row in layout.rows[1..layout.rows.size - 1] {
    ring = directions.filter(direction => direction.pitch == row.pitch)
    expect ring.size == row.columns
    for i, direction in ring {
      here = picture(direction, edit rng)
      next = picture(ring[(i + 1) % ring.size], edit rng)
      expect here.ahead.dot(next.ahead).acos() <= spacing(framing.lens.width, framing.overlap)
    }
  }
}

fn Picture.shows(self, point: Vector, framing: Framing) -> Bool {
  depth = point.dot(@ahead)
  point.dot(@right).abs() <= depth * (spacing(framing.lens.width, 0) / 2.0).tan()
    and point.dot(@up).abs() <= depth * (spacing(framing.lens.height, 0) / 2.0).tan()
}

// Walks up the middle of a frame, and returns the percentage of its height that a pole's frame
// shows too. That's rounded up by one step, as an edge can fall between two.
fn share_with_pole(framing: Framing, aim: Direction, pole: Pitch, edit rng: random.Rng) -> F64 {
  at_pole = picture(Direction { yaw: 0, pitch: pole }, edit rng)
  bottom = F64(aim.pitch - tolerance * pole.sign()) - F64(framing.lens.height) / 2.0
  var shared = 1
  for step in 0..=1000 {
    pitch = bottom + F64(framing.lens.height * step) / 1000.0
    if at_pole.shows(toward(F64(aim.yaw) / 1000.0, pitch / 1000.0), framing) { shared += 1 }
  }

  F64(shared) / 10.0
}

fn expect_poles_overlap(framing: Framing, layout: Layout) {
  var rng = random.new(7)
  whole_width = 100.0 * F64(framing.lens.width) / F64(framing.lens.height)
  for (row, pole) in [(1, -quarter_turn), (layout.rows.size - 2, quarter_turn)] {
    for aim in layout.rows[row].directions() {
      expect share_with_pole(framing, aim, pole, edit rng) >= min(F64(framing.overlap), whole_width)
    }
  }
}

// Whether `other` shows the point that's `percent` of the way from the middle of this frame's left
// edge to the middle of its right edge.
fn Picture.shares_point(self, other: Picture, framing: Framing, percent: F64) -> Bool {
  turn = spacing(framing.lens.width, 0) * (percent / 100.0 - 0.5)
  (forward, sideways) = (turn.cos(), turn.sin())
  point = Vector {
    x: forward * @ahead.x + sideways * @right.x,
    y: forward * @ahead.y + sideways * @right.y,
    z: forward * @ahead.z + sideways * @right.z,
  }

  other.shows(point, framing)
}

// Returns the percentage of this frame's width that `other` shows too. That's one stretch, so this
// walks until it's in it, and then closes in on each end.
fn Picture.width_share(self, other: Picture, framing: Framing) -> F64 {
  var inside = 0.0
  while not @shares_point(other, framing, inside) {
    inside += 0.5
    if inside > 100.0 { return 0.0 }
  }

  ends = [0.0, 100.0].map(edge => {
    var seen = inside, beyond = edge
    for _ in 0..40 {
      middle = (seen + beyond) / 2.0
      if @shares_point(other, framing, middle) { seen = middle } else { beyond = middle }
    }

    seen
  })

  ends[1] - ends[0]
}

// The least share of its width that any of a row's frames has with a neighbor on either side, when
// each may be off by the tolerance.
fn least_width_share(framing: Framing, row: Row) -> F64 {
  ring = row.directions()
  var least = 100.0, steps = Set<Int>()
  for i, here in ring {
    next = ring[(i + 1) % ring.size]
    if not steps.add((next.yaw - here.yaw).floor_mod(full_turn)) { continue }
    for apart in [-tolerance, tolerance] {
      for left_tilt in [-tolerance, 0, tolerance] {
        for right_tilt in [-tolerance, 0, tolerance] {
          left = picture_off_by(here, -apart, left_tilt)
          right = picture_off_by(next, apart, right_tilt)
          least =
            min(least, min(left.width_share(right, framing), right.width_share(left, framing)))
        }
      }
    }
  }

  least
}

fn expect_widths_overlap(framing: Framing, layout: Layout) {
  for row in layout.rows[1..layout.rows.size - 1] {
    expect least_width_share(framing, row) >= F64(framing.overlap)
  }
}

fn framing_of(width: Int, height: Int, overlap: Int) -> Framing {
  Framing { lens: Lens { width: width * degree, height: height * degree }, overlap }
}

fn columns_of(framing: Framing) -> List<Int>? {
  (try lay_out(framing, 20_000)).rows.map(row => row.columns)
}

test "rows thin out toward the ceiling and the floor" {
  expect columns_of(framing_of(53, 74, 25)) == [1, 9, 10, 9, 1]
  expect columns_of(framing_of(40, 27, 30)) == [1, 5, 8, 11, 12, 13, 13, 13, 12, 11, 8, 5, 1]
}

test "real and extreme lenses cover the room with the requested overlap" {
  (width, height) = each((114, 81), (81, 114), (53, 74), (40, 27), (179, 179), (179, 6), (6, 179))
  framing = framing_of(width, height, each(0, 10, 25, 60))
  layout = lay_out(framing, 20_000) else panic("that isn't too many")
  expect_covered(framing, layout)
  expect_neighbors_overlap(framing, layout)
  expect_widths_overlap(framing, layout)
  expect_poles_overlap(framing, layout)
}

test "any lens covers the room with the requested overlap" (
  width: FieldOfView,
  height: FieldOfView,
  overlap: Overlap,
) {
  framing = Framing { lens: Lens { width, height }, overlap }
  if lay_out(framing, 2000) is some(layout) {
    expect layout.directions().size <= 2000
    expect_covered(framing, layout)
    expect_neighbors_overlap(framing, layout)
    expect_widths_overlap(framing, layout)
    expect_poles_overlap(framing, layout)
  } else {
    // The sphere is only 1,650 squares of 5 degrees. A core's area says less than its shorter side,
    // since a long, thin frame soon leaves its band. A wide lens's rows may not thin out at all.
    expect min(width, height) * (100 - overlap) / 100 < 5 * degree
      or (width > height and lay_out(framing, 3300) is not none)
  }
}

// Generated angles lean toward tiny lenses, which have no layout, so these are drawn evenly.
test "with any lens, neighbors in a row share the requested width" (seed: Int) {
  var rng = random.new(seed)
  framing = Framing {
    lens: Lens {
      width: rng.between(degree, 179 * degree),
      height: rng.between(degree, 179 * degree),
    },
    overlap: rng.between(0, 99),
  }

  if lay_out(framing, 20_000) is some(layout) { expect_widths_overlap(framing, layout) }
}

test "an upright 50 mm lens's top row overlaps the ceiling's frame on its narrow sides too" {
  framing = framing_of(27, 40, 40)
  layout = lay_out(framing, 20_000) else panic("that isn't too many")
  var rng = random.new(7)
  for aim in layout.rows[layout.rows.size - 2].directions() {
    expect share_with_pole(framing, aim, quarter_turn, edit rng) >= 40.0
  }
}

test "wide frames share the requested width with their neighbors, even next to the poles" {
  (width, height, overlap) =
    each((74, 46, 70), (71, 30, 50), (120, 60, 75), (114, 81, 87), (130, 30, 60), (130, 30, 30))
  framing = framing_of(width, height, overlap)
  expect_widths_overlap(framing, lay_out(framing, 20_000) else panic("that isn't too many"))
}

test "a row gets no more directions than cover it, if those share enough of their width" {
  expect columns_of(framing_of(74, 53, 30)) == [1, 5, 7, 7, 7, 5, 1]
  expect columns_of(framing_of(120, 140, 10)) == [1, 4, 1]
}

test "the limit on directions is exact" {
  expect lay_out(framing_of(53, 74, 25), 30) is not none
  expect lay_out(framing_of(53, 74, 25), 29) is none
  expect lay_out(framing_of(1, 1, each(0, 95, 99)), 20_000) is none
}

test "the directions that are added for overlap count toward the limit" {
  expect columns_of(framing_of(120, 60, 75))
    == [1, 10, 10, 11, 12, 12, 13, 13, 13, 12, 12, 11, 10, 10, 1]
  expect lay_out(framing_of(120, 60, 75), 151) is not none
  expect lay_out(framing_of(120, 60, 75), 150) is none

  // 8,309 directions would cover the room.
  expect lay_out(framing_of(170, 2, 53), 20_000) is none
}
