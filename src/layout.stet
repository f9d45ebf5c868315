// Lays out the directions to shoot: one straight down, rows from the floor to the ceiling with one
// on the horizon, and one straight up.
//
// A frame's *core* is what's left of it after half of the overlap is trimmed from each edge. The
// cores cover the sphere with no holes, so wherever two meet, both frames carry on past the seam by
// half of the overlap. Each row covers a band of pitch, and the two single frames cover the caps.
//
// Near a pole, neighbors in a row are turned against each other, so wide frames can share too
// little of their width though their cores meet. Such a row gets more frames.
import ./angle { Direction, Pitch, Yaw, degree, full_turn, half_turn, quarter_turn, tolerance }
import ./optics { Lens }

part proofs/layout

pub type FieldOfView = Int where degree <= it <= 179 * degree
pub type Overlap = Int where 0 <= it <= 99  // in percent

pub data Framing { lens: Lens, overlap: Overlap }
  where FieldOfView.of(lens.width) is not none and FieldOfView.of(lens.height) is not none

// Returns the narrower lens that would see just a frame's core.
fn Framing.core(self) -> Lens {
  claim 100 * result.width <= @lens.width * (100 - @overlap)
  claim 100 * result.height <= @lens.height * (100 - @overlap)

  Lens { width: trimmed(@lens.width, @overlap), height: trimmed(@lens.height, @overlap) }
}

// This rounds down to an even number, so that each edge is a whole angle from the center.
fn trimmed(field: FieldOfView, overlap: Overlap) -> Int { field * (100 - overlap) / 200 * 2 }

// The radius of the cap that a frame covers when it points at a pole.
fn cap_radius(core: Lens) -> Int { min(core.width, core.height) / 2 - tolerance }

// The lowest pitch at which the top row overlaps the ceiling's frame as requested. The row meets
// that frame from all around, so its narrower side is the one that counts.
fn Framing.lowest_top_pitch(self) -> Int {
  side = min(@lens.width, @lens.height)
  shared = min(@overlap * @lens.height, 100 * side)
  quarter_turn - (50 * (@lens.height + side) - shared) / 100 + 2 * tolerance
}

type Columns = Int where 1 <= it <= full_turn

pub data Row { pitch: Pitch, columns: Columns }

fn Row.yaw(self, column: Int) -> Yaw {
  require 0 <= column < @columns

  column * full_turn / @columns
}

// Whether each of a row's frames is at most `step` from the next, all the way around.
spec fn steps_at_most(row: Row, step: Int) -> Bool {
  row.yaw(0) + full_turn - row.yaw(row.columns - 1) <= step
    and every column in 1..row.columns { row.yaw(column) - row.yaw(column - 1) <= step }
}

// Whether neighbors share the requested part of their width in a row of that many frames. Yaws are
// rounded, so the steps between them may have two sizes.
fn Framing.overlaps_in_row(self, pitch: Pitch, columns: Columns) -> Bool {
  @overlaps_at(pitch, full_turn.ceil_div(columns)) and @overlaps_at(pitch, full_turn / columns)
}

fn Framing.overlaps_at(self, pitch: Int, step: Int) -> Bool {
  @lens.shares_width(pitch, step, @overlap)
}

// Whether each of a row's frames overlaps the next as requested, all the way around.
spec fn overlaps_all_around(framing: Framing, row: Row) -> Bool {
  framing.overlaps_at(row.pitch.abs(), row.yaw(0) + full_turn - row.yaw(row.columns - 1))
    and every column in 1..row.columns {
      framing.overlaps_at(row.pitch.abs(), row.yaw(column) - row.yaw(column - 1))
    }
}

// Whether a frame that's `distance` from a pole overlaps the pole's frame by the requested share of
// its height, or spans all of it, even if each is off by the tolerance.
spec fn overlaps_pole(framing: Framing, distance: Int) -> Bool {
  every side in [framing.lens.width, framing.lens.height] {
    50 * (framing.lens.height + side) - 100 * (distance + 2 * tolerance)
      >= min(framing.overlap * framing.lens.height, 100 * side)
  }
}

pub type Layout { pub readonly framing: Framing, half_band: Int, pub readonly rows: List<Row> }
  // The rows run from straight down to straight up.
  claim @rows.size >= 3
  claim @rows[0].pitch == -quarter_turn and @rows[@rows.size - 1].pitch == quarter_turn
  claim every i in 1..@rows.size { @rows[i - 1].pitch < @rows[i].pitch }

  // Neighboring rows overlap as requested, even if each is off by the tolerance.
  claim every i in 1..@rows.size {
    100 * (@rows[i].pitch - @rows[i - 1].pitch + 2 * tolerance)
      <= (100 - @framing.overlap) * @framing.lens.height
  }

  // That goes for a pole's frame too, from whichever side the next row meets it.
  claim overlaps_pole(@framing, @rows[1].pitch - @rows[0].pitch)
  claim overlaps_pole(@framing, @rows[@rows.size - 1].pitch - @rows[@rows.size - 2].pitch)

  // Neighbors in a row share the requested part of their width.
  claim every i in 1..@rows.size - 1 { overlaps_all_around(@framing, @rows[i]) }

  // The bands meet each other and the caps.
  claim every i in 2..@rows.size - 1 { @rows[i].pitch - @rows[i - 1].pitch <= 2 * @half_band }
  claim @rows[1].pitch - @half_band <= cap_radius(@framing.core()) - quarter_turn
  claim @rows[@rows.size - 2].pitch + @half_band >= quarter_turn - cap_radius(@framing.core())

  // The cores of a row's frames meet across its whole band, even if each is off by the tolerance.
  claim every i in 1..@rows.size - 1 {
    steps_at_most(
      @rows[i],
      2 * (@framing.core().yaw_reach(@rows[i].pitch.abs(), @half_band) - tolerance),
    )
  }

  // Rows thin out toward the ceiling and the floor.
  claim every i in 1..@rows.size {
    if @rows[i].pitch > 0 {
      @rows[i].columns <= @rows[i - 1].columns
    } else {
      @rows[i].columns >= @rows[i - 1].columns
    }
  }

// How much of the core's height a band may take, in percent. With a wide lens, more rows can need
// fewer frames, because they use less of the sagging corners.
const band_shares = [100, 95, 90, 80, 70, 60, 50]

// Returns the smallest layout that it finds, or none if that has more than `max_directions`.
pub fn lay_out(framing: Framing, max_directions: Size) -> Layout? {
  claim if result is some(layout) { layout.framing == framing }

  core = framing.core()
  if cap_radius(core) <= 0 { return none }

  var best: Layout? = none, limit: Int = max_directions
  for share in band_shares {
    half_band = ((core.height / 2 - tolerance) * share).ceil_div(100)
    levels_to_cap = ((quarter_turn - cap_radius(core)) / half_band + 1) / 2
    levels = max(levels_to_cap, framing.lowest_top_pitch().ceil_div(2 * half_band))
    layout = with_levels(framing, levels, limit) else continue
    limit = layout.direction_count() - 1
    best = layout
  }

  best
}

// Lays out `levels` rows on each side of the horizon's. Returns none if they can't cover the
// sphere with `max_directions` frames.
fn with_levels(framing: Framing, levels: Int, max_directions: Int) -> Layout? {
  require 0 <= levels <= quarter_turn
  require levels > 0 or framing.lowest_top_pitch() <= 0
  claim if result is some(layout) { layout.framing == framing }

  core = framing.core()
  cap_edge = max(quarter_turn - cap_radius(core), edge_for_top(levels, framing.lowest_top_pitch()))
  half_band = cap_edge / (2 * levels + 1) + 1
  if cap_edge >= quarter_turn or half_band < 2 or half_band + tolerance > core.height / 2 {
    return none
  }

  upper =
    try upper_rows(framing, level_pitches(levels, cap_edge, half_band), half_band, max_directions)
  rows = List.filled_by(2 * levels + 3, i => mirrored_row(upper, i - levels - 1))
  prove every i in 1..rows.size - 1 {
    steps_at_most(rows[i], 2 * (core.yaw_reach(rows[i].pitch.abs(), half_band) - tolerance))
  } by {
    spreads_evenly(rows[i], core.yaw_reach(rows[i].pitch.abs(), half_band) - tolerance)
  }

  prove every i in 1..rows.size - 1 { overlaps_all_around(framing, rows[i]) } by {
    every_step_overlaps(framing, rows[i])
  }

  Layout { framing, half_band, rows }
}

// Returns the lowest `cap_edge` that puts the middle of the top band at `pitch` or above.
fn edge_for_top(levels: Int, pitch: Int) -> Int {
  require levels > 0 or (levels == 0 and pitch <= 0)
  claim 2 * levels * result >= (2 * levels + 1) * pitch

  if pitch <= 0 { 0 } else { pitch + pitch.ceil_div(2 * levels) }
}

// Splits the pitches within `cap_edge` of the horizon into equal bands, and returns the middles of
// the horizon's band and those above it.
fn level_pitches(levels: Int, cap_edge: Int, half_band: Int) -> List<Pitch> {
  proved require 0 <= levels and cap_edge < quarter_turn
  proved require half_band == cap_edge / (2 * levels + 1) + 1 and half_band >= 2
  claim result.size == levels + 1 and result[0] == 0
  claim every i in 1..result.size { 0 < result[i] - result[i - 1] <= 2 * half_band }
  claim every pitch in result { 0 <= pitch < quarter_turn }
  claim result[levels] + half_band >= cap_edge
  claim (2 * levels + 1) * (result[levels] + 1) > 2 * levels * cap_edge

  List.filled_by(levels + 1, level => 2 * level * cap_edge / (2 * levels + 1))
}

// Gives the row at each pitch enough columns to cover its band and to overlap as requested, and no
// fewer than the row above it. Returns none if the layout would have more than `max_directions`.
fn upper_rows(
  framing: Framing,
  pitches: [Pitch],
  half_band: Int,
  max_directions: Int,
) -> List<Row>? {
  claim if result is some(rows) {
    rows.size == pitches.size
      and every i in 0..rows.size {
        rows[i].pitch == pitches[i]
          and closes(rows[i].columns, framing.core().yaw_reach(pitches[i], half_band) - tolerance)
          and framing.overlaps_in_row(pitches[i], rows[i].columns)
      }
      and every i in 1..rows.size { rows[i].columns <= rows[i - 1].columns }
  }

  core = framing.core()
  var rows = List.filled(pitches.size, Row { pitch: 0, columns: 1 })
  var columns: Columns = 1, total = 2
  for level, pitch in reverse pitches {
    invariant every i in level..rows.size {
      rows[i].pitch == pitches[i]
        and rows[i].columns <= columns
        and closes(rows[i].columns, core.yaw_reach(pitches[i], half_band) - tolerance)
        and framing.overlaps_in_row(pitches[i], rows[i].columns)
    }

    invariant every i in level + 1..rows.size { rows[i].columns <= rows[i - 1].columns }

    reach = core.yaw_reach(pitch, half_band) - tolerance
    if reach <= 0 { return none }

    fewest = max(columns, half_turn.ceil_div(reach))
    columns = try framing.columns_to_overlap(pitch, fewest, max_directions - total)
    total += if level == 0 { columns } else { 2 * columns }
    if total > max_directions { return none }
    rows[level] = Row { pitch, columns }
  }

  rows
}

// Returns the fewest columns in that range whose frames overlap as requested. Each count is tried,
// since more can share less: frames that face each other across a pole line up again.
fn Framing.columns_to_overlap(self, pitch: Pitch, fewest: Columns, most: Int) -> Columns? {
  claim if result is some(columns) { columns >= fewest and @overlaps_in_row(pitch, columns) }

  for columns in fewest..=min(most, full_turn) {
    if @overlaps_in_row(pitch, columns) { return columns }
  }

  none
}

// Whether that many frames, which each reach so far to both sides, are enough for a full turn.
spec fn closes(columns: Int, reach: Int) -> Bool { columns * reach >= half_turn }

// Returns the row that is `level` rows above the horizon's, or below it if that's negative.
fn mirrored_row(upper: [Row], level: Int) -> Row {
  row = upper.get(level.abs()) else Row { pitch: quarter_turn, columns: 1 }
  Row { ..row, pitch: if level < 0 { -row.pitch } else { row.pitch } }
}

fn Layout.direction_count(self) -> Int { @rows.sum(row => row.columns) }

// Lists the directions in the order that they're shot. Yaw and pitch only ever go forward, which
// keeps the gears' slack taken up.
pub fn Layout.directions(self) -> List<Direction> {
  claim result.size == @rows.sum(row => row.columns)
  claim every row in @rows {
    every direction in row.directions() { result.has(direction) }
  }

  // No direction is listed twice.
  claim goes_forward(result)

  proof rows_are_listed(@rows)
  @rows.flat_map(row => row.directions())
}

fn Row.directions(self) -> List<Direction> {
  claim never panics
  claim result.size == @columns
  claim every column, direction in result {
    direction.yaw == @yaw(column) and direction.pitch == @pitch
  }

  claim goes_forward(result)

  List.filled_by(@columns, column => Direction { yaw: @yaw(column), pitch: @pitch })
}

spec fn goes_forward(directions: [Direction]) -> Bool {
  every j in 0..directions.size {
    every i in 0..j { comes_before(directions[i], directions[j]) }
  }
}

spec fn comes_before(a: Direction, b: Direction) -> Bool {
  a.pitch < b.pitch or (a.pitch == b.pitch and a.yaw < b.yaw)
}

// Whether the core of a frame aimed at `aim` reaches `point`, even if it's off by the tolerance.
spec fn Layout.reaches(self, aim: Direction, point: Direction) -> Bool {
  core = @framing.core()
  rise = (point.pitch - aim.pitch).abs()
  turn = (point.yaw - aim.yaw).abs()
  if aim.pitch.abs() == quarter_turn {
    2 * (rise + tolerance) <= min(core.width, core.height)
  } else {
    rise <= @half_band
      and min(turn, full_turn - turn) + tolerance <= core.yaw_reach(aim.pitch.abs(), @half_band)
  }
}

// Every point of the room is in the core of a frame that is shot.
pub proof fn leaves_no_hole(layout: Layout, point: Direction) {
  claim any aim in layout.directions() { layout.reaches(aim, point) }

  if point.pitch.abs() >= quarter_turn - cap_radius(layout.framing.core()) {
    pole_reaches(layout, point)
  } else {
    row_reaches(layout, band_with(layout, point.pitch, layout.rows.size - 2), point)
  }
}
