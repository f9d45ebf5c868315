// The lemmas behind layout.stet's claims about its rows and its list of directions.
part of layout

proof fn spreads_evenly(row: Row, reach: Int) {
  require closes(row.columns, reach)
  claim steps_at_most(row, 2 * reach)
}

proof fn every_step_overlaps(framing: Framing, row: Row) {
  require framing.overlaps_in_row(row.pitch.abs(), row.columns)
  claim overlaps_all_around(framing, row)
}

proof fn rows_are_listed(rows: [Row]) {
  require every i in 1..rows.size { rows[i - 1].pitch < rows[i].pitch }

  spec listed = rows.flat_map(row => row.directions())
  claim listed.size == rows.sum(row => row.columns)
  claim every row in rows {
    every direction in row.directions() { listed.has(direction) }
  }

  claim goes_forward(listed)
  claim every direction in listed {
    rows.size > 0 and direction.pitch <= rows[rows.size - 1].pitch
  }

  if rows.last() is some(top) {
    below = rows[..rows.size - 1]
    rows_are_listed(below)
  }
}

proof fn pole_reaches(layout: Layout, point: Direction) {
  require point.pitch.abs() >= quarter_turn - cap_radius(layout.framing.core())
  claim any aim in layout.directions() { layout.reaches(aim, point) }

  pole = layout.rows[if point.pitch < 0 { 0 } else { layout.rows.size - 1 }]
  aim = pole.directions()[0]
  prove layout.directions().has(aim) and layout.reaches(aim, point)
}

// A point in a row's band is reached by the frame on one side of it or the other.
proof fn row_reaches(layout: Layout, at: Int, point: Direction) {
  require 1 <= at < layout.rows.size - 1
  require (point.pitch - layout.rows[at].pitch).abs() <= layout.half_band
  claim any aim in layout.directions() { layout.reaches(aim, point) }

  row = layout.rows[at]
  reach = layout.framing.core().yaw_reach(row.pitch.abs(), layout.half_band) - tolerance
  prove steps_at_most(row, 2 * reach)

  column = column_before(row, point.yaw, row.columns - 1)
  next = if column + 1 < row.columns { column + 1 } else { 0 }
  left = row.directions()[column]
  right = row.directions()[next]
  prove if next > 0 { row.yaw(next) - row.yaw(next - 1) <= 2 * reach }
  prove layout.directions().has(left) and layout.directions().has(right)

  // They're at most two reaches apart, so the nearer one is close enough.
  prove layout.reaches(left, point) or layout.reaches(right, point)
}

// The highest row, up to `top`, whose band has that pitch.
spec fn band_with(layout: Layout, pitch: Int, top: Int) -> Int {
  require 1 <= top < layout.rows.size - 1
  require layout.rows[1].pitch - layout.half_band
    <= pitch
    <= layout.rows[top].pitch + layout.half_band
  claim 1 <= result <= top and (pitch - layout.rows[result].pitch).abs() <= layout.half_band

  if pitch >= layout.rows[top].pitch - layout.half_band {
    top
  } else {
    band_with(layout, pitch, top - 1)
  }
}

// The last column, up to `last`, that isn't past that yaw.
spec fn column_before(row: Row, yaw: Yaw, last: Int) -> Int {
  require 0 <= last < row.columns
  claim 0 <= result <= last and row.yaw(result) <= yaw
  claim result == last or yaw < row.yaw(result + 1)

  if row.yaw(last) <= yaw { last } else { column_before(row, yaw, last - 1) }
}
