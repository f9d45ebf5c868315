// Writes the lines that the server sends. Each is a word, and then NAME=VALUE fields.
import ./angle { Direction }
import ./plan { Plan }

type Thousandths = Decimal(3)

fn degrees(angle: Int) -> Text { Thousandths.units(angle).text() }

fn angles(direction: Direction) -> Text {
  "yaw={degrees(direction.yaw)} pitch={degrees(direction.pitch)}"
}

fn shot_fields(plan: Plan, shot: Size) -> Text {
  "shot={shot} direction={plan.direction_number(shot)} exposure={plan.exposure(shot).label}"
}

pub fn rows(plan: Plan) -> Text {
  var lines = ""
  for row in plan.rows {
    lines.add("row pitch={degrees(row.pitch)} directions={row.columns}\n")
  }

  lines + "ok rows={plan.rows.size} directions={plan.directions.size} shots={plan.shot_count()}\n"
}

pub fn shots(plan: Plan) -> Text {
  var lines = ""
  for shot in 0..plan.shot_count() {
    lines.add("planned {shot_fields(plan, shot)} {angles(plan.direction(shot))}\n")
  }

  lines + "ok shots={plan.shot_count()}\n"
}
