// Writes the lines that the server sends. Each is a word or two, and then NAME=VALUE fields.
import ./album { Frame }
import ./angle { Direction }
import ./head { Event, Head }
import ./plan { Plan }
import ./refusal { Refusal }
import ./rig { Rig }
import ./units { degrees, seconds }

fn angles(direction: Direction) -> Text {
  "yaw={degrees(direction.yaw)} pitch={degrees(direction.pitch)}"
}

fn shot_fields(plan: Plan, shot: Size) -> Text {
  "shot={shot} direction={plan.direction_number(shot)} exposure={plan.exposure(shot).label}"
}

fn frame_fields(plan: Plan, number: Size, frame: Frame) -> Text {
  capture = frame.capture
  "frame={number} status={frame.status.name} {shot_fields(plan, capture.shot)}"
    + " yaw={degrees(capture.yaw)} pitch={degrees(capture.pitch)}"
    + " wobble={degrees(capture.wobble)} opened={seconds(capture.opened_at)}"
}

pub fn error(reason: Refusal) -> Text { "error {reason.code()} {reason.advice}\n" }

pub fn rows(plan: Plan) -> Text {
  var lines = ""
  for row in plan.layout.rows {
    lines.add("row pitch={degrees(row.pitch)} directions={row.columns}\n")
  }

  row_count = plan.layout.rows.size
  lines + "ok rows={row_count} directions={plan.directions.size} shots={plan.shot_count()}\n"
}

pub fn shots(plan: Plan) -> Text {
  var lines = ""
  for shot in 0..plan.shot_count() {
    lines.add("planned {shot_fields(plan, shot)} {angles(plan.direction(shot))}\n")
  }

  lines + "ok shots={plan.shot_count()}\n"
}

pub fn frames(head: Head) -> Text {
  var lines = ""
  for number, frame in head.album.frames {
    lines.add("taken {frame_fields(head.plan, number, frame)}\n")
  }

  lines + "ok frames={head.album.frames.size}\n"
}

pub fn settings(chosen: Rig) -> Text {
  Rig { mechanics, electronics, bumps, card_errors, battery, seed } = chosen
  "ok slack={degrees(mechanics.slack)} slew={degrees(mechanics.slew)}"
    + " wobble={degrees(mechanics.wobble)} damping={mechanics.damping}"
    + " buffer={electronics.buffer} write_time={seconds(electronics.write_time)}"
    + " bumps={bumps} card_errors={card_errors} battery={battery} seed={seed}\n"
}

fn activity(head: Head) -> Str {
  if head.mount.is_moving { return "moving" }
  if head.camera.shutter is not none { return "exposing" }
  if head.mount.is_settled() { "still" } else { "settling" }
}

pub fn status(head: Head) -> Text {
  good = head.album.frames.count(frame => frame.status is :good)
  spoiled = head.album.frames.count(frame => frame.status.is_spoiled)
  "ok state={head.state.name} time={seconds(head.now)} head={activity(head)}"
    + " wobble={degrees(head.mount.wobble)} buffered={head.camera.buffer.size}"
    + " good={good} spoiled={spoiled} shots={head.plan.shot_count()}\n"
}

// Writes a line for each event, beginning with `word`. They're numbered from `first`.
pub fn events(word: Str, plan: Plan, happened: [Event], first: Int) -> Text {
  var lines = ""
  for offset, event in happened {
    lines.add("{word} {event_fields(plan, event)} seq={first + offset}\n")
  }

  lines
}

fn event_fields(plan: Plan, happened: Event) -> Text {
  time = "time={seconds(happened.at)}"
  match happened.what {
    :moving(shot) => {
      "moving {time} direction={plan.direction_number(shot)} {angles(plan.direction(shot))}"
    }
    :settling(wobble) => "settling {time} wobble={degrees(wobble)}"
    :bumped(wobble) => "bumped {time} wobble={degrees(wobble)}"
    :buffer_full => "buffer_full {time}"
    :shutter(number, shot) => "shutter {time} frame={number} {shot_fields(plan, shot)}"
    :frame(number, frame) => "frame {time} {frame_fields(plan, number, frame)}"
    :entered(state) => "state {time} state={state.name}"
  }
}
