// A Watcher plays the app. It knows only the lines that it's sent, and checks the rules against
// each one.
import ./mount { Damping, Slack, Wobble }
import ./session { Session, exchange, field, number }

type Watcher {
  buffer_size: Int,
  battery: Int,
  damping: Int,
  planned: Map<Text, (F64, F64)> = Map(),   // the yaw and pitch for each direction and exposure
  frames: Map<Text, (Text, Text)> = Map(),  // each frame's direction and exposure, and its status
  state: Text = "ready",
  was_shaken: Bool = false,
  aimed_at: Text = "",  // the direction of the last move
  opened_at: F64 = 0.0,
  unsettled_until: F64 = 0.0,
  listing: Map<Text, Text> = Map(),  // what `frames` should say of each frame
  past: List<Text> = [],             // what `events` should say of each event
}

// Half a microsecond, which allows for floats and not for a wrong time.
const rounding = 0.5e-6

type Few = Int where 0 <= it <= 20
type Step = wait(Few) | pause | resume | bump(Few) | retake(Few) | retake_direction(Few)

fn Step.line(self) -> Text {
  match self {
    :wait(n) => "advance {(F64(n * n) * 0.037).to_fixed(3)}"
    :pause => "pause"
    :resume => "resume"
    :bump(n) => "bump {(F64(n * n) * 0.005).to_fixed(3)}"
    :retake(n) => "retake {n}"
    :retake_direction(n) => "retake direction={n % 6}"
  }
}

fn shot_in(line: Str) -> Text { "{field(line, "direction")} {field(line, "exposure")}" }

fn Watcher.statuses(self, shot: Str) -> List<Text> {
  @frames.values().filter(frame => frame.0 == shot).map(frame => frame.1)
}

fn Watcher.count(self, status: Str) -> Int { @frames.count((_, frame) => frame.1 == status) }

// Works out how soon a wobble could die down. A bump may come just as a swing ends.
fn Watcher.see_wobble(edit self, line: Str) {
  var wobble = (number(line, "wobble") * 1000.0).round()
  @unsettled_until = number(line, "time") - if line.starts_with("event bumped") { 0.1 } else { 0.0 }
  while wobble > 20.0 {
    wobble = (wobble * F64(100 - @damping) / 100.0).floor()
    @unsettled_until += 0.1
  }
}

fn Watcher.see(edit self, line: Str) {
  if line.strip_prefix("event ") is some(rest) {
    expect rest.ends_with(" seq={@past.size}")
    @past.push("past {rest}\n")
  }

  match line.words().list() {
    ["planned", ..] => @planned[shot_in(line)] = (number(line, "yaw"), number(line, "pitch"))
    ["event", "state", ..] => {
      @state = field(line, "state")
      if @state == "finished" {
        for shot, _ in @planned {
          expect @statuses(shot).count(status => status == "good") == 1
        }
      }
    }
    ["event", "moving", ..] => {
      expect @state == "shooting" and @count("open") == 0
      @aimed_at = field(line, "direction")
      expect @planned.get("{@aimed_at} 1") == (number(line, "yaw"), number(line, "pitch"))
    }
    ["event", "settling", ..] => @see_wobble(line)
    ["event", "buffer_full", ..] => expect @count("saving") == @buffer_size
    ["event", "bumped", ..] => {
      @was_shaken = @was_shaken or number(line, "wobble") > 0.02
      @see_wobble(line)
    }
    ["event", "shutter", ..] => {
      expect @state == "shooting" and @count("open") == 0
      expect @count("saving") < @buffer_size and @frames.size < @battery
      @opened_at = number(line, "time")
      expect field(line, "direction") == @aimed_at and @opened_at > @unsettled_until - rounding
      expect @statuses(shot_in(line)).all(status => status is "blurred" | "lost" | "rejected")
      @frames[field(line, "frame")] = (shot_in(line), "open")
      @was_shaken = false
    }
    ["event", "frame", ..] => @see_frame(line)
    else => {}
  }
}

fn Watcher.see_frame(edit self, line: Str) {
  (shot, before) = @frames.get(field(line, "frame")) else panic("its shutter never opened")
  status = field(line, "status")
  expect shot == shot_in(line)
  match before {
    "open" => {
      expect status == if @was_shaken { "blurred" } else { "saving" }
      expect number(line, "opened") == @opened_at
      expect (number(line, "time") - @opened_at - number(line, "exposure")).abs() < rounding
    }
    "saving" => expect status is "good" | "lost"
    else => expect before == "good" and status == "rejected"
  }

  (yaw, pitch) = @planned.get(shot) else panic("that wasn't planned")
  expect (number(line, "yaw") - yaw).abs() < 0.0205
    and (number(line, "pitch") - pitch).abs() < 0.0205
  if status != "blurred" { expect number(line, "wobble") <= 0.02 }
  @frames[field(line, "frame")] = (shot, status)
  words = line.words().list()
  @listing[field(line, "frame")] = "taken {words[3..words.size - 1].join(" ")}\n"
}

// What the app is told when it asks has to agree with the events that it was sent.
fn Watcher.compare(self, status: Str, frames: Str) {
  expect frames == @listing.values().join("") + "ok frames={@listing.size}\n"
  expect field(status, "state") == @state
  expect (field(status, "head") == "exposing") == (@count("open") == 1)
  spoiled = @count("blurred") + @count("lost") + @count("rejected")
  expect status.ends_with(
    " buffered={@count("saving")} good={@count("good")} spoiled={spoiled} shots={@planned.size}\n"
  )
}

// Works out what retaking a direction should do, from what the app had been sent before it.
fn Watcher.check_retake(self, direction: Str, rejected: [Text], reply: Str) {
  good =
    @frames.filter((_, frame) => frame.0.starts_with("{direction} ") and frame.1 == "good").keys()
  is_blurring = @count("open") == 1 and @was_shaken
  wasted = @count("blurred") + @count("lost") + @count("rejected") + if is_blurring { 1 } else { 0 }
  if good.size < 3 {
    advice = if @state == "battery_empty" { "the battery ran out" } else { "wait" }
    expect reply.starts_with("error direction_not_done {advice} ")
  } else if @planned.size + wasted + 3 > @battery {
    expect reply.starts_with("error battery_empty ")
  } else {
    expect rejected == good and reply.ends_with("\nok rejected=3\n")
  }
}

// Shoots a panorama with those steps along the way, and then leaves it time to end.
fn Watcher.play(edit self, settings: Str, steps: [Step]) {
  var session = Session()
  _ = exchange(
    edit session,
    "rig buffer={@buffer_size} battery={@battery} damping={@damping} {settings}",
  )
  _ = exchange(edit session, "plan fov=120x140 overlap=10 exposures=0.01,1,0.25")
  var before = ""
  script: List<Text> = ["shots", "start"]
  for request in script + steps.map(step => step.line()) + ["resume", "advance 3600"] {
    lines = exchange(edit session, request)
    rejected = lines.lines().filter(line => line.contains("status=rejected"))
    if request.strip_prefix("retake direction=") is some(direction) {
      @check_retake(direction, rejected.map(line => field(line, "frame")), lines)
    } else {
      for line in rejected { expect request == "retake {field(line, "frame")}" }
    }

    for line in lines.lines() { @see(line) }
    (status, frames) = (exchange(edit session, "status"), exchange(edit session, "frames"))
    @compare(status, frames)
    if lines.contains("error ") { expect lines.lines().size == 1 and status + frames == before }
    before = status + frames
  }

  if @state == "battery_empty" {
    for direction in 0..6 {
      @check_retake("{direction}", [], exchange(edit session, "retake direction={direction}"))
    }
  }

  for from in [0, @past.size / 2] {
    expect exchange(edit session, "events {from}")
      == @past[from..].join("") + "ok next={@past.size}\n"
  }
}

test "an app sees the rules hold, and the panorama finish" (
  steps: List<Step>,
  trouble: Few,
  seed: Int,
) {
  var watcher = Watcher { buffer_size: 1 + trouble % 3, battery: 50_000, damping: 30 }
  watcher.play("bumps={trouble} card_errors={2 * trouble} seed={seed}", steps)
  expect watcher.state == "finished"
  expect watcher.planned.size == 18 and watcher.count("good") == 18
}

test "on any mount, a panorama finishes or uses up its battery" (
  steps: List<Step>,
  slack: Slack,
  wobble: Wobble,
  damping: Damping,
  spare: Few,
) {
  var watcher = Watcher { buffer_size: 2, battery: 17 + spare, damping }
  watcher.play("slack={slack}e-3 wobble={wobble}e-3 card_errors=20", steps)
  if watcher.count("good") == 18 {
    expect watcher.state == "finished"
  } else {
    expect watcher.state == "battery_empty" and watcher.frames.size == watcher.battery
  }
}
