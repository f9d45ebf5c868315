import ./mount { Damping, Slack, Wobble }

// Each has six directions, with one, two or three exposures.
const six_shot_plan = "plan fov=120x140 overlap=10 exposures=1/100"
const twelve_shot_plan = "plan fov=120x140 overlap=10 exposures=1/100,1"
const eighteen_shot_plan = "plan fov=120x140 overlap=10 exposures=1/100,1/25,1/5"

// Returns the events that the command leads to, and then its reply.
fn Session.send(edit self, line: Str) -> Text {
  reply = @run(command.parse(line))
  var events = ""
  while @next_events() is some(lines) { events.add(lines) }
  events + reply
}

test "a plan lists its rows, and then its shots" {
  var session = Session()
  expect session.send("shots") == "error no_plan send plan first\n"
  expect session.send("plan fov=53x74 overlap=25 exposures=1/60,1/4").lines() == [
    "row pitch=-90.000 directions=1",
    "row pitch=-46.763 directions=9",
    "row pitch=0.000 directions=10",
    "row pitch=46.763 directions=9",
    "row pitch=90.000 directions=1",
    "ok rows=5 directions=30 shots=60",
  ]

  shots = session.send("shots")
  expect shots.lines()[5] == "planned shot=5 direction=2 exposure=1/4 yaw=40.000 pitch=-46.763"
  expect shots.lines()[59..]
    == ["planned shot=59 direction=29 exposure=1/4 yaw=0.000 pitch=90.000", "ok shots=60"]
}

test "a plan with too many shots is refused, and the last plan is kept" {
  var session = Session()
  expect session.send("plan fov=3x3 overlap=30 exposures=1").contains("\nok ")
  before = session.send("shots")
  expect session.send("plan fov=3x3 overlap=30 exposures=1,2,3").starts_with("error too_many_shots")
  expect session.send("shots") == before
}

test "a frame is reported at each stage" {
  var session = Session()
  _ = session.send("plan fov=120x140 overlap=10 exposures=1/100")
  expect session.send("start").lines() == [
    "event state time=0.000000 state=shooting seq=0",
    "event moving time=0.000000 direction=0 yaw=0.000 pitch=-90.000 seq=1",
    "ok",
  ]

  shot = "shot=0 direction=0 exposure=1/100"
  capture = "{shot} yaw=0.006 pitch=-89.999 wobble=0.014 opened=2.613333"
  expect session.send("advance 3.7").lines() == [
    "event settling time=1.513333 wobble=0.800 seq=2",
    "event shutter time=2.613333 frame=0 {shot} seq=3",
    "event frame time=2.623333 frame=0 status=saving {capture} seq=4",
    "event moving time=2.623333 direction=1 yaw=0.000 pitch=0.000 seq=5",
    "event frame time=3.623333 frame=0 status=good {capture} seq=6",
    "ok time=3.700000",
  ]
  expect session.send("frames") == "taken frame=0 status=good {capture}\nok frames=1\n"
  expect session.send("status").starts_with("ok state=shooting time=3.700000 head=moving ")
}

test "a panorama can be replaced once it's finished, but not while it's being shot" {
  var session = Session()
  expect session.send("status") == "ok state=idle\n"
  expect session.send("start").starts_with("error no_plan ")
  _ = session.send(twelve_shot_plan)
  expect session.send("advance 1").starts_with("error wrong_state ")
  _ = session.send("start")
  expect session.send(each("start", twelve_shot_plan)).starts_with("error wrong_state ")

  _ = session.send("advance 60")
  expect session.send("status")
    == "ok state=finished time=60.000000 head=still wobble=0.000 buffered=0 good=12 spoiled=0 shots=12\n"
  _ = session.send(twelve_shot_plan)
  expect session.send("status").starts_with("ok state=ready time=0.000000 ")
}

test "a paused panorama is kept until it's resumed or canceled" {
  var session = Session()
  _ = session.send(twelve_shot_plan)
  expect session.send(each("pause", "resume")).starts_with("error wrong_state ")
  _ = session.send("start")
  expect session.send("pause") == "event state time=0.000000 state=paused seq=2\nok\n"
  expect session.send(twelve_shot_plan).starts_with("error wrong_state ")
  expect session.send("resume") == "event state time=0.000000 state=shooting seq=3\nok\n"
  expect session.send("cancel") == "ok\n"
  expect session.send("status") == "ok state=idle\n"
}

test "a retake is reported as a rejected frame" {
  var session = Session()
  for line in [twelve_shot_plan, "start", "advance 60"] { _ = session.send(line) }
  expect session.send("retake 3").starts_with("event frame time=60.000000 frame=3 status=rejected ")
  expect session.send("retake 3").starts_with("error frame_not_good ")
  expect session.send("advance 60").contains(" frame=12 status=good shot=3 ")
}

test "a bump is reported, and so is the frame that it blurs" {
  var session = Session()
  for line in [twelve_shot_plan, "start", "advance 3"] { _ = session.send(line) }
  expect session.send("bump 0.5") == "event bumped time=3.000000 wobble=0.504 seq=6\nok\n"
  expect session.send("advance 1").contains(" frame=1 status=blurred shot=1 ")
}

test "rig changes only the settings that it names" {
  var session = Session()
  expect session.send("rig")
    == "ok slack=0.400 slew=60.000 wobble=0.800 damping=30 buffer=6 write_time=1.000000"
      + " bumps=0 card_errors=0 battery=50000 seed=1\n"

  mechanics = "slack=1.000 slew=2.000 wobble=3.000 damping=4"
  others = "buffer=5 write_time=6.000000 bumps=7 card_errors=8 battery=9 seed=-10"
  _ = session.send("rig {mechanics}")
  expect session.send("rig {others}") == "ok {mechanics} {others}\n"
}

test "a rig takes effect at the next plan" {
  var session = Session()
  for line in [twelve_shot_plan, "rig battery=3", "start"] { _ = session.send(line) }
  expect session.send("advance 60").contains("state=finished")
  for line in [twelve_shot_plan, "start"] { _ = session.send(line) }
  expect session.send("advance 60").contains("state=battery_empty")
}

test "cancel keeps the rig" {
  var session = Session()
  settings = session.send("rig battery=3")
  for line in [twelve_shot_plan, "start", "cancel"] { _ = session.send(line) }
  expect session.send("rig") == settings
}

test "status says what the head is doing" {
  (time, activity) = each((1, "moving"), (2, "settling"), (3, "exposing"), (60, "still"))
  var session = Session()
  for line in [twelve_shot_plan, "start", "advance {time}"] { _ = session.send(line) }
  expect field(session.send("status"), "head") == activity
}

test "a seed repeats a panorama, however its time is cut up" {
  var whole = Session(), sliced = Session()
  for line in ["rig bumps=20 card_errors=20 seed=5", twelve_shot_plan, "start"] {
    expect whole.send(line) == sliced.send(line)
  }

  _ = whole.send("advance 111")
  for _ in 0..300 { _ = sliced.send("advance 0.37") }
  expect whole.send("frames") == sliced.send("frames")
}

test "random bumps keep their rate, leave quiet spells, and repeat" {
  var session = Session(), twin = Session(), times = List<F64>()
  setup: List<Text> = ["rig bumps=10", "plan fov=120x140 overlap=10 exposures=600", "start"]
  for request in setup + List.filled(10, "advance 3600") {
    lines = session.send(request)
    expect lines == twin.send(request)
    for line in lines.lines() {
      if line.starts_with("event bumped ") { times.push(number(line, "time")) }
    }
  }

  gaps = List.filled_by(times.size - 1, i => times[i + 1] - times[i])
  expect 5600 <= times.size <= 6400
  expect 6 * gaps.size <= 100 * gaps.count(gap => gap > 15.0) <= 11 * gaps.size
}

test "an exposure that's much longer than the average gap between bumps gets its chance" {
  var session = Session()
  for line in ["rig bumps=10", "plan fov=53x74 overlap=25 exposures=1/4,2,15", "start"] {
    _ = session.send(line)
  }

  for _ in 0..212 {
    _ = session.run(:advance(1h))
    while session.run_batch() is not none {}
  }

  status = session.send("status")
  expect field(status, "state") == "finished"
  expect field(status, "good") == "90" and field(status, "shots") == "90"
}

test "events repeats what happened from a number on, with each frame's status as it was" {
  var session = Session()
  for line in [six_shot_plan, "start", "advance 63"] { _ = session.send(line) }
  past = session.send("events 4")
  expect past.starts_with("past frame time=2.623333 frame=0 status=saving ")
  expect past.lines()[27..] == ["past state time=16.673333 state=finished seq=31", "ok next=32"]
  expect session.send("events 32") == "ok next=32\n"
  beyond = each("33", "9223372036854775807", "99999999999999999999")
  expect session.send("events {beyond}").starts_with("error no_such_event ")
  expect session.send("events 4") == past
}

test "plan and cancel discard the kept events, and the numbering goes on" {
  var session = Session()
  expect session.send("events 0") == "ok next=0\n"
  for line in [six_shot_plan, "start", "advance 63"] { _ = session.send(line) }
  _ = session.send(each("cancel", six_shot_plan))
  expect session.send("events 31")
    == "error events_gone those events are no longer kept, so use status and frames\n"
  expect session.send("events 32") == "ok next=32\n"
  _ = session.send(six_shot_plan)
  expect session.send("start").starts_with("event state time=0.000000 state=shooting seq=32\n")
}

test "a plan that's refused discards no events" {
  var session = Session()
  for line in [six_shot_plan, "start", "advance {each(3, 63)}"] { _ = session.send(line) }
  before = session.send("events 0")
  expect session.send("plan fov=3x3 overlap=30 exposures=1,2,3").starts_with("error ")
  expect session.send("events 0") == before
}

test "the 10,001st event pushes out the first" {
  var session = Session()
  _ = session.send(six_shot_plan)
  for _ in 0..10_001 { _ = session.send("bump 0") }
  expect session.send("events 0").starts_with("error events_gone ")
  past = session.send("events 1")
  expect past.lines()[0] == "past bumped time=0.000000 wobble=0.000 seq=1"
  expect past.lines()[10_000..] == ["ok next=10001"]
}

// Sends the command, and checks that it begins by rejecting those frames. Returns the other lines.
fn Session.send_and_reject(edit self, line: Str, frames: [Int]) -> List<Text> {
  first = @journal.next
  reply = @send(line)
  lines = reply.lines()
  for at, frame in frames {
    expect lines[at].starts_with("event frame ")
    expect lines[at].contains(" frame={frame} status=rejected ")
    expect lines[at].ends_with(" seq={first + at}")
  }

  lines[frames.size..].map(other => copy other)
}

test "a finished panorama retakes a direction, and can then retake it again" {
  var session = Session()
  for line in [eighteen_shot_plan, "start", "advance 60"] { _ = session.send(line) }
  expect session.send_and_reject("retake direction=2", [6, 7, 8]) == [
    "event state time=60.000000 state=shooting seq=71",
    "event moving time=60.000000 direction=2 yaw=90.000 pitch=0.000 seq=72",
    "ok rejected=3",
  ]
  expect session.send("retake direction=2").starts_with("error direction_not_done ")
  expect session.send("advance 60")
    .ends_with("event state time=65.623333 state=finished seq=83\nok time=120.000000\n")
  expect session.send("status").contains(" good=18 spoiled=3 ")

  expect session.send_and_reject("retake direction=2", [18, 19, 20]) == [
    "event state time=120.000000 state=shooting seq=87",
    "event shutter time=120.000000 frame=21 shot=6 direction=2 exposure=1/100 seq=88",
    "ok rejected=3",
  ]
}

test "events repeats what a direction's retake caused" {
  var session = Session()
  for line in [eighteen_shot_plan, "start", "advance 60", "retake direction=2", "advance 60"] {
    _ = session.send(line)
  }

  events =
    session.send("retake direction=2").trim_suffix("ok rejected=3\n").replace("event ", "past ")
  expect session.send("events 84") == events + "ok next=89\n"
}

test "a direction can be retaken once its frames are saved, and waits for the end of the lap" {
  var session = Session()
  for line in [eighteen_shot_plan, "start", "advance 5"] { _ = session.send(line) }
  expect session.send("frames").contains("frame=2 status=saving ")
  expect session.send("retake direction={each(0, 5)}")
    == "error direction_not_done wait until all of that direction's shots have a good frame\n"

  _ = session.send("advance 1")
  expect session.send_and_reject("retake direction=0", [0, 1, 2]) == ["ok rejected=3"]
  events = session.send("advance 60")
  for shot in 0..3 {
    expect events.contains(" frame={18 + shot} status=good shot={shot} ")
  }

  expect events.contains(" time=24.236666 state=finished ")
}

test "a direction's retake leaves a paused head paused" {
  var session = Session()
  for line in [eighteen_shot_plan, "start", "advance 6", "pause"] { _ = session.send(line) }
  expect session.send_and_reject("retake direction=0", [0, 1, 2]) == ["ok rejected=3"]
  events = session.send("advance 60")
  expect not events.contains("event moving ") and not events.contains("event shutter ")

  _ = session.send("resume")
  expect session.send("advance 60").contains(" time=81.923333 state=finished ")
  expect session.send("status").contains(" good=18 spoiled=3 ")
}

test "a direction's frames are rejected in order of number, and not of shot" {
  var session = Session()
  for line in [eighteen_shot_plan, "start", "advance 60"] { _ = session.send(line) }
  expect session.send("retake 3").ends_with("\nok\n")
  expect session.send("retake direction=1").starts_with("error direction_not_done ")
  _ = session.send("advance 60")
  expect session.send_and_reject("retake direction=1", [4, 5, 18]).last() == "ok rejected=3"

  _ = session.send("advance 60")
  status = session.send("status")
  expect field(status, "state") == "finished" and status.contains(" good=18 spoiled=4 ")
}

test "a direction has to be planned and shot before it's retaken" {
  var session = Session()
  _ = session.send(eighteen_shot_plan)
  expect session.send("retake direction=0").starts_with("error direction_not_done ")
  beyond = each("6", "9223372036854775807", "99999999999999999999")
  expect session.send("retake direction={beyond}").starts_with("error no_such_direction ")
  _ = session.send("cancel")
  expect session.send("retake direction={each("0", beyond)}").starts_with("error no_plan ")
}

test "an app isn't told to wait for a direction once the battery is empty" {
  var session = Session()
  for line in ["rig battery=10", eighteen_shot_plan, "start"] { _ = session.send(line) }
  expect session.send("retake direction=3").starts_with("error direction_not_done wait until ")
  expect session.send("advance 600").contains(" state=battery_empty ")
  expect session.send("retake direction=3")
    == "error direction_not_done the battery ran out before that direction was done\n"
}

test "a direction with one exposure still gets a count in its reply" {
  var session = Session()
  for line in [six_shot_plan, "start", "advance 60"] { _ = session.send(line) }
  expect session.send_and_reject("retake direction=5", [5]).last() == "ok rejected=1"
}

// Plays the app. It knows only the lines that it's sent, and checks the rules against each one.
type Watcher {
  buffer_size: Int,
  battery: Int,
  damping: Int,
  planned: Map<Text, (F64, F64)> = Map(),   // the yaw and pitch for each direction and exposure
  frames: Map<Text, (Text, Text)> = Map(),  // each frame's direction and exposure, and its status
  state: Text = "ready",
  was_shaken: Bool = false,
  aimed_at: Text = "",  // the direction of the last move
  opened_at: F64 = 0.0,
  unsettled_until: F64 = 0.0,
  listing: Map<Text, Text> = Map(),  // what `frames` should say of each frame
  past: List<Text> = [],             // what `events` should say of each event
}

// Half a microsecond, which allows for floats and not for a wrong time.
const rounding = 0.5e-6

fn field(line: Str, name: Str) -> Text {
  word = line.words().first_where(each_word => each_word.starts_with("{name}="))
  (word else panic("{line} has no {name}")).trim_prefix("{name}=")
}

fn number(line: Str, name: Str) -> F64 { field(line, name).to_float() else panic("not a number") }

fn shot_in(line: Str) -> Text { "{field(line, "direction")} {field(line, "exposure")}" }

fn Watcher.statuses(self, shot: Str) -> List<Text> {
  @frames.values().filter(frame => frame.0 == shot).map(frame => frame.1)
}

fn Watcher.count(self, status: Str) -> Int { @frames.count((_, frame) => frame.1 == status) }

// Works out how soon a wobble could die down. A bump may come just as a swing ends.
fn Watcher.see_wobble(edit self, line: Str) {
  var wobble = (number(line, "wobble") * 1000.0).round()
  @unsettled_until = number(line, "time") - if line.starts_with("event bumped") { 0.1 } else { 0.0 }
  while wobble > 20.0 {
    wobble = (wobble * F64(100 - @damping) / 100.0).floor()
    @unsettled_until += 0.1
  }
}

fn Watcher.see(edit self, line: Str) {
  if line.strip_prefix("event ") is some(rest) {
    expect rest.ends_with(" seq={@past.size}")
    @past.push("past {rest}\n")
  }

  match line.words().list() {
    ["planned", ..] => @planned[shot_in(line)] = (number(line, "yaw"), number(line, "pitch"))
    ["event", "state", ..] => {
      @state = field(line, "state")
      if @state == "finished" {
        for shot, _ in @planned {
          expect @statuses(shot).count(status => status == "good") == 1
        }
      }
    }
    ["event", "moving", ..] => {
      expect @state == "shooting" and @count("open") == 0
      @aimed_at = field(line, "direction")
      expect @planned.get("{@aimed_at} 1") == (number(line, "yaw"), number(line, "pitch"))
    }
    ["event", "settling", ..] => @see_wobble(line)
    ["event", "buffer_full", ..] => expect @count("saving") == @buffer_size
    ["event", "bumped", ..] => {
      @was_shaken = @was_shaken or number(line, "wobble") > 0.02
      @see_wobble(line)
    }
    ["event", "shutter", ..] => {
      expect @state == "shooting" and @count("open") == 0
      expect @count("saving") < @buffer_size and @frames.size < @battery
      @opened_at = number(line, "time")
      expect field(line, "direction") == @aimed_at and @opened_at > @unsettled_until - rounding
      expect @statuses(shot_in(line)).all(status => status is "blurred" | "lost" | "rejected")
      @frames[field(line, "frame")] = (shot_in(line), "open")
      @was_shaken = false
    }
    ["event", "frame", ..] => @see_frame(line)
    else => {}
  }
}

fn Watcher.see_frame(edit self, line: Str) {
  (shot, before) = @frames.get(field(line, "frame")) else panic("its shutter never opened")
  status = field(line, "status")
  expect shot == shot_in(line)
  match before {
    "open" => {
      expect status == if @was_shaken { "blurred" } else { "saving" }
      expect number(line, "opened") == @opened_at
      expect (number(line, "time") - @opened_at - number(line, "exposure")).abs() < rounding
    }
    "saving" => expect status is "good" | "lost"
    else => expect before == "good" and status == "rejected"
  }

  (yaw, pitch) = @planned.get(shot) else panic("that wasn't planned")
  expect (number(line, "yaw") - yaw).abs() < 0.0205
    and (number(line, "pitch") - pitch).abs() < 0.0205
  if status != "blurred" { expect number(line, "wobble") <= 0.02 }
  @frames[field(line, "frame")] = (shot, status)
  words = line.words().list()
  @listing[field(line, "frame")] = "taken {words[3..words.size - 1].join(" ")}\n"
}

// What the app is told when it asks has to agree with the events that it was sent.
fn Watcher.compare(self, status: Str, frames: Str) {
  expect frames == @listing.values().join("") + "ok frames={@listing.size}\n"
  expect field(status, "state") == @state
  expect (field(status, "head") == "exposing") == (@count("open") == 1)
  spoiled = @count("blurred") + @count("lost") + @count("rejected")
  expect status.ends_with(
    " buffered={@count("saving")} good={@count("good")} spoiled={spoiled} shots={@planned.size}\n"
  )
}

// Works out what retaking a direction should do, from what the app had been sent before it.
fn Watcher.check_retake(self, direction: Str, rejected: [Text], reply: Str) {
  good =
    @frames.filter((_, frame) => frame.0.starts_with("{direction} ") and frame.1 == "good").keys()
  is_blurring = @count("open") == 1 and @was_shaken
  wasted = @count("blurred") + @count("lost") + @count("rejected") + if is_blurring { 1 } else { 0 }
  if good.size < 3 {
    advice = if @state == "battery_empty" { "the battery ran out" } else { "wait" }
    expect reply.starts_with("error direction_not_done {advice} ")
  } else if @planned.size + wasted + 3 > @battery {
    expect reply.starts_with("error battery_empty ")
  } else {
    expect rejected == good and reply.ends_with("\nok rejected=3\n")
  }
}

// Shoots a panorama with those steps along the way, and then leaves it time to end.
fn Watcher.play(edit self, settings: Str, steps: [Step]) {
  var session = Session()
  _ = session.send("rig buffer={@buffer_size} battery={@battery} damping={@damping} {settings}")
  _ = session.send("plan fov=120x140 overlap=10 exposures=0.01,1,0.25")
  var before = ""
  script: List<Text> = ["shots", "start"]
  for request in script + steps.map(step => step.line()) + ["resume", "advance 3600"] {
    lines = session.send(request)
    rejected = lines.lines().filter(line => line.contains("status=rejected"))
    if request.strip_prefix("retake direction=") is some(direction) {
      @check_retake(direction, rejected.map(line => field(line, "frame")), lines)
    } else {
      for line in rejected { expect request == "retake {field(line, "frame")}" }
    }

    for line in lines.lines() { @see(line) }
    (status, frames) = (session.send("status"), session.send("frames"))
    @compare(status, frames)
    if lines.contains("error ") { expect lines.lines().size == 1 and status + frames == before }
    before = status + frames
  }

  if @state == "battery_empty" {
    for direction in 0..6 {
      @check_retake("{direction}", [], session.send("retake direction={direction}"))
    }
  }

  for from in [0, @past.size / 2] {
    expect session.send("events {from}") == @past[from..].join("") + "ok next={@past.size}\n"
  }
}

type Few = Int where 0 <= it <= 20
type Step = wait(Few) | pause | resume | bump(Few) | retake(Few) | retake_direction(Few)

fn Step.line(self) -> Text {
  match self {
    :wait(n) => "advance {(F64(n * n) * 0.037).to_fixed(3)}"
    :pause => "pause"
    :resume => "resume"
    :bump(n) => "bump {(F64(n * n) * 0.005).to_fixed(3)}"
    :retake(n) => "retake {n}"
    :retake_direction(n) => "retake direction={n % 6}"
  }
}

test "an app sees the rules hold, and the panorama finish" (
  steps: List<Step>,
  trouble: Few,
  seed: Int,
) {
  var watcher = Watcher { buffer_size: 1 + trouble % 3, battery: 50_000, damping: 30 }
  watcher.play("bumps={trouble} card_errors={2 * trouble} seed={seed}", steps)
  expect watcher.state == "finished"
  expect watcher.planned.size == 18 and watcher.count("good") == 18
}

test "on any mount, a panorama finishes or uses up its battery" (
  steps: List<Step>,
  slack: Slack,
  wobble: Wobble,
  damping: Damping,
  spare: Few,
) {
  var watcher = Watcher { buffer_size: 2, battery: 17 + spare, damping }
  watcher.play("slack={slack}e-3 wobble={wobble}e-3 card_errors=20", steps)
  if watcher.count("good") == 18 {
    expect watcher.state == "finished"
  } else {
    expect watcher.state == "battery_empty" and watcher.frames.size == watcher.battery
  }
}
