// Each has six directions, with one, two or three exposures.
const six_shot_plan = "plan fov=120x140 overlap=10 exposures=1/100"
const twelve_shot_plan = "plan fov=120x140 overlap=10 exposures=1/100,1"
const eighteen_shot_plan = "plan fov=120x140 overlap=10 exposures=1/100,1/25,1/5"

// Returns the events that the command leads to, and then its reply.
pub fn exchange(edit session: Session, line: Str) -> Text {
  :run(parsed) = command.parse(line) else panic("that isn't for a session")
  reply = session.run(parsed)
  var events = ""
  while session.next_events() is some(lines) { events.add(lines) }
  events + reply
}

fn Session.send(edit self, line: Str) -> Text { exchange(edit self, line) }

fn Session.send_all(edit self, lines: [Str]) {
  for line in lines { _ = @send(line) }
}

fn session_after(lines: [Str]) -> Session {
  var session = Session()
  session.send_all(lines)
  session
}

// Sends the command, and checks that it begins by rejecting those frames. Returns the other lines.
fn Session.send_and_reject(edit self, line: Str, frames: [Int]) -> List<Text> {
  first = @journal.next
  reply = @send(line)
  lines = reply.lines()
  for at, frame in frames {
    expect lines[at].starts_with("event frame ")
    expect lines[at].contains(" frame={frame} status=rejected ")
    expect lines[at].ends_with(" seq={first + at}")
  }

  lines[frames.size..].map(other => copy other)
}

pub fn field(line: Str, name: Str) -> Text {
  word = line.words().first_where(each_word => each_word.starts_with("{name}="))
  (word else panic("{line} has no {name}")).trim_prefix("{name}=")
}

pub fn number(line: Str, name: Str) -> F64 {
  field(line, name).to_float() else panic("not a number")
}

// Plans and states

test "a plan lists its rows, and then its shots" {
  var session = Session()
  expect session.send("shots") == "error no_plan send plan first\n"
  expect session.send("plan fov=53x74 overlap=25 exposures=1/60,1/4").lines() == [
    "row pitch=-90.000 directions=1",
    "row pitch=-46.763 directions=9",
    "row pitch=0.000 directions=10",
    "row pitch=46.763 directions=9",
    "row pitch=90.000 directions=1",
    "ok rows=5 directions=30 shots=60",
  ]

  shots = session.send("shots")
  expect shots.lines()[5] == "planned shot=5 direction=2 exposure=1/4 yaw=40.000 pitch=-46.763"
  expect shots.lines()[59..]
    == ["planned shot=59 direction=29 exposure=1/4 yaw=0.000 pitch=90.000", "ok shots=60"]
}

test "a plan with too many shots is refused, and the last plan is kept" {
  var session = Session()
  expect session.send("plan fov=3x3 overlap=30 exposures=1").contains("\nok ")
  before = session.send("shots")
  expect session.send("plan fov=3x3 overlap=30 exposures=1,2,3").starts_with("error too_many_shots")
  expect session.send("shots") == before
}

test "a panorama can be replaced once it's finished, but not while it's being shot" {
  var session = Session()
  expect session.send("status") == "ok state=idle\n"
  expect session.send("start").starts_with("error no_plan ")
  _ = session.send(twelve_shot_plan)
  expect session.send("advance 1").starts_with("error wrong_state ")
  _ = session.send("start")
  expect session.send(each("start", twelve_shot_plan)).starts_with("error wrong_state ")

  _ = session.send("advance 60")
  expect session.send("status")
    == "ok state=finished time=60.000000 head=still wobble=0.000 buffered=0 good=12 spoiled=0 shots=12\n"
  _ = session.send(twelve_shot_plan)
  expect session.send("status").starts_with("ok state=ready time=0.000000 ")
}

test "a paused panorama is kept until it's resumed or canceled" {
  var session = Session()
  _ = session.send(twelve_shot_plan)
  expect session.send(each("pause", "resume")).starts_with("error wrong_state ")
  _ = session.send("start")
  expect session.send("pause") == "event state time=0.000000 state=paused seq=2\nok\n"
  expect session.send(twelve_shot_plan).starts_with("error wrong_state ")
  expect session.send("resume") == "event state time=0.000000 state=shooting seq=3\nok\n"
  expect session.send("cancel") == "ok\n"
  expect session.send("status") == "ok state=idle\n"
}

test "a panorama whose last frame is saved during a pause finishes as it's resumed" {
  var session = session_after([six_shot_plan, "start", "advance 16", "pause", "advance 44"])
  status = session.send("status")
  expect field(status, "state") == "paused" and status.contains(" buffered=0 good=6 ")
  expect session.send("resume").lines() == [
    "event state time=60.000000 state=shooting seq=32",
    "event state time=60.000000 state=finished seq=33",
    "ok",
  ]
}

test "a panorama that has used up its battery can't be resumed, but can be replaced" {
  var session = session_after(["rig battery=2", six_shot_plan, "start"])
  expect session.send("advance 60")
    .ends_with("event state time=6.233333 state=battery_empty seq=11\nok time=60.000000\n")
  expect session.send("resume").starts_with("error wrong_state ")

  session.send_all(["rig battery=6", six_shot_plan, "start"])
  expect session.send("advance 60")
    .ends_with("event state time=16.673333 state=finished seq=43\nok time=60.000000\n")
}

test "with no plan, cancel is accepted, and the commands that need one are refused" {
  var session = Session()
  expect session.send("cancel") == "ok\n"
  expect session.send(each("bump 1", "advance 1", "frames", "retake 0"))
    == "error no_plan send plan first\n"
}

test "status says what the head is doing" {
  (time, activity) = each((1, "moving"), (2, "settling"), (3, "exposing"), (60, "still"))
  var session = session_after([twelve_shot_plan, "start", "advance {time}"])
  expect field(session.send("status"), "head") == activity
}

// The rig, and what it does to a panorama

test "rig changes only the settings that it names" {
  var session = Session()
  expect session.send("rig")
    == "ok slack=0.400 slew=60.000 wobble=0.800 damping=30 buffer=6 write_time=1.000000"
      + " bumps=0 card_errors=0 battery=50000 seed=1\n"

  mechanics = "slack=1.000 slew=2.000 wobble=3.000 damping=4"
  others = "buffer=5 write_time=6.000000 bumps=7 card_errors=8 battery=9 seed=-10"
  _ = session.send("rig {mechanics}")
  expect session.send("rig {others}") == "ok {mechanics} {others}\n"
}

test "a rig takes effect at the next plan" {
  var session = session_after([twelve_shot_plan, "rig battery=3", "start"])
  expect session.send("advance 60").contains("state=finished")
  session.send_all([twelve_shot_plan, "start"])
  expect session.send("advance 60").contains("state=battery_empty")
}

test "cancel keeps the rig" {
  var session = Session()
  settings = session.send("rig battery=3")
  session.send_all([twelve_shot_plan, "start", "cancel"])
  expect session.send("rig") == settings
}

test "a seed repeats a panorama, however its time is cut up" {
  var whole = Session(), sliced = Session()
  for line in ["rig bumps=20 card_errors=20 seed=5", twelve_shot_plan, "start"] {
    expect whole.send(line) == sliced.send(line)
  }

  _ = whole.send("advance 111")
  for _ in 0..300 { _ = sliced.send("advance 0.37") }
  expect whole.send("frames") == sliced.send("frames")
}

test "random bumps keep their rate, leave quiet spells, and repeat" {
  var session = Session(), twin = Session(), times = List<F64>()
  setup: List<Text> = ["rig bumps=10", "plan fov=120x140 overlap=10 exposures=600", "start"]
  for request in setup + List.filled(10, "advance 3600") {
    lines = session.send(request)
    expect lines == twin.send(request)
    for line in lines.lines() {
      if line.starts_with("event bumped ") { times.push(number(line, "time")) }
    }
  }

  gaps = List.filled_by(times.size - 1, i => times[i + 1] - times[i])
  expect 5600 <= times.size <= 6400
  expect 6 * gaps.size <= 100 * gaps.count(gap => gap > 15.0) <= 11 * gaps.size
}

test "an exposure that's much longer than the average gap between bumps gets its chance" {
  var session =
    session_after(["rig bumps=10", "plan fov=53x74 overlap=25 exposures=1/4,2,15", "start"])
  for _ in 0..212 {
    _ = session.run(:advance(1h))
    while session.run_batch() is not none {}
  }

  status = session.send("status")
  expect field(status, "state") == "finished"
  expect field(status, "good") == "90" and field(status, "shots") == "90"
}

// Events

test "a frame is reported at each stage" {
  var session = Session()
  _ = session.send("plan fov=120x140 overlap=10 exposures=1/100")
  expect session.send("start").lines() == [
    "event state time=0.000000 state=shooting seq=0",
    "event moving time=0.000000 direction=0 yaw=0.000 pitch=-90.000 seq=1",
    "ok",
  ]

  shot = "shot=0 direction=0 exposure=1/100"
  capture = "{shot} yaw=0.006 pitch=-89.999 wobble=0.014 opened=2.613333"
  expect session.send("advance 3.7").lines() == [
    "event settling time=1.513333 wobble=0.800 seq=2",
    "event shutter time=2.613333 frame=0 {shot} seq=3",
    "event frame time=2.623333 frame=0 status=saving {capture} seq=4",
    "event moving time=2.623333 direction=1 yaw=0.000 pitch=0.000 seq=5",
    "event frame time=3.623333 frame=0 status=good {capture} seq=6",
    "ok time=3.700000",
  ]
  expect session.send("frames") == "taken frame=0 status=good {capture}\nok frames=1\n"
  expect session.send("status").starts_with("ok state=shooting time=3.700000 head=moving ")
}

test "a bump is reported, and so is the frame that it blurs" {
  var session = session_after([twelve_shot_plan, "start", "advance 3"])
  expect session.send("bump 0.5") == "event bumped time=3.000000 wobble=0.504 seq=6\nok\n"
  expect session.send("advance 1").contains(" frame=1 status=blurred shot=1 ")
}

test "a bump before the start is reported, and its wobble delays the first shutter" {
  var session = session_after([six_shot_plan])
  expect session.send("bump 1") == "event bumped time=0.000000 wobble=1.000 seq=0\nok\n"
  status = session.send("status")
  expect field(status, "state") == "ready" and field(status, "head") == "settling"

  _ = session.send("start")
  expect session.send("advance 3").starts_with(
    "event settling time=1.513333 wobble=1.800 seq=3\nevent shutter time=2.813333 frame=0 "
  )
}

test "events repeats what happened from a number on, with each frame's status as it was" {
  var session = session_after([six_shot_plan, "start", "advance 63"])
  past = session.send("events 4")
  expect past.starts_with("past frame time=2.623333 frame=0 status=saving ")
  expect past.lines()[27..] == ["past state time=16.673333 state=finished seq=31", "ok next=32"]
  expect session.send("events 32") == "ok next=32\n"
  beyond = each("33", "9223372036854775807", "99999999999999999999")
  expect session.send("events {beyond}").starts_with("error no_such_event ")
  expect session.send("events 4") == past
}

test "events repeats what a direction's retake caused" {
  var session =
    session_after([eighteen_shot_plan, "start", "advance 60", "retake direction=2", "advance 60"])
  events =
    session.send("retake direction=2").trim_suffix("ok rejected=3\n").replace("event ", "past ")
  expect session.send("events 84") == events + "ok next=89\n"
}

test "plan and cancel discard the kept events, and the numbering goes on" {
  var session = Session()
  expect session.send("events 0") == "ok next=0\n"
  session.send_all([six_shot_plan, "start", "advance 63"])
  _ = session.send(each("cancel", six_shot_plan))
  expect session.send("events 31")
    == "error events_gone those events are no longer kept, so use status and frames\n"
  expect session.send("events 32") == "ok next=32\n"
  _ = session.send(six_shot_plan)
  expect session.send("start").starts_with("event state time=0.000000 state=shooting seq=32\n")
}

test "a plan that's refused discards no events" {
  var session = session_after([six_shot_plan, "start", "advance {each(3, 63)}"])
  before = session.send("events 0")
  expect session.send("plan fov=3x3 overlap=30 exposures=1,2,3").starts_with("error ")
  expect session.send("events 0") == before
}

test "the 10,001st event pushes out the first" {
  var session = Session()
  _ = session.send(six_shot_plan)
  for _ in 0..10_001 { _ = session.send("bump 0") }
  expect session.send("events 0").starts_with("error events_gone ")
  past = session.send("events 1")
  expect past.lines()[0] == "past bumped time=0.000000 wobble=0.000 seq=1"
  expect past.lines()[10_000..] == ["ok next=10001"]
}

// Retakes

test "a retake is reported as a rejected frame" {
  var session = session_after([twelve_shot_plan, "start", "advance 60"])
  expect session.send("retake 3").starts_with("event frame time=60.000000 frame=3 status=rejected ")
  expect session.send("retake 3").starts_with("error frame_not_good ")
  expect session.send("advance 60").contains(" frame=12 status=good shot=3 ")
}

test "a finished panorama retakes a direction, and can then retake it again" {
  var session = session_after([eighteen_shot_plan, "start", "advance 60"])
  expect session.send_and_reject("retake direction=2", [6, 7, 8]) == [
    "event state time=60.000000 state=shooting seq=71",
    "event moving time=60.000000 direction=2 yaw=90.000 pitch=0.000 seq=72",
    "ok rejected=3",
  ]
  expect session.send("retake direction=2").starts_with("error direction_not_done ")
  expect session.send("advance 60")
    .ends_with("event state time=65.623333 state=finished seq=83\nok time=120.000000\n")
  expect session.send("status").contains(" good=18 spoiled=3 ")

  expect session.send_and_reject("retake direction=2", [18, 19, 20]) == [
    "event state time=120.000000 state=shooting seq=87",
    "event shutter time=120.000000 frame=21 shot=6 direction=2 exposure=1/100 seq=88",
    "ok rejected=3",
  ]
}

test "a direction can be retaken once its frames are saved, and waits for the end of the lap" {
  var session = session_after([eighteen_shot_plan, "start", "advance 5"])
  expect session.send("frames").contains("frame=2 status=saving ")
  expect session.send("retake direction={each(0, 5)}")
    == "error direction_not_done wait until all of that direction's shots have a good frame\n"

  _ = session.send("advance 1")
  expect session.send_and_reject("retake direction=0", [0, 1, 2]) == ["ok rejected=3"]
  events = session.send("advance 60")
  for shot in 0..3 {
    expect events.contains(" frame={18 + shot} status=good shot={shot} ")
  }

  expect events.contains(" time=24.236666 state=finished ")
}

test "a direction's retake leaves a paused head paused" {
  var session = session_after([eighteen_shot_plan, "start", "advance 6", "pause"])
  expect session.send_and_reject("retake direction=0", [0, 1, 2]) == ["ok rejected=3"]
  events = session.send("advance 60")
  expect not events.contains("event moving ") and not events.contains("event shutter ")

  _ = session.send("resume")
  expect session.send("advance 60").contains(" time=81.923333 state=finished ")
  expect session.send("status").contains(" good=18 spoiled=3 ")
}

test "a direction's frames are rejected in order of number, and not of shot" {
  var session = session_after([eighteen_shot_plan, "start", "advance 60"])
  expect session.send("retake 3").ends_with("\nok\n")
  expect session.send("retake direction=1").starts_with("error direction_not_done ")
  _ = session.send("advance 60")
  expect session.send_and_reject("retake direction=1", [4, 5, 18]).last() == "ok rejected=3"

  _ = session.send("advance 60")
  status = session.send("status")
  expect field(status, "state") == "finished" and status.contains(" good=18 spoiled=4 ")
}

test "a direction has to be planned and shot before it's retaken" {
  var session = Session()
  _ = session.send(eighteen_shot_plan)
  expect session.send("retake direction=0").starts_with("error direction_not_done ")
  beyond = each("6", "9223372036854775807", "99999999999999999999")
  expect session.send("retake direction={beyond}").starts_with("error no_such_direction ")
  _ = session.send("cancel")
  expect session.send("retake direction={each("0", beyond)}").starts_with("error no_plan ")
}

test "an app isn't told to wait for a direction once the battery is empty" {
  var session = session_after(["rig battery=10", eighteen_shot_plan, "start"])
  expect session.send("retake direction=3").starts_with("error direction_not_done wait until ")
  expect session.send("advance 600").contains(" state=battery_empty ")
  expect session.send("retake direction=3")
    == "error direction_not_done the battery ran out before that direction was done\n"
}

test "a direction with one exposure still gets a count in its reply" {
  var session = session_after([six_shot_plan, "start", "advance 60"])
  expect session.send_and_reject("retake direction=5", [5]).last() == "ok rejected=1"
}
