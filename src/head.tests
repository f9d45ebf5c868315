import ./camera { Electronics }
import ./layout { Framing }
import ./optics { Lens }
import ./plan { Bracket, Exposure }

// Six directions.
fn plan_with(take exposures: Bracket) -> Plan {
  framing = Framing { lens: Lens { width: 120 * degree, height: 140 * degree }, overlap: 10 }
  plan.make(framing, exposures) else panic("that isn't too many")
}

fn twelve_shot_plan() -> Plan {
  plan_with([Exposure { label: "1/100", time: 10ms }, Exposure { label: "1", time: 1s }])
}

fn started(rig: Rig) -> Head {
  var head = Head(twelve_shot_plan(), rig)
  head.start()
  head
}

fn Head.run_for(edit self, time: Duration) -> List<Event> {
  until = @now + time
  while @step(until) {}
  @take_events()
}

fn Head.good_shots(self) -> List<Size> {
  @album.frames.filter(frame => frame.status is :good).map(frame => frame.capture.shot)
}

const every_shot: List<Size> = [0, 1, 2, 3, 4, 5, 6, 7, 8, 9, 10, 11]

test "an undisturbed head takes each shot once, in order" {
  var head = started(Rig {})
  events = head.run_for(1m)
  expect head.good_shots() == every_shot
  expect head.album.frames.size == 12
  expect events.count(event => event.what is :moving(_)) == 6
  expect events.last()?.what == :entered(:finished)
  expect head.next_due() is none
}

test "the first shutter waits for the move and the wobble" {
  var head = started(Rig {})
  _ = head.run_for(1m)

  // The tilt motor turns 90° and the slack twice, at 60° a second. Then come 11 swings.
  expect head.album.frames[0].capture.opened_at == 1_513_333us + 1100ms
}

test "the clock waits for the start, which happens only once" {
  var head = Head(twelve_shot_plan(), Rig {})
  expect head.run_for(1m).is_empty()
  expect head.now == 0s
  head.start()
  expect head.start() fails :wrong_state
}

test "a full buffer holds the shutter until a frame has been written" {
  var head = started(Rig { electronics: Electronics { buffer: 2, write_time: 30s } })
  events = head.run_for(10m)
  expect head.album.frames[2].capture.opened_at == head.album.frames[0].capture.opened_at + 30.01s
  expect events.count(event => event.what is :buffer_full) == 10
  expect head.good_shots() == every_shot
}

test "a pause lets the exposure and the writes end, and starts nothing" {
  var head = started(Rig {})
  _ = head.run_for(3s)
  expect head.camera.shutter is not none
  head.pause()
  expect head.run_for(1h).all(event => event.what is :entered(:paused) | :frame(..))
  expect head.good_shots() == [0, 1]

  head.resume()
  _ = head.run_for(1m)
  expect head.good_shots() == every_shot
  expect head.album.frames.size == 12
}

test "a panorama that can never be completed ends with the battery, and isn't called finished" {
  var head = started(Rig { card_errors: 100, battery: 30 })
  _ = head.run_for(1h)
  expect head.state == :battery_empty
  expect head.album.frames.size == 30
  expect head.album.frames.all(frame => frame.status is :lost)
  expect head.next_due() is none
}

test "each frame of a bracket is open for its own exposure" {
  times = [4s, 10ms, 10m, 1us]
  var head = Head(plan_with(times.map(time => Exposure { label: "any", time })), Rig {})
  head.start()
  open_times = head.run_for(2h).filter_map(event => match event.what {
    :frame(_, frame) if frame.status is :saving => event.at - frame.capture.opened_at
    else => none
  })

  expect open_times == List.filled_by(6 * times.size, shot => times[shot % times.size])
}
