import ./album { Status }
import ./camera { Electronics }
import ./layout { Framing }
import ./mount { Mechanics }
import ./plan { Bracket, Exposure }
import ./rig { BumpRate }

// Six directions.
fn plan_with(take exposures: Bracket) -> Plan {
  framing = Framing { width: 120 * degree, height: 140 * degree, overlap: 10 }
  plan.make(framing, exposures) else panic("that isn't too many")
}

fn twelve_shot_plan() -> Plan {
  plan_with([Exposure { label: "1/100", time: 10ms }, Exposure { label: "1", time: 1s }])
}

fn started(rig: Rig) -> Head {
  var head = Head(twelve_shot_plan(), rig)
  head.start()
  head
}

fn Head.run_for(edit self, time: Duration) -> List<Event> {
  until = @now + time
  while @step(until) {}
  @take_events()
}

fn Head.good_shots(self) -> List<Size> {
  @album.frames.filter(frame => frame.status is :good).map(frame => frame.capture.shot)
}

const every_shot: List<Size> = [0, 1, 2, 3, 4, 5, 6, 7, 8, 9, 10, 11]

test "an undisturbed head takes each shot once, in order" {
  var head = started(Rig {})
  events = head.run_for(1m)
  expect head.good_shots() == every_shot
  expect head.album.frames.size == 12
  expect events.count(event => event.what is :moving(_)) == 6
  expect events.last()?.what == :entered(:finished)
  expect head.next_due() is none
}

test "the first shutter waits for the move and the wobble" {
  var head = started(Rig {})
  _ = head.run_for(1m)

  // The tilt motor turns 90° and the slack twice, at 60° a second. Then come 11 swings.
  expect head.album.frames[0].capture.opened_at == 1_513_333us + 1100ms
}

test "the clock waits for the start, which happens only once" {
  var head = Head(twelve_shot_plan(), Rig {})
  expect head.run_for(1m).is_empty()
  expect head.now == 0s
  head.start()
  expect head.start() fails :wrong_state
}

test "a full buffer holds the shutter until a frame has been written" {
  var head = started(Rig { electronics: Electronics { buffer: 2, write_time: 30s } })
  events = head.run_for(10m)
  expect head.album.frames[2].capture.opened_at == head.album.frames[0].capture.opened_at + 30.01s
  expect events.count(event => event.what is :buffer_full) == 10
  expect head.good_shots() == every_shot
}

test "a pause lets the exposure and the writes end, and starts nothing" {
  var head = started(Rig {})
  _ = head.run_for(3s)
  expect head.camera.shutter is not none
  head.pause()
  expect head.run_for(1h).all(event => event.what is :entered(:paused) | :frame(..))
  expect head.good_shots() == [0, 1]

  head.resume()
  _ = head.run_for(1m)
  expect head.good_shots() == every_shot
  expect head.album.frames.size == 12
}

test "a retake reopens a finished panorama, and takes only that shot" {
  var head = started(Rig {})
  _ = head.run_for(1m)
  head.retake(5)
  expect head.state == :shooting
  expect head.retake(5) fails :frame_not_good
  expect head.retake(12) fails :no_such_frame

  _ = head.run_for(1m)
  expect head.state == :finished
  expect head.album.frames[12..].map(frame => frame.capture.shot) == [5]
  expect head.good_shots().sorted() == every_shot
}

test "a retake waits for the end of a pause, and of the lap" {
  var head = started(Rig {})
  _ = head.run_for(5s)
  head.pause()
  head.retake(0)
  _ = head.run_for(1h)
  expect head.good_shots() == [1]

  head.resume()
  _ = head.run_for(1m)
  expect head.good_shots() == every_shot[1..] + [0]
}

test "a bump blurs the open frame, and the head aims again and retakes only that one" {
  var head = started(Rig {})
  _ = head.run_for(3s)
  head.bump(300)
  expect head.mount.tilt.camera == -89_700

  events = head.run_for(1m)
  expect events.count(event => event.what is :moving(_)) == 6
  expect head.album.frames[1].status == :blurred
  expect head.album.frames[2].capture.shot == 1
  expect head.album.frames.size == 13
  expect head.good_shots() == every_shot
}

test "a tremor blurs the frame only if the wobble passes the tolerance" {
  (size, status) = each((tolerance, Status.good), (tolerance + 1, Status.blurred))
  var head = started(Rig { mechanics: Mechanics { wobble: 0 } })
  _ = head.run_for(2s)
  head.bump(size)
  _ = head.run_for(1m)
  expect head.album.frames[1].status == status
}

test "a bump while the head settles delays the shutter and spoils nothing" {
  var head = started(Rig {})
  _ = head.run_for(2.6s)
  head.bump(degree)
  _ = head.run_for(1m)
  expect head.album.frames[0].capture.opened_at > 3.6s
  expect head.album.frames.size == 12
}

test "random bumps and card errors cost one more frame each" {
  var head = started(Rig { bumps: 20, card_errors: 30 })
  _ = head.run_for(1h)
  blurred = head.album.frames.count(frame => frame.status is :blurred)
  lost = head.album.frames.count(frame => frame.status is :lost)
  expect blurred > 0 and lost > 0
  expect head.album.frames.size == 12 + blurred + lost
  expect head.good_shots().sorted() == every_shot
  expect head.next_due() is none
}

test "a panorama that can never be completed ends with the battery, and isn't called finished" {
  var head = started(Rig { card_errors: 100, battery: 30 })
  _ = head.run_for(1h)
  expect head.state == :battery_empty
  expect head.album.frames.size == 30
  expect head.album.frames.all(frame => frame.status is :lost)
  expect head.next_due() is none
}

test "a good frame isn't given up when the battery has no charge to replace it" {
  var head = started(Rig { battery: 12 })
  _ = head.run_for(1m)
  expect head.retake(0) fails :battery_empty
  expect head.state == :finished
}

test "charge for one frame pays for only one retake" {
  var head = started(Rig { battery: 13 })
  _ = head.run_for(1m)
  head.retake(0)
  expect head.retake(1) fails :battery_empty
  _ = head.run_for(1m)
  expect head.state == :finished
}

test "a retake leaves charge for the shots to come, and to replace a shaken open frame" {
  (battery, bump, is_accepted) =
    each((12, 0, false), (13, 0, true), (13, 300, false), (14, 300, true))
  var head = started(Rig { battery })
  while head.camera.shutter?.capture.shot != 2 { expect head.step(1m) }
  head.bump(bump)
  if is_accepted { head.retake(0) } else { expect head.retake(0) fails :battery_empty }
  _ = head.run_for(1m)
  expect head.state == :finished
}

test "a direction's retake takes only its shots again, in the plan's order" {
  direction = each(0..6)
  var head = started(Rig {})
  _ = head.run_for(1m)
  head.retake(2 * direction)  // Its first shot now has the later frame.
  _ = head.run_for(1m)
  expect head.retake_direction(direction) == 2
  expect head.good_shots() == every_shot.filter(shot => shot / 2 != direction)

  _ = head.run_for(1m)
  expect head.state == :finished
  expect head.album.frames[13..].map(frame => frame.capture.shot)
    == every_shot.filter(shot => shot / 2 == direction)
}

test "a direction can't be retaken while its last frame is open, saving or blurred" {
  (bump, wait) = each((0, 0s), (0, 500ms), (300, 500ms))
  var head = started(Rig { electronics: Electronics { write_time: 500ms } })
  _ = head.run_for(3.2s)
  head.bump(bump)
  _ = head.run_for(wait)
  expect head.good_shots() == [0]
  expect head.retake_direction(0) fails :direction_not_done
  expect head.good_shots() == [0]
}

test "a direction is kept whole unless the battery can replace all of it" {
  (battery, is_accepted) = each((12, false), (13, false), (14, true))
  var head = started(Rig { battery })
  _ = head.run_for(each(5s, 1m))
  if is_accepted {
    expect head.retake_direction(0) == 2
  } else {
    expect head.retake_direction(0) fails :battery_empty
    expect head.take_events().is_empty() and head.good_shots()[..2] == [0, 1]
  }

  _ = head.run_for(1m)
  expect head.state == :finished
}

test "a direction's other errors come before the battery's" {
  var head = started(Rig { battery: 3 })
  _ = head.run_for(1m)
  expect head.retake_direction(6) fails :no_such_direction
  expect head.retake_direction(1) fails :direction_given_up
  expect head.retake_direction(0) fails :battery_empty
}

test "each frame of a bracket is open for its own exposure" {
  times = [4s, 10ms, 10m, 1us]
  var head = Head(plan_with(times.map(time => Exposure { label: "any", time })), Rig {})
  head.start()
  open_times = head.run_for(2h).filter_map(event => match event.what {
    :frame(_, frame) if frame.status is :saving => event.at - frame.capture.opened_at
    else => none
  })

  expect open_times == List.filled_by(6 * times.size, shot => times[shot % times.size])
}

test "a retake is refused while the battery's last frame is still open" {
  var head = started(Rig { battery: 3 })
  while head.camera.shutter?.capture.shot != 2 { expect head.step(1m) }
  expect head.good_shots() == [0, 1]
  expect head.retake(0) fails :battery_empty
}

test "a spoiled shot in the current direction is retaken before the head moves on" {
  var head = started(Rig { electronics: Electronics { write_time: 100ms } })
  _ = head.run_for(3s)
  head.retake(0)
  events = head.run_for(1m)
  expect head.good_shots() == [1, 0] + every_shot[2..]
  expect events.count(event => event.what is :moving(_)) == 5
}

test "a head that is knocked between frames aims again at once" {
  var head = started(Rig {})
  _ = head.run_for(2s)
  head.bump(degree)
  expect head.take_events().last() == Event { at: 2s, what: :moving(0) }
}

test "bumps and card errors come about as often as the rig says" {
  exposures = List.filled(300, Exposure { label: "any", time: 1ms })
  var head = Head(plan_with(exposures), Rig { bumps: 20, card_errors: 25 })
  head.start()
  events = head.run_for(30m)
  expect head.state == :shooting
  expect 540 <= events.count(event => event.what is :bumped(_)) <= 660

  lost = head.album.frames.count(frame => frame.status is :lost)
  expect 21 <= 100 * lost / (lost + head.good_shots().size) <= 28
}

fn Head.bumps_in(edit self, time: Duration) -> Int {
  @run_for(time).count(event => event.what is :bumped(_))
}

// Random bumps blur every frame of this plan, so the head keeps shooting.
fn slow_plan() -> Plan { plan_with([Exposure { label: "600", time: 10m }]) }

test "bumps come at the rig's rate, however the shooting is cut into pauses or panoramas" {
  (rate, stretch, is_new_panorama) = (each(1, 6, 60), each(1s, 20s, 3m), each(false, true))
  planned = slow_plan()
  var head = Head(planned, Rig { bumps: rate }), bumps = 0
  head.start()
  for seed in 0..(1800m / rate).ms() / stretch.ms() {
    if is_new_panorama {
      head = Head(planned, Rig { bumps: rate, seed })
      head.start()
    } else {
      head.pause()
      head.resume()
    }

    bumps += head.bumps_in(stretch)
  }

  expect 1650 <= bumps <= 1950
}

test "how long it has been quiet says nothing about when the next bump comes" (
  bumps: BumpRate,
  seed: Int,
  keeps_pausing: Bool,
) {
  var head = Head(slow_plan(), Rig { bumps, seed }), times: List<Duration> = [0s]
  head.start()
  if bumps == 0 {
    expect head.bumps_in(1h) == 0
    return
  }

  average = 1m / bumps
  while head.now < average * 2000 {
    times += head.run_for(average).filter(event => event.what is :bumped(_)).map(event => event.at)
    if keeps_pausing {
      head.pause()
      head.resume()
    }
  }

  // After any quiet, the next half of an average gap has this chance of a bump. The count may be
  // off by six standard deviations, which is too rare for any seed to reach.
  chance = 1.0 - (-0.5).exp()
  gaps = List.filled_by(times.size - 1, i => times[i + 1] - times[i])
  for halves in 0..6 {
    lasted = F64(gaps.count(gap => gap > average * halves / 2))
    ended = lasted - F64(gaps.count(gap => gap > average * (halves + 1) / 2))
    expect (ended - chance * lasted).abs() < 6.0 * (lasted * chance * (1.0 - chance)).sqrt()
  }
}
