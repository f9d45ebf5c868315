import ../album { Status }
import ../mount { Mechanics }
import ../plan { Exposure }
import ../rig { BumpRate }

// Random bumps blur every frame of this plan, so the head keeps shooting.
fn slow_plan() -> Plan { plan_with([Exposure { label: "600", time: 10m }]) }

fn Head.bumps_in(edit self, time: Duration) -> Int {
  @run_for(time).count(event => event.what is :bumped(_))
}

test "a bump blurs the open frame, and the head aims again and retakes only that one" {
  var head = started(Rig {})
  _ = head.run_for(3s)
  head.bump(300)
  expect head.mount.tilt.camera == -89_700

  events = head.run_for(1m)
  expect events.count(event => event.what is :moving(_)) == 6
  expect head.album.frames[1].status == :blurred
  expect head.album.frames[2].capture.shot == 1
  expect head.album.frames.size == 13
  expect head.good_shots() == every_shot
}

test "a tremor blurs the frame only if the wobble passes the tolerance" {
  (size, status) = each((tolerance, Status.good), (tolerance + 1, Status.blurred))
  var head = started(Rig { mechanics: Mechanics { wobble: 0 } })
  _ = head.run_for(2s)
  head.bump(size)
  _ = head.run_for(1m)
  expect head.album.frames[1].status == status
}

test "a bump while the head settles delays the shutter and spoils nothing" {
  var head = started(Rig {})
  _ = head.run_for(2.6s)
  head.bump(degree)
  _ = head.run_for(1m)
  expect head.album.frames[0].capture.opened_at > 3.6s
  expect head.album.frames.size == 12
}

test "a head that is knocked between frames aims again at once" {
  var head = started(Rig {})
  _ = head.run_for(2s)
  head.bump(degree)
  expect head.take_events().last() == Event { at: 2s, what: :moving(0) }
}

test "random bumps and card errors cost one more frame each" {
  var head = started(Rig { bumps: 20, card_errors: 30 })
  _ = head.run_for(1h)
  blurred = head.album.frames.count(frame => frame.status is :blurred)
  lost = head.album.frames.count(frame => frame.status is :lost)
  expect blurred > 0 and lost > 0
  expect head.album.frames.size == 12 + blurred + lost
  expect head.good_shots().sorted() == every_shot
  expect head.next_due() is none
}

test "bumps and card errors come about as often as the rig says" {
  exposures = List.filled(300, Exposure { label: "any", time: 1ms })
  var head = Head(plan_with(exposures), Rig { bumps: 20, card_errors: 25 })
  head.start()
  events = head.run_for(30m)
  expect head.state == :shooting
  expect 540 <= events.count(event => event.what is :bumped(_)) <= 660

  lost = head.album.frames.count(frame => frame.status is :lost)
  expect 21 <= 100 * lost / (lost + head.good_shots().size) <= 28
}

test "bumps come at the rig's rate, however the shooting is cut into pauses or panoramas" {
  (rate, stretch, is_new_panorama) = (each(1, 6, 60), each(1s, 20s, 3m), each(false, true))
  planned = slow_plan()
  var head = Head(planned, Rig { bumps: rate }), bumps = 0
  head.start()
  for seed in 0..(1800m / rate).ms() / stretch.ms() {
    if is_new_panorama {
      head = Head(planned, Rig { bumps: rate, seed })
      head.start()
    } else {
      head.pause()
      head.resume()
    }

    bumps += head.bumps_in(stretch)
  }

  expect 1650 <= bumps <= 1950
}

test "how long it has been quiet says nothing about when the next bump comes" (
  bumps: BumpRate,
  seed: Int,
  keeps_pausing: Bool,
) {
  var head = Head(slow_plan(), Rig { bumps, seed }), times: List<Duration> = [0s]
  head.start()
  if bumps == 0 {
    expect head.bumps_in(1h) == 0
    return
  }

  average = 1m / bumps
  while head.now < average * 2000 {
    times += head.run_for(average).filter(event => event.what is :bumped(_)).map(event => event.at)
    if keeps_pausing {
      head.pause()
      head.resume()
    }
  }

  // After any quiet, the next half of an average gap has this chance of a bump. The count may be
  // off by six standard deviations, which is too rare for any seed to reach.
  chance = 1.0 - (-0.5).exp()
  gaps = List.filled_by(times.size - 1, i => times[i + 1] - times[i])
  for halves in 0..6 {
    lasted = F64(gaps.count(gap => gap > average * halves / 2))
    ended = lasted - F64(gaps.count(gap => gap > average * (halves + 1) / 2))
    expect (ended - chance * lasted).abs() < 6.0 * (lasted * chance * (1.0 - chance)).sqrt()
  }
}
