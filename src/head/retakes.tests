import ../camera { Electronics }

test "a retake reopens a finished panorama, and takes only that shot" {
  var head = started(Rig {})
  _ = head.run_for(1m)
  head.retake(5)
  expect head.state == :shooting
  expect head.retake(5) fails :frame_not_good
  expect head.retake(12) fails :no_such_frame

  _ = head.run_for(1m)
  expect head.state == :finished
  expect head.album.frames[12..].map(frame => frame.capture.shot) == [5]
  expect head.good_shots().sorted() == every_shot
}

test "a retake waits for the end of a pause, and of the lap" {
  var head = started(Rig {})
  _ = head.run_for(5s)
  head.pause()
  head.retake(0)
  _ = head.run_for(1h)
  expect head.good_shots() == [1]

  head.resume()
  _ = head.run_for(1m)
  expect head.good_shots() == every_shot[1..] + [0]
}

test "a spoiled shot in the current direction is retaken before the head moves on" {
  var head = started(Rig { electronics: Electronics { write_time: 100ms } })
  _ = head.run_for(3s)
  head.retake(0)
  events = head.run_for(1m)
  expect head.good_shots() == [1, 0] + every_shot[2..]
  expect events.count(event => event.what is :moving(_)) == 5
}

test "a direction's retake takes only its shots again, in the plan's order" {
  direction = each(0..6)
  var head = started(Rig {})
  _ = head.run_for(1m)
  head.retake(2 * direction)  // Its first shot now has the later frame.
  _ = head.run_for(1m)
  expect head.retake_direction(direction) == 2
  expect head.good_shots() == every_shot.filter(shot => shot / 2 != direction)

  _ = head.run_for(1m)
  expect head.state == :finished
  expect head.album.frames[13..].map(frame => frame.capture.shot)
    == every_shot.filter(shot => shot / 2 == direction)
}

test "a direction can't be retaken while its last frame is open, saving or blurred" {
  (bump, wait) = each((0, 0s), (0, 500ms), (300, 500ms))
  var head = started(Rig { electronics: Electronics { write_time: 500ms } })
  _ = head.run_for(3.2s)
  head.bump(bump)
  _ = head.run_for(wait)
  expect head.good_shots() == [0]
  expect head.retake_direction(0) fails :direction_not_done
  expect head.good_shots() == [0]
}

test "a good frame isn't given up when the battery has no charge to replace it" {
  var head = started(Rig { battery: 12 })
  _ = head.run_for(1m)
  expect head.retake(0) fails :battery_empty
  expect head.state == :finished
}

test "charge for one frame pays for only one retake" {
  var head = started(Rig { battery: 13 })
  _ = head.run_for(1m)
  head.retake(0)
  expect head.retake(1) fails :battery_empty
  _ = head.run_for(1m)
  expect head.state == :finished
}

test "a retake leaves charge for the shots to come, and to replace a shaken open frame" {
  (battery, bump, is_accepted) =
    each((12, 0, false), (13, 0, true), (13, 300, false), (14, 300, true))
  var head = started(Rig { battery })
  while head.camera.shutter?.capture.shot != 2 { expect head.step(1m) }
  head.bump(bump)
  if is_accepted { head.retake(0) } else { expect head.retake(0) fails :battery_empty }
  _ = head.run_for(1m)
  expect head.state == :finished
}

test "a retake is refused while the battery's last frame is still open" {
  var head = started(Rig { battery: 3 })
  while head.camera.shutter?.capture.shot != 2 { expect head.step(1m) }
  expect head.good_shots() == [0, 1]
  expect head.retake(0) fails :battery_empty
}

test "a direction is kept whole unless the battery can replace all of it" {
  (battery, is_accepted) = each((12, false), (13, false), (14, true))
  var head = started(Rig { battery })
  _ = head.run_for(each(5s, 1m))
  if is_accepted {
    expect head.retake_direction(0) == 2
  } else {
    expect head.retake_direction(0) fails :battery_empty
    expect head.take_events().is_empty() and head.good_shots()[..2] == [0, 1]
  }

  _ = head.run_for(1m)
  expect head.state == :finished
}

test "a direction's other errors come before the battery's" {
  var head = started(Rig { battery: 3 })
  _ = head.run_for(1m)
  expect head.retake_direction(6) fails :no_such_direction
  expect head.retake_direction(1) fails :direction_given_up
  expect head.retake_direction(0) fails :battery_empty
}
