fn toward(yaw: Int, pitch: Int) -> Direction {
  Direction { yaw: yaw * degree, pitch: pitch * degree }
}

// Returns how long the motors turn, starting from where the last move ended.
fn Mount.time_to_reach(edit self, yaw: Int, pitch: Int) -> Duration? {
  @move_to(toward(yaw, pitch), 0s)
  @due
}

test "the camera stays put while a reversing motor crosses the slack" {
  var axis = Axis { slack: 400 }
  _ = axis.drive(1000)
  _ = axis.drive(700)
  expect axis.camera == 1000
  _ = axis.drive(0)
  expect axis.camera == 400
}

test "a move backward overshoots by the slack and returns" {
  var mount = Mount(Mechanics { slack: degree, slew: degree })
  expect mount.time_to_reach(10, 5) == 10s
  expect mount.time_to_reach(0, 5) == 12s
  expect mount.time_to_reach(1, -5) == 12s
}

test "the pan axis takes the shorter way around" {
  var mount = Mount(Mechanics { slack: 0, slew: degree })
  expect mount.time_to_reach(330, 0) == 30s
  expect mount.time_to_reach(10, 0) == 40s
}

test "a longer move takes longer to settle" {
  // 0.8° and 0.08° each lose 30% in a swing, until they're down to 0.02°.
  (yaw, settled_at) = each((60, 1s + 11 * swing_time), (3, 50ms + 4 * swing_time))
  var mount = Mount(Mechanics {}), now = 0s
  mount.move_to(toward(yaw, 0), now)
  while not mount.is_settled() {
    now = mount.due else panic("an unsettled mount has something due")
    mount.tick(now)
  }

  expect now == settled_at
}

test "a bump knocks both axes, as far as the slack lets it" {
  (size, knock) = each((tolerance, 0), (tolerance + 1, tolerance + 1), (300, 300), (degree, 400))
  var mount = Mount(Mechanics { slack: 400 })
  mount.bump(size, 0s)
  expect mount.pan.camera == knock and mount.tilt.camera == knock
  expect mount.is_settled() == (knock == 0)
}

test "a bump during a move adds to the wobble, but neither knocks the aim nor ends the move" {
  var mount = Mount(Mechanics {})
  mount.move_to(toward(60, 30), 0s)
  mount.bump(degree, 200ms)
  expect mount.points_at(toward(60, 30))
  expect mount.wobble == 1800 and mount.due == 1s
}

test "an axis that is already on target doesn't take up its slack again" {
  var mount = Mount(Mechanics { slack: 5 * degree, slew: degree })
  expect mount.time_to_reach(1, 0) == 1s
}

test "a move adds to the wobble that's left" {
  var mount = Mount(Mechanics {})
  mount.bump(500, 0s)
  mount.move_to(toward(60, 0), 0s)
  expect mount.wobble == 1300
}
