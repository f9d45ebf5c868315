const square = Lens { width: 90 * degree, height: 90 * degree }

test "a level frame reaches as far as its own sides" {
  expect (square.yaw_reach(0, 10 * degree) - 45 * degree).abs() <= 10
}

test "a frame reaches further in yaw as it tilts toward either pole" {
  // At the band's lower edge, sin(yaw) = cos(30°) cos(yaw) + tan(20°) sin(30°), so yaw is 48.8°.
  expect (square.yaw_reach(30 * degree, 10 * degree) - 48_800).abs() <= 100
  expect square.yaw_reach(60 * degree, 10 * degree) > 70 * degree
  expect square.yaw_reach(-30 * degree, 10 * degree) == square.yaw_reach(30 * degree, 10 * degree)
}

test "sagging corners shorten the reach of a tall band" {
  // The top edge is at tan(pitch) = tan(45°) cos(yaw), which is 40° at a yaw of 32.95°.
  expect (square.yaw_reach(0, 40 * degree) - 32_950).abs() <= 100
}

test "a band that is taller than the frame isn't reached at all" {
  expect square.yaw_reach(0, 46 * degree) == 0
}

test "the reach allows for a frame that is tilted either way by the tolerance" {
  // At a tilt of 29.98°, the top edge is at tan(pitch) = tan(74.98°) cos(yaw), which is 74.9° at a
  // yaw of 6.039°. A frame at exactly 30° would reach 6.752°.
  expect (square.yaw_reach(each(-30, 30) * degree, 44_900) - 6039).abs() <= 1
}
