import ./mount { Mechanics }

fn Camera.shoot(edit self, keep_as: Size?, now: Duration) {
  var rng = random.new(1)
  @open_shutter(Mount(Mechanics {}), 0, now, 0s, edit rng)
  @close_shutter(keep_as, now)
}

test "the buffer fills, and then empties in order at the card's pace" {
  var camera = Camera(Electronics { buffer: 2, write_time: 1s })
  camera.shoot(0, 0s)
  expect not camera.is_full()
  camera.shoot(1, 300ms)
  expect camera.is_full()

  expect camera.write_ends_at == 1s
  expect camera.end_write(1s) == 0
  expect not camera.is_full()
  expect camera.write_ends_at == 2s
  expect camera.end_write(2s) == 1
  expect camera.write_ends_at is none
}

test "a frame that isn't kept takes no room" {
  var camera = Camera(Electronics { buffer: 1 })
  camera.shoot(none, 0s)
  expect not camera.is_full()
}
