fn capture_of(shot: Size, wobble: Wobble = 0) -> Capture {
  Capture { shot, opened_at: 0s, yaw: 0, pitch: 0, wobble }
}

test "a shot is needed again after each way of being spoiled" {
  var album = Album(1)
  _ = album.add(capture_of(0, tolerance + 1))
  expect album.next_needed(0) == 0

  album.finish_saving(album.add(capture_of(0)), false)
  expect album.next_needed(0) == 0

  album.finish_saving(album.add(capture_of(0, tolerance)), true)
  expect album.is_complete()
  album.reject(2)
  expect album.next_needed(0) == 0
  expect not album.is_complete()
  expect album.frames.map(frame => frame.status) == [:blurred, :lost, :rejected]
}

test "a frame in the buffer isn't retaken, but doesn't complete the album" {
  var album = Album(1)
  _ = album.add(capture_of(0))
  expect album.next_needed(0) is none
  expect not album.is_complete()
}

test "the search for a needed shot goes forward before it goes back" {
  var album = Album(3)
  _ = album.add(capture_of(1))
  expect album.next_needed(1) == 2
  _ = album.add(capture_of(2))
  expect album.next_needed(1) == 0
}
