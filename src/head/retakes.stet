// Rejecting good frames, so that the head takes their shots again.
part of head

// Rejects a good frame, as when someone walked through it. A finished head goes back to work.
pub fn Head.retake(edit self, number: Size) fails Refusal {
  claim succeeds == (old self).can_retake(number)
  claim if succeeds { album.rejects_each(old @album, @album, [number]) }

  // A good frame is never given up if the battery then couldn't finish the panorama.
  claim if succeeds { @has_charge_to_finish(0) }

  if number >= @album.frames.size { fail Refusal.no_such_frame }
  if @album.frames[number].status is not :good { fail Refusal.frame_not_good }
  @retake_frames([number])
}

// Rejects the good frame of each of a direction's shots, and returns how many that is.
pub fn Head.retake_direction(edit self, direction: Int) -> Size fails Refusal {
  claim succeeds == (old self).can_retake_direction(direction)
  claim if succeeds { rejects_direction(old self, self, direction) }
  claim if succeeds { result == @plan.exposures.size and @has_charge_to_finish(0) }

  // No frame of the spoiled set is left to be merged with the new ones, even from the buffer.
  claim if succeeds {
    every frame in @album.frames {
      if @plan.direction_number(frame.capture.shot) == direction { frame.status.is_spoiled }
    }
  }

  if not (0 <= direction < @plan.directions.size) { fail Refusal.no_such_direction }

  shots = @plan.exposures.size
  numbers = @album.good_frames(direction * shots, (direction + 1) * shots)
  proof album.count_good_frames(@album, direction * shots, (direction + 1) * shots)
  if numbers.size < shots {
    if @state is :battery_empty { fail Refusal.direction_given_up }
    fail Refusal.direction_not_done
  }

  prove every number, frame in @album.frames {
    if frame.status is :saving { not @album.has_good_frame(frame.capture.shot) }
  } by {
    album.saving_is_not_good(@album, number)
  }

  @retake_frames(numbers)
  numbers.size
}

// Rejects all of those good frames or none, and only then lets the head act.
fn Head.retake_frames(edit self, numbers: [Size]) fails Refusal {
  proved require not numbers.is_empty() and @album.are_good_and_in_order(numbers)
  claim succeeds == (old self).has_charge_to_finish(numbers.size)
  claim if succeeds { not @is_stalled() } else { identical(self, old self) }
  claim if old @state is :paused { is_held(old self, self) }
  claim if succeeds {
    album.rejects_each(old @album, @album, numbers) and @has_charge_to_finish(0)
  }

  if @album.frames.size + @frames_to_come() + numbers.size > @rig.battery {
    fail Refusal.battery_empty
  }

  // The client is told of the rejections before the change of state. But a finished panorama can
  // never lack a frame, so the state has to change before the album does.
  for number in numbers {
    @note(:frame(number, Frame { ..@album.frames[number], status: :rejected }))
  }

  if @state is :finished { @enter(:shooting) }
  @album.reject_each(numbers)
  @act()
}

// One for each shot that isn't taken, and another if the open frame has already been shaken.
fn Head.frames_to_come(self) -> Int {
  is_shaken = @camera.shutter is some(open) and open.capture.wobble > tolerance
  @album.is_taken.count(is_taken => not is_taken) + if is_shaken { 1 } else { 0 }
}
