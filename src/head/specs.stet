// The terms that the head's claims use. They never run, and stay apart from the code that they
// check.
part of head

spec fn is_on_target(capture: Capture, plan: Plan) -> Bool {
  capture.shot < plan.shot_count()
    and -tolerance <= capture.yaw - plan.direction(capture.shot).yaw <= tolerance
    and -tolerance <= capture.pitch - plan.direction(capture.shot).pitch <= tolerance
}

spec fn is_none_due_before(camera: Camera, mount: Mount, bump: Duration?, time: Duration) -> Bool {
  (camera.shutter?.closes_at else time) >= time
    and (camera.write_ends_at else time) >= time
    and (mount.due else time) >= time
    and (bump else time) >= time
}

spec fn keeps_time(before: Head, after: Head) -> Bool {
  is_same_frame = after.album.frames.size == before.album.frames.size
  if before.camera.shutter is some(was_open) and is_same_frame {
    after.camera.shutter is some(open) and continues(was_open.capture, open.capture)
  } else {
    (if after.camera.shutter is some(open) { open.capture.opened_at == after.now })
      and (is_same_frame or has_ended_on_time(before, after))
  }
}

// Whether the frame that was open, and no other, has entered the album just as its time ran out.
spec fn has_ended_on_time(before: Head, after: Head) -> Bool {
  before.camera.shutter is some(was_open)
    and after.now == was_open.closes_at
    and after.album.frames.size == before.album.frames.size + 1
    and continues(was_open.capture, after.album.frames[before.album.frames.size].capture)
}

// Whether it's the same exposure, which may have been shaken since.
spec fn continues(earlier: Capture, later: Capture) -> Bool {
  later == Capture { ..earlier, wobble: later.wobble } and later.wobble >= earlier.wobble
}

spec fn records_wobble(before: Head, after: Head) -> Bool {
  closed = after.album.frames.get(before.album.frames.size)
  so_far = before.camera.shutter?.capture.wobble else 0
  (if closed is some(frame) { frame.capture.wobble == so_far })
    and if after.camera.shutter is some(open) {
      open.capture.wobble == max(after.mount.wobble, if closed is none { so_far } else { 0 })
    }
}

// Whether a head is still paused, and has started no move and no exposure.
pub spec fn is_held(before: Head, after: Head) -> Bool {
  after.state is :paused
    and (before.mount.is_moving or not after.mount.is_moving)
    and after.mount.pan.motor == before.mount.pan.motor
    and after.mount.tilt.motor == before.mount.tilt.motor
    and if after.camera.shutter is some(open) {
      before.camera.shutter is some(was_open)
        and open.capture.shot == was_open.capture.shot
        and open.capture.opened_at == was_open.capture.opened_at
    }
}

// Whether a move, a swing, an exposure or a write is under way.
spec fn Head.is_working(self) -> Bool {
  @mount.due is not none or @camera.shutter is not none or @camera.write_ends_at is not none
}

// A random bump doesn't count as work, since the head mustn't rely on one to wake it.
pub spec fn Head.is_stalled(self) -> Bool { @state is :shooting and not @is_working() }

// Any good frame can be retaken, if there's charge to spare for it.
pub spec fn Head.can_retake(self, number: Size) -> Bool {
  number < @album.frames.size and @album.frames[number].status is :good and @has_charge_to_finish(1)
}

// A direction can be retaken once each of its shots has a good frame, if there's charge to spare
// for them all.
pub spec fn Head.can_retake_direction(self, direction: Int) -> Bool {
  0 <= direction < @plan.directions.size
    and @has_charge_to_finish(@plan.exposures.size)
    and every shot in 0..@plan.shot_count() {
      if @plan.direction_number(shot) == direction { @album.has_good_frame(shot) }
    }
}

// Whether all of that direction's good frames have been rejected, and no other frame has changed.
pub spec fn rejects_direction(before: Head, after: Head, direction: Int) -> Bool {
  after.album.frames.size == before.album.frames.size and every number, was in before.album.frames {
    if was.status is :good and before.plan.direction_number(was.capture.shot) == direction {
      after.album.frames[number] == Frame { ..was, status: :rejected }
    } else {
      after.album.frames[number] == was
    }
  }
}

// Whether the battery covers every shot that's still to come, with `spare` frames left over.
spec fn Head.has_charge_to_finish(self, spare: Int) -> Bool {
  charge = @rig.battery - @album.frames.size - spare
  missing = @album.is_taken.count(is_taken => not is_taken)
  is_blurring = @camera.shutter is some(open) and open.capture.wobble > tolerance
  if is_blurring { missing < charge } else { missing <= charge }
}
