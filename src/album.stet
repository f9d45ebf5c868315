// Every frame of a panorama, and what became of it. A frame's number is its place in the album.
import ./angle { tolerance }
import ./mount { Wobble }

part proofs/album

pub table Status | is_spoiled: Bool {
  saving         | false  // sharp, and in the camera's buffer
  good           | false  // sharp, and on the card
  blurred        | true   // shaken while the shutter was open
  lost           | true   // the write to the card failed
  rejected       | true   // good until the client asked for a retake
}

// The claims about retakes rest on that column.
claim every status: Status { status.is_spoiled == (status is not :saving | :good) }

// What happened while the shutter was open.
pub data Capture {
  shot: Size,
  opened_at: Duration,
  yaw: Int,  // where the camera really pointed as the shutter opened
  pitch: Int,
  wobble: Wobble,  // the most that the camera wobbled
}

pub data Frame { capture: Capture, status: Status }

pub type Album { pub readonly frames: List<Frame> = [], pub readonly is_taken: List<Bool> }
  claim every frame in @frames { frame.capture.shot < @is_taken.size }

  // A shot that is taken has exactly one unspoiled frame, and any other shot has none.
  claim every shot in 0..@is_taken.size {
    @frames.count(frame => frame.capture.shot == shot and not frame.status.is_spoiled)
      == if @is_taken[shot] { 1 } else { 0 }
  }

  // A frame is blurred if, and only if, it was shaken.
  claim every frame in @frames {
    (frame.status is :blurred) == (frame.capture.wobble > tolerance)
  }

// Whether every frame is still there as it was, except that one in the buffer may have been
// written.
pub spec fn keeps_frames(before: Album, after: Album) -> Bool {
  after.frames.size >= before.frames.size and every number, was in before.frames {
    after.frames[number] == was
      or (was.status is :saving
        and after.frames[number].capture == was.capture
        and after.frames[number].status is :good | :lost)
  }
}

// Whether those frames have been rejected, and no other has changed.
pub spec fn rejects_each(before: Album, after: Album, numbers: [Size]) -> Bool {
  after.frames.size == before.frames.size and every number, was in before.frames {
    after.frames[number]
      == if numbers.has(number) { Frame { ..was, status: :rejected } } else { was }
  }
}

pub fn Album.new(shot_count: Size) -> Album { Album { is_taken: List.filled(shot_count, false) } }

// Returns the first shot from `start` on that needs a frame, going around to the beginning.
pub fn Album.next_needed(self, start: Size) -> Size? {
  require start <= @is_taken.size
  claim if result is some(shot) { shot < @is_taken.size and not @is_taken[shot] }
  claim if result is none {
    every is_taken in @is_taken { is_taken }
  }

  if @is_taken[start..].find(false) is some(offset) { return start + offset }
  @is_taken[..start].find(false)
}

// Returns the numbers of the good frames of the shots in `from..to`, in order.
pub fn Album.good_frames(self, from: Int, to: Int) -> List<Size> {
  claim @are_good_and_in_order(result)
  claim every number, frame in @frames { result.has(number) == frame.is_good_for(from, to) }
  claim result.size == @frames.count(frame => frame.is_good_for(from, to))

  var numbers = List<Size>()
  for number, frame in @frames {
    if frame.status is :good and from <= frame.capture.shot < to { numbers.push(number) }
  }

  numbers
}

spec fn Frame.is_good_for(self, from: Int, to: Int) -> Bool {
  @status is :good and from <= @capture.shot < to
}

pub spec fn Album.are_good_and_in_order(self, numbers: [Size]) -> Bool {
  every j, number in numbers {
    number < @frames.size
      and @frames[number].status is :good
      and every i in 0..j { numbers[i] < number }
  }
}

pub spec fn Album.has_good_frame(self, shot: Int) -> Bool {
  @frames.any(frame => frame.capture.shot == shot and frame.status is :good)
}

pub spec fn Album.has_one_good_frame_per_shot(self) -> Bool {
  every shot in 0..@is_taken.size {
    @frames.count(frame => frame.capture.shot == shot and frame.status is :good) == 1
  }
}

pub fn Album.is_complete(self) -> Bool {
  claim if result { @has_one_good_frame_per_shot() }

  not @is_taken.has(false) and not @frames.any(frame => frame.status is :saving)
}

// Returns the new frame's number.
pub fn Album.add(edit self, capture: Capture) -> Size {
  proved require capture.shot < @is_taken.size and not @is_taken[capture.shot]
  claim result == old @frames.size and @frames[result].status is :saving | :blurred

  status: Status = if capture.wobble > tolerance { :blurred } else { :saving }
  @frames.push(Frame { capture, status })
  @is_taken[capture.shot] = not status.is_spoiled
  @frames.size - 1
}

// Records how the write of a frame to the card ended.
pub fn Album.finish_saving(edit self, number: Size, is_saved: Bool) {
  require number < @frames.size, @frames[number].status is :saving

  @frames[number].status = if is_saved { :good } else { :lost }
  if not is_saved { @is_taken[@frames[number].capture.shot] = false }
}

pub fn Album.reject_each(edit self, numbers: [Size]) {
  proved require @are_good_and_in_order(numbers)
  claim rejects_each(old self, self, numbers)
  claim needs_more_shots(old self, self, numbers.size)

  for at, number in numbers {
    invariant rejects_each(old self, self, numbers[..at]) and needs_more_shots(old self, self, at)

    @reject(number)
  }
}

// Whether that many shots which were taken need a frame again, and the rest are as they were.
spec fn needs_more_shots(before: Album, after: Album, count: Int) -> Bool {
  after.is_taken.size == before.is_taken.size
    and after.is_taken.count(is_taken => not is_taken)
      == before.is_taken.count(is_taken => not is_taken) + count
    and every shot, is_taken in after.is_taken {
      if is_taken { before.is_taken[shot] }
    }
}

fn Album.reject(edit self, number: Size) {
  require number < @frames.size, @frames[number].status is :good

  @frames[number].status = :rejected
  @is_taken[@frames[number].capture.shot] = false
}
