// The lemmas about an album's good frames, which the claims about retaking a direction rest on.
part of album

// No shot has two good frames, so counting them tells whether each shot has one.
pub proof fn count_good_frames(album: Album, from: Int, to: Int) {
  require 0 <= from <= to <= album.is_taken.size
  decreases to - from

  claim album.frames.count(frame => frame.is_good_for(from, to)) <= to - from
  claim (album.frames.count(frame => frame.is_good_for(from, to)) == to - from)
    == every shot in from..to { album.has_good_frame(shot) }

  if from < to {
    count_good_frames(album, from, to - 1)
    count_one_more_shot(album.frames, from, to - 1)
  }
}

proof fn count_one_more_shot(frames: [Frame], from: Int, shot: Int) {
  require from <= shot
  decreases frames.size

  spec good = frames.count(frame => frame.capture.shot == shot and frame.status is :good)
  claim good <= frames.count(frame => frame.capture.shot == shot and not frame.status.is_spoiled)
  claim frames.count(frame => frame.is_good_for(from, shot + 1))
    == frames.count(frame => frame.is_good_for(from, shot)) + good

  if not frames.is_empty() { count_one_more_shot(frames[..frames.size - 1], from, shot) }
}

// A shot that has a good frame has no other in the buffer.
pub proof fn saving_is_not_good(album: Album, number: Size) {
  require number < album.frames.size and album.frames[number].status is :saving

  claim not album.has_good_frame(album.frames[number].capture.shot)

  saving = album.frames[number]
  shot = saving.capture.shot
  others = album.frames.with_item_at(number, Frame { ..saving, status: :lost })
  prove others.count(frame => frame.capture.shot == shot and not frame.status.is_spoiled) == 0
  count_range(others, frame => frame.capture.shot == shot and not frame.status.is_spoiled)
  prove every at, frame in album.frames { at == number or frame == others[at] }
}
