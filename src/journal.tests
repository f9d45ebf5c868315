// Each event's time gives away its number.
fn numbered(from: Int, to: Int) -> List<Event> {
  List.filled_by(to - from, i => Event { at: (from + i) * 1s, what: :buffer_full })
}

test "the latest 10,000 events are kept" {
  (count, first) = each((0, 0), (9999, 0), (10_000, 0), (10_001, 1), (25_000, 15_000))
  var journal = Journal()
  journal.record(numbered(0, count))
  expect journal.first() == first and journal.next == count
  expect journal.since(first) == numbered(first, count)
  expect journal.since(count).is_empty()
  expect journal.since(first - 1) fails :events_gone
  expect journal.since(count + 1) fails :no_such_event
}

test "the numbering goes on after the kept events are discarded" {
  var journal = Journal()
  journal.record(numbered(0, 5))
  journal.discard()
  expect journal.first() == 5 and journal.next == 5

  journal.record(numbered(5, 9))
  expect journal.since(6) == numbered(6, 9)
  expect journal.since(4) fails :events_gone
}
