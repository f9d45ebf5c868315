// Numbers a head's events, and keeps the latest ones for an app that missed them.
import ./head { Event }
import ./refusal { Refusal }

const max_kept = 10_000

pub type Journal {
  kept: Deque<Event> = Deque(),
  pub readonly next: Size = 0,  // the number that the next event will get
  pub readonly history: ProofOnly<List<Event>> = proof_only([]),  // every event ever recorded
}
  // An event's number is its place in the history, so there's no gap and no repeat.
  claim @next == @history.size

  // What's kept is the end of the history, just as it happened.
  claim @kept.size <= @next and @kept.size <= 10_000
  claim every i in 0..@kept.size { @kept[i] == @history[@next - @kept.size + i] }

pub fn Journal.new() -> Journal { Journal {} }

// Returns the number of the oldest event that's kept, or `next` if none is.
pub fn Journal.first(self) -> Int { @next - @kept.size }

pub fn Journal.record(edit self, events: [Event]) {
  claim @history == old @history + events
  claim @first() == max((old self).first(), @next - 10_000)

  for event in events {
    if @kept.size == max_kept { @kept.pop_front() }
    @kept.push_back(event)
    @next += 1
    @history = proof_only(@history + [event])
  }
}

// Forgets the events that are kept. The numbering goes on.
pub fn Journal.discard(edit self) {
  claim @history == old @history and @first() == @next

  @kept.clear()
}

// Returns the events numbered `from` or later, in order.
pub fn Journal.since(self, from: Int) -> List<Event> fails Refusal {
  claim succeeds == (@first() <= from <= @next)
  claim if succeeds { result == @history[from..] }

  if from > @next { fail Refusal.no_such_event }
  if from < @first() { fail Refusal.events_gone }
  List.filled_by(@next - from, i => @kept[from - @first() + i])
}
