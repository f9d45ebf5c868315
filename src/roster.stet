// The named heads, and who holds each one. A head is only ever run by the one task that holds it,
// so a bug or a long computation there can't reach the others. It's parked here to change hands.

// A panic here would end the whole server.
must only panic explicitly

import tasks
import ./command { Name }
import ./refusal { Refusal }
import ./simulator { Simulator }

const max_names = 64
const queue_changed = tasks.Notify.new()
pub const head_left_alone = tasks.Notify.new()

// An operator is woken when it becomes a head's holder, and when another joins the queue behind it.
pub fn news_for(operator: Int) -> tasks.Notify { queue_changed.derive(operator) }

// The queue has the numbers of operators, which are the tasks that can hold a head. The first holds
// this one, or may collect it, and has to hand it over as soon as there's another behind it.
data Place { queue: List<Int> = [], parked: Simulator? = none }

pub type Roster {
  places: Map<Name, Place> = Map(),
  names: Map<Int, Name> = Map(),
  operator_count: Int = 0,
}
  claim @places.size <= 64

  // An operator is in the queue for its own name, and in no other.
  claim every operator, name in @names { @queue(name).has(operator) }
  claim every name, place in @places {
    every operator in place.queue { @names.get(operator) == name }
  }

spec fn Roster.queue(self, name: Name) -> [Int] {
  if @places.get(name) is some(place) { place.queue } else { [] }
}

spec fn Roster.parked(self, name: Name) -> Simulator? { (try @places.get(name)).parked }

// Whether every other name has just the operators and the parked head that it had.
spec fn touches_only(before: Roster, after: Roster, name: Name?) -> Bool {
  every other: Name {
    name == other or identical(after.places.get(other), before.places.get(other))
  }
}

pub fn Roster.new() -> Roster { Roster {} }

pub fn Roster.new_operator(edit self) -> Int {
  @operator_count += 1
  @operator_count
}

pub fn Roster.name_of(self, operator: Int) -> Name? { @names.get(operator) }

pub fn Roster.holder(self, name: Name) -> Int? { (try @places.get(name)).queue.first() }

// Whether the operator holds a head that a newer one is waiting for.
pub fn Roster.is_replaced(self, operator: Int) -> Bool {
  claim result
    == (@names.get(operator) is some(name)
      and @holder(name) == operator
      and @queue(name) != [operator])

  @names.get(operator) is some(name)
    and @places.get(name) is some(place)
    and place.queue.size > 1
    and place.queue[0] == operator
}

// Puts the operator last in the queue for a name, which may be new.
pub fn Roster.join(edit self, operator: Int, name: Name) fails Refusal {
  claim succeeds
    == (not (old @names).has(operator) and ((old @places).has(name) or old @places.size < 64))
  claim if fails { identical(self, old self) }
  claim if succeeds { @queue(name) == (old self).queue(name) + [operator] }
  claim touches_only(old self, self, name) and identical(@parked(name), (old self).parked(name))

  if @names.has(operator) { fail Refusal.already_named }
  if not @places.has(name) and @places.size >= max_names { fail Refusal.too_many_heads }
  @enqueue(operator, name)
}

fn Roster.enqueue(edit self, operator: Int, name: Name) {
  proved require not @names.has(operator) and (@places.has(name) or @places.size < max_names)

  @places.get_or_insert(name, Place {}).queue.push(operator)
  @names[operator] = name
  @wake_holder(name)
}

// Gives the holder its parked head. If there's none, the name is for the operator's own.
pub fn Roster.collect(edit self, operator: Int) -> Simulator? {
  claim every name: Name {
    @queue(name) == (old self).queue(name)
      and if @holder(name) == operator {
        identical(result, (old self).parked(name)) and @parked(name) is none
      } else {
        identical(@parked(name), (old self).parked(name))
      }
  }

  claim if result is not none {
    @names.get(operator) is some(name) and @holder(name) == operator
  }

  edit place = @place_held_by(operator) else return none
  place.parked.take()
}

// Takes a head back from its holder. One that never collected has no head of that name to give.
pub fn Roster.park(edit self, operator: Int, take simulator: Simulator) {
  claim every name: Name {
    @queue(name) == (old self).queue(name)
      and if @holder(name) == operator and (old self).parked(name) is none {
        identical(@parked(name), some(old simulator))
      } else {
        identical(@parked(name), (old self).parked(name))
      }
  }

  edit place = @place_held_by(operator) else return
  if place.parked is none { place.parked = simulator }
}

fn Roster.place_held_by(self, operator: Int) -> edit Place? {
  name = try @names.get(operator)
  if @holder(name) == operator { @places.get(name) } else { none }
}

// Takes the operator out of its queue. That frees the name, unless its head is parked or wanted.
pub fn Roster.leave(edit self, operator: Int) {
  claim never panics
  claim every name: Name {
    @queue(name) == (old self).queue(name).filter(other => other != operator)
      and identical(@parked(name), (old self).parked(name))
  }

  claim touches_only(old self, self, (old @names).get(operator))
  claim if (old @names).get(operator) is some(name) {
    @places.has(name) == (@queue(name).size > 0 or @parked(name) is not none)
  }

  name = @names.swap_remove(operator) else return
  edit place = @places.get(name) else panic("an operator's name has a place")
  place.queue.retain(other => other != operator)
  if not place.queue.is_empty() {
    @wake_holder(name)
  } else if place.parked is none {
    @places.swap_remove(name)
  } else {
    head_left_alone.wake_all()
  }
}

// Makes a new operator the holder of a head that has none. Returns false if there's no such head.
pub fn Roster.adopt(edit self, operator: Int) -> Bool {
  // No connection is ever replaced by a keeper.
  claim every name: Name {
    ((old self).queue(name).size == 0 or @queue(name) == (old self).queue(name))
      and identical(@parked(name), (old self).parked(name))
  }

  if @names.has(operator) { return false }
  lone_names = @places.keys().filter(name => @holder(name) is none)
  name = lone_names.first() else return false
  @enqueue(operator, name)
  true
}

fn Roster.wake_holder(self, name: Name) {
  if @holder(name) is some(operator) { news_for(operator).wake_all() }
}
