// The named heads, and who holds each one. A head is only ever run by the one task that holds it,
// so a bug or a long computation there can't reach the others. It's parked here to change hands.

// A panic here would end the whole server.
must only panic explicitly

import tasks
import ./command { Name }
import ./refusal { Refusal }
import ./simulator { Simulator }

const max_names = 64
const line_changed = tasks.Notify.new()
pub const head_left_alone = tasks.Notify.new()

// A client is woken when it becomes a head's holder, and when another joins the line behind it.
pub fn news_for(client: Int) -> tasks.Notify { line_changed.derive(client) }

// A *client* is the number of a task that can hold a head. The first in line holds this one, or may
// collect it, and has to hand it over as soon as there's another behind it.
data Place { line: List<Int> = [], parked: Simulator? = none }

pub type Roster {
  places: Map<Name, Place> = Map(),
  names: Map<Int, Name> = Map(),
  client_count: Int = 0,
}
  claim @places.size <= 64

  // A client is in the line for its own name, and in no other.
  claim every client, name in @names { @line(name).has(client) }
  claim every name, place in @places {
    every client in place.line { @names.get(client) == name }
  }

spec fn Roster.line(self, name: Name) -> [Int] {
  if @places.get(name) is some(place) { place.line } else { [] }
}

spec fn Roster.parked(self, name: Name) -> Simulator? { (try @places.get(name)).parked }

// Whether every other name has just the clients and the parked head that it had.
spec fn touches_only(before: Roster, after: Roster, name: Name?) -> Bool {
  every other: Name {
    name == other or identical(after.places.get(other), before.places.get(other))
  }
}

pub fn Roster.new() -> Roster { Roster {} }

pub fn Roster.new_client(edit self) -> Int {
  @client_count += 1
  @client_count
}

pub fn Roster.name_of(self, client: Int) -> Name? { @names.get(client) }

pub fn Roster.holder(self, name: Name) -> Int? { (try @places.get(name)).line.first() }

// Whether the client holds a head that a newer one is waiting for.
pub fn Roster.is_replaced(self, client: Int) -> Bool {
  claim result
    == (@names.get(client) is some(name) and @holder(name) == client and @line(name) != [client])

  @names.get(client) is some(name)
    and @places.get(name) is some(place)
    and place.line.size > 1
    and place.line[0] == client
}

// Puts the client last in line for a name, which may be new.
pub fn Roster.join(edit self, client: Int, name: Name) fails Refusal {
  claim succeeds
    == (not (old @names).has(client) and ((old @places).has(name) or old @places.size < 64))
  claim if fails { identical(self, old self) }
  claim if succeeds { @line(name) == (old self).line(name) + [client] }
  claim touches_only(old self, self, name) and identical(@parked(name), (old self).parked(name))

  if @names.has(client) { fail Refusal.already_named }
  if not @places.has(name) and @places.size >= max_names { fail Refusal.too_many_heads }
  @line_up(client, name)
}

fn Roster.line_up(edit self, client: Int, name: Name) {
  proved require not @names.has(client) and (@places.has(name) or @places.size < max_names)

  @places.get_or_insert(name, Place {}).line.push(client)
  @names[client] = name
  @wake_holder(name)
}

// Gives the holder its parked head. If there's none, the name is for the client's own.
pub fn Roster.collect(edit self, client: Int) -> Simulator? {
  claim every name: Name {
    @line(name) == (old self).line(name)
      and if @holder(name) == client {
        identical(result, (old self).parked(name)) and @parked(name) is none
      } else {
        identical(@parked(name), (old self).parked(name))
      }
  }

  claim if result is not none { @names.get(client) is some(name) and @holder(name) == client }

  edit place = @place_held_by(client) else return none
  place.parked.take()
}

// Takes a head back from its holder. One that never collected has no head of that name to give.
pub fn Roster.park(edit self, client: Int, take head: Simulator) {
  claim every name: Name {
    @line(name) == (old self).line(name)
      and if @holder(name) == client and (old self).parked(name) is none {
        identical(@parked(name), some(old head))
      } else {
        identical(@parked(name), (old self).parked(name))
      }
  }

  edit place = @place_held_by(client) else return
  if place.parked is none { place.parked = head }
}

fn Roster.place_held_by(self, client: Int) -> edit Place? {
  name = try @names.get(client)
  if @holder(name) == client { @places.get(name) } else { none }
}

// Takes the client out of its line. That frees the name, unless its head is parked or wanted.
pub fn Roster.leave(edit self, client: Int) {
  claim never panics
  claim every name: Name {
    @line(name) == (old self).line(name).filter(other => other != client)
      and identical(@parked(name), (old self).parked(name))
  }

  claim touches_only(old self, self, (old @names).get(client))
  claim if (old @names).get(client) is some(name) {
    @places.has(name) == (@line(name).size > 0 or @parked(name) is not none)
  }

  name = @names.swap_remove(client) else return
  edit place = @places.get(name) else panic("a client's name has a place")
  place.line.retain(other => other != client)
  if not place.line.is_empty() {
    @wake_holder(name)
  } else if place.parked is none {
    @places.swap_remove(name)
  } else {
    head_left_alone.wake_all()
  }
}

// Makes a new client the holder of a head that has none. Returns false if there's no such head.
pub fn Roster.adopt(edit self, client: Int) -> Bool {
  // No connection is ever replaced by a keeper.
  claim every name: Name {
    ((old self).line(name).size == 0 or @line(name) == (old self).line(name))
      and identical(@parked(name), (old self).parked(name))
  }

  if @names.has(client) { return false }
  lone_names = @places.keys().filter(name => @holder(name) is none)
  name = lone_names.first() else return false
  @line_up(client, name)
  true
}

fn Roster.wake_holder(self, name: Name) {
  if @holder(name) is some(client) { news_for(client).wake_all() }
}
