// How a task gets a named head from the server's roster, and gives it back. A head that has no
// connection is held by a *keeper*, which is replaced just as a connection is.
import tasks
import ./command { Name }
import ./refusal { Refusal }
import ./roster { Roster }
import ./simulator { Simulator }

const max_time_alone = 30m

// A keeper runs its head this often, so that an attach has little to catch up with.
const keeper_interval = 1s

pub shared port Names = Roster {
  new_operator,
  name_of,
  holder,
  is_replaced,
  join,
  collect,
  park,
  leave,
  adopt,
}

// A task that can hold a head, which is either a connection's task or a keeper. One that panics
// loses the head that it holds, and the cleanup then frees the name.
pub unique type Operator { number: Int } cleanup Names.leave(number)

pub fn Operator.new() -> Operator { Operator { number: Names.new_operator() } }

pub fn Operator.has_name(self) -> Bool { Names.name_of(@number) is not none }

// This is woken whenever `is_replaced` may have changed.
pub fn Operator.news(self) -> tasks.Notify { roster.news_for(@number) }

pub fn Operator.is_replaced(self) -> Bool { Names.is_replaced(@number) }

// Returns false if the time runs out first, or the task is canceled.
pub fn Operator.wait_until_replaced(self, timeout: Duration) -> Bool {
  @news().wait_until(timeout, () => @is_replaced())
}

pub type Attachment = named_own | took_over | canceled

// Gives `simulator` the name, or swaps it for the one that has the name once that's handed over.
pub fn Operator.attach(self, name: Name, edit simulator: Simulator) -> Attachment fails Refusal {
  if @has_name() { fail Refusal.already_named }
  if not simulator.session.is_idle() { fail Refusal.wrong_state }
  Names.join(@number, name)
  if not @news().wait_until(() => Names.holder(name) == @number) { return :canceled }
  simulator = Names.collect(@number) else return :named_own
  :took_over
}

pub fn Operator.release(self) fails Refusal {
  if not @has_name() { fail Refusal.not_named }
  Names.leave(@number)
}

// Leaves a named head for its next holder. An unnamed one ends here.
pub fn Operator.hand_over(self, take simulator: Simulator) {
  if not @has_name() { return }
  Names.park(@number, simulator)
  Names.leave(@number)
}

// Starts a keeper for each head that's left alone, until it's canceled.
pub fn keep_lone_heads(limits: tasks.Limits) {
  tasks.workers(
    max_tasks: tasks.unlimited,
    limits: limits,
    () => roster.head_left_alone.wait_for_item(new_keeper),
    keeper => keep(keeper),
  )
}

fn new_keeper() -> Operator? {
  keeper = Operator()
  if Names.adopt(keeper.number) { keeper } else { none }
}

// The head is forgotten unless it's wanted in time.
fn keep(keeper: Operator) {
  var simulator = Names.collect(keeper.number) else panic("a head that's left alone is parked")
  tasks.limit_waits(max_time_alone, () => {
    while simulator.catch_up(Clock.monotonic()) and not tasks.is_canceled() {
      wait = if simulator.next_step_at() is none { forever } else { keeper_interval }
      if keeper.wait_until_replaced(wait) { break }
    }
  })

  if keeper.is_replaced() { keeper.hand_over(simulator) }
}
