// Handles one connection: it runs the client's commands, and keeps its head in step with real time.
import tasks
import server/listener
import ./command
import ./link { HungUp }
import ./names { Operator }
import ./refusal { Refusal }
import ./report
import ./simulator { Simulator }

// At a high speed, events are gathered for this long rather than sent one at a time.
const shortest_wait = 5ms

// A replaced connection gives up its head at once, unless it's stuck in a send. That gets this
// long, so that a client which is still reading has whole lines and its goodbye.
const time_to_finish_sending = 100ms

// A newer connection has attached to this one's head.
type Replaced {}

pub fn handle_connection(edit connection: listener.Connection) fails listener.EndReason {
  operator = Operator()
  var simulator = Simulator(Clock.monotonic())
  ending = tasks.cancel_when(
    () => converse(edit connection, operator, edit simulator),
    () => if operator.wait_until_replaced(forever) { _ = tasks.sleep(time_to_finish_sending) },
  ) catch failure {
    match failure {
      Replaced(_) => :replaced
      // A send that was aborted may have left half a line, which nothing can follow.
      listener.EndReason(:aborted) => :failed(:aborted)
      listener.EndReason(_) if operator.is_replaced() => :replaced
      listener.EndReason(reason) => :failed(reason)
    }
  }

  operator.hand_over(simulator)
  link.end(edit connection, ending)
}

fn converse(
  edit connection: listener.Connection,
  operator: Operator,
  edit simulator: Simulator,
) -> link.Ending {
  loop {
    line = wait_for_line(edit connection, operator, edit simulator) catch HungUp(_) {
      run_last_lines(edit connection, operator, edit simulator)
      return :done
    }

    if take_turn(edit connection, operator, edit simulator, line else "") is :close { return :done }
  }
}

// Runs the whole lines that a client sent before it hung up.
fn run_last_lines(
  edit connection: listener.Connection,
  operator: Operator,
  edit simulator: Simulator,
) {
  var last_lines = link.LastLines(connection)
  while last_lines.next() is some(line) {
    if not tasks.yield_now() { cut_off(operator) }
    if take_turn(edit connection, operator, edit simulator, line) is :close { break }
  }
}

// Brings the head up to date, and then runs the line unless it's blank.
fn take_turn(
  edit connection: listener.Connection,
  operator: Operator,
  edit simulator: Simulator,
  line: Str,
) -> Next {
  // A command acts at the moment it's read, so whatever was due by then happens first.
  simulator.sync(Clock.monotonic())
  send_events(edit connection, operator, edit simulator)

  // Nothing waits between this test and the command, so no attach can come between them.
  if operator.is_replaced() { fail Replaced {} }
  if line.is_blank() { :carry_on } else { answer(edit connection, operator, edit simulator, line) }
}

// Returns none if the head's next step, more of a line or a newer connection comes before a whole
// line does.
fn wait_for_line(
  edit connection: listener.Connection,
  operator: Operator,
  edit simulator: Simulator,
) -> Text? {
  next_step_at = simulator.next_step_at()
  connection.mark_idle()  // A shutdown doesn't wait for a connection that is between requests.

  // `read_line` would miss a step or an attach, and time half a line anew. It does any other
  // waiting, since only that lets a full server drop a client that has never spoken.
  needs_own_wait = next_step_at is not none or operator.has_name() or connection.buffered_size() > 0
  if needs_own_wait and not link.has_line(connection.buffered()) {
    // A slow client makes this take a while, so the clock is read after it.
    keep_ready_for_takeover(operator, edit simulator, () => link.flush(edit connection))
    wait = if next_step_at is some(due) {
      due - Clock.monotonic()
    } else {
      link.options.idle_timeout
    }

    outcome = link.wait_for_input_or(
      edit connection,
      operator.news(),
      max(wait, shortest_wait),
      () => operator.is_replaced(),
    )
    if outcome is :timed_out and next_step_at is none { fail listener.EndReason.idle }
    if not link.has_line(connection.buffered()) { return none }
  }

  link.read_line(edit connection)
}

type Next = carry_on | close

fn answer(
  edit connection: listener.Connection,
  operator: Operator,
  edit simulator: Simulator,
  line: Str,
) -> Next {
  request = command.parse(line) catch error {
    match error {
      :bad_argument(reason) => {
        send(edit connection, operator, edit simulator, "error bad_argument {reason}\n")
        return :carry_on
      }
      // The client may be speaking some other protocol, so nothing more of its input is run.
      :unknown_command => {
        send(edit connection, operator, edit simulator, "error unknown_command try help\n")
        return :close
      }
    }
  }

  reply = run(operator, edit simulator, request) catch Refusal(reason) { report.error(reason) }
  send_events(edit connection, operator, edit simulator)
  send(edit connection, operator, edit simulator, reply)
  if request is :quit { :close } else { :carry_on }
}

fn run(operator: Operator, edit simulator: Simulator, request: command.Request) -> Text {
  match request {
    :run(order) => simulator.session.run(order)
    :attach(name) => {
      attachment = operator.attach(name, edit simulator)
      if attachment is :canceled or not simulator.catch_up(Clock.monotonic()) { cut_off(operator) }
      is_new = if attachment is :named_own { "yes" } else { "no" }
      "ok head={name} new={is_new} {simulator.session.progress()}\n"
    }
    :release => {
      operator.release()
      "ok\n"
    }
    :help => command.help.lines().map(usage => "usage {usage}\n").join("") + "ok\n"
    :quit => "ok\n"
  }
}

fn send_events(
  edit connection: listener.Connection,
  operator: Operator,
  edit simulator: Simulator,
) {
  while simulator.session.next_events() is some(lines) {
    send(edit connection, operator, edit simulator, lines)
    if not tasks.yield_now() or operator.is_replaced() { cut_off(operator) }
  }
}

// Sends nothing to a client that has hung up, whose last commands still have to be run.
fn send(
  edit connection: listener.Connection,
  operator: Operator,
  edit simulator: Simulator,
  lines: Str,
) {
  keep_ready_for_takeover(
    operator,
    edit simulator,
    () => link.send(edit connection, lines),
  ) catch HungUp(_) {}
}

// Only a named head can be taken over, so no other needs a stand-in while `write` is held up.
fn keep_ready_for_takeover(
  operator: Operator,
  edit simulator: Simulator,
  write: fn() fails listener.EndReason | HungUp,
) {
  if operator.has_name() { simulator.wait_with_stand_in(write) } else { write() }
}

// Ends the connection before its reply is complete, for an attach or a shutdown.
fn cut_off(operator: Operator) {
  if operator.is_replaced() { fail Replaced {} }
  fail listener.EndReason.aborted
}
