// Handles one connection: it runs the client's commands, and keeps its head in step with real time.
import net
import tasks
import server/listener
import ./command
import ./names { Operator }
import ./refusal { Refusal }
import ./report
import ./simulator { Simulator }

const max_line_size = 1024

// At a high speed, events are gathered for this long rather than sent one at a time.
const shortest_wait = 5ms

// A replaced connection gives up its head at once, unless it's stuck in a send. That gets this
// long, so that a client which is still reading has whole lines and its goodbye.
const time_to_finish_sending = 100ms

pub const options: listener.Options = listener.Options {
  idle_timeout: 30m,  // A person may leave a panorama paused for a while.
  read_timeout: 60s,
  write_timeout: 30m,  // An app reads nothing while it's stopped at a breakpoint.
  shutdown_timeout: 4s,
  files_per_connection: 0,
  memory_per_connection: 32 << 20,  // enough for the largest panorama and its list of frames
  limits: tasks.Limits { cpu: :per_slice(10s), memory: 32 << 20 },
}

// A newer connection has attached to this one's head.
type Replaced {}

pub fn handle_connection(edit connection: listener.Connection) fails listener.EndReason {
  operator = Operator()
  var simulator = Simulator(Clock.monotonic())
  tasks.cancel_when(
    () => converse(edit connection, operator, edit simulator),
    () => if operator.wait_until_replaced(forever) { _ = tasks.sleep(time_to_finish_sending) },
  ) catch ending {
    is_replaced = operator.is_replaced()
    operator.hand_over(simulator)

    // A send that was aborted may have left half a line, which nothing can follow.
    if ending is listener.EndReason(reason) and (reason is :aborted or not is_replaced) {
      if reason is :closed { finish_sending(edit connection) }
      if reason is :idle | :too_long { wait_until_delivered(connection) }
      fail reason
    }

    return tasks.limit_waits(options.on_end_timeout, () => {
      connection.send("bye replaced\n")
      connection.flush()
    })
  }

  operator.hand_over(simulator)
  finish_sending(edit connection)
}

// Ends the output of a connection that gets no goodbye.
fn finish_sending(edit connection: listener.Connection) {
  connection.flush()
  Net.shutdown(connection.socket)
  wait_until_delivered(connection)
}

// The system soon discards what's left in a closed socket, so a client that's behind gets as long
// to take its last lines as it does for any others.
fn wait_until_delivered(connection: listener.Connection) {
  var left = Net.unacked_bytes(connection.socket), taken_at = Clock.monotonic(), pause = 1ms
  while left > 0 and Clock.monotonic() - taken_at < options.write_timeout {
    if listener.is_draining() or Net.peek(connection.socket) is :broken { return }
    if tasks.sleep(pause) is not :woke { return }
    pause = min(2 * pause, 100ms)

    before = replace(edit left, Net.unacked_bytes(connection.socket))
    if left < before { taken_at = Clock.monotonic() }
  }
}

fn converse(edit connection: listener.Connection, operator: Operator, edit simulator: Simulator) {
  loop {
    line = wait_for_line(edit connection, operator, edit simulator) catch :aborted {
      if not has_hung_up(connection) { fail listener.EndReason.aborted }
      return run_last_lines(edit connection, operator, edit simulator)
    }

    if take_turn(edit connection, operator, edit simulator, line else "") is :close { return }
  }
}

// Runs the whole lines that a client sent before it hung up. The listener won't read from a broken
// link, so they're taken from its buffer, and then straight from the socket.
fn run_last_lines(
  edit connection: listener.Connection,
  operator: Operator,
  edit simulator: Simulator,
) {
  var input = copy connection.buffered()
  while take_last_line(connection, edit input) is some(line) {
    if not tasks.yield_now() { cut_off(operator) }
    if take_turn(edit connection, operator, edit simulator, line) is :close { break }
  }
}

// Returns none if the next line is cut off or too long.
fn take_last_line(connection: listener.Connection, edit input: List<u8>) -> Text? {
  while not has_line(input) {
    if Net.read_some(connection.socket, edit input, max_line_size) is :ok(0) | :closed | :broken {
      return none
    }
  }

  end = try input.find('\n')
  line = input[..end].strip_suffix("\r") else input[..end]
  if line.size > max_line_size { return none }
  text = line.utf8_lossy()
  input.remove_range(0, end + 1)
  text
}

// Brings the head up to date, and then runs the line unless it's blank.
fn take_turn(
  edit connection: listener.Connection,
  operator: Operator,
  edit simulator: Simulator,
  line: Str,
) -> Next {
  // A command acts at the moment it's read, so whatever was due by then happens first.
  simulator.sync(Clock.monotonic())
  send_events(edit connection, operator, edit simulator)

  // Nothing waits between this test and the command, so no attach can come between them.
  if operator.is_replaced() { fail Replaced {} }
  if line.is_blank() { :carry_on } else { answer(edit connection, operator, edit simulator, line) }
}

// Returns none if the head's next step, more of a line or a newer connection comes before a whole
// line does.
fn wait_for_line(
  edit connection: listener.Connection,
  operator: Operator,
  edit simulator: Simulator,
) -> Text? {
  next_step_at = simulator.next_step_at()
  connection.mark_idle()  // A shutdown doesn't wait for a connection that is between requests.

  // `read_line` would miss a step or an attach, and time half a line anew. It does any other
  // waiting, since only that lets a full server drop a client that has never spoken.
  needs_own_wait = next_step_at is not none or operator.has_name() or connection.buffered_size() > 0
  if needs_own_wait and not has_line(connection.buffered()) {
    // A slow client makes this take a while, so the clock is read after it.
    keep_ready_for_takeover(operator, edit simulator, () => connection.flush())
    wait = if next_step_at is some(due) { due - Clock.monotonic() } else { options.idle_timeout }
    outcome = connection.wait_for_more_input_or(
      operator.news(),
      max(wait, shortest_wait),
      () => operator.is_replaced(),
    )
    if outcome is :timed_out and next_step_at is none { fail listener.EndReason.idle }
    if not has_line(connection.buffered()) { return none }
  }

  connection.read_line(max_line_size).utf8_lossy()
}

// Whether `read_line` would end at once, with a line or because it's too long even for a CR.
fn has_line(input: [u8]) -> Bool { input.has('\n') or input.size > max_line_size + 1 }

type Next = carry_on | close

fn answer(
  edit connection: listener.Connection,
  operator: Operator,
  edit simulator: Simulator,
  line: Str,
) -> Next {
  request = command.parse(line) catch error {
    match error {
      :bad_argument(reason) => {
        send(edit connection, operator, edit simulator, "error bad_argument {reason}\n")
        return :carry_on
      }
      // The client may be speaking some other protocol, so nothing more of its input is run.
      :unknown_command => {
        send(edit connection, operator, edit simulator, "error unknown_command try help\n")
        return :close
      }
    }
  }

  reply = run(operator, edit simulator, request) catch Refusal(reason) { report.error(reason) }
  send_events(edit connection, operator, edit simulator)
  send(edit connection, operator, edit simulator, reply)
  if request is :quit { :close } else { :carry_on }
}

fn run(operator: Operator, edit simulator: Simulator, request: command.Request) -> Text {
  match request {
    :run(order) => simulator.session.run(order)
    :attach(name) => {
      attachment = operator.attach(name, edit simulator)
      if attachment is :canceled or not simulator.catch_up(Clock.monotonic()) { cut_off(operator) }
      is_new = if attachment is :named_own { "yes" } else { "no" }
      "ok head={name} new={is_new} {simulator.session.progress()}\n"
    }
    :release => {
      operator.release()
      "ok\n"
    }
    :help => command.help.lines().map(usage => "usage {usage}\n").join("") + "ok\n"
    :quit => "ok\n"
  }
}

fn send_events(
  edit connection: listener.Connection,
  operator: Operator,
  edit simulator: Simulator,
) {
  while simulator.session.next_events() is some(lines) {
    send(edit connection, operator, edit simulator, lines)
    if not tasks.yield_now() or operator.is_replaced() { cut_off(operator) }
  }
}

// Sends nothing to a client that has hung up, whose last commands still have to be run.
fn send(
  edit connection: listener.Connection,
  operator: Operator,
  edit simulator: Simulator,
  lines: Str,
) {
  keep_ready_for_takeover(operator, edit simulator, () => connection.send(lines)) catch :aborted {
    if not has_hung_up(connection) { fail listener.EndReason.aborted }
  }
}

// A head waits while `write` is held up, so that its client misses no event. A copy runs on, and
// takes its place if the write fails, or the next holder would have half an hour to catch up with.
fn keep_ready_for_takeover(
  operator: Operator,
  edit simulator: Simulator,
  write: fn() fails listener.EndReason,
) {
  if not operator.has_name() or simulator.next_step_at() is none { return write() }

  var stand_in: Simulator? = none
  tasks.cancel_when_with(edit stand_in, write, lent => {
    while tasks.sleep(1m) is :woke {
      if lent is none { lent = copy simulator }
      if edit lent is some(running) { _ = running.catch_up(Clock.monotonic()) }
    }
  }) catch reason {
    if take stand_in is some(running) { simulator = running }
    fail reason
  }
}

// Tells whether a read or a send was aborted because the client closed. The other causes are a
// takeover, a shutdown and a client that has stopped reading.
fn has_hung_up(connection: listener.Connection) -> Bool {
  // A close is reported at once, but a limit of 0s would time out before it looked.
  not listener.is_draining()
    and tasks.limit_waits(100ms, () => Net.wait_for_close(connection.socket)) is :closed
}

// Ends the connection before its reply is complete, for an attach or a shutdown.
fn cut_off(operator: Operator) {
  if operator.is_replaced() { fail Replaced {} }
  fail listener.EndReason.aborted
}

// The listener calls this whenever a connection ends, unless handle_connection returned normally.
pub fn send_goodbye(socket: net.Conn, reason: listener.EndReason) {
  cause = match reason {
    :full => "server_full"
    :draining => "shutting_down"
    :idle => "idle"
    :too_long => "line_too_long"
    :stopped(_) | :closed | :aborted => return
  }

  _ = Net.write(socket, "bye {cause}\n")
}
