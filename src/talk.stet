// Handles one connection: it runs the client's commands, and keeps its head in step with real time.
import net
import tasks
import server/listener
import ./command
import ./simulator { Simulator }

const max_line_size = 1024

// At a high speed, events are gathered for this long rather than sent one at a time.
const shortest_wait = 5ms

// The listener's wait needs a Notify, but only input or time wakes a connection here.
const never_woken = tasks.Notify.new()

pub const options: listener.Options = listener.Options {
  idle_timeout: 30m,  // A person may leave a panorama paused for a while.
  read_timeout: 60s,
  shutdown_timeout: 4s,
  files_per_connection: 0,
  memory_per_connection: 32 << 20,  // enough for the largest panorama and its list of frames
  limits: tasks.Limits { cpu: :per_slice(10s), memory: 32 << 20 },
}

pub fn handle_connection(edit connection: listener.Connection) {
  var simulator = Simulator(Clock.monotonic())
  loop {
    line = wait_for_line(edit connection, simulator.next_step_at())

    // A command acts at the moment it's read, so whatever was due by then happens first.
    simulator.sync(Clock.monotonic())
    send_events(edit connection, edit simulator)

    if line is some(text) and not text.is_blank() {
      if answer(edit connection, edit simulator, text) is :close { return }
    }
  }
}

// Returns none if the head's next step, or more of a line, comes before a whole line does.
fn wait_for_line(edit connection: listener.Connection, next_step_at: MonotonicTime?) -> Text? {
  connection.mark_idle()  // A shutdown doesn't wait for a connection that is between requests.

  // Half a line waits here even if the head is at rest, as `read_line` would time it anew.
  if not has_line(connection) and (next_step_at is not none or connection.buffered_size() > 0) {
    connection.flush()  // A slow client makes this take a while, so the clock is read after it.
    wait = if next_step_at is some(due) { due - Clock.monotonic() } else { forever }
    _ = connection.wait_for_more_input_or(never_woken, max(wait, shortest_wait), () => false)
    if not has_line(connection) { return none }
  }

  connection.read_line(max_line_size).utf8_lossy()
}

// Whether `read_line` would end at once, with a line or because it's too long even for a CR.
fn has_line(connection: listener.Connection) -> Bool {
  connection.buffered().has('\n') or connection.buffered_size() > max_line_size + 1
}

type Next = carry_on | close

fn answer(edit connection: listener.Connection, edit simulator: Simulator, line: Str) -> Next {
  request = command.parse(line) catch error {
    match error {
      :bad_argument(reason) => {
        connection.send("error bad_argument {reason}\n")
        return :carry_on
      }
      // The client may be speaking some other protocol, so nothing more of its input is run.
      :unknown_command => {
        connection.send("error unknown_command try help\n")
        return :close
      }
    }
  }

  reply = simulator.session.run(request)
  send_events(edit connection, edit simulator)
  connection.send(reply)
  if request is :quit { :close } else { :carry_on }
}

fn send_events(edit connection: listener.Connection, edit simulator: Simulator) {
  while simulator.session.next_events() is some(lines) {
    connection.send(lines)
    if not tasks.yield_now() { fail listener.EndReason.aborted }
  }
}

// The listener calls this whenever a connection ends, unless handle_connection returned normally.
pub fn send_goodbye(socket: net.Conn, reason: listener.EndReason) {
  cause = match reason {
    :full => "server_full"
    :draining => "shutting_down"
    :idle => "idle"
    :too_long => "line_too_long"
    :stopped(_) | :closed | :aborted => return
  }

  _ = Net.write(socket, "bye {cause}\n")
}
