// A client's socket: the lines that it carries, and how it ends. This knows nothing of heads.
import net
import tasks
import server/listener

const max_line_size = 1024

pub const options: listener.Options = listener.Options {
  idle_timeout: 30m,  // A person may leave a panorama paused for a while.
  read_timeout: 60s,
  write_timeout: 30m,  // An app reads nothing while it's stopped at a breakpoint.
  shutdown_timeout: 4s,
  files_per_connection: 0,
  memory_per_connection: 32 << 20,  // enough for the largest panorama and its list of frames
  limits: tasks.Limits { cpu: :per_slice(10s), memory: 32 << 20 },
}

// The client has closed, so nothing can be sent to it, and only `LastLines` can be read from it.
pub type HungUp {}

pub fn send(edit connection: listener.Connection, lines: Str) {
  noticing_hang_up(connection.socket, () => connection.send(lines))
}

pub fn flush(edit connection: listener.Connection) {
  noticing_hang_up(connection.socket, () => connection.flush())
}

// Waits until more input arrives, `test` is true or the time runs out.
pub fn wait_for_input_or(
  edit connection: listener.Connection,
  news: tasks.Notify,
  timeout: Duration,
  test: concurrent nonblocking fn() -> Bool,
) -> listener.InputWaitResult {
  noticing_hang_up(connection.socket, () => connection.wait_for_more_input_or(news, timeout, test))
}

pub fn read_line(edit connection: listener.Connection) -> Text {
  noticing_hang_up(connection.socket, () => connection.read_line(max_line_size)).utf8_lossy()
}

// Whether `read_line` would end at once, with a line or because it's too long.
pub fn has_line(connection: listener.Connection) -> Bool {
  first_line(connection.buffered()) is not :unfinished
}

type FirstLine = whole(line: [u8], size_with_ending: Int) | unfinished | too_long

// Judges the start of the input as the listener's `read_line` does. An LF or a CR LF ends a line,
// and doesn't count toward its limit.
fn first_line(input: [u8]) -> FirstLine {
  lf = input.find('\n')
    else return if input.size > max_line_size + 1 { :too_long } else { :unfinished }
  line = input[..lf].strip_suffix("\r") else input[..lf]
  if line.size > max_line_size { :too_long } else { :whole(line, lf + 1) }
}

// The listener reports a hang-up as `:aborted`, just as it does a takeover, a shutdown and a client
// that has stopped reading. This tells it apart from those.
fn noticing_hang_up<R>(socket: net.ConnId, action: fn() -> R fails listener.EndReason) -> R {
  action() catch :aborted {
    if listener.is_draining() { fail listener.EndReason.aborted }

    // A close is reported at once, but a limit of 0s would time out before it looked.
    if tasks.limit_waits(100ms, () => Net.wait_for_close(socket)) is :closed { fail HungUp {} }
    fail listener.EndReason.aborted
  }
}

// What a client sent before it hung up. The listener won't read from a broken link, so this is
// taken from its buffer, and then straight from the socket.
pub type LastLines { socket: net.ConnId, input: List<u8> }

pub fn LastLines.new(connection: listener.Connection) -> LastLines {
  LastLines { socket: connection.socket, input: copy connection.buffered() }
}

// Returns none if the next line is cut off or too long.
pub fn LastLines.next(edit self) -> Text? {
  while first_line(@input) is :unfinished {
    if Net.read_some(@socket, edit @input, max_line_size) is :ok(0) | :closed | :broken {
      return none
    }
  }

  :whole(line, size_with_ending) = first_line(@input) else return none
  text = line.utf8_lossy()
  @input.remove_range(0, size_with_ending)
  text
}

pub type Ending =
  | done      // The client has no more lines to run.
  | replaced  // A newer connection has attached to this one's head.
  | failed(listener.EndReason)

// Sees the last output delivered. If this fails, the listener goes on to `send_goodbye`.
pub fn end(edit connection: listener.Connection, ending: Ending) fails listener.EndReason {
  match ending {
    :done => finish_sending(edit connection)
    :replaced => tasks.limit_waits(options.on_end_timeout, () => {
      connection.send("bye replaced\n")
      connection.flush()
    })
    :failed(reason) => {
      if reason is :closed { finish_sending(edit connection) }
      if reason is :idle | :too_long { wait_until_delivered(connection) }
      fail reason
    }
  }
}

// Ends the output of a connection that gets no goodbye.
fn finish_sending(edit connection: listener.Connection) {
  connection.flush()
  Net.shutdown(connection.socket)
  wait_until_delivered(connection)
}

// The system soon discards what's left in a closed socket, so a client that's behind gets as long
// to take its last lines as it does for any others.
fn wait_until_delivered(connection: listener.Connection) {
  var left = Net.unacked_bytes(connection.socket), taken_at = Clock.monotonic(), pause = 1ms
  while left > 0 and Clock.monotonic() - taken_at < options.write_timeout {
    if listener.is_draining() or Net.peek(connection.socket) is :broken { return }
    if tasks.sleep(pause) is not :woke { return }
    pause = min(2 * pause, 100ms)

    before = replace(edit left, Net.unacked_bytes(connection.socket))
    if left < before { taken_at = Clock.monotonic() }
  }
}

// The listener calls this whenever a connection ends, unless handle_connection returned normally.
pub fn send_goodbye(socket: net.Conn, reason: listener.EndReason) {
  cause = match reason {
    :full => "server_full"
    :draining => "shutting_down"
    :idle => "idle"
    :too_long => "line_too_long"
    :stopped(_) | :closed | :aborted => return
  }

  _ = Net.write(socket, "bye {cause}\n")
}
