// Handles one connection: it reads each line, parses it, and sends the reply.
import net
import tasks
import server/listener
import ./command
import ./session { Session }

const max_line_size = 1024

pub const options: listener.Options = listener.Options {
  shutdown_timeout: 4s,
  limits: tasks.Limits { cpu: :per_slice(10s), memory: 32 << 20 },
}

pub fn handle_connection(edit connection: listener.Connection) {
  var simulator = Session()
  loop {
    connection.mark_idle()  // A shutdown doesn't wait for a connection that is between requests.
    line = connection.read_line(max_line_size).utf8_lossy()
    if line.is_blank() { continue }

    request = command.parse(line) catch error {
      match error {
        // The client may be speaking some other protocol, so nothing more of its input is run.
        :unknown_command => return connection.send("error unknown_command try help\n")
        :bad_argument(reason) => connection.send("error bad_argument {reason}\n")
      }

      continue
    }

    reply = simulator.run(request)
    send_events(edit connection, edit simulator)
    connection.send(reply)
    if request is :quit { return }
  }
}

fn send_events(edit connection: listener.Connection, edit simulator: Session) {
  while simulator.next_events() is some(lines) {
    connection.send(lines)
    if not tasks.yield_now() { fail listener.EndReason.aborted }
  }
}

// The listener calls this whenever a connection ends, unless handle_connection returned normally.
pub fn send_goodbye(socket: net.Conn, reason: listener.EndReason) {
  cause = match reason {
    :full => "server_full"
    :draining => "shutting_down"
    :idle => "idle"
    :too_long => "line_too_long"
    :stopped(_) | :closed | :aborted => return
  }

  _ = Net.write(socket, "bye {cause}\n")
}
