// Checks that the system's own timers don't cut off a client that has stopped reading. It takes
// seven minutes, so the gate doesn't run it. After `stet build`, run:
//
//     PROGRAM=tmp/main PORT=9000 stet run slow/stall.stet
import exec
import net
import tasks
import ../test/server

fn main() {
  (process, port) = server.start()

  // The shortest runs fit in the client's socket, and the longest hold up the server. In between,
  // the server is done while its own socket still has their end.
  tasks.each_index(40, i => stall(port, 100 * (i / 2 + 1), i % 2 == 0))
  _ = exec.stop(process, :term, 10s)
}

// Ends with `quit`, or else by closing its sending side, and only reads long after that.
fn stall(port: net.Port, seconds: Int, quits: Bool) {
  client = net.connect("127.0.0.1", port)
  client.add("speed 0\nplan fov=10x15 overlap=30 exposures=1/100,1/50,1/25\nstart\n")
  client.add("advance {seconds}\n")
  if quits { client.add("quit\n") } else { Net.shutdown(client) }
  _ = tasks.sleep(7m)

  var received = List<u8>()
  while client.next() is some(bytes) { received.extend(bytes) }
  if not received.contains("\nok time={seconds}.000000\n") { panic("some lines were lost") }
}
