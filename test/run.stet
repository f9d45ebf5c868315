// Checks the built server for what a simulation can't show: real sockets, speed and memory.
import exec
import net
import tasks
import unix
import ./server

fn main() {
  (process, port) = server.start()

  shoot_the_largest_panorama(port)
  tasks.each_index(20, seed => shoot_in_real_time(port, seed))
  take_over_from_a_stalled_client(port)
  close_the_sending_side(port)

  // Other systems may discard a link's unread input when it's reset.
  if Process.system() is :linux {
    pause_and_close(port)
    close_after_many_commands(port)
  }

  leave_busy_heads_alone(port)

  // On Windows, :term is a kill.
  stopped = exec.stop(process, :term, 10s)
  if stopped is not :exited(0) and Process.system() is not :windows {
    panic("the server didn't stop cleanly")
  }
}

// Sends the commands, and returns all that arrives up to a last line that contains `marker`.
fn exchange(client: net.Conn, commands: Str, marker: Str) -> Text {
  client.add(commands.bytes)
  var received = List<u8>()
  while not last_line(received).contains(marker) {
    received.extend(tasks.limit_waits(60s, () => client.next()) else panic("the server hung up"))
  }

  received.utf8_lossy()
}

// Returns the last line with its newline, or nothing if that hasn't all arrived.
fn last_line(received: [u8]) -> [u8] {
  before_newline = received.strip_suffix("\n") else return received[..0]
  received[(before_newline.find_last('\n') else -1) + 1..]
}

// Checks that the list of frames has one good frame for each shot, and returns its length.
fn check_frames(client: net.Conn, shots: Int) -> Int {
  listing = exchange(client, "frames\nquit\n", "ok\n")
  frames = listing.lines().filter(line => line.starts_with("taken "))
  good = frames.filter(line => line.contains(" status=good "))
  good_shots = Set.of(good.filter_map(line => line.words().get(3)))
  if good.size != shots or good_shots.size != shots { panic("not one good frame for each shot") }
  frames.size
}

// This has all of the 20,000 shots that a plan may, and nearly all of the 50,000 frames.
fn largest_plan() -> Text {
  exposures = List.filled_by(100, i => "1/{i + 100}").join(",")
  "rig slew=360 wobble=0 write_time=0.02 buffer=1000 card_errors=59\n"
    + "plan fov=13x20 overlap=0 exposures={exposures}\n"
}

fn shoot_the_largest_panorama(port: net.Port) {
  client = net.connect("127.0.0.1", port)
  _ = exchange(client, "speed 0\n{largest_plan()}shots\n", "ok shots=20000\n")

  events = exchange(client, "start\nadvance 3600\n", "ok time=3600.000000\n")
  if not events.contains("state=finished") { panic("the panorama didn't finish") }

  _ = exchange(client, "retake direction=100\n", "ok rejected=100\n")
  _ = exchange(client, "advance 60\n", "ok time=")
  if check_frames(client, 20_000) < 48_000 { panic("too few frames were spoiled") }
}

fn shoot_in_real_time(port: net.Port, seed: Int) {
  client = net.connect("127.0.0.1", port)
  _ = exchange(
    client,
    "speed 200\nrig bumps=10 card_errors=10 seed={seed}\n"
      + "plan fov=53x74 overlap=25 exposures=1/60,1/15,1/4\nstart\n",
    " state=finished ",
  )

  _ = check_frames(client, 90)
}

// The first client asks for far more than its socket holds, and reads none of it.
fn take_over_from_a_stalled_client(port: net.Port) {
  stalled = net.connect("127.0.0.1", port)
  _ = exchange(stalled, "speed 0\nattach den\n{largest_plan()}start\nadvance 3600\n", "ok time=")
  stalled.add("frames\nframes\nframes\ncancel\n")
  _ = tasks.sleep(300ms)

  client = net.connect("127.0.0.1", port)
  reply = tasks.limit_waits(10s, () => exchange(client, "attach den\n", "ok head=den new=no "))
  if not reply.contains(" state=finished ") { panic("a replaced client's cancel was run") }

  first = (reply.words().get(4) else panic("the reply is too short")).trim_prefix("first=")
  past = exchange(client, "events {first}\n", "ok next=")
  if past.lines().size != 10_001 { panic("10,000 events weren't kept") }
  _ = exchange(client, "release\n", "ok\n")
  _ = check_frames(client, 20_000)
}

// The half line at the end isn't run, and there's no goodbye.
fn close_the_sending_side(port: net.Port) {
  client = net.connect("127.0.0.1", port)
  client.add("attach den\nplan fov=120x140 overlap=10 exposures=1/100\ncancel")
  Net.shutdown(client)
  var received = List<u8>()
  while client.next() is some(bytes) { received.extend(bytes) }
  if last_line(received) != "ok rows=3 directions=6 shots=6\n" { panic("the last line is wrong") }

  next = net.connect("127.0.0.1", port)
  if exchange(next, "attach den\n", "\n") != "ok head=den new=no state=ready first=0 next=0\n" {
    panic("the head wasn't left as it was")
  }

  _ = exchange(next, "release\n", "ok\n")
}

// Each client closes with events unread, which resets its link as the next ones are being sent.
fn pause_and_close(port: net.Port) {
  for i in 0..10 {
    client = net.connect("127.0.0.1", port)
    _ = exchange(client, "attach den\nplan fov=5x5 overlap=30 exposures=1/100,1/50\n", "ok rows=")
    client.add("speed 1000\nstart\n")
    _ = tasks.sleep(20ms + i * 1ms)
    client.add("pause\n")
    Net.close(client)
    if not status_of_den(port, 300ms).contains("ok state=paused ") { panic("a pause was lost") }
  }
}

// Most of these lines are still in the socket when the link is reset, and some span two reads.
fn close_after_many_commands(port: net.Port) {
  client = net.connect("127.0.0.1", port)
  client.add(
    "attach den\nspeed 0\n{largest_plan()}start\nadvance 3600\nframes\n"
      + "advance 1\r\n".repeat(1000)
      + "advance 1"
  )
  Net.close(client)
  if not status_of_den(port, 3s).contains(" time=4600.000000 ") {
    panic("the whole lines weren't each run once")
  }
}

// Returns that head's status, and frees its name. It waits first, as a takeover stops any commands
// that are left.
fn status_of_den(port: net.Port, wait: Duration) -> Text {
  _ = tasks.sleep(wait)
  exchange(net.connect("127.0.0.1", port), "attach den\nrelease\nstatus\n", "ok state=")
}

// These heads can't settle, so they work without end at the highest speed.
fn leave_busy_heads_alone(port: net.Port) {
  shoot = "speed 1000\nrig damping=1 bumps=60\nplan fov=120x140 overlap=10 exposures=1\nstart\n"
  for i in 0..64 {
    client = net.connect("127.0.0.1", port)
    client.add("attach h{i}\n{shoot}quit\n")
    while client.next() is not none {}
  }

  _ = tasks.sleep(2s)
  tasks.limit_waits(10s, () => tasks.each_index(64, i => {
    reply = exchange(net.connect("127.0.0.1", port), "attach h{i}\n", "\n")
    if not reply.starts_with("ok head=h{i} new=no state=shooting ") { panic("a head was lost") }
  }))
}
