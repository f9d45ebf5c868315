// These tests run the real main on a simulated network and clock. Those of the server as a whole
// are here, with the helpers for the rest, which are in scenes/.
import tasks
import server/scenarios { checkpoint, send_sigterm, wait, write_bytes, write_bytes_until }

// Both have six directions. The first has one exposure, and the second has two.
pub const six_shot_plan = "plan fov=120x140 overlap=10 exposures=1/100\n"
pub const twelve_shot_plan = "plan fov=120x140 overlap=10 exposures=1/100,1\n"

// Its list of shots is more than a socket holds. Nothing is due between 3 s and the end of the
// first exposure, at 52.613 s.
pub const huge_slow_plan = "plan fov=3x3 overlap=0 exposures=50\n"

// This starts a panorama whose events soon fill a socket.
pub const flood_in_real_time =
  "speed 1000\nplan fov=10x15 overlap=30 exposures=1/100,1/50,1/25\nstart\n"

pub fn with_server(scenario: fn()) {
  scenarios.run(main, settings: ["--listen", "127.0.0.1:8090"], scenario)
}

// Sends text on the named connection, which stays open, and returns what arrives within a second.
pub fn send(connection: Str, text: Str) -> Text {
  write_bytes(connection, text, 1s).bytes().utf8_lossy()
}

// Sends text, and returns all that arrives until the panorama is finished or a minute has passed.
pub fn send_and_watch(connection: Str, text: Str) -> Text {
  write_bytes_until(connection, text, 1m, reply => reply.bytes().contains("state=finished"))
    .bytes()
    .utf8_lossy()
}

// Returns the live and the repeated events among the lines, without their first words.
pub fn events_in(lines: Str) -> List<Text> {
  lines.lines().filter_map(
    line => (line.strip_prefix("event ") else line.strip_prefix("past ")).map(rest => "{rest}")
  )
}

fn serve_two_clients() -> u8 {
  options = listener.Options { ..link.options, max_connections: 2 }
  given = cli.read<Options>("panohead") catch _ { return 2 }
  serve(given.listen, options)
  0
}

test "clients that shoot at once each have a head of their own" with scenarios {
  with_server(() => {
    alone = send_and_watch("alone", "speed 0\n{twelve_shot_plan}start\nadvance 60\n")
    together = simulate(
      only: [],
      () => tasks.map_index(
        3,
        i => send_and_watch("app-{i}", "speed 0\n{twelve_shot_plan}start\nadvance 60\n"),
      ),
    )
    expect together == [alone, alone, alone]
  })
}

test "a full server gives the place of a client that never spoke to a new one" with scenarios {
  scenarios.run(serve_two_clients, settings: ["--listen", "127.0.0.1:8090"], () => {
    _ = send("named", "attach den\n")
    _ = send("silent", "")
    wait(10s)
    expect send("new", "status\n") == "ok state=idle\n"
    expect send("silent", "") == "bye server_full\n"
    expect send("named", "release\n") == "ok\n"
  })
}

test "a shutdown doesn't wait for an idle client" with scenarios {
  with_server(() => {
    _ = send("app", "help\n")
    since = checkpoint()
    send_sigterm()
    expect since.exit_codes() == [0]
    elapsed_ms = checkpoint().at - since.at
    expect elapsed_ms < 1000
  })
}

test "a shutdown doesn't wait for a panorama" with scenarios {
  with_server(() => {
    _ = send("app", "{twelve_shot_plan}start\n")
    since = checkpoint()
    send_sigterm()
    expect since.exit_codes() == [0]
    expect send("app", "") == "bye shutting_down\n"
  })
}

test "a shutdown doesn't wait for named heads" with scenarios {
  with_server(() => {
    _ = send("a", "attach den\n{twelve_shot_plan}start\nquit\n")
    _ = send("b", "attach hall\n")
    since = checkpoint()
    send_sigterm()
    expect since.exit_codes() == [0]
    expect checkpoint().at - since.at < 1000
    expect send("b", "") == "bye shutting_down\n"
  })
}
