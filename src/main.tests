// These tests run the real main on a simulated network and clock.
import tasks
import server/scenarios { checkpoint, close, send_sigterm, wait, write_bytes, write_bytes_until }

// Both have six directions. The first has one exposure, and the second has two.
pub const six_shot_plan = "plan fov=120x140 overlap=10 exposures=1/100\n"
pub const twelve_shot_plan = "plan fov=120x140 overlap=10 exposures=1/100,1\n"

// Its list of shots is more than a socket holds. Nothing is due between 3 s and the end of the
// first exposure, at 52.613 s.
pub const huge_slow_plan = "plan fov=3x3 overlap=0 exposures=50\n"

// This starts a panorama whose events soon fill a socket.
pub const flood_in_real_time =
  "speed 1000\nplan fov=10x15 overlap=30 exposures=1/100,1/50,1/25\nstart\n"

pub fn with_server(scenario: fn()) {
  scenarios.run(main, settings: ["--listen", "127.0.0.1:8090"], scenario)
}

fn serve_two_clients() -> u8 {
  options = listener.Options { ..talk.options, max_connections: 2 }
  given = cli.read<Options>("panohead") catch _ { return 2 }
  serve(given.listen, options)
  0
}

// Sends text on the named connection, which stays open, and returns what arrives within a second.
pub fn send(connection: Str, text: Str) -> Text {
  write_bytes(connection, text, 1s).bytes().utf8_lossy()
}

// Sends text, and returns all that arrives until the panorama is finished or a minute has passed.
pub fn send_and_watch(connection: Str, text: Str) -> Text {
  write_bytes_until(connection, text, 1m, reply => reply.bytes().contains("state=finished"))
    .bytes()
    .utf8_lossy()
}

// Returns the live and the repeated events among the lines, without their first words.
pub fn events_in(lines: Str) -> List<Text> {
  lines.lines().filter_map(
    line => (line.strip_prefix("event ") else line.strip_prefix("past ")).map(rest => "{rest}")
  )
}

test "help lists the commands, and quit closes the connection" with scenarios {
  with_server(() => {
    expect send("app", "\nhelp\r\n").ends_with("usage quit\nok\n")

    reply = write_bytes("app", "quit\n", 1s)
    expect reply.bytes() == "ok\n"
    expect reply.is_closed()
  })
}

test "a bad argument is refused, and an unknown command closes the connection" with scenarios {
  with_server(() => {
    reply = write_bytes("app", "quit now\ndance\nhelp\n", 1s)
    expect reply.bytes().utf8_lossy().lines()
      == ["error bad_argument this command takes no arguments", "error unknown_command try help"]
    expect reply.is_closed()
  })
}

test "help gives both forms of retake, and a malformed one is refused even with no plan"
    with scenarios {
  with_server(() => {
    expect send("app", "help\n").contains("usage retake FRAME\nusage retake direction=N\n")
    expect send("app", "retake direction=x\n").starts_with("error bad_argument ")
    expect send("app", "retake direction=0\n").starts_with("error no_plan ")
  })
}

test "a shutter speed such as 1/2.5 is told to use whole numbers" with scenarios {
  with_server(() => {
    expect send("app", "plan fov=120x140 overlap=10 exposures=1/2.5\n")
      == "error bad_argument a fraction takes whole numbers above 0, such as 2/5\n"
    expect send("app", "plan fov=120x140 overlap=10 exposures=2/5\n")
      .ends_with("\nok rows=3 directions=6 shots=6\n")
  })
}

test "a line that is too long closes the connection" with scenarios {
  with_server(() => {
    expect send("app", "x".repeat(2000)) == "bye line_too_long\n"
  })
}

test "a shutdown doesn't wait for an idle client" with scenarios {
  with_server(() => {
    _ = send("app", "help\n")
    since = checkpoint()
    send_sigterm()
    expect since.exit_codes() == [0]
    elapsed_ms = checkpoint().at - since.at
    expect elapsed_ms < 1000
  })
}

test "events arrive as they happen, at the chosen speed" with scenarios {
  with_server(() => {
    speed = each(1, 10)
    _ = send("app", "speed {speed}\n{twelve_shot_plan}")
    wait(5s)
    since = checkpoint()
    events = send_and_watch("app", "start\n")
    elapsed_ms = checkpoint().at - since.at

    // The first direction takes 3.623 s, the other five 3.61 s each, and the last write 1 s.
    expect events.ends_with("event state time=22.673333 state=finished seq=49\n")

    // The scene takes time of its own, which an instant reply shows. The server may also gather
    // events for 5 ms.
    before_status = checkpoint()
    _ = send_and_watch("app", "status\n")
    scene_ms = checkpoint().at - before_status.at
    expect 0 <= elapsed_ms - scene_ms - 22_673 / speed <= 6
  })
}

test "at speed 0, only advance moves the clock" with scenarios {
  with_server(() => {
    _ = send("app", "speed 0\n{twelve_shot_plan}start\n")
    wait(5m)
    expect send("app", "advance 0.5\n") == "ok time=0.500000\n"
  })
}

test "half a line doesn't hold up the events" with scenarios {
  with_server(() => {
    expect send_and_watch("app", "{twelve_shot_plan}start\nsta")
      .ends_with("state=finished seq=49\n")
    expect send("app", "tus\n").starts_with("ok state=finished ")
  })
}

test "a line that is too long closes the connection during a panorama too" with scenarios {
  with_server(() => {
    _ = send("app", "{twelve_shot_plan}start\n")
    expect send("app", "x".repeat(2000)) == "bye line_too_long\n"
  })
}

test "a line may have 1,024 bytes and no more, however it ends and arrives" with scenarios {
  with_server(() => {
    _ = send("app", each("help\n", "plan fov=120x140 overlap=10 exposures=600\nstart\nadvance 9\n"))
    ending = each("", "\r")
    expect send("app", "speed 1".pad_end(1024) + ending) == ""
    expect send("app", "\n") == "ok\n"
    expect send("app", "speed 1".pad_end(1025) + "{ending}\n") == "bye line_too_long\n"
  })
}

test "a client is dropped after a minute in the middle of a line" with scenarios {
  with_server(() => {
    // The head is idle, comes to rest early or late in that minute, or works all through it.
    shoot = "plan fov=120x140 overlap=10 exposures={each(1, 5, 20)}\nstart\n"
    _ = send("app", each("help\n", shoot, "{shoot}pause\n"))
    _ = send("app", "sta")
    wait(55s)
    expect not send("app", "").contains("bye")
    wait(10s)
    expect send("app", "") == "bye idle\n"
  })
}

test "the end of a panorama doesn't give half a line another minute" with scenarios {
  with_server(() => {
    _ = send("app", "{twelve_shot_plan}start\nsta")
    wait(65s)
    expect send("app", "").ends_with("state=finished seq=49\nbye idle\n")
  })
}

test "a command acts when it's read, and its events come before its reply" with scenarios {
  with_server(() => {
    // Nothing is due between 3 s and 600 s, so only the command can bring the clock up to date.
    _ = send("app", "plan fov=120x140 overlap=10 exposures=600\nstart\n")
    wait(100s)
    _ = send("app", "")
    reply = send("app", "pause\n")
    expect reply.starts_with("event state time=100.")
      and reply.ends_with(" state=paused seq=4\nok\n")
  })
}

test "a silent client is kept while its head works, and dropped once both are idle" with scenarios {
  with_server(() => {
    _ = send("app", "plan fov=120x140 overlap=10 exposures=600\nstart\n")
    wait(85m)
    expect send("app", "").ends_with("state=finished seq=31\n")
    wait(10m)
    expect send("app", "") == "bye idle\n"
  })
}

test "a shutdown doesn't wait for a panorama" with scenarios {
  with_server(() => {
    _ = send("app", "{twelve_shot_plan}start\n")
    since = checkpoint()
    send_sigterm()
    expect since.exit_codes() == [0]
    expect send("app", "") == "bye shutting_down\n"
  })
}

test "clients that shoot at once each have a head of their own" with scenarios {
  with_server(() => {
    alone = send_and_watch("alone", "speed 0\n{twelve_shot_plan}start\nadvance 60\n")
    together = simulate(
      only: [],
      () => tasks.map_index(
        3,
        i => send_and_watch("app-{i}", "speed 0\n{twelve_shot_plan}start\nadvance 60\n"),
      ),
    )
    expect together == [alone, alone, alone]
  })
}

test "a full server gives the place of a client that never spoke to a new one" with scenarios {
  scenarios.run(serve_two_clients, settings: ["--listen", "127.0.0.1:8090"], () => {
    _ = send("named", "attach den\n")
    _ = send("silent", "")
    wait(10s)
    expect send("new", "status\n") == "ok state=idle\n"
    expect send("silent", "") == "bye server_full\n"
    expect send("named", "release\n") == "ok\n"
  })
}

test "a shutdown doesn't wait for named heads" with scenarios {
  with_server(() => {
    _ = send("a", "attach den\n{twelve_shot_plan}start\nquit\n")
    _ = send("b", "attach hall\n")
    since = checkpoint()
    send_sigterm()
    expect since.exit_codes() == [0]
    expect checkpoint().at - since.at < 1000
    expect send("b", "") == "bye shutting_down\n"
  })
}
