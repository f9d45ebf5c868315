// What becomes of the last lines of an app that closes its connection.
import server/scenarios { close, wait, write_bytes }
import ../main { huge_slow_plan, send, six_shot_plan, with_server }

// This causes far more events than a socket holds, before any later command is run.
const flood_at_once = "speed 0\nplan fov=5x5 overlap=30 exposures=1/100,1/50\nstart\nadvance 3600\n"

// Sends text and closes the connection at once, without reading anything.
fn send_and_close(connection: Str, text: Str) {
  _ = write_bytes(connection, text, 0s)
  close(connection)
  wait(1s)
}

test "a whole line that's sent just before closing is run, and half a line isn't" with scenarios {
  with_server(() => {
    (last, state) = each(("pause\n", "paused"), ("pause", "shooting"))
    send_and_close("a", "attach den\n{flood_at_once}{last}")
    expect send("b", "attach den\n").starts_with("ok head=den new=no state={state} ")
  })
}

test "a line may have 1,024 bytes and no more after a close too" with scenarios {
  with_server(() => {
    (size, state) = each((1024, "paused"), (1025, "shooting"), (2000, "shooting"))
    line = "status".pad_end(size) + each("\n", "\r\n")
    send_and_close("a", "attach den\n{huge_slow_plan}start\nshots\n{line}pause\n")
    expect send("b", "attach den\n").starts_with("ok head=den new=no state={state} ")
  })
}

test "a head can be named or released just before closing" with scenarios {
  with_server(() => {
    send_and_close(
      "a",
      "attach den\n{huge_slow_plan}shots\nrelease\ncancel\nattach hall\n{six_shot_plan}",
    )
    expect send("b", "attach den\n").starts_with("ok head=den new=yes ")
    expect send("c", "attach hall\n").starts_with("ok head=hall new=no state=ready ")
  })
}

table LastLine | text: Str {
  pause        | "pause\n"
  resume       | "resume\r\n"
  advance      | "advance 200\n"
  bump         | "bump 1\n"
  retake       | "retake 0\n"
  listing      | "shots\n"
  malformed    | "pause now\n"
  quit         | "quit\n"
  unknown      | "dance\n"
}

// These fit in one read, since a simulated reset discards what's still in the socket. Linux keeps
// that, and test/run.stet checks that it's run.
type LastLines = List<LastLine> where it.size <= 12

test "closing without reading leaves a head just as reading everything first does" (
  lines: LastLines,
  has_half_line: Bool,
  is_stalled: Bool,
) with scenarios {
  with_server(() => {
    text = "speed 0\nplan fov=6x6 overlap=0 exposures=1/100\nstart\nadvance 600\n"
      + lines.map(line => line.text).join("")
      + if has_half_line { "cancel" } else { "" }
    _ = send("reader", "attach reader\n{text}")
    close("reader")

    _ = write_bytes("closer", "attach closer\n{text}", 0s)
    if is_stalled { wait(1s) }
    close("closer")
    wait(1s)

    heads = ["reader", "closer"].map(
      name => send("next-{name}", "attach {name}\nstatus\n").replace(name, "")
    )
    expect heads[0].contains(" new=no ") and heads[1] == heads[0]
  })
}
