// These tests run the real main on a simulated network and clock.
import server/scenarios { checkpoint, send_sigterm, write_bytes }

fn with_server(scenario: fn()) {
  scenarios.run(main, settings: ["--listen", "127.0.0.1:8090"], scenario)
}

// Sends text on the named connection, which stays open, and returns what arrives within a second.
fn send(connection: Str, text: Str) -> Text {
  write_bytes(connection, text, 1s).bytes().utf8_lossy()
}

test "help lists the commands, and quit closes the connection" with scenarios {
  with_server(() => {
    expect send("app", "\nhelp\r\n").ends_with("usage quit\nok\n")

    reply = write_bytes("app", "quit\n", 1s)
    expect reply.bytes() == "ok\n"
    expect reply.is_closed()
  })
}

test "a bad argument is refused, and an unknown command closes the connection" with scenarios {
  with_server(() => {
    reply = write_bytes("app", "quit now\ndance\nhelp\n", 1s)
    expect reply.bytes().utf8_lossy().lines()
      == ["error bad_argument this command takes no arguments", "error unknown_command try help"]
    expect reply.is_closed()
  })
}

test "a line that is too long closes the connection" with scenarios {
  with_server(() => {
    expect send("app", "x".repeat(2000)) == "bye line_too_long\n"
  })
}

test "a shutdown doesn't wait for an idle client" with scenarios {
  with_server(() => {
    _ = send("app", "help\n")
    since = checkpoint()
    send_sigterm()
    expect since.exit_codes() == [0]
    elapsed_ms = checkpoint().at - since.at
    expect elapsed_ms < 1000
  })
}
