// Reading a connection's lines, and answering them.
import server/scenarios { wait, write_bytes }
import ../main { send, send_and_watch, twelve_shot_plan, with_server }

test "help lists the commands, and quit closes the connection" with scenarios {
  with_server(() => {
    expect send("app", "\nhelp\r\n").ends_with("usage quit\nok\n")

    reply = write_bytes("app", "quit\n", 1s)
    expect reply.bytes() == "ok\n"
    expect reply.is_closed()
  })
}

test "a bad argument is refused, and an unknown command closes the connection" with scenarios {
  with_server(() => {
    reply = write_bytes("app", "quit now\ndance\nhelp\n", 1s)
    expect reply.bytes().utf8_lossy().lines()
      == ["error bad_argument this command takes no arguments", "error unknown_command try help"]
    expect reply.is_closed()
  })
}

test "tabs around a command are ignored, but capitals aren't" with scenarios {
  with_server(() => {
    expect send("app", "speed 0\n\tstatus\t\n") == "ok\nok state=idle\n"
    reply = write_bytes("app", "STATUS\n", 1s)
    expect reply.bytes() == "error unknown_command try help\n" and reply.is_closed()
  })
}

test "a rig with a bad setting is told of the first in the rig's order, and changes nothing"
    with scenarios {
  with_server(() => {
    _ = send("app", "speed 0\n")
    for line in ["rig battery=3 slack=9\n", "rig seed=x slack=9\n"] {
      expect send("app", line)
        == "error bad_argument slack is 0 to 5 degrees, with up to 3 decimals\n"
    }

    expect send("app", "rig slack\n") == "error bad_argument slack needs =VALUE\n"
    settings = send("app", "rig\n")
    expect settings.contains(" slack=0.400 ") and settings.contains(" battery=50000 ")
  })
}

test "help gives both forms of retake, and a malformed one is refused even with no plan"
    with scenarios {
  with_server(() => {
    expect send("app", "help\n").contains("usage retake FRAME\nusage retake direction=N\n")
    expect send("app", "retake direction=x\n").starts_with("error bad_argument ")
    expect send("app", "retake direction=0\n").starts_with("error no_plan ")
  })
}

test "a shutter speed such as 1/2.5 is told to use whole numbers" with scenarios {
  with_server(() => {
    expect send("app", "plan fov=120x140 overlap=10 exposures=1/2.5\n")
      == "error bad_argument a fraction takes whole numbers above 0, such as 2/5\n"
    expect send("app", "plan fov=120x140 overlap=10 exposures=2/5\n")
      .ends_with("\nok rows=3 directions=6 shots=6\n")
  })
}

test "a line that is too long closes the connection" with scenarios {
  with_server(() => {
    expect send("app", "x".repeat(2000)) == "bye line_too_long\n"
  })
}

test "a line that is too long closes the connection during a panorama too" with scenarios {
  with_server(() => {
    _ = send("app", "{twelve_shot_plan}start\n")
    expect send("app", "x".repeat(2000)) == "bye line_too_long\n"
  })
}

test "a line may have 1,024 bytes and no more, however it ends and arrives" with scenarios {
  with_server(() => {
    _ = send("app", each("help\n", "plan fov=120x140 overlap=10 exposures=600\nstart\nadvance 9\n"))
    ending = each("", "\r")
    expect send("app", "speed 1".pad_end(1024) + ending) == ""
    expect send("app", "\n") == "ok\n"
    expect send("app", "speed 1".pad_end(1025) + "{ending}\n") == "bye line_too_long\n"
  })
}

test "half a line doesn't hold up the events" with scenarios {
  with_server(() => {
    expect send_and_watch("app", "{twelve_shot_plan}start\nsta")
      .ends_with("state=finished seq=49\n")
    expect send("app", "tus\n").starts_with("ok state=finished ")
  })
}

test "a client is dropped after a minute in the middle of a line" with scenarios {
  with_server(() => {
    // The head is idle, comes to rest early or late in that minute, or works all through it.
    shoot = "plan fov=120x140 overlap=10 exposures={each(1, 5, 20)}\nstart\n"
    _ = send("app", each("help\n", shoot, "{shoot}pause\n"))
    _ = send("app", "sta")
    wait(55s)
    expect not send("app", "").contains("bye")
    wait(10s)
    expect send("app", "") == "bye idle\n"
  })
}

test "the end of a panorama doesn't give half a line another minute" with scenarios {
  with_server(() => {
    _ = send("app", "{twelve_shot_plan}start\nsta")
    wait(65s)
    expect send("app", "").ends_with("state=finished seq=49\nbye idle\n")
  })
}
