// Keeping a head in step with real time.
import server/scenarios { checkpoint, wait }
import ../main { send, send_and_watch, twelve_shot_plan, with_server }

test "events arrive as they happen, at the chosen speed" with scenarios {
  with_server(() => {
    speed = each(1, 10)
    _ = send("app", "speed {speed}\n{twelve_shot_plan}")
    wait(5s)
    since = checkpoint()
    events = send_and_watch("app", "start\n")
    elapsed_ms = checkpoint().at - since.at

    // The first direction takes 3.623 s, the other five 3.61 s each, and the last write 1 s.
    expect events.ends_with("event state time=22.673333 state=finished seq=49\n")

    // The scene takes time of its own, which an instant reply shows. The server may also gather
    // events for 5 ms.
    before_status = checkpoint()
    _ = send_and_watch("app", "status\n")
    scene_ms = checkpoint().at - before_status.at
    expect 0 <= elapsed_ms - scene_ms - 22_673 / speed <= 6
  })
}

test "at speed 0, only advance moves the clock" with scenarios {
  with_server(() => {
    _ = send("app", "speed 0\n{twelve_shot_plan}start\n")
    wait(5m)
    expect send("app", "advance 0.5\n") == "ok time=0.500000\n"
  })
}

test "a command acts when it's read, and its events come before its reply" with scenarios {
  with_server(() => {
    // Nothing is due between 3 s and 600 s, so only the command can bring the clock up to date.
    _ = send("app", "plan fov=120x140 overlap=10 exposures=600\nstart\n")
    wait(100s)
    _ = send("app", "")
    reply = send("app", "pause\n")
    expect reply.starts_with("event state time=100.")
      and reply.ends_with(" state=paused seq=4\nok\n")
  })
}

test "a silent client is kept while its head works, and dropped once both are idle" with scenarios {
  with_server(() => {
    _ = send("app", "plan fov=120x140 overlap=10 exposures=600\nstart\n")
    wait(85m)
    expect send("app", "").ends_with("state=finished seq=31\n")
    wait(10m)
    expect send("app", "") == "bye idle\n"
  })
}
