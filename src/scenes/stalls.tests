// An app that falls behind in reading, or stops.
import server/scenarios { checkpoint, close, send_sigterm, wait, write_bytes, write_bytes_until }
import ../main { events_in, flood_in_real_time, huge_slow_plan, send, send_and_watch, with_server }

test "an event isn't late because the list of shots was slow to be read" with scenarios {
  with_server(() => {
    _ = send("app", "{huge_slow_plan}start\nadvance 5\n")
    _ = write_bytes("app", "shots\n", 0s)
    wait(40s)
    expect send("app", "").contains("ok shots=")
    wait(10s)
    expect send("app", "").starts_with("event frame time=52.613333 ")
  })
}

test "an event comes when it's due, or as soon as a slow client has caught up" with scenarios {
  with_server(() => {
    (request, stall) = (each("shots\n", "help\n".repeat(600)), each(0s, 10s, 40s, 55s))
    since = checkpoint()
    _ = send("app", "{huge_slow_plan}start\n")
    wait(5s)
    _ = send("app", "")
    _ = write_bytes("app", request + each("", "sta"), 0s)
    wait(stall)
    reply = write_bytes_until("app", "", 2m, so_far => so_far.bytes().contains("status=saving"))
    expect reply.bytes().contains("event frame time=52.613333 ")

    // The scene takes time of its own, in listening for the end of each reply.
    late_ms = checkpoint().at - since.at - max(52_613, (5s + stall).ms())
    expect 0 <= late_ms <= 1000
  })
}

test "an app that stops at a breakpoint keeps its head, and gets every event" with scenarios {
  with_server(() => {
    before = write_bytes("app", flood_in_real_time, 0s).bytes().utf8_lossy()
    wait(140s)
    events = events_in(before + send_and_watch("app", ""))
    for number, event in events { expect event.ends_with(" seq={number}") }
    expect events.last() == "state time=1952.623333 state=finished seq=8875"
    expect send("app", "status\n").starts_with("ok state=finished ")
  })
}

test "a line that's finished while the app isn't reading is run once it has caught up"
    with scenarios {
  with_server(() => {
    _ = write_bytes("app", "{flood_in_real_time}sta", 0s)
    wait(30s)
    _ = write_bytes("app", "tus\n", 0s)
    wait(29m)
    expect send_and_watch("app", "").contains("\nok state=finished ")
  })
}

test "an app that takes nothing for 30 minutes is dropped, and no more of it is run"
    with scenarios {
  with_server(() => {
    _ = write_bytes("a", "attach den\n{huge_slow_plan}shots\ncancel\n", 0s)
    wait(30m + 2s)
    expect write_bytes("a", "", 1s).is_closed()
    expect send("b", "attach den\n") == "ok head=den new=no state=ready first=0 next=0\n"
  })
}

test "a connection that has stopped reading loses its head, and no more of it is run"
    with scenarios {
  with_server(() => {
    _ = send("a", "attach den\n{huge_slow_plan}")
    flood = each("shots\n", "help\n".repeat(2000))
    _ = write_bytes("a", flood + each("cancel\n", "release\n", "start\n"), 0s)
    wait(1s)
    expect send("b", "attach den\n") == "ok head=den new=no state=ready first=0 next=0\n"
    expect write_bytes("a", "", 1s).is_closed()
    expect send("c", "attach den\n") == "ok head=den new=no state=ready first=0 next=0\n"
  })
}

test "a long stall holds up neither a takeover nor a shutdown" with scenarios {
  with_server(() => {
    request = each(flood_in_real_time, "help\nquit\n")
    for name in ["den", "hall"] { _ = write_bytes(name, "attach {name}\n{request}", 0s) }
    wait(29m)
    expect write_bytes("new", "attach den\n", 150ms).bytes().starts_with("ok head=den new=no ")

    since = checkpoint()
    send_sigterm()
    expect since.exit_codes() == [0]
    expect checkpoint().at - since.at < 4000
  })
}

test "a head that's taken from a stalled app has the events and frames of an unbroken run"
    with scenarios {
  with_server(() => {
    shoot = "rig bumps=5 card_errors=5\nplan fov=10x15 overlap=30 exposures=1/100\nstart\n"
    unbroken = send("reference", "speed 0\n{shoot}advance 3600\n")
    frames = send("reference", "frames\n")

    _ = write_bytes("a", "attach den\nspeed 10\n{shoot}{each("", "help\n".repeat(300))}", 0s)
    wait(each(100s, 29m))
    if each(false, true) { close("a") }
    expect send("b", "attach den\nspeed 0\nadvance 3600\n").starts_with("ok head=den new=no ")
    expect events_in(send("b", "events 0\n")) == events_in(unbroken)
    expect send("b", "frames\n") == frames
  })
}

type Stall = Duration where 0s <= it <= 30m - 2s
type Stalls = List<Stall> where it.size <= 3

// Each of these causes more than a socket holds.
table Flood | text: Str       | times: Size {
  events    | "advance 200\n" | 1
  listing   | "shots\n"       | 1
  replies   | "help\n"        | 1000
}

test "an app that stops reading for under 30 minutes at a time gets every line" (
  stalls: Stalls,
  flood: Flood,
  is_named: Bool,
) with scenarios {
  with_server(() => {
    shoot = "speed 0\nplan fov=6x6 overlap=0 exposures=1/100\nstart\n"
    request = flood.text.repeat(flood.times)
    _ = send("reference", shoot)
    replies = stalls.map(_ => send("reference", request))

    _ = send("app", if is_named { "attach den\n{shoot}" } else { shoot })
    for i, stall in stalls {
      before = write_bytes("app", request, 0s).bytes().utf8_lossy()
      wait(stall)
      expect before + send("app", "") == replies[i]
    }

    expect send("app", "status\n").starts_with("ok state=shooting ")
  })
}

test "an app that's behind gets its replies before it's told that a line is too long"
    with scenarios {
  with_server(() => {
    requests = "help\n".repeat(each(1, 200, 300, 500))
    replies = send("reference", requests)
    line = "status".pad_end(each(1025, 1026)) + "\n"
    before = write_bytes("app", requests + line, 0s).bytes().utf8_lossy()
    wait(10m)
    expect before + send("app", "") == replies + "bye line_too_long\n"
  })
}
