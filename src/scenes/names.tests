// Naming a head, leaving it alone, and taking it back.
import tasks
import server/scenarios { close, wait, write_bytes }
import ../main { events_in, send, six_shot_plan, twelve_shot_plan, with_server }

fn expect_replaced(connection: Str) {
  goodbye = write_bytes(connection, "", 1s)
  expect goodbye.bytes() == "bye replaced\n" and goodbye.is_closed()
}

test "an app reconnects to its head, and asks for what it missed" with scenarios {
  with_server(() => {
    expect send("a", "help\n").contains("usage attach NAME\nusage release\nusage events FROM\n")
    expect send("a", "speed 0\nattach den\n")
      == "ok\nok head=den new=yes state=idle first=0 next=0\n"
    expect events_in(send("a", "{six_shot_plan}start\nadvance 3\n")).size == 6
    close("a")

    expect send("b", "attach den\n") == "ok head=den new=no state=shooting first=0 next=6\n"
    expect send("b", "events 5\n")
      == "past moving time=2.623333 direction=1 yaw=0.000 pitch=0.000 seq=5\nok next=6\n"
    rest = send("b", "advance 60\n")
    expect events_in(rest).size == 26 and rest.lines()[0].ends_with(" seq=6")
    expect rest.ends_with("event state time=16.673333 state=finished seq=31\nok time=63.000000\n")
  })
}

test "a head keeps its own rig, and a newcomer's is given up" with scenarios {
  with_server(() => {
    settings = send("a", "rig seed=7\n")
    _ = send("a", "attach den\n")
    expect send("a", "rig\n") == settings
    _ = send("b", "rig battery=3\nattach den\n")
    expect send("b", "rig\n") == settings
  })
}

test "the newest attach wins, and the old connection is told" with scenarios {
  with_server(() => {
    _ = send("a", "speed 0\nattach den\n{six_shot_plan}start\npause\n{each("", "resu")}")
    expect send("b", "attach den\n") == "ok head=den new=no state=paused first=0 next=3\n"
    expect_replaced("a")
    expect send("b", "advance 60\n")
      == "event settling time=1.513333 wobble=0.800 seq=3\nok time=60.000000\n"
  })
}

test "of clients that attach at once, each is answered and just one keeps the head" with scenarios {
  with_server(() => {
    _ = send("first", "speed 0\nattach den\n{six_shot_plan}start\n")
    replies = simulate(only: [], () => tasks.map_index(4, i => send("app-{i}", "attach den\n")))
    heard = tasks.map_index(4, i => replies[i] + send("app-{i}", ""))
    attached = "ok head=den new=no state=shooting first=0 next=2\n"
    expect heard.count(lines => lines == attached) == 1
    expect heard.count(lines => lines == "{attached}bye replaced\n") == 3
    expect_replaced("first")
  })
}

test "an attach or a release that's refused touches no one" with scenarios {
  with_server(() => {
    _ = send("a", "attach den\n")
    for name in ["den", "hall"] {
      expect send("a", "attach {name}\n").starts_with("error wrong_state ")
    }

    _ = send("b", six_shot_plan)
    for line in ["attach den\n", "release\n"] {
      expect send("b", line).starts_with("error wrong_state ")
    }

    for name in ["Den", "", "x".repeat(33)] {
      expect send("b", "attach {name}\n").starts_with("error bad_argument ")
    }

    expect send("a", "status\nrelease\n") == "ok state=idle\nok\n"
  })
}

test "in any state, attach and release only blame the state if the name isn't the cause"
    with scenarios {
  with_server(() => {
    (commands, state) = each(
      ("", "idle"),
      (six_shot_plan, "ready"),
      ("{six_shot_plan}start\n", "shooting"),
      ("{six_shot_plan}start\npause\n", "paused"),
      ("{six_shot_plan}start\nadvance 60\n", "finished"),
      ("rig battery=1\n{six_shot_plan}start\nadvance 60\n", "battery_empty"),
    )
    _ = send("named", "attach den\n")
    for app in ["named", "unnamed"] {
      expect send(app, "speed 0\n{commands}status\n").contains("\nok state={state}")
    }

    expect send("named", "attach den\nattach hall\n")
      == "error wrong_state the head already has a name\n".repeat(2)
    expect send("unnamed", "release\n") == "error wrong_state the head has no name\n"
    expect send("unnamed", "attach hall\n")
      .starts_with(if state == "idle" { "ok " } else { "error wrong_state the panorama's state " })
  })
}

test "64 heads can have names, and release frees a place at once" with scenarios {
  with_server(() => {
    for i in 1..=64 {
      expect send("app", "attach h{i}\n").contains(" new=yes ")
      close("app")
    }

    expect send("a", "attach extra\n").starts_with("error too_many_heads ")
    expect send("b", "attach h1\n").contains(" new=no ")
    expect send("b", "attach extra\n").starts_with("error wrong_state ")
    expect send("b", "{six_shot_plan}release\n").ends_with("\nok\n")
    expect send("b", "status\n").starts_with("ok state=ready ")
    expect send("a", "attach extra\n").contains(" new=yes ")
    expect send("b", "attach h1\n").starts_with("error wrong_state ")
    expect send("c", "attach h1\n").starts_with("error too_many_heads ")
  })
}

test "a released head keeps its numbering, and has no more to do with its old name" with scenarios {
  with_server(() => {
    _ = send("a", "attach den\n{six_shot_plan}bump 0\nrelease\n")
    expect send("b", "attach den\n") == "ok head=den new=yes state=idle first=0 next=0\n"
    expect send("a", "cancel\nattach hall\nrelease\nquit\n")
      == "ok\nok head=hall new=yes state=idle first=1 next=1\nok\nok\n"
    expect send("b", "status\n") == "ok state=idle\n"
    expect send("c", "attach hall\n") == "ok head=hall new=yes state=idle first=0 next=0\n"
  })
}

test "a named head shoots on at its speed, however its connection ends" with scenarios {
  with_server(() => {
    unbroken = send("reference", "speed 0\n{six_shot_plan}start\nadvance 63\n")
    ending = each("", "quit\n", "dance\n", "sta", "x".repeat(2000))
    _ = send("a", "speed 10\nattach hall\n{six_shot_plan}start\n{ending}")
    close("a")
    wait(3s)
    expect send("b", "attach hall\n") == "ok head=hall new=no state=finished first=0 next=32\n"
    expect events_in(send("b", "events 0\n")) == events_in(unbroken)
  })
}

test "a paused head stays paused after its client is dropped as idle" with scenarios {
  with_server(() => {
    _ = send("a", "attach den\n{six_shot_plan}start\npause\n")
    wait(59m)
    expect send("a", "").ends_with("seq=3\nbye idle\n")
    expect send("b", "attach den\n") == "ok head=den new=no state=paused first=0 next=4\n"
    expect send("b", "status\n").starts_with("ok state=paused time=3540.")
  })
}

test "a head is forgotten after 30 minutes in a row alone, at rest or at work" with scenarios {
  with_server(() => {
    endless = "rig card_errors=100\nplan fov=120x140 overlap=10 exposures=600\nstart\n"
    (commands, state) = each((six_shot_plan, "ready"), (endless, "shooting"))
    _ = send("a", "attach den\n{commands}")
    close("a")
    for alone in [29m, 29m, 30m - 1s] {
      wait(alone)
      expect send("b", "attach den\n").starts_with("ok head=den new=no state={state} ")
      close("b")
    }

    wait(each(30m + 1s, 31m))
    expect send("b", "attach den\n") == "ok head=den new=yes state=idle first=0 next=0\n"
  })
}

test "a forgotten head frees its place, and a refused attach doesn't keep it" with scenarios {
  with_server(() => {
    for i in 1..=64 { _ = send("app-{i}", "attach h{i}\nquit\n") }
    wait(29m)
    expect send("a", "attach extra\n").starts_with("error too_many_heads ")
    expect send("a", "{six_shot_plan}attach h1\n").contains("error wrong_state ")
    wait(2m)
    for i in 1..=64 {
      expect send("new-{i}", "attach n{i}\nquit\n").contains(" new=yes ")
    }
  })
}

test "a head that has a connection isn't forgotten" with scenarios {
  with_server(() => {
    _ = send("a", "attach den\n{six_shot_plan}quit\n")
    for line in ["attach den\n", "status\n", "status\n"] {
      wait(20m)
      _ = send("b", line)
    }

    expect send("c", "attach den\n") == "ok head=den new=no state=ready first=0 next=0\n"
  })
}

type Tenths = Int where 0 <= it <= 30
type Loss = unnoticed | closed | quit
data Outage { loss: Loss, length: Tenths }
type Outages = List<Outage> where it.size <= 6

test "an app that keeps losing its link sees what one that kept it does" (
  outages: Outages,
  seed: Int,
) with scenarios {
  with_server(() => {
    shoot = "rig bumps=20 card_errors=20 seed={seed}\n{twelve_shot_plan}start\n"
    unbroken = send("reference", "speed 0\n{shoot}advance 3600\n")

    var seen = events_in(send("app-0", "speed 5\nattach den\n{shoot}"))
    for i, outage in outages {
      match outage.loss {
        :unnoticed => {}
        :closed => close("app-{i}")
        :quit => _ = send("app-{i}", "quit\n")
      }

      wait(outage.length * 100ms)
      lines = send("app-{i + 1}", "attach den\nevents {seen.size}\n")

      // A live event that comes between the two replies is repeated in the second.
      (caught_up, live) = lines.cut_text("ok next=")
      seen += events_in(caught_up.lines().filter(line => line.starts_with("past ")).join("\n"))
      seen += events_in(live else panic("events was refused"))
    }

    wait(12m)
    last = "app-{outages.size}"
    expect seen + events_in(send(last, "")) == events_in(unbroken)
    expect send(last, "frames\n") == send("reference", "frames\n")
  })
}
