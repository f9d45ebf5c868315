# Motorized Panorama Head

A motorized panorama head turns a camera between shots, so that a photographer can capture a whole
room. This program is a TCP server that plays such a head and its camera, so that you can develop
the app that drives them without the hardware. It plans overlapping shots of the room, simulates
gear slack, wobble and a filling buffer, retakes the frames that were spoiled, and reports each
frame's angles and status.

## Shooting a room
Build the server and start it:

    stet build
    tmp/main --listen 127.0.0.1:9000

Then run this with Python 3 in another terminal. It shoots a room with an upright 24 mm lens, at 50
times real speed, on a shaky floor:

```python
import socket

head = socket.create_connection(("127.0.0.1", 9000))
head.sendall(b"""speed 50
rig bumps=10 card_errors=5
plan fov=53x74 overlap=25 exposures=1/60,1/15,1/4
start
""")
for line in head.makefile():
    print(line, end="")
    if "state=finished" in line:
        break
```

It prints the plan's five rows, and then an event for each move and frame. After a few seconds, it
ends with the event that says `state=finished`.

Each connection gets a head of its own, which ends with it unless it's given a name (see
[Reconnecting](#reconnecting)). There's no sign-in, and nothing is saved.

## The protocol
Send one command on each line. A reply's last line is `ok`, maybe with fields, or
`error CODE advice`, and an error changes nothing. Lines that begin with `event` come as things
happen, and those that a command causes come before its reply. Angles are in degrees and times in
seconds. Pitch 0 is the horizon, and 90 is the ceiling. Everything is numbered from 0.

A *shot* is one exposure in one direction, and a *frame* is one try at a shot.

| Command | What it does |
|-|-|
| `plan fov=53x74 overlap=25 exposures=1/60,0.5` | Plans a panorama, and sends a `row` line for each row. `fov` is the width and height as mounted, from 1 to 179. `overlap` is a whole percentage. Up to 20,000 shots |
| `shots` | Sends a `planned` line for each shot, with its angles |
| `start` | Starts shooting, and the panorama's clock |
| `pause`, `resume` | A pause lets the current move or exposure end, and the buffer empty |
| `retake FRAME` | Rejects a good frame, and takes its shot again. A finished panorama goes back to shooting |
| `retake direction=N` | Does the same for all of a direction's good frames, in order of frame number, and sends `ok rejected=K`. Each of its shots has to have a good frame, and the battery has to cover them all |
| `cancel` | Discards the panorama |
| `status` | Gives the state, what the head is doing, and the counts of frames |
| `frames` | Sends a `taken` line for each frame, with its angles and status |
| `rig NAME=VALUE ...` | Changes the equipment for the next `plan`, and shows all of its settings |
| `bump DEGREES` | Jolts the tripod now, by up to 10 |
| `speed FACTOR` | Runs the clock up to 1000 times faster than real time. 0 stops it, for repeatable tests |
| `advance SECONDS` | Moves the clock forward at once, by up to an hour |
| `attach NAME` | Names this connection's head, or swaps it for the head that has that name. The connection's head has to be unnamed and `idle` |
| `release` | Frees the head's name. The connection keeps the head |
| `events FROM` | Repeats each event numbered FROM or later, with `past` in place of `event`, and then sends `ok next=N` |
| `help`, `quit` | Lists the commands, or closes the connection |

The events look like this. There are also `event buffer_full` and `event bumped`.

    event state time=0.000000 state=shooting seq=0
    event moving time=0.000000 direction=0 yaw=0.000 pitch=-90.000 seq=1
    event settling time=1.513333 wobble=0.800 seq=2
    event shutter time=2.613333 frame=0 shot=0 direction=0 exposure=1/100 seq=3
    event frame time=2.623333 frame=0 status=saving shot=0 direction=0 exposure=1/100 yaw=0.006 pitch=-89.999 wobble=0.014 opened=2.613333 seq=4

- **`seq`** numbers a head's events. It never starts again, even after `plan` or `cancel`.
- **States** are `idle` (no plan), `ready`, `shooting`, `paused`, `finished` and `battery_empty`.
- **A frame** is `blurred` if it was shaken, and otherwise `saving` until it turns out `good` or
  `lost`. A retake makes a good one `rejected`. Its angles are where the camera really pointed as
  the shutter opened, and `wobble` is the most that it shook while open.
- **The head has settled** once its motors have stopped and it wobbles by 0.02° or less.
- **Errors** are `bad_argument`, `no_plan`, `too_many_shots`, `wrong_state`, `no_such_frame`,
  `frame_not_good`, `no_such_direction`, `direction_not_done`, `battery_empty`, `too_many_heads`,
  `no_such_event`, `events_gone` and `unknown_command`, which also closes the connection.
- **When the server hangs up,** it sends `bye` and `idle`, `line_too_long`, `server_full`,
  `replaced` or `shutting_down`.

| `rig` setting | Default | Meaning |
|-|-|-|
| `slack` | 0.4 | The gears' slack. A move backward overshoots by this and returns, and a bump can knock the camera this far |
| `slew` | 60 | Degrees that a motor turns in a second |
| `wobble` | 0.8 | The wobble after a move of 30° or more |
| `damping` | 30 | The percentage of the wobble that dies in each 0.1 s |
| `buffer` | 6 | Frames that the camera's buffer holds |
| `write_time` | 1 | Seconds to write a frame to the card |
| `bumps` | 0 | Random bumps in a minute of shooting, on average. One is equally likely at any moment |
| `card_errors` | 0 | The percentage of writes that fail |
| `battery` | 50000 | Frames that the camera can take in one panorama |
| `seed` | 1 | The same seed, with the same commands at the same simulated times, gives the same frames |

## Reconnecting
A named head carries on at its speed however its connection ends, and a paused one stays paused.
This app loses its link, and then catches up:

```python
import socket, time

def connect(commands):
    with socket.create_connection(("127.0.0.1", 9000)) as link:
        link.sendall(commands.encode())
        return link.makefile()

seen = 0  # the number of the next event that the app needs

def follow(lines, until):
    global seen
    for line in lines:
        if line.startswith(("error", "bye")):
            raise RuntimeError(line)
        # A live event may come ahead of the past ones, which then include it.
        if line.endswith(f" seq={seen}\n"):
            seen += 1
            print(line, end="")
            if until in line:
                return

shoot = "speed 10\nplan fov=120x140 overlap=10 exposures=1/100\nstart\n"
with connect("attach den\n" + shoot) as lines:
    follow(lines, "status=good")
time.sleep(0.5)  # The link is down, and the head shoots on.
with connect(f"attach den\nevents {seen}\nrelease\n") as lines:
    follow(lines, "state=finished")
```

The second `attach` gets a reply such as `ok head=den new=no state=shooting first=0 next=16`. Live
events go on from `next`, and `first` is the oldest that `events` can repeat, or `next` if none is
kept. Asking for less than `first` is `events_gone`, so use `status` and `frames` then. More than
`next` is `no_such_event`. The example sends `release` so that it can be run again.

- **Anyone who knows a name can take its head.** The newest `attach` wins. The old connection is
  sent `bye replaced`, if it can be, and closed, and nothing more that it sent is run.
- **Only a reply makes it certain that a command ran.** When an app closes, every whole line that can
  still be had from its link is run in order, with no reply. Half a line isn't, nor is anything after
  `quit`, an unknown command, a line that's too long, or a takeover, even by the same app.
- On a fast head, the `first` from `attach` may be gone by the time that `events` asks for it.
- A full server sends `bye server_full` even to an app that wants its own head back.
- A name is 1 to 32 of `a-z`, `0-9` and `-`. At most 64 heads have names.
- A named head is forgotten after 30 real minutes in a row with no connection, whatever its state.
  Nothing survives a restart.
- Every head keeps its latest 10,000 events. An accepted `plan` or `cancel` discards them.

## What's proved
`stet prove` proves these for every plan, rig and order of commands. The proofs begin once a line has
been read as a command, and stop at the head's state, before it's written as replies and events.

### The plan
- The head shoots with the lens, overlap and exposures that were asked for, and the rig as `rig`
  last left it. It keeps them until the next `plan` or `cancel`. Its directions are exactly those of
  its rows, with no repeats.
- Neighboring rows overlap by at least the requested share of the frame's height, even if each is
  0.02° off. That's taken at the middles of the frames' edges, so staggered frames from a very tall
  lens can share less. The floor's and the ceiling's frames are overlapped that much from every side.
  One of those may be too narrow to share that much height, and then the next row spans all of it.
- The frames leave no hole in the room, provided that the planner's trigonometry is right about how
  far to each side a frame sees.
- Every pair of neighbors in a row, the last and the first among them, has passed the planner's check
  that each sees the requested share of the other's width, even if each is 0.02° off. That check is
  trigonometry too.
- The rows run from straight down to straight up, and none has more directions than its neighbor
  nearer the horizon. It may have just as many.

### The frames
- The shutter only opens once the head has settled, within 0.02° of the planned yaw and pitch, and
  with room in the buffer. It stays open for exactly its own shot's exposure, with the motors still.
- A finished panorama has exactly one good frame for each planned direction and exposure.
- The shutter only opens for a shot whose earlier frames were all spoiled. A frame is blurred if,
  and only if, it shook by more than 0.02°, and none is lost while `card_errors` is 0.
- While a panorama lasts, a good frame stays good until `retake` names it or its direction, and a
  spoiled one stays spoiled. The buffer holds exactly the frames that are being saved.
- An accepted `retake direction=N` rejects all of that direction's good frames, changes no other
  frame, and leaves none of the old set in the buffer.
- The frames, with the open one, stay within the battery, and the head only gives up when that's
  used up.

### The head
- A paused head starts no move and no exposure until it's resumed.
- A shooting head always has a move, a swing of its wobble, an exposure or a write due, and its
  clock never passes one.
- A bump that unsettles a stopped head knocks both axes, by its size or to the end of the slack.
- Wobble dies down in steps, one at the end of each swing and none during a move. No step takes more
  than `damping` says, apart from rounding. A bump late in a swing loses that share almost at once.
- A refused command, other than `attach` or `release`, changes nothing.
- The head accepts `start`, `pause` and `resume` exactly when it's ready, shooting and paused.
- It accepts `retake FRAME` for a good frame, and `retake direction=N` for a planned direction whose
  shots each have a good frame, provided that the battery covers those retakes and every shot that's
  still to come. It refuses any other retake.

### Events and names
- The events that a head records are numbered in order, with no gap and no repeat, and no command
  starts the numbers again. The latest 10,000 are kept, until an accepted `plan` or `cancel`.
- `events` changes nothing. It picks every event that was asked for, just as it was recorded, and
  refuses exactly when one is gone or the number is above the next.
- At most 64 heads have names. Each name has a queue, and only the first in the queue can take its
  head or hand one back. An unnamed connection is only kept out of a queue when a new name wouldn't
  fit, and that changes nothing. Joining or leaving a queue changes no other name.

## What's only tested
`stet test --scripts` runs the tests. Nothing in this list is proved.

- **Planning.** The planner's trigonometry, which the proofs about holes and about overlap in a row
  rest on, is compared with a separate measurement of random lenses. Tests also check that a plan is
  accepted if it fits in 20,000 shots, and refused if not.
- **Shooting.** Tests check that a panorama does finish, and the order of its retakes. They check
  how much wobble a move sets off, and how long moves, swings and writes take. Two of them play the
  app, and check the rules from the lines alone under random rigs, pauses, bumps and retakes.
- **Chance.** Tests count how often bumps and card errors come, and check that a bump is as likely
  after any length of quiet.
- **The protocol.** Tests cover reading commands, writing replies and events, and which error and
  advice a refusal gives. They check that everything which happens gets its event, in the right
  order, that `rig` sets the settings that it names, and how `speed` and `advance` move the clock.
- **Names.** Tests check that `attach` and `release` use the queues as they should, and change
  nothing when they're refused. They check that `attach` needs an idle head, that a replaced
  connection stops and hands its head over, and that a head is forgotten after 30 minutes alone. One
  drops the link at random, and compares the events and frames with an unbroken run's.
- **Connections.** Tests cover the limits on lines and on silence, a full server and a shutdown.
  They check that an app's last lines are run after it closes, and that one which stops reading is
  kept and loses no line, by comparing each with an app that reads promptly.
- **The built server.** test/run.stet shoots the largest panorama over real sockets, retakes one of
  its directions, takes it over from a client that has stopped reading, and leaves 64 busy heads
  alone. slow/stall.stet stalls real sockets for seven minutes, so it's run by hand.

Arithmetic, indexes, and that real time doesn't go back are checked as the server runs. A failure
there would end just that head and its connection, and free its name.

## The code
The modules are in src/, where `main` starts the server.

- **Planning.** `optics` works out what a lens sees, `layout` turns that into rows and directions,
  and `plan` numbers the shots. They count in thousandths of a degree, which `angle` defines along
  with directions and the 0.02° tolerance.
- **Simulation.** `head` shoots one panorama. Its function `act` decides each move and exposure, so
  start reading there. It drives the `mount` and the `camera`, whose settings are in `rig`, and keeps
  its frames in an `album`. Its retakes, its bumps and its spec functions are in src/head/.
- **Commands.** `command` reads a line, `report` writes replies and events, and `units` converts
  their angles and times. `session` runs one head's commands, and `refusal` lists the reasons why a
  well-formed one can be refused. `journal` numbers the head's events, and `simulator` runs a session
  in real time.
- **Connections.** `talk` is a connection's loop. It uses `link` to read, write and close the socket,
  and `answer` to run each request.
- **Named heads.** `roster` records who holds each one. `names` attaches connections to them, and
  runs those that are left alone.

The lemmas for `layout` and `album` are in src/proofs/. A module's tests are in the .tests file
beside it, and src/watcher.tests plays the app. The tests in src/main.tests and src/scenes/ run the
whole server on a simulated network and clock, with a file for each subject.
