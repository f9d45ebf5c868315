# Reviews

## 2027-01-07, of 11db78f
One bug was found. Everything here was seen by talking to the built server.

### Bug: near the floor and the ceiling, neighbors in a row overlap by less than was asked
**Input:** `speed 0`, `plan fov=74x46 overlap=70 exposures=1/100` (a 24 mm lens at 16:9, in
landscape), `start`, `advance 3600` and `frames`. Compare frames 1 and 2, which are neighbors in the
row next to the floor's frame. The row next to the ceiling's is planned the same.

**Right answer:** they share at least 70%. SPEC.md and rule 1 of NOTES.md say that neighboring frames
overlap by at least the amount requested. The only exception in NOTES.md is between rows, with a lens
over about 140° tall.

**What it did:** it planned `row pitch=-77.578 directions=5`, and shot the two frames 72° apart in
yaw. Both are `good`, and there's no warning, but they share 65%. A wider shape is much worse. The
table gives how much of frame 1 is also in frame 2, from the angles that `frames` reports, for a
rectilinear lens. "Width" is the angle along the line between the middles of the left and right
edges. The overlap is short by each of the three measures.

| `fov` | `overlap` | Row's pitch | Directions | Width | Solid angle | Pixels |
|-|-|-|-|-|-|-|
| 74x46 | 70 | -77.578 | 5 | 65% | 65% | 60% |
| 71x30 | 50 | -77.018 | 5 | 44% | 46% | 41% |
| 120x60 | 75 | -76.172 | 6 | 57% | 61% | 41% |
| 130x30 | 60 | -80.019 | 4 | 23% | 28% | 13% |

Each request can be met: 6, 7, 10 and 19 directions in those rows would give that share of the width.
No upright lens that was tried fell short in width, and no plan left a hole.

### For the owner to decide
These aren't counted as bugs, but could hurt a user.
- **A retake can still cost a finished panorama.** With `speed 0`, `rig battery=21` and
  `plan fov=120x140 overlap=10 exposures=1/100,1/25,1/5`, send `start`, `advance 60`,
  `retake direction=5`, `bump 1` and `advance 60`. It ends as `battery_empty`, with `good=17` of 18.
  NOTES.md allows this.
- **A plan that the battery can't finish is accepted.** With `rig battery=5`, that plan of 18 shots
  and `start` both get `ok`, though `retake` is refused for the same reason.
- **Between rows, a very tall lens shares less than was asked:** 69% for `fov=28x178 overlap=75`.
  NOTES.md allows this.
- **A bump late in a swing dies down at once.** With `rig slack=0 damping=100` and that plan of 18
  shots, send `start`, `advance 1.599999`, `bump 10` and `advance 0.000001`. The shutter fires 1 µs
  after a 10° bump, and the frame turns out good. At the default damping, 30% goes in that 1 µs.
- **Commands sent just before closing may not be run.** An app sent `attach`, `speed 0`,
  `plan fov=5x5 overlap=30 exposures=1/100,1/50`, `start`, `advance 3600` and `pause` in one write, and
  closed without reading. Its head was left `shooting`. With a short run, it was left `paused`.

### What was tried, and held
- **Retakes:** 600 random sessions of 150 commands, with tight batteries, bumps, card errors and
  pauses. About 24,000 `retake direction=N` commands, in every state of a plan, gave the error or the
  rejections that a separate model expected. Every finished panorama had one good frame for each shot.
- **Reconnecting:** a twin of each session was dropped or taken over at random, and gave the same
  lines, also from `events 0`. Twelve clients raced for one name 3,000 times, some with resets, and no
  event number was sent twice. A client that had stopped reading was replaced in about 0.1 s.
- **Real time:** named heads were still there after 29.5 minutes alone, and gone after 30.25. Idle
  clients were dropped at 30 minutes, and half a line at one minute. A slow reader could pause at
  `speed 1000`. With 55 busy heads left alone, another client's `status` took under 2 ms.
- **Input:** 37 odd numbers in each of ten places, lines of 1,023 to 5,000 bytes with LF and CRLF, bad
  UTF-8, and a closed sending side. A `retake` that was cut off before its newline wasn't run.
- **Size:** 18,960 shots in 45,394 frames with the longest labels, shot, listed and handed over
  repeatedly. No timed command took much over 0.1 s.
- **Geometry:** 226 plans, from 26 lenses and overlaps of 0 to 75, were measured with separate vector
  code for holes and for overlap within and between rows. That found the bug above.

## 2027-01-07, a second review, of bb2e08f
No new bug was found. This looked where the review above didn't, again by talking to the built
server.

The bug above is still there, and reaches further than its table shows. A 3:2 lens has it at a high
overlap: `fov=114x81 overlap=87` shares 79% of the width. A very wide shape has it at a low one:
`fov=130x30 overlap=30` shares 22%.

### For the owner to decide
These aren't counted as bugs, but could hurt a user. BIG is
`plan fov=5x5 overlap=30 exposures=1/100,1/50,1/25,1/10`, which takes 15 s at `speed 1000`.
- **An app that's far behind in reading can't pause in time.** Send `speed 1000`, BIG and `start`,
  read 1,000 lines a second, and send `pause` after 12 s. The head takes about 2,900 more frames and
  finishes, and `pause` is then `wrong_state`. An app that keeps up is paused at once.
- **An app that stops reading is reset long before 30 minutes,** as one at a breakpoint might be. It
  sent `speed 1000`, `plan fov=1.55x1.55 overlap=0 exposures=0.001` and `start`, and read nothing for
  140 s. It got no `bye`, and its unnamed head was lost. So was one that read 10 lines a second of
  BIG. A named head survived. This is the server library's limit of a minute on a blocked send, which
  neither README.md nor NOTES.md gives.
- **An upright lens can share less than was asked with the floor's and the ceiling's frames.** The
  worst frame of the next row shares 67% of its height for `fov=46x74 overlap=75`, and 23% for
  `fov=30x130 overlap=50`. README.md allows this, since the pole's frame is too narrow to share more,
  but NOTES.md has no such exception to rule 1.
- **With random bumps, one long exposure can cost the whole room.** Send `speed 0`, `rig bumps=10`,
  `plan fov=53x74 overlap=25 exposures=1/4,2,15`, `start`, and `advance 3600` 212 times. It ends as
  `battery_empty`, with `good=2 spoiled=49998`, and never leaves the first direction. NOTES.md says
  that the head doesn't give up, but not that bumps are at most twice their average gap apart, so
  that such a shot has no chance.
- **Rounding settles a lightly damped head early.** With `rig damping=1`, a wobble of 0.8° settles in
  25.1 s. Losing 1% in each 0.1 s would take 36.8 s.
- **The `first` that `attach` gives can be gone by the time it's used.** With BIG at `speed 1000` and
  10,000 events kept, `events FIRST` 10 ms later was `events_gone` in 20 tries of 20.
- **A full server keeps an app from its own head.** Its `attach` gets `bye server_full`, even when its
  old connection holds one of the places.
- **Shutter speeds that some cameras show as `1/2.5` and `1/1.3` are `bad_argument`.** The advice
  gives the range, which they're in, and doesn't say that a fraction takes whole numbers.
- **The minute in the middle of a line is a minute of silence.** `status`, sent at a byte every 20 s,
  was answered after two minutes. NOTES.md can be read either way.

### What was tried, and held
- **Timing and order:** 1,500 random sessions, with the rig's settings at their limits, gave 181,770
  events. A separate model checked the length of each exposure, write and unbumped move that ends in
  `settling`, which shot comes next, and that `status` and `frames` agree with the events. A twin
  with each `advance` cut in two gave the same lines. `rig` accepted its own reply.
- **Geometry:** 4,484 plans, from 46 lenses at every overlap from 0 to 99 that fits. None had a hole
  at 1,500 points, no upright lens fell short within a row, and no lens up to 140° tall fell short
  between rows, apart from the poles' frames.
- **The clock:** it kept to real time under constant polling at speeds 1 and 1000, and was exact after
  2.7 million of `advance 3600`.
- **Floods:** thousands of `plan`, `status` or refused `retake` commands in one write delayed another
  client by at most 13 ms.
- **Size:** 64 named heads of 50,000 frames each were left alone, in about 300 MB. One connection then
  took each in turn, and found the same frames. Another 60,000 connections that attached and were
  reset didn't add to the memory. `frames` listed 50,000 frames with the longest labels.
- **Connections:** packets that always end in the middle of a line, a reply that took 100 s to read,
  and Unicode spaces. On SIGTERM, busy, named, silent and mid-line clients each got
  `bye shutting_down`, and after a restart the name was free. README.md's two examples each ran twice.
