# Notes

## Rules that must always hold
1. Neighboring frames overlap by at least the amount I asked for, and leave no hole in the room.
   Overlap is a share of the field of view as an angle, and not of the picture's pixels.
   - In a row, it's a share of the frame's width, along the line between the middles of its sides.
     That holds with any lens, at any pitch.
   - Between rows, it's a share of the frame's height, taken at the middles of the edges. Corners
     sag, so with a lens over about 140° tall, staggered frames can share less there.
   - The floor's or the ceiling's frame may be too narrow to share that much height, and then the
     next row spans all of it.
2. The shutter never fires before the head has settled on the planned direction.
3. A finished panorama has exactly one good frame for each planned direction and exposure, even
   after pauses and retakes.
4. Only spoiled frames are retaken, and a frame that was shaken is never called good. A good frame
   stays good until I reject it. An accepted `retake direction=N` rejects all of that direction's
   good frames, and no other frame.
5. While I have paused the head, it starts no move and no exposure.
6. The camera is never fired with a full buffer or an empty battery.
7. Each frame is exposed for as long as its label says.
8. A shooting head never stalls: something is always due to happen.
9. A command that's refused changes nothing.
10. `retake`, in either form, never gives up a good frame if the battery then couldn't finish the
    panorama. It's refused with `battery_empty` unless there's charge for each frame that it would
    reject and for every shot that's still to come, though its other errors come first. Frames that
    are spoiled later can still use that charge up.
11. Losing the link changes nothing about the panorama. The same commands at the same simulated
    times give the same events and frames, however often I reconnect.
12. A head's events are numbered with no gap and no repeat. `events` gives me every one that I asked
    for, just as it happened, or refuses.
13. At most one connection drives a head. Another client's commands never touch my head or my
    connection, except an accepted `attach` to my head's name.
14. A whole command that the server has received isn't skipped just because I closed without reading.
15. How long the floor has been quiet says nothing about when the next random bump comes.

## Other rules that a user would notice
### Planning
- A plan always has one frame straight down, one straight up and a row on the horizon. It's shot
  from the floor up, with all of a direction's exposures together, in the order given.
- Rows may hardly thin out. `fov=53x74 overlap=30` has 1, 10, 10, 10 and 1 directions, and a very
  wide lens can need nearly as many next to a pole as on the horizon.
- `plan` is refused while a panorama is shooting or paused. Otherwise it replaces the last one, even
  if the battery couldn't finish it.

### Shooting
- The clock stands still until `start`, so `advance` is refused before then. Random bumps come only
  while the head is shooting.
- A spoiled shot in the current direction is retaken at once. One in a direction that the head has
  left waits until it has been through the rest.
- A blurred frame is dropped without entering the buffer, but it uses the battery.
- The head doesn't give up on a shot. It waits as long as it takes to settle, and retakes until the
  battery is empty. After that, nothing more can be shot.
- A panorama is `finished` only once the buffer is empty, and never while it's paused.
- A frame's angles aren't wrapped, so a yaw of 0 may be reported as -0.012, and a pitch of 90 as
  90.012.

### Arguments and errors
- An angle has up to 3 decimals and a time up to 6. More are refused, except in an exposure.
- An exposure lasts from 1 µs to 10 minutes, is rounded to a microsecond, and is echoed as it was
  written, in up to 24 characters. Two that are equally long are refused. A fraction takes whole
  numbers.
- `events` and `retake direction=N` take a whole number of any length, so a huge one is
  `no_such_event` or `no_such_direction`.
- An error's advice gives its cause, so one code can come with different advice. A named head's
  `attach` is told of the name, whatever its state. `direction_not_done` only blames the battery in
  the state `battery_empty`. Every `bad_argument` from `retake` names both forms. `too_many_shots`
  always advises a wider lens, though a wider one of the same height can need more shots.

### Connections
- A line has at most 1,024 bytes, and blank ones are ignored. A client that closes its sending side
  ends its connection.
- A client is dropped after 30 minutes in which it sent nothing and its head did nothing, or after a
  minute of silence in the middle of a line. Each byte starts that minute again. A named head's 30
  minutes alone only begin when its connection ends, even if that was dropped as idle.
- **Stalls.** A client that's far behind in reading has its commands run late, once it has caught up,
  even if it has closed its sending side. It's kept for 30 minutes from when it last took anything,
  even after `quit`, and gets every line if it reads in that time. TCP only shows reading in steps,
  so taking just a few lines may not count. Then it's reset, and its waiting commands aren't run
  unless it had closed its sending side.
- **Takeovers.** A replaced connection's last command takes its full effect, but `bye replaced` may
  come in place of its remaining events and its reply. If it's too far behind to take what's being
  sent within 0.1 s, it's reset, maybe in the middle of a line, and gets no `bye`. The new
  connection's reply waits for that.
