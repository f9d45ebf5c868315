// The simulated equipment and its surroundings, which a client can change between panoramas.
import ./camera { BufferSize, Electronics, WriteTime }
import ./mount { Damping, Mechanics, Slack, SlewRate, Wobble }

pub type BumpRate = Int where 0 <= it <= 60
pub type Percent = Int where 0 <= it <= 100

// A quota, which bounds a panorama's memory however many of its frames are spoiled.
const max_frames = 50_000
pub type Battery = Int where 1 <= it <= max_frames

pub data Rig {
  mechanics: Mechanics = Mechanics {},
  electronics: Electronics = Electronics {},
  bumps: BumpRate = 0,            // how many come at random in a minute of shooting, on average
  card_errors: Percent = 0,       // the share of writes that fail
  battery: Battery = max_frames,  // how many frames the camera can take
  seed: Int = 1,
}

pub type Setting =
  | slack(Slack)
  | slew(SlewRate)
  | wobble(Wobble)
  | damping(Damping)
  | buffer(BufferSize)
  | write_time(WriteTime)
  | bumps(BumpRate)
  | card_errors(Percent)
  | battery(Battery)
  | seed(Int)

pub fn Rig.apply(edit self, setting: Setting) {
  match setting {
    :slack(slack) => @mechanics.slack = slack
    :slew(slew) => @mechanics.slew = slew
    :wobble(wobble) => @mechanics.wobble = wobble
    :damping(damping) => @mechanics.damping = damping
    :buffer(buffer) => @electronics.buffer = buffer
    :write_time(write_time) => @electronics.write_time = write_time
    :bumps(bumps) => @bumps = bumps
    :card_errors(card_errors) => @card_errors = card_errors
    :battery(battery) => @battery = battery
    :seed(seed) => @seed = seed
  }
}
