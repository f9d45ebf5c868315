// A panorama's shots. A *shot* is one exposure in one direction, and a *frame* is one try at a
// shot. Shots are numbered in the order that they're first tried, a direction at a time.
import ./angle { Direction }
import ./layout { Framing, Layout }

// A quota, which bounds the memory that one connection holds.
pub const max_shots = 20_000

pub type ShutterTime = Duration where 1us <= it <= 10m

// A shutter time as the client wrote it, such as 1/60. Every frame's line repeats it.
pub type Label = Text where it.size <= 24

pub data Exposure { label: Label, time: ShutterTime }

pub type Bracket = List<Exposure> where 1 <= it.size <= max_shots

pub type Plan {
  pub readonly layout: Layout,
  pub readonly directions: List<Direction>,
  pub readonly exposures: Bracket,
}
  claim @directions == @layout.directions()

// Returns none if the panorama would have more than `max_shots`.
pub fn make(framing: Framing, take exposures: Bracket) -> Plan? {
  claim if result is some(plan) {
    plan.layout.framing == framing and plan.exposures == exposures
  }

  chosen = try layout.lay_out(framing, max_shots / exposures.size)
  Plan { layout: chosen, directions: chosen.directions(), exposures }
}

pub fn Plan.shot_count(self) -> Size { @directions.size * @exposures.size }

pub fn Plan.direction_number(self, shot: Size) -> Size { shot / @exposures.size }

pub fn Plan.exposure_number(self, shot: Size) -> Size { shot % @exposures.size }

pub fn Plan.direction(self, shot: Size) -> Direction { @directions[@direction_number(shot)] }

pub fn Plan.exposure(self, shot: Size) -> Exposure { @exposures[@exposure_number(shot)] }

// Each planned direction and exposure is a shot, and no other shot has the same two.
pub proof fn one_shot_for_each_pair(plan: Plan, direction: Size, exposure: Size, shot: Size) {
  require direction < plan.directions.size, exposure < plan.exposures.size

  claim direction * plan.exposures.size + exposure < plan.shot_count()
  claim (plan.direction_number(shot) == direction and plan.exposure_number(shot) == exposure)
    == (shot == direction * plan.exposures.size + exposure)
  claim if shot == direction * plan.exposures.size + exposure {
    plan.direction(shot) == plan.directions[direction]
      and plan.exposure(shot) == plan.exposures[exposure]
  }
}
