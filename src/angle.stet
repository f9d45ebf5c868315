// Angles are whole thousandths of a degree, so that sums of them are exact.

pub const degree = 1000
pub const quarter_turn = 90 * degree
pub const half_turn = 180 * degree
pub const full_turn = 360 * degree

// The head has settled once it wobbles by no more than this, so a frame may be this far from its
// planned yaw and pitch. The plan leaves room for that.
pub const tolerance = 20

pub type Yaw = Int where 0 <= it < full_turn

// 0 is the horizon, and a quarter turn is straight up.
pub type Pitch = Int where -quarter_turn <= it <= quarter_turn

pub data Direction { yaw: Yaw, pitch: Pitch }
