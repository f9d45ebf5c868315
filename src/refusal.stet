// Why a well-formed command can't be run.
pub table Refusal    | advice: Str {
  no_plan            | "send plan first"
  too_many_shots     | "use a wider lens, less overlap or fewer exposures"
  wrong_state        | "the panorama's state doesn't allow that"
  no_such_frame      | "no frame has that number"
  frame_not_good     | "only a good frame can be rejected"
  no_such_direction  | "the plan has no direction with that number"
  direction_not_done | "wait until all of that direction's shots have a good frame"
  direction_given_up | "the battery ran out before that direction was done"
  battery_empty      | "the camera has no charge to spare for a retake"
  no_such_event      | "the head's events haven't reached that number"
  events_gone        | "those events are no longer kept, so use status and frames"
  too_many_heads     | "no more heads can have names until one is released or forgotten"
  already_named      | "the head already has a name"
  not_named          | "the head has no name"
}

// The error's code in the protocol, which several causes may share.
pub fn Refusal.code(self) -> Str {
  match self {
    :already_named | :not_named => Refusal.wrong_state.name
    :direction_given_up => Refusal.direction_not_done.name
    else => @name
  }
}
