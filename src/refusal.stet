// Why a well-formed command can't be run. The case's name is the error's code in the protocol.
pub table Refusal    | advice: Str {
  no_plan            | "send plan first"
  too_many_shots     | "use a wider lens, less overlap or fewer exposures"
  wrong_state        | "the panorama's state doesn't allow that"
  no_such_frame      | "no frame has that number"
  frame_not_good     | "only a good frame can be rejected"
  no_such_direction  | "the plan has no direction with that number"
  direction_not_done | "wait until all of that direction's shots have a good frame"
  battery_empty      | "the camera has no charge to spare for a retake"
  no_such_event      | "the head's events haven't reached that number"
  events_gone        | "those events are no longer kept, so use status and frames"
  too_many_heads     | "no more heads can have names until one is released or forgotten"
}
