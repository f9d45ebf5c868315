// One client's simulator. It runs commands, and uses neither the network nor the clock.
import ./command { Command }
import ./plan { Plan }
import ./report

table Refusal    | advice: Str {
  no_plan        | "send plan first"
  too_many_shots | "use a wider lens, less overlap or fewer exposures"
}

pub type Session { plan: Plan? = none }

pub fn Session.new() -> Session { Session {} }

// Returns the reply, whose last line begins with ok or error. A refusal changes nothing.
pub fn Session.run(edit self, request: Command) -> Text {
  @try_to_run(request) catch refusal { "error {refusal.name} {refusal.advice}\n" }
}

fn Session.try_to_run(edit self, request: Command) -> Text fails Refusal {
  match request {
    :plan(framing, exposures) => {
      planned = plan.make(framing, exposures) else fail Refusal.too_many_shots
      @plan = planned
      report.rows(planned)
    }
    :shots => report.shots(@plan else fail Refusal.no_plan)
    :help => command.help.lines().map(usage => "usage {usage}\n").join("") + "ok\n"
    :quit => "ok\n"
  }
}
