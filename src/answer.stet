// Runs a client's request, and says what to reply. Sending that is left to talk.
import ./command { ParseError, Request }
import ./names { Operator }
import ./refusal { Refusal }
import ./report
import ./simulator { Simulator }

pub data Reply { lines: Text, ends_connection: Bool = false }

// The task was canceled in the middle of an attach, so there's no reply.
pub type Canceled {}

pub fn to_bad_line(error: ParseError) -> Reply {
  match error {
    :bad_argument(reason) => Reply { lines: "error bad_argument {reason}\n" }
    // The client may be speaking some other protocol, so nothing more of its input is run.
    :unknown_command => Reply { lines: "error unknown_command try help\n", ends_connection: true }
  }
}

pub fn to_request(request: Request, operator: Operator, edit simulator: Simulator) -> Reply
    fails Canceled {
  lines = run(request, operator, edit simulator) catch Refusal(reason) { report.error(reason) }
  Reply { lines, ends_connection: request is :quit }
}

fn run(request: Request, operator: Operator, edit simulator: Simulator) -> Text {
  match request {
    :run(order) => simulator.session.run(order)
    :attach(name) => {
      attachment = operator.attach(name, edit simulator)
      if attachment is :canceled or not simulator.catch_up(Clock.monotonic()) { fail Canceled {} }
      is_new = if attachment is :named_own { "yes" } else { "no" }
      "ok head={name} new={is_new} {simulator.session.progress()}\n"
    }
    :release => {
      operator.release()
      "ok\n"
    }
    :help => command.help.lines().map(usage => "usage {usage}\n").join("") + "ok\n"
    :quit => "ok\n"
  }
}
