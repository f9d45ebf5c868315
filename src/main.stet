// panohead --listen HOST:PORT
//
// Plays a motorized panorama head and its camera. Each connection gets a head of its own, which
// outlives it if it's given a name.

import cli
import net
import tasks
import server/listener
import ./link
import ./names { Names }
import ./roster { Roster }
import ./talk

data Options is cli.Cli {
  listen: net.Address,  // where clients connect
}

// The exit code is 2 for a bad option, and 1 for any other failure.
fn main() {
  Options { listen: address } = cli.read<Options>("panohead")
  serve(address, link.options)
}

fn serve(address: net.Address, options: listener.Options) {
  with Names = Roster() {
    has_listened = listener.serve(
      address.host,
      address.port,
      options,
      port => Console.line("listening on {address.line_with_port(port)}"),
      connection => talk.handle_connection(edit connection),
      link.send_goodbye,
      background: () => names.keep_lone_heads(options.limits),
    )
    if not has_listened { tasks.quit(1) }
  }
}
