// taxi-meter --listen HOST:PORT
//
// Plays one taxi meter, which all connections share. README.md has the protocol.
must only panic explicitly

import cli
import net
import shared_state
import tasks
import server/listener
import ./meter { Meter }
import ./talk { SharedMeter }

data Options is cli.Cli {
  listen: net.Address,  // where the app and the source of pulses connect
}

// The exit code is 2 for a bad option, and 1 for any other failure.
fn main() {
  Options { listen: address } = cli.read<Options>("taxi-meter")
  with SharedMeter = shared_state.new(Meter()) {
    has_listened = listener.serve(
      address.host,
      address.port,
      talk.options,
      port => Console.line("listening on {address.line_with_port(port)}"),
      connection => talk.handle_connection(edit connection),
      talk.send_goodbye,
    )
    if not has_listened { tasks.quit(1) }
  }
}
