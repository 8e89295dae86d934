// broker --listen HOST:PORT
//
// Routes events to subscribers by conditions on their fields. README.md describes the protocol.

must only panic explicitly

import cli
import net
import tasks
import server/listener
import ./broker { Broker, Hub }
import ./connection_limits
import ./ending
import ./session

data Options is cli.Cli {
  listen: net.Address,  // where publishers and subscribers connect
}

// The exit code is 2 for a bad option, and 1 for any other failure.
fn main() {
  Options { listen: address } = cli.read<Options>("broker")
  with Hub = Broker.new() {
    has_listened = listener.serve(
      address.host,
      address.port,
      connection_limits.options,
      port => Console.line("listening on {address.line_with_port(port)}"),
      connection => session.serve(edit connection),
      ending.send_goodbye,
    )
    if not has_listened { tasks.quit(1) }
  }
}
