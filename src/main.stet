// dumplings --listen HOST:PORT [--seed NUMBER]
//
// Serves Two Dumpling Queues to players with a line-by-line client.

import cli
import net
import tasks
import server/listener
import ./connection
import ./hall { Shared }

data Options is cli.Cli {
  listen: net.Address,  // where players connect
  seed: Int?,           // the same moves then give the same game, for demonstrations and tests
}

// The exit code is 2 for a bad option, and 1 for any other failure.
fn main() {
  Options { listen: address, seed } = cli.read<Options>("dumplings")
  with Shared = hall.new(seed) {
    has_listened = listener.serve(
      address.host,
      address.port,
      connection.options,
      port => Console.line("listening on {address.line_with_port(port)}"),
      client => connection.handle(edit client),
      connection.send_goodbye,
      background: hall.keep_time,
    )
    if not has_listened { tasks.quit(1) }
  }
}
