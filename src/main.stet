// A simulated carton crush tester, driven over TCP. README.md describes the protocol.
//
// The press runs outside any connection, where a panic would end the server.
must only panic explicitly

import cli
import net
import tasks
import server/listener
import ./pace { Speedup }
import ./press { Bench }
import ./samples { Capacity }
import ./talk

data Options is cli.Cli {
  listen: net.Address,         // where lab software connects
  speed: Speedup = 1,          // how many simulated seconds pass in a real one
  buffer: Capacity = 100_000,  // how many samples the press keeps
}

// The exit code is 2 for a bad option, and 1 for any other failure.
fn main() {
  Options { listen: address, speed, buffer } = cli.read<Options>("crush-tester")
  with Bench = press.bench(buffer) {
    has_listened = listener.serve(
      address.host,
      address.port,
      talk.options,
      port => Console.line("listening on {address.line_with_port(port)}"),
      connection => talk.handle_connection(edit connection),
      talk.send_goodbye,
      background: () => pace.keep_time(speed),
    )
    if not has_listened { tasks.quit(1) }
  }
}
