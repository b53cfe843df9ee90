// trackd --radars FILE --listen HOST:PORT
//
// Joins the plots of simulated radars into aircraft tracks, which a training console polls for.

import cli
import net
import settings
import tasks
import server/listener
import ./console
import ./radar { Network }

// Joins the plots of simulated radars into aircraft tracks.
data Options is cli.Cli {
  radars: cli.File,     // the JSON file that describes the radars
  listen: net.Address,  // where consoles connect, over TCP
}

// The exit code is 2 for a bad option or radar file, and 1 for any other failure.
fn main() {
  Options { radars: file, listen: address } = cli.read<Options>("trackd")
  network = settings.json_file<Network>(file.path())
  has_listened = listener.serve(
    address.host,
    address.port,
    console.options,
    port => Console.line("listening on {address.line_with_port(port)}"),
    connection => console.handle_connection(edit connection, network),
    console.send_goodbye,
  )
  if not has_listened { tasks.quit(1) }
}
