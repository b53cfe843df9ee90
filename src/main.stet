// trackd --radars FILE --plots HOST:PORT --listen HOST:PORT [--max-delay DURATION]
//
// Joins the plots of simulated radars into aircraft tracks, which a training console polls for.

import cli
import net
import serving
import settings
import tasks
import server/listener
import ./collector { Collector }
import ./console { Board, Latest }
import ./radar { Network }

// Joins the plots of simulated radars into aircraft tracks.
data Options is cli.Cli {
  radars: cli.File,          // the JSON file that describes the radars
  plots: net.Address,        // where radars send plots, over UDP
  listen: net.Address,       // where consoles connect, over TCP
  max_delay: Duration = 1s,  // how long after its own time a plot may arrive
} where 0s < max_delay <= 60s, "--max-delay must be over 0s, and at most 60s"

// The exit code is 2 for a bad option or radar file, and 1 for any other failure.
fn main() {
  Options { radars, plots, listen, max_delay } = cli.read<Options>("trackd")
  network = settings.json_file<Network>(radars.path())
  _serving = serving.begin()
  socket = net.listen_udp(plots.host, plots.port)
  start = Clock.now()
  with Board = Latest.new(Collector.new(network, max_delay, start).picture(start)) {
    has_listened = listener.serve(
      listen.host,
      listen.port,
      console.options,
      port => Console.line("listening on {listen.line_with_port(port)}"),
      console.handle_connection,
      console.send_goodbye,
      background: () => collect(Collector.new(network, max_delay, start), socket),
    )
    if not has_listened { tasks.quit(1) }
  }
}

// Without plots the picture would freeze, so a failed socket ends the server.
fn collect(take collector: Collector, socket: net.Socket) {
  collector.run(socket)
  if not tasks.is_canceled() {
    Log.line("the socket for plots has failed")
    tasks.quit(1)
  }
}
