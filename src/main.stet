// trackd --radars FILE --plots HOST:PORT --listen HOST:PORT [--max-delay DURATION]
//
// Joins the plots of simulated radars into aircraft tracks, which a training console polls for.

// A panic in the collector would end the exercise.
must only panic explicitly

import cli
import net
import serving
import settings
import tasks
import server/listener
import server/mailbox
import ./collector { Collector }
import ./console { Board, Latest, Orders }
import ./exercise_clock { ExerciseClock }
import ./radar { Network }
import ./roster { Roster }
import ./track { Track }
import ./tracker { Tracker }

// An exercise has one tracker, with one roster, and so one numbering.
claim before first_exercise(_, _) { not first_exercise called }
claim never uses Collector.new except [first_exercise, Collector.successor]
claim never uses Tracker.new except [Collector.new]
claim never uses Roster.new except [Tracker.new]

// Tracks end only here, and its own claims say when.
claim never uses Roster.drop_lost except [Tracker.advance]

// A track is confirmed by hand only here.
claim never uses Track.confirm except [Collector.confirm]

// The board only ever gets that tracker's latest reports.
claim before Latest.new(first) {
  last Tracker.reports returned reports and identical(first.tracks, reports)
}

claim before Latest.post(_, next) {
  last Tracker.reports returned reports and identical(next.tracks, reports)
}

// Joins the plots of simulated radars into aircraft tracks.
data Options is cli.Cli {
  radars: cli.File,          // the JSON file that describes the radars
  plots: net.Address,        // where radars send plots, over UDP
  listen: net.Address,       // where consoles connect, over TCP
  max_delay: Duration = 1s,  // how long after its own time a plot may arrive
} where 0s < max_delay <= 60s, "--max-delay must be over 0s, and at most 60s"

// The exit code is 2 for a bad option or radar file, and 1 for any other failure.
fn main() {
  Options { radars, plots, listen, max_delay } = cli.read<Options>("trackd")
  network = settings.json_file<Network>(radars.path())
  _serving = serving.begin()
  socket = net.listen_udp(plots.host, plots.port)
  var current = first_exercise(network, max_delay)
  with Board = Latest.new(current.picture()), Orders = mailbox.new() {
    tasks.cancel_when(() => collect(edit current, socket), () => serve_consoles(listen))
  }
}

fn first_exercise(network: Network, max_delay: Duration) -> Collector {
  Collector(network, max_delay, ExerciseClock(Clock.now(), Clock.monotonic()))
}

// Without plots the picture would go stale, so a failed socket ends the server.
fn collect(edit current: Collector, socket: net.Socket) {
  collector.run_exercises(edit current, socket)
  if not tasks.is_canceled() {
    Log.line("the socket for plots has failed")
    tasks.quit(1)
  }
}

fn serve_consoles(address: net.Address) {
  has_listened = listener.serve(
    address.host,
    address.port,
    console.options,
    port => Console.line("listening on {address.line_with_port(port)}"),
    console.handle_connection,
    console.send_goodbye,
  )
  if not has_listened { tasks.quit(1) }
}
