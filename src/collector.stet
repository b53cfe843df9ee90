// Receives the radars' datagrams, and posts a new picture for the consoles several times a second.
// It runs as one task, which owns all that it changes, so no console can see a change half made.
import net
import tasks
import ./console { Board }
import ./picture { Picture, Tally }
import ./plot
import ./radar { Network }
import ./tracker { Tracker }
import ./roster { Roster }

const max_datagram_size = 65_536
const refresh_interval = 250ms

// If the clock is set back, every plot is late until it catches up. Tracks can ride out this much.
const max_setback = 2s

// Only the wall clock can be set, so the steady one shows by how much it was.
data Clocks { wall: Moment, steady: MonotonicTime }

fn Clocks.now() -> Clocks { Clocks { wall: Clock.now(), steady: Clock.monotonic() } }

// The two aren't read at quite the same instant, so this is in whole milliseconds.
fn Clocks.setback_since(self, earlier: Clocks) -> Duration {
  ((@steady - earlier.steady) - (@wall - earlier.wall)).round_down(1ms)
}

pub type Collector {
  start: Moment,
  max_delay: Duration,  // how long a plot has to arrive
  tracker: Tracker,
  tallies: List<Tally>,  // one for each radar
  unreadable: Int = 0,
}
  claim @tallies.size == @tracker.network.radars.size

  // A number that has been given out stays given.
  claim every method {
    (old @tracker.roster.origins).is_prefix_of(@tracker.roster.origins)
  }
  claim every method { @start == old @start and @max_delay == old @max_delay }

pub fn Collector.new(take network: Network, max_delay: Duration, now: Moment) -> Collector {
  tallies = network.radars.map(radar => Tally { radar: radar.name })
  Collector { start: now, max_delay, tracker: Tracker(network, now - max_delay), tallies }
}

// Runs until it's canceled, or the socket fails.
pub fn Collector.run(edit self, socket: net.Socket) {
  // Each picture is of this exercise, and its statuses are as of the delay before its time. They
  // may lag that by under a slice, or lead it by a setback that the tracks ride out.
  claim before Board.post(next) {
    last Tracker.reports(reporter, _) returned _
      and next.exercise == old @start
      and has_caught_up(reporter, next.time - old @max_delay)
  }

  // The tracker is never asked to cut a plot's delay short.
  claim before Tracker.advance(_, until) {
    last Clock.now returned time and until == time - old @max_delay
  }

  var previous = Clocks.now()
  while tasks.limit_waits(refresh_interval, () => @receive(socket)) and not tasks.is_canceled() {
    @refresh(socket, edit previous)
  }
}

fn Collector.refresh(edit self, socket: net.Socket, edit previous: Clocks) {
  now = Clocks.now()
  @take_backlog(socket, now.wall)
  @catch_up(now.wall - @max_delay, now.setback_since(previous))
  Board.post(@picture(now.wall))
  previous = now
}

spec fn has_caught_up(tracker: Tracker, until: Moment) -> Bool {
  -250ms < tracker.time() - until <= 2s
}

// Several small setbacks in a row can leave the tracker as far ahead as a large one does.
fn Collector.catch_up(edit self, until: Moment, setback: Duration) {
  // Every track is dropped only if the clock was set back by over 2 s.
  claim before Roster.clear(_) { setback > 2s or old @tracker.time() - until > 2s }
  claim has_caught_up(@tracker, until)

  if max(setback, @tracker.time() - until) > max_setback {
    Log.line("the clock was set back, so all tracks are dropped")
    @tracker.restart(until)
  }

  @tracker.advance(until)
}

pub fn Collector.picture(self, now: Moment) -> Picture {
  Picture {
    exercise: @start,
    time: now,
    tracks: @tracker.reports(now),
    tallies: @tallies,
    unreadable: @unreadable,
  }
}

// Takes datagrams until its time is up. Returns false if the socket has failed. Nothing is ever
// sent in reply, since a sender's address can be forged.
fn Collector.receive(edit self, socket: net.Socket) -> Bool {
  var datagram = List<u8>()
  loop {
    datagram.clear()
    match Udp.receive(socket, edit datagram, max_datagram_size) {
      :ok(_, _) => @take_datagram(datagram, Clock.now())
      :refused | :timed_out | :canceled => return true
      :closed | :malformed => return false
    }
  }
}

// If the server was held up, plots that arrived on time are still in the socket, and catching up
// would make them late. The deadline keeps a flood from freezing the picture.
fn Collector.take_backlog(edit self, socket: net.Socket, now: Moment) {
  deadline = Clock.monotonic() + refresh_interval
  var datagram = List<u8>()
  while Clock.monotonic() < deadline
      and Udp.receive_now(socket, edit datagram, max_datagram_size) is :ok(_, _) {
    @take_datagram(datagram, now)
    datagram.clear()
  }
}

fn Collector.take_datagram(edit self, datagram: [u8], now: Moment) {
  for line in datagram.split('\n') { @take_line(line, now) }
}

// Only the first problem of each kind is logged, so that a broken radar can't fill the log.
fn Collector.take_line(edit self, line: [u8], now: Moment) {
  // Every plot that's read is offered to the tracker.
  claim after plot.parse returned some(parsed) { Tracker.add(plot: parsed, now: now) called }

  if line.trim().is_empty() { return }
  echo = plot.parse(@tracker.network, line) else {
    if @unreadable == 0 { Log.line("ignoring a line that isn't a known radar's plot") }
    @unreadable += 1
    return
  }

  verdict = @tracker.add(echo, now)
  edit tally = @tallies[echo.radar]
  if verdict is not :accepted and tally.count(verdict) == 0 {
    Log.line("ignoring a plot from {tally.radar}: {verdict.name}, with the time {echo.time}")
  }

  tally.verdicts.increment(verdict)
}
