// Receives the radars' datagrams and the consoles' orders, and posts a new picture several times a
// second. One task owns all that it changes, so no console can see a change half made.
import net
import tasks
import server/mailbox
import ./console { Answer, Board, Orders }
import ./exercise_clock { Adjustment, ExerciseClock }
import ./inbox { Verdict }
import ./picture { Picture, Tally }
import ./plot { Plot }
import ./radar { Network }
import ./roster { only_confirms }
import ./track { has_sweeps }
import ./tracker { Tracker }

const max_datagram_size = 65_536
const refresh_interval = 250ms  // in real time

// No more bytes than this are read at once, so that a flood can't freeze the picture. It's twice
// what the socket holds. A time limit wouldn't do, since a pause could use that up.
const max_backlog = 4 << 20
const datagram_overhead = 256  // The socket spends more than this on each.

// A plot isn't late, and counts toward its radar's quota, until the tracks have passed it. So at a
// high rate they also catch up between pictures, after this much of the exercise's time.
const catch_up_interval = 250ms

// All that belongs to one exercise.
pub type Collector {
  clock: ExerciseClock,
  max_delay: Duration,  // how long a plot has to arrive
  tracker: Tracker,
  tallies: List<Tally>,  // one for each radar
  unreadable: Int = 0,
}
  claim @tallies.size == @tracker.network.radars.size

  // The clock never goes back, and the tracks never get ahead of it.
  claim every method { @clock.time() >= old @clock.time() }
  claim @tracker.time() <= @clock.time() - @max_delay

  // While the clock is frozen, nothing changes that a list of tracks is made from. Only `run` can
  // both resume the clock and go on from there.
  claim if @clock.is_frozen { has_caught_up(@tracker, @clock.time() - @max_delay) }
  claim every method except [run] {
    if old @clock.is_frozen {
      @clock.time() == old @clock.time() and @tracker.has_tracks_of(old @tracker)
    }
  }

  // A number that has been given out stays given.
  claim every method {
    (old @tracker.roster.origins).is_prefix_of(@tracker.roster.origins)
  }
  claim every method {
    @clock.start == old @clock.start and @max_delay == old @max_delay
  }

pub fn Collector.new(
  take network: Network,
  max_delay: Duration,
  clock: ExerciseClock,
) -> Collector {
  claim result.is_blank() and result.clock == clock

  tallies = network.radars.map(radar => Tally { radar: radar.name })
  Collector { clock, max_delay, tracker: Tracker(network, clock.time() - max_delay), tallies }
}

spec fn Collector.is_blank(self) -> Bool {
  @tracker.is_blank() and @unreadable == 0 and every tally in @tallies { tally.verdicts.size == 0 }
}

// Runs one exercise after another, until it's canceled or the socket fails.
pub fn run_exercises(edit current: Collector, socket: net.Socket) {
  // An exercise is replaced only on a console's order.
  claim before Collector.successor(_, _) { last Collector.run returned some(_) }

  while current.run(socket) is some(ticket) {
    current = current.successor(socket) else return
    Board.post(current.picture())
    Orders.reply(ticket, :clock(current.clock))
  }
}

// Returns the next exercise, or none if it's canceled. Consoles tell exercises apart by their
// starts, so this may have to wait for the next millisecond.
fn Collector.successor(edit self, socket: net.Socket) -> Collector? {
  claim if result is some(next) {
    next.is_blank()
      and next.clock.start != @clock.start
      and not next.clock.is_frozen
      and next.clock.rate == 1
  }

  var clock = ExerciseClock(Clock.now(), Clock.monotonic())
  while clock.start == @clock.start {
    if tasks.sleep(1ms) is not :woke { return none }
    clock = ExerciseClock(Clock.now(), Clock.monotonic())
  }

  @take_backlog(socket)  // What's still in the socket was sent to this exercise.
  Collector(@tracker.network, @max_delay, clock)
}

// Runs until a console orders a new exercise, and returns the ticket for that order's reply.
// Returns none if it's canceled, or the socket fails.
fn Collector.run(edit self, socket: net.Socket) -> mailbox.Ticket? {
  // Each picture is of this exercise, and its statuses are as of the delay before its time. They
  // may lag that by under a slice.
  claim before Board.post(next) {
    last Tracker.reports(reporter, _) returned _
      and next.exercise == old @clock.start
      and has_caught_up(reporter, next.time - old @max_delay)
  }

  // The tracker is never asked to cut a plot's delay short.
  claim before Tracker.advance(_, until) {
    last ExerciseClock.time returned time and until <= time - old @max_delay
  }

  var posted = Clock.monotonic(), caught_up = posted
  loop {
    due = min(posted + refresh_interval, caught_up + @clock.real_time_for(catch_up_interval))
    (is_open, call) = tasks.limit_waits(due - Clock.monotonic(), () => {
      tasks.race(() => @receive(socket), () => mailbox.receive(Orders))
    })

    if not is_open or tasks.is_canceled() { return none }
    if call is some((ticket, order)) {
      answer: Answer = match order {
        :read_clock => {
          @clock.tick(Clock.monotonic())
          :clock(@clock)
        }
        :adjust(adjustment) => {
          @adjust(adjustment, socket)
          :clock(@clock)
        }
        :confirm(number) => @confirm(number, socket)
        :new_exercise => return ticket
      }

      Orders.reply(ticket, answer)
    }

    if Clock.monotonic() < due { continue }
    @catch_up(socket)
    caught_up = Clock.monotonic()
    if caught_up < posted + refresh_interval { continue }
    Board.post(@picture())
    posted = caught_up
  }
}

// A picture is posted at once, so that no poll after the reply gets one from before the change.
fn Collector.adjust(edit self, adjustment: Adjustment, socket: net.Socket) {
  claim if @clock.is_frozen != old @clock.is_frozen or @clock.rate != old @clock.rate {
    last Board.post(shown) returned _ and shown.time == @clock.time()
  }

  if not @clock.is_changed_by(adjustment) { return @clock.tick(Clock.monotonic()) }
  @catch_up(socket)
  @clock.adjust(adjustment)
  Board.post(@picture())
}

// A picture is posted even if the order changes nothing, since catching up may have confirmed or
// dropped the track, and no later poll should say otherwise.
fn Collector.confirm(edit self, number: Int, socket: net.Socket) -> Answer {
  claim if result is :track(clock, report) {
    last Board.post(shown) returned _
      and shown.time == clock.time()
      and every each in shown.tracks { each.number != number or each.status == report.status }
  }

  @catch_up(socket)
  answer = @confirm_track(number)
  Board.post(@picture())
  answer
}

fn Collector.confirm_track(edit self, number: Int) -> Answer {
  spec before = old @tracker.roster.tracks

  // It's refused only if there's no such track, or confirming it would break another rule.
  claim (result is :track(_, _)) == any track in before {
    track.number == number
      and (track.is_established() or (has_sweeps(track.plots, 2) and not @clock.is_frozen))
  }

  // The answer is that track's, which isn't tentative.
  claim if result is :track(_, report) {
    report.number == number
      and report.status is not :tentative
      and every track in @tracker.roster.tracks {
        track.number != number or track.status(@tracker.time()) == report.status
      }
  }

  // Nothing else changes, and nothing at all if it's refused or the track wasn't tentative.
  claim if result is :track(_, _)
      and any track in before { track.number == number and not track.is_established() } {
    only_confirms(before, @tracker.roster.tracks, number)
  } else {
    identical(self, old self)
  }

  index = @tracker.roster.tracks.find_where(track => track.number == number)
    else return :refused(:no_such_track)

  if not @tracker.roster.tracks[index].is_established() {
    if not @tracker.roster.tracks[index].was_seen_twice() { return :refused(:lone_echo) }
    if @clock.is_frozen { return :refused(:frozen) }  // A frozen picture never changes.
    @tracker.confirm(index)
  }

  :track(@clock, @tracker.report(@tracker.roster.tracks[index], @clock.time()))
}

spec fn has_caught_up(tracker: Tracker, until: Moment) -> Bool {
  -250ms < tracker.time() - until <= 0s
}

// Brings the clock and the tracks up to the present.
fn Collector.catch_up(edit self, socket: net.Socket) {
  claim has_caught_up(@tracker, @clock.time() - @max_delay)

  @take_backlog(socket)
  @tracker.advance(@clock.time() - @max_delay)
}

pub fn Collector.picture(self) -> Picture {
  Picture {
    exercise: @clock.start,
    time: @clock.time(),
    tracks: @tracker.reports(@clock.time()),
    tallies: @tallies,
    unreadable: @unreadable,
  }
}

// Takes datagrams until its time is up. Returns false if the socket has failed. Nothing is ever
// sent in reply, since a sender's address can be forged.
fn Collector.receive(edit self, socket: net.Socket) -> Bool {
  var datagram = List<u8>()
  loop {
    datagram.clear()
    match Udp.receive(socket, edit datagram, max_datagram_size) {
      :ok(_, _) => @take_backlog(socket, datagram)
      :refused | :timed_out | :canceled => return true
      :closed | :malformed => return false
    }
  }
}

// Brings the clock up to the present, and takes what's in the socket, after any datagram that has
// just been received. If the server was held up, those may have arrived long ago, and on time. So
// all of them are read before the tracks move on, which would make them late.
fn Collector.take_backlog(edit self, socket: net.Socket, received: [u8] = []) {
  // Every plot that's read is offered to the tracker.
  claim after plot.parse returned some(parsed) { Tracker.add(plot: parsed) called }

  var lines = copy received, overhead = 0
  while lines.size + overhead < max_backlog {
    @clock.tick(Clock.monotonic())
    lines.push('\n')
    overhead += datagram_overhead
    if Udp.receive_now(socket, edit lines, max_datagram_size) is not :ok(_, _) { break }
  }

  var plots = List<Plot>()
  for line in lines.split('\n') {
    invariant every echo: Plot {
      if plot.parse returned some(echo) { plots.has(echo) }
    }

    @read_line(line, edit plots)
  }

  @take_plots(plots)
}

// Only the first problem of each kind is logged, so that a broken radar can't fill the log.
fn Collector.read_line(edit self, line: [u8], edit plots: List<Plot>) {
  if line.trim().is_empty() { return }
  echo = plot.parse(@tracker.network, line) else {
    if @unreadable == 0 { Log.line("ignoring a line that isn't a known radar's plot") }
    @unreadable += 1
    return
  }

  plots.push(echo)
}

// A plot whose delay is up would have left the inbox by now, but for a pause, so it mustn't use up
// the quota. Such plots go first, oldest first, and the tracks can take them up to make room.
fn Collector.take_plots(edit self, plots: [Plot]) {
  proved require every echo in plots { echo.is_from(@tracker.network) }
  claim every echo in plots { Tracker.add(plot: echo, now: old @clock.time()) called }

  now = @clock.time()
  due = now - @max_delay
  in_turn = plots.sorted_by(each => min(each.time, due))
  for at, echo in in_turn {
    invariant every done in in_turn[..at] { Tracker.add(plot: done, now: now) called }

    var verdict = @tracker.add(echo, now)
    if verdict is :overflow {
      @tracker.advance(min(echo.time, due))
      verdict = @tracker.add(echo, now)
    }

    @count(echo, verdict)
  }
}

fn Collector.count(edit self, echo: Plot, verdict: Verdict) {
  proved require echo.is_from(@tracker.network)

  edit tally = @tallies[echo.radar]
  if verdict is not :accepted and tally.count(verdict) == 0 {
    Log.line("ignoring a plot from {tally.radar}: {verdict.name}, with the time {echo.time}")
  }

  tally.verdicts.increment(verdict)
}
