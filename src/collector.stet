// Runs an exercise, and posts a new picture several times a second. In between, it takes in the
// radars' plots and carries out the consoles' orders. One task owns all that it changes, so no
// console can see a change half made.
part intake, orders

import net
import tasks
import server/mailbox
import ./backlog { Backlog }
import ./console { Answer, Board, Orders }
import ./exercise_clock { Adjustment, ExerciseClock }
import ./inbox { Verdict }
import ./picture { Picture, Tally }
import ./plot { Plot }
import ./radar { Network }
import ./roster { only_confirms }
import ./track { has_sweeps }
import ./tracker { Tracker }

const refresh_interval = 250ms  // in real time

// A plot isn't late, and counts toward its radar's quota, until the tracks have passed it. So at a
// high rate they also catch up between pictures, after this much of the exercise's time.
const catch_up_interval = 250ms

// All that belongs to one exercise.
pub type Collector {
  clock: ExerciseClock,
  max_delay: Duration,  // how long a plot has to arrive
  tracker: Tracker,
  tallies: List<Tally>,  // one for each radar
  unreadable: Int = 0,
}
  claim @tallies.size == @tracker.network.radars.size

  // The clock never goes back, and the tracks never get ahead of it.
  claim every method { @clock.time() >= old @clock.time() }
  claim @tracker.time() <= @clock.time() - @max_delay

  // While the clock is frozen, nothing changes that a list of tracks is made from. Only `run` can
  // both resume the clock and go on from there.
  claim if @clock.is_frozen { has_caught_up(@tracker, @clock.time() - @max_delay) }
  claim every method except [run] {
    if old @clock.is_frozen {
      @clock.time() == old @clock.time() and @tracker.has_tracks_of(old @tracker)
    }
  }

  // A number that has been given out stays given.
  claim every method {
    (old @tracker.roster.origins).is_prefix_of(@tracker.roster.origins)
  }
  claim every method {
    @clock.start == old @clock.start and @max_delay == old @max_delay
  }

pub fn Collector.new(
  take network: Network,
  max_delay: Duration,
  clock: ExerciseClock,
) -> Collector {
  claim result.is_blank() and result.clock == clock

  tallies = network.radars.map(radar => Tally { radar: radar.name })
  Collector { clock, max_delay, tracker: Tracker(network, clock.time() - max_delay), tallies }
}

spec fn Collector.is_blank(self) -> Bool {
  @tracker.is_blank() and @unreadable == 0 and every tally in @tallies { tally.verdicts.size == 0 }
}

// Runs one exercise after another, until it's canceled or the socket fails.
pub fn run_exercises(edit current: Collector, socket: net.Socket) {
  // An exercise is replaced only on a console's order.
  claim before Collector.successor(_, _) { last Collector.run returned some(_) }

  while current.run(socket) is some(ticket) {
    current = current.successor(socket) else return
    Board.post(current.picture())
    Orders.reply(ticket, :clock(current.clock))
  }
}

// Runs until a console orders a new exercise, and returns the ticket for that order's reply.
// Returns none if it's canceled, or the socket fails.
fn Collector.run(edit self, socket: net.Socket) -> mailbox.Ticket? {
  // Each picture is of this exercise, and its statuses are as of the delay before its time. They
  // may lag that by under a slice.
  claim before Board.post(next) {
    last Tracker.reports(reporter, _) returned _
      and next.exercise == old @clock.start
      and has_caught_up(reporter, next.time - old @max_delay)
  }

  // The tracker is never asked to cut a plot's delay short.
  claim before Tracker.advance(_, until) {
    last ExerciseClock.time returned time and until <= time - old @max_delay
  }

  var posted = Clock.monotonic(), caught_up = posted
  loop {
    due = min(posted + refresh_interval, caught_up + @clock.real_time_for(catch_up_interval))
    (is_open, call) = tasks.limit_waits(due - Clock.monotonic(), () => {
      tasks.race(() => @receive(socket), () => mailbox.receive(Orders))
    })

    if not is_open or tasks.is_canceled() { return none }
    if call is some((ticket, order)) {
      answer: Answer = match order {
        :read_clock => {
          @clock.tick(Clock.monotonic())
          :clock(@clock)
        }
        :adjust(adjustment) => {
          @adjust(adjustment, socket)
          :clock(@clock)
        }
        :confirm(number) => @confirm(number, socket)
        :new_exercise => return ticket
      }

      Orders.reply(ticket, answer)
    }

    if Clock.monotonic() < due { continue }
    @catch_up(socket)
    caught_up = Clock.monotonic()
    if caught_up < posted + refresh_interval { continue }
    Board.post(@picture())
    posted = caught_up
  }
}

spec fn has_caught_up(tracker: Tracker, until: Moment) -> Bool {
  -250ms < tracker.time() - until <= 0s
}

// Brings the clock and the tracks up to the present. If the server was held up, what's in the
// socket may have arrived long ago, and on time. So it's taken in before the tracks move on, which
// would make it late.
fn Collector.catch_up(edit self, socket: net.Socket) {
  claim has_caught_up(@tracker, @clock.time() - @max_delay)

  @take_in(backlog.read_now(socket))
  @tracker.advance(@clock.time() - @max_delay)
}

pub fn Collector.picture(self) -> Picture {
  Picture {
    exercise: @clock.start,
    time: @clock.time(),
    tracks: @tracker.reports(@clock.time()),
    tallies: @tallies,
    unreadable: @unreadable,
  }
}
