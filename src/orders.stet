// Carries out the consoles' orders that change an exercise.
part of collector

// A picture is posted at once, so that no poll after the reply gets one from before the change.
fn Collector.adjust(edit self, adjustment: Adjustment, socket: net.Socket) {
  claim if @clock.is_frozen != old @clock.is_frozen or @clock.rate != old @clock.rate {
    last Board.post(shown) returned _ and shown.time == @clock.time()
  }

  if not @clock.is_changed_by(adjustment) { return @clock.tick(Clock.monotonic()) }
  @catch_up(socket)
  @clock.adjust(adjustment)
  Board.post(@picture())
}

// A picture is posted even if the order changes nothing, since catching up may have confirmed or
// dropped the track, and no later poll should say otherwise.
fn Collector.confirm(edit self, number: Int, socket: net.Socket) -> Answer {
  claim if result is :track(clock, report) {
    last Board.post(shown) returned _
      and shown.time == clock.time()
      and every each in shown.tracks { each.number != number or each.status == report.status }
  }

  @catch_up(socket)
  answer = @confirm_track(number)
  Board.post(@picture())
  answer
}

fn Collector.confirm_track(edit self, number: Int) -> Answer {
  spec before = old @tracker.roster.tracks

  // It's refused only if there's no such track, or confirming it would break another rule.
  claim (result is :track(_, _)) == any track in before {
    track.number == number
      and (track.is_established() or (has_sweeps(track.plots, 2) and not @clock.is_frozen))
  }

  // The answer is that track's, which isn't tentative.
  claim if result is :track(_, report) {
    report.number == number
      and report.status is not :tentative
      and every track in @tracker.roster.tracks {
        track.number != number or track.status(@tracker.time()) == report.status
      }
  }

  // Nothing else changes, and nothing at all if it's refused or the track wasn't tentative.
  claim if result is :track(_, _)
      and any track in before { track.number == number and not track.is_established() } {
    only_confirms(before, @tracker.roster.tracks, number)
  } else {
    identical(self, old self)
  }

  index = @tracker.roster.tracks.find_where(track => track.number == number)
    else return :refused(:no_such_track)

  if not @tracker.roster.tracks[index].is_established() {
    if not @tracker.roster.tracks[index].was_seen_twice() { return :refused(:lone_echo) }
    if @clock.is_frozen { return :refused(:frozen) }  // A frozen picture never changes.
    @tracker.confirm(index)
  }

  :track(@clock, @tracker.report(@tracker.roster.tracks[index], @clock.time()))
}

// Returns the next exercise, or none if it's canceled. Consoles tell exercises apart by their
// starts, so this may have to wait for the next millisecond.
fn Collector.successor(edit self, socket: net.Socket) -> Collector? {
  claim if result is some(next) {
    next.is_blank()
      and next.clock.start != @clock.start
      and not next.clock.is_frozen
      and next.clock.rate == 1
  }

  var clock = ExerciseClock(Clock.now(), Clock.monotonic())
  while clock.start == @clock.start {
    if tasks.sleep(1ms) is not :woke { return none }
    clock = ExerciseClock(Clock.now(), Clock.monotonic())
  }

  @take_in(backlog.read_now(socket))  // What's still in the socket was sent to this exercise.
  Collector(@tracker.network, @max_delay, clock)
}
