// Offers the radars' plots to the tracker, and counts what becomes of them. Only the first problem
// of each kind is logged, so that a broken radar can't fill the log.
part of collector

// Takes in datagrams until its time is up. Returns false if the socket has failed.
fn Collector.receive(edit self, socket: net.Socket) -> Bool {
  loop {
    match backlog.read_next(socket) {
      :arrived(next) => @take_in(next)
      :nothing => return true
      :socket_failed => return false
    }
  }
}

// A backlog's plots are judged by the clock's time when it was read.
fn Collector.take_in(edit self, arrived: Backlog) {
  // Every plot that's read is offered to the tracker.
  claim after plot.parse returned some(parsed) { Tracker.add(plot: parsed) called }

  @clock.tick(arrived.read_at)
  plots = @read_plots(arrived.lines)
  @take_plots(plots)
}

fn Collector.read_plots(edit self, lines: [u8]) -> List<Plot> {
  claim every echo in result { echo.is_from(@tracker.network) }
  claim every echo: Plot {
    if plot.parse returned some(echo) { result.has(echo) }
  }

  var plots = List<Plot>()
  for line in lines.split('\n') {
    if line.trim().is_empty() { continue }
    match plot.parse(@tracker.network, line) {
      some(echo) => plots.push(echo)
      none => @count_unreadable()
    }
  }

  plots
}

// A plot whose delay is up would have left the inbox by now, but for a pause, so it mustn't use up
// the quota. Such plots go first, oldest first, and the tracks can take them up to make room.
fn Collector.take_plots(edit self, plots: [Plot]) {
  proved require every echo in plots { echo.is_from(@tracker.network) }
  claim every echo in plots { Tracker.add(plot: echo, now: old @clock.time()) called }

  now = @clock.time()
  due = now - @max_delay
  in_turn = plots.sorted_by(each => min(each.time, due))
  for at, echo in in_turn {
    invariant every done in in_turn[..at] { Tracker.add(plot: done, now: now) called }

    var verdict = @tracker.add(echo, now)
    if verdict is :overflow {
      @tracker.advance(min(echo.time, due))
      verdict = @tracker.add(echo, now)
    }

    @count(echo, verdict)
  }
}

fn Collector.count(edit self, echo: Plot, verdict: Verdict) {
  proved require echo.is_from(@tracker.network)

  edit tally = @tallies[echo.radar]
  if verdict is not :accepted and tally.count(verdict) == 0 {
    Log.line("ignoring a plot from {tally.radar}: {verdict.name}, with the time {echo.time}")
  }

  tally.verdicts.increment(verdict)
}

fn Collector.count_unreadable(edit self) {
  if @unreadable == 0 { Log.line("ignoring a line that isn't a known radar's plot") }
  @unreadable += 1
}
