import ./helpers { alone, at, coast, hill, hill_radar, measure, plot_of }

fn echo(time: Duration, radar: Size = hill) -> Plot { plot_of(9000.0, 9000.0, time, radar) }

fn Track.see(edit self, plot: Plot) {
  expect @can_take(plot)
  @feed(plot, measure(plot))
}

// The hill's radar, which sweeps every 4 s, has seen it at these times.
fn seen_at(times: [Duration]) -> Track {
  var track = Track(1, echo(times[0]), measure(echo(times[0])))
  for time in times[1..] { track.see(echo(time)) }
  track
}

test "a track is confirmed by its fourth sweep" {
  expect seen_at([0s]).status(at(0s)) == :tentative
  expect seen_at([0s, 4s, 8s]).status(at(8s)) == :tentative
  expect seen_at([0s, 4s, 8s, 12s]).status(at(12s)) == :confirmed
}

test "two radars' sweeps don't add up to a confirmation" {
  var track = seen_at([0s, 4s])
  for time in [0s, 6s] { track.see(echo(time, coast)) }
  expect track.status(at(6s)) == :tentative
}

test "a track takes one plot from each sweep of each radar" {
  expect not seen_at([0.1s]).can_take(echo(each(0.1s, 0.2s, 3.699s, -4s)))
  expect seen_at([0.1s]).can_take(echo(each(3.7s, 3.9s, 4s)))
  expect seen_at([0.1s]).can_take(echo(0.1s, coast))
}

test "an echo that's split across the start of a turn counts once" {
  expect not seen_at([3.99s]).can_take(echo(4.01s))
}

test "two sweeps in one turn both count toward a confirmation" {
  expect seen_at([0.1s, 3.9s, 8.1s, 11.9s]).status(at(12s)) == :confirmed
}

test "a sweep goes by the radar's own period and offset" {
  track = Track(1, echo(1.1s, coast), measure(echo(1.1s, coast)))
  expect not track.can_take(echo(6.499s, coast)) and track.can_take(echo(6.5s, coast))
}

test "half a period isn't rounded down" {
  network = alone(hill_radar(2_000_001us))
  plots = [1.5s, 2.5s, 2.501s].filter_map(time => Plot.of(network, hill, at(time), 9000.0, 0.0))
  track = Track(1, plots[0], measure(plots[0]))
  expect not track.can_take(plots[1]) and track.can_take(plots[2])
  expect not track.is_lost(at(4_500_001us)) and track.is_lost(at(4_500_002us))
}

test "a track coasts once a sweep is missed, until it's seen again" {
  var track = seen_at([0s, 4s, 8s, 12s])
  expect track.status(at(17.999s)) == :confirmed
  expect track.status(at(18s)) == :coasting

  track.see(echo(20s, each(hill, coast)))
  expect track.status(at(21s)) == :confirmed
}

fn Track.is_lost_at(self, time: Duration) -> Bool {
  not @is_lost(at(time - 1ms)) and @is_lost(at(time))
}

test "a track may miss more sweeps as it's seen more often, up to six" {
  expect seen_at([0s]).is_lost_at(6s)
  expect seen_at([0s, 4s]).is_lost_at(14s)
  expect seen_at([0s, 4s, 8s]).is_lost_at(18s)
  expect seen_at([0s, 4s, 8s, 12s]).is_lost_at(30s)
  expect seen_at([0s, 4s, 8s, 12s, 16s]).is_lost_at(42s)
  expect seen_at([0s, 4s, 8s, 12s, 16s, 20s]).is_lost_at(46s)
}

test "one plot after a long coast doesn't earn another as long" {
  expect seen_at([0s, 4s, 8s, 12s, 16s, 40s]).is_lost_at(54s)
}

test "a track may be a lone echo until one radar has seen it twice" {
  var track = seen_at([0s])
  expect not track.was_seen_twice()
  track.see(echo(each(0s, 3s), coast))
  expect not track.was_seen_twice()
  track.see(echo(4s))
  expect track.was_seen_twice()
}

fn confirmed_by_hand(times: [Duration]) -> Track {
  var track = seen_at(times)
  track.confirm()
  track
}

test "a track that's confirmed by hand coasts, and is confirmed again, like any other" {
  var track = confirmed_by_hand([0s, 4s])
  expect track.status(at(9.999s)) == :confirmed
  expect track.status(at(10s)) == :coasting

  track.see(echo(12s))
  expect track.status(at(13s)) == :confirmed
}

test "being confirmed by hand earns a track no missed sweeps" {
  var track = confirmed_by_hand([0s, 4s])
  expect track.is_lost_at(14s)
  for (time, end) in [(8s, 18s), (12s, 30s), (16s, 42s)] {
    track.see(echo(time))
    expect track.is_lost_at(end)
  }
}

// The aircraft flies east at 240 m/s. The plots that are tried cover 10 km square around it.
test "a plot that fits a track in any way is within its reach, at every stage" {
  (sweeps, by_hand) = each((1, false), (2, false), (3, false), (2, true), (3, true), (4, false))
  own = List.filled_by(sweeps, i => plot_of(960.0 * F64(i), 30_000.0, i * 4s))
  var track = Track(1, own[0], measure(own[0]))
  for plot in own[1..] { track.see(plot) }
  if by_hand { track.confirm() }

  time = (sweeps + each(0, 1)) * 4s
  tried = List.filled_by(10_000, i => {
    plot_of(100.0 * F64(i / 100 - 30), 25_000.0 + 100.0 * F64(i % 100), time)
  })

  fitting = tried.filter(plot => track.fit(plot, measure(plot)) is not none)
  expect not fitting.is_empty()
  for plot in fitting {
    batch = Batch { from: at(time), to: at(time), max_variance: measure(plot).max_variance() }
    expect track.reach(hill, batch).touches(measure(plot).reach())
  }
}
