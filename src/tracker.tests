import ./geometry { Vector }
import ./helpers { alone, at, coast, hill, hill_radar, plot_of, polar_plot, two_radars }
import ./track { Status }

// Delivers the plots, and then lets the tracker catch up to `until`.
fn Tracker.run(edit self, plots: [Plot], until: Duration) {
  for plot in plots { expect @add(plot, plot.time) == :accepted }
  @advance(at(until))
}

fn tracked(plots: [Plot], until: Duration) -> Tracker {
  var tracker = Tracker(two_radars, at(0s))
  tracker.run(plots, until)
  tracker
}

fn Tracker.statuses(self) -> List<(Int, Status)> {
  @reports(@time()).map(report => (report.number, report.status))
}

// An aircraft that flies east at 200 m/s, seen at these seconds.
fn eastbound(seconds: [Int], radar: Size = hill, north: F64 = 40_000.0) -> List<Plot> {
  seconds.map(second => plot_of(200.0 * F64(second), north, second * 1s, radar))
}

test "an aircraft's track is tentative, confirmed, coasting, confirmed again and lost" {
  var tracker = tracked(eastbound([0, 4, 8]), 9s)
  expect tracker.statuses() == [(1, :tentative)]
  tracker.run(eastbound([12]), 13s)
  expect tracker.statuses() == [(1, :confirmed)]
  tracker.run([], 27s)
  expect tracker.statuses() == [(1, :coasting)]
  tracker.run(eastbound([28]), 29s)
  expect tracker.statuses() == [(1, :confirmed)]
  tracker.run([], 55s)
  expect tracker.statuses().is_empty()
}

test "an aircraft that comes back after its track was lost gets a new number" {
  expect tracked(eastbound([0, 4, 8, 12, 60]), 61s).statuses() == [(2, :tentative)]
}

test "a plot saves a track that would have been lost later in the same slice" {
  plots = [100ms, 6.099s].map(time => plot_of(9000.0, 9000.0, time))
  expect tracked(plots, 7s).statuses() == [(1, :tentative)]
}

test "two radars feed one track" {
  plots = eastbound([0, 4, 8, 12]) + eastbound([0, 6, 12, 18, 24], coast)
  expect tracked(plots, 25s).statuses() == [(1, :confirmed)]
}

// Its first two ranges from the hill are each off by under two standard deviations.
test "a new track follows 500 m/s, even if a second radar saw it just after the first" {
  plots = [
    plot_of(19_910.0, 0.0, 0s),
    plot_of(20_050.0, 0.0, 100ms, coast),
    plot_of(22_090.0, 0.0, 4s),
  ]
  expect tracked(plots, 5s).statuses() == [(1, :tentative)]
}

test "a lone echo stays tentative and fades, even if it's split and both radars see it" {
  plots = [3.98s, 3.99s, 4s, 4.01s].flat_map(time => {
    [hill, coast].map(radar => plot_of(9000.0, 9000.0, time, radar))
  })

  var tracker = tracked(plots, 5s)
  expect tracker.statuses().map(((_, status)) => status) == List.filled(4, Status.tentative)
  tracker.run([], 14s)
  expect tracker.statuses().is_empty()
}

test "one plot between two tracks feeds only one of them" {
  pair = eastbound([0, 4, 8, 12]) + eastbound([0, 4, 8, 12], north: 40_300.0)
  statuses = tracked(pair + eastbound([16], north: 40_150.0), 19s).statuses()
  expect Set.of(statuses.map(((_, status)) => status)) == Set.of([Status.confirmed, :coasting])
}

test "a false echo at the end of one slice doesn't beat the true plot at the start of the next" {
  plots = eastbound([1, 5, 9, 13, 17]) + [plot_of(3400.0, 40_400.0, 16.99s)]
  tracks = tracked(plots, 18s).roster.tracks
  expect tracks.map(track => track.estimate.position.north.round_to(0)).first() == 40_000.0
  expect tracks.size == 2
}

test "a flood competes whole only in the slice before its own" {
  flood = List.filled_by(2000, i => polar_plot(hill, 1s, 9000.0 + F64(i), 90.0))
  counts = [0s, 250ms, 1s].map(end => count_upcoming(flood, two_radars.radars[hill], at(end)))
  expect counts == [0, 128, 2000]
}

test "an established track wins a plot from a nearer new one" {
  plots =
    eastbound([0, 4, 8, 12, 16]) + [plot_of(4000.0, 40_200.0, 16s), plot_of(4000.0, 40_200.0, 20s)]
  expect tracked(plots, 23s).statuses() == [(1, :confirmed)]
}

test "a track that's confirmed by hand wins a plot from a nearer tentative one" {
  var tracker = tracked(eastbound([0, 4]) + eastbound([1, 5], north: 40_300.0), 6s)
  is_confirmed = each(false, true)
  if is_confirmed { tracker.confirm(0) }
  tracker.run(eastbound([9], north: 40_300.0), 16s)
  expect tracker.statuses() == if is_confirmed { [(1, :coasting)] } else { [(2, :tentative)] }
}

test "a track that's confirmed by hand follows a turn that a tentative one would lose" {
  var tracker = tracked([0, 4, 8].map(second => plot_of(200.0 * F64(second), 0.0, second * 1s)), 9s)
  is_confirmed = each(false, true)
  if is_confirmed { tracker.confirm(0) }
  tracker.run([plot_of(2900.0, 1100.0, 16s)], 17s)
  expect tracker.statuses()
    == if is_confirmed { [(1, :confirmed)] } else { [(1, :tentative), (2, :tentative)] }
}

test "confirming a track by hand changes only its status" {
  var tracker = tracked(eastbound([0, 4]) + eastbound([1, 5], north: 60_000.0), 6s)
  [first, second] = tracker.reports(at(7s)) else panic("there aren't two tracks")
  tracker.confirm(1)
  expect tracker.reports(at(7s)) == [first, TrackReport { ..second, status: :confirmed }]
}

// A square of 225 aircraft hovers east of a radar, which sees them on six sweeps, misses some, and
// sees them again. Returns the numbers of the confirmed tracks.
fn after_outage(period: Duration, spacing: F64, missed: Int) -> List<Int> {
  network = alone(hill_radar(period))
  var tracker = Tracker(network, at(0s))
  for sweep in [0, 1, 2, 3, 4, 5, 6 + missed] {
    plots = List.filled_by(225, i => {
      place = Vector { east: F64(1 + i / 15), north: F64(i % 15 - 7) }.times(spacing)
      Plot.of(network, hill, at(sweep * period), place.length(), place.bearing())
        else panic("out of bounds")
    })

    tracker.run(plots, sweep * period + slice)
  }

  tracker.statuses().filter(((_, status)) => status is :confirmed).map(((number, _)) => number)
}

test "aircraft that are 5 km apart all get their tracks back after a minute's outage" {
  expect after_outage(12s, 5000.0, 5).size == 225
}

type PeriodSeconds = Int where 1 <= it <= 60
type Missed = Int where 0 <= it <= 5

// They're spaced so that each plot has only its neighbors' tracks around it.
test "tracks that coast far from a plot don't crowd out its own" (
  period: PeriodSeconds,
  missed: Missed,
) {
  numbers = after_outage(period * 1s, 400.0 * F64(period), missed)
  expect numbers == List.filled_by(225, i => i + 1)
}

test "when there's no room for more tracks, those that exist carry on" {
  var tracker = tracked(eastbound([0, 4, 8, 12]), 13s)
  for batch in 0..3 {
    echoes = List.filled_by(2000, i => {
      polar_plot(hill, 13s + batch * 250ms, 100_000.0 + 400.0 * F64(i), 100.0 + 30.0 * F64(batch))
    })

    tracker.run(echoes, 13.25s + batch * 250ms)
  }

  expect tracker.roster.tracks.size == roster.max_tracks
  tracker.run(eastbound([16, 20]), 21s)
  expect tracker.statuses() == [(1, :confirmed)]
}

test "the tracker catches up even at the end of time" {
  end = at(forever)
  var tracker = Tracker(two_radars, end)
  expect tracker.add(plot_of(0.0, 0.0, forever), end) == :accepted
  tracker.advance(end)
  expect tracker.statuses().is_empty()
}

type Tenths = Int where 0 <= it < 300
type Near = Int where 0 <= it < 4
data Echo { from_coast: Bool, time: Tenths, east: Near, north: Near }

fn Echo.plot(self) -> Plot {
  radar = if @from_coast { coast } else { hill }
  plot_of(300.0 * F64(@east), 9000.0 + 300.0 * F64(@north), @time * 100ms, radar)
}

test "the tracks don't depend on the order of arrival, on repeats or on the refreshes" (
  echoes: List<Echo>,
) {
  plots = echoes.map(echo => echo.plot())
  var at_once = Tracker(two_radars, at(0s)), bit_by_bit = Tracker(two_radars, at(0s))
  for plot in plots { _ = at_once.add(plot, at(0s)) }
  at_once.advance(at(30s))
  for tenth in 0..=300 {
    for plot in plots.reversed() { _ = bit_by_bit.add(plot, at(0s)) }
    bit_by_bit.advance(at(tenth * 100ms))
  }

  expect at_once.reports(at(30s)) == bit_by_bit.reports(at(30s))
}

// The ranges and bearings go right up to their limits, and the radars are any that a file may have.
test "any radar's plots give finite tracks" (radar: Radar, echoes: List<(u8, Near, Near)>) {
  network = alone(radar)
  var tracker = Tracker(network, at(0s)), now = at(0s)
  for (gap, range, bearing) in echoes {
    now += radar.period * gap / 100
    plot =
      Plot.of(network, 0, now, [0.0, 1.0, 900.0, 1e6][range], [0.0, 0.001, 180.0, 360.0][bearing])
    _ = tracker.add(plot else panic("it's in bounds"), now)
    tracker.advance(now)
    expect tracker.reports(now).all(report => {
      report.position.length().is_finite() and (report.velocity?.length() else 0.0).is_finite()
    })
  }
}
