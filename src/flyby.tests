// Flies a lone aircraft past a radar that sees it on every pass. Each plot is dated when the beam
// met the aircraft, so plots come sooner than a period apart if it flies against the beam.
import ./geometry { Vector }
import ./helpers { at }
import ./plot { Plot }
import ./radar { Network, Radar }
import ./track { Status }
import ./tracker { Tracker }

const passes = 12
const poll_interval = 250ms

type PeriodMs = Int where 1000 <= it <= 60_000
type Meters = Int where 100 <= it <= 300_000
type Degrees = Int where 0 <= it < 360
type Speed = Int where 0 <= it <= 450
type BearingError = Int where -100 <= it <= 100  // in thousandths of a degree

// Halfway through its flight, the aircraft is at this range and bearing from the radar.
data Flight { range: Meters, bearing: Degrees, heading: Degrees, speed: Speed }

fn Flight.velocity(self) -> Vector { Vector.toward(F64(@heading)).times(F64(@speed)) }

fn Flight.position(self, since_halfway: Duration) -> Vector {
  flown = @velocity().times(since_halfway.float_seconds())
  Vector.toward(F64(@bearing)).times(F64(@range)).plus(flown)
}

// How many degrees clockwise it is from its halfway point. The side comes from the velocity, so
// that rounding can't flip it from one moment to the next on a path right over the radar.
fn Flight.swing(self, since_halfway: Duration) -> F64 {
  halfway = @position(0s)
  across = @velocity().cross(halfway) * since_halfway.float_seconds()
  across.atan2(@position(since_halfway).dot(halfway)).to_degrees()
}

// Finds when the beam meets the aircraft on this pass, counted from the turn that's halfway.
fn Flight.meeting(self, period: Duration, pass: Int) -> Duration {
  var low = period * (pass - 1), high = period * (pass + 2)
  while high - low > 1us {
    time = low + (high - low) / 2
    beam = 360.0 * (time.float_seconds() / period.float_seconds() - F64(pass))
    if beam < F64(@bearing) + @swing(time) { low = time } else { high = time }
  }

  high
}

// An error in a bearing moves the plot's time too, since the radar reads both from its beam.
fn Flight.plots(self, network: Network, errors: [BearingError; passes]) -> List<Plot> {
  radar = network.radars[0]
  List.filled_by(passes, i => {
    time = @meeting(radar.period, i - passes / 2)
    position = @position(time)
    dated = at(radar.sweep_offset + time + radar.period * errors[i] / 360_000)
    bearing = (position.bearing() + F64(errors[i]) / 1000.0).floor_mod(360.0)
    Plot.of(network, 0, dated.round_down(1ms), position.length(), bearing)
      else panic("out of bounds")
  })
}

// Near the radar, the rules can mistake what the beam did. NOTES.md has that as an open question.
// Two passes count as one sweep if the aircraft darts across north against the beam. Right
// overhead its bearing flips, so the next pass may look like the same sweep, or like a missed one.
fn has_mistaken_pass(plots: [Plot]) -> Bool {
  any i in 1..plots.size {
    gap = plots[i].time - plots[i - 1].time
    period = plots[i].period
    (plots[i].turn == plots[i - 1].turn and gap * 10 < period * 9)
      or not (period <= gap * 2 < period * 3)
  }
}

fn expect_one_track(network: Network, plots: [Plot]) {
  var tracker = Tracker(network, plots[0].time), seen = 0
  while seen < plots.size {
    now = tracker.time() + poll_interval
    while seen < plots.size and plots[seen].time < now {
      expect tracker.add(plots[seen], now) == :accepted
      seen += 1
    }

    tracker.advance(now)
    status: Status = if seen < 4 { :tentative } else { :confirmed }
    expect tracker.reports(now).map(report => (report.number, report.status)) == [(1, status)]
  }
}

test "a lone aircraft has one track that never coasts, on any side of any radar" (
  period: PeriodMs,
  offset: i32,
  flight: Flight,
  errors: [BearingError; passes],
) {
  radar = Radar {
    name: "hill",
    east: 0.0,
    north: 0.0,
    period: period * 1ms,
    sweep_offset: offset * 1ms,
  }

  network = Network { radars: [radar] }
  for bearing in [0, 90, 180, 270, flight.bearing] {
    plots = Flight { ..flight, bearing }.plots(network, errors)
    is_near = plots.any(plot => plot.range * 1000 <= 2 * flight.speed * period)
    if not (is_near and has_mistaken_pass(plots)) { expect_one_track(network, plots) }
  }
}

test "where two passes count as one sweep, the second starts another track" {
  (period, flight) = each(
    (4s, Flight { range: 1000, bearing: 30, heading: 270, speed: 250 }),    // darts across north
    (16.275s, Flight { range: 100, bearing: 270, heading: 90, speed: 2 }),  // right overhead
  )

  network = Network { radars: [Radar { name: "hill", east: 0.0, north: 0.0, period }] }
  plots = flight.plots(network, [0; passes])
  expect has_mistaken_pass(plots)

  var tracker = Tracker(network, plots[0].time)
  for plot in plots {
    expect tracker.add(plot, plot.time) == :accepted
    tracker.advance(plot.time + poll_interval)
    if tracker.roster.tracks.size > 1 { break }
  }

  expect tracker.roster.tracks.map(track => track.number) == [1, 2]
}
