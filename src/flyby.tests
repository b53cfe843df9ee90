// Flies a lone aircraft past radars that see it on every pass. Each plot is dated when the beam
// met the aircraft, so plots come sooner than a period apart if it flies against the beam.
//
// It has its own beam, since that of flights.tests is only rough near the radar. This one is exact
// even right overhead, but only for a straight path. It also takes each plot's errors as given, so
// that a test can choose them, and a failing one can be shrunk.
import random
import ./flights { Aircraft, Playback, duration, echo, step }
import ./geometry { Vector }
import ./helpers { Degrees, alone, hill_radar }
import ./plot { Plot }
import ./radar { Network, Radar }
import ./track { Status }
import ./tracker { Tracker }

const passes = 12

type PeriodMs = Int where 1000 <= it <= 60_000
type Meters = Int where 100 <= it <= 300_000
type Speed = Int where 0 <= it <= 500

// How far off a plot is, in hundredths of the radar's standard deviations.
data Error { range: Int = 0, bearing: Int = 0 }

// Errors of this size lose no track, however they fall. Larger ones can, by zigzagging out of the
// gate, so those are drawn at their real odds and counted.
type SmallError = Int where -110 <= it <= 110

const no_errors = [Error {}; passes]

fn normal_error(edit rng: random.Rng) -> Int {
  (100.0 * rng.normal()).round().to_int() else panic("it's finite")
}

fn full_errors(edit rng: random.Rng) -> List<Error> {
  List.filled_by(passes, _ => {
    Error { range: normal_error(edit rng), bearing: normal_error(edit rng) }
  })
}

// Halfway through its flight, the aircraft is at this range and bearing from the radar.
data Flight { range: Meters, bearing: Degrees, heading: Degrees, speed: Speed }

// Its time 0 is halfway, and its origin is the radar.
fn Flight.aircraft(self) -> Aircraft {
  position = Vector.toward(F64(@bearing)).times(F64(@range))
  Aircraft { position, heading: F64(@heading), speed: F64(@speed), turn_end: 0.0 }
}

// How many degrees clockwise it is from its halfway point. The side comes from the velocity, so
// that rounding can't flip it from one moment to the next on a path right over the radar.
fn swing(aircraft: Aircraft, time: F64) -> F64 {
  across = aircraft.velocity_at(0.0).cross(aircraft.position) * time
  across.atan2(aircraft.position_at(time).dot(aircraft.position)).to_degrees()
}

// Finds when the beam meets the aircraft on this pass, counted from the turn that's halfway.
fn Flight.meeting(self, period: Duration, pass: Int) -> Duration {
  aircraft = @aircraft()
  var low = period * (pass - 1), high = period * (pass + 2)
  while high - low > 1us {
    time = low + (high - low) / 2
    beam = 360.0 * (time.float_seconds() / period.float_seconds() - F64(pass))
    if beam < F64(@bearing) + swing(aircraft, time.float_seconds()) {
      low = time
    } else {
      high = time
    }
  }

  high
}

// An error in a bearing moves the plot's time too, since the radar reads both from its beam.
fn Flight.plots(self, network: Network, errors: [Error], index: Size = 0) -> List<Plot> {
  radar = network.radars[index]
  List.filled_by(passes, i => {
    time = @meeting(radar.period, i - passes / 2)
    position = @aircraft().position_at(time.float_seconds())
    range = max(position.length() + radar.range_error * F64(errors[i].range) / 100.0, 0.0)
    degrees = radar.bearing_error * F64(errors[i].bearing) / 100.0
    delay = duration(radar.period.float_seconds() * degrees / 360.0)
    dated = (radar.sweep_offset + time + delay).round_down(1ms)
    echo(network, index, dated, range, position.bearing() + degrees)
  })
}

// Near the radar, the rules can mistake what the beam did. README.md names these exceptions.
// Two passes count as one sweep if the aircraft darts across north against the beam. Right
// overhead its bearing flips, so the next pass may look like the same sweep, or like a missed one.
fn has_mistaken_pass(plots: [Plot]) -> Bool {
  any i in 1..plots.size {
    gap = plots[i].time - plots[i - 1].time
    period = plots[i].period
    (plots[i].turn == plots[i - 1].turn and gap * 10 < period * 9)
      or not (period <= gap * 2 < period * 3)
  }
}

// True if it comes within two periods' flight of the radar.
fn Flight.is_near(self, network: Network) -> Bool {
  @plots(network, no_errors).any(plot => plot.range * 1000 <= 2 * @speed * plot.period.ms())
}

// It's flown twice: once left alone, and once confirmed by hand as soon as it can be.
fn expect_one_track(network: Network, plots: [Plot]) {
  for sweeps in [4, 2] { expect_confirmed_after(sweeps, network, plots) }
}

fn expect_confirmed_after(needed: Int, network: Network, plots: [Plot]) {
  var playback = Playback(network, plots, plots[0].time, max_delay: 0s)
  while playback.tracker.time() <= plots[plots.size - 1].time {
    now = playback.tracker.time() + step
    playback.run_to(now)
    sweeps = plots.filter(plot => plot.time < now).group_by(plot => plot.radar)
    is_due = sweeps.any((_, each) => each.size >= needed)
    if is_due and needed < 4 { playback.tracker.confirm(0) }
    status: Status = if is_due { :confirmed } else { :tentative }
    shown = playback.tracker.reports(now)
    expect shown.map(report => (report.number, report.status)) == [(1, status)]
  }
}

test "a lone aircraft has one track that never coasts, on any side of any radar" (
  period: PeriodMs,
  offset: i32,
  flight: Flight,
  errors: [(SmallError, SmallError); passes],
) {
  network = alone(hill_radar(period * 1ms, offset * 1ms))
  for side in [0, 90, 180, 270, flight.bearing] {
    path = Flight { ..flight, bearing: side }
    plots = path.plots(network, errors.map(((range, bearing)) => Error { range, bearing }))
    if not (has_mistaken_pass(plots) and path.is_near(network)) { expect_one_track(network, plots) }
  }
}

// A radar that has the shared origin at this range and bearing, and the errors of its plots.
data Watcher {
  period: PeriodMs,
  range: Meters,
  bearing: Degrees,
  errors: [(SmallError, SmallError); passes],
}

fn Watcher.radar(self, name: Str) -> Radar {
  site = Vector.toward(F64(@bearing)).times(-F64(@range))
  Radar { name, east: site.east, north: site.north, period: @period * 1ms }
}

// Each radar's passes are around the moment when the aircraft is at the origin. So the quicker
// radar picks it up later, and hands it back.
fn expect_handover(watchers: [Watcher; 2], heading: Degrees, speed: Speed) {
  network = Network { radars: [watchers[0].radar("hill"), watchers[1].radar("coast")] }
  var plots = List<Plot>()
  for index, watcher in watchers {
    path = Flight { range: watcher.range, bearing: watcher.bearing, heading, speed }
    errors = watcher.errors.map(((range, bearing)) => Error { range, bearing })
    own = path.plots(network, errors, index)
    if has_mistaken_pass(own) and path.is_near(alone(hill_radar(watcher.period * 1ms))) { return }
    plots.extend(own)
  }

  expect_one_track(network, plots.sorted_by(plot => plot.time))
}

test "a lone aircraft has one track that never coasts, as it passes between any two radars" (
  first: Watcher,
  second: Watcher,
  heading: Degrees,
  speed: Speed,
) {
  far = Watcher { ..first, range: 300_000 }
  near_and_quick = Watcher { ..second, range: 20_000, period: 1000 }
  beside_first = Watcher { ..first, errors: second.errors }
  for watchers in [[first, second], [far, near_and_quick], [first, beside_first]] {
    expect_handover(watchers, heading, speed)
    expect_handover(watchers, heading, 500)
  }
}

// The aircraft hovers, so its plots are exactly as predicted. The echo is a period's flight away,
// at the drawn speed. One that's within about a standard deviation can't be told from the aircraft.
test "a track takes its own plot over an echo that the beam meets up to a quarter turn sooner" (
  period: PeriodMs,
  flight: Flight,
) {
  network = alone(hill_radar(period * 1ms))
  own = Flight { ..flight, speed: 0 }.plots(network, no_errors)
  last = own[passes - 1]
  place = flight.aircraft().position_at(last.period.float_seconds())
  degrees = swing(flight.aircraft(), last.period.float_seconds())
  if flight.speed < 150 or degrees.abs() >= 90.0 { return }
  lead = duration(last.period.float_seconds() * degrees / 360.0)
  false_echo = Plot.of(network, 0, last.time + lead, place.length(), place.bearing())
    else panic("out of bounds")

  var tracker = Tracker(network, own[0].time)
  for plot in own + [false_echo] { expect tracker.add(plot, plot.time) == :accepted }
  tracker.advance(last.time + last.period / 2)
  [aircraft, stray] = tracker.reports(last.time) else panic("there aren't two tracks")
  expect aircraft.position.minus(flight.aircraft().position).length() < 1.0
  expect aircraft.status == :confirmed and stray.status == :tentative
}

test "a new track follows 500 m/s, even if the errors of its first two plots add to that" {
  network = alone(hill_radar(each(1s, 2s, 4s, 12s, 60s)))
  (heading, ahead) = each((180, Error { range: 195 }), (270, Error { bearing: 195 }))
  var errors = no_errors
  errors[0] = Error { range: -ahead.range, bearing: -ahead.bearing }
  errors[1] = ahead
  range = each(15_000, 60_000) + 3000 * network.radars[0].period.seconds()
  flight = Flight { range, bearing: 180, heading, speed: 500 }
  expect_one_track(network, flight.plots(network, errors))
}

// Returns the numbers of the tracks that there are after each plot. `by_hand` confirms a lone track
// as soon as it can be.
fn numbers_shown(network: Network, plots: [Plot], by_hand: Bool = false) -> List<List<Int>> {
  var playback = Playback(network, plots, plots[0].time, max_delay: 0s)
  plots.map(plot => {
    playback.run_to(plot.time + step)
    edit tracker = playback.tracker
    if by_hand and tracker.roster.tracks is [only] and only.was_seen_twice() { tracker.confirm(0) }

    tracker.roster.tracks.map(track => track.number)
  })
}

test "a new track doesn't reach for a plot that would take much over 500 m/s" {
  network = alone(hill_radar(4s))
  var errors = no_errors
  errors[1] = Error { range: 500 }
  plots = Flight { range: 30_000, bearing: 180, heading: 180, speed: 500 }.plots(network, errors)
  expect numbers_shown(network, plots)[1] == [1, 2]
}

test "errors of a radar's full size seldom give a lone aircraft a second track" {
  speed = each(250, 500)
  by_hand = each(false, true)
  (range_error, bearing_error, max_fast_strays) =
    each((50.0, 0.15, 10), (5.0, 0.02, 10), (200.0, 0.3, 20))
  network = alone(Radar { ..hill_radar(each(1s, 4s, 12s, 60s)), range_error, bearing_error })
  var rng = random.new(1), strays = 0
  for _ in 0..1000 {
    range = 100 + rng.below(200_000)
    flight = Flight { range, bearing: rng.below(360), heading: rng.below(360), speed }
    errors = full_errors(edit rng)
    plots = flight.plots(network, errors)
    if has_mistaken_pass(plots) and flight.is_near(network) { continue }
    if numbers_shown(network, plots, by_hand).any(numbers => numbers != [1]) { strays += 1 }
  }

  expect strays <= if speed == 500 { max_fast_strays } else { 3 }
}

test "confirming a fast aircraft by hand doesn't lose it, even if a sweep is then missed" {
  network = alone(hill_radar(each(1s, 2s, 4s, 12s)))
  missed = each(0, 1)
  var rng = random.new(1)
  for _ in 0..500 {
    range = 50_000 + rng.below(250_000)
    flight = Flight { range, bearing: rng.below(360), heading: rng.below(360), speed: 500 }
    errors = full_errors(edit rng)
    own = flight.plots(network, errors)
    plots = own[..2] + own[2 + missed..4 + missed]
    if numbers_shown(network, plots).all(numbers => numbers == [1]) {
      expect numbers_shown(network, plots, by_hand: true).all(numbers => numbers == [1])
    }
  }
}

test "where two passes count as one sweep, the second starts another track" {
  (period, flight) = each(
    (4s, Flight { range: 1000, bearing: 30, heading: 270, speed: 250 }),    // darts across north
    (16.275s, Flight { range: 100, bearing: 270, heading: 90, speed: 2 }),  // right overhead
  )

  network = alone(hill_radar(period))
  plots = flight.plots(network, no_errors)
  expect has_mistaken_pass(plots)
  expect numbers_shown(network, plots).first_where(numbers => numbers.size > 1) == [1, 2]
}
