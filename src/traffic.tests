// Flies aircraft past imperfect radars, and compares the tracks with where they really were.
//
// It moves the aircraft and the beam a step at a time, unlike flights.tests. That lets an aircraft
// turn twice. It also sets the order of the random draws, and the limits below are for those draws.
import random
import ./flights { Aircraft, coverage, duration, echo, site_of, step, watch }
import ./geometry { Vector }
import ./helpers { alone, hill_radar, two_radars }
import ./picture { TrackReport }
import ./plot { Plot }
import ./radar { Network, Radar }

const chance_of_detection = 0.9
const usual_clutter = 50.0  // false echoes on each sweep

// The aircraft should have their tracks after a minute. They land after four, and the radars run
// on. A slow radar gets more time at both ends, for as many sweeps as a 6 s one makes in a minute.
const settling_sweeps = 10
const settling_time = 1m
const landing_time = 4m
const end_time = 5m

// In meters. A track that's further from an aircraft isn't its own, and one that's nearer than
// another by less than the margin isn't clearly so, as when two aircraft cross.
const max_track_error = 3000.0
const margin = 1000.0

const one_radar: Network = alone(hill_radar())

// The usual one or two radars, with other periods.
fn turning_in(periods: [Duration]) -> Network {
  Network {
    radars: List.filled_by(periods.size, i => Radar { ..two_radars.radars[i], period: periods[i] }),
  }
}

const quick_radars: List<Network> = [one_radar, two_radars, turning_in([1s]), turning_in([2.5s])]

// Moves its time 0 on by a step. It turns only during the first minute and the third.
fn fly(edit aircraft: Aircraft, now: Duration) {
  seconds = step.float_seconds()
  aircraft.position = aircraft.position.plus(aircraft.velocity_at(0.0).times(seconds))
  if 0s <= now < 1m or 2m <= now < 3m { aircraft.heading += aircraft.turn_rate * seconds }
}

fn set_back(aircraft: Aircraft, time: Duration) -> Aircraft {
  Aircraft { ..aircraft, position: aircraft.position_at(-time.float_seconds()) }
}

fn distance(aircraft: Aircraft, report: TrackReport) -> F64 {
  report.position.minus(aircraft.position).length()
}

// True if the track with this number is near it, and no other is clearly nearer.
fn has_track(aircraft: Aircraft, number: Int?, reports: [TrackReport]) -> Bool {
  own = reports.first_where(report => report.number == number) else return false
  distance(aircraft, own) < max_track_error
    and reports.all(other => distance(aircraft, own) < distance(aircraft, other) + margin)
}

// Returns the plots that one radar makes in the step that begins now.
fn scan(
  network: Network,
  index: Size,
  fleet: [Aircraft],
  clutter: F64,
  now: Duration,
  edit rng: random.Rng,
) -> List<Plot> {
  radar = network.radars[index]
  degrees_per_second = 360.0 / radar.period.float_seconds()
  beam = (now - radar.sweep_offset).float_seconds() * degrees_per_second
  arc = step.float_seconds() * degrees_per_second
  var echoes = List<(F64, F64, F64)>()  // how far ahead of the beam, the range and the bearing
  for aircraft in fleet {
    offset = aircraft.position.minus(site_of(radar))
    ahead = (offset.bearing() - beam).floor_mod(360.0)
    if ahead >= arc or not rng.chance(chance_of_detection) { continue }
    seen = offset.plus(aircraft.velocity_at(0.0).times(ahead / degrees_per_second))
    range = (seen.length() + radar.range_error * rng.normal()).abs()
    echoes.push((ahead, range, seen.bearing() + radar.bearing_error * rng.normal()))
  }

  false_echoes = clutter * arc / 360.0  // on average
  while rng.chance(false_echoes / (1.0 + false_echoes)) {
    ahead = arc * rng.float()
    echoes.push((ahead, coverage * rng.float(), beam + ahead))
  }

  echoes.map(((ahead, range, bearing)) => {
    echo(network, index, now + duration(ahead / degrees_per_second), range, bearing)
  })
}

// The radars' plots in order of time, and where the aircraft really were in each second.
data Recording { plots: List<Plot> = [], fleets: List<List<Aircraft>> = [] }

fn record(
  network: Network,
  take fleet: List<Aircraft>,
  clutter: F64,
  from: Duration,
  until: Duration,
  seed: Int,
) -> Recording {
  var rng = random.new(seed), recording = Recording {}
  for tick in from / step..=until / step {
    now = step * tick
    if now == landing_time { fleet.clear() }
    if now.round_down(1s) == now { recording.fleets.push(fleet) }
    for index in 0..network.radars.size {
      recording.plots.append(scan(network, index, fleet, clutter, now, edit rng))
    }

    for edit aircraft in fleet { fly(edit aircraft, now) }
  }

  recording.plots.sort_by(plot => plot.time)
  recording
}

data Score {
  looks: Int = 0,         // one for each aircraft, each second
  absences: Int = 0,      // the looks at which it had no established track
  kept: Int = 0,          // the aircraft that had the same track at every look
  extra_tracks: Int = 0,  // the established tracks beyond one for each aircraft
  lingering: Int = 0,     // the established tracks that were left at the end
  position_errors: F64 = 0.0,
  heading_errors: F64 = 0.0,
}

fn Score.position_error(self) -> F64 { @position_errors / F64(@looks - @absences) }
fn Score.heading_error(self) -> F64 { @heading_errors / F64(@looks - @absences) }

// Returns the number of the aircraft's track.
fn Score.look(edit self, aircraft: Aircraft, reports: [TrackReport]) -> Int? {
  @looks += 1
  near = reports.filter(report => distance(aircraft, report) < max_track_error)
  report = near.min_by(each => distance(aircraft, each)) else {
    @absences += 1
    return none
  }

  heading = (report.velocity else panic("an established track has a velocity")).bearing()
  @position_errors += distance(aircraft, report)
  @heading_errors += ((heading - aircraft.heading + 180.0).floor_mod(360.0) - 180.0).abs()
  report.number
}

// Runs an exercise, and adds its results. Each plot is delivered twice.
fn Score.run(
  edit self,
  network: Network,
  fleet: [Aircraft],
  clutter: F64,
  max_delay: Duration,
  seed: Int,
) {
  slowest = network.radars.map(radar => radar.period).max() else panic("there's a radar")
  extra_time = max(slowest * settling_sweeps - settling_time, 0s)
  (from, until) = (-extra_time, end_time + extra_time)
  recording =
    record(network, fleet.map(each => set_back(each, extra_time)), clutter, from, until, seed)
  twice = recording.plots.flat_map(plot => [plot, plot])
  var first = List<Int?>(), latest = List<Int?>(), strayed = Set<Int>(), established = Set<Int>()
  for second, poll in watch(network, twice, until.float_seconds(), from, max_delay) {
    now = from + second * 1s
    reports = poll.filter(report => report.status is not :tentative)
    for report in reports { established.add(report.number) }
    if settling_time <= now < landing_time {
      latest = recording.fleets[second].map(each => @look(each, reports))
      if now == settling_time { first = latest }
      for i, aircraft in recording.fleets[second] {
        if not has_track(aircraft, first[i], reports) { strayed.add(i) }
      }
    }

    if now == until { @lingering += reports.size }
  }

  for i, number in first {
    if number is not none and number == latest[i] and not strayed.has(i) { @kept += 1 }
  }

  @extra_tracks += max(established.size - first.size, 0)
}

// Runs five exercises, so there are a hundred aircraft in all.
fn score_of(
  network: Network,
  clutter: F64 = usual_clutter,
  max_delay: Duration = 1s,
  fleet: fn(Int) -> List<Aircraft>,
) -> Score {
  var score = Score {}
  for seed in 0..5 { score.run(network, fleet(seed), clutter, max_delay, seed) }
  score
}

// Twenty aircraft that fly every which way, up to 80 km out at first.
fn scattered(seed: Int, turn_rate: F64 = 0.0, speed: F64 = 240.0) -> List<Aircraft> {
  var rng = random.stream(seed, 1)
  List.filled_by(20, _ => Aircraft {
    position: Vector.toward(360.0 * rng.float()).times(80_000.0 * rng.float().sqrt()),
    heading: 360.0 * rng.float(),
    speed,
    turn_rate,
  })
}

// Ten pairs of aircraft, in which both reach the same spot after two and a half minutes.
fn crossing(seed: Int, angle: F64) -> List<Aircraft> {
  scattered(seed)[..10]
    .flat_map(lead => [lead, Aircraft { ..lead, heading: lead.heading + angle }])
    .map(each => set_back(each, 150s))
}

test "straight flights get steady tracks, which end after the aircraft land" {
  score = score_of(each(quick_radars), seed => scattered(seed))
  expect score.kept == 100 and score.absences == 0
  expect score.position_error() < 120.0 and score.heading_error() < 1.2
  expect score.extra_tracks <= 5 and score.lingering <= 3
}

test "aircraft keep their tracks at 500 m/s" {
  score = score_of(each(quick_radars), seed => scattered(seed, speed: 500.0))
  expect score.kept == 100 and score.absences == 0 and score.position_error() < 140.0
}

test "aircraft keep their tracks through standard turns" {
  score = score_of(each(quick_radars), seed => scattered(seed, turn_rate: 3.0, speed: 130.0))
  expect score.kept >= 99 and score.position_error() < 200.0
}

test "most aircraft keep their tracks through the same turns at 240 m/s" {
  expect score_of(each(quick_radars), seed => scattered(seed, turn_rate: 3.0)).kept >= 95
}

test "aircraft that cross at one spot don't swap tracks" {
  angle = each(30.0, 90.0, 180.0)
  score = score_of(each(quick_radars), seed => crossing(seed, angle))
  expect score.kept == 100 and score.absences == 0
}

test "false echoes alone seldom confirm a track" {
  expect score_of(one_radar, _ => []).extra_tracks <= 3
}

test "a slow radar beside a quick one doesn't cost aircraft their tracks" {
  (period, max_extra) = each((1s, 22), (4s, 24))  // With other seeds, the second averages 29.
  score = score_of(turning_in([period, 12s]), seed => scattered(seed))
  expect score.kept == 100 and score.absences == 0 and score.extra_tracks <= max_extra
}

// A slow radar's gates are wide enough to catch false echoes and other aircraft. README.md gives
// that as a limit. These floors are just under what's kept today, so that it can't get worse.
test "a slow radar alone keeps fewer tracks" {
  (period, clutter, straight, turning, crossed) = each(
    (6s, usual_clutter, 99, 95, 94),
    (12s, usual_clutter, 88, 63, 83),
    (12s, 10.0, 95, 75, 95),
    (30s, 5.0, 92, 0, 82),
    (60s, 1.0, 43, 0, 46),
  )

  network = turning_in([period])
  expect score_of(network, clutter, seed => scattered(seed)).kept >= straight
  expect score_of(network, clutter, seed => crossing(seed, 30.0)).kept >= crossed
  expect score_of(network, clutter, seed => scattered(seed, turn_rate: 3.0, speed: 130.0)).kept
    >= turning
}

test "a slow radar keeps more tracks if the delay lets a quarter turn's plots compete" {
  expect score_of(turning_in([60s]), 1.0, 16s, seed => scattered(seed)).kept >= 77
}
