// Flies aircraft past radars, and plays their plots to a tracker. Each plot is dated when the beam
// met the aircraft, and arrives at once.
//
// Every test of flights uses this aircraft and this playback. Most use this beam too, which follows
// any turn. flyby.tests and traffic.tests say why they have their own.
import random
import ./geometry { Vector }
import ./helpers { at }
import ./picture { TrackReport }
import ./plot { Plot }
import ./radar { Network, Radar }
import ./tracker { Tracker }

pub const coverage = 150_000.0  // for false echoes
pub const step = 250ms          // how often the tracker catches up

// It has this position and heading at time 0. Times are in seconds, and no turn starts before 0.
pub data Aircraft {
  position: Vector,
  heading: F64,
  speed: F64,
  appears: F64 = 0.0,
  turn_rate: F64 = 0.0,  // in degrees a second
  turn_start: F64 = 0.0,
  turn_end: F64 = F64.infinity(),
}

fn Aircraft.time_turning(self, time: F64) -> F64 {
  time.clamp(@turn_start, @turn_end) - @turn_start
}

pub fn Aircraft.velocity_at(self, time: F64) -> Vector {
  Vector.toward(@heading + @turn_rate * @time_turning(time)).times(@speed)
}

pub fn Aircraft.position_at(self, time: F64) -> Vector {
  (before, turning) = (min(time, @turn_start), @time_turning(time))
  half_turn = (@turn_rate * turning / 2.0).to_radians()
  chord = @speed * turning * (if half_turn == 0.0 { 1.0 } else { half_turn.sin() / half_turn })
  @position
    .plus(@velocity_at(0.0).times(before))
    .plus(Vector.toward(@heading + half_turn.to_degrees()).times(chord))
    .plus(@velocity_at(time).times(time - before - turning))
}

pub fn site_of(radar: Radar) -> Vector { Vector { east: radar.east, north: radar.north } }

fn Aircraft.seen_from(self, radar: Radar, time: F64) -> Vector {
  @position_at(time).minus(site_of(radar))
}

// The times at which the beam meets it. They're only rough within a period's flight of the radar.
pub fn Aircraft.passes(self, radar: Radar, until: F64) -> List<F64> {
  period = radar.period.float_seconds()
  var times = List<F64>(), time = @appears - period
  loop {
    earliest = time - period / 2.0
    for _ in 0..8 {
      turns = (time - radar.sweep_offset.float_seconds()) / period
      ahead = @seen_from(radar, time).bearing() / 360.0 - turns
      time += period * (ahead - ahead.round())
    }

    time = max(time, earliest)
    if time >= until { return times }
    if time >= @appears { times.push(time) }
    time += period
  }
}

pub fn duration(seconds: F64) -> Duration {
  Duration.from_float_seconds(seconds) else panic("it's finite")
}

// An error may have made the range negative, or taken the bearing past north.
pub fn echo(network: Network, index: Size, time: Duration, range: F64, bearing: F64) -> Plot {
  Plot.of(network, index, at(time), range.abs(), bearing.floor_mod(360.0))
    else panic("out of bounds")
}

// How the radars fall short. Errors are a share of those in the radar file.
pub data Conditions { errors: F64 = 0.0, misses: F64 = 0.0, false_echoes: F64 = 0.0 }

pub fn plots_of(
  network: Network,
  fleet: [Aircraft],
  until: F64,
  conditions: Conditions,
  edit rng: random.Rng,
) -> List<Plot> {
  var plots = List<Plot>()
  for index, radar in network.radars {
    for aircraft in fleet {
      for time in aircraft.passes(radar, until) {
        seen = aircraft.seen_from(radar, time)
        range = seen.length() + conditions.errors * radar.range_error * rng.normal()
        bearing = seen.bearing() + conditions.errors * radar.bearing_error * rng.normal()
        if not rng.chance(conditions.misses) {
          plots.push(echo(network, index, duration(time).round_down(1ms), range, bearing))
        }
      }
    }

    period = radar.period.float_seconds()
    var time = 0.0
    while conditions.false_echoes > 0.0 and time < until {
      time -= (1.0 - rng.float()).ln() * period / conditions.false_echoes
      beam = 360.0 * (time - radar.sweep_offset.float_seconds()) / period
      plots.push(echo(network, index, duration(time).round_down(1ms), coverage * rng.float(), beam))
    }
  }

  plots.sorted_by(plot => plot.time)
}

// A tracker, and the plots that it's to be sent, in order of time.
pub type Playback { pub tracker: Tracker, plots: List<Plot>, max_delay: Duration, sent: Size = 0 }

pub fn Playback.new(
  network: Network,
  plots: [Plot],
  start: Moment,
  max_delay: Duration,
) -> Playback {
  Playback { tracker: Tracker(network, start - max_delay), plots, max_delay }
}

// Sends the plots that are dated up to `now`, and lets the tracker catch up. It has to accept each
// one, unless it repeats the one before.
pub fn Playback.run_to(edit self, now: Moment) {
  while @plots.get(@sent) is some(plot) and plot.time <= now {
    is_repeat = @plots.get(@sent - 1) == plot
    expect @tracker.add(plot, now) == if is_repeat { :duplicate } else { :accepted }
    @sent += 1
  }

  @tracker.advance(now - @max_delay)
}

// What a console sees in each second from `from` on.
pub fn watch(
  network: Network,
  plots: [Plot],
  until: F64,
  from: Duration = 0s,
  max_delay: Duration = 1s,
) -> List<List<TrackReport>> {
  var playback = Playback(network, plots, at(from), max_delay)
  var polls = List<List<TrackReport>>(), now = from
  while now.float_seconds() <= until {
    playback.run_to(at(now))
    if now.round_down(1s) == now { polls.push(playback.tracker.reports(at(now))) }
    now += step
  }

  polls
}
