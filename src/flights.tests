// Flies aircraft past radars, and shows what a console would see. Each plot is dated when the beam
// met the aircraft, and arrives at once.
import random
import ./geometry { Vector }
import ./helpers { at }
import ./picture { TrackReport }
import ./plot { Plot }
import ./radar { Network, Radar }
import ./tracker { Tracker }

const coverage = 150_000.0  // for false echoes

// It has this position and heading at time 0. Times are in seconds, and none is negative.
pub data Aircraft {
  position: Vector,
  heading: F64,
  speed: F64,
  appears: F64 = 0.0,
  turn_rate: F64 = 0.0,  // in degrees a second
  turn_start: F64 = 0.0,
  turn_end: F64 = F64.infinity(),
}

fn Aircraft.time_turning(self, time: F64) -> F64 {
  time.clamp(@turn_start, @turn_end) - @turn_start
}

pub fn Aircraft.velocity_at(self, time: F64) -> Vector {
  Vector.toward(@heading + @turn_rate * @time_turning(time)).times(@speed)
}

pub fn Aircraft.position_at(self, time: F64) -> Vector {
  (before, turning) = (min(time, @turn_start), @time_turning(time))
  half_turn = (@turn_rate * turning / 2.0).to_radians()
  chord = @speed * turning * (if half_turn == 0.0 { 1.0 } else { half_turn.sin() / half_turn })
  @position
    .plus(@velocity_at(0.0).times(before))
    .plus(Vector.toward(@heading + half_turn.to_degrees()).times(chord))
    .plus(@velocity_at(time).times(time - before - turning))
}

fn Aircraft.seen_from(self, radar: Radar, time: F64) -> Vector {
  @position_at(time).minus(Vector { east: radar.east, north: radar.north })
}

// The times at which the beam meets it. They're only rough within a period's flight of the radar.
pub fn Aircraft.passes(self, radar: Radar, until: F64) -> List<F64> {
  period = radar.period.float_seconds()
  var times = List<F64>(), time = @appears - period
  loop {
    earliest = time - period / 2.0
    for _ in 0..8 {
      turns = (time - radar.sweep_offset.float_seconds()) / period
      ahead = @seen_from(radar, time).bearing() / 360.0 - turns
      time += period * (ahead - ahead.round())
    }

    time = max(time, earliest)
    if time >= until { return times }
    if time >= @appears { times.push(time) }
    time += period
  }
}

fn moment(seconds: F64) -> Moment {
  at(Duration.from_float_seconds(seconds) else panic("it's finite")).round_down(1ms)
}

// How the radars fall short. Errors are a share of those in the radar file.
pub data Conditions { errors: F64 = 0.0, misses: F64 = 0.0, false_echoes: F64 = 0.0 }

fn echo(network: Network, index: Size, time: F64, range: F64, bearing: F64) -> Plot {
  Plot.of(network, index, moment(time), range.abs(), bearing.floor_mod(360.0))
    else panic("out of bounds")
}

pub fn plots_of(
  network: Network,
  fleet: [Aircraft],
  until: F64,
  conditions: Conditions,
  edit rng: random.Rng,
) -> List<Plot> {
  var plots = List<Plot>()
  for index, radar in network.radars {
    for aircraft in fleet {
      for time in aircraft.passes(radar, until) {
        seen = aircraft.seen_from(radar, time)
        range = seen.length() + conditions.errors * radar.range_error * rng.normal()
        bearing = seen.bearing() + conditions.errors * radar.bearing_error * rng.normal()
        if not rng.chance(conditions.misses) {
          plots.push(echo(network, index, time, range, bearing))
        }
      }
    }

    period = radar.period.float_seconds()
    var time = 0.0
    while conditions.false_echoes > 0.0 and time < until {
      time -= (1.0 - rng.float()).ln() * period / conditions.false_echoes
      beam = 360.0 * (time - radar.sweep_offset.float_seconds()) / period
      plots.push(echo(network, index, time, coverage * rng.float(), beam))
    }
  }

  plots.sorted_by(plot => plot.time)
}

// What a console sees in each second from time 0, with the default delay.
pub fn watch(network: Network, plots: [Plot], until: F64) -> List<List<TrackReport>> {
  var tracker = Tracker(network, at(-1s)), polls = List<List<TrackReport>>(), sent = 0
  var now = 0s
  while now.float_seconds() <= until {
    while sent < plots.size and plots[sent].time <= at(now) {
      _ = tracker.add(plots[sent], at(now))
      sent += 1
    }

    tracker.advance(at(now - 1s))
    if now.round_down(1s) == now { polls.push(tracker.reports(at(now))) }
    now += 250ms
  }

  polls
}
