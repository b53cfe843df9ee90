// The alpha-beta filter, which smooths one aircraft's plots into a position and a velocity.
//
// Fixed gains need evenly spaced plots of equal accuracy, and several radars that miss sweeps give
// neither. So the filter also keeps how uncertain it is, and works out alpha and beta for each plot
// from that. On a steady run of sweeps they settle to constants, and in a turn they rise.
import ./geometry { Disc, Vector }
import ./plot { Plot }
import ./radar { Radar }

// The standard deviation of a new track's unknown velocity on each axis, in m/s.
const initial_speed_error = 130.0

// An agility is how fast the variance of a velocity grows between plots, in m²/s³. A low one gives
// steady headings, and a high one follows turns.
const calm_agility = 10.0
const max_agility = 600.0

// Plots that keep falling on one side of the prediction mean a turn. The drift adds up their
// surprises, and the agility rises once its square is more than noise would explain.
const drift_memory = 0.6
const calm_drift = 5.0
const agility_per_drift = 60.0

// A plot fits if it's within this many standard deviations of the prediction.
const gate_size = 4.0

// A new track takes its aircraft to be at rest, so its first predictions fall short. A plot also
// fits if a speed of up to this many m/s explains that, with the track and the plot each off by two
// standard deviations.
const max_speed = 500.0
const lag_margin = 2.0 * 2.0.sqrt()
const quarter_circle = [(1.0, 0.0), (0.96, 0.28), (0.8, 0.6), (0.6, 0.8), (0.28, 0.96), (0.0, 1.0)]

// A gate allows for a turn that began after the last plot. The narrow one is for a track that may
// be made of false echoes, and the wide one for an aircraft that mustn't be lost.
pub table Gate | min_agility: F64 {
  narrow       | 30.0
  wide         | 500.0
}

// While a track coasts, the wide gate's standard deviation stops growing at this many meters for
// each second of the radar's period. Beyond that it would mostly catch false echoes.
const max_spread = 150.0

// A plot in the shared coordinates. Its error is an ellipse, which far from the radar is much wider
// across the beam than along it.
pub type Measurement {
  time: Moment,
  period: Duration,  // the radar's
  pub readonly position: Vector,
  beam: Vector,  // a unit vector, from the radar toward the plot
  along_variance: F64,
  across_variance: F64,
}

pub fn Measurement.new(radar: Radar, plot: Plot) -> Measurement {
  beam = Vector.toward(F64(plot.bearing) / 1000.0)
  range = F64(plot.range)

  // Close to the radar, a bearing is no more exact than a range.
  across_error = max(range * radar.bearing_error.to_radians(), radar.range_error)
  Measurement {
    time: plot.time,
    period: plot.period,
    position: Vector { east: radar.east, north: radar.north }.plus(beam.times(range)),
    beam,
    along_variance: radar.range_error.powi(2),
    across_variance: across_error.powi(2),
  }
}

// Where the wide gate stops growing, for a track that lives on such plots.
pub fn Measurement.max_variance(self) -> F64 {
  (max_spread * @period.float_seconds()).powi(2) + @across_variance
}

// The variances are the same for both axes.
pub type Estimate {
  time: Moment,
  pub readonly position: Vector,
  pub readonly velocity: Vector = Vector {},  // in m/s
  drift: Vector = Vector {},
  position_variance: F64,
  covariance: F64 = 0.0,
  velocity_variance: F64 = initial_speed_error.powi(2),
  max_variance: F64,  // the last plot's

  // What's left of the first guess, that the aircraft is at rest. Both fade with each plot.
  position_lag: F64 = 0.0,  // in seconds of flight
  velocity_lag: F64 = 1.0,  // as a share of the true velocity
}

pub fn Estimate.new(first: Measurement) -> Estimate {
  Estimate {
    time: first.time,
    position: first.position,
    position_variance: first.across_variance,
    max_variance: first.max_variance(),
  }
}

// The time may be a little in the past, since two radars' plots of one moment come in either order.
pub fn Estimate.position_at(self, time: Moment) -> Vector {
  @position.plus(@velocity.times((time - @time).float_seconds()))
}

fn Estimate.predicted(self, time: Moment, agility: F64) -> Estimate {
  seconds = (time - @time).float_seconds()
  noise = agility * seconds.abs()
  Estimate {
    ..self,
    time,
    position: @position_at(time),
    position_variance: @position_variance
      + seconds * (2.0 * @covariance + seconds * (@velocity_variance + noise / 3.0)),
    covariance: @covariance + seconds * (@velocity_variance + noise / 2.0),
    velocity_variance: @velocity_variance + noise,
    position_lag: @position_lag + seconds * @velocity_lag,
  }
}

fn agility_for(drift: Vector) -> F64 {
  (calm_agility + agility_per_drift * (drift.dot(drift) - calm_drift)).clamp(
    calm_agility, max_agility,
  )
}

fn Estimate.agility_in(self, gate: Gate) -> F64 { max(agility_for(@drift), gate.min_agility) }

// Where a gate looks for a plot that has this `max_variance`. The last plot's counts if it's
// larger, so that a quick, near radar can pick up what a slow, far one has been following.
fn Estimate.expected(self, time: Moment, gate: Gate, max_variance: F64) -> Estimate {
  var prior = @predicted(time, @agility_in(gate))
  if gate is :wide {
    prior.position_variance = min(prior.position_variance, max(max_variance, @max_variance))
  }

  prior
}

// How far a plot is from this position, in standard deviations.
fn Estimate.surprise(self, measurement: Measurement) -> Vector {
  residual = measurement.position.minus(@position)
  along = measurement.beam.times(residual.dot(measurement.beam))
  across = residual.minus(along)
  along.times(1.0 / (@position_variance + measurement.along_variance).sqrt())
    .plus(across.times(1.0 / (@position_variance + measurement.across_variance).sqrt()))
}

pub fn Estimate.updated(self, measurement: Measurement) -> Estimate {
  surprise = @predicted(measurement.time, calm_agility).surprise(measurement)
  drift = @drift.times(drift_memory).plus(surprise)
  prior = @predicted(measurement.time, agility_for(drift))
  residual = measurement.position.minus(prior.position)
  residual_variance = prior.position_variance + measurement.across_variance
  alpha = prior.position_variance / residual_variance

  // This is beta over the time since the last plot, in a form that works even if that's zero.
  beta_per_second = prior.covariance / residual_variance
  Estimate {
    time: prior.time,
    position: prior.position.plus(residual.times(alpha)),
    velocity: prior.velocity.plus(residual.times(beta_per_second)),
    drift,
    position_variance: (1.0 - alpha) * prior.position_variance,
    covariance: (1.0 - alpha) * prior.covariance,
    velocity_variance: prior.velocity_variance - beta_per_second * prior.covariance,
    max_variance: measurement.max_variance(),
    position_lag: (1.0 - alpha) * prior.position_lag,
    velocity_lag: prior.velocity_lag - beta_per_second * prior.position_lag,
  }
}

// How far behind the fastest aircraft this position would be.
fn Estimate.longest_lag(self) -> F64 { max_speed * @position_lag.abs() }

// The prediction for a straight flight, with only the uncertainty that isn't from the first guess.
fn Estimate.without_guess(self, time: Moment) -> Estimate {
  var prior = @predicted(time, 0.0)
  prior.position_variance -= (initial_speed_error * prior.position_lag).powi(2)
  prior
}

// Errors may explain part of the distance, along the beam or across it, and the lag the rest.
fn Estimate.could_fly_to(self, measurement: Measurement) -> Bool {
  prior = @without_guess(measurement.time)
  residual = measurement.position.minus(prior.position)
  along_error = lag_margin * (prior.position_variance + measurement.along_variance).sqrt()
  across_error = lag_margin * (prior.position_variance + measurement.across_variance).sqrt()
  quarter_circle.any(((along_share, across_share)) => {
    along = max(residual.dot(measurement.beam).abs() - along_share * along_error, 0.0)
    across = max(residual.cross(measurement.beam).abs() - across_share * across_error, 0.0)
    along.powi(2) + across.powi(2) <= prior.longest_lag().powi(2)
  })
}

// Says how badly a plot fits, as twice its negative log likelihood, or none if it's outside the
// gate. So of two tracks that are equally near, it favors the one that's surer of its position.
pub fn Estimate.misfit(self, measurement: Measurement, gate: Gate) -> F64? {
  prior = @expected(measurement.time, gate, measurement.max_variance())
  surprise = prior.surprise(measurement)
  if surprise.length() > gate_size and not (gate is :narrow and @could_fly_to(measurement)) {
    return none
  }

  along = prior.position_variance + measurement.along_variance
  across = prior.position_variance + measurement.across_variance
  surprise.dot(surprise) + (along * across).ln()
}

// A plot from between these times, with up to this `max_variance`, can only fit if its own reach
// touches this, which is far quicker to test.
pub fn Estimate.reach(self, from: Moment, to: Moment, gate: Gate, max_variance: F64) -> Disc {
  center = @position_at(from)
  flown = @position_at(to).minus(center).length()
  radius = max(@gate_radius(from, gate, max_variance), @gate_radius(to, gate, max_variance))
  Disc { center, radius: flown + radius }
}

fn Estimate.gate_radius(self, time: Moment, gate: Gate, max_variance: F64) -> F64 {
  radius = gate_size * @expected(time, gate, max_variance).position_variance.sqrt()
  if gate is :wide { return radius }
  straight = @without_guess(time)
  max(radius, straight.longest_lag() + lag_margin * straight.position_variance.sqrt())
}

pub fn Measurement.reach(self) -> Disc {
  Disc { center: @position, radius: gate_size * @across_variance.sqrt() }
}
