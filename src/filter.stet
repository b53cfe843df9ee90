// The alpha-beta filter, which smooths one aircraft's plots into a position and a velocity.
//
// Fixed gains need evenly spaced plots of equal accuracy, and several radars that miss sweeps give
// neither. So the filter also keeps how uncertain it is, and works out alpha and beta for each plot
// from that. On a steady run of sweeps they settle to constants, and in a turn they rise. They
// differ by direction, since a radar may be hundreds of times surer along its beam than across it.
part arcs

import ./geometry { Disc, Matrix, Vector }
import ./measurement { Arc, Measurement, max_deviations }

// The standard deviation of a new track's unknown velocity on each axis, in m/s.
const initial_speed_error = 130.0

// But speeds of up to this are about equally likely. If slower ones were much favored, a new track
// would sooner take a neighbor's plot than its own.
const common_speed = 300.0
const slowness_bias = 0.05

// An agility is how fast the variance of a velocity grows between plots, in m²/s³. A low one gives
// steady headings, and a high one follows turns.
const calm_agility = 10.0
const max_agility = 600.0

// Plots that keep falling on one side of the prediction mean a turn. The drift adds up their
// surprises, and the agility rises once its square is more than noise would explain.
const drift_memory = 0.6
const calm_drift = 5.0
const agility_per_drift = 60.0

// A plot fits if it's within this many standard deviations of the prediction.
const gate_size = max_deviations

// A new track takes its aircraft to be at rest, so its first predictions fall short. A plot also
// fits if a speed of up to this many m/s explains that, with the track and the plot each off by two
// standard deviations.
const max_speed = 500.0
const lag_margin = 2.0 * 2.0.sqrt()

// A gate allows for a turn that began after the last plot. The narrow one is for a track that may
// be made of false echoes, and the wide one for an aircraft that mustn't be lost. The widest is
// only for a plot that's known to lie on a turn, which the filter may be sweeps behind.
pub table Gate | min_agility: F64 | max_agility: F64 {
  narrow       | 30.0             | 300.0
  wide         | 500.0            | 600.0
  turning      | 3000.0           | 3000.0
}

pub type Estimate {
  time: Moment,
  pub readonly position: Vector,
  pub readonly velocity: Vector = Vector {},  // in m/s
  drift: Vector = Vector {},
  position_variance: Matrix,
  covariance: Matrix = Matrix {},  // of the velocity with the position
  velocity_variance: Matrix = Matrix.round(initial_speed_error.powi(2)),
  max_variance: F64,  // the last plot's
  arc: Arc?,          // the last plot's

  // What's left of the first guess, that the aircraft is at rest. Both fade with each plot.
  position_lag: Matrix = Matrix {},          // in seconds of flight
  velocity_lag: Matrix = Matrix.round(1.0),  // as a share of the true velocity
}

pub fn Estimate.new(first: Measurement) -> Estimate {
  Estimate {
    time: first.time,
    position: first.position,
    position_variance: first.padded_variance,
    max_variance: first.max_variance(),
    arc: first.arc,
  }
}

// The time may be a little in the past, since two radars' plots of one moment come in either order.
pub fn Estimate.position_at(self, time: Moment) -> Vector {
  @position.plus(@velocity.times((time - @time).float_seconds()))
}

fn Estimate.position_variance_at(self, time: Moment, agility: F64) -> Matrix {
  seconds = (time - @time).float_seconds()
  noise = Matrix.round(agility * seconds.abs() / 3.0)
  @position_variance
    .plus(@covariance.plus(@covariance.transposed()).times(seconds))
    .plus(@velocity_variance.plus(noise).times(seconds * seconds))
}

fn Estimate.position_lag_at(self, time: Moment) -> Matrix {
  @position_lag.plus(@velocity_lag.times((time - @time).float_seconds()))
}

fn Estimate.predicted(self, time: Moment, agility: F64) -> Estimate {
  seconds = (time - @time).float_seconds()
  noise = Matrix.round(agility * seconds.abs())
  Estimate {
    ..self,
    time,
    position: @position_at(time),
    position_variance: @position_variance_at(time, agility),
    covariance: @covariance.plus(@velocity_variance.plus(noise.times(0.5)).times(seconds)),
    velocity_variance: @velocity_variance.plus(noise),
    position_lag: @position_lag_at(time),
  }
}

fn agility_for(drift: Vector) -> F64 {
  (calm_agility + agility_per_drift * (drift.dot(drift) - calm_drift)).clamp(
    calm_agility, max_agility,
  )
}

fn Estimate.agility_in(self, gate: Gate) -> F64 {
  agility_for(@drift).clamp(gate.min_agility, gate.max_agility)
}

// How unsure a gate is of the position, for a plot that has this `max_variance`. The last plot's
// counts if it's larger, so that a quick, near radar can pick up what a slow, far one has been
// following.
fn Estimate.gate_variance(self, time: Moment, gate: Gate, max_variance: F64) -> Matrix {
  variance = @position_variance_at(time, @agility_in(gate))
  if gate is :narrow { variance } else { variance.at_most(max(max_variance, @max_variance)) }
}

fn Estimate.residual(self, plot: Measurement) -> Vector {
  plot.position.minus(@position_at(plot.time))
}

fn Estimate.residual_variance(self, plot: Measurement, agility: F64) -> Matrix {
  @position_variance_at(plot.time, agility).plus(plot.variance)
}

pub fn Estimate.updated(self, measurement: Measurement) -> Estimate {
  (track, plot) = @straightened_with(measurement)
  residual = track.residual(plot)
  surprise = track.residual_variance(plot, calm_agility).standardize(residual)
  drift = @drift.times(drift_memory).plus(surprise)
  prior = track.predicted(plot.time, agility_for(drift))
  residual_variance = prior.position_variance.plus(plot.padded_variance)
  alpha = prior.position_variance.after(residual_variance.inverse())
  kept = Matrix.round(1.0).minus(alpha)

  // This is beta over the time since the last plot, in a form that works even if that's zero.
  beta = prior.covariance.after(residual_variance.inverse())

  // There are shorter forms for the variances, but rounding can make those negative.
  learned = beta.after(prior.covariance.transposed())
  Estimate {
    time: prior.time,
    position: prior.position.plus(alpha.apply(residual)),
    velocity: prior.velocity.plus(beta.apply(residual)),
    drift,
    position_variance: kept.carry(prior.position_variance).plus(alpha.carry(plot.padded_variance)),
    covariance: prior.covariance.minus(beta.after(prior.position_variance))
      .after(kept.transposed())
      .plus(beta.after(plot.padded_variance).after(alpha.transposed())),
    velocity_variance: prior.velocity_variance.minus(learned.plus(learned.transposed()))
      .plus(beta.carry(residual_variance)),
    max_variance: plot.max_variance(),
    arc: plot.arc,
    position_lag: kept.after(prior.position_lag),
    velocity_lag: prior.velocity_lag.minus(beta.after(prior.position_lag)),
  }
}

// How far behind an aircraft of 1 m/s the prediction could be, as the variance of an ellipse.
fn Estimate.lag_variance(self, time: Moment) -> Matrix {
  lag = @position_lag_at(time)
  lag.after(lag.transposed())
}

// For a straight flight, this splits the uncertainty into how far behind the fastest aircraft the
// prediction could be, and what isn't from the first guess.
fn Estimate.lag_and_errors(self, time: Moment) -> (Matrix, Matrix) {
  lag = @lag_variance(time)
  errors = @position_variance_at(time, 0.0).minus(lag.times(initial_speed_error.powi(2)))
  (lag.times(max_speed.powi(2)), errors)
}

// Errors may explain part of the distance, and the lag the rest. If they can't, they fall short in
// some direction, and these two are the likeliest.
fn Estimate.could_fly_to(self, plot: Measurement) -> Bool {
  residual = @residual(plot)
  (lag, own_errors) = @lag_and_errors(plot.time)
  errors = own_errors.plus(plot.variance).times(lag_margin.powi(2))
  [residual, errors.plus(lag).inverse().apply(residual)].all(direction => {
    direction.dot(residual) <= errors.along(direction).sqrt() + lag.along(direction).sqrt()
  })
}

// Says how badly a plot fits, as twice its negative log likelihood, or none if it's outside the
// gate. So of two tracks that are equally near, it favors the one that's surer of its position.
pub fn Estimate.misfit(self, measurement: Measurement, gate: Gate) -> F64? {
  (track, plot) = @straightened_with(measurement)
  variance = track.gate_variance(plot.time, gate, plot.max_variance()).plus(plot.variance)
  square = variance.inverse().along(track.residual(plot))
  if square > gate_size.powi(2) and not (gate is :narrow and track.could_fly_to(plot)) {
    return none
  }

  square + variance.determinant().ln()
}

// For a track that has no velocity yet, this raises the misfits of a sweep's plots nearly to that
// of the fastest common speed. They stay in the same order.
pub fn Estimate.leveled(self, misfit: F64, plot: Measurement) -> F64 {
  if (plot.time - @time) * 2 < plot.period { return misfit }
  next_sweep = @time + plot.period
  variance = @position_variance_at(next_sweep, calm_agility).plus(plot.variance)
  square = common_speed.powi(2) * @lag_variance(next_sweep).largest() / variance.largest()
  level = square + variance.determinant().ln()
  max(misfit, level + slowness_bias * (misfit - level))
}

// A plot from between these times, with up to this `max_variance`, can only fit if its own reach
// touches this, which is far quicker to test.
pub fn Estimate.reach(self, from: Moment, to: Moment, gate: Gate, max_variance: F64) -> Disc {
  center = @position_at(from)
  flown = @position_at(to).minus(center).length()
  radius = max(@gate_radius(from, gate, max_variance), @gate_radius(to, gate, max_variance))
  Disc { center, radius: flown + radius }
}

fn Estimate.gate_radius(self, time: Moment, gate: Gate, max_variance: F64) -> F64 {
  radius = gate_size * @gate_variance(time, gate, max_variance).largest().sqrt()
  if gate is not :narrow { return radius }
  (lag, errors) = @lag_and_errors(time)
  max(radius, lag.largest().sqrt() + lag_margin * errors.largest().sqrt())
}
