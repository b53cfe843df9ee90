// The alpha-beta filter, which smooths one aircraft's plots into a position and a velocity.
//
// Fixed gains need evenly spaced plots of equal accuracy, and several radars that miss sweeps give
// neither. So the filter also keeps how uncertain it is, and works out alpha and beta for each plot
// from that. On a steady run of sweeps they settle to constants, and in a turn they rise. They
// differ by direction, since a radar may be hundreds of times surer along its beam than across it.
part arcs

import ./geometry { Matrix, Vector }
import ./measurement { Arc, Measurement }

// The standard deviation of a new track's unknown velocity on each axis, in m/s.
const initial_speed_error = 130.0

// An agility is how fast the variance of a velocity grows between plots, in m²/s³. A low one gives
// steady headings, and a high one follows turns. The filter smooths with one between these two.
pub const calm_agility = 10.0
const peak_agility = 600.0

// Plots that keep falling on one side of the prediction mean a turn. The drift adds up their
// surprises, and the agility rises once its square is more than noise would explain.
const drift_memory = 0.6
const calm_drift = 5.0
const agility_per_drift = 60.0

pub type Estimate {
  pub readonly time: Moment,
  pub readonly position: Vector,
  pub readonly velocity: Vector = Vector {},  // in m/s
  drift: Vector = Vector {},
  position_variance: Matrix,
  covariance: Matrix = Matrix {},  // of the velocity with the position
  velocity_variance: Matrix = Matrix.round(initial_speed_error.powi(2)),
  pub readonly max_variance: F64,  // the last plot's
  arc: Arc?,                       // the last plot's

  // What's left of the first guess, that the aircraft is at rest. Both fade with each plot.
  position_lag: Matrix = Matrix {},          // in seconds of flight
  velocity_lag: Matrix = Matrix.round(1.0),  // as a share of the true velocity
}

pub fn Estimate.new(first: Measurement) -> Estimate {
  Estimate {
    time: first.time,
    position: first.position,
    position_variance: first.padded_variance,
    max_variance: first.max_variance(),
    arc: first.arc,
  }
}

// Predicts where the aircraft is at the plot's time, and corrects that by the plot.
pub fn Estimate.updated(self, measurement: Measurement) -> Estimate {
  (track, plot) = @straightened_with(measurement)
  surprise = track.residual_variance(plot, calm_agility).standardize(track.residual(plot))
  drift = @drift.times(drift_memory).plus(surprise)
  Estimate { ..track, drift }.predicted(plot.time).corrected(plot)
}

// The alpha-beta step, for a plot of the estimate's own time. Alpha is how much of the residual
// goes to the position, and beta how much goes to the velocity.
fn Estimate.corrected(self, plot: Measurement) -> Estimate {
  residual = plot.position.minus(@position)
  residual_variance = @position_variance.plus(plot.padded_variance)
  alpha = @position_variance.after(residual_variance.inverse())
  kept = Matrix.round(1.0).minus(alpha)

  // This is beta over the time since the last plot, in a form that works even if that's zero.
  beta = @covariance.after(residual_variance.inverse())

  // There are shorter forms for the variances, but rounding can make those negative.
  learned = beta.after(@covariance.transposed())
  Estimate {
    time: @time,
    position: @position.plus(alpha.apply(residual)),
    velocity: @velocity.plus(beta.apply(residual)),
    drift: @drift,
    position_variance: kept.carry(@position_variance).plus(alpha.carry(plot.padded_variance)),
    covariance: @covariance.minus(beta.after(@position_variance))
      .after(kept.transposed())
      .plus(beta.after(plot.padded_variance).after(alpha.transposed())),
    velocity_variance: @velocity_variance.minus(learned.plus(learned.transposed()))
      .plus(beta.carry(residual_variance)),
    max_variance: plot.max_variance(),
    arc: plot.arc,
    position_lag: kept.after(@position_lag),
    velocity_lag: @velocity_lag.minus(beta.after(@position_lag)),
  }
}

fn Estimate.predicted(self, time: Moment) -> Estimate {
  seconds = (time - @time).float_seconds()
  noise = Matrix.round(@agility() * seconds.abs())
  Estimate {
    ..self,
    time,
    position: @position_at(time),
    position_variance: @position_variance_at(time, @agility()),
    covariance: @covariance.plus(@velocity_variance.plus(noise.times(0.5)).times(seconds)),
    velocity_variance: @velocity_variance.plus(noise),
    position_lag: @position_lag_at(time),
  }
}

pub fn Estimate.agility(self) -> F64 {
  excess = @drift.dot(@drift) - calm_drift
  (calm_agility + agility_per_drift * excess).clamp(calm_agility, peak_agility)
}

// The time may be a little in the past, since two radars' plots of one moment come in either order.
pub fn Estimate.position_at(self, time: Moment) -> Vector {
  @position.plus(@velocity.times((time - @time).float_seconds()))
}

pub fn Estimate.position_variance_at(self, time: Moment, agility: F64) -> Matrix {
  seconds = (time - @time).float_seconds()
  noise = Matrix.round(agility * seconds.abs() / 3.0)
  @position_variance
    .plus(@covariance.plus(@covariance.transposed()).times(seconds))
    .plus(@velocity_variance.plus(noise).times(seconds * seconds))
}

fn Estimate.position_lag_at(self, time: Moment) -> Matrix {
  @position_lag.plus(@velocity_lag.times((time - @time).float_seconds()))
}

pub fn Estimate.residual(self, plot: Measurement) -> Vector {
  plot.position.minus(@position_at(plot.time))
}

fn Estimate.residual_variance(self, plot: Measurement, agility: F64) -> Matrix {
  @position_variance_at(plot.time, agility).plus(plot.variance)
}

// How far behind an aircraft of 1 m/s the prediction could be, as the variance of an ellipse.
pub fn Estimate.lag_variance(self, time: Moment) -> Matrix {
  lag = @position_lag_at(time)
  lag.after(lag.transposed())
}

// For a straight flight, this splits the uncertainty into how far behind an aircraft of this speed
// the prediction could be, and what isn't from the first guess.
pub fn Estimate.lag_and_errors(self, time: Moment, speed: F64) -> (Matrix, Matrix) {
  lag = @lag_variance(time)
  errors = @position_variance_at(time, 0.0).minus(lag.times(initial_speed_error.powi(2)))
  (lag.times(speed.powi(2)), errors)
}
