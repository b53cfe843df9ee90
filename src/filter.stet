// The alpha-beta filter, which smooths one aircraft's plots into a position and a velocity.
//
// Fixed gains need evenly spaced plots of equal accuracy, and several radars that miss sweeps give
// neither. So the filter also keeps how uncertain it is, and works out alpha and beta for each plot
// from that. On a steady run of sweeps they settle to constants.
import ./geometry { Vector }
import ./plot { Plot }
import ./radar { Radar }

// The standard deviation of a new track's unknown velocity on each axis, in m/s.
const initial_speed_error = 130.0

// How fast the variance of a velocity grows between plots, in m²/s³.
const agility = 30.0

// A plot fits a track if it's within this many standard deviations of the prediction.
const gate = 4.0

// A plot in the shared coordinates. Its error is an ellipse, which far from the radar is much wider
// across the beam than along it.
pub type Measurement {
  time: Moment,
  pub readonly position: Vector,
  beam: Vector,  // a unit vector, from the radar toward the plot
  along_variance: F64,
  across_variance: F64,
}

pub fn Measurement.new(radar: Radar, plot: Plot) -> Measurement {
  beam = Vector.toward(F64(plot.bearing) / 1000.0)
  range = F64(plot.range)

  // Close to the radar, a bearing is no more exact than a range.
  across_error = max(range * radar.bearing_error.to_radians(), radar.range_error)
  Measurement {
    time: plot.time,
    position: Vector { east: radar.east, north: radar.north }.plus(beam.times(range)),
    beam,
    along_variance: radar.range_error.powi(2),
    across_variance: across_error.powi(2),
  }
}

// The variances are the same for both axes.
pub type Estimate {
  time: Moment,
  pub readonly position: Vector,
  pub readonly velocity: Vector = Vector {},  // in m/s
  position_variance: F64,
  covariance: F64 = 0.0,
  velocity_variance: F64 = initial_speed_error.powi(2),
}

pub fn Estimate.new(first: Measurement) -> Estimate {
  Estimate { time: first.time, position: first.position, position_variance: first.across_variance }
}

// The time may be a little in the past, since two radars' plots of one moment come in either order.
pub fn Estimate.predicted(self, time: Moment) -> Estimate {
  seconds = (time - @time).float_seconds()
  noise = agility * seconds.abs()
  Estimate {
    time,
    position: @position.plus(@velocity.times(seconds)),
    velocity: @velocity,
    position_variance: @position_variance
      + seconds * (2.0 * @covariance + seconds * (@velocity_variance + noise / 3.0)),
    covariance: @covariance + seconds * (@velocity_variance + noise / 2.0),
    velocity_variance: @velocity_variance + noise,
  }
}

pub fn Estimate.updated(self, measurement: Measurement) -> Estimate {
  prior = @predicted(measurement.time)
  residual = measurement.position.minus(prior.position)
  residual_variance = prior.position_variance + measurement.across_variance
  alpha = prior.position_variance / residual_variance

  // This is beta over the time since the last plot, in a form that works even if that's zero.
  beta_per_second = prior.covariance / residual_variance
  Estimate {
    time: prior.time,
    position: prior.position.plus(residual.times(alpha)),
    velocity: prior.velocity.plus(residual.times(beta_per_second)),
    position_variance: (1.0 - alpha) * prior.position_variance,
    covariance: (1.0 - alpha) * prior.covariance,
    velocity_variance: prior.velocity_variance - beta_per_second * prior.covariance,
  }
}

// Says how badly a plot fits, as twice its negative log likelihood, or none if it's outside the
// gate. So of two tracks that are equally near, it favors the one that's surer of its position.
pub fn Estimate.misfit(self, measurement: Measurement) -> F64? {
  prior = @predicted(measurement.time)
  residual = measurement.position.minus(prior.position)
  along = prior.position_variance + measurement.along_variance
  across = prior.position_variance + measurement.across_variance
  distance_squared = residual.dot(measurement.beam).powi(2) / along
    + residual.cross(measurement.beam).powi(2) / across
  if distance_squared <= gate * gate { distance_squared + (along * across).ln() } else { none }
}
