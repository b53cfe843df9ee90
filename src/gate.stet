// A gate is the region around a track's prediction in which a plot may be its own.
import ./filter { Estimate }
import ./geometry { Disc, Matrix }
import ./measurement { Measurement, max_deviations }
import ./score

// A new track takes its aircraft to be at rest, so its first predictions lag. If a gate allows for
// that, a plot also fits when a speed of up to this many m/s explains it, with the track and the
// plot each off by two standard deviations.
const max_speed = 500.0
const lag_margin = 2.0 * 2.0.sqrt()

// A gate allows for a turn that began after the last plot, by taking the filter's agility to be
// within its own bounds. The narrow one is for a track that may be made of false echoes, and the
// wide one for an aircraft that mustn't be lost. The widest is only for a plot that's known to lie
// on a turn, which the filter may be sweeps behind.
pub table Gate | min_agility: F64 | max_agility: F64 | stops_growing: Bool | allows_lag: Bool {
  narrow       | 30.0             | 300.0            | false               | true
  wide         | 500.0            | 600.0            | true                | false
  turning      | 3000.0           | 3000.0           | true                | false
}

// True if its radius is sure to be at least the other's, for any track.
pub fn Gate.outreaches(self, other: Gate) -> Bool {
  @min_agility >= other.max_agility and other.stops_growing and not other.allows_lag
}

// Says how badly a plot fits, or none if it's outside the gate.
pub fn Gate.misfit(self, estimate: Estimate, measurement: Measurement) -> F64? {
  (track, plot) = estimate.straightened_with(measurement)
  variance = @variance(track, plot.time, plot.max_variance()).plus(plot.variance)
  square = variance.inverse().along(track.residual(plot))
  if square > max_deviations.powi(2) and not (@allows_lag and could_fly_to(track, plot)) {
    return none
  }

  score.misfit(square, variance)
}

// How unsure it is of the position, for a plot that has this `max_variance`. The last plot's counts
// if it's larger, so that a quick, near radar can pick up what a slow, far one has been following.
fn Gate.variance(self, track: Estimate, time: Moment, max_variance: F64) -> Matrix {
  variance = track.position_variance_at(time, track.agility().clamp(@min_agility, @max_agility))
  if @stops_growing { variance.at_most(max(max_variance, track.max_variance)) } else { variance }
}

// Errors may explain part of the distance, and the lag the rest. If they can't, they fall short in
// some direction, and these two are the likeliest.
fn could_fly_to(track: Estimate, plot: Measurement) -> Bool {
  residual = track.residual(plot)
  (lag, own_errors) = track.lag_and_errors(plot.time, max_speed)
  errors = own_errors.plus(plot.variance).times(lag_margin.powi(2))
  [residual, errors.plus(lag).inverse().apply(residual)].all(direction => {
    direction.dot(residual) <= errors.along(direction).sqrt() + lag.along(direction).sqrt()
  })
}

// The bounds of a batch of plots: their first and last times, and their largest `max_variance`.
pub data Batch { from: Moment, to: Moment, max_variance: F64 }

// One of the batch's plots can only fit these gates if its own reach touches this, which is far
// quicker to test.
pub fn Batch.reach(self, track: Estimate, gates: [Gate]) -> Disc {
  var radius = 0.0
  for gate in gates {
    for time in [@from, @to] {
      radius = max(radius, gate.radius(track, time, @max_variance))
    }
  }

  if gates.any(gate => gate.allows_lag) {
    for time in [@from, @to] { radius = max(radius, lag_radius(track, time)) }
  }

  center = track.position_at(@from)
  Disc { center, radius: track.position_at(@to).minus(center).length() + radius }
}

fn Gate.radius(self, track: Estimate, time: Moment, max_variance: F64) -> F64 {
  max_deviations * @variance(track, time, max_variance).largest().sqrt()
}

fn lag_radius(track: Estimate, time: Moment) -> F64 {
  (lag, errors) = track.lag_and_errors(time, max_speed)
  lag.largest().sqrt() + lag_margin * errors.largest().sqrt()
}
