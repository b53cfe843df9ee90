// The filter takes errors to be straight, so a coarse radar's arcs are straightened for it.
part of filter

// How many times to find where two arcs meet, each time from the last answer.
const arc_refinements = 3

// Takes the arc through `position`, and unrolls it onto its tangent where it passes `place`.
// Returns where that puts `position`, and how the arc's direction there differs.
fn unroll(arc: Arc, position: Vector, place: Vector) -> (Vector, Matrix) {
  from = position.minus(arc.center)
  angle = from.angle_to(place.minus(arc.center)).clamp(-arc.max_angle, arc.max_angle)
  turn = Matrix.rotation(angle)
  radius = turn.apply(from)
  (arc.center.plus(radius).minus(radius.to_right().times(angle)), turn)
}

fn straighten_plot(plot: Measurement, place: Vector) -> Measurement {
  (position, turn) = unroll(plot.arc else return plot, plot.position, place)
  Measurement {
    ..plot,
    position,
    variance: turn.carry(plot.variance),
    padded_variance: turn.carry(plot.padded_variance),
  }
}

fn Estimate.straightened_at(self, place: Vector) -> Estimate {
  (position, turn) = unroll(@arc else return self, @position, place)
  Estimate {
    ..self,
    position,
    position_variance: turn.carry(@position_variance),
    covariance: turn.carry(@covariance),
    velocity_variance: turn.carry(@velocity_variance),
    position_lag: turn.carry(@position_lag),
    velocity_lag: turn.carry(@velocity_lag),
  }
}

// Straightens the track's arc and the plot's, each at the place that best agrees with the other.
pub fn Estimate.straightened_with(self, measurement: Measurement) -> (Estimate, Measurement) {
  var track = self, plot = measurement
  if @arc is none and measurement.arc is none { return (track, plot) }
  seconds = (plot.time - @time).float_seconds()
  for _ in 0..arc_refinements {
    pull = track.residual_variance(plot, @agility()).inverse().apply(track.residual(plot))
    give = track.position_variance.plus(track.covariance.transposed().times(seconds))
    track = @straightened_at(track.position.plus(give.apply(pull)))
    plot = straighten_plot(measurement, plot.position.minus(plot.variance.apply(pull)))
  }

  (track, plot)
}
