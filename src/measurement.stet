// Converts a plot to the shared coordinates, along with its radar's errors.
import ./geometry { Disc, Matrix, Vector }
import ./plot { Plot }
import ./radar { Radar }

// An error is taken to be within this many standard deviations.
pub const max_deviations = 4.0

// For smoothing, a range is taken to be as poor as its bearing, which gives steadier headings and
// leaves room for a turn. But beyond this many meters for each second of the radar's period, four
// plots wouldn't be enough to learn a speed. A quicker radar is padded as one of this period is.
const max_padding_rate = 75.0
const min_padding_period = 4s

// While a track coasts, a wide gate's standard deviation stops growing at this many meters for
// each second of the radar's period. Beyond that it would mostly catch false echoes.
const max_spread = 150.0

// An error in a bearing moves a plot round its radar, and not along a straight line. With a coarse
// radar, the difference is many times the error in a range.
pub data Arc { center: Vector, max_angle: F64 }

// A plot in the shared coordinates. Its error is an ellipse, which far from the radar is much wider
// across the beam than along it.
pub data Measurement {
  time: Moment,
  period: Duration,  // the radar's
  position: Vector,
  variance: Matrix,
  padded_variance: Matrix,  // for smoothing
  arc: Arc?,                // none if it bends by less than the error in a range
}

pub fn Measurement.new(radar: Radar, plot: Plot) -> Measurement {
  site = Vector { east: radar.east, north: radar.north }
  beam = Vector.toward(F64(plot.bearing) / 1000.0)
  range = F64(plot.range)

  // Close to the radar, a bearing is no more exact than a range.
  across_error = max(range * radar.bearing_error.to_radians(), radar.range_error)
  max_padding = max_padding_rate * max(plot.period, min_padding_period).float_seconds()
  padded_error = max(min(across_error, max_padding), radar.range_error)
  max_angle = max_deviations * radar.bearing_error.to_radians()
  bend = range * (1.0 - max_angle.cos())
  Measurement {
    time: plot.time,
    period: plot.period,
    position: site.plus(beam.times(range)),
    variance: Matrix.oval(beam, radar.range_error.powi(2), across_error.powi(2)),
    padded_variance: Matrix.oval(beam, padded_error.powi(2), across_error.powi(2)),
    arc: if bend > radar.range_error { Arc { center: site, max_angle } } else { none },
  }
}

// Where the wide gate stops growing, for a track that lives on such plots.
pub fn Measurement.max_variance(self) -> F64 {
  (max_spread * @period.float_seconds()).powi(2) + @variance.largest()
}

pub fn Measurement.reach(self) -> Disc {
  Disc { center: @position, radius: max_deviations * @variance.largest().sqrt() }
}
