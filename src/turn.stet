// Tells whether a plot is where a standard turn would have taken an aircraft.
//
// A slow radar's plots of a turn fall far outside a new track's gate, and widening that all round
// would catch many more false echoes. But a turn keeps its speed, so it can only end on a thin arc.
import ./geometry { Matrix }
import ./measurement { Measurement }

const standard_rate = 3.0  // in degrees a second
const max_degrees = 60.0   // from one leg to the next
const max_speed = 250.0    // in m/s. Most pairs of false echoes seem faster.
const margin = 3.0

// What an aircraft flew between two sweeps of one radar. It goes by the plots themselves, since the
// filter smooths a turn away until it's sure of it.
pub data Leg { from: Measurement, to: Measurement }

pub fn Leg.could_turn_to(self, plot: Measurement) -> Bool {
  before = (@to.time - @from.time).float_seconds()
  after = (plot.time - @to.time).float_seconds()
  if max(before, after) >= 1.5 * @to.period.float_seconds() { return false }  // A sweep was missed.

  flown = @to.position.minus(@from.position)
  error = margin * @from.variance.plus(@to.variance).largest().sqrt()
  if flown.length() > max_speed * before + error { return false }

  // The next leg would be this one, turned toward the plot as far as it can be.
  onward = plot.position.minus(@to.position)
  max_angle = min(standard_rate * (before + after) / 2.0, max_degrees).to_radians()
  angle = flown.angle_to(onward).clamp(-max_angle, max_angle)
  turn = Matrix.rotation(angle).times(after / before)
  variance = plot.variance
    .plus(turn.plus(Matrix.round(1.0)).carry(@to.variance))
    .plus(turn.carry(@from.variance))
  variance.standardize(onward.minus(turn.apply(flown))).length() <= margin
}
