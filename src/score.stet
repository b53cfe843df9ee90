// Scores a plot that's within a track's gate, so that pairs can be compared.
import ./filter { Estimate, calm_agility }
import ./geometry { Matrix }
import ./measurement { Measurement }

// A new track's speeds of up to this many m/s are about equally likely. If slower ones were much
// favored, it would sooner take a neighbor's plot than its own.
const common_speed = 300.0
const slowness_bias = 0.05

// A plot with this misfit is as likely to be a false echo as the track's own. It's for radars that
// see nine aircraft in ten, with a false echo for each 100 km² on each sweep.
const even_misfit = 37.5

// Twice the negative log likelihood of a plot, given the square of its distance in standard
// deviations. So of two tracks that are equally near, it favors the one that's surer of its
// position.
pub fn misfit(square: F64, variance: Matrix) -> F64 { square + variance.determinant().ln() }

// For a track that has no velocity yet, this raises the misfits of the next sweep's plots nearly to
// that of the fastest common speed. They stay in the same order.
pub fn leveled(raw_misfit: F64, track: Estimate, plot: Measurement) -> F64 {
  // The level is for a whole period's flight. A plot can only come within half a period if another
  // radar gave the last one, and then the aircraft hasn't had that long, so nearer really is
  // better.
  if (plot.time - track.time) * 2 < plot.period { return raw_misfit }

  next_sweep = track.time + plot.period
  variance = track.position_variance_at(next_sweep, calm_agility).plus(plot.variance)
  square = common_speed.powi(2) * track.lag_variance(next_sweep).largest() / variance.largest()
  level = misfit(square, variance)
  max(raw_misfit, level + slowness_bias * (raw_misfit - level))
}

// The log of the odds that a plot is the track's, in millionths. It's bent to stay above zero, so
// that even an inaccurate radar's plot is taken if nothing fits better.
pub fn gain(plot_misfit: F64) -> u32 {
  odds = ((even_misfit - plot_misfit) / 2.0).exp()
  u32((odds.log1p() * 1e6).to_int_clamped(1, u32.max_value()))
}
