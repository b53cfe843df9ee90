import random
import ./helpers { at, coast, hill, measure, plot_of, polar_plot }

fn is_within(meters: F64, found: Vector, east: F64, north: F64) -> Bool {
  found.minus(Vector { east, north }).length() <= meters
}

// An aircraft that has flown east at 200 m/s for a minute, and is now at (12000, 80000).
pub fn settled() -> Estimate {
  var estimate = Estimate(measure(plot_of(0.0, 80_000.0, 0s)))
  for sweep in 1..=15 {
    estimate = estimate.updated(measure(plot_of(800.0 * F64(sweep), 80_000.0, sweep * 4s)))
  }

  estimate
}

test "two radars' plots of one place get the same coordinates" {
  expect is_within(1.0, measure(polar_plot(hill, 0s, 50_000.0, 36.87)).position, 30_000.0, 40_000.0)
  expect is_within(
    1.0,
    measure(polar_plot(coast, 0s, 50_000.0, 323.13)).position,
    30_000.0,
    40_000.0,
  )
}

test "the filter learns a steady velocity, and predicts from it" {
  expect is_within(0.5, settled().velocity, 200.0, 0.0)
  expect is_within(10.0, settled().position_at(at(70s)), 14_000.0, 80_000.0)
}

test "on steady sweeps it's an alpha-beta filter, with gains in the usual ratio" {
  nudged = settled().updated(measure(plot_of(12_800.0, 80_100.0, 64s)))
  alpha = (nudged.position.north - 80_000.0) / 100.0
  beta = nudged.velocity.north * 4.0 / 100.0
  expect 0.3 < alpha < 0.7
  expect (beta - alpha * alpha / (2.0 - alpha)).abs() < 0.02
}

test "the smoothed positions are nearer the truth than the plots" {
  var rng = random.new(1), estimate = settled(), raw = 0.0, smoothed = 0.0
  for sweep in 16..200 {
    error = 200.0 * rng.normal()
    estimate = estimate.updated(measure(plot_of(800.0 * F64(sweep), 80_000.0 + error, sweep * 4s)))
    raw += error.powi(2)
    smoothed += (estimate.position.north - 80_000.0).powi(2)
  }

  expect smoothed < raw / 2.0
}

test "a second radar's plot of nearly the same moment doesn't jolt the velocity" {
  time = each(59.8s, 60s, 60.001s)
  east = 200.0 * time.float_seconds()
  expect is_within(
    5.0,
    settled().updated(measure(plot_of(east, 80_150.0, time, coast))).velocity,
    200.0,
    0.0,
  )
}
