import ./filter { settled }
import ./helpers { at, coast, measure, plot_of }

test "the gate is wider across the beam than along it, and grows while a track coasts" {
  expect Gate.narrow.misfit(settled(), measure(plot_of(13_800.0, 80_000.0, 64s))) is not none
  expect Gate.narrow.misfit(settled(), measure(plot_of(12_800.0, 81_000.0, 64s))) is none
  expect Gate.narrow.misfit(settled(), measure(plot_of(15_200.0, 81_000.0, 76s))) is not none
}

test "the wide gate allows for a sudden turn, but stops growing" {
  swerved = measure(plot_of(13_600.0, 81_300.0, 68s))
  expect Gate.narrow.misfit(settled(), swerved) is none
    and Gate.wide.misfit(settled(), swerved) is not none
  expect Gate.wide.misfit(settled(), measure(plot_of(16_800.0, 83_000.0, 84s))) is none
}

// The plot is one of a batch that lasts half a second.
fn expect_within_reach(gate: Gate, estimate: Estimate, from: Duration, plot: Measurement) {
  batch = Batch { from: at(from), to: at(from + 500ms), max_variance: plot.max_variance() }
  reach = batch.reach(estimate, [gate])
  expect gate.misfit(estimate, plot) is none or reach.touches(plot.reach())
}

test "a plot that fits is always within reach" {
  gate = each(Gate.all)
  from = each(59.75s, 64s, 80s)
  time = from + each(0ms, 250ms, 500ms)
  estimate = settled()
  for east in 0..200 {
    for north in 0..100 {
      measurement = measure(plot_of(50.0 * F64(east + 200), 50.0 * F64(north + 1550), time))
      expect_within_reach(gate, estimate, from, measurement)
    }
  }
}

test "a second plot that fits is within reach, even if the first was from a far poorer radar" {
  first = Measurement {
    ..measure(plot_of(0.0, 0.0, 0s)),
    padded_variance: Matrix.round(each(2500.0, 1e5, 1e7)),
  }

  estimate =
    each(Estimate(first), Estimate(first).updated(measure(plot_of(-50.0, 0.0, 200ms, coast))))
  from = each(-250ms, 1s, 4s, 12s)
  time = from + each(0ms, 500ms)
  for east in 0..2000 {
    measurement = measure(plot_of(10.0 * F64(east), 0.0, time))
    expect_within_reach(:narrow, estimate, from, measurement)
  }
}
