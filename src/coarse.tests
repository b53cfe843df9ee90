// Flies a lone aircraft past radars whose bearings or ranges are far poorer than the default.
import random
import ./flights { Aircraft, Conditions, plots_of, watch }
import ./geometry { Vector }
import ./helpers { Degrees, alone, at, hill_radar }
import ./radar { Network, Radar }

fn Radar.moved(self, range: F64, edit rng: random.Rng) -> Radar {
  site = Vector.toward(360.0 * rng.float()).times(range)
  Radar { ..self, east: site.east, north: site.north }
}

// Of 300 flights of two minutes past the origin, counts those that got a second track. The coarse
// radar sees all of each, and the good one joins in at the given time, if there is one.
fn doubled(coarse: Radar, range: F64, good_from: Duration?) -> Int {
  var rng = random.new(1), count = 0
  for _ in 0..300 {
    network = Network {
      radars: [coarse.moved(range, edit rng), hill_radar().moved(40_000.0, edit rng)],
    }

    heading = 360.0 * rng.float()
    aircraft = Aircraft { position: Vector.toward(heading).times(-15_000.0), heading, speed: 250.0 }
    plots = plots_of(network, [aircraft], 120.0, Conditions { errors: 1.0 }, edit rng)
      .filter(plot => plot.radar == 0 or (good_from is some(time) and plot.time >= at(time)))
    if watch(network, plots, 120.0).any(poll => poll.any(report => report.number != 1)) {
      count += 1
    }
  }

  count
}

test "a radar's ordinary errors seldom give a second track, alone or beside a good radar" {
  (bearing_error, range_error, period, range) = each(
    (1.0, 50.0, 4s, 200_000.0),
    (3.0, 50.0, 4s, 200_000.0),
    (3.0, 15.0, 12s, 200_000.0),
    (3.0, 50.0, 4s, 30_000.0),
    (3.0, 50.0, 4s, 800_000.0),
    (10.0, 50.0, 4s, 200_000.0),
    (0.15, 2000.0, 4s, 200_000.0),
  )

  coarse = Radar { ..hill_radar(period), name: "far", range_error, bearing_error }
  expect doubled(coarse, range, each<Duration?>(none, 0s, 60s)) <= 3
}

type PeriodMs = Int where 4000 <= it <= 60_000
type Hundredths = Int where 0 <= it <= 300
type Kilometers = Int where 1 <= it <= 750
type Speed = Int where 10 <= it <= 500

// The flight lasts eight sweeps, and is at `range` at its nearer end.
test "a flight straight toward or away from a radar shows its speed once it's confirmed" (
  period: PeriodMs,
  bearing_error: Hundredths,
  range: Kilometers,
  bearing: Degrees,
  speed: Speed,
) {
  radar = Radar { ..hill_radar(period * 1ms), bearing_error: F64(bearing_error) / 100.0 }
  network = alone(radar)
  until = 8.0 * radar.period.float_seconds()
  position = Vector.toward(F64(bearing)).times(1000.0 * F64(range))
  outbound = Aircraft { position, heading: F64(bearing), speed: F64(speed) }
  inbound = Aircraft { ..outbound, position: outbound.position_at(until), speed: -F64(speed) }
  var rng = random.new(1)
  for aircraft in [outbound, inbound] {
    polls = watch(network, plots_of(network, [aircraft], until, Conditions {}, edit rng), until)
    confirmed = polls.flat_map(poll => poll.filter(report => report.status is :confirmed))
    expect not confirmed.is_empty()
    for report in confirmed {
      velocity = report.velocity else panic("a confirmed track has a velocity")
      expect velocity.minus(aircraft.velocity_at(0.0)).length() <= 0.1 * F64(speed)
    }
  }
}
