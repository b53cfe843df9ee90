// Flies a lone aircraft through turns, from the moment that a radar first sees it.
import random
import ./flights { Aircraft, Conditions, plots_of, watch }
import ./geometry { Vector }
import ./helpers { Degrees, alone, at, hill_radar }
import ./radar { Radar }
import ./track { Status }

const sweeps = 12.0

// True if every poll shows just track 1, which is confirmed from its fourth plot on.
fn keeps_one_track(radar: Radar, aircraft: Aircraft, errors: F64, edit rng: random.Rng) -> Bool {
  network = alone(radar)
  until = sweeps * radar.period.float_seconds()
  plots = plots_of(network, [aircraft], until, Conditions { errors }, edit rng)
  every second, poll in watch(network, plots, until) {
    seen = plots.count(plot => plot.time < at((second - 1) * 1s))
    status: Status = if seen < 4 { :tentative } else { :confirmed }
    poll.map(report => (report.number, report.status)) == List.filled(min(seen, 1), (1, status))
  }
}

type PeriodMs = Int where 1000 <= it <= 12_000
type Kilometers = Int where 0 <= it <= 300
type Speed = Int where 0 <= it <= 240
type Rate = Int where -30 <= it <= 30  // in tenths of a degree a second
type Tenths = Int where 0 <= it <= 50  // of a sweep
data Turn { speed: Speed, rate: Rate, start: Tenths, length: Tenths? }

// The aircraft begins far enough out that it never passes near the radar.
fn expect_turn_followed(
  radar: Radar,
  range: Kilometers,
  bearing: Degrees,
  heading: Degrees,
  turn: Turn,
) {
  period = radar.period.float_seconds()
  meters = 1000.0 * F64(range) + (sweeps + 2.0) * period * 240.0
  turn_start = period * F64(turn.start) / 10.0
  aircraft = Aircraft {
    position: Vector.toward(F64(bearing)).times(meters),
    heading: F64(heading),
    speed: F64(turn.speed),
    turn_rate: F64(turn.rate) / 10.0,
    turn_start,
    turn_end: turn_start + period * (turn.length.map(tenths => F64(tenths) / 10.0) else sweeps),
  }

  var rng = random.new(1)
  expect keeps_one_track(radar, aircraft, 0.0, edit rng)
}

test "an aircraft has one track, confirmed by its fourth plot, through any standard turn" (
  period: PeriodMs,
  range: Kilometers,
  bearing: Degrees,
  heading: Degrees,
  turn: Turn,
) {
  for each_period in [period * 1ms, 6s, 12s] {
    for bearing_error in [0.15, 3.0] {
      radar = Radar { ..hill_radar(each_period), bearing_error }
      hardest = Turn { ..turn, speed: 240, rate: if turn.rate < 0 { -30 } else { 30 } }
      for each_turn in [turn, hardest, Turn { ..hardest, start: 0, length: none }] {
        expect_turn_followed(radar, range, bearing, heading, each_turn)
      }
    }
  }
}

test "errors of a radar's full size seldom cost a circling aircraft its track" {
  radar = hill_radar(each(4s, 6s, 12s))
  speed = each(130.0, 240.0)
  var rng = random.new(1), lost = 0
  for _ in 0..500 {
    position = Vector.toward(360.0 * rng.float()).times(20_000.0 + 180_000.0 * rng.float())
    aircraft = Aircraft { position, heading: 360.0 * rng.float(), speed, turn_rate: 3.0 }
    if not keeps_one_track(radar, aircraft, 1.0, edit rng) { lost += 1 }
  }

  expect lost <= 15
}

// The limits are what a tracker has that makes no allowance for a new track's turn, or for lines.
test "heavy clutter confirms only so many tracks in a thousand sweeps" {
  set_time_limit(120s)
  (period, limit) = each((2.5s, 64), (4s, 157), (6s, 423), (12s, 2506))
  network = alone(hill_radar(period))
  until = 1000.0 * period.float_seconds()
  var rng = random.new(1)
  plots = plots_of(network, [], until, Conditions { false_echoes: 150.0 }, edit rng)
  shown = watch(network, plots, until).flat_map(poll => poll)
  expect Set.of(shown.filter(each => each.status is :confirmed).map(each => each.number)).size
    <= limit
}
