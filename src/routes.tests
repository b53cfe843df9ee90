// Flies lines of aircraft, which follow each other along a route, past one radar.
import random
import ./flights { Aircraft, Conditions, plots_of, watch }
import ./geometry { Vector }
import ./helpers { alone, hill_radar }
import ./radar { Radar }

const sweeps = 12.0

// The leader begins at `front`. If they come into view one by one, each appears there in turn.
data Route {
  period: Duration,
  count: Int = 6,
  spacing: F64,
  speed: F64 = 250.0,
  front: Vector = Vector {},
  heading: F64 = 0.0,
  one_by_one: Bool = false,
}

fn Route.fleet(self) -> List<Aircraft> {
  List.filled_by(@count, i => {
    behind = F64(i) * @spacing
    Aircraft {
      position: @front.minus(Vector.toward(@heading).times(behind)),
      heading: @heading,
      speed: @speed,
      appears: if @one_by_one { behind / @speed } else { 0.0 },
    }
  })
}

// The beam points away from the line at first, so it sees all of it from the same sweep on.
fn Route.radar(self) -> Radar {
  middle = @fleet()[@count / 2].position.bearing().round().to_int() else panic("it's finite")
  sweep_offset = @period * (180 - middle) / 360
  hill_radar(@period, sweep_offset)
}

fn Route.duration(self) -> F64 {
  @fleet()[@count - 1].appears + sweeps * @period.float_seconds()
}

// A line that comes within half its length of the radar is spread over much of a turn.
fn Route.passes_near_radar(self) -> Bool {
  nearest = max(2.0 * @speed * @period.float_seconds(), F64(@count) * @spacing / 2.0)
  end = @duration().to_int() else panic("it's finite")
  @fleet().any(each => any second in 0..end { each.position_at(F64(second)).length() < nearest })
}

// `settled` is true if each aircraft has its own confirmed track from its sixth sweep to the end.
data Outcome { settled: Bool, backward: Bool }

fn Route.fly(self, conditions: Conditions, edit rng: random.Rng) -> Outcome {
  (radar, fleet, until) = (@radar(), @fleet(), @duration())
  network = alone(radar)
  polls = watch(network, plots_of(network, fleet, until, conditions, edit rng), until)
    .map(poll => poll.filter(report => report.status is not :tentative))
  settled = fleet.all(aircraft => {
    from = (aircraft.passes(radar, until)[5] + 1.25).ceil().to_int() else panic("it's finite")
    numbers = List.filled_by(polls.size - from, i => {
      place = aircraft.position_at(F64(from + i))
      nearest = try polls[from + i].min_by(report => report.position.minus(place).length())
      if nearest.position.minus(place).length() < 0.75 * @spacing { nearest.number } else { none }
    })

    numbers.all(each => each is not none and each == numbers[0])
  })

  backward = any second, poll in polls {
    poll.any(report => {
      (report.velocity else panic("it's confirmed")).dot(fleet[0].velocity_at(0.0)) < 0.0
        and fleet.any(
          each => each.position_at(F64(second)).minus(report.position).length() < @spacing
        )
    })
  }

  Outcome { settled, backward }
}

// Any line within the limits that README.md gives.
fn draw_route(edit rng: random.Rng) -> Route {
  period = 1s + rng.below(29_001) * 1ms
  max_speed = if period > 12s { 300.0 } else { 500.0 }
  Route {
    period,
    count: 2 + rng.below(11),
    spacing: max((150.0 + 950.0 * rng.float()) * period.float_seconds(), 1500.0),
    speed: 50.0 + (max_speed - 50.0) * rng.float(),
    front: Vector.toward(360.0 * rng.float()).times(20_000.0 + 130_000.0 * rng.float()),
    heading: 360.0 * rng.float(),
  }
}

test "a line that's seen on every pass gets one track for each aircraft, and none flies backward" {
  var rng = random.new(each(0..5))
  for _ in 0..100 {
    route = draw_route(edit rng)
    if route.passes_near_radar() { continue }
    expect route.fly(Conditions {}, edit rng) == Outcome { settled: true, backward: false }
  }
}

// Of 100 flights on random headings, 100 km out, counts those that didn't settle, and those that
// had a backward track. The radar's errors are of their full size.
fn Route.faults(self, conditions: Conditions = Conditions {}) -> (Int, Int) {
  var rng = random.new(1)
  outcomes = List.filled_by(100, _ => {
    front = Vector.toward(360.0 * rng.float()).times(100_000.0)
    Route { ..self, front, heading: 360.0 * rng.float() }.fly(
      Conditions { ..conditions, errors: 1.0 },
      edit rng,
    )
  })

  (outcomes.count(each => not each.settled), outcomes.count(each => each.backward))
}

const routes: List<Route> = [
  Route { period: 4s, spacing: 1500.0 },
  Route { period: 6s, spacing: 2000.0 },
  Route { period: 12s, spacing: 4600.0 },
  Route { period: 12s, spacing: 4600.0, speed: 133.0 },
  Route { period: 12s, spacing: 5600.0 },
  Route { period: 12s, spacing: 7400.0 },
  Route { period: 30s, spacing: 9300.0 },
]

test "a line gets its tracks through a radar's errors" { expect each(routes).faults() == (0, 0) }

// These limits are what's measured today, and README.md gives them.
test "a line seldom flies backward among false echoes, with missed plots, or as it comes into view" {
  route = each(routes)
  false_echoes = if route.period > 12s { 5.0 } else { 50.0 }
  (unsettled, backward) = route.faults(Conditions { false_echoes })
  expect unsettled <= 1 and backward <= 1
  expect route.faults(Conditions { misses: 0.1 }).1 <= 8

  (late, reversed) = Route { ..route, one_by_one: true }.faults()
  expect late <= (if route.period == 4s { 33 } else { 4 }) and reversed <= 2
}

// It lies across the beam, which takes three seconds to cross it, and the delay is one.
test "a line that's longer than the plots that have arrived flies its way, with the beam or not" {
  (east, heading) = each((45_000.0, 90.0), (-45_000.0, 270.0))
  front = Vector { east, north: -60_000.0 }
  route = Route {
    period: 12s,
    count: 20,
    spacing: 4600.0,
    speed: each(133.0, 250.0),
    front,
    heading,
  }

  var rng = random.new(1)
  expect route.fly(Conditions {}, edit rng) == Outcome { settled: true, backward: false }
}

// The last aircraft is missed on the first sweep and the leader on the second, so those two sweeps
// show a whole line that flies west.
test "tracks that set off backward are never confirmed, and their aircraft get others" {
  front = Vector { east: 70_000.0 }
  route = Route { period: 12s, count: 5, spacing: 4600.0, front, heading: 90.0 }
  network = alone(route.radar())
  var rng = random.new(1), plots = plots_of(network, route.fleet(), 120.0, Conditions {}, edit rng)
  for missed in [5, 4] { _ = plots.remove(missed) }

  polls = watch(network, plots, 120.0)
  eastward = polls.map(poll => poll.filter(report => (report.velocity?.east else 0.0) > 0.0))
  expect eastward[24].is_empty() and polls[24].count(report => report.velocity is not none) == 4
  for second, poll in polls {
    expect poll.all(report => report.status is :tentative or eastward[second].has(report))
  }

  expect polls[70].count(report => report.status is :confirmed) == 5 and polls[120].size == 5
}
