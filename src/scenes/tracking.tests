// The tracks that a console sees of particular flights.
import server/scenarios { wait }
import ./replies { Poll, header }
import ./server {
  ask, fly_east, hill_alone, hill_coast_and_slow, poll, send_datagram, stamp, with_server,
}
import ./staging { Cue, cues_from, poll_times, stage }

with scenarios

const three_radars = """
  \{"radars": [
    \{"name": "hill", "east": 0, "north": 0, "period": 4},
    \{"name": "slow", "east": 0, "north": 0, "period": 12},
    \{"name": "far", "east": 220000, "north": 0, "period": 4, "bearing_error": 3}
  ]}
  """

// The hill sees an aircraft fly east at 200 m/s, from 1 s until 29 s.
const eastbound: List<Cue> =
  cues_from("hill", List.filled_by(8, i => (1s + i * 4s, "{20_000 + 800 * i} 90")))

test "a console follows an aircraft, which coasts and is dropped when the radars fall silent" {
  with_server(() => {
    expect poll().is_empty()
    departure = Clock.now()
    fly_east(5)
    reply = ask("tracks")
    east = Poll(reply).track(1).east
    expect Poll(reply).lines() == ["track 1 confirmed {east} 0 90.0 200"]
    elapsed = header(reply).time - departure.round_down(1ms)
    expect (F64(east) - (20_000.0 + 200.0 * elapsed.float_seconds())).abs() < 2.0

    wait(7s)
    expect poll().statuses() == ["1 coasting"]
    wait(20s)
    expect poll().is_empty()

    fly_east(1)
    expect poll().lines() == ["track 2 tentative 20000 0 - -"]
  })
}

test "a track's status trails the clock by --max-delay" {
  with_server(hill_coast_and_slow, "--max-delay 10s", () => {
    film = stage(eastbound).film(46s)
    expect film.at(9s).is_empty()
    expect film.at(21s).statuses() == ["1 tentative"]
    for time in [24s, 43s] { expect film.at(time).statuses() == ["1 confirmed"] }
    expect film.at(46s).statuses() == ["1 coasting"]
  })
}

test "a coasting track takes any plot that fits, and is confirmed again" {
  with_server(hill_coast_and_slow, () => {
    film = stage(eastbound + cues_from("hill", [(53s, "28200 90")])).film(55s)
    expect film.numbers() == [1] and film.at(51s).statuses() == ["1 coasting"]
    track = film.at(55s).track(1)
    expect track.status == "confirmed" and track.heading == 90.0 and track.speed == 64
  })
}

test "an aircraft that's seen on every other sweep gets a new track each time" {
  plots = cues_from("hill", List.filled_by(4, i => (1s + i * 8s, "{20_000 + 1600 * i} 90")))
  with_server(hill_coast_and_slow, () => {
    film = stage(plots).film(28s)
    for i in 0..4 {
      expect film.at(4s + i * 8s).lines() == ["track {i + 1} tentative {20_000 + 1600 * i} 0 - -"]
    }
  })
}

test "aircraft that are 3 km apart keep their own tracks, though each radar sees only one" {
  leader = cues_from("coast", List.filled_by(8, i => (1s + i * 4s, "{37_000 - 800 * i} 270")))
  with_server(hill_coast_and_slow, () => {
    film = stage(eastbound + leader).film(31s)
    expect film.numbers() == [1, 2]
    for time in [16s, 31s] {
      shown = film.at(time)
      expect shown.statuses() == ["1 confirmed", "2 confirmed"]
      expect 2950 <= shown.track(2).east - shown.track(1).east <= 3050
    }
  })
}

// The far radar's bearings are 0.15° off, which is its usual error, and 800 m at that range.
test "an aircraft keeps its track when it flies from a far radar's cover into a quick one's" {
  radars = """
    \{"radars": [
      \{"name": "far", "east": -280000, "north": 0, "period": 12},
      \{"name": "field", "east": 0, "north": 0, "period": 1}
    ]}
    """
  with_server(radars, () => {
    departure = Clock.now()
    for second in 0..=58 {
      wait(departure + second * 1s - Clock.now())
      east = 20_000 + 200 * second
      if second % 12 == 0 { send_datagram("far {stamp()} {280_000 + east} 90.15") }
      if second > 50 { send_datagram("field {stamp()} {east} 90") }
    }

    expect poll().statuses() == ["1 confirmed"]
  })
}

// The echo is 8 km from the aircraft, and the beam meets it 0.75 s sooner.
test "a slow radar's false echo doesn't take a track just because the beam meets it first" {
  with_server(hill_alone.replace("4", "30"), () => {
    east = Clock.now().round_up(30s) + 7.5s
    for sweep in 0..=6 {
      wait(east + sweep * 30s - 750ms - Clock.now())
      if sweep == 6 { send_datagram("hill {stamp()} 50000 81") }
      wait(east + sweep * 30s - Clock.now())
      send_datagram("hill {stamp()} {32_000 + 3000 * sweep} 90")
    }

    wait(2s)
    [own, echo] = poll().lines() else panic("there aren't two tracks")
    expect own.starts_with("track 1 confirmed ") and own.ends_with(" 0 90.0 100")
    expect echo == "track 2 tentative 49384 7822 - -"
  })
}

// The far radar's bearings are 4° off, which is 1.3 standard deviations.
test "a coarse radar doesn't double an aircraft that a good one follows" {
  good = cues_from("hill", List.filled_by(15, i => (1s + i * 4s, "{20_000 + 800 * i} 90")))
  coarse = cues_from("far", List.filled_by(11, i => (19s + i * 4s, "{196_400 - 800 * i} 274")))
  with_server(three_radars, () => {
    film = stage(good + coarse).film(60s)
    expect film.numbers() == [1]
    for time in poll_times(15s, 60s) {
      expect film.at(time).statuses() == ["1 confirmed"]
      east = 20_000.0 + 200.0 * (time - 1s).float_seconds()
      expect film.at(time).track(1).distance_from(east) <= 500.0
    }
  })
}

test "an aircraft that flies straight at a distant, coarse radar is confirmed at its speed" {
  plots = cues_from("far", List.filled_by(10, i => (1s + i * 4s, "{200_000 - 800 * i} 270")))
  with_server(three_radars, () => {
    film = stage(plots).film(39s)
    for time in [15s, 39s] {
      expect film.at(time).statuses() == ["1 confirmed"]
      track = film.at(time).track(1)
      expect track.is_heading(90.0) and track.speed is some(speed) and 180 <= speed <= 220
    }
  })
}

test "an aircraft that's turning when a slow radar first sees it is confirmed by its fourth plot" {
  plots = cues_from("slow", [
    (3s, "20389 90.09"),
    (15.1s, "21774 91.93"),
    (27.2s, "22555 95.39"),
    (39.3s, "22491 99.33"),
    (51.4s, "21600 102.62"),
  ])

  with_server(three_radars, () => {
    film = stage(plots).film(54s)
    expect film.numbers() == [1]
    for time in [42s, 54s] { expect film.at(time).statuses() == ["1 confirmed"] }
  })
}

test "an aircraft keeps one track through a standard turn at 240 m/s, with a 20 s radar" {
  plots = cues_from("slow", [
    (5s, "50000 90"),
    (25.1s, "54036 92.46"),
    (45.4s, "54367 97.36"),
    (65.6s, "50697 100.42"),
    (85.5s, "46473 98.39"),
  ])

  with_server(hill_coast_and_slow, () => {
    film = stage(plots).film(88s)
    expect film.numbers() == [1] and film.at(48s).statuses() == ["1 tentative"]
    for time in [68s, 88s] { expect film.at(time).statuses() == ["1 confirmed"] }
  })
}

// Aircraft fly along bearing 90 from 50 km out, each going `step` meters from one sweep to the
// next.
test "aircraft in line get one confirmed track each by their sixth sweep, which flies their way" {
  (radar, first, period, sweeps, count, spacing, step, heading, speeds) = each(
    ("slow", 3s, 12s, 10, 4, 4600, 3000, 90.0, (245, 255)),
    ("hill", 1s, 4s, 12, 6, 1500, 1000, 90.0, (245, 255)),
    ("slow", 3s, 12s, 10, 4, 4600, -1600, 270.0, (129, 138)),
  )

  plots = List.filled_by(sweeps * count, i => {
    (sweep, aircraft) = (i / count, i % count)
    range = 50_000 + spacing * aircraft + step * sweep
    Cue { radar, time: first + sweep * period, place: "{range} 90" }
  })

  margin = if period == 4s { 2s } else { 3s }
  times = [5, sweeps - 1].map(sweep => first + sweep * period + margin)
  with_server(three_radars, () => {
    film = stage(plots).film(times[1])
    for track in film.polls.flat_map(each => each.tracks) {
      expect track.status == "tentative" or track.is_heading(heading)
    }

    owners = times.map(time => {
      confirmed = film.at(time).tracks.filter(track => track.status == "confirmed")
      expect confirmed.size == count
      flown = F64(step) * (time - first).float_seconds() / period.float_seconds()
      List.filled_by(count, aircraft => {
        east = F64(50_000 + spacing * aircraft) + flown
        track = confirmed.first_where(each => each.distance_from(east) <= 200.0)
          else panic("aircraft {aircraft} has no track")
        expect track.speed is some(speed) and speeds.0 <= speed <= speeds.1
        track.number
      })
    })

    expect owners[0] == owners[1] and film.at(times[1]).tracks.size == count
  })
}
