// These tests run the real main on a simulated network and clock.
import tasks
import server/scenarios {
  checkpoint, close, kill, move_clock, run_command, send_sigterm, start, wait, write_bytes,
}
import ./exercise_clock { Adjustment }
import ./helpers { hill, polar_plot, two_radars }
import ./picture { Picture }
import ./scenes/replies { Counts, Poll, header, with_header_of }
import ./scenes/server {
  ask, ask_together, counts, fly_east, hill_alone, poll, radar_file, send_datagram, send_from_hill,
  stamp, statuses_at, usual_flags, with_server,
}
import ./scenes/staging { Cue, cues_from, poll_times, stage }

with scenarios

test "a console can see what became of each radar's plots" {
  with_server(() => {
    echo = "hill {stamp()} 9000 45"
    send_datagram("{echo}\nnonsense\n\ncoast {stamp(-2s)} 100 1\ncoast {stamp(1h)} 100 1\n")
    send_datagram(echo)
    send_datagram([0xff, 0, 0xfe])
    wait(1s)
    expect ask("radars").lines() == [
      "radar hill accepted 1 duplicate 1 late 0 early 0 overflow 0",
      "radar coast accepted 0 duplicate 0 late 1 early 1 overflow 0",
      "unreadable 2",
      "end",
    ]
  })
}

test "a console follows an aircraft, which coasts and is dropped when the radars fall silent" {
  with_server(() => {
    expect poll().is_empty()
    departure = Clock.now()
    fly_east(5)
    reply = ask("tracks")
    east = Poll(reply).track(1).east
    expect Poll(reply).lines() == ["track 1 confirmed {east} 0 90.0 200"]
    elapsed = header(reply).time - departure.round_down(1ms)
    expect (F64(east) - (20_000.0 + 200.0 * elapsed.float_seconds())).abs() < 2.0

    wait(7s)
    expect poll().statuses() == ["1 coasting"]
    wait(20s)
    expect poll().is_empty()

    fly_east(1)
    expect poll().lines() == ["track 2 tentative 20000 0 - -"]
  })
}

test "a plot has --max-delay to arrive, and tracks take it up only after that" {
  (flags, delay) =
    each(("", 1s), ("--max-delay 500ms", 500ms), ("--max-delay 5s", 5s), ("--max-delay 60s", 60s))

  with_server(flags: flags, () => {
    wait(1.1s)
    send_datagram("hill {stamp(1ms - delay)} 9000 0\nhill {stamp(-delay - 501ms)} 9000 180")
    sent = Clock.now()
    send_datagram("hill {stamp()} 90000 90")
    wait(250ms)
    expect poll().lines() == ["track 1 tentative 0 9000 - -"]
    expect counts("hill") == Counts { accepted: 2, late: 1 }

    wait(sent + delay - 10ms - Clock.now())
    expect not poll().numbers().has(2)
    wait(sent + delay + 500ms - Clock.now())
    expect poll().lines().last() == "track 2 tentative 90000 0 - -"
  })
}

test "with a longer --max-delay, a radar can send a whole turn at once and no track coasts" {
  with_server(flags: "--max-delay 5s", () => {
    north = Clock.now().round_down(4s) + 4s
    for turn in 0..8 {
      wait(north + (turn + 1) * 4s - Clock.now())
      lines = [9, 351].map(bearing => {
        time = north + turn * 4s + 4s * bearing / 360
        "hill {picture.unix_time(time)} {40_000 + 800 * turn} {bearing}"
      })

      send_datagram(lines.join("\n"))
      if turn < 5 { continue }
      while Clock.now() < north + (turn + 2) * 4s - 200ms {
        expect poll().statuses() == ["1 confirmed", "2 confirmed"]
      }
    }
  })
}

test "a --max-delay that's out of range is refused" {
  scenarios.run(main, autostart: false, files: [("radars.json", radar_file)], () => {
    outcome = run_command("{usual_flags} --max-delay {each("0s", "60001ms", "soon")}")
    expect outcome.exit_code == 2 and outcome.stderr.contains("--max-delay")
  })
}

// It's 30 km north of the radar, so the beam meets it twice in the turn from 20 s to 24 s.
const westward: List<Cue> = cues_from("hill", [
  (0.093s, "30321 8.344"),
  (4.076s, "30215 6.843"),
  (8.059s, "30130 5.332"),
  (12.042s, "30067 3.814"),
  (16.025s, "30024 2.291"),
  (20.008s, "30003 0.764"),
  (23.992s, "30003 359.236"),
  (27.975s, "30024 357.709"),
  (31.958s, "30067 356.186"),
  (35.941s, "30130 354.668"),
])

test "an aircraft that crosses north against the beam keeps its one track" {
  with_server(hill_alone, () => {
    film = stage(westward, :live).film(40s)
    for time in poll_times(14s, 40s) {
      expect film.at(time).statuses() == ["1 confirmed"]
      expect film.at(time).track(1).is_heading(270.0)
    }
  })
}

test "an aircraft that flies due north keeps its one track" {
  plots = cues_from("hill", [
    (0.001s, "20000 0.1"),
    (3.999s, "20300 359.9"),
    (8.001s, "20600 0.1"),
    (11.999s, "20900 359.9"),
    (16.001s, "21200 0.1"),
    (19.999s, "21500 359.9"),
  ])

  with_server(hill_alone, () => {
    film = stage(plots, :live).film(26s)
    for time in poll_times(2s, 12s) { expect film.at(time).statuses() == ["1 tentative"] }
    for time in poll_times(14s, 26s) { expect film.at(time).statuses() == ["1 confirmed"] }
  })
}

test "a false echo beside an aircraft that crosses north gets a track of its own, which fades" {
  with_server(hill_alone, () => {
    film = stage(westward + cues_from("hill", [(20.01s, "30300 0.9")]), :live).film(40s)
    for time in poll_times(14s, 40s) { expect film.at(time).statuses().first() == "1 confirmed" }
    for time in [22s, 26s] {
      expect film.at(time).statuses() == ["1 confirmed", "2 tentative"]
    }

    for time in poll_times(28s, 40s) { expect film.at(time).statuses() == ["1 confirmed"] }
    expect film.numbers() == [1, 2]
  })
}

test "two plots in one turn are from two sweeps if they're nine tenths of a period apart" {
  plots = cues_from("hill", [(0.1s, "9000 45"), (3.7s, "9000 45")])
  with_server(hill_alone, () => {
    film = stage(plots, :live).film(6s)
    expect film.at(6s).statuses() == ["1 tentative"] and film.at(6s).track(1).speed == 0
  })
}

test "two plots in one turn are from one sweep if they're any closer" {
  plots = cues_from("hill", [(0.1s, "9000 45"), (3.699s, "9000 45")])
  with_server(hill_alone, () => {
    film = stage(plots, :live).film(6s)
    expect film.at(6s).lines()
      == ["track 1 tentative 6364 6364 - -", "track 2 tentative 6364 6364 - -"]
  })
}

test "an echo that's split across north gives two tentative tracks, which fade" {
  plots = cues_from("hill", [(3.99s, "9000 359.1"), (4.01s, "9000 0.9")])
  with_server(hill_alone, () => {
    film = stage(plots, :live).film(12s)
    expect film.at(6s).statuses() == ["1 tentative", "2 tentative"]
    expect film.at(12s).is_empty()
  })
}

// The far radar's bearings are 0.15° off, which is its usual error, and 800 m at that range.
test "an aircraft keeps its track when it flies from a far radar's cover into a quick one's" {
  radars = """
    \{"radars": [
      \{"name": "far", "east": -280000, "north": 0, "period": 12},
      \{"name": "field", "east": 0, "north": 0, "period": 1}
    ]}
    """
  with_server(radars, () => {
    departure = Clock.now()
    for second in 0..=58 {
      wait(departure + second * 1s - Clock.now())
      east = 20_000 + 200 * second
      if second % 12 == 0 { send_datagram("far {stamp()} {280_000 + east} 90.15") }
      if second > 50 { send_datagram("field {stamp()} {east} 90") }
    }

    expect poll().statuses() == ["1 confirmed"]
  })
}

// The echo is 8 km from the aircraft, and the beam meets it 0.75 s sooner.
test "a slow radar's false echo doesn't take a track just because the beam meets it first" {
  with_server(hill_alone.replace("4", "30"), () => {
    east = Clock.now().round_up(30s) + 7.5s
    for sweep in 0..=6 {
      wait(east + sweep * 30s - 750ms - Clock.now())
      if sweep == 6 { send_datagram("hill {stamp()} 50000 81") }
      wait(east + sweep * 30s - Clock.now())
      send_datagram("hill {stamp()} {32_000 + 3000 * sweep} 90")
    }

    wait(2s)
    [own, echo] = poll().lines() else panic("there aren't two tracks")
    expect own.starts_with("track 1 confirmed ") and own.ends_with(" 0 90.0 100")
    expect echo == "track 2 tentative 49384 7822 - -"
  })
}

const three_radars = """
  \{"radars": [
    \{"name": "hill", "east": 0, "north": 0, "period": 4},
    \{"name": "slow", "east": 0, "north": 0, "period": 12},
    \{"name": "far", "east": 220000, "north": 0, "period": 4, "bearing_error": 3}
  ]}
  """

// The far radar's bearings are 4° off, which is 1.3 standard deviations.
test "a coarse radar doesn't double an aircraft that a good one follows" {
  good = cues_from("hill", List.filled_by(15, i => (1s + i * 4s, "{20_000 + 800 * i} 90")))
  coarse = cues_from("far", List.filled_by(11, i => (19s + i * 4s, "{196_400 - 800 * i} 274")))
  with_server(three_radars, () => {
    film = stage(good + coarse).film(60s)
    expect film.numbers() == [1]
    for time in poll_times(15s, 60s) {
      expect film.at(time).statuses() == ["1 confirmed"]
      east = 20_000.0 + 200.0 * (time - 1s).float_seconds()
      expect film.at(time).track(1).distance_from(east) <= 500.0
    }
  })
}

test "an aircraft that flies straight at a distant, coarse radar is confirmed at its speed" {
  plots = cues_from("far", List.filled_by(10, i => (1s + i * 4s, "{200_000 - 800 * i} 270")))
  with_server(three_radars, () => {
    film = stage(plots).film(39s)
    for time in [15s, 39s] {
      expect film.at(time).statuses() == ["1 confirmed"]
      track = film.at(time).track(1)
      expect track.is_heading(90.0) and track.speed is some(speed) and 180 <= speed <= 220
    }
  })
}

test "an aircraft that's turning when a slow radar first sees it is confirmed by its fourth plot" {
  plots = cues_from("slow", [
    (3s, "20389 90.09"),
    (15.1s, "21774 91.93"),
    (27.2s, "22555 95.39"),
    (39.3s, "22491 99.33"),
    (51.4s, "21600 102.62"),
  ])

  with_server(three_radars, () => {
    film = stage(plots).film(54s)
    expect film.numbers() == [1]
    for time in [42s, 54s] { expect film.at(time).statuses() == ["1 confirmed"] }
  })
}

// Aircraft fly along bearing 90 from 50 km out, each going `step` meters from one sweep to the
// next.
test "aircraft in line get one confirmed track each by their sixth sweep, which flies their way" {
  (radar, first, period, sweeps, count, spacing, step, heading, speeds) = each(
    ("slow", 3s, 12s, 10, 4, 4600, 3000, 90.0, (245, 255)),
    ("hill", 1s, 4s, 12, 6, 1500, 1000, 90.0, (245, 255)),
    ("slow", 3s, 12s, 10, 4, 4600, -1600, 270.0, (129, 138)),
  )

  plots = List.filled_by(sweeps * count, i => {
    (sweep, aircraft) = (i / count, i % count)
    range = 50_000 + spacing * aircraft + step * sweep
    Cue { radar, time: first + sweep * period, place: "{range} 90" }
  })

  margin = if period == 4s { 2s } else { 3s }
  times = [5, sweeps - 1].map(sweep => first + sweep * period + margin)
  with_server(three_radars, () => {
    film = stage(plots).film(times[1])
    for track in film.polls.flat_map(each => each.tracks) {
      expect track.status == "tentative" or track.is_heading(heading)
    }

    owners = times.map(time => {
      confirmed = film.at(time).tracks.filter(track => track.status == "confirmed")
      expect confirmed.size == count
      flown = F64(step) * (time - first).float_seconds() / period.float_seconds()
      List.filled_by(count, aircraft => {
        east = F64(50_000 + spacing * aircraft) + flown
        track = confirmed.first_where(each => each.distance_from(east) <= 200.0)
          else panic("aircraft {aircraft} has no track")
        expect track.speed is some(speed) and speeds.0 <= speed <= speeds.1
        track.number
      })
    })

    expect owners[0] == owners[1] and film.at(times[1]).tracks.size == count
  })
}

test "several radars and consoles can act at once" {
  with_server(() => {
    lines = ["hill {stamp()} 30000 90", "coast {stamp()} 30000 270", "hill {stamp()} 30000 90"]
    simulate(only: [], () => tasks.each_index(6, i => {
      if i < 3 {
        send_datagram(lines[i], "radar-{i}")
      } else {
        expect poll("console-{i}").is_empty()
      }
    }))

    wait(2s)
    tasks.each_index(3, i => {
      expect poll("console-{i}").lines() == ["track 1 tentative 30000 0 - -"]
    })
  })
}

// The hill's antenna turns steadily, and first meets an aircraft `phase` into a turn. From its
// sixth pass on, the machine's clock is moved after each pass, whose plot is then sent again.
test "setting the machine's clock moves neither the exercise's time nor its tracks" {
  moves = each([-1.9s, -1h, 2h], [-1ms, -1s, -2s], [1h, -2.002s, -2.3s])
  phase = each(100ms, 3s)
  with_server(() => {
    wait(Clock.now().round_up(4s) + phase - Clock.now())
    (departure, steady) = (Clock.now(), Clock.monotonic())
    var echo = "", views = List<Text>()
    for time in poll_times(0s, 39s) {
      wait(steady + time - Clock.monotonic())
      if time % 4s == 0s {
        place = "{20_000 + 200 * time.seconds()} {phase * 360 / 4s}"
        echo = "hill {picture.unix_time(departure + time)} {place}"
        send_datagram(echo)
      }

      for i, move in moves {
        if time == 21.5s + i * 4s { move_clock(move) }
        if time == 22s + i * 4s { send_datagram(echo) }
      }

      expect (header(ask("tracks")).time - (departure + time)).abs() <= 251ms
      views.push(poll().statuses().join(", "))
    }

    views.dedup()
    expect views == ["", "1 tentative", "1 confirmed"]
    expect counts("hill") == Counts { accepted: 10, late: 3 }
  })
}

test "small setbacks in quick succession can't keep a track confirmed" {
  with_server(() => {
    fly_east(4)
    for _ in 0..12 {
      move_clock(-1.5s)
      wait(500ms)
    }

    expect poll().statuses() == ["1 coasting"]
  })
}

test "the clock gives the Unix time at first, and not the last picture's" {
  with_server(() => {
    wait(each(10ms, 1.2s))
    last_picture = ask("tracks")
    sent = Clock.now()
    reply = ask("clock")
    expect reply == with_header_of(reply, ["clock running rate 1.00"])
    expect header(reply).time == sent.round_down(1ms) + 1ms  // The simulated network takes 1 ms.
    expect header(reply).start == header(last_picture).start
  })
}

test "a freeze outlasts its connection, and the exercise resumes from where it stopped" {
  with_server(() => {
    fly_east(5)
    frozen = ask("freeze")
    expect frozen == with_header_of(frozen, ["clock frozen rate 1.00"])
    still = ask("tracks")
    expect header(still) == header(frozen) and Poll(still).statuses() == ["1 confirmed"]
    close("console")

    wait(10m)
    expect ask("tracks") == still and ask("clock") == frozen and ask("freeze") == frozen
    expect ask("resume") == frozen.replace("frozen", "running")
    resumed = Clock.now()
    wait(1s)
    running = ask("resume")
    expect (header(running).time - header(frozen).time - (Clock.now() - resumed)).abs() < 1ms
    expect poll().statuses() == ["1 confirmed"]
  })
}

// Some of these are late, and some are dated before the frozen time but still within the delay.
test "no plot changes a frozen picture, and those that are accepted are used afterward" {
  with_server(flags: each("", "--max-delay 1ms", "--max-delay 1100ms"), () => {
    wait(each(2s, 2.1s, 2.24s))
    time = header(ask("freeze")).time
    still = ask("tracks")
    for i in 0..40 { send_from_hill(time - 1.5s + i * 50ms, 10_000 * (i + 1)) }
    wait(5s)
    expect ask("tracks") == still

    accepted = counts("hill").accepted
    _ = ask("resume")
    wait(3s)
    expect 10 <= accepted < 40 and poll().tracks.size == accepted
  })
}

test "a poll that comes right behind a freeze gets the frozen time" {
  with_server(() => {
    wait(1.1s)
    [frozen, still] = ask_together(["freeze", "tracks"])
    expect frozen == with_header_of(frozen, ["clock frozen rate 1.00"])
    expect still == with_header_of(frozen, [])
  })
}

test "an instructor freezes an exercise, hurries through it, and talks it over" {
  with_server(hill_alone, () => {
    frozen = ask("freeze")
    t = header(frozen).time
    for sweep in 0..4 { send_from_hill(t + 1s + sweep * 4s, 20_000 + 800 * sweep) }
    wait(5s)
    expect counts("hill") == Counts { accepted: 4 }
    expect ask("tracks") == with_header_of(frozen, [])
    expect ask("clock") == frozen and ask("freeze") == frozen

    expect ask("rate 4") == with_header_of(frozen, ["clock frozen rate 4.00"])
    resumed = Clock.now()
    expect ask("resume") == with_header_of(frozen, ["clock running rate 4.00"])
    wait(resumed + 4s - Clock.now())
    refrozen = ask("freeze")
    expect (header(refrozen).time - (t + 16s)).abs() <= 10ms
    still = ask("tracks", "trainee")
    east = Poll(still).track(1).east
    expect still == with_header_of(refrozen, ["track 1 confirmed {east} 0 90.0 200"])
    expect (east - 23_000).abs() <= 5

    for connection in ["console", "trainee"] { close(connection) }
    wait(2m)
    for _ in 0..2 { send_from_hill(t + 17s, 23_200) }
    send_from_hill(t + 13s, 22_400)
    send_from_hill(t + 90s, 30_000)
    wait(1s)
    expect counts("hill") == Counts { accepted: 5, duplicate: 1, late: 1, early: 1 }
    expect ask("tracks") == still

    _ = ask("rate 1\nresume")
    expect statuses_at(t + 22s) == ["1 confirmed"]
    expect statuses_at(t + 26s) == ["1 coasting"]
    expect statuses_at(t + 50s).is_empty()
    send_from_hill(t + 51s, 20_000)
    expect statuses_at(t + 53s) == ["2 tentative"]
  })
}

test "a bad rate changes nothing, and leaves the connection open" {
  with_server(() => {
    for rest in ["", " 0", " 0.24", " 8.01", " 1.234", " -1", " 1e0", " fast", " ", " 2 2"] {
      expect ask("rate{rest}") == "error bad rate\nend\n"
    }

    not_text = write_bytes("console", concat(["rate ", [0xff], "\n"]), 1s)
    expect not_text.bytes() == "error bad rate\nend\n" and not not_text.is_closed()
    expect ask("clock").ends_with("\nclock running rate 1.00\nend\n")
    expect ask("rate 8").ends_with("\nclock running rate 8.00\nend\n")
    expect ask("rate 0.25").ends_with("\nclock running rate 0.25\nend\n")
  })
}

test "at any rate, a plot has --max-delay on the exercise clock to arrive" {
  (text, percent) = each(("0.25", 25), ("1.5", 150), ("8", 800))
  with_server(() => {
    _ = ask("rate {text}")
    for i in 0..25 {
      wait(i * 10ms)

      // `ask` returns 100 ms after the reply.
      now = header(ask("clock")).time + 100ms * percent / 100
      on_time = picture.unix_time(now - 950ms)
      send_datagram("hill {on_time} 9000 0\nhill {picture.unix_time(now - 1.52s)} 9000 180")
    }

    wait(1s)
    expect counts("hill") == Counts { accepted: 25, late: 25 }
  })
}

test "there are four pictures in a real second, at any rate, however often the clock is read" {
  rate = each("0.25", "1", "2.5", "8")
  with_server(() => {
    _ = ask("rate {rate}")
    end = Clock.now() + 10s
    var times = Set<Moment>()
    while Clock.now() < end {
      times.add(header(ask("tracks\nclock\nresume\nrate {rate}")).time)
    }

    expect 40 <= times.size <= 41
  })
}

test "a console's minute of silence is in real time" {
  with_server(() => {
    _ = ask(each("freeze", "rate 8", "rate 0.25"))
    wait(59s)
    expect not write_bytes("console", "", 100ms).is_closed()
    wait(2s)
    expect write_bytes("console", "", 100ms).is_closed()
  })
}

test "a new exercise keeps nothing but the consoles, and begins at the Unix time" {
  with_server(() => {
    no_counts = ask("radars", "trainee")
    fly_east(5)
    _ = ask("rate 0.25")
    frozen = ask("freeze")
    send_from_hill(header(frozen).time + 5s, 90_000)
    send_datagram("nonsense")
    wait(1s)
    expect counts("hill") == Counts { accepted: 6, duplicate: 5 }
    move_clock(each(0s, -1h, 1h))

    sent = Clock.now()
    [reply, tracks, radars] = ask_together(["new", "tracks", "radars"])
    expect reply == with_header_of(reply, ["clock running rate 1.00"])
    expect tracks == with_header_of(reply, []) and radars == no_counts
    expect header(reply).start != header(frozen).start and header(reply).time == header(reply).start
    expect sent.round_down(1ms) <= header(reply).start <= Clock.now() - 100ms
    expect header(ask("tracks", "trainee")).start == header(reply).start
    while Clock.now() < sent + 10s { expect poll("trainee").is_empty() }
    expect ask("radars", "trainee") == no_counts

    fly_east(1)
    expect poll("trainee").lines() == ["track 1 tentative 20000 0 - -"]
  })
}

test "exercises that are ordered in one write have different starts" {
  with_server(() => {
    answers = ask_together(["new", "new", "new"])
    expect Set.of(answers.map(reply => header(reply).start)).size == 3
  })
}

test "commands that several consoles send at once take effect one at a time" {
  with_server(() => simulate(only: [], () => {
    starts = tasks.map_index(3, i => header(ask("new", "console-{i}")).start)
    expect Set.of(starts).size == 3 and starts.max() == header(ask("tracks")).start

    answers = tasks.map_index(3, i => {
      ask_together(["rate {i + 2}", "freeze", "tracks"], "console-{i}")
    })

    frozen = header(ask("clock"))
    for i, answer in answers {
      [rate, freeze, tracks] = answer
      expect rate.ends_with(" rate {i + 2}.00\nend\n")
      expect header(freeze) == frozen and header(tracks) == frozen
    }
  }))
}

const exercise_is_frozen = "error the exercise is frozen\nend\n"
const no_such_track = "error no such track\nend\n"

// The number and status in the reply to a `confirm` that isn't refused.
fn confirm(number: Str, connection: Str = "console") -> Text {
  [status] = Poll(ask("confirm {number}", connection)).statuses() else panic("it isn't one track")
  status
}

const departures: List<Cue> = cues_from("hill", [
  (1s, "20000 90"),
  (5s, "20800 90"),
  (9s, "21600 90"),
  (3s, "30000 270"),
  (7s, "30800 270"),
  (11s, "31600 270"),
  (15s, "32400 270"),
])

// Where a reply's track 1 was at this time, if it's flying east at 196 m/s.
fn east_at(time: Moment, reply: Str) -> Int {
  Poll(reply).track(1).east + 196 * (time - header(reply).time).ms() / 1000
}

test "a controller confirms a departure, which then coasts and is dropped as its plots have earned" {
  with_server(hill_alone, () => {
    t = stage(departures).zero
    expect statuses_at(t + 9s) == ["1 tentative", "2 tentative"]
    before = ask("tracks")
    reply = ask("confirm 1")
    east = east_at(header(reply).time, reply)
    expect reply == with_header_of(reply, ["track 1 confirmed {east} 0 90.0 196"])
    expect (east_at(t + 9s, reply) - 21_550).abs() <= 50
    expect (east_at(t + 9s, reply) - east_at(t + 9s, before)).abs() <= 2
    expect poll("trainee").statuses() == ["1 confirmed", "2 tentative"]

    expect confirm("1") == "1 confirmed"
    expect statuses_at(t + 14s) == ["1 confirmed", "2 tentative"]
    expect statuses_at(t + 18s) == ["1 coasting", "2 confirmed"]
    expect confirm("1") == "1 coasting" and confirm("2") == "2 confirmed"
    expect confirm("000000000000000000000002") == "2 confirmed"
    expect statuses_at(t + 22s).map(each => each.starts_with("2 ")) == [true]
    expect ask("confirm 1") == no_such_track

    for rest in ["", "0", "3", "-2", "+2", "2.0", "two", "2 2", "9".repeat(23)] {
      expect ask("confirm {rest}".trim()) == no_such_track
    }

    expect poll().statuses() == ["2 coasting"]
    _ = ask("new")
    expect ask("confirm 2") == no_such_track
  })
}

test "a confirmation outlasts its connection and a missed sweep, but not its exercise" {
  with_server(hill_alone, () => {
    expect statuses_at(stage(departures).zero + 9s).size == 2
    expect confirm("1") == "1 confirmed"

    u = stage(cues_from("hill", [(1s, "20000 90"), (5s, "20800 90"), (13s, "22400 90")])).zero
    expect statuses_at(u + 8s) == ["1 tentative"]
    expect confirm("1", "controller") == "1 confirmed"
    close("controller")
    expect statuses_at(u + 13s) == ["1 coasting"]
    expect statuses_at(u + 16s) == ["1 confirmed"]
    expect statuses_at(u + 25s).is_empty()
  })
}

test "`confirm` takes effect at the clock's time, and a poll right behind it agrees" {
  with_server(hill_alone, () => {
    _ = statuses_at(stage(departures).zero + 9s + each(0ms, 80ms, 160ms))
    [clock, reply, tracks] = ask_together(["clock", "confirm 2", "tracks"])
    expect clock == with_header_of(tracks, ["clock running rate 1.00"])
    expect reply == with_header_of(tracks, [Poll(tracks).track(2).line])
    expect Poll(tracks).statuses() == ["1 tentative", "2 confirmed"]
  })
}

test "a track with no fresh plot coasts as soon as it's confirmed by hand" {
  with_server(hill_alone, () => {
    t = stage(departures[..2]).zero
    expect statuses_at(t + 13s) == ["1 tentative"]
    expect confirm("1") == "1 coasting"
    expect statuses_at(t + 14s) == ["1 coasting"]
  })
}

test "a lone echo can't be confirmed by hand, even if both radars see it" {
  radars = each(["hill"], ["hill", "coast"])
  with_server(() => {
    for radar in radars {
      send_datagram("{radar} {stamp()} 30000 {if radar == "hill" { 90 } else { 270 }}")
    }

    wait(2s)
    expect ask("confirm 1") == "error no radar has seen the track twice\nend\n"
    expect poll().lines() == ["track 1 tentative 30000 0 - -"]

    wait(2s)
    send_from_hill(Clock.now(), 30_000)
    wait(2s)
    expect poll().statuses() == ["1 tentative"]
    expect confirm("1") == "1 confirmed"
  })
}

test "`confirm` changes nothing during a freeze" {
  with_server(hill_alone, () => {
    _ = statuses_at(stage(departures).zero + 9s)
    expect confirm("1") == "1 confirmed"
    _ = ask("freeze")
    still = ask("tracks")
    expect ask("confirm 1") == with_header_of(still, [Poll(still).track(1).line])
    expect ask("confirm 2") == exercise_is_frozen
    expect ask("confirm 3") == no_such_track
    expect ask("tracks") == still

    _ = ask("resume")
    expect poll().statuses() == ["1 confirmed", "2 tentative"]
    expect confirm("2") == "2 confirmed"
  })
}

// The fourth plot is taken up at some point among these, often between two pictures.
test "no poll shows a track as tentative after `confirm` has found it confirmed by its plots" {
  with_server(hill_alone, () => {
    t = stage(departures).zero
    wait(t + 15.9s + each(0..12) * 40ms - header(ask("clock")).time)
    [reply, tracks] = ask_together(["confirm 2", "tracks"])
    expect Poll(reply).statuses() == ["2 confirmed"]
      and Poll(tracks).track(2) == Poll(reply).track(2)
  })
}

test "a `confirm` that races with others, a freeze or a new exercise is done whole or not at all" {
  other = each("confirm 2", "freeze", "new")
  with_server(hill_alone, () => {
    _ = statuses_at(stage(departures).zero + 9s)
    simulate(only: [], () => {
      answers = tasks.map_index(3, i => {
        [reply, tracks] =
          ask_together([if i == 0 { other } else { "confirm 1" }, "tracks"], "console-{i}")
        (reply, tracks)
      })

      last = ask("tracks")
      statuses = Poll(last).statuses()
      for (reply, tracks) in answers[1..] {
        if reply.starts_with("error ") {
          expect other != "confirm 2"
          expect reply == if other == "new" { no_such_track } else { exercise_is_frozen }
        } else {
          expect Poll(reply).statuses() == ["1 confirmed"]
          expect not (Poll(tracks).statuses() + statuses).has("1 tentative")
        }
      }

      if answers[1..].all(((reply, _)) => reply.starts_with("error ")) {
        expect not statuses.has("1 confirmed")
      }

      (_, after_other) = answers[0]
      if other == "freeze" { expect after_other == last }
      if other == "new" { expect last == with_header_of(last, []) }
      expect statuses.has("2 confirmed") == (other == "confirm 2")
    })
  })
}

type RealMs = Int where 0 <= it <= 3000
type TrackNumber = Int where 1 <= it <= 3
type Lesson = List<(Adjustment, RealMs, TrackNumber?)> where it.size <= 12
type Tenths = Int where 0 <= it < 400
type Near = Int where 0 <= it < 4
type Echoes = List<(Tenths, Near)> where it.size <= 20

// An aircraft flies east among false echoes. Each picture is compared with that of a fresh tracker,
// which goes straight to each confirmation that was given, and then to the picture's time.
test "freezes and rates make no difference to the tracks" (lesson: Lesson, echoes: Echoes) {
  with_server(() => {
    t = header(ask("freeze")).time
    plots = (List.filled_by<(Tenths, Near)>(8, i => (40 * i, 0)) + echoes).map(((tenths, near)) => {
      (time, range) = (t + tenths * 100ms, 20_000 + 20 * tenths + 200 * near)
      send_from_hill(time, range)
      polar_plot(hill, time - Moment.epoch(), F64(range), 90.0)
    })

    var latest = header(ask("resume")).time, confirmations = List<(Moment, Int)>()
    for (adjustment, pause, number) in lesson {
      changed = header(ask(match adjustment {
        :freeze => "freeze"
        :resume => "resume"
        :rate(rate) => "rate {rate}"
      })).time

      expect changed >= latest
      wait(pause * 1ms)
      reply = ask("tracks")
      time = header(reply).time
      latest = max(changed, time)

      var tracker = Tracker(two_radars, t)
      for plot in plots { _ = tracker.add(plot, t) }
      for (given, confirmed) in confirmations {
        tracker.advance(given - 1s)
        index = tracker.roster.tracks.find_where(track => track.number == confirmed)
        tracker.confirm(index else panic("there was no such track"))
      }

      tracker.advance(time - 1s)
      tracks = tracker.reports(time)
      plain = Picture { exercise: header(reply).start, time, tracks, tallies: [], unreadable: 0 }
      expect reply == plain.tracks_reply()

      chosen = number else continue
      answer = ask("confirm {chosen}")
      if answer.starts_with("exercise ") { confirmations.push((header(answer).time, chosen)) }
    }
  })
}

test "a restart begins another exercise" {
  with_server(() => {
    fly_east(1)
    before = ask("tracks")
    kill()
    start([])
    expect header(ask("tracks", "b")).start != header(before).start
    expect poll("b").is_empty()
  })
}

test "a bad line closes the connection" {
  with_server(() => {
    reply = write_bytes("a", "{each("launch", "", "rate2", "freeze now")}\nradars\n", 1s)
    expect reply.bytes() == "error unknown command\n" and reply.is_closed()
    expect ask("x".repeat(300), "b") == "error line too long\n"
  })
}

test "no bytes from a radar or a console disturb a track, except `new`" (
  datagram: List<u8>,
  line: List<u8>,
) {
  with_server(() => {
    fly_east(4)
    send_datagram(datagram)
    send_datagram(concat(["hill {stamp()} ", datagram]))
    received = write_bytes("stranger", concat([line, "\n"]), 100ms).bytes().utf8_lossy()
    answered = line.split('\n').list().first_items(received.count("end\n"))
    _ = ask("rate 1")  // If the line set a high rate, the silent aircraft would rightly coast.
    wait(2s)
    if answered.any(command => command.trim() == "new") {
      expect poll().is_empty()
    } else {
      expect poll().statuses().first() == "1 confirmed"
    }
  })
}

test "a console is disconnected after a minute of silence, and no sooner" {
  last_words = each("", "tracks\n", "tra")
  with_server(() => {
    silent_from = Clock.now()
    _ = write_bytes("silent", last_words, 100ms)
    _ = poll("busy")
    wait(silent_from + 59s - Clock.now())
    expect not write_bytes("silent", "", 100ms).is_closed()
    _ = poll("busy")

    wait(silent_from + 61s - Clock.now())
    goodbye = write_bytes("silent", "", 100ms)
    expect goodbye.is_closed() and goodbye.bytes().is_empty()
    fly_east(1)
    expect poll("busy").lines() == ["track 1 tentative 20000 0 - -"]
  })
}

test "the server ends if the consoles' port is taken" {
  with_server(() => {
    outcome = run_command(usual_flags.replace("7000", "7002"))
    expect outcome.exit_code == 1 and outcome.stderr.contains("8090")
  })
}

test "a shutdown doesn't wait for an idle console" {
  with_server(() => {
    _ = ask("radars")
    since = checkpoint()
    send_sigterm()
    expect since.exit_codes() == [0] and checkpoint().at - since.at < 1000
  })
}
