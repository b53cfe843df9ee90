// The exercise clock: reading it, freezing it, changing its rate and beginning another exercise.
import tasks
import server/scenarios { close, move_clock, wait, write_bytes }
import /src/exercise_clock { Adjustment }
import /src/helpers { hill, polar_plot, two_radars }
import /src/picture { Picture }
import /src/tracker { Tracker }
import ./replies { Counts, Poll, header, with_header_of }
import ./server {
  ask, ask_together, counts, fly_east, hill_alone, poll, send_datagram, send_from_hill, statuses_at,
  with_server,
}
import ./staging { poll_times }

with scenarios

type RealMs = Int where 0 <= it <= 3000
type TrackNumber = Int where 1 <= it <= 3
type Lesson = List<(Adjustment, RealMs, TrackNumber?)> where it.size <= 12
type Tenths = Int where 0 <= it < 400
type Near = Int where 0 <= it < 4
type Echoes = List<(Tenths, Near)> where it.size <= 20

test "the clock gives the Unix time at first, and not the last picture's" {
  with_server(() => {
    wait(each(10ms, 1.2s))
    last_picture = ask("tracks")
    sent = Clock.now()
    reply = ask("clock")
    expect reply == with_header_of(reply, ["clock running rate 1.00"])
    expect header(reply).time == sent.round_down(1ms) + 1ms  // The simulated network takes 1 ms.
    expect header(reply).start == header(last_picture).start
  })
}

// The hill's antenna turns steadily, and first meets an aircraft `phase` into a turn. From its
// sixth pass on, the machine's clock is moved after each pass, whose plot is then sent again.
test "setting the machine's clock moves neither the exercise's time nor its tracks" {
  moves = each([-1.9s, -1h, 2h], [-1ms, -1s, -2s], [1h, -2.002s, -2.3s])
  phase = each(100ms, 3s)
  with_server(() => {
    wait(Clock.now().round_up(4s) + phase - Clock.now())
    (departure, steady) = (Clock.now(), Clock.monotonic())
    var echo = "", views = List<Text>()
    for time in poll_times(0s, 39s) {
      wait(steady + time - Clock.monotonic())
      if time % 4s == 0s {
        place = "{20_000 + 200 * time.seconds()} {phase * 360 / 4s}"
        echo = "hill {picture.time_text(departure + time)} {place}"
        send_datagram(echo)
      }

      for i, move in moves {
        if time == 21.5s + i * 4s { move_clock(move) }
        if time == 22s + i * 4s { send_datagram(echo) }
      }

      expect (header(ask("tracks")).time - (departure + time)).abs() <= 251ms
      views.push(poll().statuses().join(", "))
    }

    views.dedup()
    expect views == ["", "1 tentative", "1 confirmed"]
    expect counts("hill") == Counts { accepted: 10, late: 3 }
  })
}

test "small setbacks in quick succession can't keep a track confirmed" {
  with_server(() => {
    fly_east(4)
    for _ in 0..12 {
      move_clock(-1.5s)
      wait(500ms)
    }

    expect poll().statuses() == ["1 coasting"]
  })
}

test "a freeze outlasts its connection, and the exercise resumes from where it stopped" {
  with_server(() => {
    fly_east(5)
    frozen = ask("freeze")
    expect frozen == with_header_of(frozen, ["clock frozen rate 1.00"])
    still = ask("tracks")
    expect header(still) == header(frozen) and Poll(still).statuses() == ["1 confirmed"]
    close("console")

    wait(10m)
    expect ask("tracks") == still and ask("clock") == frozen and ask("freeze") == frozen
    expect ask("resume") == frozen.replace("frozen", "running")
    resumed = Clock.now()
    wait(1s)
    running = ask("resume")
    expect (header(running).time - header(frozen).time - (Clock.now() - resumed)).abs() < 1ms
    expect poll().statuses() == ["1 confirmed"]
  })
}

// Some of these are late, and some are dated before the frozen time but still within the delay.
test "no plot changes a frozen picture, and those that are accepted are used afterward" {
  with_server(flags: each("", "--max-delay 1ms", "--max-delay 1100ms"), () => {
    wait(each(2s, 2.1s, 2.24s))
    time = header(ask("freeze")).time
    still = ask("tracks")
    for i in 0..40 { send_from_hill(time - 1.5s + i * 50ms, 10_000 * (i + 1)) }
    wait(5s)
    expect ask("tracks") == still

    accepted = counts("hill").accepted
    _ = ask("resume")
    wait(3s)
    expect 10 <= accepted < 40 and poll().tracks.size == accepted
  })
}

test "a poll that comes right behind a freeze gets the frozen time" {
  with_server(() => {
    wait(1.1s)
    [frozen, still] = ask_together(["freeze", "tracks"]) else panic("a reply is missing")
    expect frozen == with_header_of(frozen, ["clock frozen rate 1.00"])
    expect still == with_header_of(frozen, [])
  })
}

test "a bad rate changes nothing, and leaves the connection open" {
  with_server(() => {
    for rest in ["", " 0", " 0.24", " 8.01", " 1.234", " -1", " 1e0", " fast", " ", " 2 2"] {
      expect ask("rate{rest}") == "error bad rate\nend\n"
    }

    not_text = write_bytes("console", concat(["rate ", [0xff], "\n"]), 1s)
    expect not_text.bytes() == "error bad rate\nend\n" and not not_text.is_closed()
    expect ask("clock").ends_with("\nclock running rate 1.00\nend\n")
    expect ask("rate 8").ends_with("\nclock running rate 8.00\nend\n")
    expect ask("rate 0.25").ends_with("\nclock running rate 0.25\nend\n")
  })
}

test "there are four pictures in a real second, at any rate, however often the clock is read" {
  rate = each("0.25", "1", "2.5", "8")
  with_server(() => {
    _ = ask("rate {rate}")
    end = Clock.now() + 10s
    var times = Set<Moment>()
    while Clock.now() < end {
      times.add(header(ask("tracks\nclock\nresume\nrate {rate}")).time)
    }

    expect 40 <= times.size <= 41
  })
}

test "an instructor freezes an exercise, hurries through it, and talks it over" {
  with_server(hill_alone, () => {
    frozen = ask("freeze")
    t = header(frozen).time
    for sweep in 0..4 { send_from_hill(t + 1s + sweep * 4s, 20_000 + 800 * sweep) }
    wait(5s)
    expect counts("hill") == Counts { accepted: 4 }
    expect ask("tracks") == with_header_of(frozen, [])
    expect ask("clock") == frozen and ask("freeze") == frozen

    expect ask("rate 4") == with_header_of(frozen, ["clock frozen rate 4.00"])
    resumed = Clock.now()
    expect ask("resume") == with_header_of(frozen, ["clock running rate 4.00"])
    wait(resumed + 4s - Clock.now())
    refrozen = ask("freeze")
    expect (header(refrozen).time - (t + 16s)).abs() <= 10ms
    still = ask("tracks", "trainee")
    east = Poll(still).track(1).east
    expect still == with_header_of(refrozen, ["track 1 confirmed {east} 0 90.0 200"])
    expect (east - 23_000).abs() <= 5

    for connection in ["console", "trainee"] { close(connection) }
    wait(2m)
    for _ in 0..2 { send_from_hill(t + 17s, 23_200) }
    send_from_hill(t + 13s, 22_400)
    send_from_hill(t + 90s, 30_000)
    wait(1s)
    expect counts("hill") == Counts { accepted: 5, duplicate: 1, late: 1, early: 1 }
    expect ask("tracks") == still

    _ = ask("rate 1\nresume")
    expect statuses_at(t + 22s) == ["1 confirmed"]
    expect statuses_at(t + 26s) == ["1 coasting"]
    expect statuses_at(t + 50s).is_empty()
    send_from_hill(t + 51s, 20_000)
    expect statuses_at(t + 53s) == ["2 tentative"]
  })
}

// An aircraft flies east among false echoes. Each picture is compared with that of a fresh tracker,
// which goes straight to each confirmation that was given, and then to the picture's time.
test "freezes and rates make no difference to the tracks" (lesson: Lesson, echoes: Echoes) {
  with_server(() => {
    t = header(ask("freeze")).time
    plots = (List.filled_by<(Tenths, Near)>(8, i => (40 * i, 0)) + echoes).map(((tenths, near)) => {
      (time, range) = (t + tenths * 100ms, 20_000 + 20 * tenths + 200 * near)
      send_from_hill(time, range)
      polar_plot(hill, time - Moment.epoch(), F64(range), 90.0)
    })

    var latest = header(ask("resume")).time, confirmations = List<(Moment, Int)>()
    for (adjustment, pause, number) in lesson {
      changed = header(ask(match adjustment {
        :freeze => "freeze"
        :resume => "resume"
        :rate(rate) => "rate {rate}"
      })).time

      expect changed >= latest
      wait(pause * 1ms)
      reply = ask("tracks")
      time = header(reply).time
      latest = max(changed, time)

      var tracker = Tracker(two_radars, t)
      for plot in plots { _ = tracker.add(plot, t) }
      for (given, confirmed) in confirmations {
        tracker.advance(given - 1s)
        index = tracker.roster.tracks.find_where(track => track.number == confirmed)
        tracker.confirm(index else panic("there was no such track"))
      }

      tracker.advance(time - 1s)
      tracks = tracker.reports(time)
      plain = Picture { exercise: header(reply).start, time, tracks, tallies: [], unreadable: 0 }
      expect reply == plain.tracks_reply()

      chosen = number else continue
      answer = ask("confirm {chosen}")
      if answer.starts_with("exercise ") { confirmations.push((header(answer).time, chosen)) }
    }
  })
}

test "a new exercise keeps nothing but the consoles, and begins at the Unix time" {
  with_server(() => {
    no_counts = ask("radars", "trainee")
    fly_east(5)
    _ = ask("rate 0.25")
    frozen = ask("freeze")
    send_from_hill(header(frozen).time + 5s, 90_000)
    send_datagram("nonsense")
    wait(1s)
    expect counts("hill") == Counts { accepted: 6, duplicate: 5 }
    move_clock(each(0s, -1h, 1h))

    sent = Clock.now()
    [reply, tracks, radars] =
      ask_together(["new", "tracks", "radars"]) else panic("a reply is missing")
    expect reply == with_header_of(reply, ["clock running rate 1.00"])
    expect tracks == with_header_of(reply, []) and radars == no_counts
    expect header(reply).start != header(frozen).start and header(reply).time == header(reply).start
    expect sent.round_down(1ms) <= header(reply).start <= Clock.now() - 100ms
    expect header(ask("tracks", "trainee")).start == header(reply).start
    while Clock.now() < sent + 10s { expect poll("trainee").is_empty() }
    expect ask("radars", "trainee") == no_counts

    fly_east(1)
    expect poll("trainee").lines() == ["track 1 tentative 20000 0 - -"]
  })
}

test "exercises that are ordered in one write have different starts" {
  with_server(() => {
    answers = ask_together(["new", "new", "new"])
    expect Set.of(answers.map(reply => header(reply).start)).size == 3
  })
}

test "commands that several consoles send at once take effect one at a time" {
  with_server(() => simulate(only: [], () => {
    starts = tasks.map_index(3, i => header(ask("new", "console-{i}")).start)
    expect Set.of(starts).size == 3 and starts.max() == header(ask("tracks")).start

    answers = tasks.map_index(3, i => {
      ask_together(["rate {i + 2}", "freeze", "tracks"], "console-{i}")
    })

    frozen = header(ask("clock"))
    for i, answer in answers {
      [rate, freeze, tracks] = answer else panic("a reply is missing")
      expect rate.ends_with(" rate {i + 2}.00\nend\n")
      expect header(freeze) == frozen and header(tracks) == frozen
    }
  }))
}
