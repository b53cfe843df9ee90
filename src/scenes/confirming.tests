// Confirming a track by hand.
import tasks
import server/scenarios { close, wait }
import ./replies { Poll, header, with_header_of }
import ./server {
  ask, ask_together, hill_alone, poll, send_datagram, send_from_hill, stamp, statuses_at,
  with_server,
}
import ./staging { Cue, cues_from, stage }

with scenarios

const exercise_is_frozen = "error the exercise is frozen\nend\n"
const no_such_track = "error no such track\nend\n"

const departures: List<Cue> = cues_from("hill", [
  (1s, "20000 90"),
  (5s, "20800 90"),
  (9s, "21600 90"),
  (3s, "30000 270"),
  (7s, "30800 270"),
  (11s, "31600 270"),
  (15s, "32400 270"),
])

// The number and status in the reply to a `confirm` that isn't refused.
fn confirm(number: Str, connection: Str = "console") -> Text {
  [status] = Poll(ask("confirm {number}", connection)).statuses() else panic("it isn't one track")
  status
}

// Where a reply's track 1 was at this time, if it's flying east at 196 m/s.
fn east_at(time: Moment, reply: Str) -> Int {
  Poll(reply).track(1).east + 196 * (time - header(reply).time).ms() / 1000
}

test "a controller confirms a departure, which then coasts and is dropped as its plots have earned" {
  with_server(hill_alone, () => {
    t = stage(departures).zero
    expect statuses_at(t + 9s) == ["1 tentative", "2 tentative"]
    before = ask("tracks")
    reply = ask("confirm 1")
    east = east_at(header(reply).time, reply)
    expect reply == with_header_of(reply, ["track 1 confirmed {east} 0 90.0 196"])
    expect (east_at(t + 9s, reply) - 21_550).abs() <= 50
    expect (east_at(t + 9s, reply) - east_at(t + 9s, before)).abs() <= 2
    expect poll("trainee").statuses() == ["1 confirmed", "2 tentative"]

    expect confirm("1") == "1 confirmed"
    expect statuses_at(t + 14s) == ["1 confirmed", "2 tentative"]
    expect statuses_at(t + 18s) == ["1 coasting", "2 confirmed"]
    expect confirm("1") == "1 coasting" and confirm("2") == "2 confirmed"
    expect confirm("000000000000000000000002") == "2 confirmed"
    expect statuses_at(t + 22s).map(each => each.starts_with("2 ")) == [true]
    expect ask("confirm 1") == no_such_track

    for rest in ["", "0", "3", "-2", "+2", "2.0", "two", "2 2", "9".repeat(23)] {
      expect ask("confirm {rest}".trim()) == no_such_track
    }

    expect poll().statuses() == ["2 coasting"]
    _ = ask("new")
    expect ask("confirm 2") == no_such_track
  })
}

test "a confirmation outlasts its connection and a missed sweep, but not its exercise" {
  with_server(hill_alone, () => {
    expect statuses_at(stage(departures).zero + 9s).size == 2
    expect confirm("1") == "1 confirmed"

    u = stage(cues_from("hill", [(1s, "20000 90"), (5s, "20800 90"), (13s, "22400 90")])).zero
    expect statuses_at(u + 8s) == ["1 tentative"]
    expect confirm("1", "controller") == "1 confirmed"
    close("controller")
    expect statuses_at(u + 13s) == ["1 coasting"]
    expect statuses_at(u + 16s) == ["1 confirmed"]
    expect statuses_at(u + 25s).is_empty()
  })
}

test "`confirm` takes effect at the clock's time, and a poll right behind it agrees" {
  with_server(hill_alone, () => {
    _ = statuses_at(stage(departures).zero + 9s + each(0ms, 80ms, 160ms))
    [clock, reply, tracks] =
      ask_together(["clock", "confirm 2", "tracks"]) else panic("a reply is missing")
    expect clock == with_header_of(tracks, ["clock running rate 1.00"])
    expect reply == with_header_of(tracks, [Poll(tracks).track(2).line])
    expect Poll(tracks).statuses() == ["1 tentative", "2 confirmed"]
  })
}

test "a track with no fresh plot coasts as soon as it's confirmed by hand" {
  with_server(hill_alone, () => {
    t = stage(departures[..2]).zero
    expect statuses_at(t + 13s) == ["1 tentative"]
    expect confirm("1") == "1 coasting"
    expect statuses_at(t + 14s) == ["1 coasting"]
  })
}

test "a lone echo can't be confirmed by hand, even if both radars see it" {
  radars = each(["hill"], ["hill", "coast"])
  with_server(() => {
    for radar in radars {
      send_datagram("{radar} {stamp()} 30000 {if radar == "hill" { 90 } else { 270 }}")
    }

    wait(2s)
    expect ask("confirm 1") == "error no radar has seen the track twice\nend\n"
    expect poll().lines() == ["track 1 tentative 30000 0 - -"]

    wait(2s)
    send_from_hill(Clock.now(), 30_000)
    wait(2s)
    expect poll().statuses() == ["1 tentative"]
    expect confirm("1") == "1 confirmed"
  })
}

test "`confirm` changes nothing during a freeze" {
  with_server(hill_alone, () => {
    _ = statuses_at(stage(departures).zero + 9s)
    expect confirm("1") == "1 confirmed"
    _ = ask("freeze")
    still = ask("tracks")
    expect ask("confirm 1") == with_header_of(still, [Poll(still).track(1).line])
    expect ask("confirm 2") == exercise_is_frozen
    expect ask("confirm 3") == no_such_track
    expect ask("tracks") == still

    _ = ask("resume")
    expect poll().statuses() == ["1 confirmed", "2 tentative"]
    expect confirm("2") == "2 confirmed"
  })
}

// The fourth plot is taken up at some point among these, often between two pictures.
test "no poll shows a track as tentative after `confirm` has found it confirmed by its plots" {
  with_server(hill_alone, () => {
    t = stage(departures).zero
    wait(t + 15.9s + each(0..12) * 40ms - header(ask("clock")).time)
    [reply, tracks] = ask_together(["confirm 2", "tracks"]) else panic("a reply is missing")
    expect Poll(reply).statuses() == ["2 confirmed"]
      and Poll(tracks).track(2) == Poll(reply).track(2)
  })
}

test "a `confirm` that races with others, a freeze or a new exercise is done whole or not at all" {
  other = each("confirm 2", "freeze", "new")
  with_server(hill_alone, () => {
    _ = statuses_at(stage(departures).zero + 9s)
    simulate(only: [], () => {
      answers = tasks.map_index(3, i => {
        [reply, tracks] = ask_together(
          [if i == 0 { other } else { "confirm 1" }, "tracks"],
          "console-{i}",
        ) else panic("a reply is missing")
        (reply, tracks)
      })

      last = ask("tracks")
      statuses = Poll(last).statuses()
      for (reply, tracks) in answers[1..] {
        if reply.starts_with("error ") {
          expect other != "confirm 2"
          expect reply == if other == "new" { no_such_track } else { exercise_is_frozen }
        } else {
          expect Poll(reply).statuses() == ["1 confirmed"]
          expect not (Poll(tracks).statuses() + statuses).has("1 tentative")
        }
      }

      if answers[1..].all(((reply, _)) => reply.starts_with("error ")) {
        expect not statuses.has("1 confirmed")
      }

      (_, after_other) = answers[0]
      if other == "freeze" { expect after_other == last }
      if other == "new" { expect last == with_header_of(last, []) }
      expect statuses.has("2 confirmed") == (other == "confirm 2")
    })
  })
}
