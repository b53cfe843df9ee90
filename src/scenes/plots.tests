// Which plots the server accepts, and how long they have to arrive.
import tasks
import server/scenarios { checkpoint, wait }
import /src/picture
import ./replies { Counts, header }
import ./server { ask, hill_coast_and_slow, counts, poll, send_datagram, stamp, with_server }
import ./staging { begin_frozen }

with scenarios

test "a console can see what became of each radar's plots" {
  with_server(() => {
    echo = "hill {stamp()} 9000 45"
    send_datagram("{echo}\nnonsense\n\ncoast {stamp(-2s)} 100 1\ncoast {stamp(1h)} 100 1\n")
    send_datagram(echo)
    send_datagram([0xff, 0, 0xfe])
    wait(1s)
    expect ask("radars").lines() == [
      "radar hill accepted 1 duplicate 1 late 0 early 0 overflow 0",
      "radar coast accepted 0 duplicate 0 late 1 early 1 overflow 0",
      "unreadable 2",
      "end",
    ]
  })
}

test "a plot is a duplicate if it agrees to the millisecond, the meter and the millidegree" {
  with_server(hill_coast_and_slow, () => {
    t = begin_frozen()
    (time, next) = (picture.time_text(t + 1s), picture.time_text(t + 1.001s))
    send_datagram("hill {time} 20000 90")
    send_datagram("hill {time}4 20000.4 90.0004")
    send_datagram("hill {next} 20000 90")
    send_datagram("hill {time} 20001 90")
    send_datagram("hill {time} 20000 90.001")
    wait(1s)
    expect counts("hill") == Counts { accepted: 4, duplicate: 1 }
  })
}

test "every problem is counted, but only an exercise's first of each kind and radar is logged" {
  with_server(hill_coast_and_slow, () => {
    for _ in 0..2 {
      t = begin_frozen()
      since = checkpoint()
      (late, early) = (picture.time_text(t - 5s), picture.time_text(t + 90s))
      lines = ["hill {late} 9000 90", "hill {early} 9000 90", "coast {late} 9000 90", "nonsense"]
      for _ in 0..2 {
        for line in lines { send_datagram(line) }
      }

      wait(1s)
      expect counts("hill") == Counts { late: 2, early: 2 }
        and counts("coast") == Counts { late: 2 }
      expect ask("radars").lines().has("unreadable 2")
      expect since.log_lines().count(line => line.contains("ignoring")) == 4
    }
  })
}

test "a plot has --max-delay to arrive, and tracks take it up only after that" {
  (flags, delay) =
    each(("", 1s), ("--max-delay 500ms", 500ms), ("--max-delay 5s", 5s), ("--max-delay 60s", 60s))

  with_server(flags: flags, () => {
    wait(1.1s)
    send_datagram("hill {stamp(1ms - delay)} 9000 0\nhill {stamp(-delay - 501ms)} 9000 180")
    sent = Clock.now()
    send_datagram("hill {stamp()} 90000 90")
    wait(250ms)
    expect poll().lines() == ["track 1 tentative 0 9000 - -"]
    expect counts("hill") == Counts { accepted: 2, late: 1 }

    wait(sent + delay - 10ms - Clock.now())
    expect not poll().numbers().has(2)
    wait(sent + delay + 500ms - Clock.now())
    expect poll().lines().last() == "track 2 tentative 90000 0 - -"
  })
}

test "with a longer --max-delay, a radar can send a whole turn at once and no track coasts" {
  with_server(flags: "--max-delay 5s", () => {
    north = Clock.now().round_down(4s) + 4s
    for turn in 0..8 {
      wait(north + (turn + 1) * 4s - Clock.now())
      lines = [9, 351].map(bearing => {
        time = north + turn * 4s + 4s * bearing / 360
        "hill {picture.time_text(time)} {40_000 + 800 * turn} {bearing}"
      })

      send_datagram(lines.join("\n"))
      if turn < 5 { continue }
      while Clock.now() < north + (turn + 2) * 4s - 200ms {
        expect poll().statuses() == ["1 confirmed", "2 confirmed"]
      }
    }
  })
}

test "at any rate, a plot has --max-delay on the exercise clock to arrive" {
  (text, percent) = each(("0.25", 25), ("1.5", 150), ("8", 800))
  with_server(() => {
    _ = ask("rate {text}")
    for i in 0..25 {
      wait(i * 10ms)

      // `ask` returns 100 ms after the reply.
      now = header(ask("clock")).time + 100ms * percent / 100
      on_time = picture.time_text(now - 950ms)
      send_datagram("hill {on_time} 9000 0\nhill {picture.time_text(now - 1.52s)} 9000 180")
    }

    wait(1s)
    expect counts("hill") == Counts { accepted: 25, late: 25 }
  })
}

test "several radars and consoles can act at once" {
  with_server(() => {
    lines = ["hill {stamp()} 30000 90", "coast {stamp()} 30000 270", "hill {stamp()} 30000 90"]
    simulate(only: [], () => tasks.each_index(6, i => {
      if i < 3 {
        send_datagram(lines[i], "radar-{i}")
      } else {
        expect poll("console-{i}").is_empty()
      }
    }))

    wait(2s)
    tasks.each_index(3, i => {
      expect poll("console-{i}").lines() == ["track 1 tentative 30000 0 - -"]
    })
  })
}
