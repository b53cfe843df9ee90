// These tests run the real main on a simulated network and clock.
import tasks
import server/scenarios {
  checkpoint, kill, move_clock, send_sigterm, start, udp_connect_to, wait, write_bytes,
}
import ./picture

with scenarios

const radar_file = """
  \{"radars": [
    \{"name": "hill", "east": 0, "north": 0, "period": 4},
    \{"name": "coast", "east": 60000, "north": 0, "period": 6}
  ]}
  """

fn with_server(scenario: fn()) {
  scenarios.run(
    main,
    settings: [
      "--radars", "radars.json", "--plots", "127.0.0.1:7000", "--listen", "127.0.0.1:8090",
    ],
    files: [("radars.json", radar_file)],
    scenario,
  )
}

// Sends a command on the named connection, which stays open, and returns the reply.
fn ask(command: Str, connection: Str = "console") -> Text {
  write_bytes(connection, "{command}\n", 1s).bytes().utf8_lossy()
}

fn send_datagram(bytes: [u8], sender: Str = "radar") {
  udp_connect_to(sender, 7000)
  expect write_bytes(sender, bytes, 10ms).bytes().is_empty()
}

// The time on the server's clock, after `later` more has passed, as a plot gives it.
fn stamp(later: Duration = 0s) -> Text { picture.unix_time(Clock.now() + later) }

test "a console can see what became of each radar's plots" {
  with_server(() => {
    echo = "hill {stamp()} 9000 45"
    send_datagram("{echo}\nnonsense\n\ncoast {stamp(-2s)} 100 1\ncoast {stamp(1h)} 100 1\n")
    send_datagram(echo)
    send_datagram([0xff, 0, 0xfe])
    wait(1s)
    expect ask("radars").lines() == [
      "radar hill accepted 1 duplicate 1 late 0 early 0 overflow 0",
      "radar coast accepted 0 duplicate 0 late 1 early 1 overflow 0",
      "unreadable 2",
      "end",
    ]
  })
}

// The lines of a poll, between its header and its end.
fn poll(connection: Str = "console") -> List<Text> {
  lines = ask("tracks", connection).lines().map(line => copy line)
  expect lines[0].starts_with("exercise ") and lines.last() == "end"
  copy lines[1..lines.size - 1]
}

// The hill's radar sees an aircraft fly east from 20 km out, at 200 m/s. Each plot is sent twice.
fn fly_east(sweeps: Int) {
  departure = Clock.now()
  for sweep in 0..sweeps {
    time = departure + sweep * 4s
    wait(time - Clock.now())
    for _ in 0..2 {
      send_datagram("hill {picture.unix_time(time)} {20_000 + 800 * sweep} 90")
    }
  }

  wait(1.5s)
}

test "a console follows an aircraft, which coasts and is dropped when the radars fall silent" {
  with_server(() => {
    expect poll().is_empty()
    departure = Clock.now()
    fly_east(5)
    [header, line, "end"] = ask("tracks").lines() else panic("there isn't just one track")
    ["exercise", _, "time", time] = header.words().list() else panic("the header is wrong")
    ["track", "1", "confirmed", east, "0", "90.0", "200"] = line.words().list() else panic("{line}")
    elapsed = (time.to_float() else panic("{time}")) - F64(departure.ms()) / 1000.0
    expect ((east.to_float() else panic("{east}")) - (20_000.0 + 200.0 * elapsed)).abs() < 2.0

    wait(7s)
    expect poll().map(each => each.starts_with("track 1 coasting ")) == [true]
    wait(20s)
    expect poll().is_empty()

    fly_east(1)
    expect poll() == ["track 2 tentative 20000 0 - -"]
  })
}

test "several radars and consoles can act at once" {
  with_server(() => {
    lines = ["hill {stamp()} 30000 90", "coast {stamp()} 30000 270", "hill {stamp()} 30000 90"]
    simulate(only: [], () => tasks.each_index(6, i => {
      if i < 3 {
        send_datagram(lines[i], "radar-{i}")
      } else {
        expect poll("console-{i}").is_empty()
      }
    }))

    wait(2s)
    tasks.each_index(3, i => {
      expect poll("console-{i}") == ["track 1 tentative 30000 0 - -"]
    })
  })
}

test "tracking carries on with new numbers after the clock jumps either way" {
  with_server(() => {
    fly_east(4)
    move_clock(each(-1h, 1h))
    wait(1s)
    expect poll().is_empty()
    fly_east(1)
    expect poll() == ["track 2 tentative 20000 0 - -"]
  })
}

test "a restart begins another exercise" {
  with_server(() => {
    fly_east(1)
    before = ask("tracks")
    kill()
    start([])
    expect ask("tracks", "b").words().get(1) != before.words().get(1)
    expect poll("b").is_empty()
  })
}

test "a bad line closes the connection" {
  with_server(() => {
    reply = write_bytes("a", "launch\nradars\n", 1s)
    expect reply.bytes() == "error unknown command\n" and reply.is_closed()
    expect ask("x".repeat(300), "b") == "error line too long\n"
  })
}

test "a shutdown doesn't wait for an idle console" {
  with_server(() => {
    _ = ask("radars")
    since = checkpoint()
    send_sigterm()
    expect since.exit_codes() == [0] and checkpoint().at - since.at < 1000
  })
}
