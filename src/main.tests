// These tests run the real main on a simulated network and clock.
import server/scenarios { checkpoint, send_sigterm, udp_connect_to, wait, write_bytes }

with scenarios

const radar_file = """
  \{"radars": [
    \{"name": "hill", "east": 0, "north": 0, "period": 4},
    \{"name": "coast", "east": 60000, "north": 0, "period": 6}
  ]}
  """

fn with_server(scenario: fn()) {
  scenarios.run(
    main,
    settings: [
      "--radars", "radars.json", "--plots", "127.0.0.1:7000", "--listen", "127.0.0.1:8090",
    ],
    files: [("radars.json", radar_file)],
    scenario,
  )
}

// Sends a command on the named connection, which stays open, and returns the reply.
fn ask(command: Str, connection: Str = "console") -> Text {
  write_bytes(connection, "{command}\n", 1s).bytes().utf8_lossy()
}

fn send_datagram(bytes: [u8], sender: Str = "radar") {
  udp_connect_to(sender, 7000)
  expect write_bytes(sender, bytes, 10ms).bytes().is_empty()
}

// The time on the server's clock, after `later` more has passed, as a plot gives it.
fn stamp(later: Duration = 0s) -> Text {
  (Clock.now() + later - Moment.epoch()).float_seconds().to_fixed(3)
}

test "a console can see what became of each radar's plots" {
  with_server(() => {
    echo = "hill {stamp()} 9000 45"
    send_datagram("{echo}\nnonsense\n\ncoast {stamp(-2s)} 100 1\ncoast {stamp(1h)} 100 1\n")
    send_datagram(echo)
    send_datagram([0xff, 0, 0xfe])
    wait(1s)
    expect ask("radars").lines() == [
      "radar hill accepted 1 duplicate 1 late 0 early 0 overflow 0",
      "radar coast accepted 0 duplicate 0 late 1 early 1 overflow 0",
      "unreadable 2",
      "end",
    ]
  })
}

test "a bad line closes the connection" {
  with_server(() => {
    reply = write_bytes("a", "launch\nradars\n", 1s)
    expect reply.bytes() == "error unknown command\n" and reply.is_closed()
    expect ask("x".repeat(300), "b") == "error line too long\n"
  })
}

test "a shutdown doesn't wait for an idle console" {
  with_server(() => {
    _ = ask("radars")
    since = checkpoint()
    send_sigterm()
    expect since.exit_codes() == [0] and checkpoint().at - since.at < 1000
  })
}
