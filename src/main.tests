// These tests run the real main on a simulated network and clock.
import server/scenarios { checkpoint, send_sigterm, write_bytes }

with scenarios

const radar_file = """
  \{"radars": [
    \{"name": "hill", "east": 0, "north": 0, "period": 4},
    \{"name": "coast", "east": 60000, "north": 0, "period": 6}
  ]}
  """

fn with_server(scenario: fn()) {
  scenarios.run(
    main,
    settings: ["--radars", "radars.json", "--listen", "127.0.0.1:8090"],
    files: [("radars.json", radar_file)],
    scenario,
  )
}

// Sends a command on the named connection, which stays open, and returns the reply.
fn ask(command: Str, connection: Str = "console") -> Text {
  write_bytes(connection, "{command}\n", 1s).bytes().utf8_lossy()
}

test "a console can list the radars" {
  with_server(() => { expect ask("radars") == "radar hill\nradar coast\nend\n" })
}

test "a bad line closes the connection" {
  with_server(() => {
    reply = write_bytes("a", "launch\nradars\n", 1s)
    expect reply.bytes() == "error unknown command\n" and reply.is_closed()
    expect ask("x".repeat(300), "b") == "error line too long\n"
  })
}

test "a shutdown doesn't wait for an idle console" {
  with_server(() => {
    _ = ask("radars")
    since = checkpoint()
    send_sigterm()
    expect since.exit_codes() == [0] and checkpoint().at - since.at < 1000
  })
}
