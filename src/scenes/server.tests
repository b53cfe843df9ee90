// Runs the real main on a simulated network and clock, and plays its radars and consoles.
import server/scenarios { udp_connect_to, wait, write_bytes }
import /src/main
import /src/picture
import ./replies { Counts, Poll, counts_in, header, split_replies }

pub const radar_file = """
  \{"radars": [
    \{"name": "hill", "east": 0, "north": 0, "period": 4},
    \{"name": "coast", "east": 60000, "north": 0, "period": 6}
  ]}
  """

pub const hill_coast_and_slow = """
  \{"radars": [
    \{"name": "hill", "east": 0, "north": 0, "period": 4},
    \{"name": "coast", "east": 60000, "north": 0, "period": 4},
    \{"name": "slow", "east": 0, "north": 0, "period": 20}
  ]}
  """

pub const hill_alone = `{"radars": [{"name": "hill", "east": 0, "north": 0, "period": 4}]}`

pub const usual_flags = "--radars radars.json --plots 127.0.0.1:7000 --listen 127.0.0.1:8090"

pub fn with_server(radars: Str = radar_file, flags: Str = "", scenario: fn()) {
  arguments = "{usual_flags} {flags}"
  scenarios.run(
    main.main,
    settings: arguments.words().list(),
    files: [("radars.json", radars)],
    scenario,
  )
}

// Sends a command on the named connection, which stays open, and returns the reply.
pub fn ask(command: Str, connection: Str = "console") -> Text {
  write_bytes(connection, "{command}\n", 1s).bytes().utf8_lossy()
}

pub fn send_datagram(bytes: [u8], sender: Str = "radar") {
  udp_connect_to(sender, 7000)
  expect write_bytes(sender, bytes, 10ms).bytes().is_empty()
}

// The time on the machine's clock, after `later` more has passed, as a plot gives it. That's the
// exercise's time too, until it's frozen, its rate is changed or the machine's clock is set.
pub fn stamp(later: Duration = 0s) -> Text { picture.time_text(Clock.now() + later) }

pub fn poll(connection: Str = "console") -> Poll { Poll(ask("tracks", connection)) }
pub fn counts(radar: Str) -> Counts { counts_in(ask("radars"), radar) }

// Sends the commands in one write, and returns a reply for each.
pub fn ask_together(commands: [Str], connection: Str = "console") -> List<Text> {
  answers = split_replies(ask(commands.join("\n"), connection))
  expect answers.size == commands.size
  answers
}

// The hill's radar sees an aircraft fly east from 20 km out, at 200 m/s. Each plot is sent twice.
pub fn fly_east(sweeps: Int) {
  departure = Clock.now()
  for sweep in 0..sweeps {
    time = departure + sweep * 4s
    wait(time - Clock.now())
    for _ in 0..2 {
      send_datagram("hill {picture.time_text(time)} {20_000 + 800 * sweep} 90")
    }
  }

  wait(1.5s)
}

pub fn send_from_hill(time: Moment, range: Int) {
  send_datagram("hill {picture.time_text(time)} {range} 90")
}

// Waits for this time on a clock that's running at rate 1.
pub fn statuses_at(time: Moment) -> List<Text> {
  wait(time - header(ask("clock")).time)
  poll().statuses()
}
