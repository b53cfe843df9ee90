// Checks the built server on real sockets, with heavy traffic, a pause and then the largest flood
// that it takes in, at rate 1 and through a freeze. Last, it confirms tracks in a full picture.
import exec
import io
import net
import settings
import tasks
import unix

const radar_count = 32
const aircraft_count = 1000
const sweeps = 6
const max_waiting = 2000
const max_tracks = 5000

type Client { plots: net.Socket, console: net.Conn }

fn Client.ask(self, command: Str) -> Text {
  @console.add("{command}\n".bytes)
  var reply = List<u8>()
  while not reply.ends_with("end\n") {
    reply.extend(@console.next() else panic("the console was cut off"))
  }

  reply.utf8_lossy()
}

// The pause keeps the server's socket from overflowing.
fn Client.send(self, lines: [Text]) {
  for chunk in lines.chunks(1000) {
    if Udp.write(@plots, chunk.join("\n")) is not :sent { panic("a datagram wasn't sent") }
    _ = tasks.sleep(10ms)
  }
}

fn time_in(reply: Str) -> Moment {
  ["exercise", _, "time", time] = reply.cut('\n').0.words().list() else panic("{reply}")
  Moment.from_ms(time.replace(".", "").to_int() else panic("the reply has no time"))
}

// Polls until the picture is from this time or later.
fn Client.tracks_at(self, time: Moment) -> Text {
  deadline = Clock.monotonic() + 30s
  loop {
    reply = @ask("tracks")
    if time_in(reply) >= time { return reply }
    if Clock.monotonic() > deadline { panic("the picture is stuck") }
    _ = tasks.sleep(100ms)
  }
}

fn line(radar: Int, time: Moment, range: Int, bearing: F64) -> Text {
  "r{radar} {(F64(time.ms()) / 1000.0).to_fixed(3)} {range} {bearing.to_fixed(2)}"
}

// The aircraft fly outward at 200 m/s, and two radars see them.
fn check_traffic(client: Client) {
  start = Clock.now().round_down(1s) + 1.1s
  for sweep in 0..sweeps {
    time = start + sweep * 1s
    _ = tasks.sleep(time - Clock.now())
    for radar in 0..2 {
      client.send(List.filled_by(aircraft_count, i => {
        line(radar, time, 50_000 + 5000 * (i / 100) + 200 * sweep, 3.6 * F64(i % 100))
      }))
    }
  }

  reply = client.tracks_at(start + (sweeps - 1) * 1s + 1.3s)
  if reply.count("track ") != aircraft_count or reply.count("tentative") > 0 {
    panic("the aircraft don't have one established track each")
  }
}

fn signal(server: exec.Child, kind: unix.SignalKind) {
  if Exec.signal(server, kind, false) is not :done { panic("the server wasn't signaled") }
}

// The server is held up for three seconds, as on a busy machine, while plots arrive on time.
fn check_pause(client: Client, server: exec.Child) {
  signal(server, :stop)
  for sweep in 0..3 {
    client.send([line(2, Clock.now(), 20_000 + 200 * sweep, 90.0)])
    _ = tasks.sleep(1s)
  }

  signal(server, :cont)
  _ = client.tracks_at(Clock.now() + 500ms)
  if not client.ask("radars").contains("radar r2 accepted 3 duplicate 0 late 0") {
    panic("plots that arrived during a pause were lost")
  }
}

// The same, but the plots that pile up in the socket are twice the radar's quota.
fn check_busy_pause(client: Client, server: exec.Child) {
  signal(server, :stop)
  for _ in 0..4 {
    time = Clock.now()
    client.send(List.filled_by(aircraft_count, i => line(3, time, 200_000 + 500 * i, 90.0)))
    _ = tasks.sleep(1s)
  }

  signal(server, :cont)
  _ = client.tracks_at(Clock.now() + 500ms)
  if not client.ask("radars").contains("radar r3 accepted {4 * aircraft_count} ") {
    panic("a busy radar's plots were lost in a pause")
  }
}

// Every radar fills its quota with plots of one moment. With a small `spacing` they all fit every
// track, and with a large one each has to be compared with them all.
fn send_flood(client: Client, time: Moment, spacing: Int) {
  for radar in 0..radar_count {
    client.send(List.filled_by(max_waiting, i => {
      line(radar, time, 9000 + spacing * (40 * (i / 50) + radar), F64(spacing * (i % 50)) / 100.0)
    }))
  }
}

fn check_flood(client: Client, spacing: Int) {
  time = Clock.now() + 2s
  send_flood(client, time, spacing)
  count = client.tracks_at(time + 1.3s).count("track ")
  Console.print("{count} tracks, {Clock.now() - time} after the flood's time")
  if count > max_tracks { panic("the flood made too many tracks") }
  if client.tracks_at(Clock.now() + 4s).contains("track ") { panic("the flood didn't fade") }
  counts = client.ask("radars")
  if counts.count("overflow 0") != radar_count or not counts.contains("unreadable 0") {
    panic("the flood wasn't taken in")
  }
}

// A flood waits through a freeze, while commands keep interrupting the reading of it. Then it's
// played at the highest rate, and a new exercise does away with it.
fn check_frozen_flood(client: Client) {
  time = time_in(client.ask("new")) + 2s
  _ = client.ask("freeze")
  still = client.ask("tracks")
  tasks.all(
    () => send_flood(client, time, 600),
    () => {
      for i in 0..200 {
        _ = client.ask(if i % 5 == 0 { "rate {1 + i % 8}" } else { "clock" })
      }
    },
  )

  _ = client.ask("rate 8")
  _ = tasks.sleep(1s)
  if client.ask("radars").count("accepted {max_waiting} ") != radar_count {
    panic("plots were lost during a freeze")
  }

  if client.ask("tracks") != still { panic("a frozen picture changed") }
  _ = client.ask("resume")
  client.send([line(0, time_in(client.tracks_at(time + 4s)) + 30s, 9000, 0.0)])
  _ = client.ask("new")
  if client.ask("radars").count("accepted 0 ") != radar_count { panic("a count carried over") }
}

// Each of five radars sees its own aircraft twice, which makes as many tracks as there can be. The
// clock is slowed so that they last while a controller confirms every fiftieth.
fn check_confirming(client: Client) {
  time = time_in(client.ask("freeze"))
  for sweep in 0..2 {
    for radar in 0..max_tracks / aircraft_count {
      client.send(List.filled_by(aircraft_count, i => {
        line(radar, time + sweep * 1s, 50_000 + 5000 * (10 * radar + i / 100), 3.6 * F64(i % 100))
      }))
    }
  }

  _ = client.ask("resume")
  _ = client.tracks_at(time + 2.25s)
  _ = client.ask("rate 0.25")
  for number in 50..=max_tracks by 50 {
    reply = client.ask("confirm {number}")
    if not reply.contains("\ntrack {number} ") or reply.contains("tentative") { panic("{reply}") }
  }

  reply = client.ask("tracks")
  if reply.count("track ") != max_tracks or reply.count("tentative") != max_tracks - 100 {
    panic("other tracks were changed")
  }
}

fn main() {
  program = Env.get("PROGRAM") else panic("PROGRAM isn't set")
  port = settings.port("PORT") else panic("PORT isn't set")
  radars = List.filled_by(radar_count, i => {
    "\{\"name\": \"r{i}\", \"east\": 0, \"north\": 0, \"period\": 1}"
  })

  io.save("radars.json", "\{\"radars\": [{radars.join(", ")}]}")
  address = "127.0.0.1:{port}"
  command =
    exec.any_program(program, ["--radars", "radars.json", "--plots", address, "--listen", address])
  :started(server) = exec.start(command, exec.Start { output: :pipe, error: :inherit })
    else panic("the server didn't start")
  if Exec.stream(server, :output)?.next() is none { panic("the server didn't start") }

  :ok(plots) = Udp.connect("127.0.0.1", port) else panic("there's no socket for plots")
  client = Client { plots, console: net.connect("127.0.0.1", port) }
  check_traffic(client)
  check_pause(client, server)
  check_busy_pause(client, server)
  _ = client.tracks_at(Clock.now() + 4s)  // The aircraft's tracks are lost by then.
  for spacing in [1, 600] { check_flood(client, spacing) }
  check_frozen_flood(client)
  check_confirming(client)
  if exec.stop(server, :term, 10s) is not :exited(0) { panic("the server didn't stop cleanly") }
}
