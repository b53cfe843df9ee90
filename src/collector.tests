import fake_net
import ./helpers { hill, two_radars }

// Returns the collector's socket, which has room for all that these tests send, and the radars'.
fn open_sockets(port: net.Port) -> (net.Socket, net.Socket) {
  fake_net.Network.set_faults(fake_net.Faults { ..fake_net.no_faults, buffer_bytes: 2 << 20 })
  socket = net.listen_udp("127.0.0.1", port)
  :ok(radars) = Udp.connect("127.0.0.1", port) else panic("the radars have no socket")
  (socket, radars)
}

fn new_exercise(max_delay: Duration = 1s) -> Collector {
  Collector(two_radars, max_delay, ExerciseClock(Clock.now(), Clock.monotonic()))
}

type DelayMs = Int where 1 <= it <= 60_000
type Tenths = Int where 0 <= it <= 100

// A plot arrives every tenth of a second, just before its delay is up. Nothing reads the socket
// during a pause, as when the server is held up between receiving and refreshing.
test "a plot that arrives on time is accepted, however the collector is held up" (
  delay: DelayMs,
  pauses: [Tenths; 4],
) with fake_net {
  (socket, radars) = open_sockets(7000)
  var collector = new_exercise(delay * 1ms)
  for pause in pauses {
    for _ in 0..pause {
      time = picture.time_text(Clock.now() - delay * 1ms + 1ms)
      expect Udp.write(radars, "hill {time} 9000 90") is :sent
      _ = tasks.sleep(100ms)
    }

    collector.catch_up(socket)
  }

  expect tasks.limit_waits(1s, () => collector.receive(socket))
  expect collector.tallies[hill].count(:accepted) == pauses.sum(pause => Int(pause))
}

test "a plot that's still in the socket doesn't carry over into a new exercise" with fake_net {
  (socket, radars) = open_sockets(7000)
  var first = new_exercise()
  expect Udp.write(radars, "hill {picture.time_text(Clock.now() + 5s)} 9000 90") is :sent
  _ = tasks.sleep(100ms)

  var second = first.successor(socket) else panic("nothing cancels it")
  second.catch_up(socket)
  expect second.tallies[hill].verdicts.is_empty()
}

// A thousand aircraft fly outward at 100 m/s, and the hill sees one of them every 4 ms.
fn busy_line(start: Moment, count: Int) -> Text {
  (aircraft, elapsed) = (count % 1000, count * 4ms)
  range = 30_000 + 4000 * (37 * aircraft % 50) + elapsed.ms() / 10
  "hill {picture.time_text(start + elapsed)} {range} {(0.36 * F64(aircraft)).to_fixed(2)}"
}

test "a busy radar loses no plot or track to a pause of four real seconds at rate 8" with fake_net {
  (socket, radars) = open_sockets(7000)
  var collector = new_exercise()
  collector.clock.adjust(:rate(exercise_clock.parse_rate("8") else panic("that is a rate")))
  start = collector.clock.time()
  for fifth in 0..76 * 5 {
    _ = tasks.sleep(25ms)
    lines = List.filled_by(50, i => busy_line(start, 50 * fifth + i))
    expect Udp.write(radars, lines.join("\n")) is :sent
    if not (24 * 5 <= fifth < 56 * 5) { collector.catch_up(socket) }
  }

  shown = collector.picture()
  expect shown.tallies[hill].verdicts.entry_list().map(each => (each.key, each.value))
    == [(:accepted, 19_000)]
  expect shown.tracks.map(track => track.number) == List.filled_by(1000, i => i + 1)
  expect shown.tracks.all(track => track.status is :confirmed)
}

test "a pause doesn't lift the quota for plots of one moment, even once that has passed"
    with fake_net {
  (is_frozen, pause) = each((true, 0s), (true, 20s), (false, 5s), (false, 20s))
  (socket, radars) = open_sockets(7000)
  var collector = new_exercise()
  if is_frozen { collector.clock.adjust(:freeze) }
  time = picture.time_text(collector.clock.time() + 10s)
  for chunk in List.filled_by(2001, i => "hill {time} {20_000 + 100 * i} 90").chunks(1000) {
    expect Udp.write(radars, chunk.join("\n")) is :sent
  }

  _ = tasks.sleep(pause)
  collector.catch_up(socket)
  tally = collector.tallies[hill]
  expect tally.count(:accepted) == 2000 and tally.count(:overflow) == 1
}

// A quarter of a radar's quota, which is sent after a wait, and dated from a second ago to 3 s
// ahead. The collector that's being held up may then get a turn, at either of the places where it
// reads its socket.
type Turn = receive | catch_up
type Wait = Int where 0 <= it <= 15
type Lead = Int where -10 <= it <= 30
data Burst { wait: Wait, lead: Lead, from_coast: Bool, turn: Turn? }
type Bursts = List<Burst> where it.size <= 12

const burst_size = 500

// Returns true if the whole burst was accepted.
fn Collector.takes_at_once(edit self, socket: net.Socket, radars: net.Socket, burst: Str) -> Bool {
  accepted = @tallies.sum(tally => tally.count(:accepted))
  @catch_up(socket)
  expect Udp.write(radars, burst) is :sent
  @catch_up(socket)
  @tallies.sum(tally => tally.count(:accepted)) == accepted + burst_size
}

// One collector reads each burst as it comes. The other is sent those that the first accepted. It
// can see further ahead, so the bursts are too far apart to compete for a track.
test "a collector that's held up accepts all that a prompt one does, and makes the same tracks" (
  bursts: Bursts,
) with fake_net {
  (socket, radars) = open_sockets(7000)
  (held_socket, held_radars) = open_sockets(7001)
  var prompt = new_exercise(), held = new_exercise(), sent = 0
  for i, burst in List.filled(4, Burst { wait: 3, lead: 0, from_coast: false, turn: none })
      + bursts {
    _ = tasks.sleep(burst.wait * 100ms)
    radar = if burst.from_coast { "coast" } else { "hill" }
    time = picture.time_text(Clock.now() + burst.lead * 100ms)
    lines =
      List.filled_by(burst_size, n => "{radar} {time} {100_000 + 1799 * n} {20 * i}").join("\n")
    if prompt.takes_at_once(socket, radars, lines) {
      expect Udp.write(held_radars, lines) is :sent
      sent += burst_size
    }

    match burst.turn {
      some(:receive) => expect tasks.limit_waits(1ms, () => held.receive(held_socket))
      some(:catch_up) => held.catch_up(held_socket)
      none => {}
    }
  }

  prompt.catch_up(socket)
  held.catch_up(held_socket)
  expect held.tallies.sum(tally => tally.count(:accepted)) == sent
  expect held.picture().tracks == prompt.picture().tracks
}
