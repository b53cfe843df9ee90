import fake_net
import ./helpers { hill, two_radars }

type DelayMs = Int where 1 <= it <= 60_000
type Tenths = Int where 0 <= it <= 100

// A plot arrives every tenth of a second, just before its delay is up. Nothing reads the socket
// during a pause, as when the server is held up between receiving and refreshing.
test "a plot that arrives on time is accepted, however the collector is held up" (
  delay: DelayMs,
  pauses: [Tenths; 4],
) with fake_net {
  fake_net.Network.set_faults(fake_net.no_faults)
  socket = net.listen_udp("127.0.0.1", 7000)
  :ok(radar) = Udp.connect("127.0.0.1", 7000) else panic("the radar has no socket")
  var collector = Collector(two_radars, delay * 1ms, ExerciseClock(Clock.now(), Clock.monotonic()))
  for pause in pauses {
    for _ in 0..pause {
      time = picture.unix_time(Clock.now() - delay * 1ms + 1ms)
      expect Udp.write(radar, "hill {time} 9000 90") is :sent
      _ = tasks.sleep(100ms)
    }

    collector.catch_up(socket)
  }

  expect tasks.limit_waits(1s, () => collector.receive(socket))
  expect collector.tallies[hill].count(:accepted) == pauses.sum(pause => Int(pause))
}

test "a plot that's still in the socket doesn't carry over into a new exercise" with fake_net {
  fake_net.Network.set_faults(fake_net.no_faults)
  socket = net.listen_udp("127.0.0.1", 7000)
  :ok(radar) = Udp.connect("127.0.0.1", 7000) else panic("the radar has no socket")
  var first = Collector(two_radars, 1s, ExerciseClock(Clock.now(), Clock.monotonic()))
  expect Udp.write(radar, "hill {picture.unix_time(Clock.now() + 5s)} 9000 90") is :sent
  _ = tasks.sleep(100ms)

  var second = first.successor(socket) else panic("nothing cancels it")
  second.catch_up(socket)
  expect second.tallies[hill].verdicts.is_empty()
}
