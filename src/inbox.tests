import ./helpers { at, coast, hill, polar_plot }

fn echo(time: Duration, radar: Size = hill) -> Plot { polar_plot(radar, time, 5000.0, 90.0) }

test "plots come out once, in order of time" {
  var inbox = Inbox.new(at(0s))
  for time in [3s, 1s, 2s] { expect inbox.add(echo(time), at(3s)) == :accepted }
  expect inbox.add(echo(1s), at(3s)) == :duplicate

  expect inbox.release(at(3s)) == [echo(1s), echo(2s)]
  expect inbox.add(echo(2s), at(3s)) == :late
  expect inbox.release(at(9s)) == [echo(3s)]
}

test "a release of an earlier time doesn't let old plots back in" {
  var inbox = Inbox.new(at(5s))
  expect inbox.release(at(1s)).is_empty()
  expect inbox.add(echo(2s), at(5s)) == :late
}

test "a plot from over a minute ahead is refused" {
  var inbox = Inbox.new(at(0s))
  expect inbox.add(echo(60s), at(0s)) == :accepted
  expect inbox.add(echo(60.001s), at(0s)) == :early
}

test "a radar that floods the inbox uses up only its own quota" {
  var inbox = Inbox.new(at(0s))
  for i in 0..max_waiting { expect inbox.add(echo(i * 1ms), at(0s)) == :accepted }
  expect inbox.add(echo(3s), at(0s)) == :overflow
  expect inbox.add(echo(3s, coast), at(0s)) == :accepted

  _ = inbox.release(at(1ms))
  expect inbox.add(echo(3s), at(0s)) == :accepted
  expect inbox.add(echo(4s), at(0s)) == :overflow
}
