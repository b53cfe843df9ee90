import ./helpers { at, coast, hill, measure, plot_of }

fn echo(time: Duration, radar: Size = hill) -> Plot { plot_of(9000.0, 9000.0, time, radar) }

fn Track.see(edit self, plot: Plot) { @feed(plot, measure(plot)) }

// The hill's radar, which sweeps every 4 s, has seen it at these times.
fn seen_at(times: [Duration]) -> Track {
  var track = Track(1, echo(times[0]), measure(echo(times[0])))
  for time in times[1..] { track.see(echo(time)) }
  track
}

test "a track is confirmed by its fourth sweep" {
  expect seen_at([0s]).status(at(0s)) == :tentative
  expect seen_at([0s, 4s, 8s]).status(at(8s)) == :tentative
  expect seen_at([0s, 4s, 8s, 12s]).status(at(12s)) == :confirmed
}

test "two radars' sweeps don't add up to a confirmation" {
  var track = seen_at([0s, 4s])
  for time in [0s, 6s] { track.see(echo(time, coast)) }
  expect track.status(at(6s)) == :tentative
}

test "a track takes one plot from each sweep of each radar" {
  expect not seen_at([0.1s]).can_take(echo(each(0.1s, 0.2s, 3.9s, -4s)))
  expect seen_at([0.1s]).can_take(echo(4s))
  expect seen_at([0.1s]).can_take(echo(0.1s, coast))
}

test "an echo that's split across the start of a sweep counts once" {
  expect not seen_at([3.99s]).can_take(echo(4.01s))
}

test "a track coasts once a sweep is missed, until it's seen again" {
  var track = seen_at([0s, 4s, 8s, 12s])
  expect track.status(at(18s)) == :confirmed
  expect track.status(at(18.001s)) == :coasting

  track.see(echo(20s, each(hill, coast)))
  expect track.status(at(21s)) == :confirmed
}

test "a track is lost after one, two or six missed sweeps" {
  expect not seen_at([0s]).is_lost(at(6s)) and seen_at([0s]).is_lost(at(6.001s))
  expect not seen_at([0s, 4s]).is_lost(at(14s)) and seen_at([0s, 4s]).is_lost(at(14.001s))

  established = seen_at([0s, 4s, 8s, 12s])
  expect not established.is_lost(at(38s)) and established.is_lost(at(38.001s))
}
