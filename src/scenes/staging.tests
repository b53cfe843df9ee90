// Plays a list of plots to the server, and films what a console sees.
import server/scenarios { wait }
import /src/picture
import ./replies { Poll, header }
import ./server { ask, poll, send_datagram }

const poll_interval = 250ms

// A plot to send. Its time is from the exercise's `zero`, and its place is a range and a bearing.
pub data Cue { radar: Text, time: Duration, place: Text }

pub fn cues_from(radar: Str, plots: [(Duration, Text)]) -> List<Cue> {
  plots.map(((time, place)) => Cue { radar, time, place })
}

// Each plot is sent this long before its time. Live ones are timed from when the hill's beam next
// points north, and the others from the freeze.
pub table Timing | lead: Duration {
  beforehand     | 55s
  live           | 0s
}

pub type Exercise {
  pub readonly zero: Moment,  // on the exercise clock
  machine_zero: Moment,       // the same moment on the machine's clock
  unsent: List<Cue>,
  timing: Timing,
}

// Begins an exercise and freezes it. Returns the frozen time.
pub fn begin_frozen() -> Moment {
  _ = ask("new")
  header(ask("freeze")).time
}

// Sends the cues that are dated up to `horizon`, and returns the rest.
fn send_until(horizon: Duration, cues: [Cue], zero: Moment) -> List<Cue> {
  for cue in cues.filter(each => each.time <= horizon) {
    send_datagram("{cue.radar} {picture.time_text(zero + cue.time)} {cue.place}")
  }

  cues.filter(each => each.time > horizon)
}

// Begins a frozen exercise, sends the plots that are due and resumes. `film` sends the rest.
pub fn stage(cues: [Cue], timing: Timing = :beforehand) -> Exercise {
  frozen = begin_frozen()
  zero = if timing is :live { frozen.round_down(4s) + 4s } else { frozen }
  unsent = send_until(timing.lead, cues, zero)
  machine_zero = Clock.now() + (zero - frozen)
  _ = ask("resume")
  Exercise { zero, machine_zero, unsent, timing }
}

pub fn poll_times(from: Duration, to: Duration) -> List<Duration> {
  List.filled_by((to - from) / poll_interval + 1, i => from + i * poll_interval)
}

// What a console saw at each poll, from the exercise's `zero` on.
pub data Film { polls: List<Poll> }

pub fn Exercise.film(self, until: Duration) -> Film {
  var polls = List<Poll>(), unsent = @unsent
  for now in poll_times(0s, until) {
    wait(@machine_zero + now - Clock.now())
    polls.push(poll())
    unsent = send_until(now + @timing.lead, unsent, @zero)
  }

  Film { polls }
}

pub fn Film.at(self, time: Duration) -> Poll { @polls[time / poll_interval] }

// The numbers of all the tracks that any poll showed, in the order that they appeared.
pub fn Film.numbers(self) -> List<Int> { Set.of(@polls.flat_map(each => each.numbers())).keys() }
