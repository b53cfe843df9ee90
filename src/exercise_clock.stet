// An exercise's own time. It begins at the Unix time, and from then on follows only the machine's
// steady clock, which nobody can set.

pub type ExerciseClock {
  pub readonly start: Moment,  // to the millisecond
  exact_time: Moment,
  last_tick: MonotonicTime,
}
  claim every method { @start == old @start and @time() >= old @time() }

pub fn ExerciseClock.new(unix_time: Moment, now: MonotonicTime) -> ExerciseClock {
  ExerciseClock { start: unix_time.round_down(1ms), exact_time: unix_time, last_tick: now }
}

// The time at the last tick. It's in whole milliseconds, so that a reply gives it exactly.
pub fn ExerciseClock.time(self) -> Moment { @exact_time.round_down(1ms) }

pub fn ExerciseClock.tick(edit self, now: MonotonicTime) {
  if now <= @last_tick { return }
  @exact_time += now - @last_tick
  @last_tick = now
}
