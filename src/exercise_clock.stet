// An exercise's own time. It begins at the Unix time, and from then on follows only the machine's
// steady clock, which nobody can set.
import ./picture { exercise_line }

// How many seconds of the exercise pass in each real one.
type Hundredths = Decimal(2)
pub type Rate = Hundredths where 0.25 <= it <= 8

// A Decimal's own reader would also take a sign, an exponent or more zeros.
pub fn parse_rate(text: Str) -> Rate? {
  (whole, fraction) = text.cut('.')
  if not is_digits(whole) { return none }
  if fraction is some(digits) and not (is_digits(digits) and digits.size <= 2) { return none }
  Rate.of(try Hundredths.read(text))
}

fn is_digits(text: Str) -> Bool { not text.is_empty() and text.bytes.all(c => c.is_digit()) }

pub type Adjustment = freeze | resume | rate(Rate)

pub type ExerciseClock {
  pub readonly start: Moment,  // to the millisecond
  pub readonly is_frozen: Bool = false,
  pub readonly rate: Rate = 1,
  exact_time: Moment,
  last_tick: MonotonicTime,
}
  claim every method { @start == old @start and @time() >= old @time() }
  claim every method {
    if old @is_frozen { @time() == old @time() }
  }

pub fn ExerciseClock.new(unix_time: Moment, now: MonotonicTime) -> ExerciseClock {
  ExerciseClock { start: unix_time.round_down(1ms), exact_time: unix_time, last_tick: now }
}

// The time at the last tick. It's in whole milliseconds, so that a reply gives it exactly.
pub fn ExerciseClock.time(self) -> Moment { @exact_time.round_down(1ms) }

// How much real time it takes to run for this long.
pub fn ExerciseClock.real_time_for(self, span: Duration) -> Duration { span * 100 / @rate.units }

pub fn ExerciseClock.tick(edit self, now: MonotonicTime) {
  if now <= @last_tick { return }
  if not @is_frozen { @exact_time += (now - @last_tick) * @rate.units / 100 }
  @last_tick = now
}

// It takes effect from the last tick.
pub fn ExerciseClock.adjust(edit self, adjustment: Adjustment) {
  claim @exact_time == old @exact_time

  match adjustment {
    :freeze => @is_frozen = true
    :resume => @is_frozen = false
    :rate(rate) => @rate = rate
  }
}

pub fn ExerciseClock.is_changed_by(self, adjustment: Adjustment) -> Bool {
  var adjusted = self
  adjusted.adjust(adjustment)
  adjusted != self
}

pub fn ExerciseClock.reply(self) -> Text {
  state = if @is_frozen { "frozen" } else { "running" }
  "{exercise_line(@start, @time())}\nclock {state} rate {@rate}\nend\n"
}
