import ./helpers { at }

fn shown_rate(text: Str) -> Text? { parse_rate(text)?.text() }

test shown_rate {
  "0.25"                     => "0.25"
  "0.5"                      => "0.50"
  "1.05"                     => "1.05"
  "8"                        => "8.00"
  "8.00"                     => "8.00"
  "000000000000000000000002" => "2.00"
}

test "a rate is in range, and in plain digits with at most two after a point" {
  expect parse_rate(each("0", "0.24", "8.01", "18446744073709551617")) is none
  expect parse_rate(each("", ".", ".5", "2.", "1.230", "1.2.", "+1", "1.+5", "1e0", "1,5")) is none
}

type Step = pass(u16) | adjust(Adjustment)  // Real time passes in milliseconds.

test "the clock agrees with a plain sum of the time that it ran at each rate" (steps: List<Step>) {
  var now = Clock.monotonic(), clock = ExerciseClock(at(0s), now)
  var is_running = true, percent = 100, total = 0
  for step in steps {
    match step {
      :pass(ms) => {
        now += ms * 1ms
        if is_running { total += Int(ms) * percent }
      }
      :adjust(:freeze) => is_running = false
      :adjust(:resume) => is_running = true
      :adjust(:rate(rate)) => percent = rate.units
    }

    clock.tick(now)
    if step is :adjust(adjustment) { clock.adjust(adjustment) }
    expect clock.time().ms() == total / 100
  }
}
