// A plot is one echo, which a radar reports as a line of text: `RADAR TIME RANGE BEARING`.
import ./radar { Network, Period }

type Meters = Int where 0 <= it <= 1_000_000
type Millidegrees = Int where 0 <= it < 360_000

// The numbers are whole, so that a plot that's delivered twice is exactly equal to itself.
pub type Plot {
  pub readonly radar: Size,  // its position in the network's list
  pub readonly time: Moment,
  pub readonly range: Meters,
  pub readonly bearing: Millidegrees,  // clockwise from north
  pub readonly period: Period,         // the radar's
  pub readonly turn: Int,              // of the antenna, as the radar file times it
}

// Takes a range in meters and a bearing in degrees, and returns none if either is out of bounds.
pub fn Plot.of(network: Network, radar: Size, time: Moment, range: F64, bearing: F64) -> Plot? {
  require radar < network.radars.size

  // The plot's turn is the one that was under way at its time.
  claim if result is some(plot) {
    period = network.radars[radar].period.micros()
    elapsed = time.micros() - network.radars[radar].sweep_offset.micros()
    plot.radar == radar
      and plot.time == time
      and plot.period.micros() == period
      and plot.turn * period <= elapsed < (plot.turn + 1) * period
  }

  source = network.radars[radar]
  millidegrees = try (bearing * 1000.0).round().to_int(0, 360_000)
  Plot {
    radar,
    time,
    range: try Meters.of(try range.round().to_int()),
    bearing: millidegrees % 360_000,
    period: source.period,
    turn: (time.micros() - source.sweep_offset.micros()).floor_div(source.period.micros()),
  }
}

// A sweep is one pass of a radar's beam over an aircraft. Two plots are from the same one if
// they're under half a period apart, or in the same turn and under nine tenths of a period apart.
pub spec fn same_sweep(a: Plot, b: Plot) -> Bool {
  gap = (b.time.micros() - a.time.micros()).abs()
  period = b.period.micros()
  a.radar == b.radar and (2 * gap < period or (a.turn == b.turn and 10 * gap < 9 * period))
}

pub spec fn in_order(a: Plot, b: Plot) -> Bool { a.time <= b.time and a.turn <= b.turn }

// A plot is fresh until it's one and a half of its radar's periods old.
pub spec fn Plot.is_fresh(self, now: Moment) -> Bool {
  2 * (now.micros() - @time.micros()) < 3 * @period.micros()
}

pub spec fn Plot.is_from(self, network: Network) -> Bool {
  @radar < network.radars.size and @period == network.radars[@radar].period
}

// That's true of any two plots from one network.
pub spec fn periods_agree(a: Plot, b: Plot) -> Bool { a.radar != b.radar or a.period == b.period }

pub fn parse(network: Network, line: [u8]) -> Plot? {
  claim if result is some(plot) { plot.is_from(network) }

  [name, time, range, bearing] = (try line.utf8()).words().list() else return none
  index = try network.radars.find_where(radar => radar.name == name)
  Plot.of(network, index, try parse_time(time), try range.to_float(), try bearing.to_float())
}

// Reads a time on the exercise clock, in seconds, to the nearest millisecond.
fn parse_time(text: Str) -> Moment? {
  Moment.checked_from_ms(try ((try text.to_float()) * 1000.0).round().to_int())
}
