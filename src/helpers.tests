// What several modules' tests share.
import ./geometry { Vector }
import ./measurement { Measurement }
import ./plot { Plot }
import ./radar { Network, Radar }

pub const hill = 0
pub const coast = 1

pub type Degrees = Int where 0 <= it < 360

pub fn hill_radar(period: Duration = 4s, sweep_offset: Duration = 0s) -> Radar {
  Radar { name: "hill", east: 0.0, north: 0.0, period, sweep_offset }
}

pub fn alone(radar: Radar) -> Network { Network { radars: [radar] } }

pub const two_radars: Network = Network {
  radars: [
    hill_radar(),
    Radar { name: "coast", east: 60_000.0, north: 0.0, period: 6s, sweep_offset: 1s },
  ],
}

pub fn at(elapsed: Duration) -> Moment { Moment.epoch() + elapsed }

pub fn polar_plot(radar: Size, time: Duration, range: F64, bearing: F64) -> Plot {
  Plot.of(two_radars, radar, at(time), range, bearing) else panic("the plot is out of bounds")
}

// An exact plot of something at this place in the shared coordinates.
pub fn plot_of(east: F64, north: F64, time: Duration, radar: Size = hill) -> Plot {
  site = two_radars.radars[radar]
  offset = Vector { east: east - site.east, north: north - site.north }
  polar_plot(radar, time, offset.length(), offset.bearing())
}

pub fn measure(plot: Plot) -> Measurement { Measurement(two_radars.radars[plot.radar], plot) }
