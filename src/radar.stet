// The radars of an exercise, as the operator's file describes them.
import json { Json }
import time

const max_radars = 32
pub const max_period = 60s

// No two places on Earth are further apart than this, in meters.
const max_distance = 20_000_000.0

type Name = Text where is_name(it), "must be 1 to 32 letters, digits, dashes or underscores"
type Coordinate = F64 where -max_distance <= it <= max_distance
type RangeError = F64 where 1.0 <= it <= 10_000.0
type BearingError = F64 where 0.0 <= it <= 10.0
pub type Period = time.Seconds where 1s <= it <= max_period, "must be 1 to 60 seconds"

pub data Radar is Json {
  name: Name,
  east: Coordinate,                    // meters from the shared origin
  north: Coordinate,                   // meters from the shared origin
  period: Period,                      // how long one turn of the antenna takes
  sweep_offset: time.Seconds = 0s,     // an exercise time at which a turn begins
  range_error: RangeError = 50.0,      // the standard deviation, in meters
  bearing_error: BearingError = 0.15,  // the standard deviation, in degrees
}

pub data Network is Json { radars: List<Radar> }
  where 1 <= radars.size <= max_radars, "there must be 1 to 32 radars",
    Set.of(radars.map(radar => radar.name)).size == radars.size, "two radars have the same name"

fn is_name(text: Str) -> Bool {
  1 <= text.size <= 32 and text.bytes.all(c => c.is_letter() or c.is_digit() or c is '-' | '_')
}
