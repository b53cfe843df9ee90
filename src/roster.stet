// The live tracks. Only this module numbers a track, or hands it a plot.
import ./filter { Measurement }
import ./plot { Plot }
import ./track { Track }

pub const max_tracks = 5000

pub type Roster {
  pub readonly tracks: List<Track> = [],  // in order of number
  pub readonly last_number: Size = 0,
}

pub fn Roster.new() -> Roster { Roster {} }

// Starts a track, unless there's no room for another.
pub fn Roster.start(edit self, plot: Plot, measurement: Measurement) {
  if @tracks.size >= max_tracks { return }
  @last_number += 1
  @tracks.push(Track(@last_number, plot, measurement))
}

// Returns false if the track refuses the plot.
pub fn Roster.feed(edit self, index: Size, plot: Plot, measurement: Measurement) -> Bool {
  require index < @tracks.size

  @tracks[index].feed(plot, measurement)
}

pub fn Roster.drop_lost(edit self, now: Moment) { @tracks.retain(track => not track.is_lost(now)) }

pub fn Roster.clear(edit self) { @tracks.clear() }
