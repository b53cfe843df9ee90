// The live tracks. Only this module numbers a track, or hands it a plot.
import ./measurement { Measurement }
import ./plot { Plot, periods_agree }
import ./track { Track }

pub const max_tracks = 5000

// A copy could give out the same numbers again, so there can be none.
pub unique type Roster {
  pub readonly tracks: List<Track> = [],
  last_number: Size = 0,

  // The plot that each number was given out for, beginning with number 1.
  pub readonly origins: ProofOnly<List<Plot>> = proof_only([]),

  // Every plot that has been handed in, even if its track is gone.
  pub readonly spent: ProofOnly<List<Plot>> = proof_only([]),

  // The plots that started no track, because there was no room.
  pub readonly crowded_out: ProofOnly<List<Plot>> = proof_only([]),
}
  claim @tracks.size <= 5000
  claim every method {
    every plot in @crowded_out { (old @crowded_out).has(plot) or old @tracks.size == 5000 }
  }

  // Only this method ends a track, or takes a plot from one. None makes a track tentative again.
  claim every method except [drop_lost] { carry_on(old @tracks, @tracks) }

  // No two tracks have the same number, and a number belongs to the track that it was given to.
  claim every j in 0..@tracks.size {
    every i in 0..j { @tracks[i].number < @tracks[j].number }
  }

  claim @origins.size == @last_number
  claim every track in @tracks {
    1 <= track.number <= @origins.size and @origins[track.number - 1] == track.plots[0]
  }

  claim every method { (old @origins).is_prefix_of(@origins) }

  // No plot is handed in twice, so no two tracks share one.
  claim @spent.all_distinct(plot => plot)
  claim every track in @tracks {
    every plot in track.plots { @spent.has(plot) }
  }
  claim every j in 0..@tracks.size {
    every i in 0..j {
      every plot in @tracks[i].plots { not @tracks[j].plots.has(plot) }
    }
  }

pub spec fn carry_on(before: [Track], after: [Track]) -> Bool {
  before.size <= after.size and every i, track in before {
    after[i].number == track.number
      and track.plots.is_prefix_of(after[i].plots)
      and (after[i].is_established() or not track.is_established())
  }
}

pub spec fn Roster.accounts_for(self, plot: Plot) -> Bool {
  @crowded_out.has(plot) or any track in @tracks { track.plots.has(plot) }
}

pub fn Roster.new() -> Roster { Roster {} }

// Starts a track, unless there's no room for another.
pub fn Roster.start(edit self, plot: Plot, measurement: Measurement) {
  proved require not @spent.has(plot)
  claim @spent == old @spent + [plot]
  claim @tracks.size >= old @tracks.size
  claim every i, track in old @tracks { identical(@tracks[i], track) }
  claim if old @tracks.size < 5000 { @tracks.last() is some(track) and track.plots == [plot] }
  claim @accounts_for(plot)
  claim every other in old @spent {
    if (old self).accounts_for(other) { @accounts_for(other) }
  }

  @spent = proof_only(@spent + [plot])
  if @tracks.size >= max_tracks {
    @crowded_out = proof_only(@crowded_out + [plot])
    return
  }

  @last_number += 1
  @origins = proof_only(@origins + [plot])
  @tracks.push(Track(@last_number, plot, measurement))
}

pub fn Roster.feed(edit self, index: Size, plot: Plot, measurement: Measurement) {
  proved require index < @tracks.size and @tracks[index].can_take(plot)
  proved require every had in @spent { periods_agree(had, plot) }
  proved require not @spent.has(plot)
  claim @spent == old @spent + [plot]
  claim @tracks.size == old @tracks.size
  claim every i, track in old @tracks { i == index or identical(@tracks[i], track) }
  claim @tracks[index].plots == (old @tracks)[index].plots + [plot]
  claim @accounts_for(plot)
  claim every other in old @spent {
    if (old self).accounts_for(other) { @accounts_for(other) }
  }

  @spent = proof_only(@spent + [plot])
  @tracks[index].feed(plot, measurement)
}

// The track with this number has been confirmed by hand, and nothing else differs.
pub spec fn only_confirms(before: [Track], after: [Track], number: Int) -> Bool {
  before.size == after.size and every i, track in before {
    if track.number == number {
      after[i].is_confirmation_of(track)
    } else {
      identical(after[i], track)
    }
  }
}

pub fn Roster.confirm(edit self, index: Size) {
  proved require index < @tracks.size and @tracks[index].was_seen_twice()
  claim only_confirms(old @tracks, @tracks, (old @tracks)[index].number)

  @tracks[index].confirm()
}

pub fn Roster.drop_lost(edit self, now: Moment) {
  claim @spent == old @spent
  claim identical(@tracks, (old @tracks).filter(track => not track.is_lost(now)))
  claim every plot in @spent {
    if (old self).accounts_for(plot) and plot.is_fresh(now) { @accounts_for(plot) }
  }

  @tracks.retain(track => not track.is_lost(now))
}
