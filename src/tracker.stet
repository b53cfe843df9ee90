// Takes plots in any order, and turns them into tracks, one short slice of time after another.
import ./assignment { max_positions }
import ./association { Sighting }
import ./inbox { Inbox, Verdict }
import ./measurement { Measurement }
import ./picture { TrackReport }
import ./plot { Plot, periods_agree }
import ./radar { Network, Radar, max_period }
import ./roster { Roster, only_confirms }
import ./track { Track }

// A slice and a quarter of a period have to fit in half of that period.
const slice = 250ms

// A plot competes again in every slice until its own, so this bounds the work of a flood.
const max_upcoming = 128

pub type Tracker {
  pub readonly network: Network,
  inbox: Inbox,
  pub readonly roster: Roster,
  accepted: ProofOnly<List<Plot>> = proof_only([]),
}
  // No accepted plot is lost. It waits for its time, and is then on a live track for as long as
  // it's fresh, unless there was no room for one.
  claim every plot in @accepted { @inbox.waiting.has(plot) or @roster.spent.has(plot) }
  claim every plot in @roster.spent {
    if plot.is_fresh(@inbox.closed_until) { @roster.accounts_for(plot) }
  }

  claim every method { (old @accepted).is_prefix_of(@accepted) }

  // A track that's lost is gone.
  claim every track in @roster.tracks { not track.is_lost(@inbox.closed_until) }

  // The inbox refuses every plot that's as old as one that has been used.
  claim every plot in @roster.spent { plot.time < @inbox.closed_until }

  claim every plot in @inbox.waiting { plot.is_from(@network) }
  claim every plot in @roster.spent { plot.is_from(@network) }

  // A number that has been given out stays given.
  claim every method { (old @roster.origins).is_prefix_of(@roster.origins) }

pub fn Tracker.new(take network: Network, start: Moment) -> Tracker {
  Tracker { network, inbox: Inbox(start.round_down(slice)), roster: Roster() }
}

// It has no track or waiting plot, and has given out no number.
pub spec fn Tracker.is_blank(self) -> Bool {
  @roster.tracks.size == 0 and @inbox.waiting.size == 0 and @roster.origins.size == 0
}

pub spec fn Tracker.has_tracks_of(self, other: Tracker) -> Bool {
  @time() == other.time() and identical(@roster.tracks, other.roster.tracks)
}

// The tracks account for every plot from before this time.
pub fn Tracker.time(self) -> Moment { @inbox.closed_until }

pub fn Tracker.add(edit self, plot: Plot, now: Moment) -> Verdict {
  proved require plot.is_from(@network)
  claim @accepted == if result is :accepted { old @accepted + [plot] } else { old @accepted }
  claim (result is :accepted) == (old @inbox).should_accept(plot, now)

  verdict = @inbox.add(plot, now)
  if verdict is :accepted { @accepted = proof_only(@accepted + [plot]) }
  verdict
}

// Positions are predicted for `now`. A status is for the tracker's own time, since a later plot may
// still be on its way.
pub fn Tracker.reports(self, now: Moment) -> List<TrackReport> {
  claim result.size == @roster.tracks.size
  claim every i, track in @roster.tracks {
    result[i].number == track.number and result[i].status == track.status(@time())
  }

  @roster.tracks.map(track => @report(track, now))
}

pub fn Tracker.report(self, track: Track, now: Moment) -> TrackReport {
  TrackReport {
    number: track.number,
    status: track.status(@time()),
    position: track.estimate.position_at(now),
    velocity: if track.was_seen_twice() { track.estimate.velocity } else { none },
  }
}

pub fn Tracker.confirm(edit self, index: Size) {
  proved require index < @roster.tracks.size and @roster.tracks[index].was_seen_twice()
  claim only_confirms(old @roster.tracks, @roster.tracks, (old @roster.tracks)[index].number)

  @roster.confirm(index)
}

// Works through the whole slices before `until`. How often it's called makes no difference.
pub fn Tracker.advance(edit self, until: Moment) {
  claim terminates

  // It catches up to within a slice, and doesn't run ahead.
  claim until.micros() - 250_000 < @time().micros() and @time() <= max(old @time(), until)

  // No track is dropped before its time.
  claim before Roster.drop_lost(_, time) { time <= max(old @time(), until) }

  // Nor while a plot that might have saved it is still waiting.
  claim before Roster.drop_lost(roster, time) { has_had_all(roster, old @accepted, time) }

  // Nothing happens until there's a whole slice to work through.
  claim if until - old @time() < 250ms { @has_tracks_of(old self) }

  if until - @time() < slice { return }
  while @inbox.earliest() is some(time) and until - time.round_down(slice) >= slice {
    invariant @time() <= max(old @time(), until)
    decreases until.micros() - @time().micros()

    @close(time.round_down(slice) + slice)
  }

  @close(until.round_down(slice))
}

spec fn has_had_all(roster: Roster, plots: [Plot], until: Moment) -> Bool {
  every plot in plots { plot.time >= until or roster.spent.has(plot) }
}

fn Tracker.close(edit self, end: Moment) {
  proved require every plot in @inbox.waiting { plot.time >= end - slice }
  claim @time() == max(old @time(), end)
  claim before Roster.drop_lost(_, time) { time <= max(old @time(), end) }
  claim before Roster.drop_lost(roster, time) { has_had_all(roster, old @accepted, time) }
  claim @accepted == old @accepted

  @roster.drop_lost(end - slice)
  due = @inbox.release(end)
  waiting = @inbox.peek(end + max_period / 4)
  for index, radar in @network.radars {
    invariant every plot in @roster.spent {
      plot.time < old @inbox.closed_until
        or (plot.time < @inbox.closed_until and plot.radar < index)
    }

    invariant every plot in @roster.spent { plot.is_from(@network) }
    invariant every plot in old @roster.spent { @roster.spent.has(plot) }
    invariant every plot in due {
      if plot.radar < index { @roster.spent.has(plot) }
    }

    invariant every plot in @roster.spent {
      if plot.is_fresh(@inbox.closed_until) { @roster.accounts_for(plot) }
    }

    plots = due.filter(plot => plot.radar == index)
    if plots.is_empty() { continue }
    later = waiting.filter(plot => plot.radar == index)
    hand_out(edit @roster, radar, plots, later.first_items(count_upcoming(later, radar, end)))
  }

  @roster.drop_lost(@inbox.closed_until)
}

// The beam can take seconds to cross a gate, if the radar is slow or the aircraft is near it. So
// the plots of the next quarter turn compete, or in a crowd, at least those of the next slice.
fn count_upcoming(later: [Plot], radar: Radar, end: Moment) -> Size {
  in_quarter_turn = later.count(plot => plot.time < end + radar.period / 4)
  max(min(in_quarter_turn, max_upcoming), later.count(plot => plot.time < end + slice))
}

// Gives each of a radar's plots to a track, or starts a track with it.
//
// A track's own plot may come in a later slice than another that fits it. So the `upcoming` plots
// compete for the tracks too, though they aren't given to one until their own turn.
fn hand_out(edit roster: Roster, radar: Radar, plots: [Plot], upcoming: [Plot]) {
  proved require plots.size + upcoming.size <= max_positions
  proved require plots.all_distinct(plot => plot)
  proved require every plot in plots { not roster.spent.has(plot) }
  proved require every plot in plots {
    every other in roster.spent + plots { periods_agree(other, plot) }
  }

  claim roster.spent == old roster.spent + plots
  claim (old roster.origins).is_prefix_of(roster.origins)
  claim every plot in plots { roster.accounts_for(plot) }
  claim every plot in old roster.spent {
    if (old roster).accounts_for(plot) { roster.accounts_for(plot) }
  }

  sightings =
    (plots + upcoming).map(plot => Sighting { plot, measurement: Measurement(radar, plot) })
  owners = association.associate(roster.tracks, sightings)
  for at, plot in plots {
    invariant roster.spent == old roster.spent + plots[..at]
    invariant every done in plots[..at] { roster.accounts_for(done) }

    invariant every later in at..plots.size {
      if owners[later] is some(owner) {
        identical(roster.tracks[owner], (old roster.tracks)[owner])
      }
    }

    measurement = sightings[at].measurement
    match owners[at] {
      some(owner) => roster.feed(owner, plot, measurement)
      none => roster.start(plot, measurement)
    }
  }
}
