// Works out which track each of a radar's plots most likely came from.
import ./assignment { Link, Position, max_positions }
import ./gate { Batch }
import ./geometry { Disc }
import ./lines { Move }
import ./measurement { Measurement }
import ./plot { Plot }
import ./track { Fit, Track }

// These bound the work that a flood can cause. A plot is compared with only so many of the tracks
// that are near it, oldest first, and competes for the few that it fits best.
const max_nearby_tracks = 64
const max_candidates_per_plot = 8

pub data Sighting { plot: Plot, measurement: Measurement }

// A track that competes for plots, by its position in the list.
type Contender { track: Position, reach: Disc }

// A plot that fits a track, by their positions in the lists.
type Candidate { plot: Position, track: Position, fit: Fit }

// Returns a position in `tracks` for each sighting, or none if it belongs to no track. No position
// is given twice, so the sightings should span less than half a period. They're in order of time.
pub fn associate(tracks: [Track], sightings: [Sighting]) -> List<Size?> {
  proved require tracks.size <= max_positions and sightings.size <= max_positions
  claim is_pairing(result, tracks, sightings)

  var owners = List.filled<Size?>(sightings.size, none)

  // Established tracks choose first, so that a false echo's new track can't steal an aircraft.
  pair_up(edit owners, tracks, sightings, is_established: true)
  pair_up(edit owners, tracks, sightings, is_established: false)
  owners
}

// A track is given at most one plot, and one that it can take.
pub spec fn is_pairing(owners: [Size?], tracks: [Track], sightings: [Sighting]) -> Bool {
  owners.size == sightings.size and every i, owner in owners {
    if owner is some(index) {
      index < tracks.size
        and tracks[index].can_take(sightings[i].plot)
        and every j in 0..i { owners[j] != owner }
    }
  }
}

// Offers the sightings that have no owner yet to the established tracks, or to the others.
fn pair_up(edit owners: [Size?], tracks: [Track], sightings: [Sighting], is_established: Bool) {
  proved require tracks.size <= max_positions and sightings.size <= max_positions
  proved require is_pairing(owners, tracks, sightings)
  proved require every owner in owners {
    if owner is some(index) { tracks[index].is_established() != is_established }
  }

  claim is_pairing(owners, tracks, sightings)
  claim every i, owner in owners {
    if owner is some(index) and owner != (old owners)[i] {
      tracks[index].is_established() == is_established
    }
  }

  max_variance = sightings.map(each => each.measurement.max_variance()).max() else return
  (first, last) = (sightings[0].plot, sightings[sightings.size - 1].plot)
  batch = Batch { from: first.time, to: last.time, max_variance }
  var contenders = List<Contender>(), candidates = List<Candidate>()
  contenders.reserve(tracks.size)
  candidates.reserve(sightings.size)
  for index, track in tracks {
    invariant every contender in contenders {
      contender.track < tracks.size and tracks[contender.track].is_established() == is_established
    }

    if track.is_established() == is_established {
      contenders.push(Contender { track: index, reach: track.reach(first.radar, batch) })
    }
  }

  for index, sighting in sightings {
    invariant candidates.size <= index * max_candidates_per_plot
    invariant every each in candidates {
      each.plot < sightings.size
        and each.track < tracks.size
        and tracks[each.track].is_established() == is_established
        and tracks[each.track].can_take(sightings[each.plot].plot)
    }

    if owners[index] is none {
      candidates.append(candidates_for(index, sighting, tracks, contenders))
    }
  }

  // An established track is never turned round by its line.
  moves = if is_established { List<Move>() } else { moves_of(candidates, tracks, sightings) }
  chosen = lines.best_links(links_of(candidates), moves)
  for at, link in chosen {
    invariant every later in at..chosen.size {
      every owner in owners { owner != chosen[later].track }
    }

    owners[link.plot] = link.track
  }
}

fn links_of(candidates: [Candidate]) -> List<Link> {
  claim every link in result {
    any each in candidates { each.plot == link.plot and each.track == link.track }
  }

  candidates.filter_map(each => Link {
    plot: each.plot,
    track: each.track,
    gain: try each.fit.gain(),
  })
}

fn moves_of(candidates: [Candidate], tracks: [Track], sightings: [Sighting]) -> List<Move> {
  proved require every each in candidates {
    each.plot < sightings.size and each.track < tracks.size
  }

  claim result.size <= candidates.size

  candidates.filter_map(each => {
    sighting = sightings[each.plot]
    leg = try tracks[each.track].leg_to(sighting.plot, sighting.measurement)
    Move(each.plot, each.track, each.fit, leg)
  })
}

fn candidates_for(
  index: Position,
  sighting: Sighting,
  tracks: [Track],
  contenders: [Contender],
) -> List<Candidate> {
  proved require every contender in contenders { contender.track < tracks.size }
  claim result.size <= max_candidates_per_plot
  claim every each in result {
    each.plot == index
      and contenders.any(contender => contender.track == each.track)
      and tracks[each.track].can_take(sighting.plot)
  }

  var candidates = List<Candidate>()
  for position in nearby_tracks(contenders, sighting.measurement.reach()) {
    track = tracks[position]
    if not track.can_take(sighting.plot) { continue }
    fit = track.fit(sighting.plot, sighting.measurement) else continue
    candidates.push(Candidate { plot: index, track: position, fit })
  }

  // The greatest gains come first, and those that have none come last.
  candidates.sort_by_int(each => each.fit.gain().map(gain => -Int(gain)) else Int.max_value())
  candidates.truncate(max_candidates_per_plot)
  candidates
}

fn nearby_tracks(contenders: [Contender], reach: Disc) -> List<Position> {
  claim every track in result { contenders.any(contender => contender.track == track) }

  var nearby = List<Position>()
  for contender in contenders {
    if not contender.reach.touches(reach) { continue }
    nearby.push(contender.track)
    if nearby.size == max_nearby_tracks { break }
  }

  nearby
}
