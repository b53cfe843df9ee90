// Works out which track each of a radar's plots most likely came from.
import ./assignment { Link, Position, max_positions }
import ./gate { Batch }
import ./geometry { Disc }
import ./lines { Move }
import ./measurement { Measurement }
import ./plot { Plot }
import ./score
import ./track { Track }

// These bound the work that a flood can cause. A plot is compared with only so many of the tracks
// that are near it, oldest first, and competes for the few that it fits best.
const max_nearby_tracks = 64
const max_links_per_plot = 8

pub data Sighting { plot: Plot, measurement: Measurement }

// A track that competes for plots, by its position in the list.
type Rival { track: Position, reach: Disc }

// Returns a position in `tracks` for each sighting, or none if it belongs to no track. No position
// is given twice, so the sightings should span less than half a period. They're in order of time.
pub fn associate(tracks: [Track], sightings: [Sighting]) -> List<Size?> {
  proved require tracks.size <= max_positions and sightings.size <= max_positions
  claim is_pairing(result, tracks, sightings)

  var owners = List.filled<Size?>(sightings.size, none)

  // Established tracks choose first, so that a false echo's new track can't steal an aircraft.
  pair_up(edit owners, tracks, sightings, is_established: true)
  pair_up(edit owners, tracks, sightings, is_established: false)
  owners
}

// A track is given at most one plot, and one that it can take.
pub spec fn is_pairing(owners: [Size?], tracks: [Track], sightings: [Sighting]) -> Bool {
  owners.size == sightings.size and every i, owner in owners {
    if owner is some(index) {
      index < tracks.size
        and tracks[index].can_take(sightings[i].plot)
        and every j in 0..i { owners[j] != owner }
    }
  }
}

// Offers the sightings that have no owner yet to the established tracks, or to the others.
fn pair_up(edit owners: [Size?], tracks: [Track], sightings: [Sighting], is_established: Bool) {
  proved require tracks.size <= max_positions and sightings.size <= max_positions
  proved require is_pairing(owners, tracks, sightings)
  proved require every owner in owners {
    if owner is some(index) { tracks[index].is_established() != is_established }
  }

  claim is_pairing(owners, tracks, sightings)
  claim every i, owner in owners {
    if owner is some(index) and owner != (old owners)[i] {
      tracks[index].is_established() == is_established
    }
  }

  max_variance = sightings.map(each => each.measurement.max_variance()).max() else return
  from = sightings[0].plot.time
  to = sightings[sightings.size - 1].plot.time
  var rivals = List<Rival>(), links = List<Link>()
  for index, track in tracks {
    invariant every rival in rivals {
      rival.track < tracks.size and tracks[rival.track].is_established() == is_established
    }

    if track.is_established() == is_established {
      rivals.push(Rival {
        track: index,
        reach: track.reach(sightings[0].plot.radar, Batch { from, to, max_variance }),
      })
    }
  }

  for index, sighting in sightings {
    invariant links.size <= index * max_links_per_plot
    invariant every link in links {
      link.plot < sightings.size
        and link.track < tracks.size
        and tracks[link.track].is_established() == is_established
        and tracks[link.track].can_take(sightings[link.plot].plot)
    }

    if owners[index] is none { links.append(links_for(index, sighting, tracks, rivals)) }
  }

  chosen = if is_established {
    assignment.best_links(links)
  } else {
    best_in_lines(links, tracks, sightings)
  }

  for at, link in chosen {
    invariant every later in at..chosen.size {
      every owner in owners { owner != chosen[later].track }
    }

    owners[link.plot] = link.track
  }
}

// If a line flies another way than a track does, the track gets no plot, and its aircraft's starts
// another. So a track that's going backward is never confirmed, and soon dropped.
fn best_in_lines(links: [Link], tracks: [Track], sightings: [Sighting]) -> List<Link> {
  proved require every link in links { link.plot < sightings.size and link.track < tracks.size }
  proved require links.size <= lines.max_moves
  claim every link in result {
    any each in links { each.plot == link.plot and each.track == link.track }
  }

  claim assignment.are_apart(result)

  fitting = links.filter(link => link.gain > 0)
  usual = assignment.best_links(fitting)
  moves = links.filter_map(link => {
    track = tracks[link.track]
    sighting = sightings[link.plot]
    leg = try track.leg_to(sighting.plot, sighting.measurement)
    Move(
      link,
      leg,
      if link.gain == 0 { :afresh } else if track.was_seen_twice() { :onward } else { :first },
    )
  })

  found = lines.find(moves, usual)
  if found.links.is_empty() { return usual }

  // Where a radar's errors blur two motions into one line, this pairs as many of it as it can.
  in_lines = fitting
    .filter(link => found.links.has(link))
    .map(link => Link { ..link, gain: link.gain / 2 + (1 << 31) })
  assignment.best_links(in_lines + fitting.filter(link => not found.touch(link)))
}

// A link with no gain is to a plot that fits its track only afresh.
fn links_for(index: Position, sighting: Sighting, tracks: [Track], rivals: [Rival]) -> List<Link> {
  proved require every rival in rivals { rival.track < tracks.size }
  claim result.size <= max_links_per_plot
  claim every link in result {
    link.plot == index
      and rivals.any(rival => rival.track == link.track)
      and tracks[link.track].can_take(sighting.plot)
  }

  reach = sighting.measurement.reach()
  var links = List<Link>(), nearby = 0
  for rival in rivals {
    if not rival.reach.touches(reach) { continue }
    nearby += 1
    if nearby > max_nearby_tracks { break }
    track = tracks[rival.track]
    if not track.can_take(sighting.plot) { continue }
    if track.misfit(sighting.measurement) is some(misfit) {
      links.push(Link { plot: index, track: rival.track, gain: score.gain(misfit) })
    } else if track.fits_afresh(sighting.plot, sighting.measurement) {
      links.push(Link { plot: index, track: rival.track, gain: 0 })
    }
  }

  links.sort_by_int(link => -Int(link.gain))
  links.truncate(max_links_per_plot)
  links
}
