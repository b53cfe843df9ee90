// Works out which track each of a radar's plots most likely came from.
import ./assignment { Link }
import ./filter { Measurement }
import ./geometry { Disc }
import ./plot { Plot }
import ./track { Track }

// These bound the work that a flood can cause. A plot is compared with only so many of the tracks
// that are near it, oldest first, and competes for the few that it fits best.
const max_nearby_tracks = 64
const max_links_per_plot = 8

// A plot with this misfit is as likely to be a false echo as the track's own. It's for radars that
// see nine aircraft in ten, with a false echo for each 100 km² on each sweep.
const even_misfit = 37.5

pub data Sighting { plot: Plot, measurement: Measurement }

// A track that competes for plots, by its position in the list.
type Rival { track: Size, reach: Disc }

// Returns a position in `tracks` for each sighting, or none if it belongs to no track. No position
// is given twice, so the sightings should span less than half a period. They're in order of time.
pub fn associate(tracks: [Track], sightings: [Sighting]) -> List<Size?> {
  var owners = List.filled<Size?>(sightings.size, none)
  if sightings.is_empty() { return owners }
  from = sightings[0].plot.time
  to = sightings[sightings.size - 1].plot.time

  // Established tracks choose first, so that a false echo's new track can't steal an aircraft.
  for is_established in [true, false] {
    var rivals = List<Rival>(), links = List<Link>()
    for index, track in tracks {
      if track.is_established() == is_established {
        rivals.push(Rival { track: index, reach: track.estimate.reach(from, to, track.gate()) })
      }
    }

    for index, sighting in sightings {
      if owners[index] is none { links.append(links_for(index, sighting, tracks, rivals)) }
    }

    for link in assignment.best_links(links) { owners[link.plot] = link.track }
  }

  owners
}

fn links_for(index: Size, sighting: Sighting, tracks: [Track], rivals: [Rival]) -> List<Link> {
  reach = sighting.measurement.reach()
  var links = List<Link>(), nearby = 0
  for rival in rivals {
    if not rival.reach.touches(reach) { continue }
    nearby += 1
    if nearby > max_nearby_tracks { break }
    track = tracks[rival.track]
    if not track.can_take(sighting.plot) { continue }
    misfit = track.estimate.misfit(sighting.measurement, track.gate()) else continue
    links.push(Link { plot: index, track: rival.track, gain: gain(misfit) })
  }

  links.sort_by_int(link => -Int(link.gain))
  links.truncate(max_links_per_plot)
  links
}

// The log of the odds that a plot is the track's, in millionths. It's bent to stay above zero, so
// that even an inaccurate radar's plot is taken if nothing fits better.
fn gain(misfit: F64) -> u32 {
  odds = ((even_misfit - misfit) / 2.0).exp()
  u32((odds.log1p() * 1e6).to_int_clamped(1, u32.max_value()))
}
