// Works out which track each of a radar's plots most likely came from.
import ./assignment { Link }
import ./filter { Measurement }
import ./plot { Plot }
import ./track { Track }

// In a crowd, a plot competes only for the tracks that it fits best.
const max_links_per_plot = 8

// A plot with this misfit is as likely to be a false echo as the track's own. It's for radars that
// see nine aircraft in ten, with a false echo for each 100 km² on each sweep.
const even_misfit = 37.5

pub data Sighting { plot: Plot, measurement: Measurement }

// Returns a position in `tracks` for each sighting, or none if it belongs to no track. No position
// is given twice, so the sightings should span less than half a sweep.
pub fn associate(tracks: [Track], sightings: [Sighting]) -> List<Size?> {
  var owners = List.filled<Size?>(sightings.size, none)

  // Established tracks choose first, so that a false echo's new track can't steal an aircraft.
  for is_established in [true, false] {
    rivals =
      List.filled_by(tracks.size, i => i).filter(i => tracks[i].is_established() == is_established)
    var links = List<Link>()
    for index, sighting in sightings {
      if owners[index] is none { links.append(links_for(index, sighting, tracks, rivals)) }
    }

    for link in assignment.best_links(links) { owners[link.plot] = link.track }
  }

  owners
}

fn links_for(index: Size, sighting: Sighting, tracks: [Track], rivals: [Int]) -> List<Link> {
  var links = List<Link>()
  for rival in rivals {
    track = tracks[rival]
    misfit = track.misfit(sighting.measurement) else continue
    if track.can_take(sighting.plot) {
      links.push(Link { plot: index, track: rival, gain: gain(misfit) })
    }
  }

  links.sort_by_int(link => -Int(link.gain))
  links.truncate(max_links_per_plot)
  links
}

// The log of the odds that a plot is the track's, in millionths. It's bent to stay above zero, so
// that even an inaccurate radar's plot is taken if nothing fits better.
fn gain(misfit: F64) -> u32 {
  odds = ((even_misfit - misfit) / 2.0).exp()
  u32((odds.log1p() * 1e6).to_int_clamped(1, u32.max_value()))
}
