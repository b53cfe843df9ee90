// Decides which plot goes to which track, when several could.
//
// Giving each plot its nearest track swaps aircraft that pass close by, so this finds the set of
// pairs that's best as a whole.
import graph { UnionFind }

// Solving takes cubic time, so a cluster of more plots and tracks than this is split at its worst
// links. It takes a flood to fill one.
const max_cluster_size = 128

// That's far more than there can be of one radar's plots, or of tracks.
pub const max_positions = 1 << 20
pub type Position = Int where 0 <= it < max_positions

// A plot and a track that could be paired, by their positions in the caller's lists.
pub data Link { plot: Position, track: Position, gain: u32 }

// Returns the links with the greatest total gain, of which no two share a plot or a track.
pub fn best_links(links: [Link]) -> List<Link> {
  claim every link in result { links.has(link) }
  claim are_apart(result)

  without_clashes(clusters(links).flat_map(cluster => solve(cluster)))
}

pub spec fn are_apart(links: [Link]) -> Bool {
  links.all_distinct(link => link.plot) and links.all_distinct(link => link.track)
}

// The library's solver isn't proved to use each track only once. If it ever didn't, one plot would
// go without its track, which is better than ending the exercise.
fn without_clashes(proposed: [Link]) -> List<Link> {
  claim every link in result { proposed.has(link) }
  claim are_apart(result)
  claim if are_apart(proposed) { result == proposed }

  var plots = Set<Size>(), tracks = Set<Size>(), kept = List<Link>()
  for at, link in proposed {
    invariant every each in kept { plots.has(each.plot) and tracks.has(each.track) }
    invariant every plot in plots {
      any each in kept { each.plot == plot }
    }

    invariant every track in tracks {
      any each in kept { each.track == track }
    }

    invariant if are_apart(proposed) { kept == proposed[..at] }

    if plots.has(link.plot) or tracks.has(link.track) { continue }
    plots.add(link.plot)
    tracks.add(link.track)
    kept.push(link)
  }

  kept
}

// Groups the links that compete with each other, directly or through others.
fn clusters(links: [Link]) -> List<List<Link>> {
  claim every cluster in result {
    every link in cluster { links.has(link) }
  }

  var sets = UnionFind.new(), sizes = Map<Size, Size>(), kept = List<Link>()
  for link in links.sorted_by(link => -Int(link.gain)) {
    a = sets.find(link.plot_node())
    b = sets.find(link.track_node())
    if a != b {
      size = (sizes.get(a) else 1) + (sizes.get(b) else 1)
      if size > max_cluster_size { continue }
      _ = sets.union(a, b)
      sizes[sets.find(a)] = size
    }

    kept.push(link)
  }

  var by_root = Map<Size, List<Link>>()
  for link in kept {
    invariant every _, cluster in by_root {
      every each in cluster { links.has(each) }
    }

    by_root.get_or_insert(sets.find(link.plot_node()), []).push(link)
  }

  by_root.values()
}

fn Link.plot_node(self) -> Size { 2 * @plot }
fn Link.track_node(self) -> Size { 2 * @track + 1 }

// A pair with no link gains nothing, so choosing it is the same as leaving both unpaired.
fn solve(cluster: [Link]) -> List<Link> {
  claim every link in result { cluster.has(link) }

  if cluster is [only] { return [only] }  // Most links compete with no other.
  plots = Set.of(cluster.map(link => link.plot)).keys()
  tracks = Set.of(cluster.map(link => link.track)).keys()
  proof pigeonhole_in_range(plots, plot => plot, 0, max_positions)
  proof pigeonhole_in_range(tracks, track => track, 0, max_positions)
  by_pair = Map.of(cluster, link => ((link.plot, link.track), link))
  costs = plots.flat_map(plot => {
    tracks.map(track => u32.max_value() - (by_pair.get((plot, track))?.gain else 0))
  })

  var chosen = List<Link>()
  for row, column in graph.min_cost_assignment(plots.size, tracks.size, costs) {
    track = tracks.get(column else continue) else continue
    if by_pair.get((plots[row], track)) is some(link) { chosen.push(link) }
  }

  chosen
}
