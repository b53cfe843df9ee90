// Decides which plot goes to which track, when several could.
//
// Giving each plot its nearest track swaps aircraft that pass close by, so this finds the set of
// pairs that's best as a whole.
import graph { UnionFind }

// Solving takes cubic time, so a cluster of more plots and tracks than this is split at its worst
// links. It takes a flood to fill one.
const max_cluster_size = 128

// A plot and a track that could be paired, by their positions in the caller's lists.
pub data Link { plot: Size, track: Size, gain: u32 }

// Returns the links with the greatest total gain, of which no two share a plot or a track.
pub fn best_links(links: [Link]) -> List<Link> {
  clusters(links).flat_map(cluster => solve(cluster))
}

// Groups the links that compete with each other, directly or through others.
fn clusters(links: [Link]) -> List<List<Link>> {
  var sets = UnionFind.new(), sizes = Map<Size, Int>(), kept = List<Link>()
  for link in links.sorted_by(link => -Int(link.gain)) {
    a = sets.find(link.plot_node())
    b = sets.find(link.track_node())
    if a != b {
      size = (sizes.get(a) else 1) + (sizes.get(b) else 1)
      if size > max_cluster_size { continue }
      _ = sets.union(a, b)
      sizes[sets.find(a)] = size
    }

    kept.push(link)
  }

  kept.group_by(link => sets.find(link.plot_node())).values()
}

fn Link.plot_node(self) -> Size { 2 * @plot }
fn Link.track_node(self) -> Size { 2 * @track + 1 }

// A pair with no link gains nothing, so choosing it is the same as leaving both unpaired.
fn solve(cluster: [Link]) -> List<Link> {
  plots = Set.of(cluster.map(link => link.plot)).keys()
  tracks = Set.of(cluster.map(link => link.track)).keys()
  by_pair = Map.of(cluster, link => ((link.plot, link.track), link))
  costs = plots.flat_map(plot => {
    tracks.map(track => u32.max_value() - (by_pair.get((plot, track))?.gain else 0))
  })

  var chosen = List<Link>()
  for row, column in graph.min_cost_assignment(plots.size, tracks.size, costs) {
    track = tracks[column else continue]
    if by_pair.get((plots[row], track)) is some(link) { chosen.push(link) }
  }

  chosen
}
