fn link_of(plot: Position, track: Position, gain: u32) -> Link { Link { plot, track, gain } }

fn shares_nothing(links: [Link]) -> Bool {
  Set.of(links.map(link => link.plot)).size == links.size
    and Set.of(links.map(link => link.track)).size == links.size
}

// Tries the first link both ways.
fn greatest_gain(links: [Link]) -> Int {
  first = links.first() else return 0
  others = links.filter(link => link.plot != first.plot and link.track != first.track)
  max(first.gain + greatest_gain(others), greatest_gain(links[1..]))
}

expect best_links([]).is_empty()

test "the best single link gives way to two that are better together" {
  chosen = best_links([link_of(0, 0, 10), link_of(0, 1, 9), link_of(1, 0, 8)])
  expect Set.of(chosen) == Set.of([link_of(0, 1, 9), link_of(1, 0, 8)])
}

test "two poor links give way to one that's better than both" {
  expect best_links([link_of(0, 0, 10), link_of(0, 1, 4), link_of(1, 0, 5)]) == [link_of(0, 0, 10)]
}

test "a proposed link that shares a plot or a track with an earlier one is left out" {
  proposed = [link_of(0, 0, 1), link_of(1, 0, 1), link_of(0, 1, 1), link_of(1, 1, 1)]
  expect without_clashes(proposed) == [link_of(0, 0, 1), link_of(1, 1, 1)]
}

type Few = Int where 0 <= it < 5

test "no other choice gains more" (gains: Map<(Few, Few), u16>) {
  links = gains.map((pair, gain) => link_of(pair.0, pair.1, gain))
  chosen = best_links(links)
  expect shares_nothing(chosen) and chosen.all(link => links.has(link))
  expect chosen.sum(link => Int(link.gain)) == greatest_gain(links)
}

test "a cluster that's too large is split, and keeps its best links" {
  var links = List<Link>()
  for i in 0..500 { links.extend([link_of(i, i, 100), link_of(i, i + 1, 50)]) }
  expect clusters(links).all(cluster => cluster.size < max_cluster_size)
  expect Set.of(best_links(links)) == Set.of(links.filter(link => link.gain == 100))
}
