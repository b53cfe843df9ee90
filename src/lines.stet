// Sorts out the new tracks of aircraft that follow each other along a route.
//
// A new track's nearest plot may be that of the aircraft behind it. Then the whole line seems to
// fly backward, and goes on fitting its plots. All that gives it away is a plot left over at one
// end, and a track at the other. So a line takes the one motion that gives the most of its tracks a
// plot.
import graph { UnionFind }
import ./assignment { Link }
import ./geometry { Matrix, Vector }
import ./measurement { Measurement }
import ./turn { Leg }

// How far aircraft in line may differ. The errors are standard deviations, besides the radar's.
const speed_error = 10.0    // in m/s
const offset_error = 30.0   // in meters from the line
const margin = 3.0          // in standard deviations
const max_gap = 1500.0      // in meters for each second of a leg, which bridges a missed plot
const min_spacing = 1000.0  // in meters, for a line that only one track or plot speaks for

pub const max_moves = 1 << 32

// This bounds the work that a flood can cause. Moves are in the beam's order, so neighbors are
// close.
const max_neighbors = 64

// Where the plots leave doubt, the motion that's nearest to this speed wins.
const usual_speed = 250.0

// With the default delay, the plots for this long after the first have arrived.
const foresight = 500ms

// A move is a track's first, or goes the way that the track is going, or fits it only afresh.
pub type Kind = first | onward | afresh

// A plot that a tentative track's aircraft could have flown to.
pub type Move {
  link: Link,
  leg: Leg,
  kind: Kind,
  seconds: F64,
  velocity: Vector,
  variance: Matrix,  // of the velocity
}

pub fn Move.new(link: Link, leg: Leg, kind: Kind) -> Move {
  seconds = (leg.to.time - leg.from.time).float_seconds()
  errors = leg.to.variance.plus(leg.from.variance).times(1.0 / seconds.powi(2))
  Move {
    link,
    leg,
    kind,
    seconds,
    velocity: leg.to.position.minus(leg.from.position).times(1.0 / seconds),
    variance: errors.plus(Matrix.round(speed_error.powi(2))),
  }
}

// True if errors can explain the area of their triangle.
fn are_in_line(a: Measurement, b: Measurement, c: Measurement) -> Bool {
  ab = b.position.minus(a.position)
  ac = c.position.minus(a.position)
  variance = [(a, ac.minus(ab)), (b, ac), (c, ab)].sum(((corner, far_side)) => {
    corner.variance.plus(Matrix.round(offset_error.powi(2))).along(far_side.to_right())
  })

  ab.cross(ac).abs() <= margin * variance.sqrt()
}

// They're two aircraft that fly the same way, one behind the other.
fn Move.follows(self, other: Move) -> Bool {
  @link.plot != other.link.plot
    and @link.track != other.link.track
    and @leg.from.position.minus(other.leg.from.position).length() <= max_gap * @seconds
    and @variance.plus(other.variance).inverse().along(@velocity.minus(other.velocity))
      <= margin.powi(2)
    and are_in_line(@leg.from, other.leg.from, @leg.to)
}

// They compete for a plot or a track, and are two ways along one line.
fn Move.rivals(self, other: Move) -> Bool {
  if @link.plot == other.link.plot { return are_in_line(@leg.from, other.leg.from, @leg.to) }
  @link.track == other.link.track and are_in_line(@leg.from, other.leg.to, @leg.to)
}

// A line that's coming into view shows only as a track with two plots to choose from. One that the
// beam is slow to cross shows as a plot with two tracks.
fn Move.is_in_doubt_with(self, other: Move) -> Bool {
  (own, rival) = if @link.plot == other.link.plot {
    (@leg.from, other.leg.from)
  } else {
    (@leg.to, other.leg.to)
  }

  @kind is :first
    and other.kind is :first
    and (@link.track == other.link.track or (own.time - rival.time).abs() >= foresight)
    and @rivals(other)
    and own.position.minus(rival.position).length() >= min_spacing
}

// Each line is one motion that its tracks might share. A move that's in doubt may be one by itself.
fn possible_lines(moves: [Move]) -> List<List<Move>> {
  proved require moves.size <= max_moves

  var sets = UnionFind.new(), members = Set<Size>()
  for at, move in moves {
    for other in max(at - max_neighbors, 0)..at {
      follows = move.follows(moves[other])
      if follows { _ = sets.union(at, other) }
      if follows or move.is_in_doubt_with(moves[other]) { members.extend([at, other]) }
    }
  }

  var lines = Map<Size, List<Move>>()
  for at, move in moves {
    if members.has(at) { lines.get_or_insert(sets.find(at), []).push(move) }
  }

  lines.values()
}

// How many tracks it can give a plot. A radar's errors can blur two motions into one line.
fn length_of(line: [Move]) -> Int {
  min(Set.of(line.map(move => move.link.plot)).size, Set.of(line.map(move => move.link.track)).size)
}

// The lowest rank wins. Of two lines that are as long, that's the way that the tracks are going.
// Then it's the one that leaves out a track whose plot may still come, and last the likelier speed.
fn rank(line: [Move], horizon: Moment) -> (Int, Int, Int, F64) {
  (
    -length_of(line),
    -line.count(move => move.kind is :onward),
    -line.count(move => move.leg.from.time + move.leg.from.period <= horizon),
    line.sum(move => (move.velocity.length() - usual_speed).abs()) / F64(line.size),
  )
}

// The pairing that there would be without lines.
type Usual { by_plot: Map<Size, Link>, by_track: Map<Size, Link>, moves: Map<Link, Move> }

// In a crowd, a few moves often line up by chance. So a line may break no more pairs than it makes,
// and nearly all of those have to be its rivals.
fn Usual.yields_to(self, line: [Move]) -> Bool {
  var broken = Set<Link>(), unrelated = Set<Link>()
  for move in line {
    for pair in [@by_plot.get(move.link.plot), @by_track.get(move.link.track)] {
      link = pair else continue
      broken.add(link)
      if not (@moves.get(link) is some(other) and move.rivals(other)) { unrelated.add(link) }
    }
  }

  broken.size <= length_of(line) and unrelated.size <= length_of(line) / 3
}

// The links of the lines that won, with their plots and tracks.
pub type Lines {
  pub readonly links: Set<Link> = Set(),
  plots: Set<Size> = Set(),
  tracks: Set<Size> = Set(),
}

pub fn Lines.touch(self, link: Link) -> Bool { @plots.has(link.plot) or @tracks.has(link.track) }

pub fn find(moves: [Move], usual_pairs: [Link]) -> Lines {
  proved require moves.size <= max_moves

  horizon = (moves.first() else return Lines {}).leg.to.time + foresight
  usual = Usual {
    by_plot: Map.of(usual_pairs, link => (link.plot, link)),
    by_track: Map.of(usual_pairs, link => (link.track, link)),
    moves: Map.of(moves, move => (move.link, move)),
  }

  var found = Lines {}
  for whole in possible_lines(moves).sorted_by(line => rank(line, horizon)) {
    line = whole.filter(move => not found.touch(move.link))
    if length_of(line) < min(whole.size, 2) or not usual.yields_to(line) { continue }
    for move in line {
      found.links.add(move.link)
      found.plots.add(move.link.plot)
      found.tracks.add(move.link.track)
    }
  }

  found
}
