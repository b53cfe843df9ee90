// Sorts out the new tracks of aircraft that follow each other along a route.
//
// A new track's nearest plot may be that of the aircraft behind it. Then the whole line seems to
// fly backward, and goes on fitting its plots. All that gives it away is a plot left over at one
// end, and a track at the other. So a line takes the one motion that gives the most of its tracks a
// plot.
import graph { UnionFind }
import ./assignment { Link, Position }
import ./geometry { Matrix, Vector }
import ./measurement { Measurement }
import ./track { Fit }
import ./turn { Leg }

// How far aircraft in line may differ. The errors are standard deviations, besides the radar's.
const speed_error = 10.0    // in m/s
const offset_error = 30.0   // in meters from the line
const margin = 3.0          // in standard deviations
const max_gap = 1500.0      // in meters for each second of a leg, which bridges a missed plot
const min_spacing = 1000.0  // in meters, for a line that only one track or plot speaks for

pub const max_moves = 1 << 32

// This bounds the work that a flood can cause. Moves are in the beam's order, so neighbors are
// close.
const max_neighbors = 64

// Where the plots leave doubt, the motion that's nearest to this speed wins.
const cruising_speed = 250.0

// With the default delay, the plots for this long after the first have arrived.
const foresight = 500ms

// A link in a line gets this much more gain, which outweighs how well any plot fits. So where a
// radar's errors blur two motions into one line, the one that makes more pairs wins.
const line_bonus = 1 << 31

// A plot that a tentative track's aircraft could have flown to.
pub type Move {
  plot: Position,
  track: Position,
  fit: Fit,
  leg: Leg,
  seconds: F64,
  velocity: Vector,
  variance: Matrix,  // of the velocity
}

pub fn Move.new(plot: Position, track: Position, fit: Fit, leg: Leg) -> Move {
  seconds = (leg.to.time - leg.from.time).float_seconds()
  errors = leg.to.variance.plus(leg.from.variance).times(1.0 / seconds.powi(2))
  Move {
    plot,
    track,
    fit,
    leg,
    seconds,
    velocity: leg.to.position.minus(leg.from.position).times(1.0 / seconds),
    variance: errors.plus(Matrix.round(speed_error.powi(2))),
  }
}

// True if errors can explain the area of their triangle.
fn are_in_line(a: Measurement, b: Measurement, c: Measurement) -> Bool {
  ab = b.position.minus(a.position)
  ac = c.position.minus(a.position)
  variance = [(a, ac.minus(ab)), (b, ac), (c, ab)].sum(((corner, far_side)) => {
    corner.variance.plus(Matrix.round(offset_error.powi(2))).along(far_side.to_right())
  })

  ab.cross(ac).abs() <= margin * variance.sqrt()
}

// They're two aircraft that fly the same way, one behind the other.
fn Move.follows(self, other: Move) -> Bool {
  @plot != other.plot
    and @track != other.track
    and @leg.from.position.minus(other.leg.from.position).length() <= max_gap * @seconds
    and @variance.plus(other.variance).inverse().along(@velocity.minus(other.velocity))
      <= margin.powi(2)
    and are_in_line(@leg.from, other.leg.from, @leg.to)
}

// They compete for a plot or a track, and are two ways along one line.
fn Move.is_alternative_to(self, other: Move) -> Bool {
  if @plot == other.plot { return are_in_line(@leg.from, other.leg.from, @leg.to) }
  @track == other.track and are_in_line(@leg.from, other.leg.to, @leg.to)
}

// A line that's coming into view shows only as a track with two plots to choose from. One that the
// beam is slow to cross shows as a plot with two tracks.
fn Move.is_in_doubt_with(self, other: Move) -> Bool {
  (own, others) = if @plot == other.plot {
    (@leg.from, other.leg.from)
  } else {
    (@leg.to, other.leg.to)
  }

  @fit is :first(_)
    and other.fit is :first(_)
    and (@track == other.track or (own.time - others.time).abs() >= foresight)
    and @is_alternative_to(other)
    and own.position.minus(others.position).length() >= min_spacing
}

// Each line is one motion that its tracks might share. A move that's in doubt may be one by itself.
fn possible_lines(moves: [Move]) -> List<List<Move>> {
  proved require moves.size <= max_moves

  var sets = UnionFind.new(), members = Set<Size>()
  for at, move in moves {
    for other in max(at - max_neighbors, 0)..at {
      follows = move.follows(moves[other])
      if follows { _ = sets.union(at, other) }
      if follows or move.is_in_doubt_with(moves[other]) { members.extend([at, other]) }
    }
  }

  var lines = Map<Size, List<Move>>()
  for at, move in moves {
    if members.has(at) { lines.get_or_insert(sets.find(at), []).push(move) }
  }

  lines.values()
}

// How many tracks it can give a plot. A radar's errors can blur two motions into one line.
fn length_of(line: [Move]) -> Int {
  min(Set.of(line.map(move => move.plot)).size, Set.of(line.map(move => move.track)).size)
}

// The lowest rank wins. Of two lines that are as long, that's the way that the tracks are going.
// Then it's the one that leaves out a track whose plot may still come, and last the likelier speed.
fn rank(line: [Move], horizon: Moment) -> (Int, Int, Int, F64) {
  (
    -length_of(line),
    -line.count(move => move.fit is :onward(_)),
    -line.count(move => move.leg.from.time + move.leg.from.period <= horizon),
    line.sum(move => (move.velocity.length() - cruising_speed).abs()) / F64(line.size),
  )
}

// The pairing that there would be without lines. Its moves are by plot and track.
type Baseline {
  by_plot: Map<Size, Link>,
  by_track: Map<Size, Link>,
  moves: Map<(Size, Size), Move>,
}

// In a crowd, a few moves often line up by chance. So a line may break no more pairs than it makes,
// and nearly all of those have to be other ways along the same line.
fn Baseline.yields_to(self, line: [Move]) -> Bool {
  var broken = Set<Link>(), unrelated = Set<Link>()
  for move in line {
    for pair in [@by_plot.get(move.plot), @by_track.get(move.track)] {
      link = pair else continue
      broken.add(link)
      if not (@moves.get((link.plot, link.track)) is some(other)
          and move.is_alternative_to(other)) {
        unrelated.add(link)
      }
    }
  }

  broken.size <= length_of(line) and unrelated.size <= length_of(line) / 3
}

// Better lines may have taken some of a line's plots and tracks. What's left has to pair two
// tracks, or it's no longer a line. But a move that's in doubt by itself needs only to be left.
fn is_still_a_line(left: [Move], whole: [Move]) -> Bool {
  if whole.size == 1 { left.size == 1 } else { length_of(left) >= 2 }
}

// The moves of the lines that won, as pairs of a plot and a track.
type Winners {
  pairs: Set<(Size, Size)> = Set(),
  plots: Set<Size> = Set(),
  tracks: Set<Size> = Set(),
}

fn Winners.use_either(self, plot: Size, track: Size) -> Bool {
  @plots.has(plot) or @tracks.has(track)
}

fn find_winners(moves: [Move], without_lines: [Link]) -> Winners {
  proved require moves.size <= max_moves

  horizon = (moves.first() else return Winners {}).leg.to.time + foresight
  baseline = Baseline {
    by_plot: Map.of(without_lines, link => (link.plot, link)),
    by_track: Map.of(without_lines, link => (link.track, link)),
    moves: Map.of(moves, move => ((move.plot, move.track), move)),
  }

  var winners = Winners {}
  for whole in possible_lines(moves).sorted_by(line => rank(line, horizon)) {
    left = whole.filter(move => not winners.use_either(move.plot, move.track))
    if not (is_still_a_line(left, whole) and baseline.yields_to(left)) { continue }
    for move in left {
      winners.pairs.add((move.plot, move.track))
      winners.plots.add(move.plot)
      winners.tracks.add(move.track)
    }
  }

  winners
}

// Chooses the best links, except that the tracks and plots of a line among the moves can only be
// paired its way. So a track that's going against its line gets no plot, and its aircraft's starts
// another. It's never confirmed, and soon dropped.
pub fn best_links(links: [Link], moves: [Move]) -> List<Link> {
  proved require moves.size <= max_moves
  claim every link in result {
    any each in links { each.plot == link.plot and each.track == link.track }
  }

  claim assignment.are_apart(result)

  without_lines = assignment.best_links(links)
  winners = find_winners(moves, without_lines)
  if winners.pairs.is_empty() { return without_lines }

  // Halving a gain leaves room for the bonus in a u32.
  in_lines = links
    .filter(link => winners.pairs.has((link.plot, link.track)))
    .map(link => Link { ..link, gain: link.gain / 2 + line_bonus })
  assignment.best_links(
    in_lines + links.filter(link => not winners.use_either(link.plot, link.track))
  )
}
