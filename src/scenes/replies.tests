// Reads the server's replies as a console would. Anything that's out of form fails the test.
import /src/geometry { Vector }

fn parse_int(word: Str) -> Int { word.to_int() else panic("{word} isn't a whole number") }
fn parse_time(word: Str) -> Moment { Moment.from_ms(parse_int(word.replace(".", ""))) }

// Separates the replies to commands that were sent in one write.
pub fn split_replies(text: Str) -> List<Text> {
  expect text.ends_with("end\n")
  text.trim_suffix("end\n").split_text("end\n").map(body => "{body}end\n")
}

// The line that begins most replies.
pub data Header { line: Text, start: Moment, time: Moment }

pub fn header(reply: Str) -> Header {
  (line, _) = reply.cut('\n')
  ["exercise", start, "time", time] = line.words().list() else panic("{reply}")
  Header { line, start: parse_time(start), time: parse_time(time) }
}

// The reply that has an earlier one's header, and then these lines.
pub fn with_header_of(earlier: Str, lines: [Text]) -> Text {
  "{header(earlier).line}\n{lines.map(line => "{line}\n").join("")}end\n"
}

pub data TrackLine {
  line: Text,
  number: Int,
  status: Text,
  east: Int,
  north: Int,
  heading: F64?,
  speed: Int?,
}

fn parse_track(line: Str) -> TrackLine {
  ["track", number, status, east, north, heading, speed] = line.words().list() else panic("{line}")
  TrackLine {
    line,
    number: parse_int(number),
    status,
    east: parse_int(east),
    north: parse_int(north),
    heading: if heading == "-" { none } else { heading.to_float() else panic("{line}") },
    speed: if speed == "-" { none } else { parse_int(speed) },
  }
}

pub fn TrackLine.is_heading(self, degrees: F64) -> Bool {
  @heading is some(heading) and (heading - degrees).abs() <= 1.0
}

// How far it is from the place that's this far due east of the origin.
pub fn TrackLine.distance_from(self, east: F64) -> F64 {
  Vector { east: F64(@east) - east, north: F64(@north) }.length()
}

// The tracks in a reply to `tracks` or `confirm`.
pub data Poll { tracks: List<TrackLine> }

pub fn Poll.new(reply: Str) -> Poll {
  lines = reply.lines()
  expect lines.first() == header(reply).line and lines.last() == "end"
  Poll { tracks: lines[1..lines.size - 1].map(line => parse_track(line)) }
}

pub fn Poll.is_empty(self) -> Bool { @tracks.is_empty() }
pub fn Poll.lines(self) -> List<Text> { @tracks.map(track => track.line) }
pub fn Poll.numbers(self) -> List<Int> { @tracks.map(track => track.number) }

// Each is a number and a status, as in "1 confirmed".
pub fn Poll.statuses(self) -> List<Text> { @tracks.map(track => "{track.number} {track.status}") }

pub fn Poll.track(self, number: Int) -> TrackLine {
  @tracks.first_where(track => track.number == number) else panic("there's no track {number}")
}

pub data Counts {
  accepted: Int = 0,
  duplicate: Int = 0,
  late: Int = 0,
  early: Int = 0,
  overflow: Int = 0,
}

// One radar's line in a reply to `radars`.
pub fn counts_in(reply: Str, radar: Str) -> Counts {
  [line] =
    reply.lines().filter_map(each => each.strip_prefix("radar {radar} ")) else panic("{reply}")
  [
    "accepted",
    accepted,
    "duplicate",
    duplicate,
    "late",
    late,
    "early",
    early,
    "overflow",
    overflow,
  ] = line.words().list() else panic("{line}")
  Counts {
    accepted: parse_int(accepted),
    duplicate: parse_int(duplicate),
    late: parse_int(late),
    early: parse_int(early),
    overflow: parse_int(overflow),
  }
}
