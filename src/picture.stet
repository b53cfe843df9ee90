// What a console can see at one moment, and how that's written.
import ./geometry { Vector }
import ./inbox { Verdict }
import ./track { Status }

// What became of one radar's plots.
pub data Tally { radar: Text, verdicts: Map<Verdict, Int> = Map() }

pub fn Tally.count(self, verdict: Verdict) -> Int { @verdicts.get(verdict) else 0 }

pub data TrackReport {
  number: Int,
  status: Status,
  position: Vector,
  velocity: Vector?,  // none until a radar has seen it twice
}

pub data Picture {
  exercise: Moment,  // when it began
  time: Moment,
  tracks: List<TrackReport>,
  tallies: List<Tally>,
  unreadable: Int,  // how many lines weren't a known radar's plot
}

pub fn Picture.tracks_reply(self) -> Text {
  var reply = "{exercise_line(@exercise, @time)}\n"
  for report in @tracks { reply.add("{report.line()}\n") }
  reply + "end\n"
}

pub fn Picture.radars_reply(self) -> Text {
  var reply = ""
  for tally in @tallies {
    counts = Verdict.all.map(verdict => "{verdict.name} {tally.count(verdict)}")
    reply.add("radar {tally.radar} {counts.join(" ")}\n")
  }

  reply + "unreadable {@unreadable}\nend\n"
}

pub fn exercise_line(start: Moment, time: Moment) -> Text {
  "exercise {time_text(start)} time {time_text(time)}"
}

pub fn TrackReport.line(self) -> Text {
  motion = if @velocity is some(velocity) {
    "{heading(velocity)} {whole(velocity.length())}"
  } else {
    "- -"
  }

  "track {@number} {@status.name} {whole(@position.east)} {whole(@position.north)} {motion}"
}

// Rounding comes first, so that a heading just short of north is 0.0 and not 360.0.
fn heading(velocity: Vector) -> Text { velocity.bearing().round_to(1).floor_mod(360.0).to_fixed(1) }

// Adding zero turns -0 into 0.
fn whole(number: F64) -> Text { (number.round() + 0.0).to_fixed(0) }

// Writes a time on the exercise clock in seconds, as replies and plots give it.
pub fn time_text(time: Moment) -> Text { (F64(time.ms()) / 1000.0).to_fixed(3) }

test "a track's line has its number, status, position, heading and speed" {
  var report = TrackReport {
    number: 7,
    status: :coasting,
    position: Vector { east: -0.4, north: -1200.6 },
    velocity: Vector { east: -100.0, north: -100.0 },
  }

  expect report.line() == "track 7 coasting 0 -1201 225.0 141"
  report.velocity = Vector { east: each(-0.01, -0.0), north: 200.0 }
  expect report.line() == "track 7 coasting 0 -1201 0.0 200"
  report.velocity = none
  expect report.line() == "track 7 coasting 0 -1201 - -"
}
