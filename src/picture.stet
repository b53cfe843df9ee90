// What a console can see at one moment, and how that's written.
import ./inbox { Verdict }

// What became of one radar's plots.
pub data Tally { radar: Text, verdicts: Map<Verdict, Int> = Map() }

pub fn Tally.count(self, verdict: Verdict) -> Int { @verdicts.get(verdict) else 0 }

pub data Picture {
  tallies: List<Tally>,
  unreadable: Int,  // how many lines weren't a known radar's plot
}

pub fn Picture.radars_reply(self) -> Text {
  var reply = ""
  for tally in @tallies {
    counts = Verdict.all.map(verdict => "{verdict.name} {tally.count(verdict)}")
    reply.add("radar {tally.radar} {counts.join(" ")}\n")
  }

  reply + "unreadable {@unreadable}\nend\n"
}
