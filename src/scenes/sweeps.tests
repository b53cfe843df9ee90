// Which plots count as one sweep, above all around north, where a turn of the antenna begins.
import server/scenarios
import ./server { hill_alone, with_server }
import ./staging { Cue, cues_from, poll_times, stage }

with scenarios

// It's 30 km north of the radar, so the beam meets it twice in the turn from 20 s to 24 s.
const westward: List<Cue> = cues_from("hill", [
  (0.093s, "30321 8.344"),
  (4.076s, "30215 6.843"),
  (8.059s, "30130 5.332"),
  (12.042s, "30067 3.814"),
  (16.025s, "30024 2.291"),
  (20.008s, "30003 0.764"),
  (23.992s, "30003 359.236"),
  (27.975s, "30024 357.709"),
  (31.958s, "30067 356.186"),
  (35.941s, "30130 354.668"),
])

test "an aircraft that crosses north against the beam keeps its one track" {
  with_server(hill_alone, () => {
    film = stage(westward, :live).film(40s)
    for time in poll_times(14s, 40s) {
      expect film.at(time).statuses() == ["1 confirmed"]
      expect film.at(time).track(1).is_heading(270.0)
    }
  })
}

test "an aircraft that flies due north keeps its one track" {
  plots = cues_from("hill", [
    (0.001s, "20000 0.1"),
    (3.999s, "20300 359.9"),
    (8.001s, "20600 0.1"),
    (11.999s, "20900 359.9"),
    (16.001s, "21200 0.1"),
    (19.999s, "21500 359.9"),
  ])

  with_server(hill_alone, () => {
    film = stage(plots, :live).film(26s)
    for time in poll_times(2s, 12s) { expect film.at(time).statuses() == ["1 tentative"] }
    for time in poll_times(14s, 26s) { expect film.at(time).statuses() == ["1 confirmed"] }
  })
}

test "a false echo beside an aircraft that crosses north gets a track of its own, which fades" {
  with_server(hill_alone, () => {
    film = stage(westward + cues_from("hill", [(20.01s, "30300 0.9")]), :live).film(40s)
    for time in poll_times(14s, 40s) { expect film.at(time).statuses().first() == "1 confirmed" }
    for time in [22s, 26s] {
      expect film.at(time).statuses() == ["1 confirmed", "2 tentative"]
    }

    for time in poll_times(28s, 40s) { expect film.at(time).statuses() == ["1 confirmed"] }
    expect film.numbers() == [1, 2]
  })
}

test "two plots in one turn are from two sweeps if they're nine tenths of a period apart" {
  plots = cues_from("hill", [(0.1s, "9000 45"), (3.7s, "9000 45")])
  with_server(hill_alone, () => {
    film = stage(plots, :live).film(6s)
    expect film.at(6s).statuses() == ["1 tentative"] and film.at(6s).track(1).speed == 0
  })
}

test "two plots in one turn are from one sweep if they're any closer" {
  plots = cues_from("hill", [(0.1s, "9000 45"), (3.699s, "9000 45")])
  with_server(hill_alone, () => {
    film = stage(plots, :live).film(6s)
    expect film.at(6s).lines()
      == ["track 1 tentative 6364 6364 - -", "track 2 tentative 6364 6364 - -"]
  })
}

test "an echo that's split across north gives two tentative tracks, which fade" {
  plots = cues_from("hill", [(3.99s, "9000 359.1"), (4.01s, "9000 0.9")])
  with_server(hill_alone, () => {
    film = stage(plots, :live).film(12s)
    expect film.at(6s).statuses() == ["1 tentative", "2 tentative"]
    expect film.at(12s).is_empty()
  })
}
