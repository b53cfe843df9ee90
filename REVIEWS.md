# Reviews

## 2027-01-08, at a6a734a
All of this was seen on the built server, over real sockets. A plot is written as seconds after T,
range and bearing, where T is the time that `new` and then `freeze` give. Send the plots, and `resume`.

### Bugs
**1. A lone aircraft that's turning when a slow radar first sees it keeps getting new tracks.**
- **Input:** `hill` alone, at 0, 0, with a period of 12. An aircraft makes a standard turn, 3° a second
  at 130 m/s, as in a hold or after takeoff. It's seen exactly on every pass, with no false echoes:
  `3.0 20389 90.09`, `15.1 21774 91.93`, `27.2 22555 95.39`, `39.3 22491 99.33`, `51.4 21600 102.62`.
- **Right answer:** track 1 alone, confirmed by its fourth plot. That's rule 8 of NOTES.md, and none of
  its exceptions applies: the aircraft is 20 km east of the radar, and the plots have no errors.
  README.md's limit for slow radars is about false echoes and other aircraft.
- **What it did:** track 2 appears at T+29, beside track 1, which flies straight on until T+47. Track 3
  appears at T+53. If the aircraft goes on circling, it has nine numbers in 200 s and is never
  confirmed. The same happens with a 10 s radar at 200 m/s, and an 8 s one at 240 m/s. It keeps one
  track if the turn begins after it's confirmed, even by hand, or if the period is 6 s or less.

**2. A radar with coarse bearings gives a second, confirmed track to an aircraft that another follows.**
- **Input:** `hill` at 0, 0, and `far` at 220000, 0 with a `bearing_error` of 3, both with a period of
  4. One aircraft flies east at 200 m/s. `hill` sends `1 20000 90`, `5 20800 90` and so on, every 4 s.
  `far` sends `19 196400 274`, `23 195600 274`, `27 194800 274`, `31 194000 274` and so on. Its ranges
  are exact, and its bearings are off by 4°, which is only 1.3 standard deviations.
- **Right answer:** track 1 alone. Rule 8 excepts a plot that errors put outside its gate, but these
  errors are ordinary for the radar as the file describes it. README.md's limits for that exception
  are 3 to 20 flights in 1,000 of twelve sweeps, to which more radars and longer flights "add".
- **What it did:** track 2 appears at T+21, 13.7 km north of track 1, and is confirmed from T+32.
- **With random errors** of the stated sizes, on 16 straight flights of five minutes, about 200 km from
  the coarse radar and near `hill`:

  | `bearing_error` | Flights with extra tracks | Numbers for one flight | Flights with a second confirmed track |
  |-|-|-|-|
  | 0.15 | 0 | 1 | 0 |
  | 1 | 4 | 1 to 2 | 0 |
  | 2 | 16 | 3 to 11 | 0 |
  | 3 | 16 | 8 to 19 | 5 |

  With the coarse radar alone, at 1°, 2° or 3°, all 16 flights have one track.

### For the owner to decide
- **A track stays `confirmed` for `--max-delay` longer than its plot is fresh.** With a 4 s radar, a
  plot is fresh for 6 s. With `--max-delay 60s`, a track was still confirmed 66 s after its last plot.
  Rule 5 of NOTES.md doesn't mention the delay.
- **A second track for one aircraft is never merged with the first,** as bug 2 shows. Both stay
  confirmed for as long as each gets plots.
- **`confirm` doesn't name its exercise, and can't be undone.** If one console sends `new`, another's
  `confirm 1` confirms whatever is track 1 now. Only the reply's `START` tells it so.
- **A coarse radar's track can be confirmed with a speed that's far off.** With `far` above alone, and
  a `range_error` of 15, four exact ranges of the 200 m/s flight gave a confirmed track at 3 m/s.
- **An unknown command, even a blank line, gets `error unknown command` with no `end`,** and closes the
  connection. So does a line that's too long, with its own error. README.md says that each reply ends
  with `end`.
- **At a low rate, the clock loses time when the server is busy.** At rate 0.25 it ran 0.3% slow with
  2,000 datagrams a second, 4% slow with a console that sent `clock` without pause, and 58% slow in a
  flood of datagrams. It kept time at rates 1 and 8. A simulator that follows `clock` stays in step.

### Tried, with nothing wrong
- Lone turning flights on exact plots, at 70 to 240 m/s, with periods of 1 to 12 s, apart from bug 1.
- Up to 1,000 aircraft and 32 radars, and 500 aircraft with 32 radars at rate 8. No plot was lost or
  late, and there were as many confirmed tracks as aircraft.
- 2,000 one-plot datagrams in a burst, and as many while three consoles sent commands without pause.
- With 5,000 tracks, 300 consoles at once, and one that sent 200 polls and was slow to read them.
- Commands from a console that closes at once, lines cut short, CR LF, tabs, bytes that aren't UTF-8,
  and huge or zero-padded numbers.
- Plots that are repeated, at the limits of range and bearing, not numbers, or thousands of years off.
- Radar files with odd periods and offsets, or a misspelled or repeated key, and a second server on
  the same port for plots.

## 2027-01-08, at a487299
This review looked where the one above didn't, and writes plots the same way. All of it was seen on
the built server. `hill` is at 0, 0, with the default errors. In a long run, send each plot less than
a minute ahead. The code hasn't changed since the two bugs above were found, so the numbers go on.

### Bugs
**3. Aircraft that follow each other along a route get confirmed tracks that fly the opposite way.**
- **Input:** `hill` alone, with a period of 12. Four aircraft fly east at 250 m/s, 4.6 km apart. They're
  seen exactly on every pass, with no false echoes. These are the ranges, all on bearing 90:

  | Time | Ranges |
  |-|-|
  | 3 | 50000, 54600, 59200, 63800 |
  | 15 | 53000, 57600, 62200, 66800 |
  | 27 | 56000, 60600, 65200, 69800 |
  | 39, and so on | 59000, 63600, 68200, 72800 |

- **Right answer:** four tracks, with heading 90.0 and speed 250, which keep their numbers. That's rule
  6 of NOTES.md. Two sweeps may leave it in doubt, but more don't: four straight flights explain every
  plot, while westbound ones need an aircraft to appear and another to vanish on each sweep. README.md
  says that a slow radar loses some tracks to other aircraft, but that 91 in 100 are kept at 12 s.
- **What it did:** at T+42, track 4 is `confirmed`, with heading 270.0 and speed 133. It doesn't
  recover. The leader gets a new number on every sweep, which is then passed back along the line. By
  T+200 there have been 20 numbers, and every heading shown is 270.0. `--max-delay 4s` doesn't help.
- **A 4 s radar does it too,** with six aircraft 1.5 km apart: ranges of 50000 to 57500 at T+1, and
  1000 more on each sweep. They had 21 numbers in 67 s, and the confirmed tracks flew west.
- **With random errors** of the default sizes, six aircraft at 250 m/s, about 100 km out, on 32 random
  headings. These runs had a confirmed track that flew backward:

  | Period | Spacing | All there from the start | Coming into view one by one |
  |-|-|-|-|
  | 4 s | 1.5 km | 22 | 13 |
  | 4 s | 3 km | 0 | 0 |
  | 6 s | 2 km | 32 | 29 |
  | 12 s | 4.6 km | 32 | 31 |
  | 12 s | 5.6 km (3 nautical miles) | 12 | 11 |
  | 12 s | 7.4 km | 0 | 0 |
  | 30 s | 9.3 km (5 nautical miles) | 32 | 32 |

**4. After the server is held up, it throws away a busy radar's plots that arrived on time.**
- **Input:** `hill` alone, with a period of 4, and 1,000 aircraft that fly outward at 100 m/s. Aircraft
  i is on bearing 0.36 × i, and starts at a range of 30000 + 4000 × (37 × i mod 50). Send `new` and
  `rate 8`, and then, five times in each second of the exercise, one datagram of the plots that have
  fallen due. 24 s into the exercise, stop the server with SIGSTOP for four real seconds, and go on
  sending. Send SIGCONT, and poll 20 s of the exercise later.
- **Right answer:** every plot accepted, and tracks 1 to 1000, as without the pause. README.md says that
  "plots which arrive on time are accepted, even if the server is held up". NOTES.md excepts a full
  socket, but this one had room: `radars` counted every plot that was sent. README.md does give the
  quota of 2,000 waiting plots, but under 400 of this radar's have to wait out the delay at once.
- **What it did:** `accepted 12699` and `overflow 6289`. All 1,000 tracks were dropped, and the aircraft
  came back as tracks 1001 to 2000. A pause of one real second lost 281 plots, but no track. At rate 1
  the same takes 32 s and 8 s. With 500 aircraft at rate 8, six real seconds renumbered them all.

### For the owner to decide
- **One false echo makes a coasting track `confirmed` again, and moves it.** With a 4 s radar, send
  `1 20000 90`, `5 20800 90` and so on until T+29, and then only `53 28200 90`, which is 2.2 km short
  of the track. Track 1 jumps there, and is confirmed at 64 m/s. That follows the table of statuses,
  but a controller sees a confirmed track on a lone echo.
- **An aircraft that has landed can hand its number to one that takes off.** With a 4 s radar, an
  eastbound arrival vanished, and 12 s later a westbound departure appeared 1.5 km to the north. It
  was track 1, confirmed from its first plot. By rule 4 that's one track, but it's two aircraft.
- **An aircraft that's seen only on every other sweep never gets a steady track.** With a 4 s radar,
  `1 20000 90`, `9 21600 90` and so on gave ten numbers for ten plots, none with a heading. That follows
  from how missed sweeps are earned, but rule 6 doesn't except it.
- **A plot that's on its way during `new` can start a track in the next exercise.** After five real
  seconds at rate 8, one that was dated by the old clock came just after `new`. It was accepted as 35 s
  ahead, and then became track 1. A simulator learns of `new` only at its next `clock`.
- **One radar's false echoes can use up the 5,000 tracks for all.** With 6,000 a sweep from a distant
  12 s radar, ten aircraft that `hill` had begun to see had no tracks 5 s later, though they had by 11 s.
  `radars` counted the plots that found no room as `accepted`.

### Tried, with nothing wrong
- Lone confirmed flights that turn, or fly straight at 490 m/s, on exact plots 60 to 400 km out.
- Turns and S-turns of a confirmed track with periods of 10 to 60 s. All 168 had just one confirmed
  track, though two at 15 s and 240 m/s also got a tentative one, as in bug 1.
- Pairs that cross at 30°, 90° or 180°, up to 400 km out. None swapped on exact plots, or with errors
  and misses at 4 s. With those at 12 s, 38 pairs in 288 changed a number, near README.md's limit.
- Pairs side by side, 2 km or more apart, with a 4 s radar up to 400 km away. Closer ones can swap far out.
- Flights that pass from one radar to another across a gap of 8 s, and a 4 s radar beside one of 12,
  30 or 60 s, with false echoes from both. Every aircraft kept its number.
- Pauses of 5 s with 1,000 aircraft and 20 s with 100, at rate 1, and a restart after SIGKILL.
- An empty datagram and one of 65,507 bytes, several commands sent at once before a half close, and a
  frozen picture of 1,980 tracks, which `rate`, `confirm`, `freeze` and `clock` left the same.
