# Reviews

## 2027-01-08, at a6a734a
All of this was seen on the built server, over real sockets. A plot is written as seconds after T,
range and bearing, where T is the time that `new` and then `freeze` give. Send the plots, and `resume`.

### Bugs
**1. A lone aircraft that's turning when a slow radar first sees it keeps getting new tracks.**
- **Input:** `hill` alone, at 0, 0, with a period of 12. An aircraft makes a standard turn, 3° a second
  at 130 m/s, as in a hold or after takeoff. It's seen exactly on every pass, with no false echoes:
  `3.0 20389 90.09`, `15.1 21774 91.93`, `27.2 22555 95.39`, `39.3 22491 99.33`, `51.4 21600 102.62`.
- **Right answer:** track 1 alone, confirmed by its fourth plot. That's rule 8 of NOTES.md, and none of
  its exceptions applies: the aircraft is 20 km east of the radar, and the plots have no errors.
  README.md's limit for slow radars is about false echoes and other aircraft.
- **What it did:** track 2 appears at T+29, beside track 1, which flies straight on until T+47. Track 3
  appears at T+53. If the aircraft goes on circling, it has nine numbers in 200 s and is never
  confirmed. The same happens with a 10 s radar at 200 m/s, and an 8 s one at 240 m/s. It keeps one
  track if the turn begins after it's confirmed, even by hand, or if the period is 6 s or less.

**2. A radar with coarse bearings gives a second, confirmed track to an aircraft that another follows.**
- **Input:** `hill` at 0, 0, and `far` at 220000, 0 with a `bearing_error` of 3, both with a period of
  4. One aircraft flies east at 200 m/s. `hill` sends `1 20000 90`, `5 20800 90` and so on, every 4 s.
  `far` sends `19 196400 274`, `23 195600 274`, `27 194800 274`, `31 194000 274` and so on. Its ranges
  are exact, and its bearings are off by 4°, which is only 1.3 standard deviations.
- **Right answer:** track 1 alone. Rule 8 excepts a plot that errors put outside its gate, but these
  errors are ordinary for the radar as the file describes it. README.md's limits for that exception
  are 3 to 20 flights in 1,000 of twelve sweeps, to which more radars and longer flights "add".
- **What it did:** track 2 appears at T+21, 13.7 km north of track 1, and is confirmed from T+32.
- **With random errors** of the stated sizes, on 16 straight flights of five minutes, about 200 km from
  the coarse radar and near `hill`:

  | `bearing_error` | Flights with extra tracks | Numbers for one flight | Flights with a second confirmed track |
  |-|-|-|-|
  | 0.15 | 0 | 1 | 0 |
  | 1 | 4 | 1 to 2 | 0 |
  | 2 | 16 | 3 to 11 | 0 |
  | 3 | 16 | 8 to 19 | 5 |

  With the coarse radar alone, at 1°, 2° or 3°, all 16 flights have one track.

### For the owner to decide
- **A track stays `confirmed` for `--max-delay` longer than its plot is fresh.** With a 4 s radar, a
  plot is fresh for 6 s. With `--max-delay 60s`, a track was still confirmed 66 s after its last plot.
  Rule 5 of NOTES.md doesn't mention the delay.
- **A second track for one aircraft is never merged with the first,** as bug 2 shows. Both stay
  confirmed for as long as each gets plots.
- **`confirm` doesn't name its exercise, and can't be undone.** If one console sends `new`, another's
  `confirm 1` confirms whatever is track 1 now. Only the reply's `START` tells it so.
- **A coarse radar's track can be confirmed with a speed that's far off.** With `far` above alone, and
  a `range_error` of 15, four exact ranges of the 200 m/s flight gave a confirmed track at 3 m/s.
- **An unknown command, even a blank line, gets `error unknown command` with no `end`,** and closes the
  connection. So does a line that's too long, with its own error. README.md says that each reply ends
  with `end`.
- **At a low rate, the clock loses time when the server is busy.** At rate 0.25 it ran 0.3% slow with
  2,000 datagrams a second, 4% slow with a console that sent `clock` without pause, and 58% slow in a
  flood of datagrams. It kept time at rates 1 and 8. A simulator that follows `clock` stays in step.

### Tried, with nothing wrong
- Lone turning flights on exact plots, at 70 to 240 m/s, with periods of 1 to 12 s, apart from bug 1.
- Up to 1,000 aircraft and 32 radars, and 500 aircraft with 32 radars at rate 8. No plot was lost or
  late, and there were as many confirmed tracks as aircraft.
- 2,000 one-plot datagrams in a burst, and as many while three consoles sent commands without pause.
- With 5,000 tracks, 300 consoles at once, and one that sent 200 polls and was slow to read them.
- Commands from a console that closes at once, lines cut short, CR LF, tabs, bytes that aren't UTF-8,
  and huge or zero-padded numbers.
- Plots that are repeated, at the limits of range and bearing, not numbers, or thousands of years off.
- Radar files with odd periods and offsets, or a misspelled or repeated key, and a second server on
  the same port for plots.
