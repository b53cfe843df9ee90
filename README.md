# Training radar track builder

This server gives a training console for air traffic controllers tracks that behave like those from
imperfect radar. Simulated radars send it *plots* over UDP. A plot is one echo, with just a time, a range
and a bearing. The server joins the plots into numbered *tracks*, one for each aircraft, through false
echoes, missed sweeps and crossing paths. Consoles poll for those over TCP. An instructor can freeze an
exercise, change its speed or begin another, and a controller can confirm a new track by hand.

## Try it
Build the server, and start it with the sample radars:

    stet build
    tmp/main --radars radars.json --plots 127.0.0.1:7000 --listen 127.0.0.1:7001

In another bash shell, have the radar `hill` see an aircraft fly east for five sweeps, and then poll:

    for i in 0 1 2 3 4; do
      echo "hill $(date +%s.%N) $((20000 + 800 * i)) 90" > /dev/udp/127.0.0.1/7000
      sleep 4
    done
    exec 3<> /dev/tcp/127.0.0.1/7001; echo tracks >&3; head -n 3 <&3

The reply shows one confirmed track, 24 km east of the radar, on heading 90 at 200 m/s. Your times will
differ, and the position may differ a little.

    exercise 1799339000.120 time 1799339025.871
    track 1 confirmed 23980 0 90.0 200
    end

Neither port asks who is calling, so keep both on the exercise's own network.

## The radar file
[radars.json](radars.json) is a sample. It lists 1 to 32 radars, on a flat plane that they share.

| Field | Meaning | Default |
|-|-|-|
| `name` | up to 32 letters, digits, dashes or underscores | |
| `east`, `north` | where it stands, in meters | |
| `period` | how long a turn of the antenna takes, from 1 to 60 seconds | |
| `sweep_offset` | a time on the exercise clock at which a turn begins, with the beam pointing north | 0 |
| `range_error` | the standard deviation of its ranges, in meters | 50 |
| `bearing_error` | the standard deviation of its bearings, in degrees | 0.15 |

## Sweeps
A sweep is one pass of the beam over an aircraft. Two plots of one radar are from the same sweep if

- they are under half a period apart, or
- they fall in the same turn of the antenna, as the radar file times it, and are under nine tenths of
  a period apart.

Any other two are from different sweeps. One track may take both, and both count toward confirming it.

## Sending plots
A datagram has one or more lines of `RADAR TIME RANGE BEARING`, and gets no reply. The time is in
seconds, on the [exercise clock](#the-exercise-clock). The range is in meters along the ground, up to
1,000 km, and the bearing is 0 to 360 degrees, clockwise from north.

Plots may arrive out of order or twice, but no more than a second after their time. If a radar sends a
whole turn at once, allow up to 60 s, as in `--max-delay 5s`. Tracks take up a plot only after that
delay, so a longer one shows turns later. A plot that's dated up to a minute ahead is held until then.

## Polling
Send one command on each line. Each reply ends with the line `end`, except the error for an unknown
command, a blank line or one of over 256 bytes, which closes the connection.

`tracks` gives `exercise START time NOW`, and then a line for each track:
`track NUMBER STATUS EAST NORTH HEADING SPEED`. Positions are in meters, predicted for `NOW`, which
is on the exercise clock, and moves on four times in a real second. The heading is in degrees and the
speed in m/s, and both are `-` until a radar has seen the track twice. Numbers count up from 1. If `START`
changes, a new exercise has begun.

| Status | Meaning |
|-|-|
| `tentative` | No radar has seen it on four sweeps yet, and nobody has [confirmed it by hand](#confirming-a-track-by-hand), so it may be false echoes |
| `confirmed` | One of those has happened, and it has a fresh plot: one under one and a half of its radar's periods old |
| `coasting` | One of those has happened, but it has no fresh plot. It's dropped after at most six missed sweeps |

Statuses trail `NOW` by `--max-delay`, so a track starts to coast, and is dropped, that much later.
Tracks go on coasting and being dropped even when every radar is silent.

`radars` counts each radar's plots that were `accepted`, or ignored as a `duplicate`, as `late`, as
`early` (over a minute ahead) or as `overflow` (2,000 of that radar's were already waiting). It also
counts the `unreadable` lines. Look here first if tracks don't appear.

## Confirming a track by hand
Any console may send `confirm NUMBER`, which confirms that tentative track at once. The reply has the
clock's time when it took effect, and the track's line:

    exercise 1799339000.120 time 1799339009.131
    track 1 confirmed 21532 0 90.0 196
    end

From then on, like any other confirmed track, it gets its plots before tentative tracks do, and
it coasts whenever it has no fresh plot, which may be at once. It still earns the sweeps that it may
miss from its plots alone. A track that's already confirmed or coasting is just shown as it is.

It can't be undone, and doesn't name its exercise. After another console's `new`, it confirms whatever
has that number now, and only the reply's `START` says so.

A refusal is one of these lines, and then `end`. It changes nothing, and leaves the connection open.

| Refusal | When |
|-|-|
| `error no such track` | NUMBER is missing, isn't plain digits, has more words after it or isn't a live track's |
| `error no radar has seen the track twice` | It may be a lone echo, which is never confirmed. Try again once it shows a heading |
| `error the exercise is frozen` | The track is tentative, and a frozen picture never changes. Try again after `resume` |

## The exercise clock
Each exercise has its own clock, which starts at the Unix time, running at rate 1. Setting the
machine's clock doesn't move it. Sweeps, speeds, coasting, dropping, late and early plots and
`--max-delay` all go by it. Any console may send these commands, which outlast its connection:

| Command | What it does |
|-|-|
| `freeze` | Stops the clock. `tracks` shows exactly that time. Plots are still judged and counted, and those that are accepted wait |
| `resume` | Runs it on from where it stopped |
| `rate R` | Makes it run R seconds for each real one. A frozen clock keeps the rate for later |
| `new` | Begins another exercise, with a new clock and `START`, no tracks, plots or counts, and numbers from 1. Consoles stay connected |
| `clock` | Changes nothing |

R is 0.25 to 8, in plain digits, with at most two after a point. Any other gets `error bad rate` and
`end`. Each command's reply has the clock's time when it took effect, and says `frozen` or `running`:

    exercise 1799339000.120 time 1799339027.371
    clock frozen rate 1.00
    end

**To keep in step,** a simulator sends `clock` several times a second. The exercise's time is the
reply's, plus the rate times the real time since then, or just the reply's if it says `frozen`. The
simulator moves its aircraft and antennas by that time, dates its plots by it, and starts over when
`START` changes.

**A simulator that goes on dating plots by Unix time** is in step only until someone freezes the
exercise, changes its rate or sets the machine's clock. `new` puts it back in step.
- A freeze or a rate under 1 puts its plots ahead of the clock. They wait for their time, so the
  picture trails the simulator, and they may overflow the quota. Over a minute ahead, they're `early`.
- A rate over 1 soon leaves its plots behind. They're `late`, so its tracks coast and are dropped.

## Limits
Like a real tracker, this one can be fooled. The figures are for the default errors and delay, unless
they say otherwise.

### A lone aircraft
An aircraft that's seen on every pass has one track, except in these four cases. A second track is never
merged with the first, which may coast. Both last while they get plots.
- **It darts across north against the beam.** If it goes over 36° round the radar between two passes,
  they count as one sweep. At 250 m/s that takes a path within about 1.4 km of a 4 s radar, or 21 km of
  a 60 s one.
- **It flies right over the radar.** Its bearing flips, so the next pass may count as the same sweep, or
  seem to follow a missed one.
- **A radar's errors put a plot too far off.** In twelve sweeps within 200 km, that happens to up to 3
  flights in 1,000 at 250 m/s. At 500 m/s it happens to 10, or to 20 with errors of 200 m and 0.3°.
  Longer flights and more radars add to that. With bearing errors of up to 10°, it's up to 1 in 100
  flights of two minutes, with or without a good radar beside it. Two coarse radars that face each other
  give about as many at 3°, but 1 in 5 at 10°.
- **It turns too hard.** On exact plots, a track follows 3° a second at up to 240 m/s, from its first
  plot, with periods of up to 20 s. With a slower radar it follows 60° between sweeps. Above 250 m/s, a
  new track near a 12 s radar follows about 1° a second. Errors give up to 3 circling flights in 100 a
  second track, or 10 with bearing errors of 3°.

A flight straight toward or away from a radar is confirmed within 10% of its speed if its plots are exact,
the period is 4 s or more, and `bearing_error` is at most 3°.

### Traffic and false echoes
These figures are for 100 flights, 20 at a time, past radars that miss one plot in ten and see 50 false
echoes a sweep.
- **Quick radars keep nearly all tracks.** With a 1 s, 2.5 s or 4 s radar, or a 4 s and a 6 s one together,
  all are kept on straight paths at 240 and 500 m/s, and when they cross at 30°, 90° or 180°. At least 99
  are kept through turns of 3° a second at 130 m/s, and 95 at 240 m/s. On straight paths at 240 m/s, the
  mean errors are under 120 m and 1.2°.
- **A slow radar by itself loses tracks** to false echoes and other aircraft. A 12 s radar keeps 91
  straight flights. A 60 s one keeps 4, or 49 if it sees only one false echo a sweep. A delay of a quarter
  of its period lets a track choose among more plots, and `--max-delay 16s` makes those 44 and 83.
- **False echoes that line up can confirm a track.** That happens about 4 times an hour with a 4 s radar,
  9 with a 6 s one, 20 with an 8 s one and 60 with a 12 s one. With four times the echoes, a 4 s radar
  confirms three or four a minute.
- **Aircraft that cross at a shallow angle can swap tracks,** since plots have no height. So can those in
  a line that are only a few bearing errors apart: 1 run in 6 at 1.5 km, 200 km from a 4 s radar.
- **An aircraft that's seen only on every other sweep never gets a steady track.**
- **A coasting track takes any plot that fits.** One false echo can move it and make it `confirmed`
  again, and an aircraft that has landed can hand its number to one that takes off nearby.

### Aircraft in line
A new track's nearest plot may be that of the aircraft behind it, and then the whole line would seem to
fly backward. So tentative tracks that are in line take the one motion that gives the most of them a
plot. Where that leaves doubt, they keep the way they're going, or else take the speed that's nearest
to 250 m/s. Confirmed tracks are never turned round.

A straight line that's all seen from one sweep on gets its tracks by the sixth, in all but about 1 in
1,000 runs on exact plots. That's for up to 12 aircraft within 150 km, with periods of up to 30 s and at
least the default delay. They fly at up to 500 m/s, or 300 if the period is over 12 s. They're at least
1.5 km apart, and 150 m for each second of the period, and the line stays half its length from the radar.

Other lines can get a confirmed track that flies backward:
- **It's rare in a short line.** The tests fly six aircraft at 133 or 250 m/s, 100 km out and 1.5 to 9.3 km
  apart, past radars of 4 to 30 s. Of 100 runs, none has one if all are seen, up to 1 with false echoes,
  and up to 8 if one plot in ten is missed.
- **If they come into view one by one,** up to 2 do. Up to 4 have an aircraft that changes its number or is
  confirmed late, or a third with a 4 s radar and 1.5 km. About 60 fly backward at 480 m/s and 7 km with a
  12 s radar, and 40 at 20 km with a 60 s one.
- **A long line across the beam fares worse, even if it's slow.** Only its ends tell it from a line that
  flies the other way, and a missed plot or a false echo can pass for an end. Of 100 lines of 20 aircraft,
  4.6 km apart and 60 km from a 12 s radar, none has a backward track if all are seen. About 20 do with
  false echoes, and 40 to 50 with missed plots, at 133 or 250 m/s.
- **A bend, or a second line within one spacing,** seldom matters to a short line with a 12 s radar. But it
  often gives backward tracks to lines that are longer, faster or closer, or have a slower radar.

### Load and timing
- **There are at most 5,000 tracks,** and one radar's false echoes can use them up. While there's no room,
  a plot can feed a track but not start one. It still counts as `accepted`.
- **A radar's quota of waiting plots doesn't grow with `--max-delay`.** At the longest delay, a 4 s radar
  overflows above 133 plots a sweep, and a 60 s radar still can't send whole turns.
- **If the server is held up, its socket keeps 2 MiB at most,** or less if the system allows less. Those
  plots don't use up the quota once their delay is over. Nothing says when each arrived, so one may be
  accepted that would have been `late`, `early` or `overflow`. If it was sent ahead of time, it may then
  take the room of that radar's later plots.
- **A high rate leaves plots less real time to arrive.** At rate 8, the default delay is an eighth of a
  real second, and a simulator has no longer than that to notice the change of rate.
- **At a low rate, a busy server's clock loses time.** At 0.25, that's under 1% with 2,000 datagrams a
  second, but far more in a flood of datagrams or commands. A simulator that follows `clock` stays in step.
- **A plot that's on its way during `new`** is judged by the new clock, so it may start a track there.

## How it works
One task, the [collector](src/collector.stet), [takes in plots](src/intake.stet) and carries out the consoles'
[orders](src/orders.stet). Its [tracker](src/tracker.stet) [converts](src/measurement.stet) each plot to the
shared coordinates, finds the tracks that it [fits](src/fitting.stet), and chooses the
[pairs](src/association.stet) that are best as a whole. An [alpha-beta filter](src/filter.stet) smooths each
[track](src/track.stet), and a plot that's left over starts a new one.

## What's proved
The compiler proves these rules for every input.
- **A plot feeds at most one track** in an exercise, however often it's delivered.
- **No plot is lost.** Once it's read, it's accepted unless it's late, early, a duplicate or over its
  radar's quota. It waits through any freeze. If its time comes within its exercise, it feeds a track or
  starts one, unless there's no room.
- **A track never has two plots from one sweep** of a radar, and is free to take one from any later sweep.
  The library that pairs plots with tracks isn't proved, so its answer is checked on every call.
- **A lone echo is never confirmed.** A track is tentative until it has plots from four sweeps of one radar,
  or is confirmed by hand, which needs two. From then on it's confirmed if it has a fresh plot, and
  otherwise coasting.
- **A track is dropped just when it has missed the sweeps that it [earned](NOTES.md#other-rules),** or its
  exercise ends. It isn't dropped while it has a fresh plot, or while an earlier plot is still waiting.
- **A track number is never reused** during an exercise.
- **The check behind `confirm` refuses in just three cases:** there's no such track, no radar has seen it
  twice, or it's tentative and the clock is frozen. Otherwise the track is no longer tentative, and the
  picture that consoles poll agrees before the reply. The confirmation changes nothing else.
- **The clock never goes back** within an exercise. While it's frozen, neither its time nor any track changes.
- **A new exercise is blank,** with no tracks, waiting plots, counts or used numbers. Its clock runs at rate
  1, and its `START` differs from the one before.
- **Each picture has every track, with its number and status.** Those trail the picture's time by
  `--max-delay`, and by up to a quarter of a second more.
- **No index, sum or conversion in the server's own code can fail,** short of a count running past 2⁵⁶.
  That doesn't cover the libraries that it calls, or running out of memory or time.

## What's only tested
The proofs begin once a line has been read as a plot, and end at the picture that a reply is written from.
- **The protocol is only tested.** That covers reading datagrams and commands, doing just the command that
  was sent, doing one at a time, keeping polls up to date, writing replies and disconnecting consoles.
- **So is the running of the clock:** that it keeps its rate without a jump, that it stays frozen until
  `resume` or `new`, and that freezes, rates and the machine's clock make no difference to the tracks.
- **So are pauses and floods.** A server that's held up accepts all that a prompt one does, and makes the
  same tracks unless plots compete for one. Neither generated input nor the largest flood stops it.
- **So is everything about positions,** including which track gets a plot. No proof says that an aircraft has
  only one track, or keeps it. The tests fly simulated aircraft with fixed seeds, and check most of the
  [limits](#limits) above. These figures were measured once, and have no test:
  - those for two coarse radars, and for turns above 250 m/s, with periods over 12 s or with errors of 3°;
  - those for a 60 s radar with 50 false echoes, and the false tracks in an hour or a minute;
  - for lines, the 1 in 1,000, the 60 and the 40, and those for long lines, bends and swaps.

To check all of this, run `stet prove --thorough` and then `stet test --thorough --scripts`.
