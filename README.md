# Training radar track builder

A server that joins unlabeled plots from simulated radars into steady aircraft tracks. Radars send
plots over UDP, and a training console polls over TCP. An instructor can freeze an exercise, change
its speed or begin another, and a controller can confirm a new track by hand.

## Try it
    stet build
    tmp/main --radars radars.json --plots 127.0.0.1:7000 --listen 127.0.0.1:7001

In another bash shell, fly an aircraft east for five sweeps, and poll:

    for i in 0 1 2 3 4; do
      echo "hill $(date +%s.%N) $((20000 + 800 * i)) 90" > /dev/udp/127.0.0.1/7000
      sleep 4
    done
    exec 3<> /dev/tcp/127.0.0.1/7001; echo tracks >&3; head -n 3 <&3

The reply looks like this:

    exercise 1799339000.120 time 1799339025.871
    track 1 confirmed 23980 0 90.0 200
    end

Freeze the exercise before that track is dropped, and it stays there until you resume:

    echo freeze >&3; head -n 3 <&3
    sleep 45; echo tracks >&3; head -n 3 <&3
    echo resume >&3; head -n 3 <&3

All three replies have the same time:

    exercise 1799339000.120 time 1799339027.371
    clock frozen rate 1.00
    end
    exercise 1799339000.120 time 1799339027.371
    track 1 confirmed 24280 0 90.0 200
    end
    exercise 1799339000.120 time 1799339027.371
    clock running rate 1.00
    end

Neither port asks who is calling, so keep both on the exercise's own network.

## The radar file
[radars.json](radars.json) is a sample. It lists 1 to 32 radars, on a flat plane that they share.

| Field | Meaning | Default |
|-|-|-|
| `name` | up to 32 letters, digits, dashes or underscores | |
| `east`, `north` | where it stands, in meters | |
| `period` | how long a turn of the antenna takes, from 1 to 60 seconds | |
| `sweep_offset` | a time on the exercise clock at which a turn begins, with the beam pointing north | 0 |
| `range_error` | the standard deviation of its ranges, in meters | 50 |
| `bearing_error` | the standard deviation of its bearings, in degrees | 0.15 |

## Sweeps
A sweep is one pass of the beam over an aircraft. Two plots of one radar are from the same sweep if

- they are under half a period apart, or
- they fall in the same turn of the antenna, as the radar file times it, and are under nine tenths of
  a period apart.

Any other two are from different sweeps. One track may take both, and both count toward confirming it.

## Sending plots
A datagram has one or more lines of `RADAR TIME RANGE BEARING`, and gets no reply. The time is in
seconds, on the [exercise clock](#the-exercise-clock). The range is in meters along the ground, up to
1,000 km, and the bearing is 0 to 360 degrees, clockwise from north.

Plots may arrive out of order or twice, but within a second of their time. If a radar sends a whole
turn at once, allow longer, as in `--max-delay 5s`. Tracks take up a plot only after that delay.

A slow radar keeps more straight flights with a delay of a quarter of its period, since a track can
then choose among all the plots around it. But turns show later, and no more than 2,000 of a radar's
plots can wait at once.

## Polling
Send one command on each line. Each reply ends with the line `end`, except the error for an unknown
command, a blank line or one of over 256 bytes, which closes the connection.

`tracks` gives `exercise START time NOW`, and then a line for each track:
`track NUMBER STATUS EAST NORTH HEADING SPEED`. Positions are in meters, predicted for `NOW`, which
is on the exercise clock, and moves on four times in a real second. The heading is in degrees and the
speed in m/s, and both are `-` until a radar has seen the track twice. If `START` changes, a new
exercise has begun.

| Status | Meaning |
|-|-|
| `tentative` | No radar has seen it on four sweeps yet, and nobody has [confirmed it by hand](#confirming-a-track-by-hand), so it may be false echoes |
| `confirmed` | One of those has happened, and it has a fresh plot: one under one and a half of its radar's periods old |
| `coasting` | One of those has happened, but it has no fresh plot. It's dropped after at most six missed sweeps |

Statuses trail `NOW` by `--max-delay`, so a track starts to coast, and is dropped, that much later.

`radars` counts each radar's plots that were `accepted`, or ignored as a `duplicate`, as `late`, as
`early` (over a minute ahead) or as `overflow` (2,000 of that radar's were already waiting). It also
counts the `unreadable` lines. Look here first if tracks don't appear.

## Confirming a track by hand
Any console may send `confirm NUMBER`, which confirms that tentative track at once. The reply has the
clock's time when it took effect, and the track's line:

    exercise 1799339000.120 time 1799339009.131
    track 1 confirmed 21532 0 90.0 196
    end

From then on it's like any other confirmed track. It gets its plots before tentative tracks do, and
it coasts whenever it has no fresh plot, which may be at once. It still earns the sweeps that it may
miss from its plots alone. A track that's already confirmed or coasting is just shown as it is.

It can't be undone, and doesn't name its exercise. After another console's `new`, it confirms whatever
has that number now, and only the reply's `START` says so.

A refusal is one of these lines, and then `end`. It changes nothing, and leaves the connection open.

| Refusal | When |
|-|-|
| `error no such track` | NUMBER is missing, isn't plain digits, has more words after it or isn't a live track's |
| `error no radar has seen the track twice` | It may be a lone echo, which is never confirmed. Try again once it shows a heading |
| `error the exercise is frozen` | The track is tentative, and a frozen picture never changes. Try again after `resume` |

## The exercise clock
Each exercise has its own clock, which starts at the Unix time, running at rate 1. Setting the
machine's clock doesn't move it. Sweeps, speeds, coasting, dropping, late and early plots and
`--max-delay` all go by it. Any console may send these commands, which outlast its connection:

| Command | What it does |
|-|-|
| `freeze` | Stops the clock. `tracks` shows exactly that time. Plots are still judged and counted, and those that are accepted wait |
| `resume` | Runs it on from where it stopped |
| `rate R` | Makes it run R seconds for each real one. A frozen clock keeps the rate for later |
| `new` | Begins another exercise, with a new clock and `START`, no tracks, plots or counts, and numbers from 1. Consoles stay connected |
| `clock` | Changes nothing |

Each replies as `freeze` does [above](#try-it), with the clock's time when it took effect. R is 0.25
to 8, in plain digits, with at most two after a point. Any other gets `error bad rate` and `end`.

**To keep in step,** a simulator sends `clock` several times a second. The exercise's time is the
reply's, plus the rate times the real time since then, or just the reply's if it says `frozen`. The
simulator moves its aircraft and antennas by that time, dates its plots by it, and starts over when
`START` changes.

**A simulator that goes on dating plots by Unix time** is in step only until someone freezes the
exercise, changes its rate or sets the machine's clock. `new` puts it back in step.
- A freeze or a rate under 1 puts its plots ahead of the clock. They wait for their time, so the
  picture trails the simulator, and they may overflow the quota. Over a minute ahead, they're `early`.
- A rate over 1 soon leaves its plots behind. They're `late`, so its tracks coast and are dropped.

**A high rate leaves plots less real time to arrive.** At rate 8, the default delay is an eighth of a
real second, and a simulator has no longer than that to notice the change of rate. A longer
`--max-delay` gives it more.

**At a low rate, a busy server's clock loses time.** At 0.25, that's under 1% with 2,000 datagrams a
second, but far more in a flood of datagrams or commands. A simulator that follows `clock` stays in step.

**A plot that's on its way during `new`** is judged by the new clock, so it may start a track there.

## Aircraft in line
A new track's nearest plot may be that of the aircraft behind it, and then the whole line would seem to
fly backward. So tentative tracks that are in line take the one motion that gives the most of them a
plot. **Where that leaves doubt, they keep the way they're going, or else take the speed that's nearest
to 250 m/s.** Confirmed tracks are never turned round.

These figures are for six aircraft, 100 km out on random headings, with the default errors. Each is how
many runs in 100 had a confirmed track that flew backward. The false echoes are 50 a sweep, or 5 for the
30 s radar.

| Period | Spacing | Speed | All seen | False echoes | One plot in ten missed | Coming into view one by one |
|-|-|-|-|-|-|-|
| 4 s | 1.5 km | 250 m/s | 0 | 0 | 2 | 2 |
| 6 s | 2 km | 250 m/s | 0 | 0 | 4 | 0 |
| 12 s | 4.6 km | 250 m/s | 0 | 1 | 1 | 0 |
| 12 s | 4.6 km | 133 m/s | 0 | 0 | 8 | 0 |
| 12 s | 5.6 km | 250 m/s | 0 | 0 | 4 | 0 |
| 12 s | 7.4 km | 250 m/s | 0 | 0 | 2 | 0 |
| 30 s | 9.3 km | 250 m/s | 0 | 0 | 7 | 1 |

- **A straight line that's all seen** from one sweep on gets its tracks by the sixth, in all but about 1
  in 1,000 runs on exact plots. That's for up to 12 aircraft within 150 km, with periods of up to 30 s
  and at least the default delay. They fly at up to 500 m/s, or 300 if the period is over 12 s. They're
  at least 1.5 km apart, and 150 m for each second of the period, and the line stays half its length
  from the radar.
- **Coming into view one by one,** a third of the runs in the first row had an aircraft that changed its
  number or was confirmed late, and up to 4 in 100 of the others. Beyond the table the rule can fail:
  about 60 in 100 fly backward at 480 m/s and 7 km with a 12 s radar, and 40 at 20 km with a 60 s one.
- **A long line across the beam** is judged a piece at a time, so a gap can pass for its end. Of 100
  lines of 20 aircraft, 4.6 km apart and 60 km from a 12 s radar, none flies backward if all are seen.
  About 20 have a backward track with false echoes, and 40 to 50 with missed plots, at 133 or 250 m/s.
- **A bend, or a second line within one spacing,** seldom matters to the 12 s lines in the table. But it
  often gives backward tracks to lines that are longer, faster or closer, or have a slower radar.
- **Aircraft that are only a few bearing errors apart can swap.** With a 4 s radar and 1.5 km, that's 1
  run in 6 at 200 km.

## Limits
- **Very near a radar, a lone aircraft can get a second track,** and its first may coast.
  - If it crosses north against the beam, and goes over 36° round the radar between two passes, they
    count as one sweep. At 250 m/s that takes a path within about 1.4 km of a 4 s radar, or 21 km of
    a 60 s one.
  - If it flies right over the radar, its bearing flips, and the next pass comes after half a period
    or one and a half. A little sooner is the same sweep, and a little later is a missed one.
- **A radar's errors can give it one too,** since a plot that's far enough off starts another track.
  With the default errors that's up to 3 in 1,000 flights of twelve sweeps at 250 m/s, and 10 at
  500 m/s. Beside a good radar, a coarse one gives about as few as it does alone. Two that are very
  coarse and face each other give more: 1 in 5 flights of two minutes at 10°, but about 1 in 100 at 3°.
- **A hard turn can give it one.** On exact plots it keeps one track, from its first plot, through
  turns of up to 3° a second at up to 240 m/s, with periods of up to 20 s. With a slower radar, the
  limit is 60° between sweeps. Above 250 m/s, a new track near a 12 s radar follows about 1° a second.
  The default errors cost up to 3 circling flights in 100 a second track, and 3° bearings up to 10.
- **A second track for one aircraft is never merged with the first.** Both last while they get plots.
- **An aircraft that's seen only on every other sweep never gets a steady track.**
- **A coasting track takes any plot that fits.** One false echo can move it and make it `confirmed`
  again, and an aircraft that has landed can hand its number to one that takes off nearby.
- **One radar's false echoes can use up the 5,000 tracks for all.** Plots that find no room still count
  as `accepted`.
- **A slow radar by itself loses tracks,** since a gate that allows for a turn also catches false
  echoes and other aircraft. Of 100 straight flights, 20 at a time, 91 keep their tracks with a 12 s
  radar and 50 false echoes a sweep. With a 60 s one, 49 do if it sees one false echo a sweep, and 4
  if it sees 50. `--max-delay 16s` makes those 83 and 44.
- **A radar's quota of 2,000 waiting plots doesn't grow with `--max-delay`.** At the longest, 60 s, a
  4 s radar overflows above 133 plots a sweep, and a 60 s radar still can't send whole turns.
- **If the server is held up, its socket keeps 2 MiB at most,** or less if the system allows less. Those
  plots aren't late, and don't use up the quota once their delay is over. But nothing says when each
  arrived. So if a radar sends plots ahead of time that would have been `early` or `overflow`, they may
  be accepted, and take the room of its later ones.

## How it works
Plots wait in an [inbox](src/inbox.stet), and the [tracker](src/tracker.stet) takes them in order, a
quarter of a second at a time. It [pairs](src/association.stet) each radar's plots with predicted
tracks, choosing the pairs that are best as a whole, and a plot that's left over starts a
[track](src/track.stet). The [alpha-beta filter](src/filter.stet) works out its gains for each plot,
so it trusts a near radar more than a far one, and a range more than a poor bearing, and tightens in a
turn. A plot that's outside a track's gate still fits if a [standard turn](src/turn.stet) explains it,
and new tracks that are [in line](src/lines.stet) choose their plots together. One task, the
[collector](src/collector.stet), owns all that and the [clock](src/exercise_clock.stet), and carries
out the consoles' commands in turn.

## What's proved
**Plots**
- Within an exercise, a plot feeds at most one track, however often it's delivered.
- No plot is lost. Once it's read, it's accepted unless it's late, early, a duplicate or over its
  radar's quota. When its time comes it feeds a track or starts one, unless there are 5,000 already.
  It waits through any freeze, but not beyond the end of its exercise.
- The pairing gives a track at most one plot at a time, and one that it can take. The library's
  solver isn't proved, so its answer is checked on every call, and a pair that clashed would be left
  out.

**Tracks**
- A track never has two plots from one [sweep](#sweeps) of a radar. It's free to take any plot that's
  from a later sweep than those it has, though whether the pairing gives it that plot is only tested.
- A track is tentative until it has plots from four sweeps of one radar, or is confirmed by hand. From
  then on it's confirmed if it has a fresh plot, and coasting if it hasn't. It's never tentative again.
- A lone echo is never confirmed: even by hand, a track needs plots from two sweeps of one radar.
- A track is dropped when it has missed the sweeps that it earned, as [NOTES.md](NOTES.md) counts
  them. So it lasts while it has a fresh plot, and never outlasts six missed sweeps of each radar.
  It isn't dropped while an accepted plot from before then is still waiting. Nothing else drops one
  but the end of the exercise.

**Confirming by hand**
- The check behind `confirm` refuses in just three cases: there's no such track, no radar has seen it
  twice, or it's tentative and the clock is frozen. That the console gets this check's answer, and the
  right reason for a refusal, is only tested.
- If it isn't refused, the track is no longer tentative, and the picture that consoles poll is updated
  to agree before the reply.
- When it takes effect, it changes no other track, and nothing about this one but that it's confirmed.
  It changes nothing if it's refused, or the track wasn't tentative. That it first brings the tracks
  up to the present, and that it's done only when a console sends it, are only tested.

**The clock**
- Within an exercise, the clock never goes back.
- While it's frozen, receiving plots, catching up, adjusting the clock and `confirm` change neither its
  time nor anything about a track. That it stays frozen until `resume` or `new`, and that the replies
  are the same, byte for byte, are only tested.
- A new exercise has no tracks, waiting plots or counts, and has given out no number. Its clock is
  running at rate 1, and its `START` differs from the one before.

**The server**
- An exercise has one tracker. No two of its tracks have the same number, and it never gives a number
  out again.
- Each picture that's posted for the consoles has all of that tracker's tracks, with their numbers and
  statuses. Those trail the picture's time by `--max-delay`, and by up to a quarter of a second more.
- No index, sum or conversion in the server's own code can fail, short of a count running past 2⁵⁶.
  That doesn't cover the libraries that it calls, or running out of memory or time.

The proofs begin once a line has been read as a plot, and end at the picture that a reply is written
from. Receiving and reading datagrams, reading commands and doing the one that was sent, how fast the
clock runs, posting a picture four times a second, handing it to the consoles and writing the replies
are only tested. So is everything about positions, including that a track is moved by the plot that
it's given. No proof says that an aircraft has only one track, or keeps it.

## What's only tested
- **Which track a plot goes to, and the smoothing.** The tests fly 100 aircraft past radars that miss
  one in ten and see 50 false echoes a sweep, and check each aircraft's number every second. With a
  1 s, 2.5 s or 4 s radar, or a 4 s and a 6 s one together, all keep their tracks on straight paths at
  240 and 500 m/s, and when they cross at 30°, 90° or 180°. At least 99 do through turns of 3° a
  second at 130 m/s, and 95 at 240 m/s. On straight paths at 240 m/s the mean errors are under 120 m
  and 1.2°. These figures are for the tests' fixed seeds.
  **A slower radar by itself keeps fewer:** about 90 straight flights at 12 s, and under half at 60 s,
  even with few false echoes. A delay of 16 s makes that about 80.
- **That a lone aircraft has one track, which doesn't coast,** if it's seen on every pass. The test
  draws periods, offsets and straight flights at up to 500 m/s, on every side of one radar or two,
  with errors in range and bearing of up to 1.1 standard deviations. With errors of their full size,
  within 200 km of one radar, up to 3 flights in 1,000 get a second track in twelve sweeps at 250 m/s.
  At 500 m/s up to 10 do, or 20 with a coarse radar. Longer flights and more radars add to that.
  Within two periods' flight of the radar there are more exceptions, which [NOTES.md](NOTES.md) lists.
- **That aircraft in line get tracks that fly their way,** on drawn lines and on those in
  [the table](#aircraft-in-line). The figures beyond the table were measured once, and have no test.
- **That a turning aircraft has one track from its first plot,** on drawn turns with periods of up to
  12 s. The limits beyond that were measured once.
- **That a coarse radar seldom doubles an aircraft,** alone or beside a good one: up to 1 flight in 100
  of two minutes, with bearing errors of up to 10°.
- **That a flight straight toward or away from a radar is confirmed within 10% of its speed,** on exact
  plots, with periods of 4 s or more and bearing errors of up to 3°.
- **That a track which is confirmed by hand gets its plots first,** and follows a lone aircraft as
  well as one that's left alone.
- **That no input stops the server in a library, or by its size,** on generated input and on the
  largest flood that it takes in.
- **That plots which arrive on time are accepted,** even if the server is held up. On drawn traffic, a
  collector that's held up accepts all that a prompt one does. It makes the same tracks too, unless
  plots compete for one, since more of them may have arrived when it chooses.
- **That freezes and rates make no difference to the tracks,** if the same plots were accepted
  beforehand and the same tracks confirmed at the same times, and that setting the machine's clock
  makes none.
- **That the clock runs at its rate,** and doesn't jump forward at `freeze`, `resume` or `rate`.
- **That commands take effect one at a time,** and that no poll after a reply gets an older picture.
- **When a console is disconnected.**

Like a real tracker, it can be fooled. Plots have no height, so aircraft that cross at a shallow angle
can swap tracks. False echoes that happen to line up can confirm one: about four times an hour for the
4 s radar in the tests, but three or four times a minute with four times the echoes. The same 50 echoes
a sweep confirm about 9 an hour with a 6 s radar, 20 with an 8 s one and 60 with a 12 s one. Allowing
for standard turns accounts for only about 2% of those.
