# Training radar track builder

A server that joins unlabeled plots from simulated radars into steady aircraft tracks. Radars send
plots over UDP, and a training console polls over TCP. An exercise is one run of the server.

## Try it
    stet build
    tmp/main --radars radars.json --plots 127.0.0.1:7000 --listen 127.0.0.1:7001

In another bash shell, fly an aircraft east for five sweeps, and poll:

    for i in 0 1 2 3 4; do
      echo "hill $(date +%s.%N) $((20000 + 800 * i)) 90" > /dev/udp/127.0.0.1/7000
      sleep 4
    done
    exec 3<> /dev/tcp/127.0.0.1/7001; echo tracks >&3; head -n 3 <&3

The reply looks like this:

    exercise 1799339000.120 time 1799339025.871
    track 1 confirmed 23980 0 90.0 200
    end

Neither port asks who is calling, so keep both on the exercise's own network.

## The radar file
[radars.json](radars.json) is a sample. It lists 1 to 32 radars, on a flat plane that they share.

| Field | Meaning | Default |
|-|-|-|
| `name` | up to 32 letters, digits, dashes or underscores | |
| `east`, `north` | where it stands, in meters | |
| `period` | how long a turn of the antenna takes, from 1 to 60 seconds | |
| `sweep_offset` | a Unix time at which a turn begins, with the beam pointing north | 0 |
| `range_error` | the standard deviation of its ranges, in meters | 50 |
| `bearing_error` | the standard deviation of its bearings, in degrees | 0.15 |

## Sweeps
A sweep is one pass of the beam over an aircraft. Two plots of one radar are from the same sweep if

- they are under half a period apart, or
- they fall in the same turn of the antenna, as the radar file times it, and are under nine tenths of
  a period apart.

Any other two are from different sweeps. One track may take both, and both count toward confirming it.

## Sending plots
A datagram has one or more lines of `RADAR TIME RANGE BEARING`, and gets no reply. The time is Unix
time in seconds, on the server's clock. The range is in meters along the ground, up to 1,000 km, and
the bearing is 0 to 360 degrees, clockwise from north.

Plots may arrive out of order or twice, but within a second of their time. If a radar sends a whole
turn at once, allow longer, as in `--max-delay 5s`. Tracks take up a plot only after that delay.

A slow radar keeps more straight flights with a delay of a quarter of its period, since a track can
then choose among all the plots around it. But turns show later, and no more than 2,000 of a radar's
plots can wait at once.

## Polling
Send one command on each line. Each reply ends with the line `end`.

`tracks` gives `exercise START time NOW`, and then a line for each track:
`track NUMBER STATUS EAST NORTH HEADING SPEED`. Positions are in meters, predicted for `NOW`, which
moves on four times a second. The heading is in degrees and the speed in m/s, and both are `-` until
a radar has seen the track twice. If `START` changes, a new exercise has begun.

| Status | Meaning |
|-|-|
| `tentative` | No radar has seen it on four sweeps yet, so it may be false echoes |
| `confirmed` | One has, and it has a fresh plot: one under one and a half of its radar's periods old |
| `coasting` | It was confirmed, but has no fresh plot. It's dropped after at most six missed sweeps |

`radars` counts each radar's plots that were `accepted`, or ignored as a `duplicate`, as `late`, as
`early` (over a minute ahead) or as `overflow` (2,000 of that radar's were already waiting). It also
counts the `unreadable` lines. Look here first if tracks don't appear.

## How it works
Plots wait in an [inbox](src/inbox.stet), and the [tracker](src/tracker.stet) takes them in order, a
quarter of a second at a time. It [pairs](src/association.stet) each radar's plots with predicted
tracks, choosing the pairs that are best as a whole, and a plot that's left over starts a
[track](src/track.stet). The [alpha-beta filter](src/filter.stet) works out its gains for each plot,
so it trusts a near radar more than a far one, and tightens in a turn.

## What's proved
**Plots**
- A plot feeds at most one track, however often it's delivered. The one exception is a plot that's
  sent again after the server's clock was set back by over 2 s.
- No plot is lost. Once it's read, it's accepted unless it's late, early, a duplicate or over its
  radar's quota. When its time comes it feeds a track or starts one, unless there are 5,000 already.
  The same setback is the exception, since it empties the inbox.
- The pairing gives a track at most one plot at a time, and one that it can take. The library's
  solver isn't proved, so its answer is checked on every call, and a pair that clashed would be left
  out.

**Tracks**
- A track never has two plots from one [sweep](#sweeps) of a radar. It's free to take any plot that's
  from a later sweep than those it has, though whether the pairing gives it that plot is only tested.
- A track is tentative until it has plots from four sweeps of one radar, so a lone echo is never
  confirmed. From then on it's confirmed if it has a fresh plot, and coasting if it hasn't.
- A track is dropped when it has missed the sweeps that it earned, as [NOTES.md](NOTES.md) counts
  them. So it lasts while it has a fresh plot, and never outlasts six missed sweeps of each radar.
  Every plot from before then is handed out first. Nothing else drops one but a clock that's set back
  by over 2 s.

**The server**
- An exercise has one tracker. No two of its tracks have the same number, and it never gives a number
  out again.
- Each picture that's posted for the consoles has all of that tracker's tracks, with their numbers and
  statuses. Those are judged as of `--max-delay` before the picture's time, less up to a quarter of a
  second. Just after the clock is set back, they may be up to 2 s ahead of that.
- No index, sum or conversion in the server's own code can fail, short of a count running past 2⁵⁶.
  That doesn't cover the libraries that it calls, or running out of memory or time.

The proofs begin once a line has been read as a plot, and end at the picture that a reply is written
from. Receiving and reading datagrams, noticing that the clock was set back, posting a picture four
times a second, handing it to the consoles and writing the replies are only tested. So is everything
about positions, including that a track is moved by the plot that it's given.

## What's only tested
- **Which track a plot goes to, and the smoothing.** The tests fly 100 aircraft past radars that miss
  one in ten and see 50 false echoes a sweep, and check each aircraft's number every second. With a
  1 s, 2.5 s or 4 s radar, or a 4 s and a 6 s one together, all keep their tracks on straight paths at
  240 and 500 m/s, and when they cross at 30°, 90° or 180°. At least 99 do through turns of 3° a
  second at 130 m/s, and 95 at 240 m/s. On straight paths at 240 m/s the mean errors are under 120 m
  and 1.2°. These figures are for the tests' fixed seeds.
  **A slower radar by itself keeps fewer:** about 90 straight flights at 12 s, and under half at 60 s,
  even with few false echoes. A delay of 16 s makes that about 80.
- **That a lone aircraft has one track, which doesn't coast,** if it's seen on every pass. The test
  draws periods, offsets and straight flights at up to 500 m/s, on every side of one radar or two,
  with errors in range and bearing of up to 1.1 standard deviations. With errors of their full size,
  within 200 km of one radar, up to 3 flights in 1,000 get a second track in twelve sweeps at 250 m/s.
  At 500 m/s up to 10 do, or 20 with a coarse radar. Longer flights and more radars add to that.
  Within two periods' flight of the radar there are more exceptions, which [NOTES.md](NOTES.md) lists.
- **That no input stops the server in a library, or by its size,** on generated input and on the
  largest flood that it takes in.
- **That plots which arrive on time are accepted,** even if the server is held up.
- **When a console is disconnected.**

Like a real tracker, it can be fooled. Plots have no height, so aircraft that cross at a shallow angle
can swap tracks. False echoes that happen to line up can confirm one: about four times an hour for the
4 s radar in the tests, but three times a minute with four times the echoes, and more often with a
slower radar.
