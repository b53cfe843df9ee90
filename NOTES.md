# Notes

## Rules that must always hold
1. Within an exercise, a plot feeds at most one track, even if the network delivers it twice.
2. A track takes at most one plot from each [sweep](README.md#sweeps) of a radar.
3. A lone echo never becomes a confirmed track, even by hand.
4. A track number is never reused during an exercise.
5. A track that has no fresh plots is never shown as confirmed.
6. An aircraft has one track, which flies its way, as far as its plots can tell it from others. It
   keeps that track through false echoes, missed sweeps and crossing paths. Rule 2 outranks this rule,
   and README.md gives [its limits](README.md#limits). If the aircraft is seen on every pass:
   - Alone, it never coasts, on any side of the radar, even if it's in a standard turn from its first plot.
   - In a line that's all seen from the same sweep on, it's confirmed by its sixth sweep, and no
     confirmed track of that line flies backward.
   - Flying straight toward or away from a radar, on exact plots, it shows its speed within 10% once
     its plots confirm it.
7. Nothing that a radar or a console sends stops the server.
8. Holding the server up loses no plot that its socket kept and that would otherwise have been
   accepted, unless its radar also sent plots that would have been early or over its quota.
9. Within an exercise, the clock never goes back. Setting the machine's clock doesn't move it.
10. Freezes and rates make no difference to the tracks at any exercise time, if the same plots are all
    accepted beforehand and the same tracks are confirmed by hand at the same exercise times. Throughout
    a freeze, every reply to `tracks` is the same, and no accepted plot is lost.
11. Commands take effect one at a time. Once one has changed something and replied, no poll on any
    connection gets a picture from before the change.
12. `confirm` changes no other track, and doesn't move or renumber this one. If it's refused, it changes
    nothing. Once it has replied with a track's line, no poll shows that track as tentative.
13. No track or waiting plot carries over into the next exercise, whose `START` is different.

## Other rules
- Nothing is saved, so a restart, even after a crash, begins a new exercise.
- Two plots of one radar are the same plot if they agree to the millisecond, the meter and the
  thousandth of a degree.
- A bad line in a datagram doesn't affect its other lines.
- In each exercise, the log gets the first unreadable line, and each radar's first ignored plot of each
  kind. The rest are only counted.
- A track passes over a plot if a better one from the next quarter turn has already arrived. Beyond a
  quarter of a second, only that radar's next 128 plots count.
- A track earns the sweeps that it may miss, from each radar separately. The first plot earns one and
  each later plot two, less those missed since, up to two before that radar's fourth plot and six from
  then on. A plot always leaves it at least one. The track is dropped when it has used up what it
  earned from every radar.
- A new track, whether or not it's confirmed by hand, can follow speeds of up to about 500 m/s, even if
  its first two plots are each off by nearly two standard deviations.
- A tentative track that's going against its line gets no plot, and its aircraft starts another.
- Tentative tracks use up numbers too, so false echoes leave gaps.
- In a crowd of over 64 tracks around one plot, 8 that fit it, or 128 plots and tracks that compete, the
  pairing is only approximate.
- A rate's point needs a digit on each side, so `.5` and `2.` are bad rates. Leading zeros are fine,
  there and in a track's number.
- Plots that reached the server before `new` belong to the old exercise, even if they were unread.
- `START` is always the Unix time, so a `new` in the same millisecond as the last waits for the next.
- A console is disconnected after a real minute of silence.
- Any command but `rate` and `confirm` is unknown if more words follow it.
