# Notes

## Open questions
- **Is it right that a long, slow line with missed plots fares worse, so that a fast one is tracked?**
  For now, yes. Aircraft 4.6 km apart that go 1.6 km a sweep give the same plots as ones that go 3 km
  the other way, except at the ends of the line. Rule 17 needs the ends to decide, but a missed plot or
  a false echo can look like an end. Always taking the nearest plot would suit slow lines, and turn
  every fast one round. README.md has the figures.

## Rules that must always hold
1. Within an exercise, a plot feeds at most one track, even if the network delivers it twice.
2. A track takes at most one plot from each sweep of a radar. README.md says what a sweep is.
3. A lone echo never becomes a confirmed track, even by hand.
4. A track number is never reused during an exercise.
5. A track that has no fresh plots is never shown as confirmed.
6. An aircraft keeps its one track through false echoes, missed sweeps and crossing paths, as far
   as its plots can tell it from others.
7. Nothing that a radar or a console sends stops the server.
8. A lone aircraft that's seen on every pass has one track, which flies its way and doesn't coast,
   whichever side of the radar it's on, and even if it's in a standard turn from its first plot. There
   are four exceptions, whose limits README.md gives:
   - It darts across north against the beam, so near the radar that two passes count as one sweep.
     Rule 2 wins.
   - It flies right over the radar, so that a pass counts as the same sweep or follows a missed one.
   - A radar's errors put a plot outside its track's gate. That's about as rare beside a better radar
     as it is alone.
   - It turns too hard for its speed and the radar's period.
9. Within an exercise, the clock never goes back. Setting the machine's clock doesn't move it.
10. Throughout a freeze, every reply to `tracks` is the same, and no accepted plot is lost.
11. If the same plots are all accepted beforehand, and the same tracks are confirmed by hand at the
    same exercise times, freezes and rates make no difference to the tracks at any exercise time.
12. Commands take effect one at a time. Once one has changed something and replied, no poll gets a
    picture from before the change.
13. No track or waiting plot carries over into the next exercise, whose `START` is different.
14. Once `confirm` has replied with a track's line, no later poll on any connection shows that track
    as tentative.
15. When it takes effect, `confirm` changes no other track, and doesn't move or renumber this one. If
    it's refused, it changes nothing.
16. Holding the server up loses no plot that its socket kept and that would otherwise have been
    accepted. README.md gives the one exception, for a radar that was over its quota anyway.
17. If a line of aircraft is seen on every pass from the same sweep on, each has one confirmed track by
    its sixth sweep, and keeps it, and no confirmed track flies backward. README.md gives the limits.
18. On exact plots, a flight straight toward or away from a radar shows its speed within 10% once its
    plots confirm it. That's for the default range error, periods of 4 s or more and bearing errors of
    up to 3°.

## Other rules
- Tracks coast by the exercise clock, even when every radar is silent.
- Nothing is saved, so a restart, even after a crash, begins a new exercise with track 1.
- Two plots of one radar are the same plot if they agree to the millisecond, the meter and the
  thousandth of a degree.
- A bad line in a datagram doesn't affect its other lines. Only the first problem of each kind is
  logged for each radar in an exercise.
- A plot that's dated up to a minute ahead is held until its time.
- The socket doesn't say when a plot arrived. So one that was read after a pause gets the benefit of
  the doubt, and may be accepted though it would have been late, early or over the quota.
- Tracks that have been confirmed, by their plots or by hand, get their plots before tentative ones do.
- A track passes over a plot if a better one from the next quarter turn has already arrived. Beyond a
  quarter of a second, only that radar's next 128 plots count.
- A track earns the sweeps that it may miss, from each radar separately. The first plot earns one and
  each later plot two, less those missed since, up to two before that radar's fourth plot and six from
  then on. A plot always leaves it at least one. The track is dropped when it has used up what it
  earned from every radar. Being confirmed by hand earns it nothing.
- A new track can follow speeds of up to about 500 m/s, even if its first two plots are each off by
  nearly two standard deviations. Confirming it by hand doesn't take that away.
- A tentative track that's going against its line gets no plot, and its aircraft starts another.
- Numbers count up from 1. Tentative tracks use them too, so false echoes leave gaps.
- There are at most 5,000 tracks. While there's no room, a plot can feed a track but not start one.
- In a crowd of over 64 tracks around one plot, 8 that fit it, or 128 plots and tracks that compete, the pairing is
  only approximate.
- A rate's point needs a digit on each side, so `.5` and `2.` are bad rates. Leading zeros are fine,
  there and in a track's number.
- Plots that reached the server before `new` belong to the old exercise, even if they were unread.
- `START` is always the Unix time, so a `new` in the same millisecond as the last waits for the next.
- A console is disconnected after an unknown command, a line of over 256 bytes or a real minute of
  silence. Any command but `rate` and `confirm` is unknown if more words follow it.
