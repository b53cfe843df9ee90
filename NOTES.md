# Notes

## Open questions
- **Does an exercise need a slow radar by itself?** Rule 6 then holds poorly. A gate that allows for a
  turn also catches false echoes and other aircraft, and a track takes one of those if its own plot is
  missed or hasn't arrived yet. Of 100 straight flights, 20 at a time, 91 keep their tracks with a 12 s
  radar and 50 false echoes a sweep. With a 60 s one, 46 do if it sees one false echo a sweep, and 1
  if it sees 50. `--max-delay 16s` makes those 80 and 35. The default could grow with the slowest
  radar's period, but every radar's turns would then show that much later.
- **Should an aircraft keep one track when it passes very near a radar?** There, one plot for each
  sweep (rule 2) can clash with one track for a lone aircraft (rule 8), and rule 2 wins.
  - If it crosses north against the beam, and goes over 36° round the radar between two passes, they
    count as one sweep. So the second plot starts another track, and the first may coast. At 250 m/s
    that takes a path within about 1.4 km of a 4 s radar, or 21 km of a 60 s one.
  - If it flies right over the radar, its bearing flips, and the next pass comes after half a period
    or one and a half. A little sooner is the same sweep, and a little later is a missed one.
- **How rare must a second track be, when it comes from a radar's errors?** They have no limit, so
  rule 8 can't be absolute: a plot that's far enough off starts another track. With the default
  errors that's up to 3 in 1,000 flights of twelve sweeps at 250 m/s, and 10 at 500 m/s. Wider gates
  for tentative tracks would cut that, but confirm more false tracks.
- **Must tracks survive a clock that's set back?** Rules 1 and 8 assume that it isn't. After 1.9 s, an
  aircraft at 250 m/s gets a new number if a 1 s radar follows it. After over 2 s they all do, and a
  plot that's sent again starts a second track. The server could move its tracks back with the clock,
  but that's only right if the simulated aircraft don't fly by that clock too.
- **Does an exercise need a long `--max-delay`?** A radar's quota of 2,000 waiting plots doesn't grow
  with it. At 60 s, a 4 s radar overflows above 133 plots a sweep. Nor can the delay be long enough for
  a 60 s radar to send whole turns. Higher limits would let a flood stall the picture for longer.

## Rules that must always hold
1. A plot feeds at most one track, even if the network delivers it twice.
2. A track takes at most one plot from each sweep of a radar. README.md says what a sweep is.
3. A lone echo never becomes a confirmed track.
4. A track number is never reused during an exercise.
5. A track that has no fresh plots is never shown as confirmed.
6. An aircraft keeps its one track through false echoes, missed sweeps and crossing paths, as far
   as its plots can tell it from others.
7. Nothing that a radar or a console sends stops the server.
8. A lone aircraft that's seen on every pass has one track, which doesn't coast, whichever side of
   the radar it flies on.

## Other rules
- Tracks coast by the server's clock, even when every radar is silent. So an exercise can't be paused
  or run faster than life.
- Nothing is saved, so a restart, even after a crash, begins a new exercise with track 1.
- Two plots of one radar are the same plot if they agree to the millisecond, the meter and the
  thousandth of a degree.
- A bad line in a datagram doesn't affect its other lines. Only the first problem of each kind is
  logged for each radar.
- A plot that's dated up to a minute ahead is held until its time.
- Plots that arrive while the server is held up aren't late, as far as its socket has room for them.
- Tracks that have been confirmed get their plots before tentative ones do.
- A track passes over a plot if a better one from the next quarter turn has already arrived. Beyond a
  quarter of a second, only that radar's next 128 plots count.
- A track earns the sweeps that it may miss, from each radar separately. The first plot earns one and
  each later plot two, less those missed since, up to two before that radar's fourth plot and six from
  then on. A plot always leaves it at least one. The track is dropped when it has used up what it
  earned from every radar.
- A new track can follow speeds of up to about 500 m/s, even if its first two plots are each off by
  nearly two standard deviations.
- Numbers count up from 1. Tentative tracks use them too, so false echoes leave gaps.
- There are at most 5,000 tracks. While there's no room, a plot can feed a track but not start one.
- In a crowd of over 64 tracks around one plot, or 128 plots and tracks that compete, the pairing is
  only approximate.
- If the server's clock is set back by over 2 s, every track is dropped, and the numbering carries on.
  A plot from before that counts as new if it's sent again. The same goes for smaller steps that
  leave the clock over 2 s behind the tracks.
- A smaller setback drops no track. But aircraft then seem to jump ahead, and two passes may be dated
  as one sweep, so the next plot may start another track, which may take over.
- A console is disconnected after an unknown command, a line of over 256 bytes or a minute of silence.
