# Notes

## Open questions
- **Whose time does a plot carry?** SPEC.md doesn't say. It's taken as Unix time, on a clock that the
  radars share with the server. So tracks coast even when every radar is silent, and one radar with a
  wrong clock can't disturb the others. But an exercise can't be paused or run faster than life.
- **Where does an exercise begin and end?** It's taken as one run of the server. Nothing is saved, so
  a restart, even after a crash, begins a new exercise with track 1. Each poll names its exercise.
- **Where does a sweep begin?** A plot doesn't say, so sweeps are counted from the radar's period and
  a time at which it points north. Two plots under half a period apart also count as one sweep, so
  that the rule holds even where that time is set wrongly.

## Rules that must always hold
1. A plot feeds at most one track, even if the network delivers it twice.
2. A track takes at most one plot from each sweep of a radar.
3. A lone echo never becomes a confirmed track.
4. A track number is never reused during an exercise.
5. A track that has no fresh plots is never shown as confirmed.
6. An aircraft keeps its one track through false echoes, missed sweeps and crossing paths.
7. Nothing that a radar or a console sends stops the server.
