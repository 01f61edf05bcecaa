# Notes

## Open questions
- **Is a reading whose age equals its lifetime still good?** The spec says both "within its allowed
  age" and "before the previous sample expires". Here a sample taken at tick s with lifetime L serves
  ticks s to s + L - 1, and its replacement is ready for tick s + L. So the greatest age may equal
  the lifetime, but no tick uses a stale reading. For a tick of margin, give a lifetime one shorter.
- **How does the controller start?** The spec doesn't say. Here there are no readings at tick 0. Each
  sensor's first update runs as early as the more urgent ones allow, and must finish within one
  lifetime. Only the later updates are deferred.
- **For how long must a schedule be valid?** A deferred schedule needn't repeat soon, so "valid"
  covers the ticks that the report names, and a longer run may still find a sensor with no release.
- **When do fixed periods work "better"?** Here: when deferring finds no release or outgrows its
  window, or when they leave strictly more free ticks.
- **Does the controller stop when the run ends?** Here it does, so updates that the run doesn't need
  aren't counted. `a 11 3`, `b 14 3`, `c 30 4` with `--ticks 30 --window 0` reports 16.66% left, of
  periods that take every tick if they go on. `a 6 1`, `b 7 1`, `c 7 1`, `d 8 1`, `e 9 2` is valid
  with `--ticks 20`, though a longer run misses at tick 20. The alternative is to plan past the end,
  and count all that's released before it.
- **Is it worth searching for fixed periods that only just fit?** Here at most 256 shortest periods
  are tried. `a 9 2`, `b 10 4` has a schedule, and `a 9000 2000`, `b 10000 4000` gets none. Nearly
  all that are lost this way would leave no time for other work. Trying more would find more of
  them, and take longer in proportion. Until then, rule 7 covers only the periods that are tried.
- **Should a window that's only just enough count as outgrown?** Here it doesn't, by rule 7, but the
  planner then books a few updates at a time. `a 3 1`, `b 400000 65400` takes over a minute, and 3
  seconds with `--window 131072`. The alternative is to give up when the window is, say, 99% full,
  which is quick but loses those schedules.

## Rules that must always hold
1. If the report says valid, every update finishes before the previous sample expires.
2. A reading's greatest age is exact, and counts from sampling, even if the update is preempted.
3. Every tick goes to one update or is free, and the report's free time is what's really left.
4. A deferred update is released as late as the more urgent updates allow.
5. When no release can be found, the report names the sensor and the updates in its way.
6. No more bookings are held than the window allows, and nothing else that's kept grows with the
   length of the run.
7. If only one of deferring and fixed periods works, I get that one. If both do, I get the one that
   leaves more free time.
8. Fixed periods that are reported as valid keep every reading fresh however long I run them.

## Other rules
- Among equal lifetimes the costlier sensor is more urgent, and then the one that's listed first.
  Reports list sensors in that order.
- Lifetimes, costs and `--ticks` are whole numbers from 1 to 10^18.
- Names are printable and unique. Case counts, but invisible characters, spaces at either end and
  the way that an accent is encoded don't make a name different.
- A line ends at LF, CR LF, a lone CR, U+0085, U+2028 or U+2029. It may begin with a byte-order mark.
- A cost that's too large for its own lifetime is a sensor with no release, and not bad input.
- Without `--ticks`, a run of more than about 10^8 updates or 10^18 ticks is refused with a request
  for `--ticks`.
- A run has the first updates, and one for each sample that expires by its end. Later updates aren't
  planned, so a short run's last releases can differ from a longer run's.
- A sample that's in use when the run ends counts toward the greatest age.
- Of several misses, the one with the earliest expiry is reported, and then the most urgent.
- The planner books ahead in batches, so the bookings that it held are no minimum: a smaller
  `--window` may do. If a window is enough, so is every larger one, and its size never changes a
  deferred release.
- Fixed periods try up to 256 values of the shortest period, and keep the one with the most free time.
- Percentages are rounded down.
- With `--list` and no schedule, the report goes to standard error.
