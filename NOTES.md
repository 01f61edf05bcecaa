# Notes

## Open questions
None.

## Rules that must always hold
1. **No reading goes stale.** In a schedule that's reported as valid, every update finishes before
   the previous sample expires. For fixed periods that holds however long they run, and for a table
   that's "Valid for ever" it holds in any number of rounds, even across a join.
2. **The report's numbers are exact.** A greatest age counts from sampling, even if the update is
   preempted. Every tick goes to one update or is free, and the free time is what's really left. A
   table's ages are those of its endless replay, and every round leaves the ticks that are reported.
3. **A deferred update is released as late as the more urgent updates allow.** With `--repeat`, it
   also has to finish within its round.
4. **When no release can be found, the report names the sensor and the updates in its way.** Of
   several misses, it gives the one whose span ends first, and then the most urgent.
5. **The window limits what's kept, and nothing else.** No more bookings are held than it allows,
   and nothing else that's kept grows with the length of the run, even for a list. Its size changes
   no deferred release or miss, and if one size is enough, so is every larger one. Slow sensors that
   fall due far apart don't each use up more of it.
6. **The better method is chosen.** If only one of deferring and fixed periods works, it's that one.
   If both do, it's the one that leaves the greater share of its own run or round free. With up to 8
   sensors and lifetimes up to 250, it leaves at least as great a share as any timetable whose
   shortest period is tried. The limit on a larger search never leaves out a timetable in which each
   sensor after the first takes its longest period.
7. **`--by-release` gives exactly the lines and the exit code of `--list`.** Each line comes once,
   and its release is later than the one before it.

## Other rules
### Input
- Lifetimes, costs and `--ticks` are whole numbers from 1 to 10^18.
- A cost that's too large for its own lifetime is a sensor with no release, and not bad input.
- Names are printable and unique. Case counts, but invisible characters, spaces at either end and
  the way that an accent is encoded don't make a name different.
- A line ends at LF, CR LF, a lone CR, U+0085, U+2028 or U+2029. It may begin with a byte-order mark.
- The white space that may follow a form feed or a vertical tab in a comment is spaces, tabs and more
  of those two. A no-break space or another `#` there is refused.
- Without `--ticks`, a run of more than about 10^8 updates or 10^18 ticks is refused with a request
  for `--ticks`.

### Any schedule
- A reading whose age equals its lifetime is still good. A sample taken at tick s with lifetime L
  serves ticks s to s + L - 1. For a tick of margin, give a lifetime one shorter.
- There are no readings at tick 0, so each sensor's first update must finish within one lifetime.
- Among equal lifetimes the costlier sensor is more urgent, and then the one that's listed first.
  Reports list sensors in that order.
- A run that stops has the first updates, and one for each sample that expires by its end. So a
  short run's last releases can differ from a longer run's.

### Rounds
- In a deferred round, a sensor gets no more updates once a sample lasts until its first update
  finishes in the next round. Any other sample that expires at or after the round's end is replaced
  by a last update, on the round's last ticks that more urgent updates leave.
- A round of fixed periods has every release that falls in it, whatever `--ticks` is.

### Output
- Free shares are compared exactly. The percentages that are printed are rounded down.
- The planner books ahead in batches, so the bookings that it held are no minimum: a smaller
  `--window` may do.
- Deferring outgrows a window only after it has planned again with less held back, so a tight window
  can take several runs' time.
- With `--list` or `--by-release` and no schedule, the report goes to standard error.
- If no timetable fits, the one that's reported is chosen by the sensors that it places, whatever
  time it leaves.
- Giving both `--list` and `--by-release`, in either order, is the same as `--by-release` alone.
