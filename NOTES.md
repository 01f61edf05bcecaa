# Notes

## Open questions
None.

## Rules that must always hold
1. If the report says valid, every update finishes before the previous sample expires.
2. A reading's greatest age is exact, and counts from sampling, even if the update is preempted.
3. Every tick goes to one update or is free, and the report's free time is what's really left.
4. A deferred update is released as late as the more urgent updates allow. With `--repeat`, it also
   has to finish within its round.
5. When no release can be found, the report names the sensor and the updates in its way.
6. No more bookings are held than the window allows, and nothing else that's kept grows with the
   length of the run or the round, even with `--list` or `--by-release`.
7. If only one of deferring and fixed periods works, I get that one. If both do, I get the one that
   leaves more free time. With `--repeat`, that's the greater share of its own round.
8. Fixed periods that are reported as valid keep every reading fresh however long I run them.
9. If I replay a table that's "Valid for ever" any number of times, no reading goes stale, even
   across the join.
10. Its greatest ages are exactly those of that endless replay, and every round leaves exactly the
    free ticks reported.
11. `--by-release` gives me exactly the lines that `--list` gives, each once, and the same exit code.
12. With `--by-release`, each line's release is later than the one before it.
13. With up to 8 sensors and lifetimes up to 250, if any timetable fits, I get a schedule that leaves
    at least as great a share of free time. In a timetable, each period is a multiple of the one
    before, each sensor takes the first ticks that more urgent ones leave, and the shortest period is
    one of those that are tried.
14. The limit on a larger search never leaves out a timetable in which each sensor after the first
    takes its longest period.
15. Slow sensors that fall due far apart don't each use up more of the window.
16. A window's size changes no deferred release or miss. If one is enough, so is every larger one.

## Other rules
### Settled by the owner
- A reading whose age equals its lifetime is still good. A sample taken at tick s with lifetime L
  serves ticks s to s + L - 1. For a tick of margin, give a lifetime one shorter.
- There are no readings at tick 0. Each sensor's first update runs as early as the more urgent ones
  allow, and must finish within one lifetime. Only the later updates are deferred.
- Without `--repeat`, "valid" covers the ticks that the report names, and a longer run may miss.
- Fixed periods work "better" when deferring finds no release or outgrows its window, or when they
  leave strictly more free time.
- Without `--repeat`, the controller stops when the run ends, so updates that the run doesn't need
  are neither planned nor counted.
- At most 256 shortest periods are tried, and rule 7 covers only those. Warning: periods that only
  just fit can go untried. `a 9 2`, `b 10 4` has a schedule, and `a 9000 2000`, `b 10000 4000` none.
- A window that's only just enough isn't outgrown. Warning: it's slow. `a 3 1`, `b 400000 65400`
  takes over a minute, and 3 seconds with `--window 131072`.

### With `--repeat`
- A deferred round is `--ticks` long. A sensor gets no more updates once a sample lasts until its
  first update finishes in the next round.
- Any other sample that expires at or after the round's end is replaced by a last update, on the
  round's last ticks that more urgent updates leave. Less urgent updates work around it.
- A last update's span runs to the round's end from the previous update's finish, or from the
  earliest release that would last long enough if that's later. If it has too few ticks there, its
  competitors are the updates that take any tick of the span, even if they were released before it.
- All last updates fall due together, so the window has to hold them all at once.
- A round of fixed periods is the longest period, whatever `--ticks` is, and has every release in
  it. `--ticks` still has to be within its limits.
- Free shares are compared exactly, and not as the percentages that are printed. Between methods,
  deferring wins a tie.

### In general
- Among equal lifetimes the costlier sensor is more urgent, and then the one that's listed first.
  Reports list sensors in that order.
- Lifetimes, costs and `--ticks` are whole numbers from 1 to 10^18.
- Names are printable and unique. Case counts, but invisible characters, spaces at either end and
  the way that an accent is encoded don't make a name different.
- A line ends at LF, CR LF, a lone CR, U+0085, U+2028 or U+2029. It may begin with a byte-order mark.
- The white space that may follow a form feed or a vertical tab in a comment is spaces, tabs and more
  of those two. A no-break space or another `#` there is refused.
- A cost that's too large for its own lifetime is a sensor with no release, and not bad input.
- Without `--ticks`, a run of more than about 10^8 updates or 10^18 ticks is refused with a request
  for `--ticks`.
- A run that stops has the first updates, and one for each sample that expires by its end. So a
  short run's last releases can differ from a longer run's.
- A sample that's in use when the run ends counts toward the greatest age.
- Of several misses, the one whose span ends first is reported, and then the most urgent.
- The planner books ahead in batches, so the bookings that it held are no minimum: a smaller
  `--window` may do. Deferring outgrows a window only after it has planned again with less held
  back, so a tight window can take several runs' time.
- Of the timetables that are tried, the one with the most free time is kept. If none fits, the one
  that places the most sensors is reported, whatever time it leaves. Either way, a tie goes to the
  longest first period, then the longest second, and so on.
- Percentages are rounded down.
- With `--list` or `--by-release` and no schedule, the report goes to standard error.
- Giving both `--list` and `--by-release`, in either order, is the same as `--by-release` alone.
