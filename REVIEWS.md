# Reviews

## 2027-01-09, of faebba6
One bug: it can find no schedule where fixed periods fit. No schedule that it called valid was wrong.

### What was tried
- 141,000 drawn inputs of 1 to 14 sensors, with lifetimes up to 10^18, ties, small windows, and with
  and without `--repeat`, against a separate planner and processor. Deferred releases, misses,
  competitors, ages over three rounds, free time, `--list`, `--by-release` and exit codes all agreed.
  On 21,000 of them every window from 0 to 23 was tried, and a larger one was always enough too.
- 8,000 inputs of 3 to 5 sensors, against a search of periods that are multiples of each other. That
  found the bug.
- Odd names and line ends, numbers at and past the limits, a file given twice, a link, a pipe, its
  own output as input, and a closed or full output. Nothing was wrong.
- Time and memory. With 300 sensors, 100 million lines took under a megabyte. Far past what the spec
  asks, 100,000 sensors took 8 seconds, 200,000 took 24, and 500,000 were stopped after 100.

### Bug 1: "No valid schedule was found", though fixed periods fit with a fifth of the time free

    printf 'hood 8 1\nduct 101 13\nroom 107 9\nfilter 115 28\n' | tmp/main

**What it did,** with or without `--repeat`: "No valid schedule was found", "Fixed periods find no
release for filter", and exit code 1.

**The right answer** is a valid schedule, such as this one, which leaves 16 ticks in 77 (20.77%). The
ages are from a separate replay of 1,000 rounds, a tick at a time.

| sensor | offset | period | greatest age | lifetime |
|-|-|-|-|-|
| hood | 0 | 7 | 8 | 8 |
| duct | 1 | 77 | 92 | 101 |
| room | 16 | 77 | 87 | 107 |
| filter | 26 | 77 | 110 | 115 |

The program prints this very timetable as "Valid for ever" if duct's and room's lifetimes are cut to
95. So a sensor that can be trusted for longer loses the schedule.

**Why.** SPEC.md falls back to fixed periods when that works better, and by rule 7, "If only one of
deferring and fixed periods works, I get that one." The owner's exception is for shortest periods
that aren't among the 256 tried, but 7 is tried. These periods are multiples of each other, in the
same order of urgency, and aren't a tight fit. README.md warned of untried periods only for lifetimes
above about 500 ticks.

**More cases:**
- `hood 4 1`, `duct 15 2`, `room 16 4` gets no schedule. Periods 3, 9 and 9 at offsets 0, 1 and 4
  work, and it finds them if duct's lifetime is 13.
- `fast 100 5`, 300 sensors of `8000 12`, and `slow 8200 2000` get no schedule. With 6000 in place of
  8000, they get fixed periods.
- It can also leave less free time. `a 7 1`, `b 32 6`, `c 111 28` with `--repeat` leaves 0 ticks in
  48, where periods 5, 20 and 60 at offsets 0, 1 and 8 leave 2 in 60.
- Of 6,495 drawn inputs that had such a timetable, with lifetimes up to 120, 43 got no schedule with
  `--repeat`, and 16 of those none without it. With `--repeat`, 16 others got less free time.

### For the owner to decide
These are named in README.md or NOTES.md, and behave as described, but could hurt a user. The owner
has already accepted the first three, and they're unchanged.
- **"Valid" without `--repeat` can fail soon after.** The 480 sensors of test/large.sh are valid for
  the default 798,800 ticks, and miss at tick 2,086,049.
- **A finer tick can lose a schedule.** `a 9 2`, `b 10 4` has one, and `a 9000 2000`, `b 10000 4000`
  has none.
- **A window that's only just enough is slow.** `a 3 1`, `b 400000 65400` took 64 seconds with the
  default window, and 3 with `--window 131072`.
- **A sensor whose name begins with `#` is left out without a word,** since its line is a comment.
  `#1-hood 10 2`, `duct 20 3` is valid, with duct alone.
