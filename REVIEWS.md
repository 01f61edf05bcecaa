# Reviews
Bugs 1 and 2 have since been fixed, and a comment that goes on after a form feed is now refused. The
owner has kept the other limits, which README.md gives.

## 2027-01-09, of faebba6
One bug: it can find no schedule where fixed periods fit. No schedule that it called valid was wrong.

### What was tried
- 141,000 drawn inputs of 1 to 14 sensors, with lifetimes up to 10^18, ties, small windows, and with
  and without `--repeat`, against a separate planner and processor. Deferred releases, misses,
  competitors, ages over three rounds, free time, `--list`, `--by-release` and exit codes all agreed.
  On 21,000 of them every window from 0 to 23 was tried, and a larger one was always enough too.
- 8,000 inputs of 3 to 5 sensors, against a search of periods that are multiples of each other. That
  found the bug.
- Odd names and line ends, numbers at and past the limits, a file given twice, a link, a pipe, its
  own output as input, and a closed or full output. Nothing was wrong.
- Time and memory. With 300 sensors, 100 million lines took under a megabyte. Far past what the spec
  asks, 100,000 sensors took 8 seconds, 200,000 took 24, and 500,000 were stopped after 100.

### Bug 1: "No valid schedule was found", though fixed periods fit with a fifth of the time free

    printf 'hood 8 1\nduct 101 13\nroom 107 9\nfilter 115 28\n' | tmp/main

**What it did,** with or without `--repeat`: "No valid schedule was found", "Fixed periods find no
release for filter", and exit code 1.

**The right answer** is a valid schedule, such as this one, which leaves 16 ticks in 77 (20.77%). The
ages are from a separate replay of 1,000 rounds, a tick at a time.

| sensor | offset | period | greatest age | lifetime |
|-|-|-|-|-|
| hood | 0 | 7 | 8 | 8 |
| duct | 1 | 77 | 92 | 101 |
| room | 16 | 77 | 87 | 107 |
| filter | 26 | 77 | 110 | 115 |

The program prints this very timetable as "Valid for ever" if duct's and room's lifetimes are cut to
95. So a sensor that can be trusted for longer loses the schedule.

**Why.** SPEC.md falls back to fixed periods when that works better, and by rule 7, "If only one of
deferring and fixed periods works, I get that one." The owner's exception is for shortest periods
that aren't among the 256 tried, but 7 is tried. These periods are multiples of each other, in the
same order of urgency, and aren't a tight fit. README.md warned of untried periods only for lifetimes
above about 500 ticks.

**More cases:**
- `hood 4 1`, `duct 15 2`, `room 16 4` gets no schedule. Periods 3, 9 and 9 at offsets 0, 1 and 4
  work, and it finds them if duct's lifetime is 13.
- `fast 100 5`, 300 sensors of `8000 12`, and `slow 8200 2000` get no schedule. With 6000 in place of
  8000, they get fixed periods.
- It can also leave less free time. `a 7 1`, `b 32 6`, `c 111 28` with `--repeat` leaves 0 ticks in
  48, where periods 5, 20 and 60 at offsets 0, 1 and 8 leave 2 in 60.
- Of 6,495 drawn inputs that had such a timetable, with lifetimes up to 120, 43 got no schedule with
  `--repeat`, and 16 of those none without it. With `--repeat`, 16 others got less free time.

### For the owner to decide
These are named in README.md or NOTES.md, and behave as described, but could hurt a user. The owner
has already accepted the first three, and they're unchanged.
- **"Valid" without `--repeat` can fail soon after.** The 480 sensors of test/large.sh are valid for
  the default 798,800 ticks, and miss at tick 2,086,049.
- **A finer tick can lose a schedule.** `a 9 2`, `b 10 4` has one, and `a 9000 2000`, `b 10000 4000`
  has none.
- **A window that's only just enough is slow.** `a 3 1`, `b 400000 65400` took 64 seconds with the
  default window, and 3 with `--window 131072`.
- **A sensor whose name begins with `#` is left out without a word,** since its line is a comment.
  `#1-hood 10 2`, `duct 20 3` is valid, with duct alone.

## 2027-01-09, of 00fb091
A second look, where the first didn't go. One new bug: hundreds of slow sensors overfill the window,
and that can lose the schedule. Bug 1 is still open. No schedule that was compared was wrong.

### What was tried
- Fast sensors beside hundreds of slow ones, to see what the window has to hold. That found bug 2.
- 4,000 drawn inputs of 50 to 800 sensors, many with the same lifetime, from light to overloaded,
  against a separate planner. Free time, deferred `--by-release` lists and the earliest miss agreed,
  though one miss at tick 33,133 came out only with a larger window than the default. Each was also
  run with six windows, with and without `--repeat`, and a larger one was always enough too.
- 3,820 light and middling loads of 10 to 300 sensors with `--repeat`. All got a table.
- 21,846 inputs of 2 to 4 sensors that fit fixed periods which needn't be multiples of each other.
- Odd forms of the options and their numbers, odd file names, UTF-16 and Latin-1 input, a slow writer,
  a slow reader, closed input, and output cut short by a limit on file size. Nothing was wrong.
- Default runs of up to 145 million updates, holding up to 58,000 bookings. They took 5 to 22 seconds.

### Bug 2: no schedule for 303 sensors that deferring fits with a third of the time free

    { printf 'room 8 1\nduct 34 1\nhood 39 11\n'
      awk 'BEGIN { for (i = 0; i < 300; i++) print "s" i, 1000000 + 7919 * i, 500 }'
    } | tmp/main

**What it did,** with or without `--repeat`: "No valid schedule was found", "Deferring outgrows the
window of 65536 bookings", "Fixed periods find no release for hood", and exit code 1. The only
competitors that it names are room and duct, though those three alone get a deferred schedule.

**The right answer** is "Valid for 336778100 ticks, with deferred updates", leaving 109533772 ticks
(32.52%). The program prints that with `--window 200000`, and says that it held 98,968 bookings.

**Why.** SPEC.md asks for hundreds of sensors and "only a short window of future bookings". The owner
has settled that deferring fails if it outgrows its window, but this load has no need to. README.md
says that the window has to hold the updates that may preempt a long one, and those of sensors that
fall due together. Here both are few:
- With just one of the slow sensors, the program holds 495 bookings.
- After the first updates, the schedule's longest stretch without a free tick has 2,644 updates.
- The first updates need little too. With every slow lifetime and `--ticks` at 1000000, it holds 744.
- A separate planner, which checked that it never went back on a release that it had handed out,
  printed the same 71,455,103 lines as `--by-release --window 200000`, and held at most 3,479.

**More cases:**
- Each slow sensor adds about 300 bookings, however far apart they fall due. The first 200 of those
  above get a schedule, and the first 210 outgrow the window.
- Where fixed periods fit, it loses free time. `hood 20 3`, `duct 33 4`, `room 50 6` and 300 sensors
  with lifetimes of 2000000 + 7919 * i and a cost of 1000 get fixed periods that leave 29.01%.
  Deferring leaves 44.18%, and the separate planner held 2,858 bookings for it.

### More on bug 1
It doesn't take a heavy load. `fast 100 5`, `b 10000 1`, `c 10001 200` with `--window 0` gets "Fixed
periods find no release for c". Periods 95, 9690 and 9690 leave 92.66% free, and it finds them if b's
lifetime is cut to 9700.

### For the owner to decide
These behave as README.md describes, but could hurt a user. The first review's four still stand.
- **Fixed periods are only ever multiples of each other, which can lose a table.** `a 5 1`, `b 17 1`,
  `c 39 12` with `--repeat` gets no schedule, and no such periods fit. Periods 4, 15 and 20, all from
  tick 0, hold for ever and leave 5 ticks in 60. `--ticks 60` finds a deferred round, but the report
  doesn't suggest another length. Of the 21,846 inputs above, 64 got no table, some through bug 1.
  All got a schedule without `--repeat`.
- **A form feed doesn't end a comment.** `# page`, a form feed and `hood 10 2` are one line, so hood
  is left out without a word, and the rest is valid. NOTES.md lists the line ends, and that isn't one.
