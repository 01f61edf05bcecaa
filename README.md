# refresh

Schedules sensor updates on one processor, sampling each sensor as late as it can while every shared
reading stays within its lifetime. It falls back to fixed periods when they work better.

    stet build
    tmp/main lab.txt

The input, a file or standard input, has a line for each sensor: its name, the ticks for which a
sample can be trusted, and the ticks of processor time that an update costs. `#` starts a comment.
For [lab.txt](lab.txt), the report is:

    Valid for 17000 ticks, with deferred updates.

    sensor         lifetime  cost  updates  greatest age
    hood-airflow         20     3     1000            20
    duct-pressure        33     4      600            33
    room-pressure        50     6      400            50
    filter-drop         170     9      111           170

    Every reading has its first sample by tick 25.
    Left for other work: 8201 ticks (48.24%).

    Deferring leaves 8201 ticks (48.24%), and holds at most 99 bookings at once.
    Fixed periods leave 6190 ticks (36.41%).

When no release can be found, it says why:

    $ printf 'hood 4 1\nduct 8 2\nroom 12 3\n' | tmp/main
    No valid schedule was found.

    Deferring finds no release for room.
    Its next update needs 3 ticks between 11 and 16, and can have only 1.

    competing sensor  updates  first released  ticks taken
    hood                    2              12            2
    duct                    1              13            2

    Fixed periods find no release for room.

| Option | Meaning |
|-|-|
| `--ticks N` | How long to run. It's at least the longest lifetime, and by default 100 times that. |
| `--window N` | The most future bookings to hold at once, by default 65536. With 0 you get fixed periods. |
| `--list` | Print `sensor release finish` for each update as it finishes, in place of the report. |

The exit code is 0 for a valid schedule, 1 if none was found, 2 for bad input, and 3 for lost output.

**"Valid" covers only the ticks that it names.** Deferred updates drift, and a heavy load can miss
after hundreds of lifetimes, so set `--ticks` to as long as the schedule has to last. Fixed periods
repeat exactly.

## How it works
A shorter lifetime is more urgent, and preempts a longer one. A sensor is sampled when its update is
released, and the sample is shared when the update finishes.

- **Deferring** (src/deferral.stet) gives each update the last ticks before the previous sample
  expires that more urgent updates haven't taken.
- **Fixed periods** (src/periods.stet) are multiples of each other, so updates never drift together.
- **A replay** (src/processor.stet) runs the chosen releases, and measures what the report shows.

With 300 sensors, ten million updates take about a second and a megabyte. Tens of thousands of
sensors work too, at 1 to 4 microseconds an update.

## What's proved, checked and tested
**Checked on every run.** The planners aren't proved, so a schedule is called valid only after it
passes the replay. One that failed would stop the program, as a bug.

**Proved,** of the updates that the replay records:
- The chosen schedule has passed the replay, for the given lifetimes and costs and the whole run.
- In a replay that passes, every update finishes by the time the previous sample expires. Each
  reading is ready within one lifetime, and isn't stale in any tick after that.
- An update is shared only once it has had its whole cost, and preemption doesn't change when it was
  sampled. The greatest age of the samples that were replaced is exact.
- The free time is the run's length less the cost of every update.

It's also proved that the planner never holds more bookings than the window allows, and that if
either method reports a schedule, the chosen one leaves at least as much free time.

**Only tested,** against a model that goes a tick at a time: that deferred releases are as late as
they can be, that the replay runs the most urgent update and records the right times, the age of the
sample that's in use when the run ends, the sensor and the competitors in a miss, and that fixed
periods fit. Reading the input and printing the report are tested by examples. Neither method finds
every schedule that exists.
