# refresh

Schedules sensor updates on one processor, sampling each sensor as late as it can while every shared
reading stays within its lifetime. It falls back to fixed periods when they work better.

    stet build
    tmp/main lab.txt

The input, a file or standard input, has a line for each sensor: its name, the ticks for which a
sample can be trusted, and the ticks of processor time that an update costs.

`#` always starts a comment, so no name can hold one, and `#1-hood 10 2` is skipped. A comment is
refused if it has anything but white space after a form feed or a vertical tab, since that would look
like a line of its own.

For [lab.txt](lab.txt), the report is:

    Valid for 17000 ticks, with deferred updates.

    sensor         lifetime  cost  updates  greatest age
    hood-airflow         20     3     1000            20
    duct-pressure        33     4      600            33
    room-pressure        50     6      400            50
    filter-drop         170     9      111           170

    Every reading has its first sample by tick 25.
    Left for other work: 8201 ticks (48.24%).

    Deferring leaves 8201 ticks (48.24%), and holds at most 99 bookings at once.
    Fixed periods leave 6190 ticks (36.41%).

When no release can be found, it says why:

    $ printf 'hood 4 1\nduct 8 2\nroom 12 3\n' | tmp/main
    No valid schedule was found.

    Deferring finds no release for room.
    Its next update needs 3 ticks between 11 and 16, and can have only 1.

    competing sensor  updates  first released  ticks taken
    hood                    2              12            2
    duct                    1              13            2

    Fixed periods find no release for room.

| Option | Meaning |
|-|-|
| `--ticks N` | The length of a run, or of a deferred round. It's at least the longest lifetime, and by default 100 times that. |
| `--window N` | The most future bookings to hold at once, by default 65536. With 0 you get fixed periods. |
| `--repeat` | Make a table that can be replayed round after round, for ever. |
| `--list` | Print `sensor release finish` for each update as it finishes, in place of the report. |
| `--by-release` | Print the same list with the earliest release first. It doesn't need `--list`. |

The exit code is 0 for a valid schedule, 1 if none was found, 2 for bad input, and 3 for lost output.

**Without `--repeat`, "valid" covers only the ticks that it names.** Deferred updates drift, and a
heavy load can miss after hundreds of lifetimes, so set `--ticks` to as long as the schedule has to
last. Fixed periods last for ever, if each sensor is released at its offset in every period. Their
greatest ages may then be higher than a short run reports, but never higher than the lifetimes.

**The time left is for that run alone.** It leaves out the last updates that it doesn't need, so
a controller that keeps going has less, by an update or two of each sensor. Fixed periods that take
every tick can still show a few as left.

**Leave the window some room.** It has to hold all the updates that may preempt a long one, and
those of sensors that fall due together, as a round's last updates do. Slow sensors that fall due far
apart don't add up: a window of a few times the updates in the longest stretch without a free tick
will usually do. One that's only just enough gives the same schedule, but can take minutes in place
of seconds. If a run is slow, double `--window`. For example, `a 3 1`, `b 400000 65400` takes over a
minute, and 3 seconds with `--window 131072`.

## A table that repeats for ever
With `--repeat`, the schedule is one round, and every update finishes within it. Updates are counted
for one round, and the greatest ages cover all rounds, including the join between two.

    $ tmp/main lab.txt --repeat --ticks 170
    Valid for ever, with deferred updates that repeat every 170 ticks.

    sensor         lifetime  cost  updates  greatest age
    hood-airflow         20     3       10            20
    duct-pressure        33     4        6            33
    room-pressure        50     6        4            50
    filter-drop         170     9        2           157

    Every reading has its first sample by tick 25.
    Left for other work: 74 ticks in 170 (43.52%).

    Deferring leaves 74 ticks in 170 (43.52%).
    Fixed periods leave 51 ticks in 140 (36.42%).

A deferred round is `--ticks` long, and a round of fixed periods is their longest period. You get
the one with the greater share of free ticks. Add `--by-release` for the table:

    $ tmp/main lab.txt --repeat --ticks 170 --by-release
    # repeats every 170 ticks
    hood-airflow 0 3
    duct-pressure 3 7
    room-pressure 7 13
    filter-drop 13 25
    hood-airflow 17 20
    ...

To replay it:
1. Take the round's length from the first line, since it needn't be `--ticks`.
2. In every round, sample each line's sensor and release its update at the first number. The lines
   are in that order, and filter-drop's above is released at 13, 183, 353 and so on.
3. Give each tick to the waiting update whose sensor is highest in the report. Each then finishes at
   its second number, when its sample can be shared.

**Where a last update misses, another `--ticks` may fit.** A sensor's last sample has to last until
its first update finishes in the next round, which can take one more update at the round's end.
`hood 11 2`, `duct 13 3`, `room 18 3` has no room for that in a round of 22 or 28 ticks, but does in
one of 24 or 30. Every round also begins with all the first updates, so a heavy load that can be
deferred in a run that stops may have no deferred round at all.

## How it works
A shorter lifetime is more urgent, and preempts a longer one. A sensor is sampled when its update is
released, and the sample is shared when the update finishes.

- **Deferring** (src/deferral.stet) gives each update the last ticks before the previous sample
  expires, or the round ends, that more urgent updates haven't taken. To keep the window short, it
  counts on a slow sensor's update being released within some *reach* of when it's due. It checks
  that for each update, and starts again with another reach if it was wrong or the window overfills.
- **Fixed periods** (src/periods.stet) are multiples of each other, so updates never drift together.
- **A replay** (src/processor.stet) runs the chosen releases, and measures what the report shows.
- **`--by-release`** (src/by_release.stet) works out each finish ahead, so it holds back no lines.

With 300 sensors, ten million updates take about a second and a megabyte. Tens of thousands of
sensors work too, at 1 to 4 microseconds an update.

## What's proved, checked and tested
The proofs start from the list of sensors that was read, and end at the numbers that the report is
given. They hold for any number of sensors and any length of run. `solve` in src/schedule.stet has
the main claims, and src/rules.stet and src/timetable.stet define their terms.

**"No valid schedule was found" doesn't prove that there is none.** Neither method goes back to move
a more urgent update, so a sensor's lack of room is proved only with those where they were put.

**Proved of the replay:**
- Each tick goes to the most urgent update that's waiting, and is free only if none is. The times
  that it records for sampling and finishing are the true ones, even if the update is preempted.
- It passes exactly when each reading is ready within one lifetime, no sample outlives its lifetime,
  and no update is left unfinished. The chosen schedule has passed it, for the whole run.
- A reading's greatest age is exact, and counts the sample that's in use when the run ends.
- The free time is the run's length less the cost of every update.

**Proved of a table that's "Valid for ever"** (src/repeated_runs.stet). If the processor is given its
releases for any number of whole rounds, up to the 10^18 ticks that it can count:
- No reading goes stale, even across a join.
- From two rounds on, each reading's greatest age is exactly the one that the report is given.
- Every round leaves exactly the free ticks that the report is given.

**Proved of deferring:**
- In the replay, each first update is as early as the more urgent updates allow, and each later one
  is as late. Released a tick later, it couldn't finish before the previous sample expired or the
  round ended.
- With any reach, planning and replaying end, without a crash. They give a schedule that passes the
  replay, a miss (an update with no release) or a full window, or find that the reach is too short.
- A miss is real: in the update's span, the more urgent updates leave fewer ticks than it costs. The
  span runs from the previous update's finish to the expiry. For a round's last update, it ends with
  the round, and begins no sooner than a release that would last long enough.
- In that plan, no other miss's span ends earlier. That the updates which weren't planned yet
  couldn't cause one is only tested.
- Each competing sensor's updates, first release and ticks are right, even if an update was released
  before the span. Together they account for every tick of the span that isn't left.
- However long the run or round, the planner holds no more bookings than the window allows, and at
  most one more stretch of free time than it has bookings. So does the one copy that it keeps to
  undo a step.
- It calls the window full only when looking one more tick ahead would overfill it. It plans on past
  the earliest miss only if its reach is shorter than the run so far, and then only until it has
  counted enough free ticks.

**Proved of fixed periods:**
- Periods that fit keep every reading fresh in a run of any length, and not just the one that was
  named. If no release is left out, the processor does exactly the same in each longest period.
- They never fail their replay, and leave the free time that's reported.
- With up to 8 sensors and lifetimes up to 250, no timetable whose shortest period is tried (see
  below) leaves a greater share of free time than the one that's kept. If none fits, none places more
  sensors. A tie goes to the longest first period, then the longest second, and so on.
- For a larger input, the same holds against each timetable in which every sensor after the first
  takes its longest period. That the search finds others is only tested.
- If none is found that fits, the sensor that's named has no room beside the periods that the more urgent
  ones were given. No multiple of those would keep it fresh on the first ticks that they leave.

**Proved of `--by-release`** (src/by_release.stet), by either method, up to where each update is handed
over to be printed:
- A list that's printed to its end has exactly the updates of the replay that the report measures,
  each once and with its true finish. That `--list` prints those same updates is only tested.
- Each release is later than the one before it.

It's also proved that ranking the sensors loses none and puts shorter lifetimes first, and that if
either method reports a schedule, the chosen one leaves at least as great a share of free time. A tie
goes to deferring.

**Checked on every run.** A schedule is still called valid only after it passes the replay. A miss's
competitors are found by planning again, and the program stops, as a bug, unless that finds the same
miss. `--by-release` plans again too, and stops as a bug unless that reaches the end of the run.

**Only tested,** mostly against a model that goes a tick at a time, on up to 400 sensors:
- That a modest window is enough, however many slow sensors there are, that every larger one is too,
  and that its size changes no release or miss. The proofs would allow a planner that looked further
  ahead than it had to.
- That choosing a reach or fixed periods and finding a miss's competitors never crash, and that those
  and the replay of fixed periods come to an end.
- That `--by-release` never crashes, and comes to an end.
- The report's count of the most bookings held, and the step that hands it each proved greatest age.
- Reading the input, the order among equal lifetimes, the report, `--list`, the text of each line
  and the exit codes.

Time and memory in bytes were measured by hand. With 300 sensors, `--repeat --list` took a megabyte
for a round of a million ticks, and for one of four billion. So did `--by-release`, even for an
update that's preempted sixty million times under fixed periods.

## Which fixed periods are tried
- **Each period is a multiple of the one before,** and each sensor takes the first ticks that more
  urgent ones leave. So `a 5 1`, `b 17 1`, `c 39 12` gets a table only with a `--ticks` that suits
  it, such as 60, although periods of 4, 15 and 20 would hold for ever.
- **The shortest period is over half of the longest that the most urgent sensor allows.** At most 256
  are tried, evenly spaced, so with lifetimes above about 500 ticks some are skipped. A very heavy
  load can then fit in milliseconds and not in microseconds: `a 9 2`, `b 10 4` has a schedule, and
  `a 9000 2000`, `b 10000 4000` has none.
- **With up to 8 sensors and lifetimes up to 250, every such timetable is tried.**
- **A larger input has a limit.** Each shortest period first gets the timetable in which every later
  sensor takes its longest period. Then 4,000,000 ÷ the number of sensors more are tried, shared
  equally among the shortest periods. They're tried with the longest periods first, shortening the
  least urgent sensor's before the others. That takes up to about a quarter of a second.
