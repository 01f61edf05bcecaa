# refresh

A ventilation controller keeps a reading from each of its sensors, and can trust a reading for only
so long after it was sampled. Updating one takes processor time. refresh works out when to update
each sensor, on one processor, so that no reading goes stale and time is left for other work.

It tries two methods, and keeps the one that leaves more time free. *Deferring* samples each sensor
as late as it can. *Fixed periods* sample each sensor at regular times, by a *timetable* that gives it
a period and an offset within that period.

## Making a schedule
The input is a file, or standard input, with a line for each sensor. The line gives the sensor's
name, its *lifetime* and its *cost*. The lifetime is the number of ticks for which a sample can be
trusted, and the cost is the number of ticks of processor time that an update takes. A tick is any
unit of time that you choose.

    $ cat lab.txt
    # name          lifetime  cost
    hood-airflow          20     3
    duct-pressure         33     4
    room-pressure         50     6
    filter-drop          170     9

Build the program with `stet build`, which writes it to tmp/main, and then give it the file:

    $ tmp/main lab.txt
    Valid for 17000 ticks, with deferred updates.

    sensor         lifetime  cost  updates  greatest age
    hood-airflow         20     3     1000            20
    duct-pressure        33     4      600            33
    room-pressure        50     6      400            50
    filter-drop         170     9      111           170

    Every reading has its first sample by tick 25.
    Left for other work: 8201 ticks (48.24%).

    Deferring leaves 8201 ticks (48.24%), and holds at most 99 bookings at once.
    Fixed periods leave 6190 ticks (36.41%).

A sensor is sampled when its update is *released*, and the sample is shared when the update finishes.
A sensor with a shorter lifetime is more *urgent*, and its updates preempt those of the others. A
*booking* is an update that has been planned and not yet run.

An update for which no release can be found is a *miss*. The report then names its sensor, the *span*
of time that it had to run in, and the updates that were in its way:

    $ printf 'hood 4 1\nduct 8 2\nroom 12 3\n' | tmp/main
    No valid schedule was found.

    Deferring finds no release for room.
    Its next update needs 3 ticks between 11 and 16, and can have only 1.

    competing sensor  updates  first released  ticks taken
    hood                    2              12            2
    duct                    1              13            2

    Fixed periods find no release for room.

| Option | Meaning |
|-|-|
| `--ticks N` | The length of a run, or of a deferred round. It's at least the longest lifetime, and by default 100 times that. |
| `--window N` | The most future bookings to hold at once, by default 65536. With 0 you get fixed periods. |
| `--repeat` | Make a table that can be replayed round after round, for ever. |
| `--list` | Print `sensor release finish` for each update as it finishes, in place of the report. |
| `--by-release` | Print the same list with the earliest release first. It doesn't need `--list`. |

The exit code is 0 for a valid schedule, 1 if none was found, 2 for bad input, and 3 for lost output.

In the input, `#` always starts a comment, so no name can hold one, and `#1-hood 10 2` is skipped. A
comment is refused if it has anything but white space after a form feed or a vertical tab, since that
would look like a line of its own.

## A table that repeats for ever
With `--repeat`, the schedule is one round, and every update finishes within it. Updates are counted
for one round, and the greatest ages cover all rounds, including the join between two.

    $ tmp/main lab.txt --repeat --ticks 170
    Valid for ever, with deferred updates that repeat every 170 ticks.

    sensor         lifetime  cost  updates  greatest age
    hood-airflow         20     3       10            20
    duct-pressure        33     4        6            33
    room-pressure        50     6        4            50
    filter-drop         170     9        2           157

    Every reading has its first sample by tick 25.
    Left for other work: 74 ticks in 170 (43.52%).

    Deferring leaves 74 ticks in 170 (43.52%).
    Fixed periods leave 51 ticks in 140 (36.42%).

A deferred round is `--ticks` long, and a round of fixed periods is their longest period. You get
the one with the greater share of free ticks. Add `--by-release` for the table:

    $ tmp/main lab.txt --repeat --ticks 170 --by-release | head -6
    # repeats every 170 ticks
    hood-airflow 0 3
    duct-pressure 3 7
    room-pressure 7 13
    filter-drop 13 25
    hood-airflow 17 20

To replay it:
1. Take the round's length from the first line, since it needn't be `--ticks`.
2. In every round, sample each line's sensor and release its update at the first number. The lines
   are in that order, and filter-drop's above is released at 13, 183, 353 and so on.
3. Give each tick to the waiting update whose sensor is highest in the report. Each then finishes at
   its second number, when its sample can be shared.

## What's proved
These promises are proved for any number of sensors and any length of run. The proofs start from the
list of sensors that was read, and end at the numbers that the report is given.

- **No reading goes stale in a valid schedule.** Each is ready within one lifetime, every update
  finishes before the previous sample expires, and none is left unfinished.
- **The ages and the free time are exact.** An age counts from sampling, even if the update is
  preempted, and includes the sample that's in use when the run ends. The free time is the run's
  length less the cost of every update.
- **A table that's "Valid for ever" can be replayed** for any number of whole rounds, up to 10^18
  ticks. No reading goes stale, even across a join. Every round leaves exactly the reported ticks
  free, and from two rounds on the greatest ages are exactly the reported ones.
- **Fixed periods that fit keep every reading fresh in a run of any length.**
- **A deferred update is as late as the more urgent updates allow.** Released a tick later, it
  couldn't finish before the previous sample expired or the round ended. A sensor's first update has
  no sample to wait for, so it's as early as they allow.
- **A reported miss is real, and no other miss's span ends earlier,** even among the updates that
  hadn't been planned yet. In its span, the more urgent updates leave fewer ticks than it costs. The
  competitors' numbers are right, and their ticks account for the rest of the span.
- **The planner holds no more bookings than the window allows,** however long the run is.
- **If either method finds a schedule, you get one,** and it leaves at least as great a share of free
  time. A tie goes to deferring.
- **With up to 8 sensors and lifetimes up to 250, no timetable that's tried beats the one that's
  kept.** For a larger input, that's proved against each timetable in which every sensor after the
  first takes its longest period. [The limits](#which-fixed-periods-are-tried) say which are tried.
- **A `--by-release` list that's printed to its end has exactly the updates that the report
  measures.** Each comes once, with its true finish, and is released later than the one before. That's
  proved up to where each update is handed over to be printed.

**"No valid schedule was found" doesn't prove that there is none.** Neither method goes back to move
a more urgent update, so a sensor's lack of room is proved only with those where they were put.

Three things are also checked on every run, and the program stops, as a bug, if one fails. A schedule
has to pass a replay before it's called valid. Planning again to find a miss's competitors has to
find the same miss, and planning again for `--by-release` has to reach the end of the run.

## What's only tested
Most of these are compared with a model that goes a tick at a time, on up to 400 sensors.

- A modest window is enough, however many slow sensors there are, and so is every larger one. Its
  size changes no release or miss. The proofs would allow a planner that looked further ahead than it
  had to.
- For a larger input, the search for fixed periods finds more timetables than those that are proved.
- `--list` prints the same updates as `--by-release`.
- Choosing a reach (see below) or fixed periods, finding a miss's competitors and `--by-release`
  never crash. They come to an end, and so does the replay of fixed periods.
- The report's count of the most bookings held is right, and so is the step that hands the report
  each proved greatest age.
- The input is read correctly, and equal lifetimes are put in the right order. The report's text, the
  text of each line of a list and the exit codes are right.

Time and memory were measured by hand. With 300 sensors, ten million updates take about a second and
a megabyte. Tens of thousands of sensors work too, at 1 to 4 microseconds an update. With 300
sensors, `--repeat --list` took a megabyte for a round of a million ticks, and for one of four
billion. So did `--by-release`, even for an update that's preempted sixty million times under fixed
periods.

## Limits
**Without `--repeat`, "valid" covers only the ticks that it names.** Deferred updates drift, and a
heavy load can miss after hundreds of lifetimes, so set `--ticks` to as long as the schedule has to
last. Fixed periods last for ever, if each sensor is released at its offset in every period. Their
greatest ages may then be higher than a short run reports, but never higher than the lifetimes.

**The time left is for that run alone.** It leaves out the last updates that it doesn't need, so
a controller that keeps going has less, by an update or two of each sensor. Fixed periods that take
every tick can still show a few as left.

**Leave the window some room.** It has to hold all the updates that may preempt a long one, and
those of sensors that fall due together, as a round's last updates do. Slow sensors that fall due far
apart don't add up: a window of a few times the updates in the longest stretch without a free tick
will usually do. One that's only just enough gives the same schedule, but can take minutes in place
of seconds. If a run is slow, double `--window`. For example, `a 3 1`, `b 400000 65400` takes over a
minute, and 3 seconds with `--window 131072`.

**Where a round's last update misses, another `--ticks` may fit.** A sensor's last sample has to
last until its first update finishes in the next round, which can take one more update at the round's
end. `hood 11 2`, `duct 13 3`, `room 18 3` has no room for that in a round of 22 or 28 ticks, but
does in one of 24 or 30. Every round also begins with all the first updates, so a heavy load that can
be deferred in a run that stops may have no deferred round at all.

### Which fixed periods are tried
- **Each period is a multiple of the one before,** and each sensor takes the first ticks that more
  urgent ones leave. So `a 5 1`, `b 17 1`, `c 39 12` gets a table only with a `--ticks` that suits
  it, such as 60, although periods of 4, 15 and 20 would hold for ever.
- **The shortest period is over half of the longest that the most urgent sensor allows.** At most 256
  are tried, evenly spaced, so with lifetimes above about 500 ticks some are skipped. A very heavy
  load can then fit in milliseconds and not in microseconds: `a 9 2`, `b 10 4` has a schedule, and
  `a 9000 2000`, `b 10000 4000` has none.
- **With up to 8 sensors and lifetimes up to 250, every such timetable is tried.**
- **A larger input has a limit.** Each shortest period first gets the timetable in which every later
  sensor takes its longest period. Then 4,000,000 ÷ the number of sensors more are tried, shared
  equally among the shortest periods. They're tried with the longest periods first, shortening the
  least urgent sensor's before the others. That takes up to about a quarter of a second.

## For the next programmer
Start at `solve` in src/schedule.stet, which chooses between the methods and has the main claims.
`stet prove --thorough` proves them, and `stet test --thorough --scripts` runs the tests.

| Job | Modules in src/ |
|-|-|
| Read the input and print the result | main, sensors, problems, report, by_release |
| Plan deferred updates | deferral, pending, free_time, misses, earliest_miss, bookings |
| Choose a reach, and explain a miss | reach_search, conflict |
| Find fixed periods | periods, placing, fixed_releases |
| Replay a schedule, and measure it | processor, readings, rounds, deferred_replay, fixed_replay |
| Define the terms that claims use | rules, plans, timetable, timeline |
| Prove what a replay does | deferred_runs, fixed_runs, repeated_runs |

Each module's tests are beside it, the whole command's are in src/main.tests and src/command, and
the scripts in test/ run the built program. The model, src/model.tests, calls none of the
program's code.

The planner gives each update the last ticks before the previous sample expires, or the round ends,
that more urgent updates haven't taken. To keep the window short, it counts on a slow sensor's update
being released within some *reach* of when it's due. It checks that for each update, and starts again
with another reach if it was wrong or the window overfills.

The promises above rest on these facts, which are proved too:

- **Ranking** loses no sensor, and puts shorter lifetimes first.
- **The replay** gives each tick to the most urgent update that's waiting, and leaves it free only if
  none is. It records the true times of sampling and finishing, and passes just the runs that keep
  every reading fresh and finish every update.
- **Planning and replaying** come to an end without a crash, with any reach. They give a schedule
  that passes the replay, a miss or a full window, or find that the reach is too short.
- **A miss** is the earliest in every plan that follows each sensor to the end of the run or to its
  own miss. Its span runs from the previous update's finish to the expiry. For a round's last update,
  the span ends with the round, and begins no sooner than a release that would last long enough. An
  update that was released before the span competes if it takes a tick of it.
- **The planner** holds at most one more stretch of free time than it has bookings, and so does the
  one copy that it keeps to undo a step. It calls the window full only when looking one more tick
  ahead would overfill it. It plans on past the earliest miss only if its reach is shorter than the
  run so far, and then only until it has counted enough free ticks.
- **Fixed periods** never fail their replay, and leave the free time that was worked out for them. If
  no release is left out, the processor does exactly the same in each longest period.
- **The timetable that's kept** leaves the greatest share of free time among those that the promise
  covers, or places the most sensors if none fits. A tie goes to the longest first period, then the
  longest second, and so on. If none fits, the sensor that's named has no room beside the periods
  that the more urgent ones were given. No multiple of those would keep it fresh on the first ticks
  that they leave.
