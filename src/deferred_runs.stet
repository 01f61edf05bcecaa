// Why the processor, given only the releases, does in each tick what the planner booked. This
// is all proof.
import ./deferral { Planner }
import ./processor {
  Processor, Release, is_true_record, runs_only_what_waits, runs_the_most_urgent, was_sampled_at,
}
import ./readings { Update, is_kept_fresh }
import ./rounds { Ending }
import ./rules { has_run, is_deferred }
import ./sensors { Rank, Sensor, Ticks, Time, max_ticks }
import ./timeline { Timeline, idle, same_ticks, split_ticks }

// Whether the processor's sensors are the planner's, or the most urgent of them.
pub spec fn has_first_sensors(run: Processor, planner: Planner) -> Bool {
  run.readings.size <= planner.sensors.size and every rank, reading in run.readings {
    reading.lifetime == planner.sensors[rank].lifetime
      and reading.cost == planner.sensors[rank].cost
  }
}

// Whether the processor has had its sensors' releases since `from`, when none was under way.
pub spec fn is_replay_of(run: Processor, planner: Planner, from: Int) -> Bool {
  has_first_sensors(run, planner)
    and (from == 0 or planner.free.timeline.owner(from - 1) >= run.readings.size)
    and (every release in run.releases { planner.is_booked(release) and release.at >= from })
    and every release: Release {
      if planner.is_booked(release)
          and release.rank < run.readings.size
          and from <= release.at < run.now {
        run.releases.has(release)
      }
    }
}

pub spec fn runs_as_booked(run: Processor, planner: Planner, from: Int, until: Int) -> Bool {
  every tick in from..until {
    owner = planner.free.timeline.owner(tick)
    run.timeline.owner(tick) == if owner < run.readings.size { owner } else { idle }
  }
}

// An update that the processor runs is still booked to run, so nothing less urgent is.
proof fn plan_has_what_runs(run: Processor, planner: Planner, from: Time, tick: Time) {
  require is_replay_of(run, planner, from),
    runs_as_booked(run, planner, from, tick),
    from <= tick < run.now

  spec rank = run.timeline.owner(tick)

  require rank != idle

  claim planner.free.timeline.owner(tick) <= rank

  plan = planner.free.timeline
  runs_only_what_waits(run, tick)
  release =
    run.releases.first_where(each => each.rank == rank and run.is_waiting(each, tick)) else never
  prove has_run(plan, rank, planner.sensors[rank], planner.booked[rank])
  update = planner.booked[rank].first_where(each => each.sampled_at == release.at) else never
  same_ticks(run.timeline, rank, plan, rank, release.at, tick)
  if update.finished_at <= tick {
    split_ticks(plan, rank, release.at, update.finished_at, tick)
  }
}

// An update that's booked to run is waiting on the processor, so nothing less urgent runs.
proof fn runs_what_plan_has(run: Processor, planner: Planner, from: Time, tick: Time) {
  require is_replay_of(run, planner, from),
    runs_as_booked(run, planner, from, tick),
    from <= tick < run.now

  spec rank = planner.free.timeline.owner(tick)

  require rank < run.readings.size

  claim 0 <= rank and run.timeline.owner(tick) <= rank

  plan = planner.free.timeline
  prove 0 <= rank and has_run(plan, rank, planner.sensors[rank], planner.booked[rank])
  update =
    planner.booked[rank].first_where(each => each.sampled_at <= tick < each.finished_at) else never
  release = Release { at: update.sampled_at, rank }
  same_ticks(run.timeline, rank, plan, rank, release.at, tick)
  split_ticks(plan, rank, release.at, tick, update.finished_at)
  runs_the_most_urgent(run, release, tick)
}

pub proof fn replay_runs_as_booked(run: Processor, planner: Planner, from: Time, until: Time) {
  require is_replay_of(run, planner, from), until <= run.now
  decreases until
  claim runs_as_booked(run, planner, from, until)

  if from < until {
    tick = until - 1
    replay_runs_as_booked(run, planner, from, tick)
    if run.timeline.owner(tick) != idle { plan_has_what_runs(run, planner, from, tick) }
    if planner.free.timeline.owner(tick) < run.readings.size {
      runs_what_plan_has(run, planner, from, tick)
    }
  }
}

// An update is under way only if it's booked to finish later.
pub proof fn finishes_as_booked(run: Processor, planner: Planner, from: Time, rank: Rank) {
  require is_replay_of(run, planner, from), rank < run.readings.size

  spec reading = run.readings[rank]
  claim reading.ticks_needed == 0 or any update in planner.booked[rank] {
    update.sampled_at == reading.next_sampled_at <= run.now < update.finished_at
  }

  if reading.ticks_needed > 0 {
    (plan, start) = (planner.free.timeline, reading.next_sampled_at)
    prove has_run(plan, rank, planner.sensors[rank], planner.booked[rank])
    prove run.releases.has(Release { at: start, rank })
    update = planner.booked[rank].first_where(each => each.sampled_at == start) else never
    replay_runs_as_booked(run, planner, from, run.now)
    if update.finished_at <= run.now { split_ticks(plan, rank, start, update.finished_at, run.now) }
  }
}

// A sensor is never released while its previous update is under way.
proof fn ready_for_release(run: Processor, planner: Planner, from: Time, release: Release) {
  require is_replay_of(run, planner, from), release.rank < run.readings.size
  require planner.is_booked(release), release.at == run.now, not run.releases.has(release)
  claim run.readings[release.rank].ticks_needed == 0

  rank = release.rank
  finishes_as_booked(run, planner, from, rank)
  prove has_run(planner.free.timeline, rank, planner.sensors[rank], planner.booked[rank])
}

pub proof fn ready_for_next_release(run: Processor, planner: Planner) {
  require has_first_sensors(run, planner), run.readings.size == planner.sensors.size
  require run.releases.size < planner.handed_out.size
  require run.releases == planner.handed_out[..run.releases.size]

  spec next = planner.handed_out[run.releases.size]

  require run.now == next.at

  claim next.rank < run.readings.size and run.readings[next.rank].ticks_needed == 0

  ready_for_release(run, planner, 0, next)
}

spec fn is_whole_replay(run: Processor, planner: Planner) -> Bool {
  is_replay_of(run, planner, 0)
    and run.readings.size == planner.sensors.size
    and run.now == planner.horizon
}

proof fn same_timeline(run: Processor, planner: Planner) {
  require is_whole_replay(run, planner)
  claim every tick in 0..max_ticks {
    run.timeline.owner(tick) == planner.free.timeline.owner(tick)
  }

  replay_runs_as_booked(run, planner, 0, run.now)
}

// Two updates that start together in the same timeline also finish together.
proof fn same_finish(a: Timeline, b: Timeline, rank: Rank, cost: Int, x: Update, y: Update) {
  require every tick in 0..max_ticks { a.owner(tick) == b.owner(tick) }
  require a.ran(rank, cost, x), b.ran(rank, cost, y), x.sampled_at == y.sampled_at
  claim x == y

  (sooner, later) = (min(x.finished_at, y.finished_at), max(x.finished_at, y.finished_at))
  split_ticks(a, rank, x.sampled_at, sooner, later)
}

proof fn runs_booked_updates(run: Processor, planner: Planner, rank: Rank) {
  require is_whole_replay(run, planner), rank < run.readings.size

  spec reading = run.readings[rank]
  claim reading.ticks_needed == 0 and reading.history == planner.booked[rank]

  (plan, booked) = (planner.free.timeline, planner.booked[rank])
  same_timeline(run, planner)
  prove is_true_record(reading, rank, run.timeline, run.now)
  prove has_run(plan, rank, planner.sensors[rank], booked)
  finishes_as_booked(run, planner, 0, rank)

  prove every update in reading.history { booked.has(update) } by {
    prove run.releases.has(Release { at: update.sampled_at, rank })
    twin = booked.first_where(each => each.sampled_at == update.sampled_at) else never
    same_finish(run.timeline, plan, rank, reading.cost, update, twin)
  }

  prove every update in booked { reading.history.has(update) } by {
    prove planner.is_booked(Release { at: update.sampled_at, rank })
    prove was_sampled_at(reading, update.sampled_at)
  }

  same_members_sorted(reading.history, booked, (a, b) => a.sampled_at < b.sampled_at)
}

proof fn deferred_in_both(
  a: Timeline,
  b: Timeline,
  rank: Rank,
  sensor: Sensor,
  updates: [Update],
  horizon: Ticks,
  ending: Ending,
) {
  require every tick in 0..max_ticks { a.owner(tick) == b.owner(tick) }
  require is_deferred(a, rank, sensor, updates, horizon, ending)
  claim is_deferred(b, rank, sensor, updates, horizon, ending)
}

pub proof fn replay_is_valid(run: Processor, planner: Planner) {
  require has_first_sensors(run, planner), run.readings.size == planner.sensors.size
  require run.releases == planner.handed_out, run.now == planner.horizon
  require planner.needs_no_more(), planner.free.forgotten >= planner.horizon
  claim every rank, reading in run.readings {
    reading.ticks_needed == 0
      and reading.history == planner.booked[rank]
      and is_kept_fresh(
        reading.history,
        reading.lifetime,
        reading.in_use_until(run.now, planner.ending),
      )
      and is_deferred(
        run.timeline,
        rank,
        planner.sensors[rank],
        reading.history,
        run.now,
        planner.ending,
      )
  }

  same_timeline(run, planner)
  prove every rank, reading in run.readings {
    reading.ticks_needed == 0
      and reading.history == planner.booked[rank]
      and is_kept_fresh(
        reading.history,
        reading.lifetime,
        reading.in_use_until(run.now, planner.ending),
      )
      and is_deferred(
        run.timeline,
        rank,
        planner.sensors[rank],
        reading.history,
        run.now,
        planner.ending,
      )
  } by {
    (plan, sensor) = (planner.free.timeline, planner.sensors[rank])
    runs_booked_updates(run, planner, rank)
    deferred_in_both(
      plan, run.timeline, rank, sensor, reading.history, planner.horizon, planner.ending,
    )
  }
}
