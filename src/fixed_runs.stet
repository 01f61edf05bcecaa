// What the processor does with a timetable's releases, in a run of any length. This is all proof.
import ./processor {
  Processor, Release, is_true_record, runs_only_what_waits, runs_the_most_urgent, was_sampled_at,
}
import ./readings { Update, is_kept_fresh }
import ./rounds { Ending }
import ./sensors { Rank, Sensor, Time, is_ranked }
import ./timeline { Timeline, idle, split_ticks }
import ./timetable {
  Slot, a_period_apart, can_follow, free_in, is_free, is_timetable, multiples_repeat, needed_ticks,
  needed_updates, remainder_repeats, split_free, tick_repeats,
}

part proofs/fixed_runs

// Whether the processor has these sensors, and has been given releases only at their slots' times.
pub spec fn follows(run: Processor, slots: [Slot], sensors: [Sensor]) -> Bool {
  run.readings.size == slots.size == sensors.size
    and is_timetable(slots, sensors)
    and (every rank, reading in run.readings {
      reading.lifetime == sensors[rank].lifetime and reading.cost == sensors[rank].cost
    })
    and every release in run.releases { is_on_time(release, slots) }
}

pub spec fn is_on_time(release: Release, slots: [Slot]) -> Bool {
  slots.get(release.rank) is some(slot) and release.at % slot.period == slot.offset
}

// Whether it's the sensor's first release, or replaces a sample that expires by `horizon`. A round
// needs every release in it.
pub spec fn is_needed(
  release: Release,
  slots: [Slot],
  sensors: [Sensor],
  horizon: Int,
  ending: Ending,
) -> Bool {
  is_on_time(release, slots)
    and release.rank < sensors.size
    and release.at <= latest_needed(slots[release.rank], sensors[release.rank], horizon, ending)
}

pub spec fn latest_needed(slot: Slot, sensor: Sensor, horizon: Int, ending: Ending) -> Int {
  if ending is :repeats { horizon - 1 } else { horizon + slot.period - sensor.lifetime }
}

// Whether the processor was given just the releases that a run of its length needs.
pub spec fn has_needed_releases(
  run: Processor,
  slots: [Slot],
  sensors: [Sensor],
  ending: Ending,
) -> Bool {
  every release: Release {
    run.releases.has(release) == is_needed(release, slots, sensors, run.now, ending)
  }
}

// A run that stops has to try every sensor, and a round is a whole number of each period.
pub spec fn can_end_at(slot: Slot, sensor: Sensor, end: Int, ending: Ending) -> Bool {
  if ending is :repeats { end > 0 and end % slot.period == 0 } else { sensor.lifetime <= end }
}

// If no release is left out, each tick goes to the most urgent slot that covers it. So the run
// repeats exactly, for as long as it lasts.
pub proof fn repeats_exactly(run: Processor, slots: [Slot], sensors: [Sensor], until: Time) {
  require follows(run, slots, sensors), until <= run.now
  require every release: Release {
    if is_on_time(release, slots) and release.at < until { run.releases.has(release) }
  }

  decreases until
  claim every tick in 0..until { run.timeline.owner(tick) == slot_at(slots, tick) }

  if until > 0 {
    tick = until - 1
    repeats_exactly(run, slots, sensors, tick)
    stays_in_slots(run, slots, sensors, until)
    if slot_at(slots, tick) != idle { slot_is_used(run, slots, sensors, tick) }
  }
}

pub spec fn slot_at(slots: [Slot], tick: Int) -> Int {
  slots.find_where(slot => slot.covers(tick)) else idle
}

// However long the run is, the releases that it needs keep every reading fresh.
pub proof fn stays_fresh(run: Processor, slots: [Slot], sensors: [Sensor], ending: Ending) {
  require follows(run, slots, sensors)
  require every rank, slot in slots { can_end_at(slot, sensors[rank], run.now, ending) }
  require has_needed_releases(run, slots, sensors, ending)

  claim every reading in run.readings {
    reading.ticks_needed == 0
      and is_kept_fresh(reading.history, reading.lifetime, reading.in_use_until(run.now, ending))
  }

  claim run.free_ticks == run.now - needed_ticks(slots, sensors, run.now, ending)

  prove every rank, reading in run.readings {
    reading.ticks_needed == 0
      and is_kept_fresh(reading.history, reading.lifetime, reading.in_use_until(run.now, ending))
      and reading.ticks_used
        == needed_updates(slots[rank], sensors[rank], run.now, ending) * sensors[rank].cost
  } by {
    reading_stays_fresh(run, slots, sensors, rank, ending)
  }
}

// An update is never still under way when its sensor's next release comes.
pub proof fn is_ready_on_time(run: Processor, slots: [Slot], sensors: [Sensor], release: Release) {
  require follows(run, slots, sensors), is_on_time(release, slots)
  require release.at == run.now, not run.releases.has(release)
  claim run.readings[release.rank].ticks_needed == 0

  (reading, slot) = (run.readings[release.rank], slots[release.rank])
  finishes_in_its_slot(run, slots, sensors, release.rank)
  if reading.ticks_needed > 0 {
    a_period_apart(reading.next_sampled_at, release.at, slot.period)
  }
}

// Only a sensor's last two updates can finish before their slots are over.
pub proof fn takes_its_whole_slot(
  run: Processor,
  slots: [Slot],
  sensors: [Sensor],
  ending: Ending,
  rank: Rank,
  update: Update,
  later: Release,
) {
  require follows(run, slots, sensors), is_ranked(sensors)
  require has_needed_releases(run, slots, sensors, ending)
  require rank < slots.size, run.readings[rank].history.has(update)
  require run.releases.has(later), later.rank == rank
  require later.at >= update.sampled_at + 2 * slots[rank].period
  claim update.finished_at == update.sampled_at + slots[rank].length()

  (at, finish, urgent) = (update.sampled_at, update.finished_at, slots[..rank])
  end = at + slots[rank].length()
  prove is_true_record(run.readings[rank], rank, run.timeline, run.now)
  finishes_in_its_slot(run, slots, sensors, rank)

  // Whatever preempts it comes before its next update, and has no longer a lifetime. So if the run
  // needs the update after that one, it needs those too.
  prove every release: Release {
    if is_on_time(release, slots) and release.rank < rank and at < release.at < finish {
      run.releases.has(release)
    }
  }

  gives_way_to_slots(run, slots, sensors, Release { at, rank }, finish)
  slot_repeats(urgent, sensors[rank], slots[rank], at)
  has_only_free_ticks(run.timeline, rank, urgent, at, finish)
  split_free(urgent, at, finish, end)
}

// No two sensors are released at the same tick.
pub proof fn is_released_alone(slots: [Slot], sensors: [Sensor], a: Release, b: Release) {
  require is_timetable(slots, sensors), is_on_time(a, slots), is_on_time(b, slots)
  claim if a.at == b.at { a == b }

  starts_on_a_free_tick(slots, sensors, a)
  starts_on_a_free_tick(slots, sensors, b)
}
