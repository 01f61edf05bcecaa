// Why no update runs outside its slot: the more urgent ones stay in theirs, which leaves it enough.
part of fixed_runs

spec fn is_in_slots(run: Processor, slots: [Slot], until: Int) -> Bool {
  every tick in 0..until {
    owner = run.timeline.owner(tick)
    owner == idle or (slots.get(owner) is some(slot) and slot.covers(tick))
  }
}

// Each period's slot is like the first one's.
proof fn slot_repeats(urgent: [Slot], sensor: Sensor, slot: Slot, at: Time) {
  require can_follow(urgent, sensor, slot), at % slot.period == slot.offset

  spec end = at + slot.length()
  claim free_in(urgent, at, end) == sensor.cost and is_free(urgent, end - 1)
  claim every tick in at..end { slot.covers(tick) }

  shift = at / slot.period * slot.period
  tick_repeats(urgent, shift, slot.finish - 1)
}

proof fn has_only_free_ticks(
  timeline: Timeline,
  rank: Rank,
  urgent: [Slot],
  from: Int,
  until: Int,
) {
  require every tick in from..until {
    if timeline.owner(tick) == rank { is_free(urgent, tick) }
  }

  decreases until - from
  claim timeline.ticks_of(rank, from, until) <= free_in(urgent, from, until)

  if from < until { has_only_free_ticks(timeline, rank, urgent, from, until - 1) }
}

// No update is still waiting once its slot is over.
proof fn is_done_after_slot(
  run: Processor,
  slots: [Slot],
  sensors: [Sensor],
  release: Release,
  time: Time,
) {
  require follows(run, slots, sensors), is_in_slots(run, slots, time), time <= run.now
  require run.is_waiting(release, time)
  claim time < release.at + slots[release.rank].length()

  (at, rank) = (release.at, release.rank)
  end = at + slots[rank].length()
  slot_repeats(slots[..rank], sensors[rank], slots[rank], at)
  if end <= time {
    prove every tick in at..end {
      if is_free(slots[..rank], tick) { run.timeline.owner(tick) == rank }
    } by {
      split_ticks(run.timeline, rank, at, tick, time)
      runs_the_most_urgent(run, release, tick)
    }

    // So it had every free tick of its slot, which is its whole cost.
    prove run.timeline.ticks_of(rank, at, end) >= sensors[rank].cost
  }
}

proof fn stays_in_slots(run: Processor, slots: [Slot], sensors: [Sensor], until: Time) {
  require follows(run, slots, sensors), until <= run.now
  decreases until
  claim is_in_slots(run, slots, until)

  if until > 0 {
    tick = until - 1
    rank = run.timeline.owner(tick)
    stays_in_slots(run, slots, sensors, tick)
    if rank != idle {
      runs_only_what_waits(run, tick)
      release = run.releases.first_where(each => each.rank == rank and run.is_waiting(each, tick))
        else never
      is_done_after_slot(run, slots, sensors, release, tick)
      slot_repeats(slots[..rank], sensors[rank], slots[rank], release.at)
    }
  }
}

spec fn release_in_period(slot: Slot, tick: Int) -> Int {
  tick / slot.period * slot.period + slot.offset
}

// Whether each of these ticks that a more urgent slot covers went to the most urgent such slot.
spec fn gives_way(run: Processor, slots: [Slot], rank: Int, from: Int, until: Int) -> Bool {
  every tick in from..until {
    if slot_at(slots, tick) < rank { run.timeline.owner(tick) <= slot_at(slots, tick) }
  }
}

proof fn slot_is_used(run: Processor, slots: [Slot], sensors: [Sensor], tick: Time) {
  require follows(run, slots, sensors), tick < run.now

  spec rank = slot_at(slots, tick)

  require rank != idle

  spec at = release_in_period(slots[rank], tick)

  require run.releases.has(Release { at, rank }), gives_way(run, slots, rank, at, tick)

  claim run.timeline.owner(tick) <= rank

  (slot, urgent) = (slots[rank], slots[..rank])
  slot_repeats(urgent, sensors[rank], slot, at)
  has_only_free_ticks(run.timeline, rank, urgent, at, tick)
  split_free(urgent, at, tick, at + slot.length())
  runs_the_most_urgent(run, Release { at, rank }, tick)
}

proof fn starts_on_a_free_tick(slots: [Slot], sensors: [Sensor], release: Release) {
  require is_timetable(slots, sensors), is_on_time(release, slots)

  spec slot = slots[release.rank]
  claim is_free(slots[..release.rank], release.at) and slot.covers(release.at)

  periods = release.at / slot.period
  tick_repeats(slots[..release.rank], periods * slot.period, slot.offset)
}

// No more urgent slot spans a release, so only the releases that come after it matter.
proof fn gives_way_to_slots(
  run: Processor,
  slots: [Slot],
  sensors: [Sensor],
  own: Release,
  until: Time,
) {
  require follows(run, slots, sensors), is_on_time(own, slots), until <= run.now
  require every release: Release {
    if is_on_time(release, slots) and release.rank < own.rank and own.at < release.at < until {
      run.releases.has(release)
    }
  }

  decreases until
  claim gives_way(run, slots, own.rank, own.at, until)

  if own.at < until {
    tick = until - 1
    rank = slot_at(slots, tick)
    gives_way_to_slots(run, slots, sensors, own, tick)
    if rank < own.rank {
      starts_on_a_free_tick(slots, sensors, own)
      slot_is_used(run, slots, sensors, tick)
    }
  }
}

proof fn finishes_in_its_slot(run: Processor, slots: [Slot], sensors: [Sensor], rank: Rank) {
  require follows(run, slots, sensors), rank < slots.size

  spec reading = run.readings[rank]
  spec length = slots[rank].length()
  claim every update in reading.history { update.finished_at <= update.sampled_at + length }
  claim if reading.ticks_needed > 0 {
    run.releases.has(Release { at: reading.next_sampled_at, rank })
      and reading.next_sampled_at <= run.now < reading.next_sampled_at + length
  }

  prove is_true_record(reading, rank, run.timeline, run.now)
  stays_in_slots(run, slots, sensors, run.now)
  prove every update in reading.history { update.finished_at <= update.sampled_at + length } by {
    last = update.finished_at - 1
    is_done_after_slot(run, slots, sensors, Release { at: update.sampled_at, rank }, last)
  }

  if reading.ticks_needed > 0 {
    is_done_after_slot(run, slots, sensors, Release { at: reading.next_sampled_at, rank }, run.now)
  }
}

// Whether the updates were sampled at just the slot's times, up to `last`.
spec fn has_each_time(history: [Update], slot: Slot, last: Int) -> Bool {
  slot.offset < slot.period
    and (every j in 0..history.size {
      every i in 0..j { history[i].sampled_at < history[j].sampled_at }
    })
    and (every update in history {
      update.sampled_at % slot.period == slot.offset and update.sampled_at <= last
    })
    and every time in 0..=last {
      if time % slot.period == slot.offset {
        any update in history { update.sampled_at == time }
      }
    }
}

// So update i has the slot of period i, if there's one by then.
proof fn nth_sample(history: [Update], slot: Slot, last: Time, i: Int) {
  require has_each_time(history, slot, last), 0 <= i <= history.size
  decreases i

  spec time = slot.offset + i * slot.period
  claim if i < history.size { history[i].sampled_at == time } else { time > last }

  if i > 0 { nth_sample(history, slot, last, i - 1) }
  multiples_repeat([slot], slot.period, i)
  remainder_repeats(slot.offset, i * slot.period, slot.period)
  if i < history.size {
    if i > 0 {
      a_period_apart(history[i - 1].sampled_at, history[i].sampled_at, slot.period)
    }

    prove time <= history[i].sampled_at
  }

  if time <= last {
    j = history.find_where(update => update.sampled_at == time) else never
    prove j >= i
  }
}

proof fn reading_stays_fresh(
  run: Processor,
  slots: [Slot],
  sensors: [Sensor],
  rank: Rank,
  ending: Ending,
) {
  require follows(run, slots, sensors), rank < slots.size
  require can_end_at(slots[rank], sensors[rank], run.now, ending)
  require has_needed_releases(run, slots, sensors, ending)

  spec reading = run.readings[rank]
  claim reading.ticks_needed == 0
    and is_kept_fresh(reading.history, reading.lifetime, reading.in_use_until(run.now, ending))
  claim reading.ticks_used
    == needed_updates(slots[rank], sensors[rank], run.now, ending) * sensors[rank].cost

  (slot, sensor, history) = (slots[rank], sensors[rank], reading.history)
  last = latest_needed(slot, sensor, run.now, ending)
  finishes_in_its_slot(run, slots, sensors, rank)
  prove every update in history {
    update.sampled_at % slot.period == slot.offset and update.sampled_at <= last
  } by {
    prove run.releases.has(Release { at: update.sampled_at, rank })
  }

  prove every time in 0..=last {
    if time % slot.period == slot.offset { was_sampled_at(reading, time) }
  } by {
    prove run.releases.has(Release { at: time, rank })
  }

  nth_sample(history, slot, last, history.size)

  prove history.size == needed_updates(slot, sensor, run.now, ending)
}
