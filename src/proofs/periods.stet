// Why the search leaves no timetable out. It goes through them as a dictionary would, but with the
// longest periods first.
part of periods

spec fn Fit.slots(self) -> [Slot] {
  match self {
    :fits(slots, _) | :no_room(slots) => slots
  }
}

spec fn Fit.shortest_period(self) -> Int { @slots().first()?.period else 0 }

spec fn begins_with(slots: [Slot], first: Slot, sensors: [Sensor]) -> Bool {
  is_timetable(slots, sensors) and slots.first() == first
}

spec fn has_shortest_periods(slots: [Slot], sensors: [Sensor], from: Int) -> Bool {
  slots.size <= sensors.size and every rank, slot in slots {
    every other: Slot {
      if rank >= from and can_follow(slots[..rank], sensors[rank], other) {
        other.period >= slot.period
      }
    }
  }
}

// Whether `start` is the first of these slots, with just the next shorter period for its last, and
// no later one could have had a shorter period.
spec fn is_next_start(start: [Slot], slots: [Slot], sensors: [Sensor]) -> Bool {
  rank = start.size - 1
  0 < rank < slots.size <= sensors.size
    and is_timetable(start, sensors)
    and start[..rank] == slots[..rank]
    and start[rank].period < slots[rank].period
    and has_shortest_periods(slots, sensors, start.size)
    and every other: Slot {
      if can_follow(slots[..rank], sensors[rank], other) and other.period < slots[rank].period {
        other.period <= start[rank].period
      }
    }
}

spec fn comes_after(other: [Slot], slots: [Slot]) -> Bool {
  first_difference(slots, other) is not none and leads(slots, other)
}

// Whether `best` wins a tie with each timetable that comes after `slots`, and is no worse than the
// rest. The one with the longest periods is among those.
spec fn has_tried_as_far_as(
  slots: [Slot],
  best: Fit,
  sensors: [Sensor],
  horizon: Ticks,
  ending: Ending,
) -> Bool {
  slots.size > 0 and every other: List<Slot> {
    if begins_with(other, slots[0], sensors) {
      is_settled(other, slots, best, sensors, horizon, ending)
    }
  }
}

spec fn is_settled(
  other: [Slot],
  slots: [Slot],
  best: Fit,
  sensors: [Sensor],
  horizon: Ticks,
  ending: Ending,
) -> Bool {
  if comes_after(other, slots) {
    leads(best.slots(), other) and not has_longest_periods(other, sensors, 1)
  } else {
    is_no_worse(best, other, sensors, horizon, ending)
  }
}

// The first sensor has a slot with any period from its cost to the rest of its lifetime.
proof fn first_slot_fits_alone(first: Sensor) {
  claim every slot: Slot {
    can_follow([], first, slot)
      == (slot.offset == 0
        and slot.finish == first.cost <= slot.period <= first.lifetime - first.cost)
  }
}

proof fn nothing_is_skipped(first: Sensor, step: Int, shortening: Int) {
  spec limit = first.lifetime - first.cost

  require step == max(limit.ceil_div(2).ceil_div(256), 1), 0 <= shortening, shortening % step == 0

  spec shortest = limit - shortening
  claim every skipped: Ticks {
    if shortest - step < skipped < shortest { not is_tried(first, skipped) }
  }
}

// After the same slots, a sensor has the same ticks, so only its period can differ.
proof fn has_same_ticks(urgent: [Slot], sensor: Sensor, a: Slot, b: Slot) {
  require can_follow(urgent, sensor, a), can_follow(urgent, sensor, b)
  claim a.offset == b.offset and a.finish == b.finish

  free_tick_counts(urgent, a.offset, b.offset)
  free_tick_counts(urgent, b.offset, a.offset)
  split_free(urgent, 0, a.offset, a.finish)
  free_tick_counts(urgent, a.finish - 1, b.finish)
  free_tick_counts(urgent, b.finish - 1, a.finish)
}

proof fn next_shorter_period(slots: [Slot], sensors: [Sensor], rank: Int) {
  require is_timetable(slots, sensors), 0 < rank < slots.size

  spec period = slots[rank].period - slots[rank - 1].period
  claim if period >= slots[rank].finish {
    can_follow(slots[..rank], sensors[rank], Slot { ..slots[rank], period })
  }

  claim every other: Slot {
    if can_follow(slots[..rank], sensors[rank], other) and other.period < slots[rank].period {
      slots[rank].finish <= other.period <= period
    }
  } by {
    has_same_ticks(slots[..rank], sensors[rank], slots[rank], other)
  }
}

proof fn differs_in_period(a: [Slot], b: [Slot], sensors: [Sensor]) {
  require is_timetable(a, sensors), is_timetable(b, sensors)
  claim if first_difference(a, b) is some(rank) {
    a[..rank] == b[..rank]
      and can_follow(a[..rank], sensors[rank], a[rank])
      and can_follow(a[..rank], sensors[rank], b[rank])
      and a[rank].period != b[rank].period
  }

  if first_difference(a, b) is some(rank) {
    has_same_ticks(a[..rank], sensors[rank], a[rank], b[rank])
  }
}

// The one that's kept is no worse than whatever either of them beats.
proof fn either_is_no_worse(
  best: Fit,
  next: Fit,
  sensors: [Sensor],
  horizon: Ticks,
  ending: Ending,
) {
  require is_right(next, sensors, horizon, ending)
  require best is :fits(_, _) or best.slots().size < sensors.size
  require best.slots().is_empty() or best.shortest_period() > next.shortest_period()

  spec kept = if next.is_better_than(best) { next } else { best }
  claim every other: List<Slot> {
    if is_no_worse(best, other, sensors, horizon, ending)
        or (is_no_worse(next, other, sensors, horizon, ending)
          and other.first()?.period == next.shortest_period()) {
      is_no_worse(kept, other, sensors, horizon, ending)
    }
  }
}

// Of the timetables that don't come before `start`, its completion is the first.
proof fn completion_is_first(
  fit: Fit,
  start: [Slot],
  other: [Slot],
  sensors: [Sensor],
  horizon: Ticks,
  ending: Ending,
) {
  spec slots = fit.slots()

  require is_right(fit, sensors, horizon, ending), is_completion(slots, start, sensors)
  require is_timetable(other, sensors), leads(start, other)

  claim leads(slots, other)
  claim comes_after(other, slots) or is_no_worse(fit, other, sensors, horizon, ending)

  differs_in_period(slots, other, sensors)
  if first_difference(slots, other) is none and other.size >= slots.size {
    prove other[..slots.size] == slots
  }
}

proof fn first_try_is_done(
  best: Fit,
  first: Slot,
  sensors: [Sensor],
  horizon: Ticks,
  ending: Ending,
) {
  spec slots = best.slots()

  require is_right(best, sensors, horizon, ending), is_completion(slots, [first], sensors)

  claim has_tried_as_far_as(slots, best, sensors, horizon, ending)

  prove every other: List<Slot> {
    if begins_with(other, slots[0], sensors) {
      is_settled(other, slots, best, sensors, horizon, ending)
    }
  } by {
    completion_is_first(best, [first], other, sensors, horizon, ending)
    differs_in_period(slots, other, sensors)
  }
}

// No timetable comes between one and the start of the next.
proof fn nothing_is_between(slots: [Slot], start: [Slot], other: [Slot], sensors: [Sensor]) {
  require is_timetable(slots, sensors), is_timetable(other, sensors)
  require is_next_start(start, slots, sensors), comes_after(other, slots)
  claim leads(start, other)

  differs_in_period(slots, other, sensors)
}

// What comes after the next timetable came after the previous one too.
proof fn order_is_kept(
  before: [Slot],
  start: [Slot],
  slots: [Slot],
  other: [Slot],
  sensors: [Sensor],
) {
  require is_next_start(start, before, sensors), is_completion(slots, start, sensors)
  require comes_after(other, slots)
  claim comes_after(other, before)
}

proof fn next_try_is_done(
  before: [Slot],
  start: [Slot],
  best: Fit,
  next: Fit,
  sensors: [Sensor],
  horizon: Ticks,
  ending: Ending,
) {
  spec slots = next.slots()
  spec kept = if next.is_better_than(best) { next } else { best }

  require is_timetable(before, sensors), has_tried_as_far_as(before, best, sensors, horizon, ending)
  require is_next_start(start, before, sensors), is_completion(slots, start, sensors)
  require is_right(best, sensors, horizon, ending), is_right(next, sensors, horizon, ending)

  claim has_tried_as_far_as(slots, kept, sensors, horizon, ending)

  prove every other: List<Slot> {
    if begins_with(other, slots[0], sensors) {
      is_settled(other, slots, kept, sensors, horizon, ending)
    }
  } by {
    if comes_after(other, slots) { order_is_kept(before, start, slots, other, sensors) }
    if comes_after(other, before) {
      // So it comes no sooner than the timetable that has just been tried.
      nothing_is_between(before, start, other, sensors)
      completion_is_first(next, start, other, sensors, horizon, ending)
    }
  }
}

proof fn last_try_is_done(slots: [Slot], first: Slot, sensors: [Sensor]) {
  require begins_with(slots, first, sensors), has_shortest_periods(slots, sensors, 1)
  claim every other: List<Slot> {
    if begins_with(other, first, sensors) { not comes_after(other, slots) }
  }
}
