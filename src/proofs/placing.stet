// Why the tiers can stand for the slots, without a look at any tick.
part of placing

spec fn nth_free(tiers: [Tier], n: Int) -> Int {
  opaque
  tier = tiers.last() else return n
  if tier.free == 0 { return 0 }
  n / tier.free * tier.period + nth_free(tiers[..tiers.size - 1], tier.used + n % tier.free)
}

// Whether `tick` is free, with exactly n free ticks before it.
spec fn is_nth_free(slots: [Slot], n: Int, tick: Int) -> Bool {
  0 <= tick and is_free(slots, tick) and free_in(slots, 0, tick) == n
}

// Whether the last tier counts and finds the free ticks in one of its periods.
spec fn stands_for(tiers: [Tier], slots: [Slot]) -> Bool {
  last = tiers.last() else return false
  lower = tiers[..tiers.size - 1]
  repeats_after(slots, last.period)
    and (slots.is_empty() or slots.last()?.period == last.period)
    and free_in(slots, 0, last.period) == last.free
    and every n in 0..last.free { is_nth_free(slots, n, nth_free(lower, last.used + n)) }
}

proof fn finds_nth_free(tiers: [Tier], slots: [Slot], n: Int) {
  require stands_for(tiers, slots), 0 <= n

  spec last = tiers[tiers.size - 1]

  require last.free > 0

  claim is_nth_free(slots, n, nth_free(tiers, n))

  (periods, rest) = (n / last.free, n % last.free)
  within = nth_free(tiers[..tiers.size - 1], last.used + rest)
  shift = periods * last.period
  free_in_periods(slots, last.period, periods)
  tick_repeats(slots, shift, within)

  // After whole periods, the rest has as many free ticks as it did in the first.
  free_repeats(slots, shift, 0, within)
  split_free(slots, 0, shift, shift + within)
}

// Whether the slot has the ticks that `place` finds, and no longer a period.
spec fn is_found_or_shorter(tiers: [Tier], sensor: Sensor, slot: Slot) -> Bool {
  last = tiers.last() else return false
  sensor.cost <= sensor.lifetime / last.period * last.free
    and slot.offset == nth_free(tiers, 0)
    and slot.finish == nth_free(tiers, sensor.cost - 1) + 1
    and slot.period <= (sensor.lifetime - (slot.finish - slot.offset)) / last.period * last.period
}

proof fn only_the_period_can_vary(tiers: [Tier], slots: [Slot], sensor: Sensor, other: Slot) {
  require stands_for(tiers, slots), can_follow(slots, sensor, other)

  spec last = tiers[tiers.size - 1]

  require other.period % last.period == 0

  claim is_found_or_shorter(tiers, sensor, other)

  multiple = other.period / last.period
  free_in_periods(slots, last.period, multiple)
  split_free(slots, 0, other.offset, other.finish)
  split_free(slots, 0, other.finish, other.period)
  prove sensor.cost <= multiple * last.free and last.free > 0

  finds_nth_free(tiers, slots, 0)
  finds_nth_free(tiers, slots, sensor.cost - 1)
  free_tick_counts(slots, nth_free(tiers, 0), other.offset)
  free_tick_counts(slots, other.finish - 1, nth_free(tiers, sensor.cost - 1))
  free_tick_counts(slots, nth_free(tiers, sensor.cost - 1), other.finish - 1)
}

proof fn found_slot_can_follow(
  tiers: [Tier],
  slots: [Slot],
  sensor: Sensor,
  slot: Slot,
  multiple: Int,
) {
  require stands_for(tiers, slots)

  spec last = tiers[tiers.size - 1]

  require last.free > 0, slot.period == multiple * last.period
  require slot.offset == nth_free(tiers, 0), slot.finish == nth_free(tiers, sensor.cost - 1) + 1
  require slot.finish <= slot.period, slot.period + slot.finish <= slot.offset + sensor.lifetime

  claim can_follow(slots, sensor, slot)

  finds_nth_free(tiers, slots, sensor.cost - 1)
  free_tick_counts(slots, slot.offset, slot.finish)
  split_free(slots, 0, slot.offset, slot.finish)
}

// In the new slot's first period, it takes just the first `cost` free ticks.
proof fn free_after_slot(slots: [Slot], sensor: Sensor, slot: Slot, time: Int) {
  require can_follow(slots, sensor, slot), slot.finish <= time <= slot.period
  claim free_in(slots + [slot], 0, time) == free_in(slots, 0, time) - sensor.cost

  more = slots + [slot]
  none_free(slots, 0, slot.offset)
  none_free(more, 0, slot.finish)
  same_free(slots, more, slot.finish, time)
  split_free(more, 0, slot.finish, time)
}

proof fn nth_after_slot(slots: [Slot], sensor: Sensor, slot: Slot, n: Int, tick: Int) {
  require can_follow(slots, sensor, slot), is_nth_free(slots, sensor.cost + n, tick)
  require 0 <= n < free_in(slots, 0, slot.period) - sensor.cost
  claim is_nth_free(slots + [slot], n, tick)

  split_free(slots, 0, slot.offset, slot.finish)
  free_tick_counts(slots, tick, slot.finish)
  free_after_slot(slots, sensor, slot, tick)
}

proof fn tiers_after_slot(
  before: [Tier],
  slots: [Slot],
  sensor: Sensor,
  slot: Slot,
  multiple: Int,
  after: [Tier],
) {
  require stands_for(before, slots), can_follow(slots, sensor, slot), after.size > 0

  spec was = before[before.size - 1]
  spec last = after[after.size - 1]
  spec lower = after[..after.size - 1]

  require was.free > 0, multiple > 0, last.period == slot.period == multiple * was.period
  require last.free == multiple * was.free - sensor.cost
  require if multiple > 1 {
    lower == before and last.used == sensor.cost
  } else {
    lower == before[..before.size - 1] and last.used == was.used + sensor.cost
  }

  claim stands_for(after, slots + [slot])

  free_in_periods(slots, was.period, multiple)
  free_after_slot(slots, sensor, slot, slot.period)
  prove every n in 0..last.free {
    is_nth_free(slots + [slot], n, nth_free(lower, last.used + n))
  } by {
    finds_nth_free(before, slots, sensor.cost + n)
    nth_after_slot(slots, sensor, slot, n, nth_free(lower, last.used + n))
  }
}
