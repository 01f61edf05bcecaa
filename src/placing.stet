// Gives sensors their slots, one after another, without looking at the ticks one by one.
import ./sensors { Sensor, Ticks, Time, max_ticks }
import ./timetable {
  Slot, can_follow, free_in, free_in_periods, free_repeats, free_tick_counts, has_longest_periods,
  is_free, is_timetable, none_free, repeats_after, same_free, split_free, tick_repeats,
}

part proofs/placing

// The sensors that share a period. Of the ticks that shorter periods leave in it, they have the
// first `used`, and `free` are left.
data Tier { period: Ticks, used: Time, free: Time }

// Gives the sensors after `start` their longest periods, until one has no room.
pub fn place_all(sensors: [Sensor], start: [Slot]) -> List<Slot> {
  proved require is_timetable(start, sensors) and start.size > 0
  claim is_completion(result, start, sensors)

  shortest = start[0].period
  var tiers: List<Tier> = [Tier { period: shortest, used: 0, free: shortest }], slots = List<Slot>()
  for rank, sensor in sensors {
    // The tiers count and find the ticks that the slots so far leave free.
    invariant stands_for(tiers, slots) and slots.size == rank and is_timetable(slots, sensors)
    invariant tiers[tiers.size - 1].period == (slots.last()?.period else shortest)
    invariant slots[..min(rank, start.size)] == start[..min(rank, start.size)]
    invariant has_longest_periods(slots, sensors, start.size)

    // Later sensors need the tiers of those in `start`, and only placing them builds those. With
    // its own period as the cap, each gets the very slot that it has there.
    cap = start.get(rank)?.period else max_ticks
    proof if rank < start.size { prove can_follow(slots, sensor, start[rank]) }
    slot = place(edit tiers, sensor, cap, proof_only(slots)) else break
    slots.push(slot)
  }

  slots
}

// Whether it begins with `start`, and gives each later sensor that has room its longest period.
pub spec fn is_completion(slots: [Slot], start: [Slot], sensors: [Sensor]) -> Bool {
  is_full(slots, sensors)
    and start.size <= slots.size
    and slots[..start.size] == start
    and has_longest_periods(slots, sensors, start.size)
}

// Whether it has every sensor, or the next one has no room.
pub spec fn is_full(slots: [Slot], sensors: [Sensor]) -> Bool {
  is_timetable(slots, sensors)
    and (slots.size == sensors.size
      or every slot: Slot { not can_follow(slots, sensors[slots.size], slot) })
}

// Gives the sensor the first ticks that are still free, and the longest period that keeps it fresh,
// up to `cap`.
fn place(
  edit tiers: List<Tier>,
  sensor: Sensor,
  cap: Ticks,
  slots: ProofOnly<List<Slot>>,
) -> Slot? {
  proved require stands_for(tiers, slots)
  spec last_period = (old tiers)[old tiers.size - 1].period
  claim if result is some(slot) {
    can_follow(slots, sensor, slot)
      and slot.period % last_period == 0
      and slot.period <= cap
      and stands_for(tiers, slots + [slot])
  }

  // If any slot would do, it finds that one, or the same with a longer period.
  claim every other: Slot {
    if can_follow(slots, sensor, other)
        and other.period % last_period == 0
        and other.period <= cap {
      result is some(slot) and (slot == other or slot.period > other.period)
    }
  }

  spec before = tiers
  prove every other: Slot {
    if can_follow(slots, sensor, other) and other.period % last_period == 0 {
      is_found_or_shorter(tiers, sensor, other)
    }
  } by {
    only_the_period_can_vary(tiers, slots, sensor, other)
  }

  last = tiers[tiers.size - 1]
  if sensor.cost > sensor.lifetime / last.period * last.free { return none }

  offset = nth_free_tick(tiers, 0)
  finish = nth_free_tick(tiers, sensor.cost - 1) + 1

  // A sample has to last for a whole period, and then until the next update finishes.
  multiple = min(sensor.lifetime - (finish - offset), cap) / last.period
  period = multiple * last.period
  if finish > period { return none }

  if multiple > 1 {
    tiers.push(Tier { period, used: 0, free: multiple * last.free })
  }

  edit tier = tiers[tiers.size - 1]
  tier.used += sensor.cost
  tier.free -= sensor.cost
  slot = Slot { offset, finish, period }
  proof {
    found_slot_can_follow(before, slots, sensor, slot, multiple)
    tiers_after_slot(before, slots, sensor, slot, multiple, tiers)
  }

  slot
}

// Counts from 0. Each tier skips its whole periods, and asks the tier below for the rest.
fn nth_free_tick(tiers: [Tier], n: Int) -> Time {
  claim result == nth_free(tiers, n)

  var time = 0, index = n
  for tier in reverse tiers {
    time += index / tier.free * tier.period
    index = tier.used + index % tier.free
  }

  time + index
}
