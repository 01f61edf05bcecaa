// Fixed periods, which need no bookings. Each period is a multiple of all the more urgent ones, so
// an update meets the same preemptions every time, and can be given the same ticks in each period.
// That can fit a load that deferring can't, since deferred updates drift into each other's way.
import ./sensors { Sensor, Sensors, Ticks, Time }
import ./timetable {
  Slot, can_follow, free_in, free_in_periods, free_repeats, free_tick_counts, is_free, is_timetable,
  needed_ticks, none_free, repeats_after, same_free, split_free, tick_repeats,
}

part proofs/periods

// `slots` is in order of rank. A failure has the slots of the sensors before the one with no room.
pub type Fit = fits(slots: List<Slot>, free_ticks: Time) | no_room(slots: List<Slot>)

// The sensors that share a period. Of the ticks that shorter periods leave in it, they have the
// first `used`, and `free` are left.
data Tier { period: Ticks, used: Time, free: Time }

const most_bases = 256

// Tries a range of shortest periods, and keeps the one that leaves the most free ticks before
// `horizon`. If none fits, it keeps the one that got furthest.
pub fn fit(sensors: Sensors, horizon: Ticks) -> Fit {
  require sensors.all(sensor => sensor.lifetime <= horizon)
  claim is_right(result, sensors, horizon)

  // None of those that are tried does better.
  claim every base: Ticks {
    if is_tried(sensors[0], base) and place_all(sensors, base) returns slots {
      is_no_worse(result, slots, sensors, horizon)
    }
  }

  // Anything under half of the longest would just be doubled.
  longest = sensors[0].lifetime - sensors[0].cost
  choices = max(longest, 0).ceil_div(2)
  step = max(choices.ceil_div(most_bases), 1)

  proof first_slot_fits_alone(sensors[0])
  var best = Fit.no_room(slots: [])
  for shortening in 0..choices by step {
    invariant shortening == 0 or is_right(best, sensors, horizon)
    invariant shortening > 0 or best == :no_room(slots: [])
    invariant every base: Ticks {
      if is_tried(sensors[0], base)
          and base > longest - shortening
          and place_all(sensors, base) returns slots {
        is_no_worse(best, slots, sensors, horizon)
      }
    }

    proof nothing_is_skipped(sensors[0], step, shortening)
    slots = place_all(sensors, longest - shortening)
    candidate: Fit = if slots.size < sensors.size {
      :no_room(slots: slots)
    } else {
      :fits(slots: slots, free_ticks: horizon - busy_ticks(sensors, slots, horizon))
    }

    if candidate.merit() > best.merit() { best = candidate }
  }

  best
}

// The shortest periods to try: every one in the upper half of those that the first sensor allows,
// or evenly spaced ones if that's more than 256.
pub spec fn is_tried(first: Sensor, base: Int) -> Bool {
  longest = first.lifetime - first.cost
  longest < 2 * base <= 2 * longest and (longest - base) % max((longest + 511) / 512, 1) == 0
}

// Whether its slots keep their sensors fresh, and any sensor that it gives up on has no slot left.
pub spec fn is_right(fit: Fit, sensors: [Sensor], horizon: Int) -> Bool {
  match fit {
    :fits(slots, free_ticks) => {
      slots.size == sensors.size
        and is_timetable(slots, sensors)
        and free_ticks == horizon - needed_ticks(slots, sensors, horizon)
    }
    :no_room(slots) => {
      slots.size < sensors.size
        and is_timetable(slots, sensors)
        and every slot: Slot { not can_follow(slots, sensors[slots.size], slot) }
    }
  }
}

pub spec fn is_no_worse(fit: Fit, other: [Slot], sensors: [Sensor], horizon: Int) -> Bool {
  match fit {
    :fits(_, free_ticks) => {
      other.size < sensors.size or free_ticks >= horizon - needed_ticks(other, sensors, horizon)
    }
    :no_room(slots) => slots.size >= other.size
  }
}

fn Fit.merit(self) -> (Int, Int) {
  match self {
    :fits(slots, free_ticks) => (slots.size, free_ticks)
    :no_room(slots) => (slots.size, 0)
  }
}

// Places sensors until one has no room. Every period is a multiple of `base`.
fn place_all(sensors: [Sensor], base: Ticks) -> List<Slot> {
  claim is_timetable(result, sensors)
  claim result.size == sensors.size or every slot: Slot {
    not (can_follow(result, sensors[result.size], slot)
      and slot.period % (result.last()?.period else base) == 0)
  }

  var tiers: List<Tier> = [Tier { period: base, used: 0, free: base }], slots = List<Slot>()
  for sensor in sensors {
    // The tiers count and find the ticks that the slots so far leave free.
    invariant stands_for(tiers, slots)
    invariant tiers[tiers.size - 1].period == (slots.last()?.period else base)

    slot = place(edit tiers, sensor, proof_only(slots)) else break
    slots.push(slot)
  }

  slots
}

// Gives the sensor the first ticks that are still free, and the longest period that keeps it fresh.
fn place(edit tiers: List<Tier>, sensor: Sensor, slots: ProofOnly<List<Slot>>) -> Slot? {
  proved require stands_for(tiers, slots)
  spec shortest = (old tiers)[old tiers.size - 1].period
  claim if result is some(slot) {
    can_follow(slots, sensor, slot) and stands_for(tiers, slots + [slot])
  }

  // If any slot would do, it finds one, with at least as long a period.
  claim every other: Slot {
    if can_follow(slots, sensor, other) and other.period % shortest == 0 {
      result is some(slot) and slot.period >= other.period
    }
  }

  spec before = tiers
  prove every other: Slot {
    if can_follow(slots, sensor, other) and other.period % shortest == 0 {
      is_within_reach(tiers, sensor, other)
    }
  } by {
    only_the_period_can_vary(tiers, slots, sensor, other)
  }

  last = tiers[tiers.size - 1]
  if sensor.cost > sensor.lifetime / last.period * last.free { return none }

  offset = nth_free_tick(tiers, 0)
  finish = nth_free_tick(tiers, sensor.cost - 1) + 1

  // A sample has to last for a whole period, and then until the next update finishes.
  multiple = (sensor.lifetime - (finish - offset)) / last.period
  period = multiple * last.period
  if finish > period { return none }

  if multiple > 1 {
    tiers.push(Tier { period, used: 0, free: multiple * last.free })
  }

  edit tier = tiers[tiers.size - 1]
  tier.used += sensor.cost
  tier.free -= sensor.cost
  slot = Slot { offset, finish, period }
  proof {
    found_slot_can_follow(before, slots, sensor, slot, multiple)
    tiers_after_slot(before, slots, sensor, slot, multiple, tiers)
  }

  slot
}

// Counts from 0. Each tier skips its whole periods, and asks the tier below for the rest.
fn nth_free_tick(tiers: [Tier], n: Int) -> Time {
  claim result == nth_free(tiers, n)

  var time = 0, index = n
  for tier in reverse tiers {
    time += index / tier.free * tier.period
    index = tier.used + index % tier.free
  }

  time + index
}

// What a run's updates cost in all, without running them.
fn busy_ticks(sensors: [Sensor], slots: [Slot], horizon: Ticks) -> Time {
  proved require slots.size == sensors.size
  claim result == needed_ticks(slots, sensors, horizon)

  var busy = 0
  for rank, sensor in sensors {
    invariant busy == needed_ticks(slots[..rank], sensors, horizon)

    first_expiry = slots[rank].offset + sensor.lifetime
    expiries = (horizon - first_expiry).floor_div(slots[rank].period) + 1
    busy += (1 + expiries) * sensor.cost
  }

  busy
}
