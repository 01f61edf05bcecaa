// Fixed periods, which need no bookings. Each period is a multiple of all the more urgent ones, so
// an update meets the same preemptions every time, and can be given the same ticks in each period.
// That can fit a load that deferring can't, since deferred updates drift into each other's way.
import ./rounds { Ending, Share }
import ./sensors { Sensor, Sensors, Ticks, Time }
import ./timetable {
  Slot, can_follow, free_in, free_in_periods, free_repeats, free_tick_counts, is_free, is_timetable,
  needed_ticks, none_free, repeats_after, run_length, same_free, split_free, tick_repeats,
}

part proofs/periods

// `slots` is in order of rank. A failure has the slots of the sensors before the one with no room.
pub type Fit = fits(slots: List<Slot>, free: Share) | no_room(slots: List<Slot>)

// The sensors that share a period. Of the ticks that shorter periods leave in it, they have the
// first `used`, and `free` are left.
data Tier { period: Ticks, used: Time, free: Time }

const most_bases = 256

// Tries a range of shortest periods, and keeps the one that leaves the greatest share of its run
// free. A round's length doesn't depend on `horizon`. If none fits, it keeps the one that got
// furthest.
pub fn fit(sensors: Sensors, horizon: Ticks, ending: Ending) -> Fit {
  require sensors.all(sensor => sensor.lifetime <= horizon)
  claim is_right(result, sensors, horizon, ending)

  // For a small input, no timetable at all does better, if its shortest period is tried.
  claim if is_small(sensors) {
    every other: List<Slot> {
      if is_timetable(other, sensors) and other.size > 0 and is_tried(sensors[0], other[0].period) {
        is_no_worse(result, other, sensors, horizon, ending)
      }
    }
  }

  // None of those that are tried does better.
  claim every base: Ticks {
    if is_tried(sensors[0], base) and place_all(sensors, base) returns slots {
      is_no_worse(result, slots, sensors, horizon, ending)
    }
  }

  // Anything under half of the longest would just be doubled.
  longest = sensors[0].lifetime - sensors[0].cost
  choices = max(longest, 0).ceil_div(2)
  step = max(choices.ceil_div(most_bases), 1)

  proof first_slot_fits_alone(sensors[0])
  var best = Fit.no_room(slots: [])
  for shortening in 0..choices by step {
    invariant shortening == 0 or is_right(best, sensors, horizon, ending)
    invariant if best is :fits(slots, _) { (slots.first()?.period else 0) > longest - shortening }
    invariant shortening > 0 or best == :no_room(slots: [])
    invariant every base: Ticks {
      if is_tried(sensors[0], base)
          and base > longest - shortening
          and place_all(sensors, base) returns slots {
        is_no_worse(best, slots, sensors, horizon, ending)
      }
    }

    proof nothing_is_skipped(sensors[0], step, shortening)
    slots = place_all(sensors, longest - shortening)
    candidate: Fit = if slots.size < sensors.size {
      :no_room(slots: slots)
    } else {
      length = length_of(slots, horizon, ending)
      free = Share { ticks: length - busy_ticks(sensors, slots, length, ending), length }
      :fits(slots: slots, free: free)
    }

    if candidate.is_better_than(best) {
      proof if best is :fits(_, _) {
        better_is_no_worse(candidate, best, sensors, horizon, ending)
      }

      best = candidate
    }
  }

  best
}

pub fn is_small(sensors: [Sensor]) -> Bool {
  sensors.size <= 8 and sensors.all(sensor => sensor.lifetime <= 250)
}

// How long a run of this timetable is. A round is its longest period.
pub fn length_of(slots: [Slot], horizon: Ticks, ending: Ending) -> Ticks {
  require not slots.is_empty()
  claim result == run_length(slots, horizon, ending)

  if ending is :repeats { slots[slots.size - 1].period } else { horizon }
}

// The shortest periods to try: every one in the upper half of those that the first sensor allows,
// or evenly spaced ones if that's more than 256.
pub spec fn is_tried(first: Sensor, base: Int) -> Bool {
  longest = first.lifetime - first.cost
  longest < 2 * base <= 2 * longest and (longest - base) % max((longest + 511) / 512, 1) == 0
}

// Whether its slots keep their sensors fresh, and any sensor that it gives up on has no slot left.
pub spec fn is_right(fit: Fit, sensors: [Sensor], horizon: Ticks, ending: Ending) -> Bool {
  match fit {
    :fits(slots, free) => {
      slots.size == sensors.size
        and is_timetable(slots, sensors)
        and free.length == run_length(slots, horizon, ending)
        and free.ticks == free.length - needed_ticks(slots, sensors, free.length, ending)
    }
    :no_room(slots) => {
      slots.size < sensors.size
        and is_timetable(slots, sensors)
        and every slot: Slot { not can_follow(slots, sensors[slots.size], slot) }
    }
  }
}

// Of two that leave the same share, the one whose shortest period is longer is better.
pub spec fn is_no_worse(
  fit: Fit,
  other: [Slot],
  sensors: [Sensor],
  horizon: Ticks,
  ending: Ending,
) -> Bool {
  match fit {
    :fits(slots, free) => {
      length = run_length(other, horizon, ending)
      left = length - needed_ticks(other, sensors, length, ending)
      other.size < sensors.size
        or free.ticks * length > left * free.length
        or (free.ticks * length == left * free.length
          and (slots.first()?.period else 0) >= (other.first()?.period else 0))
    }
    :no_room(slots) => slots.size >= other.size
  }
}

fn Fit.is_better_than(self, best: Fit) -> Bool {
  match self {
    :fits(_, free) => not (best is :fits(_, most) and most.is_at_least(free))
    :no_room(slots) => best is :no_room(furthest) and slots.size > furthest.size
  }
}

// Places sensors until one has no room. Every period is a multiple of `base`.
fn place_all(sensors: [Sensor], base: Ticks) -> List<Slot> {
  claim is_timetable(result, sensors)
  claim if result.size > 0 and is_tried(sensors[0], base) { result[0].period == base }
  claim result.size == sensors.size or every slot: Slot {
    not (can_follow(result, sensors[result.size], slot)
      and slot.period % (result.last()?.period else base) == 0)
  }

  var tiers: List<Tier> = [Tier { period: base, used: 0, free: base }], slots = List<Slot>()
  for sensor in sensors {
    // The tiers count and find the ticks that the slots so far leave free.
    invariant stands_for(tiers, slots)
    invariant tiers[tiers.size - 1].period == (slots.last()?.period else base)

    slot = place(edit tiers, sensor, proof_only(slots)) else break
    slots.push(slot)
  }

  slots
}

// Gives the sensor the first ticks that are still free, and the longest period that keeps it fresh.
fn place(edit tiers: List<Tier>, sensor: Sensor, slots: ProofOnly<List<Slot>>) -> Slot? {
  proved require stands_for(tiers, slots)
  spec shortest = (old tiers)[old tiers.size - 1].period
  claim if result is some(slot) {
    can_follow(slots, sensor, slot)
      and slot.period % shortest == 0
      and stands_for(tiers, slots + [slot])
  }

  // If any slot would do, it finds one, with at least as long a period.
  claim every other: Slot {
    if can_follow(slots, sensor, other) and other.period % shortest == 0 {
      result is some(slot) and slot.period >= other.period
    }
  }

  spec before = tiers
  prove every other: Slot {
    if can_follow(slots, sensor, other) and other.period % shortest == 0 {
      is_within_reach(tiers, sensor, other)
    }
  } by {
    only_the_period_can_vary(tiers, slots, sensor, other)
  }

  last = tiers[tiers.size - 1]
  if sensor.cost > sensor.lifetime / last.period * last.free { return none }

  offset = nth_free_tick(tiers, 0)
  finish = nth_free_tick(tiers, sensor.cost - 1) + 1

  // A sample has to last for a whole period, and then until the next update finishes.
  multiple = (sensor.lifetime - (finish - offset)) / last.period
  period = multiple * last.period
  if finish > period { return none }

  if multiple > 1 {
    tiers.push(Tier { period, used: 0, free: multiple * last.free })
  }

  edit tier = tiers[tiers.size - 1]
  tier.used += sensor.cost
  tier.free -= sensor.cost
  slot = Slot { offset, finish, period }
  proof {
    found_slot_can_follow(before, slots, sensor, slot, multiple)
    tiers_after_slot(before, slots, sensor, slot, multiple, tiers)
  }

  slot
}

// Counts from 0. Each tier skips its whole periods, and asks the tier below for the rest.
fn nth_free_tick(tiers: [Tier], n: Int) -> Time {
  claim result == nth_free(tiers, n)

  var time = 0, index = n
  for tier in reverse tiers {
    time += index / tier.free * tier.period
    index = tier.used + index % tier.free
  }

  time + index
}

// What a run's updates cost in all, without running them.
fn busy_ticks(sensors: [Sensor], slots: [Slot], horizon: Ticks, ending: Ending) -> Time {
  proved require slots.size == sensors.size
  claim result == needed_ticks(slots, sensors, horizon, ending)

  var busy = 0
  for rank, sensor in sensors {
    invariant busy == needed_ticks(slots[..rank], sensors, horizon, ending)

    first_expiry = slots[rank].offset + sensor.lifetime
    expiries = (horizon - first_expiry).floor_div(slots[rank].period) + 1
    updates = if ending is :repeats { horizon / slots[rank].period } else { 1 + expiries }
    busy += updates * sensor.cost
  }

  busy
}
