// Fixed periods, which need no bookings. Each period is a multiple of all the more urgent ones, so
// an update meets the same preemptions every time, and can be given the same ticks in each period.
// That can fit a load that deferring can't, since deferred updates drift into each other's way.
import ./rounds { Ending, Share }
import ./sensors { Sensor, Sensors, Ticks, Time, max_ticks }
import ./timetable {
  Slot, can_follow, free_in, free_in_periods, free_repeats, free_tick_counts, is_free, is_timetable,
  has_longest_periods, first_difference, leads, needed_ticks, none_free, repeats_after, run_length,
  same_free, split_free, tick_repeats,
}

part proofs/periods, proofs/period_search

// `slots` is in order of rank. A failure has the slots of the sensors before the one with no room.
pub type Fit = fits(slots: List<Slot>, free: Share) | no_room(slots: List<Slot>)

// The sensors that share a period. Of the ticks that shorter periods leave in it, they have the
// first `used`, and `free` are left.
data Tier { period: Ticks, used: Time, free: Time }

const most_bases = 256

// The limit on the search for an input that isn't small. Each timetable counts as placing every
// sensor, and each shortest period gets an equal part.
const most_placements = 4_000_000

// Tries timetables for a range of shortest periods, and keeps the one that leaves the greatest
// share of its run free. A round's length doesn't depend on `horizon`. If none fits, it keeps the
// one that got furthest.
pub fn fit(sensors: Sensors, horizon: Ticks, ending: Ending) -> Fit {
  require sensors.all(sensor => sensor.lifetime <= horizon)
  claim is_right(result, sensors, horizon, ending)
  claim every other: List<Slot> {
    if is_always_tried(other, sensors) { is_no_worse(result, other, sensors, horizon, ending) }
  }

  first = sensors[0]
  longest = first.lifetime - first.cost
  proof first_slot_fits_alone(first)
  var best = Fit.no_room(slots: [])
  if longest < first.cost { return best }

  choices = longest.ceil_div(2)
  step = choices.ceil_div(most_bases)
  most_retries: Size? = if is_small(sensors) {
    none
  } else {
    most_placements / sensors.size / choices.ceil_div(step)
  }

  for shortening in 0..choices by step {
    invariant if shortening == 0 {
      best == :no_room(slots: [])
    } else {
      is_right(best, sensors, horizon, ending) and best.base() > longest - shortening
    }

    invariant every other: List<Slot> {
      if is_always_tried(other, sensors) and other[0].period > longest - shortening {
        is_no_worse(best, other, sensors, horizon, ending)
      }
    }

    proof nothing_is_skipped(first, step, shortening)
    base = longest - shortening
    if base < first.cost { break }

    slot = Slot { offset: 0, finish: first.cost, period: base }
    candidate = best_from(slot, sensors, most_retries, horizon, ending)
    proof either_is_no_worse(best, candidate, sensors, horizon, ending)
    if candidate.is_better_than(best) { best = candidate }
  }

  best
}

// The best timetable that begins with this slot. It tries the longest periods first, so the first
// of several that tie is the one to keep.
fn best_from(
  first: Slot,
  sensors: Sensors,
  most_retries: Size?,
  horizon: Ticks,
  ending: Ending,
) -> Fit {
  proved require can_follow([], sensors[0], first)
  claim is_right(result, sensors, horizon, ending) and result.base() == first.period
  claim every other: List<Slot> {
    if begins_with(other, first, sensors)
        and (most_retries is none or has_longest_periods(other, sensors, 1)) {
      is_no_worse(result, other, sensors, horizon, ending)
    }
  }

  var slots = place_all(sensors, [first]), retries = 0
  var best = measure(slots, sensors, horizon, ending)
  proof first_try_is_done(best, first, sensors, horizon, ending)
  while retries != most_retries and next_start(slots, proof_only(sensors)) is some(start) {
    // No timetable that comes before `slots` was skipped, and `best` is the best of those.
    invariant begins_with(slots, first, sensors) and best.base() == first.period
    invariant is_right(best, sensors, horizon, ending)
    invariant has_tried_as_far_as(slots, best, sensors, horizon, ending)

    spec before = slots
    slots = place_all(sensors, start)
    candidate = measure(slots, sensors, horizon, ending)
    proof next_try_is_done(before, start, best, candidate, sensors, horizon, ending)
    if candidate.is_better_than(best) { best = candidate }
    retries += 1
  }

  proof if retries != most_retries { last_try_is_done(slots, first, sensors) }
  best
}

// How the next timetable begins. The last sensor that can, other than the first, takes its next
// shorter period, and those after it are left to be placed again.
fn next_start(slots: [Slot], sensors: ProofOnly<List<Sensor>>) -> List<Slot>? {
  proved require is_timetable(slots, sensors) and slots.size > 0
  claim if result is some(start) {
    is_next_start(start, slots, sensors)
  } else {
    has_shortest_periods(slots, sensors, 1)
  }

  for rank in reverse 1..slots.size {
    invariant has_shortest_periods(slots, sensors, rank)

    period = slots[rank].period - slots[rank - 1].period
    proof next_shorter_period(slots, sensors, rank)
    if period >= slots[rank].finish { return slots[..rank] + [Slot { ..slots[rank], period }] }
  }

  none
}

fn measure(slots: [Slot], sensors: Sensors, horizon: Ticks, ending: Ending) -> Fit {
  proved require is_full(slots, sensors)
  claim is_right(result, sensors, horizon, ending) and result.slots() == slots

  if slots.size < sensors.size { return :no_room(slots: slots) }

  length = length_of(slots, horizon, ending)
  free = Share { ticks: length - busy_ticks(sensors, slots, length, ending), length }
  :fits(slots: slots, free: free)
}

// Whether every timetable has to be tried, however many there are.
pub fn is_small(sensors: [Sensor]) -> Bool {
  claim result == (sensors.size <= 8 and every sensor in sensors { sensor.lifetime <= 250 })

  sensors.size <= 8 and sensors.all(sensor => sensor.lifetime <= 250)
}

// How long a run of this timetable is. A round is its longest period.
pub fn length_of(slots: [Slot], horizon: Ticks, ending: Ending) -> Ticks {
  require not slots.is_empty()
  claim result == run_length(slots, horizon, ending)

  if ending is :repeats { slots[slots.size - 1].period } else { horizon }
}

// The shortest periods to try: every one in the upper half of those that the first sensor allows,
// or evenly spaced ones if that's more than 256.
pub spec fn is_tried(first: Sensor, base: Int) -> Bool {
  longest = first.lifetime - first.cost
  longest < 2 * base <= 2 * longest and (longest - base) % max((longest + 511) / 512, 1) == 0
}

// Whether no limit may leave this timetable out. For a small input, that's every one whose shortest
// period is tried. For any input, it's those where each later sensor has its longest period.
pub spec fn is_always_tried(slots: [Slot], sensors: Sensors) -> Bool {
  is_timetable(slots, sensors)
    and slots.size > 0
    and is_tried(sensors[0], slots[0].period)
    and (is_small(sensors) or has_longest_periods(slots, sensors, 1))
}

// Whether its slots keep their sensors fresh, and any sensor that it gives up on has no slot left.
pub spec fn is_right(fit: Fit, sensors: [Sensor], horizon: Ticks, ending: Ending) -> Bool {
  match fit {
    :fits(slots, free) => {
      slots.size == sensors.size
        and is_timetable(slots, sensors)
        and free.length == run_length(slots, horizon, ending)
        and free.ticks == free.length - needed_ticks(slots, sensors, free.length, ending)
    }
    :no_room(slots) => {
      slots.size < sensors.size
        and is_timetable(slots, sensors)
        and every slot: Slot { not can_follow(slots, sensors[slots.size], slot) }
    }
  }
}

// Of two that leave the same share, or give up on the same sensor, the one with the longer first
// period is better, then the longer second, and so on.
pub spec fn is_no_worse(
  fit: Fit,
  other: [Slot],
  sensors: [Sensor],
  horizon: Ticks,
  ending: Ending,
) -> Bool {
  match fit {
    :fits(slots, free) => {
      length = run_length(other, horizon, ending)
      left = length - needed_ticks(other, sensors, length, ending)
      other.size < sensors.size
        or free.ticks * length > left * free.length
        or (free.ticks * length == left * free.length and leads(slots, other))
    }
    :no_room(slots) => slots.size > other.size or (slots.size == other.size and leads(slots, other))
  }
}

fn Fit.is_better_than(self, best: Fit) -> Bool {
  match self {
    :fits(_, free) => not (best is :fits(_, most) and most.is_at_least(free))
    :no_room(slots) => best is :no_room(furthest) and slots.size > furthest.size
  }
}

// Gives the sensors after `start` their longest periods, until one has no room.
fn place_all(sensors: [Sensor], start: [Slot]) -> List<Slot> {
  proved require is_timetable(start, sensors) and start.size > 0
  claim is_completion(result, start, sensors)

  base = start[0].period
  var tiers: List<Tier> = [Tier { period: base, used: 0, free: base }], slots = List<Slot>()
  for rank, sensor in sensors {
    // The tiers count and find the ticks that the slots so far leave free.
    invariant stands_for(tiers, slots) and slots.size == rank and is_timetable(slots, sensors)
    invariant tiers[tiers.size - 1].period == (slots.last()?.period else base)
    invariant slots[..min(rank, start.size)] == start[..min(rank, start.size)]
    invariant has_longest_periods(slots, sensors, start.size)

    longest = start.get(rank)?.period else max_ticks
    proof if rank < start.size { prove can_follow(slots, sensor, start[rank]) }
    slot = place(edit tiers, sensor, longest, proof_only(slots)) else break
    slots.push(slot)
  }

  slots
}

// Gives the sensor the first ticks that are still free, and the longest period that keeps it fresh,
// up to `longest`.
fn place(
  edit tiers: List<Tier>,
  sensor: Sensor,
  longest: Ticks,
  slots: ProofOnly<List<Slot>>,
) -> Slot? {
  proved require stands_for(tiers, slots)
  spec shortest = (old tiers)[old tiers.size - 1].period
  claim if result is some(slot) {
    can_follow(slots, sensor, slot)
      and slot.period % shortest == 0
      and slot.period <= longest
      and stands_for(tiers, slots + [slot])
  }

  // If any slot would do, it finds that one, or the same with a longer period.
  claim every other: Slot {
    if can_follow(slots, sensor, other)
        and other.period % shortest == 0
        and other.period <= longest {
      result is some(slot) and (slot == other or slot.period > other.period)
    }
  }

  spec before = tiers
  prove every other: Slot {
    if can_follow(slots, sensor, other) and other.period % shortest == 0 {
      is_found_or_shorter(tiers, sensor, other)
    }
  } by {
    only_the_period_can_vary(tiers, slots, sensor, other)
  }

  last = tiers[tiers.size - 1]
  if sensor.cost > sensor.lifetime / last.period * last.free { return none }

  offset = nth_free_tick(tiers, 0)
  finish = nth_free_tick(tiers, sensor.cost - 1) + 1

  // A sample has to last for a whole period, and then until the next update finishes.
  multiple = min(sensor.lifetime - (finish - offset), longest) / last.period
  period = multiple * last.period
  if finish > period { return none }

  if multiple > 1 {
    tiers.push(Tier { period, used: 0, free: multiple * last.free })
  }

  edit tier = tiers[tiers.size - 1]
  tier.used += sensor.cost
  tier.free -= sensor.cost
  slot = Slot { offset, finish, period }
  proof {
    found_slot_can_follow(before, slots, sensor, slot, multiple)
    tiers_after_slot(before, slots, sensor, slot, multiple, tiers)
  }

  slot
}

// Counts from 0. Each tier skips its whole periods, and asks the tier below for the rest.
fn nth_free_tick(tiers: [Tier], n: Int) -> Time {
  claim result == nth_free(tiers, n)

  var time = 0, index = n
  for tier in reverse tiers {
    time += index / tier.free * tier.period
    index = tier.used + index % tier.free
  }

  time + index
}

// What a run's updates cost in all, without running them.
fn busy_ticks(sensors: [Sensor], slots: [Slot], horizon: Ticks, ending: Ending) -> Time {
  proved require slots.size == sensors.size
  claim result == needed_ticks(slots, sensors, horizon, ending)

  var busy = 0
  for rank, sensor in sensors {
    invariant busy == needed_ticks(slots[..rank], sensors, horizon, ending)

    first_expiry = slots[rank].offset + sensor.lifetime
    expiries = (horizon - first_expiry).floor_div(slots[rank].period) + 1
    updates = if ending is :repeats { horizon / slots[rank].period } else { 1 + expiries }
    busy += updates * sensor.cost
  }

  busy
}
