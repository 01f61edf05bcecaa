// Fixed periods, which need no bookings. Each period is a multiple of all the more urgent ones, so
// an update meets the same preemptions every time, and can be given the same ticks in each period.
// That can fit a load that deferring can't, since deferred updates drift into each other's way.
// This searches among the periods, and placing.stet finds the ticks.
import ./placing { is_completion, is_full, place_all }
import ./rounds { Ending, Share }
import ./sensors { Sensor, Sensors, Ticks, Time }
import ./timetable {
  Slot, can_follow, first_difference, free_tick_counts, has_longest_periods, is_timetable, leads,
  needed_ticks, run_length, split_free,
}

part proofs/periods

// `slots` is in order of rank. A failure has the slots of the sensors before the one with no room.
pub type Fit = fits(slots: List<Slot>, free: Share) | no_room(slots: List<Slot>)

const most_shortest_periods = 256

// The limit on the search for an input that isn't small. Each timetable counts as placing every
// sensor, and each shortest period gets an equal part.
const most_placements = 4_000_000

// How many more timetables to try for a shortest period, after its first.
type Retries = unlimited | at_most(Size)

fn Retries.allows_another(self, done: Int) -> Bool {
  match self {
    :unlimited => true
    :at_most(limit) => done < limit
  }
}

// Tries timetables for a range of shortest periods, and keeps the one that leaves the greatest
// share of its run free. A round's length doesn't depend on `horizon`. If none fits, it keeps the
// one that got furthest.
pub fn fit(sensors: Sensors, horizon: Ticks, ending: Ending) -> Fit {
  require sensors.all(sensor => sensor.lifetime <= horizon)
  claim is_right(result, sensors, horizon, ending)
  claim every other: List<Slot> {
    if is_always_tried(other, sensors) { is_no_worse(result, other, sensors, horizon, ending) }
  }

  // The first sensor has the shortest period, which can be no longer than this.
  first = sensors[0]
  first_limit = first.lifetime - first.cost
  proof first_slot_fits_alone(first)
  var best = Fit.no_room(slots: [])
  if first_limit < first.cost { return best }

  choices = first_limit.ceil_div(2)
  step = choices.ceil_div(most_shortest_periods)
  retries: Retries = if is_small(sensors) {
    :unlimited
  } else {
    :at_most(most_placements / sensors.size / choices.ceil_div(step))
  }

  for shortening in 0..choices by step {
    invariant if shortening == 0 {
      best == :no_room(slots: [])
    } else {
      is_right(best, sensors, horizon, ending) and best.shortest_period() > first_limit - shortening
    }

    invariant every other: List<Slot> {
      if is_always_tried(other, sensors) and other[0].period > first_limit - shortening {
        is_no_worse(best, other, sensors, horizon, ending)
      }
    }

    proof nothing_is_skipped(first, step, shortening)
    shortest = first_limit - shortening
    if shortest < first.cost { break }

    slot = Slot { offset: 0, finish: first.cost, period: shortest }
    candidate = best_from(slot, sensors, retries, horizon, ending)
    proof either_is_no_worse(best, candidate, sensors, horizon, ending)
    if candidate.is_better_than(best) { best = candidate }
  }

  best
}

// The best timetable that begins with this slot. It tries the longest periods first, so the first
// of several that tie is the one to keep.
fn best_from(
  first: Slot,
  sensors: Sensors,
  retries: Retries,
  horizon: Ticks,
  ending: Ending,
) -> Fit {
  proved require can_follow([], sensors[0], first)
  claim is_right(result, sensors, horizon, ending) and result.shortest_period() == first.period
  claim every other: List<Slot> {
    if begins_with(other, first, sensors)
        and (retries is :unlimited or has_longest_periods(other, sensors, 1)) {
      is_no_worse(result, other, sensors, horizon, ending)
    }
  }

  var slots = place_all(sensors, [first]), done = 0
  var best = measure(slots, sensors, horizon, ending)
  proof first_try_is_done(best, first, sensors, horizon, ending)
  while retries.allows_another(done) and next_start(slots, proof_only(sensors)) is some(start) {
    invariant begins_with(slots, first, sensors) and best.shortest_period() == first.period

    // No timetable that comes before `slots` was skipped, and `best` is the best of those.
    invariant is_right(best, sensors, horizon, ending)
    invariant has_tried_as_far_as(slots, best, sensors, horizon, ending)

    spec before = slots
    slots = place_all(sensors, start)
    candidate = measure(slots, sensors, horizon, ending)
    proof next_try_is_done(before, start, best, candidate, sensors, horizon, ending)
    if candidate.is_better_than(best) { best = candidate }
    done += 1
  }

  proof if retries.allows_another(done) { last_try_is_done(slots, first, sensors) }
  best
}

// How the next timetable begins. The last sensor that can, other than the first, takes its next
// shorter period, and those after it are left to be placed again.
fn next_start(slots: [Slot], sensors: ProofOnly<List<Sensor>>) -> List<Slot>? {
  proved require is_timetable(slots, sensors) and slots.size > 0
  claim if result is some(start) {
    is_next_start(start, slots, sensors)
  } else {
    has_shortest_periods(slots, sensors, 1)
  }

  for rank in reverse 1..slots.size {
    invariant has_shortest_periods(slots, sensors, rank)

    period = slots[rank].period - slots[rank - 1].period
    proof next_shorter_period(slots, sensors, rank)
    if period >= slots[rank].finish { return slots[..rank] + [Slot { ..slots[rank], period }] }
  }

  none
}

fn measure(slots: [Slot], sensors: Sensors, horizon: Ticks, ending: Ending) -> Fit {
  proved require is_full(slots, sensors)
  claim is_right(result, sensors, horizon, ending) and result.slots() == slots

  if slots.size < sensors.size { return :no_room(slots: slots) }

  length = length_of(slots, horizon, ending)
  free = Share { ticks: length - busy_ticks(sensors, slots, length, ending), length }
  :fits(slots: slots, free: free)
}

// Whether every timetable has to be tried, however many there are.
pub fn is_small(sensors: [Sensor]) -> Bool {
  claim result == (sensors.size <= 8 and every sensor in sensors { sensor.lifetime <= 250 })

  sensors.size <= 8 and sensors.all(sensor => sensor.lifetime <= 250)
}

// How long a run of this timetable is. A round is its longest period.
pub fn length_of(slots: [Slot], horizon: Ticks, ending: Ending) -> Ticks {
  require not slots.is_empty()
  claim result == run_length(slots, horizon, ending)

  if ending is :repeats { slots[slots.size - 1].period } else { horizon }
}

// The shortest periods to try: every one in the upper half of those that the first sensor allows,
// or evenly spaced ones if that's more than 256. The number is written out so that a change to the
// search can't change what's claimed of it.
pub spec fn is_tried(first: Sensor, shortest: Int) -> Bool {
  limit = first.lifetime - first.cost
  step = max(limit.ceil_div(2).ceil_div(256), 1)
  limit < 2 * shortest <= 2 * limit and (limit - shortest) % step == 0
}

// Whether no limit may leave this timetable out. For a small input, that's every one whose shortest
// period is tried. For any input, it's those where each later sensor has its longest period.
pub spec fn is_always_tried(slots: [Slot], sensors: Sensors) -> Bool {
  is_timetable(slots, sensors)
    and slots.size > 0
    and is_tried(sensors[0], slots[0].period)
    and (is_small(sensors) or has_longest_periods(slots, sensors, 1))
}

// Whether its slots keep their sensors fresh, and any sensor that it gives up on has no slot left.
pub spec fn is_right(fit: Fit, sensors: [Sensor], horizon: Ticks, ending: Ending) -> Bool {
  match fit {
    :fits(slots, free) => {
      slots.size == sensors.size
        and is_timetable(slots, sensors)
        and free.length == run_length(slots, horizon, ending)
        and free.ticks == free.length - needed_ticks(slots, sensors, free.length, ending)
    }
    :no_room(slots) => {
      slots.size < sensors.size
        and is_timetable(slots, sensors)
        and every slot: Slot { not can_follow(slots, sensors[slots.size], slot) }
    }
  }
}

// Of two that leave the same share, or give up on the same sensor, the one with the longer first
// period is better, then the longer second, and so on.
pub spec fn is_no_worse(
  fit: Fit,
  other: [Slot],
  sensors: [Sensor],
  horizon: Ticks,
  ending: Ending,
) -> Bool {
  match fit {
    :fits(slots, free) => {
      length = run_length(other, horizon, ending)
      left = length - needed_ticks(other, sensors, length, ending)
      other.size < sensors.size
        or free.ticks * length > left * free.length
        or (free.ticks * length == left * free.length and leads(slots, other))
    }
    :no_room(slots) => slots.size > other.size or (slots.size == other.size and leads(slots, other))
  }
}

fn Fit.is_better_than(self, best: Fit) -> Bool {
  match self {
    :fits(_, free) => not (best is :fits(_, most) and most.is_at_least(free))
    :no_room(slots) => best is :no_room(furthest) and slots.size > furthest.size
  }
}

// What a run's updates cost in all, without running them.
fn busy_ticks(sensors: [Sensor], slots: [Slot], horizon: Ticks, ending: Ending) -> Time {
  proved require slots.size == sensors.size
  claim result == needed_ticks(slots, sensors, horizon, ending)

  var busy = 0
  for rank, sensor in sensors {
    invariant busy == needed_ticks(slots[..rank], sensors, horizon, ending)

    first_expiry = slots[rank].offset + sensor.lifetime
    expiries = (horizon - first_expiry).floor_div(slots[rank].period) + 1
    updates = if ending is :repeats { horizon / slots[rank].period } else { 1 + expiries }
    busy += updates * sensor.cost
  }

  busy
}
