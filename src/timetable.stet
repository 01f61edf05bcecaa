// What fixed periods have to come to. Only claims use these functions, and they know nothing of how
// the slots were found.
import ./rounds { Ending }
import ./sensors { Sensor, Ticks, Time }

// A sensor is released at `offset` and finishes by `finish`, and then the same in each period.
pub data Slot { offset: Time, finish: Time, period: Ticks }

pub spec fn Slot.length(self) -> Int { @finish - @offset }

pub spec fn Slot.covers(self, tick: Int) -> Bool { @offset <= tick % @period < @finish }

pub spec fn is_free(slots: [Slot], tick: Int) -> Bool {
  every slot in slots { not slot.covers(tick) }
}

pub spec fn free_in(slots: [Slot], from: Int, until: Int) -> Int {
  opaque

  decreases until - from
  claim 0 <= result <= max(until - from, 0)

  if until <= from {
    0
  } else {
    free_in(slots, from, until - 1) + Int(is_free(slots, until - 1))
  }
}

pub spec fn repeats_after(slots: [Slot], time: Int) -> Bool {
  every slot in slots { time % slot.period == 0 }
}

// Whether the slot gives the sensor the first ticks that the more urgent slots leave, and comes
// round again in time for the next update to finish before the sample expires.
pub spec fn can_follow(urgent: [Slot], sensor: Sensor, slot: Slot) -> Bool {
  slot.offset < slot.finish <= slot.period
    and slot.period + slot.finish <= slot.offset + sensor.lifetime
    and repeats_after(urgent, slot.period)
    and free_in(urgent, 0, slot.offset) == 0
    and free_in(urgent, slot.offset, slot.finish) == sensor.cost
    and is_free(urgent, slot.offset)
    and is_free(urgent, slot.finish - 1)
}

// Whether the slots suit the most urgent of these sensors.
pub spec fn is_timetable(slots: [Slot], sensors: [Sensor]) -> Bool {
  slots.size <= sensors.size
    and every rank, slot in slots { can_follow(slots[..rank], sensors[rank], slot) }
}

// Whether each sensor from this rank on has the longest period that the more urgent slots allow.
pub spec fn has_longest_periods(slots: [Slot], sensors: [Sensor], from: Int) -> Bool {
  slots.size <= sensors.size and every rank, slot in slots {
    every other: Slot {
      if rank >= from and can_follow(slots[..rank], sensors[rank], other) {
        other.period <= slot.period
      }
    }
  }
}

pub spec fn first_difference(a: [Slot], b: [Slot]) -> Int? {
  opaque

  claim if result is some(rank) { 0 <= rank < min(a.size, b.size) and a[rank] != b[rank] }
  claim every rank in 0..(result else min(a.size, b.size)) { a[rank] == b[rank] }

  range_list(0, min(a.size, b.size)).first_where(rank => a[rank] != b[rank])
}

// Whether `a` has the longer period where they first differ, if they do.
pub spec fn leads(a: [Slot], b: [Slot]) -> Bool {
  rank = first_difference(a, b) else return true
  a[rank].period > b[rank].period
}

// A round is the last slot's period, which is a multiple of all the others.
pub spec fn run_length(slots: [Slot], horizon: Ticks, ending: Ending) -> Ticks {
  if ending is :repeats and slots.last() is some(last) { last.period } else { horizon }
}

// A run that stops has the first update, and one for each sample that expires by its end. A round
// has one for each period.
pub spec fn needed_updates(slot: Slot, sensor: Sensor, horizon: Int, ending: Ending) -> Int {
  if ending is :repeats { return horizon / slot.period }
  2 + (horizon - slot.offset - sensor.lifetime).floor_div(slot.period)
}

pub spec fn needed_ticks(slots: [Slot], sensors: [Sensor], horizon: Int, ending: Ending) -> Int {
  slot = slots.last() else return 0
  sensor = sensors.get(slots.size - 1) else return 0
  needed_ticks(slots[..slots.size - 1], sensors, horizon, ending)
    + needed_updates(slot, sensor, horizon, ending) * sensor.cost
}

pub proof fn split_free(slots: [Slot], from: Int, middle: Int, until: Int) {
  require from <= middle <= until
  decreases until - middle
  claim free_in(slots, from, until) == free_in(slots, from, middle) + free_in(slots, middle, until)

  if middle < until { split_free(slots, from, middle, until - 1) }
}

pub proof fn none_free(slots: [Slot], from: Int, until: Int) {
  decreases until - from
  claim (free_in(slots, from, until) == 0) == every tick in from..until { not is_free(slots, tick) }

  if from < until { none_free(slots, from, until - 1) }
}

pub proof fn same_free(a: [Slot], b: [Slot], from: Int, until: Int) {
  require every tick in from..until { is_free(a, tick) == is_free(b, tick) }
  decreases until - from
  claim free_in(a, from, until) == free_in(b, from, until)

  if from < until { same_free(a, b, from, until - 1) }
}

// Each free tick has more free ticks before it than the last.
pub proof fn free_tick_counts(slots: [Slot], tick: Int, time: Int) {
  require 0 <= tick, 0 <= time, is_free(slots, tick)
  claim (tick < time) == (free_in(slots, 0, tick) < free_in(slots, 0, time))
}

pub proof fn remainder_repeats(tick: Int, shift: Int, period: Int) {
  require 0 <= tick, 0 <= shift, 0 < period, shift % period == 0
  claim (shift + tick) % period == tick % period
}

pub proof fn a_period_apart(a: Int, b: Int, period: Int) {
  require 0 <= a, 0 <= b, 0 < period, a % period == b % period
  claim if a < b { a + period <= b }
}

pub proof fn multiples_repeat(slots: [Slot], period: Int, count: Int) {
  require repeats_after(slots, period), 0 <= period, 0 <= count
  decreases count
  claim repeats_after(slots, count * period)

  if count > 0 { multiples_repeat(slots, period, count - 1) }
}

pub proof fn tick_repeats(slots: [Slot], shift: Int, tick: Int) {
  require repeats_after(slots, shift), 0 <= shift, 0 <= tick
  claim is_free(slots, shift + tick) == is_free(slots, tick)

  prove every slot in slots { slot.covers(shift + tick) == slot.covers(tick) } by {
    remainder_repeats(tick, shift, slot.period)
  }
}

pub proof fn free_repeats(slots: [Slot], shift: Int, from: Int, until: Int) {
  require repeats_after(slots, shift), 0 <= shift, 0 <= from
  decreases until - from
  claim free_in(slots, shift + from, shift + until) == free_in(slots, from, until)

  if from < until {
    free_repeats(slots, shift, from, until - 1)
    tick_repeats(slots, shift, until - 1)
  }
}

pub proof fn free_in_periods(slots: [Slot], period: Int, count: Int) {
  require repeats_after(slots, period), 0 <= period, 0 <= count
  decreases count
  claim free_in(slots, 0, count * period) == count * free_in(slots, 0, period)

  if count > 0 {
    free_in_periods(slots, period, count - 1)
    free_repeats(slots, period, 0, (count - 1) * period)
  }
}
