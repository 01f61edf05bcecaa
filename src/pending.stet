// What the planner knows of the update that each sensor needs next.
import ./misses { UpdateKind }
import ./readings { Update }
import ./rounds { Ending }
import ./rules { first_finish }
import ./sensors { Sensor, Ticks, Time }

// A sensor's next update, which has to run in `earliest..due_by`.
pub data Pending {
  lifetime: Ticks,
  cost: Ticks,
  earliest: Time,
  due_by: Time?,  // It's none if there's nothing more to book.
  first_finish: Time = 0,
  previous_finish: Time = 0,
}

pub fn Pending.first(sensor: Sensor) -> Pending {
  Pending { lifetime: sensor.lifetime, cost: sensor.cost, earliest: 0, due_by: sensor.lifetime }
}

pub fn Pending.is_first(self) -> Bool { @earliest == 0 }

// Whether a planner with this reach counts on the sensor never to miss, nor to be released further
// ahead of its due time than that.
pub fn Pending.is_slow(self, reach: Ticks) -> Bool { @lifetime > reach }

// The earliest release that the planner looks for.
pub fn Pending.first_in_reach(self, reach: Ticks) -> Time {
  if @is_slow(reach) and not @is_first() and @due_by is some(due_by) {
    max(@earliest, due_by - reach)
  } else {
    @earliest
  }
}

// Moves on to the update after this one, which has just been booked.
pub inline fn Pending.follow(edit self, update: Update, horizon: Ticks, ending: Ending) {
  if @is_first() { @first_finish = update.finished_at }
  @previous_finish = update.finished_at
  @earliest = update.finished_at

  expiry = update.sampled_at + @lifetime
  replaced_at = horizon + @first_finish
  if ending is :repeats and horizon <= expiry < replaced_at {
    @earliest = max(@earliest, replaced_at - @lifetime)
    @due_by = horizon
  } else {
    @due_by = if expiry <= horizon { expiry } else { none }
  }
}

// Which of its sensor's updates this is, given that it's due.
pub fn Pending.kind(self, horizon: Ticks, ending: Ending) -> UpdateKind {
  if @is_first() { return :first }
  if ending is :repeats and @due_by == horizon { :last(lasts_until: @first_finish) } else { :next }
}
