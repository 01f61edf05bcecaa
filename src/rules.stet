// What deferring has to come to, in terms of who has each tick. Only claims use this, and it knows
// nothing of strides, gaps or windows.
import ./misses { UpdateKind }
import ./readings { Update }
import ./rounds { Ending }
import ./sensors { Rank, Sensor, Ticks, Time, max_ticks }
import ./timeline { Timeline, is_during, is_in_order, no_ticks, only_ticks_left, split_ticks }

// When the sensor's latest sample expires. Before the first, it has one lifetime.
pub spec fn next_expiry(sensor: Sensor, updates: [Update]) -> Int {
  (updates.last()?.sampled_at else 0) + sensor.lifetime
}

pub spec fn last_finish(updates: [Update]) -> Int { updates.last()?.finished_at else 0 }

pub spec fn first_finish(updates: [Update]) -> Time { updates.first()?.finished_at else 0 }

// The last sample has to outlast a run that stops. In a round, it has to last until the first
// update finishes again.
pub spec fn needed_until(updates: [Update], horizon: Int, ending: Ending) -> Int {
  if ending is :repeats { horizon + first_finish(updates) } else { horizon + 1 }
}

// When the sensor's next update has to be finished, or none if it needs no more.
pub spec fn next_due(sensor: Sensor, updates: [Update], horizon: Int, ending: Ending) -> Int? {
  expiry = next_expiry(sensor, updates)
  if updates.size > 0 and expiry >= needed_until(updates, horizon, ending) { return none }
  min(expiry, horizon)
}

// Whether the sensor's next update, if it needs one, is the last of a round.
pub spec fn is_last_next(sensor: Sensor, updates: [Update], horizon: Int, ending: Ending) -> Bool {
  ending is :repeats and updates.size > 0 and next_expiry(sensor, updates) >= horizon
}

pub spec fn next_kind(
  sensor: Sensor,
  updates: [Update],
  horizon: Int,
  ending: Ending,
) -> UpdateKind {
  if updates.is_empty() { return :first }
  if not is_last_next(sensor, updates, horizon, ending) { return :next }
  :last(lasts_until: first_finish(updates))
}

// An update comes after the previous one, and a last update's sample has to last long enough.
pub spec fn earliest_release(
  sensor: Sensor,
  updates: [Update],
  horizon: Int,
  ending: Ending,
) -> Int {
  if not is_last_next(sensor, updates, horizon, ending) { return last_finish(updates) }
  max(last_finish(updates), needed_until(updates, horizon, ending) - sensor.lifetime)
}

// The release of the update that had begun by this time and not yet finished, if there is one.
pub spec fn under_way_at(updates: [Update], time: Int) -> Time? {
  updates.first_where(update => update.sampled_at < time < update.finished_at)?.sampled_at
}

// Whether these updates, and no others, had the sensor's ticks, and each began as it was released.
pub spec fn has_run(timeline: Timeline, rank: Int, sensor: Sensor, updates: [Update]) -> Bool {
  is_in_order(updates)
    and (every update in updates {
      timeline.ran(rank, sensor.cost, update) and timeline.owner(update.sampled_at) == rank
    })
    and every tick in 0..max_ticks {
      if timeline.owner(tick) == rank { is_during(updates, tick) }
    }
}

// Whether the first update is as early, and each later one as late, as the more urgent sensors
// allow. They have every tick before the first, and every tick from a finish to the expiry, or
// to the end of the round if that comes first. A round's last sample lasts as long as it's needed.
pub spec fn is_deferred(
  timeline: Timeline,
  rank: Int,
  sensor: Sensor,
  updates: [Update],
  horizon: Int,
  ending: Ending,
) -> Bool {
  has_run(timeline, rank, sensor, updates) and every i, update in updates {
    if i == 0 {
      update.finished_at <= sensor.lifetime and timeline.is_held_for(rank - 1, 0, update.sampled_at)
    } else {
      expiry = updates[i - 1].sampled_at + sensor.lifetime
      expiry < needed_until(updates, horizon, ending)
        and update.finished_at <= min(expiry, horizon)
        and timeline.is_held_for(rank - 1, update.finished_at, min(expiry, horizon))
        and if ending is :repeats and expiry >= horizon {
          update.sampled_at + sensor.lifetime >= needed_until(updates, horizon, ending)
        }
    }
  }
}

// The same rule from the user's side: an update that was released any later couldn't have had its
// ticks before the previous sample expired or the round ended, even with every less urgent one out
// of its way.
pub proof fn no_later_release_would_do(
  timeline: Timeline,
  rank: Rank,
  sensor: Sensor,
  updates: [Update],
  horizon: Ticks,
  ending: Ending,
  i: Int,
  later: Int,
) {
  require is_deferred(timeline, rank, sensor, updates, horizon, ending), 0 < i < updates.size
  require later > updates[i].sampled_at

  spec due_by = min(updates[i - 1].sampled_at + sensor.lifetime, horizon)
  claim timeline.ticks_left_for(rank, later, due_by) < sensor.cost

  (start, finish) = (updates[i].sampled_at, updates[i].finished_at)
  only_ticks_left(timeline, rank, rank, later, due_by)
  if later <= due_by {
    no_ticks(timeline, rank, start, later)
    split_ticks(timeline, rank, start, later, due_by)
  }
}
