// What deferring has to come to, in terms of who has each tick. Only claims use this, and it knows
// nothing of strides, gaps or windows.
import ./readings { Update }
import ./sensors { Rank, Sensor, Ticks, max_ticks }
import ./timeline { Timeline, is_during, is_in_order, no_ticks, only_ticks_left, split_ticks }

// When the sensor's next update has to be finished. The first has one lifetime.
pub spec fn next_expiry(sensor: Sensor, updates: [Update]) -> Int {
  (updates.last()?.sampled_at else 0) + sensor.lifetime
}

pub spec fn last_finish(updates: [Update]) -> Int { updates.last()?.finished_at else 0 }

// Whether these updates, and no others, had the sensor's ticks, and each began as it was released.
pub spec fn has_run(timeline: Timeline, rank: Int, sensor: Sensor, updates: [Update]) -> Bool {
  is_in_order(updates)
    and (every update in updates {
      timeline.ran(rank, sensor.cost, update) and timeline.owner(update.sampled_at) == rank
    })
    and every tick in 0..max_ticks {
      if timeline.owner(tick) == rank { is_during(updates, tick) }
    }
}

// Whether the first update is as early, and each later one as late, as the more urgent sensors
// allow. They have every tick before the first, and every tick from a finish to the expiry.
pub spec fn is_deferred(
  timeline: Timeline,
  rank: Int,
  sensor: Sensor,
  updates: [Update],
  horizon: Int,
) -> Bool {
  has_run(timeline, rank, sensor, updates) and every i, update in updates {
    if i == 0 {
      update.finished_at <= sensor.lifetime and timeline.is_held_for(rank - 1, 0, update.sampled_at)
    } else {
      expiry = updates[i - 1].sampled_at + sensor.lifetime
      update.finished_at <= expiry <= horizon
        and timeline.is_held_for(rank - 1, update.finished_at, expiry)
    }
  }
}

// The same rule from the user's side: an update that was released any later couldn't have had its
// ticks before the previous sample expired, even with every less urgent one out of its way.
pub proof fn no_later_release_would_do(
  timeline: Timeline,
  rank: Rank,
  sensor: Sensor,
  updates: [Update],
  horizon: Ticks,
  i: Int,
  later: Int,
) {
  require is_deferred(timeline, rank, sensor, updates, horizon), 0 < i < updates.size
  require later > updates[i].sampled_at

  spec expiry = updates[i - 1].sampled_at + sensor.lifetime
  claim timeline.ticks_left_for(rank, later, expiry) < sensor.cost

  (start, finish) = (updates[i].sampled_at, updates[i].finished_at)
  only_ticks_left(timeline, rank, rank, later, expiry)
  if later <= expiry {
    no_ticks(timeline, rank, start, later)
    split_ticks(timeline, rank, start, finish, expiry)
    split_ticks(timeline, rank, start, later, expiry)
  }
}
