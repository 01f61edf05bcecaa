// Deferrable scheduling. Each update takes the last free ticks before the previous sample expires,
// once the more urgent updates have taken theirs, and is released at the first of those ticks. A
// sensor's first update has no sample to wait for, so it takes the first free ticks instead.
//
// Booking one sensor for the whole run and then the next would be simpler, but would keep every
// booking. So the planner moves in strides. In each, the most urgent sensor books up to a new edge.
// Its next update is still unbooked, and at worst will take the last `cost` free ticks before that
// edge, so the next sensor may book only up to where those begin, and so on down. Nothing can
// change before the last sensor's edge, so the releases there are handed out and forgotten.
import ./free_time { FreeTime }
import ./processor { Release }
import ./sensors { Rank, Sensor, Sensors, Ticks, Time, max_ticks, update_rate }

// Of the ticks in `earliest..expiry`, only `free_ticks` were left, which is less than the update's
// cost. `earliest` is when the sensor's previous update finished. For a first update it's 0, and
// `expiry` is one lifetime.
pub data Miss { rank: Rank, earliest: Time, expiry: Time, free_ticks: Time }

pub type Outcome = planned(most_held: Size) | missed(Miss) | window_full

// A sensor's next update. `expiry` is none if there's nothing more to book.
data Pending { lifetime: Ticks, cost: Ticks, earliest: Time, expiry: Time? }

fn Pending.is_first(self) -> Bool { @earliest == 0 }

// Books each sensor's first update, and one for every sample that expires by `horizon`. At most
// `window` of them are held at once.
pub type Planner {
  horizon: Ticks,
  window: Size,
  updates_per_tick: F64,
  pending: List<Pending>,
  free: FreeTime,
  edge: Time = 0,
  most_held: Size = 0,
  held: List<Release> = [],
  first_miss: Miss? = none,
}
  claim @free.horizon == @horizon

  // What it keeps is bounded by the window, however long the run. Each gap but the last ends at a
  // booking that's still held.
  claim @held.size <= @window and @free.gaps.size <= @held.size + 1
  claim every gap in @free.gaps {
    gap.end == @horizon or @held.any(release => release.at == gap.end)
  }

type WindowFull {}

pub fn Planner.new(sensors: Sensors, horizon: Ticks, window: Size) -> Planner {
  require sensors.all(sensor => sensor.lifetime <= horizon)

  pending = sensors.map(sensor => Pending {
    lifetime: sensor.lifetime,
    cost: sensor.cost,
    earliest: 0,
    expiry: sensor.lifetime,
  })

  updates_per_tick = update_rate(sensors)
  Planner { horizon, window, updates_per_tick, pending, free: FreeTime.new(horizon) }
}

// Takes one stride, and replaces `due` with the next releases, in order of time. Returns none if
// there are more to come.
//
// A sensor that misses books nothing more. The miss with the earliest expiry is the one returned,
// along with the last releases before that expiry.
pub fn Planner.advance(edit self, edit due: List<Release>) -> Outcome? {
  claim due.size <= @window

  due.clear()
  @edge = min(@edge + @stride(), @horizon)
  settled = @book_until(@edge) catch WindowFull { return :window_full }
  @most_held = max(@most_held, @held.size)

  end = @first_miss?.expiry else @horizon
  @take_releases_before(min(settled, end), edit due)
  if settled < end { return none }
  if @first_miss is some(miss) { :missed(miss) } else { :planned(@most_held) }
}

// How far to move the edge. A stride visits every sensor and every held booking, so it should book
// enough updates to pay for that, but it shrinks as the window fills. It never changes a release.
fn Planner.stride(self) -> Ticks {
  worthwhile = max(@pending.size, 64) + 8 * @held.size.isqrt()
  updates = max(min(worthwhile, (@window - @held.size) / 4), 1)
  (F64(updates) / @updates_per_tick).to_int_clamped(1, max_ticks)
}

// Books all that can be decided from the ticks before `edge`. Returns the time before which no
// later booking can reach.
fn Planner.book_until(edit self, edge: Time) -> Time {
  proved require edge <= @horizon

  var settled = edge
  for rank in 0..@pending.size {
    while @deadline_within(rank, settled) is some(deadline) { @book(rank, deadline) }

    next = @pending[rank]
    if next.expiry is not none {
      settled = @free.latest_room(next.earliest, settled, next.cost).start
    }
  }

  settled
}

// The time to book the sensor's next update back from, if the ticks before `settled` decide it.
fn Planner.deadline_within(self, rank: Rank, settled: Time) -> Time? {
  proved require settled <= @horizon

  next = @pending[rank]
  expiry = try next.expiry
  if next.is_first() and @free.earliest_finish(min(expiry, settled), next.cost) is some(finish) {
    return finish
  }

  if expiry <= settled { expiry } else { none }
}

fn Planner.book(edit self, rank: Rank, deadline: Time) {
  proved require deadline <= @horizon

  edit next = @pending[rank]
  room = @free.latest_room(next.earliest, deadline, next.cost)
  if room.found < next.cost {
    next.expiry = none
    @note_miss(Miss { rank, earliest: next.earliest, expiry: deadline, free_ticks: room.found })
    return
  }

  if @held.size >= @window { fail WindowFull {} }
  @held.push(Release { at: room.start, rank })
  next.earliest = @free.book(room, proof_only(rank))
  next_expiry = room.start + next.lifetime
  next.expiry = if next_expiry <= @horizon { next_expiry } else { none }
}

fn Planner.note_miss(edit self, miss: Miss) {
  if @first_miss is some(first) and (first.expiry, first.rank) < (miss.expiry, miss.rank) { return }
  @first_miss = miss
}

// Moves the releases before `time` from the window to `due`, in order of time.
fn Planner.take_releases_before(edit self, time: Time, edit due: List<Release>) {
  proved require due.is_empty()
  claim due.size <= @window

  for i, release in @held {
    invariant due == @held[..i].filter(each => each.at < time)

    if release.at < time { due.push(release) }
  }

  due.sort_by_int(release => release.at)
  @held.retain(release => release.at >= time)
  @free.forget_before(time)
  proof pigeonhole(@free.gaps, gap => gap.end, @held.map(release => release.at) + [@horizon])
}
