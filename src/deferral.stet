// Deferrable scheduling. Each update takes the last free ticks before the previous sample expires,
// once the more urgent updates have taken theirs, and is released at the first of those ticks. A
// sensor's first update has no sample to wait for, so it takes the first free ticks instead. In a
// round, its last update works back from the round's end.
//
// Booking one sensor for the whole run and then the next would be simpler, but would keep every
// booking. So the planner moves in strides. In each, the most urgent sensor books up to a new edge.
// Its next update is still unbooked, and at worst will take the last `cost` free ticks before that
// edge, so the next sensor may book only up to where those begin, and so on down. Nothing can
// change before the last sensor's edge, so the releases there are handed out and forgotten.
//
// That worst case adds up over hundreds of slow sensors, even if none is due for a long time, and
// only planning that far could rule it out. So a planner may be given a reach. It then counts on
// each sensor with a longer lifetime never to miss, nor to be released further ahead of its due
// time than that. It checks this as it books each update, and gives up if it was wrong.
// reach_search.stet chooses the reach, and earliest_miss.stet says when a miss can be relied on.
import ./earliest_miss { EarliestMiss, earlier, ticks_at_stake }
import ./free_time { FreeTime, Room }
import ./misses { Miss }
import ./pending { Pending }
import ./plans {
  Plan, agree, agree_behind_spare_ticks, agree_where_done, goes_on_from, is_due_no_sooner,
  is_earliest_miss, keeps_the_miss, misses_in_both,
}
import ./problems { Problem }
import ./processor { Release }
import ./readings { Update }
import ./rounds { Ending }
import ./rules { earliest_release, first_finish, is_deferred, last_finish, next_due }
import ./sensors { Rank, Sensor, Ticks, Time, max_ticks, update_rate }
import ./timeline { Timeline, are_ticks_left, idle, no_ticks, same_ticks, split_ticks }

part proofs/deferral, proofs/final_miss

// A planned update. No later booking can preempt it, so its finish is already known.
pub data Booking { release: Release, finish: Time }

pub spec fn Booking.update(self) -> Update {
  Update { sampled_at: @release.at, finished_at: @finish }
}

pub spec fn releases_of(bookings: [Booking]) -> [Release] {
  bookings.map(booking => booking.release)
}

pub type Setback = window_full | overreached

// If it gave up, the bookings that were handed out can't be relied on.
pub type Outcome = planned(most_held: Size) | missed(Miss) | gave_up(Setback)

// No lifetime is longer, so a planner with this reach counts on nothing.
pub const full_reach = max_ticks

// Books each sensor's first update, and one for every sample that expires by `horizon`, or before
// the next round would replace it. At most `window` of them are held at once.
pub type Planner {
  pub readonly horizon: Ticks,
  pub readonly window: Size,
  pub readonly ending: Ending,
  pub readonly reach: Ticks,
  updates_per_tick: F64,
  pending: List<Pending>,
  pub readonly free: FreeTime,
  pub readonly edge: Time = 0,
  most_held: Size = 0,
  pub readonly held: List<Booking> = [],
  earliest_miss: EarliestMiss? = none,

  // The sensors, and every update that each has booked.
  pub readonly sensors: ProofOnly<List<Sensor>>,
  pub readonly booked: ProofOnly<List<List<Update>>>,

  // The releases that `advance` has returned.
  pub readonly handed_out: ProofOnly<List<Release>> = proof_only([]),

  // The more urgent sensors will book nothing more before `edges[rank]`, and `rank` has booked
  // nothing after it. There's one more for the end of the list.
  edges: ProofOnly<List<Time>>,

  // Whether it has returned a miss, and so dropped the updates that were pending.
  pub readonly has_stopped: ProofOnly<Bool> = proof_only(false),
}
  claim @free.horizon == @horizon
  claim @pending.size == @sensors.size == @booked.size == @edges.size - 1

  // What it keeps is bounded by the window, however long the run. Each gap but the last ends at a
  // booking that's still held.
  claim @held.size <= @window and @free.gaps.size <= @held.size + 1
  claim every gap in @free.gaps {
    gap.end == @horizon or @held.any(booking => booking.release.at == gap.end)
  }

  // Every booking is as late as the more urgent ones allow, and a miss really had no room.
  claim every rank, sensor in @sensors {
    is_deferred(@free.timeline, rank, sensor, @booked[rank], @horizon, @ending)
  }
  claim if @earliest_miss is some(known) {
    @plan().has_miss(known.miss) and known.has_counted(@free.timeline)
  }

  // No booking is lost or handed out twice, and they're handed out in order of time.
  claim every release: Release {
    @is_booked(release) == (releases_of(@held).has(release) or @handed_out.has(release))
  }
  claim every booking in @held {
    booking.release.at >= @free.forgotten and @has_booked(booking)
  }
  claim every release in @handed_out { release.at < @free.forgotten }
  claim @held.all_distinct(booking => booking.release.at) and is_rising(@handed_out)

  // Why no later booking can undo those.
  claim @has_sound_edges()
  claim every rank in 0..@pending.size { @is_pending_right(rank) }
  claim every rank in 0..@pending.size { @is_reserved(@free.timeline, rank) }

  // Why no later booking can bring an earlier miss.
  claim every j in 0..@sensors.size {
    every i in 0..j { @sensors[i].lifetime <= @sensors[j].lifetime }
  }
  claim every rank in 0..@pending.size { @is_decided(rank) }
  claim @has_stopped or every rank in 0..@pending.size { @has_stopped_rightly(rank) }

  claim every method {
    @sensors == old @sensors
      and @horizon == old @horizon
      and @window == old @window
      and @ending == old @ending
      and @reach == old @reach
  }

  // No booking is ever changed.
  claim every method {
    every booking: Booking {
      if (old self).has_booked(booking) { @has_booked(booking) }
    }
  }

pub spec fn Planner.is_for(self, problem: Problem) -> Bool {
  @sensors == problem.sensors
    and @horizon == problem.horizon
    and @window == problem.window
    and @ending == problem.ending
}

pub spec fn Planner.plan(self) -> Plan {
  Plan {
    sensors: @sensors,
    horizon: @horizon,
    ending: @ending,
    timeline: @free.timeline,
    updates: @booked,
  }
}

pub spec fn Planner.is_booked(self, release: Release) -> Bool {
  release.rank < @booked.size
    and any update in @booked[release.rank] { update.sampled_at == release.at }
}

pub spec fn Planner.has_booked(self, booking: Booking) -> Bool {
  booking.release.rank < @booked.size and @booked[booking.release.rank].has(booking.update())
}

pub spec fn is_rising(releases: [Release]) -> Bool {
  every j in 0..releases.size {
    every i in 0..j { releases[i].at < releases[j].at }
  }
}

// Whether every sensor's last sample lasts as long as it's needed.
pub spec fn Planner.needs_no_more(self) -> Bool {
  @sensors.size == @booked.size and every rank, sensor in @sensors {
    next_due(sensor, @booked[rank], @horizon, @ending) is none
  }
}

// Whether the outcome is true of this plan, and all the releases before its end were handed out.
pub spec fn Planner.has_come_to(self, outcome: Outcome) -> Bool {
  match outcome {
    :planned(_) => @needs_no_more() and @free.forgotten >= @horizon
    :missed(miss) => @plan().has_miss(miss)
      and @plan().has_nothing_due_before(miss)
      and is_earliest_miss(miss, @sensors, @horizon, @ending)
      and @free.forgotten >= miss.due_by
    :gave_up(:window_full) => @held.size == @window < @horizon
    :gave_up(:overreached) => @reach < full_reach
  }
}

pub fn Planner.new(problem: Problem, reach: Ticks) -> Planner {
  claim result.is_for(problem) and result.reach == reach and result.handed_out.is_empty()
  claim not result.has_stopped

  sensors = problem.sensors
  Planner {
    horizon: problem.horizon,
    window: problem.window,
    ending: problem.ending,
    reach,
    updates_per_tick: update_rate(sensors),
    pending: sensors.map(Pending.first),
    free: FreeTime.new(problem.horizon),
    sensors: proof_only(sensors),
    booked: proof_only(sensors.map(_ => List<Update>())),
    edges: proof_only(sensors.map(_ => Time(0)) + [0]),
  }
}

// Takes one stride, and replaces `due` with the next bookings, in order of release. Returns none if
// there are more to come.
//
// A sensor that misses books nothing more. The miss that was due first is the one returned, as
// soon as it's final, and by then the booked releases before it was due have been handed out.
pub fn Planner.advance(edit self, edit due: List<Booking>) -> Outcome? {
  proved require not @has_stopped
  claim if result is none { not @has_stopped }
  claim @handed_out == old @handed_out + releases_of(due) and due.size <= @window
  claim every booking in due { @has_booked(booking) }
  claim if result is some(outcome) { @has_come_to(outcome) }

  // It plans on past the earliest miss only until it has counted enough idle ticks.
  claim if result is none
      and @earliest_miss is some(known)
      and @plan().has_nothing_due_before(known.miss) {
    @reach < known.miss.due_by and known.idle_ticks < ticks_at_stake(@pending, @reach, known.miss)
  }

  // It gives up only when one more tick overfills the window, and it comes to an end.
  claim if result is some(:gave_up(:window_full)) { @edge <= old @edge + 1 }
  claim if result is none { old @edge < @edge < @horizon }
  claim terminates

  due.clear()
  settled = @book_stride() catch setback { return :gave_up(setback) }
  @most_held = max(@most_held, @held.size)
  if @final_miss(settled) is some(miss) {
    proof final_miss_is_earliest(self, miss)
    @stop_booking()
    @take_releases_before(miss.due_by, edit due)
    return :missed(miss)
  }

  @take_releases_before(settled, edit due)
  if settled == @horizon { :planned(@most_held) } else { none }
}

// Books one stride. Its length is a guess, and updates come in bursts, so a stride that overfills
// the window is undone and halved. So is one that overreaches, or its length could decide which of
// the two happens first.
fn Planner.book_stride(edit self) -> Time {
  claim @handed_out == old @handed_out and @has_stopped == old @has_stopped
  claim if succeeds {
    result == @edges[@pending.size] and (old @edge < @edge < @horizon or result == @horizon)
  }

  claim if fails :window_full { @held.size == @window < @horizon and @edge <= old @edge + 1 }
  claim if fails :overreached { @reach < full_reach }

  before = copy self
  var length = min(@stride(), @horizon - @edge)
  loop {
    invariant identical(self, before) and (length > 0 or @edge == @horizon)
    decreases length

    return @book_until(@edge + length) catch setback {
      if length <= 1 { fail setback }
      self = before
      length /= 2
      continue
    }
  }
}

// How far to move the edge. A stride visits every sensor and every held booking, so it should book
// enough updates to pay for that, but it shrinks as the window fills. It never changes a release.
fn Planner.stride(self) -> Ticks {
  worthwhile = max(@pending.size, 64) + 8 * @held.size.isqrt()
  updates = max(min(worthwhile, (@window - @held.size) / 4), 1)
  (F64(updates) / @updates_per_tick).to_int_clamped(1, max_ticks)
}

// Books all that can be decided from the ticks before `edge`. Returns the time before which no
// later booking can reach.
fn Planner.book_until(edit self, edge: Time) -> Time {
  proved require @edge <= edge <= @horizon
  claim @edge == edge and @handed_out == old @handed_out
  claim if succeeds {
    result == @edges[@pending.size] and (edge < @horizon or result == edge)
  }

  claim if fails :window_full { @held.size == @window < @horizon }
  claim if fails :overreached { @reach < full_reach }

  @edge = edge
  @edges = proof_only(@edges.with_item_at(0, edge))

  var settled = edge
  for rank in 0..@pending.size {
    // Each sensor books up to the edge that the one before it has just left.
    invariant settled == @edges[rank]

    while @deadline_within(rank, settled) is some(deadline) {
      decreases if @pending[rank].due_by is none {
        0
      } else {
        max_ticks + 1 - @pending[rank].earliest
      }

      @decide(rank, deadline)
    }

    settled = @reserve(rank, settled)
  }

  settled
}

// Returns the time up to which the next sensor may book, which spares the last ticks before
// `settled` that this one could need.
inline fn Planner.reserve(edit self, rank: Rank, settled: Time) -> Time {
  proved require rank < @pending.size and settled == @edges[rank] and @is_waiting(rank)
  claim result == @edges[rank + 1] and (settled < @horizon or result == settled)

  next = @pending[rank]
  var edge = settled
  if next.due_by is not none {
    room = @free.latest_room(next.first_in_reach(@reach), settled, next.cost)
    proof room_is_beyond_next_edge(self, rank, room)
    proof if next.is_first() { split_ticks(@free.timeline, idle, 0, room.start, settled) }
    edge = room.start
  }

  @edges = proof_only(@edges.with_item_at(rank + 1, edge))
  edge
}

// The time to book the sensor's next update back from, if the ticks before `settled` decide it.
fn Planner.deadline_within(self, rank: Rank, settled: Time) -> Time? {
  proved require rank < @pending.size and settled == @edges[rank]
  claim if result is some(deadline) { @is_due(rank, deadline) } else { @is_waiting(rank) }

  next = @pending[rank]
  due_by = try next.due_by
  if next.is_first() and @free.earliest_finish(min(due_by, settled), next.cost) is some(finish) {
    return finish
  }

  if due_by <= settled { due_by } else { none }
}

// Books the sensor's next update back from `deadline`, or finds that it misses.
inline fn Planner.decide(edit self, rank: Rank, deadline: Time) {
  proved require rank < @pending.size and @is_due(rank, deadline)
  claim @edges == old @edges and @handed_out == old @handed_out
  claim if succeeds {
    @pending[rank].due_by is none or @pending[rank].earliest > old @pending[rank].earliest
  }

  claim if fails :window_full { @held.size == @window < @horizon }
  claim if fails :overreached { @reach < full_reach }

  next = @pending[rank]
  room = @free.latest_room(next.first_in_reach(@reach), deadline, next.cost)
  if room.found < next.cost {
    if next.is_slow(@reach) { fail Setback.overreached }
    @record_miss(rank, room)
  } else {
    proof room_for_another(self, room.start)
    if @held.size >= @window { fail Setback.window_full }
    @book(rank, room)
  }
}

fn Planner.book(edit self, rank: Rank, room: Room) {
  proved require @is_due(rank, room.until) and @is_room_for(rank, room) and @free.can_book(room)
  proved require room.found == @pending[rank].cost and @held.size < @window
  claim @edges == old @edges and @handed_out == old @handed_out
  claim @pending[rank].earliest > old @pending[rank].earliest

  spec before = self
  proof room_for_another(before, room.start)
  finish = @free.book(room, proof_only(rank))
  @held.push(Booking { release: Release { at: room.start, rank }, finish })
  update = Update { sampled_at: room.start, finished_at: finish }
  @pending[rank].follow(update, @horizon, @ending)

  @booked = proof_only(@booked.with_item_at(rank, @booked[rank] + [update]))
  proof {
    booking_is_deferred(before, rank, room, finish)
    booking_spares_others(before, rank, room)
    prove @is_reserved(@free.timeline, rank) and @has_stopped_rightly(rank)

    // The ticks that it took are all before its own edge.
    prove room.until <= @edges[rank] and every tick in 0..max_ticks {
      @free.timeline.owner(tick) == before.free.timeline.owner(tick)
        or (@free.timeline.owner(tick) == rank and tick < room.until)
    }

    // This release is the only new one, in both lists.
    added = Release { at: room.start, rank }
    prove releases_of(@held) == releases_of(before.held) + [added]
    prove every release: Release {
      @is_booked(release) == (before.is_booked(release) or release == added)
    }
  }
}

// A sensor that misses books nothing more.
fn Planner.record_miss(edit self, rank: Rank, room: Room) {
  proved require @is_due(rank, room.until) and @is_room_for(rank, room)
  proved require room.found < @pending[rank].cost and not @pending[rank].is_slow(@reach)
  claim @edges == old @edges and @handed_out == old @handed_out
  claim @pending[rank].due_by is none

  proof miss_is_true(self, rank, room)
  edit next = @pending[rank]
  miss = Miss {
    rank,
    kind: next.kind(@horizon, @ending),
    earliest: next.earliest,
    due_by: room.until,
    free_ticks: room.found,
    previous_finish: next.previous_finish,
  }

  next.due_by = none
  @earliest_miss = earlier(@earliest_miss, miss)
}

// Returns the earliest miss, once planning on couldn't find an earlier one.
fn Planner.final_miss(edit self, settled: Time) -> Miss? {
  proved require settled == @edges[@pending.size]
  claim identical(self, Planner { ..old self, earliest_miss: @earliest_miss })
  claim if result is some(miss) {
    @earliest_miss?.miss == miss and @has_final_miss()
  } else if @earliest_miss is some(known) {
    settled < @horizon
      and if @plan().has_nothing_due_before(known.miss) {
        known.idle_ticks < ticks_at_stake(@pending, @reach, known.miss)
      }
  }

  known = (try @earliest_miss).counted_to(settled, @free)
  @earliest_miss = known
  if settled == @horizon or known.is_final(@pending, @reach) { known.miss } else { none }
}

// Drops the updates that are due after the earliest miss, so that they hold back no releases.
fn Planner.stop_booking(edit self) {
  proved require @earliest_miss is some(known) and @plan().has_nothing_due_before(known.miss)
  claim @edges[@pending.size] == @edge == old @edge
  claim @earliest_miss == old @earliest_miss
    and @booked == old @booked
    and @handed_out == old @handed_out

  @pending = @pending.map(next => Pending { ..next, due_by: none })
  @edges = proof_only(@edges.map(_ => @edge))
  @has_stopped = proof_only(true)
}

// Moves the bookings that are released before `time` from the window to `due`, in order of time.
fn Planner.take_releases_before(edit self, time: Time, edit due: List<Booking>) {
  proved require due.is_empty() and time <= @edges[@pending.size]
  claim due.size <= @window
  claim @edges == old @edges and @earliest_miss == old @earliest_miss
  claim @handed_out == old @handed_out + releases_of(due) and @free.forgotten >= time
  claim every booking in due { @has_booked(booking) }

  for i, booking in @held {
    invariant due == @held[..i].filter(each => each.release.at < time)

    if booking.release.at < time { due.push(booking) }
  }

  due.sort_by_int(booking => booking.release.at)
  @held.retain(booking => booking.release.at >= time)
  @handed_out = proof_only(@handed_out + releases_of(due))
  @free.forget_before(time)
  proof pigeonhole(@free.gaps, gap => gap.end, @held.map(each => each.release.at) + [@horizon])
}
