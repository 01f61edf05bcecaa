// Why booking in strides gives the same updates as booking one sensor at a time would. A less
// urgent sensor never takes a tick that a more urgent one will want, since those lie beyond its
// edge.
part of deferral

spec fn Planner.has_sound_edges(self) -> Bool {
  @edges.size == @pending.size + 1
    and @edges[0] == @edge <= @horizon
    and @free.forgotten <= @edges[@pending.size]
    and (every j in 0..@edges.size {
      every i in 0..j { @edges[j] <= @edges[i] }
    })
    and (every tick in 0..max_ticks {
      owner = @free.timeline.owner(tick)
      owner == idle or (0 <= owner < @pending.size and tick < @edges[owner])
    })
    and (if @earliest_miss is some(known) and known.counted_until > known.miss.due_by {
      known.counted_until <= @edges[@pending.size]
    })
    and if @earliest_miss?.miss is some(miss) {
      miss.rank < @pending.size
        and @pending[miss.rank].due_by is none
        and miss.due_by <= @edges[miss.rank]
        and not @pending[miss.rank].is_slow(@reach)
    }
}

spec fn Planner.has_rank(self, rank: Int) -> Bool {
  0 <= rank < @pending.size and @pending.size == @sensors.size == @booked.size == @edges.size - 1
}

// A sensor stops only when its sample lasts long enough, or it misses.
spec fn Planner.is_pending_right(self, rank: Int) -> Bool {
  if not @has_rank(rank) { return false }

  (next, sensor, updates) = (@pending[rank], @sensors[rank], @booked[rank])
  due = next_due(sensor, updates, @horizon, @ending)
  next.lifetime == sensor.lifetime <= @horizon
    and next.cost == sensor.cost
    and next.earliest == earliest_release(sensor, updates, @horizon, @ending)
    and next.first_finish == first_finish(updates)
    and next.previous_finish == last_finish(updates)
    and if next.due_by is some(time) {
      due == Int(time)
    } else if due is some(time) {
      @earliest_miss?.miss is some(miss)
        and (miss.due_by < time or (miss.due_by == time and miss.rank <= rank))
    } else {
      true
    }
}

// The ticks before the sensor's edge decided every update that it has booked.
spec fn Planner.is_decided(self, rank: Int) -> Bool {
  @has_rank(rank)
    and every i in 0..@booked[rank].size { @plan().decided_at(rank, i) <= @edges[rank] }
}

// If a sensor that needs another update has none pending, those ticks had no room for it.
spec fn Planner.has_stopped_rightly(self, rank: Int) -> Bool {
  @has_rank(rank)
    and if @pending[rank].due_by is none and @plan().due(rank) is some(due_by) {
      @plan().is_stuck(rank) and due_by <= @edges[rank]
    }
}

// The sensor's next update can't reach back past the next edge. Either there's nothing there for
// it within its reach, or there's enough for it later.
spec fn Planner.is_reserved(self, timeline: Timeline, rank: Int) -> Bool {
  if not @has_rank(rank) { return false }

  next = @pending[rank]
  due_by = next.due_by else return true
  next_edge = @edges[rank + 1]
  next_edge < due_by
    and (timeline.is_held_for(rank - 1, next.first_in_reach(@reach), next_edge)
      or (not next.is_first()
        and next.earliest <= next_edge
        and timeline.ticks_of(idle, next_edge, min(@edges[rank], due_by)) >= next.cost))
}

// The ticks before the sensor's edge don't yet decide its next update.
spec fn Planner.is_waiting(self, rank: Int) -> Bool {
  if not @has_rank(rank) { return false }

  next = @pending[rank]
  due_by = next.due_by else return true
  due_by > @edges[rank]
    and (not next.is_first() or @free.timeline.ticks_of(idle, 0, @edges[rank]) < next.cost)
}

// They do decide it, and it's to be booked back from `deadline`.
spec fn Planner.is_due(self, rank: Int, deadline: Int) -> Bool {
  if not @has_rank(rank) { return false }

  next = @pending[rank]
  due_by = next.due_by else return false
  found = @free.timeline.ticks_of(idle, 0, deadline)
  deadline <= min(@edges[rank], due_by)
    and if next.is_first() and found >= next.cost {
      found == next.cost and @free.timeline.owner(deadline - 1) == idle
    } else {
      deadline == due_by
    }
}

// What `latest_room` finds for the sensor's next update.
spec fn Planner.is_room_for(self, rank: Int, room: Room) -> Bool {
  if not @has_rank(rank) { return false }

  (next, timeline) = (@pending[rank], @free.timeline)
  from = next.first_in_reach(@reach)
  room.found <= next.cost
    and room.found == timeline.ticks_of(idle, room.start, room.until)
    and (if room.found == 0 {
      room.start == room.until
    } else {
      from <= room.start < room.until and timeline.owner(room.start) == idle
    })
    and if room.found < next.cost {
      every tick in max(from, @free.forgotten)..room.start { timeline.owner(tick) != idle }
    }
}

// So the only ticks in the update's way are those of more urgent sensors.
proof fn room_is_beyond_next_edge(planner: Planner, rank: Rank, room: Room) {
  require planner.is_room_for(rank, room), planner.pending[rank].due_by is not none
  require room.until == planner.edges[rank] or planner.is_due(rank, room.until)

  spec next = planner.pending[rank]
  spec timeline = planner.free.timeline
  spec from = next.first_in_reach(planner.reach)
  claim room.start >= planner.edges[rank + 1]
  claim every tick in room.start..room.until {
    timeline.owner(tick) == idle or timeline.owner(tick) < rank
  }

  claim if room.found < next.cost { timeline.is_held_for(rank - 1, from, room.start) }
  claim every tick in next.earliest..max_ticks { timeline.owner(tick) != rank }

  next_edge = planner.edges[rank + 1]
  if not timeline.is_held_for(rank - 1, from, next_edge) {
    reserved_until = min(planner.edges[rank], next.due_by else 0)
    split_ticks(timeline, idle, next_edge, reserved_until, room.until)
    if room.start < next_edge {
      split_ticks(timeline, idle, room.start, next_edge, room.until)
    } else if room.found < next.cost {
      no_ticks(timeline, idle, next_edge, room.start)
      split_ticks(timeline, idle, next_edge, room.start, room.until)
    }
  }
}

proof fn miss_is_true(planner: Planner, rank: Rank, room: Room) {
  require planner.is_room_for(rank, room), planner.is_due(rank, room.until)

  spec next = planner.pending[rank]
  spec timeline = planner.free.timeline

  require room.found < next.cost, not next.is_slow(planner.reach)

  claim next.due_by == room.until
  claim room.found == timeline.ticks_left_for(rank, next.earliest, room.until)

  room_is_beyond_next_edge(planner, rank, room)
}

proof fn booking_is_deferred(planner: Planner, rank: Rank, room: Room, finish: Time) {
  require planner.is_room_for(rank, room), planner.is_due(rank, room.until)

  spec next = planner.pending[rank]
  spec before = planner.free.timeline
  spec after = before.given(rank, room.start, room.until)
  spec update = Update { sampled_at: room.start, finished_at: finish }
  spec sensor = planner.sensors[rank]
  spec updates = planner.booked[rank]

  require room.found == next.cost
  require room.start < finish <= room.until, before.owner(finish - 1) == idle
  require every tick in finish..room.until { before.owner(tick) != idle }

  claim is_deferred(after, rank, sensor, updates + [update], planner.horizon, planner.ending)
  claim room.start >= planner.edges[rank + 1]

  prove planner.is_pending_right(rank) and planner.is_reserved(planner.free.timeline, rank)
  prove is_deferred(before, rank, sensor, updates, planner.horizon, planner.ending)
  room_is_beyond_next_edge(planner, rank, room)
  no_ticks(before, idle, finish, room.until)
  split_ticks(before, idle, room.start, finish, room.until)
  same_ticks(before, idle, after, rank, room.start, finish)
  if next.is_first() {
    split_ticks(before, idle, 0, room.start, room.until)
    no_ticks(before, idle, 0, room.start)
  }
}

proof fn booking_spares_others(planner: Planner, rank: Rank, room: Room) {
  require planner.has_rank(rank), planner.pending[rank].due_by is not none
  require planner.edges[rank + 1] <= room.start, room.until <= planner.edges[rank]

  spec before = planner.free.timeline
  spec after = before.given(rank, room.start, room.until)
  claim every other, sensor in planner.sensors {
    if other != rank {
      is_deferred(after, other, sensor, planner.booked[other], planner.horizon, planner.ending)
    }
  }

  claim every other in 0..planner.pending.size {
    if other != rank { planner.is_reserved(after, other) }
  }

  claim every other in 0..planner.pending.size {
    if other != rank and not planner.has_stopped and planner.pending[other].due_by is none {
      planner.plan().due(other) is none
        or Plan { ..planner.plan(), timeline: after }.is_stuck(other)
    }
  } by {
    prove planner.has_stopped_rightly(other)
  }

  claim if planner.earliest_miss is some(known) { known.has_counted(after) }
  claim if planner.earliest_miss?.miss is some(miss) {
    miss.free_ticks == after.ticks_left_for(miss.rank, miss.earliest, miss.due_by)
  }
}

// Each held booking starts at a tick of its own, so none starts at an idle one.
proof fn room_for_another(planner: Planner, tick: Time) {
  require tick < planner.horizon, planner.free.timeline.owner(tick) == idle
  claim every booking in planner.held { booking.release.at != tick }
  claim planner.held.size < planner.horizon

  pigeonhole_in_range(planner.held, booking => booking.release.at, 0, planner.horizon)
}

pub proof fn release_owns_its_tick(planner: Planner, release: Release) {
  require planner.is_booked(release)
  claim planner.free.timeline.owner(release.at) == release.rank and release.at < planner.horizon
}
