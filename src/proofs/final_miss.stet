// Why a miss that the planner calls final is the earliest in a whole plan. The two plans agree for
// each sensor that isn't slow, as far as its edge. Each slow one then shortens the time that they
// agree for by at most as many idle ticks as it costs. Enough of those were counted that they still
// agree up to the miss.
part of deferral

spec fn Planner.has_final_miss(self) -> Bool {
  known = @earliest_miss else return false
  @plan().has_nothing_due_before(known.miss)
    and (@edges[@pending.size] == @horizon
      or known.idle_ticks >= ticks_at_stake(@pending, @reach, known.miss))
}

// Whether the planner has made no guess about the sensor's next update.
spec fn Planner.is_sure_of(self, rank: Int) -> Bool {
  @has_rank(rank) and (@pending[rank].due_by is none or not @pending[rank].is_slow(@reach))
}

spec fn Planner.can_compare(self, whole: Plan) -> Bool {
  not @has_stopped and whole.is_for(@sensors, @horizon, @ending) and whole.is_whole()
}

// The rules for a whole plan can be met, so `is_earliest_miss` has plans to speak of.
pub proof fn plan_to_the_end_is_whole(planner: Planner) {
  require not planner.has_stopped, planner.edges[planner.pending.size] == planner.horizon
  claim planner.plan().is_whole()
}

proof fn is_done_before_next_edge(planner: Planner, rank: Rank) {
  require not planner.has_stopped, planner.is_sure_of(rank)
  claim planner.plan().is_done_before(rank, planner.edges[rank + 1], planner.edges[rank])

  if planner.pending[rank].due_by is some(due_by) {
    until = min(planner.edges[rank], due_by)
    are_ticks_left(planner.free.timeline, rank, idle, planner.edges[rank + 1], until)
  }
}

proof fn sure_sensors_agree(planner: Planner, whole: Plan, count: Rank) {
  require planner.can_compare(whole), count <= planner.pending.size
  require every rank in 0..count { planner.is_sure_of(rank) }
  decreases count
  claim agree(planner.plan(), whole, count, planner.edges[count])
  claim every rank in 0..count { goes_on_from(whole, planner.plan(), rank) }

  if count > 0 {
    rank = count - 1
    sure_sensors_agree(planner, whole, rank)
    is_done_before_next_edge(planner, rank)
    agree_where_done(planner.plan(), whole, rank, planner.edges[count], planner.edges[rank])
  }
}

// Where the last `count` idle ticks in `from..until` begin.
spec fn start_of_idle_ticks(timeline: Timeline, from: Int, until: Int, count: Int) -> Int {
  decreases until - from
  claim if 0 <= count <= timeline.ticks_of(idle, from, until) and from <= until {
    from <= result <= until
      and timeline.ticks_of(idle, from, result) == timeline.ticks_of(idle, from, until) - count
  }

  if count <= 0 or until <= from { return until }
  start_of_idle_ticks(timeline, from, until - 1, count - Int(timeline.owner(until - 1) == idle))
}

// While they agree as far as the miss, a slow sensor has no miss before it that the planner lacks.
proof fn slow_sensors_miss_no_sooner(
  planner: Planner,
  whole: Plan,
  miss: Miss,
  rank: Rank,
  until: Time,
) {
  require planner.can_compare(whole), planner.plan().has_nothing_due_before(miss)
  require rank <= planner.pending.size, agree(planner.plan(), whole, rank, until)
  require every slow in rank..planner.pending.size { planner.pending[slow].is_slow(planner.reach) }
  require miss.due_by <= until <= planner.edges[planner.pending.size]
  require planner.free.timeline.ticks_of(idle, miss.due_by, until)
    >= ticks_at_stake(planner.pending[rank..], planner.reach, miss)
  decreases planner.pending.size - rank
  claim every slow in rank..planner.pending.size { not whole.is_due_before(slow, miss) }

  if rank < planner.pending.size and planner.sensors[rank].lifetime <= miss.due_by {
    (plan, cost) = (planner.plan(), planner.sensors[rank].cost)
    misses_in_both(plan, whole, rank, until)

    // The next sensor agrees up to here, and the idle ticks that are left cover all the others.
    sooner = start_of_idle_ticks(plan.timeline, miss.due_by, until, cost)
    agree_behind_spare_ticks(plan, whole, rank, sooner, until)
    slow_sensors_miss_no_sooner(planner, whole, miss, rank + 1, sooner)
  }
}

proof fn whole_plan_has_final_miss(planner: Planner, whole: Plan, known: EarliestMiss) {
  require planner.can_compare(whole), planner.earliest_miss == known, planner.has_final_miss()
  claim whole.has_miss(known.miss) and whole.has_nothing_due_before(known.miss)

  (plan, miss, size) = (planner.plan(), known.miss, planner.pending.size)
  prove every rank in 0..size {
    planner.is_pending_right(rank) and planner.is_reserved(planner.free.timeline, rank)
  }

  first_slow = planner.pending.find_where(next => next.is_slow(planner.reach)) else size
  sure = if planner.edges[size] == planner.horizon { size } else { first_slow }
  prove miss.rank < sure and every rank in 0..sure { planner.is_sure_of(rank) }

  sure_sensors_agree(planner, whole, miss.rank)
  sure_sensors_agree(planner, whole, sure)
  keeps_the_miss(plan, whole, miss)
  prove every rank in 0..sure { not whole.is_due_before(rank, miss) } by {
    is_due_no_sooner(plan, whole, rank)
  }

  if sure < size and planner.sensors[sure].lifetime <= miss.due_by {
    prove ticks_at_stake(planner.pending, planner.reach, miss)
      >= ticks_at_stake(planner.pending[sure..], planner.reach, miss)
      > 0
    slow_sensors_miss_no_sooner(planner, whole, miss, sure, known.counted_until)
  }
}

proof fn final_miss_is_earliest(planner: Planner, miss: Miss) {
  require not planner.has_stopped, planner.earliest_miss?.miss == miss, planner.has_final_miss()
  claim is_earliest_miss(miss, planner.sensors, planner.horizon, planner.ending)

  prove every whole: Plan {
    if whole.is_for(planner.sensors, planner.horizon, planner.ending) and whole.is_whole() {
      whole.has_miss(miss) and whole.has_nothing_due_before(miss)
    }
  } by {
    whole_plan_has_final_miss(planner, whole, planner.earliest_miss else never)
  }
}
