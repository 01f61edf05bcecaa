// A deferred plan as the rules see it, and what two plans must have in common. This is all proof.
import ./misses { Miss }
import ./readings { Update }
import ./rounds { Ending }
import ./rules { earliest_release, is_deferred, last_finish, next_due, next_kind }
import ./sensors { Rank, Sensor, Ticks, Time, max_ticks }
import ./timeline {
  Timeline, are_ticks_left, no_ticks, only_ticks_left, same_ticks, split_ticks, split_ticks_left,
}

part proofs/plans

// Each sensor's updates so far, and who has each tick.
pub spec data Plan {
  sensors: List<Sensor>,
  horizon: Ticks,
  ending: Ending,
  timeline: Timeline,
  updates: List<List<Update>>,
}

pub spec fn Plan.is_for(self, sensors: [Sensor], horizon: Ticks, ending: Ending) -> Bool {
  @sensors == sensors and @horizon == horizon and @ending == ending
}

pub spec fn Plan.has_rank(self, rank: Int) -> Bool { 0 <= rank < @sensors.size == @updates.size }

// Whether the updates that the sensor has are where the rules put them.
pub spec fn Plan.keeps_the_rules(self, rank: Int) -> Bool {
  @has_rank(rank)
    and @sensors[rank].lifetime <= @horizon
    and is_deferred(@timeline, rank, @sensors[rank], @updates[rank], @horizon, @ending)
}

// When the sensor's next update is due, if it needs one.
pub spec fn Plan.due(self, rank: Int) -> Int? {
  if @has_rank(rank) { next_due(@sensors[rank], @updates[rank], @horizon, @ending) } else { none }
}

// The earliest that it may be released.
pub spec fn Plan.earliest(self, rank: Int) -> Int {
  if not @has_rank(rank) { return 0 }
  earliest_release(@sensors[rank], @updates[rank], @horizon, @ending)
}

// Whether the more urgent sensors leave too few ticks for it.
pub spec fn Plan.is_stuck(self, rank: Int) -> Bool {
  @has_rank(rank)
    and @due(rank) is some(due_by)
    and @timeline.ticks_left_for(rank, @earliest(rank), due_by) < @sensors[rank].cost
}

// Whether every sensor has been planned to the end of the run, or as far as its own miss.
pub spec fn Plan.is_whole(self) -> Bool {
  (every tick in 0..max_ticks { @timeline.owner(tick) >= 0 }) and every rank in 0..@sensors.size {
    @keeps_the_rules(rank) and (@due(rank) is none or @is_stuck(rank))
  }
}

// Whether the miss describes its sensor's next update, and that really has no room.
pub spec fn Plan.has_miss(self, miss: Miss) -> Bool {
  if not @has_rank(miss.rank) { return false }

  (sensor, updates) = (@sensors[miss.rank], @updates[miss.rank])
  miss.earliest == @earliest(miss.rank)
    and @due(miss.rank) == Int(miss.due_by)
    and miss.previous_finish == last_finish(updates)
    and miss.kind == next_kind(sensor, updates, @horizon, @ending)
    and miss.free_ticks == @timeline.ticks_left_for(miss.rank, miss.earliest, miss.due_by)
    and miss.free_ticks < sensor.cost
}

// Whether the sensor lacks an update that's due before the miss, or as soon and more urgent.
pub spec fn Plan.is_due_before(self, rank: Int, miss: Miss) -> Bool {
  @due(rank) is some(due_by)
    and (due_by < miss.due_by or (due_by == miss.due_by and rank < miss.rank))
}

pub spec fn Plan.has_nothing_due_before(self, miss: Miss) -> Bool {
  every rank in 0..@sensors.size { not @is_due_before(rank, miss) }
}

// Whether planning every sensor in full would find this miss, and no earlier one.
pub spec fn is_earliest_miss(
  miss: Miss,
  sensors: [Sensor],
  horizon: Ticks,
  ending: Ending,
) -> Bool {
  opaque

  every plan: Plan {
    if plan.is_for(sensors, horizon, ending) and plan.is_whole() {
      plan.has_miss(miss) and plan.has_nothing_due_before(miss)
    }
  }
}

// Whether the sensors that are more urgent than `rank` have the same ticks between them in both, as
// far as `until`.
pub spec fn agree(a: Plan, b: Plan, rank: Int, until: Int) -> Bool {
  b.is_for(a.sensors, a.horizon, a.ending) and until <= max_ticks and every tick in 0..until {
    (a.timeline.owner(tick) < rank) == (b.timeline.owner(tick) < rank)
  }
}

// No tick from this time on has a bearing on where the sensor's update i goes.
pub spec fn Plan.decided_at(self, rank: Int, i: Int) -> Int {
  if not (@has_rank(rank) and 0 <= i < @updates[rank].size) { return 0 }
  if i == 0 { return @updates[rank][0].finished_at }
  min(@updates[rank][i - 1].sampled_at + @sensors[rank].lifetime, @horizon)
}

// Whether the sensor has every update that the ticks before `until` could decide.
pub spec fn Plan.is_planned_to(self, rank: Int, until: Int) -> Bool {
  @keeps_the_rules(rank)
    and if @due(rank) is some(due_by) {
      @is_stuck(rank) or @sensors[rank].lifetime <= until < due_by
    }
}

// Whether the ticks before `until` decided all of the sensor's updates, and show that no more of
// them could begin before `sooner`.
pub spec fn Plan.is_done_before(self, rank: Int, sooner: Int, until: Int) -> Bool {
  @keeps_the_rules(rank)
    and 0 <= sooner <= until
    and (every i in 0..@updates[rank].size { @decided_at(rank, i) <= until })
    and if @due(rank) is some(due_by) {
      (@is_stuck(rank) and due_by <= until)
        or @timeline.is_held_for(rank - 1, @earliest(rank), sooner)
        or (@updates[rank].size > 0
          and @timeline.ticks_left_for(rank, sooner, min(until, due_by)) >= @sensors[rank].cost)
    }
}

// A whole plan begins with the updates that another was done with, and has no others before
// `sooner`.
pub proof fn agree_where_done(plan: Plan, whole: Plan, rank: Rank, sooner: Int, until: Int) {
  require agree(plan, whole, rank, until),
    plan.is_done_before(rank, sooner, until),
    whole.is_whole()
  claim goes_on_from(whole, plan, rank) and agree(plan, whole, rank + 1, sooner)

  count = plan.updates[rank].size
  if count > 0 { is_in_both(plan, whole, rank, until, count - 1) }
  if count < whole.updates[rank].size { goes_on_later(plan, whole, rank, sooner, until) }

  prove every tick in 0..sooner {
    if plan.timeline.owner(tick) == rank { whole.timeline.owner(tick) == rank }
  } by {
    tick_is_in_both(plan, whole, rank, until, update_at(plan, rank, tick), tick)
  }

  prove every tick in 0..sooner {
    if whole.timeline.owner(tick) == rank { plan.timeline.owner(tick) == rank }
  } by {
    tick_is_in_both(whole, plan, rank, until, update_at(whole, rank, tick), tick)
  }
}

pub spec fn goes_on_from(longer: Plan, plan: Plan, rank: Int) -> Bool {
  longer.is_for(plan.sensors, plan.horizon, plan.ending)
    and longer.has_rank(rank)
    and plan.has_rank(rank)
    and plan.updates[rank].size <= longer.updates[rank].size
    and every i, update in plan.updates[rank] { longer.updates[rank][i] == update }
}

// Whatever the sensor's later updates do, they can't reach back past as many ticks as it costs.
pub proof fn agree_behind_spare_ticks(a: Plan, b: Plan, rank: Rank, sooner: Int, until: Int) {
  require agree(a, b, rank, until), a.is_planned_to(rank, until), b.is_planned_to(rank, until)
  require 0 <= sooner <= until, a.sensors[rank].lifetime <= until
  require a.timeline.ticks_left_for(rank, sooner, until) >= a.sensors[rank].cost
  claim agree(a, b, rank + 1, sooner)

  has_early_ticks_in_both(a, b, rank, sooner, until)
  has_early_ticks_in_both(b, a, rank, sooner, until)
}

// If a whole plan has a miss by `until`, the other plan lacks that update too.
pub proof fn misses_in_both(plan: Plan, whole: Plan, rank: Rank, until: Int) {
  require agree(plan, whole, rank, until), plan.is_planned_to(rank, until), whole.is_whole()
  claim if whole.due(rank) is some(due_by) and due_by <= until { plan.due(rank) == due_by }

  if whole.due(rank) is some(due_by) and due_by <= until {
    count = whole.updates[rank].size
    if count > 0 { is_in_both(whole, plan, rank, until, count - 1) }

    if count < plan.updates[rank].size { leaves_room(whole, plan, rank, until) }
  }
}

// More updates only put off the time when the next is due.
pub proof fn is_due_no_sooner(plan: Plan, longer: Plan, rank: Rank) {
  require goes_on_from(longer, plan, rank), longer.keeps_the_rules(rank)
  claim if longer.due(rank) is some(later) { plan.due(rank) is some(due_by) and due_by <= later }
}

// No plan can go on from a miss, if the more urgent sensors have the same ticks in its span.
pub proof fn keeps_the_miss(plan: Plan, longer: Plan, miss: Miss) {
  require plan.has_miss(miss), agree(plan, longer, miss.rank, miss.due_by)
  require goes_on_from(longer, plan, miss.rank), longer.keeps_the_rules(miss.rank)
  claim longer.has_miss(miss)

  if plan.updates[miss.rank].size < longer.updates[miss.rank].size {
    leaves_room(plan, longer, miss.rank, miss.due_by)
  }
}
