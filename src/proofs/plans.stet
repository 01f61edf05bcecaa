// Why the rules leave a sensor no choice, once the more urgent ones have their ticks.
part of plans

proof fn same_ticks_left(a: Plan, b: Plan, rank: Int, from: Int, until: Int) {
  require agree(a, b, rank, until), 0 <= from
  decreases until - from
  claim a.timeline.ticks_left_for(rank, from, until) == b.timeline.ticks_left_for(rank, from, until)

  if from < until { same_ticks_left(a, b, rank, from, until - 1) }
}

// The inner update has the whole cost, which leaves no tick for the outer one to be longer by.
proof fn same_span(a: Plan, b: Plan, rank: Rank, cost: Int, outer: Update, inner: Update) {
  require agree(a, b, rank, inner.finished_at), a.timeline.owner(outer.sampled_at) == rank
  require a.timeline.ran(rank, cost, outer), b.timeline.ran(rank, cost, inner)
  require outer.sampled_at <= inner.sampled_at, inner.finished_at <= outer.finished_at
  claim outer == inner

  split_ticks(a.timeline, rank, inner.sampled_at, inner.finished_at, outer.finished_at)
  no_ticks(a.timeline, rank, outer.sampled_at, inner.sampled_at)
}

// Where the more urgent sensors agree, so do the first `count` updates.
proof fn same_first_updates(a: Plan, b: Plan, rank: Rank, until: Int, count: Int) {
  require agree(a, b, rank, until), a.keeps_the_rules(rank), b.keeps_the_rules(rank)
  require 0 <= count <= min(a.updates[rank].size, b.updates[rank].size)
  require count == 0 or a.decided_at(rank, count - 1) <= until
  decreases count
  claim every i in 0..count { a.updates[rank][i] == b.updates[rank][i] }

  if count > 0 {
    (x, y) = (a.updates[rank][count - 1], b.updates[rank][count - 1])
    same_first_updates(a, b, rank, until, count - 1)

    // First updates begin together, and later ones finish together.
    prove if count == 1 { x.sampled_at == y.sampled_at } else { x.finished_at == y.finished_at }
    if x.sampled_at <= y.sampled_at and y.finished_at <= x.finished_at {
      same_span(a, b, rank, a.sensors[rank].cost, x, y)
    } else {
      same_span(b, a, rank, a.sensors[rank].cost, y, x)
    }
  }
}

// The update that one plan lacks is in its span in a plan that has it.
proof fn is_next_update(plan: Plan, longer: Plan, rank: Rank) {
  require goes_on_from(longer, plan, rank), longer.keeps_the_rules(rank)

  spec count = plan.updates[rank].size

  require count < longer.updates[rank].size

  spec next = longer.updates[rank][count]
  claim plan.earliest(rank) <= next.sampled_at
  claim plan.due(rank) is some(due_by)
    and next.finished_at <= due_by
    and due_by
      == if count == 0 { plan.sensors[rank].lifetime } else { longer.decided_at(rank, count) }
}

// A sensor isn't stuck if another plan, whose more urgent sensors agree, has its next update.
proof fn leaves_room(plan: Plan, longer: Plan, rank: Rank, until: Int) {
  require goes_on_from(longer, plan, rank), longer.keeps_the_rules(rank)

  spec count = plan.updates[rank].size

  require count < longer.updates[rank].size

  spec next = longer.updates[rank][count]

  require agree(plan, longer, rank, until), next.finished_at <= until

  claim not plan.is_stuck(rank)

  is_next_update(plan, longer, rank)
  (start, finish, due_by) = (next.sampled_at, next.finished_at, plan.due(rank) else never)
  are_ticks_left(longer.timeline, rank, rank, start, finish)
  same_ticks_left(plan, longer, rank, start, finish)
  split_ticks_left(plan.timeline, rank, plan.earliest(rank), start, due_by)
}

// If the ticks before `until` decided update i of one plan, the other has it too.
proof fn is_in_both(a: Plan, b: Plan, rank: Rank, until: Int, i: Int) {
  require agree(a, b, rank, until), a.keeps_the_rules(rank), b.is_planned_to(rank, until)
  require 0 <= i < a.updates[rank].size, a.decided_at(rank, i) <= until
  claim i < b.updates[rank].size and every j in 0..=i { a.updates[rank][j] == b.updates[rank][j] }

  count = b.updates[rank].size
  if count <= i {
    same_first_updates(a, b, rank, until, count)
    leaves_room(b, a, rank, until)
  }

  same_first_updates(a, b, rank, until, i + 1)
}

// Which of its owner's updates has the tick.
spec fn update_at(plan: Plan, rank: Int, tick: Int) -> Int {
  updates = plan.updates.get(rank) else return -1
  updates.find_where(update => update.sampled_at <= tick < update.finished_at) else -1
}

proof fn tick_is_in_both(a: Plan, b: Plan, rank: Rank, until: Int, i: Int, tick: Time) {
  require agree(a, b, rank, until), tick < until, a.timeline.owner(tick) == rank
  require b.keeps_the_rules(rank), 0 <= i < b.updates[rank].size
  require b.updates[rank][i].sampled_at <= tick < b.updates[rank][i].finished_at
  claim b.timeline.owner(tick) == rank
}

// An update that has enough ticks from `sooner` on isn't released before then.
proof fn is_released_late(plan: Plan, rank: Rank, i: Int, sooner: Int, until: Int) {
  require plan.keeps_the_rules(rank), 0 < i < plan.updates[rank].size
  require until <= plan.decided_at(rank, i)
  require plan.timeline.ticks_left_for(rank, sooner, until) >= plan.sensors[rank].cost
  claim plan.updates[rank][i].sampled_at >= sooner

  (timeline, update) = (plan.timeline, plan.updates[rank][i])
  (start, due_by) = (update.sampled_at, plan.decided_at(rank, i))
  prove sooner < until
  if start < sooner {
    only_ticks_left(timeline, rank, rank, start, due_by)
    no_ticks(timeline, rank, update.finished_at, due_by)
    split_ticks(timeline, rank, start, update.finished_at, due_by)
    split_ticks_left(timeline, rank, start, sooner, due_by)
    split_ticks_left(timeline, rank, sooner, until, due_by)
  }
}

proof fn goes_on_later(plan: Plan, longer: Plan, rank: Rank, sooner: Int, until: Int) {
  require agree(plan, longer, rank, until), plan.is_done_before(rank, sooner, until)
  require goes_on_from(longer, plan, rank), longer.keeps_the_rules(rank)

  spec count = plan.updates[rank].size

  require count < longer.updates[rank].size

  claim every i in count..longer.updates[rank].size { longer.updates[rank][i].sampled_at >= sooner }

  due_by = plan.due(rank) else never
  if plan.is_stuck(rank) and due_by <= until {
    leaves_room(plan, longer, rank, until)
  } else if not plan.timeline.is_held_for(rank - 1, plan.earliest(rank), sooner) {
    is_released_late(longer, rank, count, sooner, min(until, due_by))
  }
}

proof fn has_early_ticks_in_both(a: Plan, b: Plan, rank: Rank, sooner: Int, until: Int) {
  require agree(a, b, rank, until), a.keeps_the_rules(rank), b.is_planned_to(rank, until)
  require sooner <= until, a.sensors[rank].lifetime <= until
  require a.timeline.ticks_left_for(rank, sooner, until) >= a.sensors[rank].cost
  claim every tick in 0..sooner {
    if a.timeline.owner(tick) == rank { b.timeline.owner(tick) == rank }
  } by {
    i = update_at(a, rank, tick)
    if i > 0 and a.decided_at(rank, i) > until { is_released_late(a, rank, i, sooner, until) }
    is_in_both(a, b, rank, until, i)
  }
}
