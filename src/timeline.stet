// Who has each tick of processor time. Only claims use this, so nothing here is built or stored.
import ./readings { Update }

// The owner of a tick that no update has. It's less urgent than any rank.
pub const idle = 1 << 60

spec data Grant { rank: Int, from: Int, until: Int }

pub spec type Timeline { grants: List<Grant> }

pub spec fn Timeline.new() -> Timeline { Timeline { grants: [] } }

// Gives `rank` the ticks in `from..until` that are still idle.
pub spec fn Timeline.given(self, rank: Int, from: Int, until: Int) -> Timeline {
  opaque
  Timeline { grants: @grants + [Grant { rank, from, until }] }
}

pub spec fn Timeline.owner(self, tick: Int) -> Int {
  opaque

  decreases @grants.size

  last = @grants.last() else return idle
  before = Timeline { grants: @grants[..@grants.size - 1] }.owner(tick)
  if before == idle and last.from <= tick < last.until { last.rank } else { before }
}

// How many of the ticks in `from..until` are `owner`'s.
pub spec fn Timeline.ticks_of(self, owner: Int, from: Int, until: Int) -> Int {
  opaque

  decreases until - from
  claim 0 <= result <= max(until - from, 0)

  if until <= from { return 0 }
  @ticks_of(owner, from, until - 1) + Int(@owner(until - 1) == owner)
}

// How many of these ticks no sensor that's more urgent than `rank` has.
pub spec fn Timeline.ticks_left_for(self, rank: Int, from: Int, until: Int) -> Int {
  opaque

  decreases until - from
  claim 0 <= result <= max(until - from, 0)

  if until <= from { return 0 }
  @ticks_left_for(rank, from, until - 1) + Int(@owner(until - 1) >= rank)
}

// Whether each of these ticks went to `rank` or to a more urgent sensor.
pub spec fn Timeline.is_held_for(self, rank: Int, from: Int, until: Int) -> Bool {
  every tick in from..until { @owner(tick) <= rank }
}

// Whether the update gave way only to more urgent ones, and finished as it had the last of its
// ticks.
pub spec fn Timeline.ran(self, rank: Int, cost: Int, update: Update) -> Bool {
  update.sampled_at < update.finished_at
    and @is_held_for(rank, update.sampled_at, update.finished_at)
    and @ticks_of(rank, update.sampled_at, update.finished_at) == cost
    and @owner(update.finished_at - 1) == rank
}

pub spec fn is_during(updates: [Update], tick: Int) -> Bool {
  any update in updates { update.sampled_at <= tick < update.finished_at }
}

pub spec fn is_in_order(updates: [Update]) -> Bool {
  every j in 0..updates.size {
    every i in 0..j { updates[i].finished_at <= updates[j].sampled_at }
  }
}

pub proof fn starts_idle(tick: Int) {
  about Timeline.new().owner(tick)
  claim Timeline.new().owner(tick) == idle
}

pub proof fn owner_after_giving(before: Timeline, rank: Int, from: Int, until: Int, tick: Int) {
  about before.given(rank, from, until).owner(tick)
  claim before.given(rank, from, until).owner(tick)
    == if before.owner(tick) == idle and from <= tick < until { rank } else { before.owner(tick) }
}

pub proof fn split_ticks(timeline: Timeline, owner: Int, from: Int, middle: Int, until: Int) {
  require from <= middle <= until
  decreases until - middle
  claim timeline.ticks_of(owner, from, until)
    == timeline.ticks_of(owner, from, middle) + timeline.ticks_of(owner, middle, until)

  if middle < until { split_ticks(timeline, owner, from, middle, until - 1) }
}

pub proof fn no_ticks(timeline: Timeline, owner: Int, from: Int, until: Int) {
  decreases until - from
  claim (timeline.ticks_of(owner, from, until) == 0)
    == every tick in from..until { timeline.owner(tick) != owner }

  if from < until { no_ticks(timeline, owner, from, until - 1) }
}

pub proof fn all_ticks(timeline: Timeline, owner: Int, from: Int, until: Int) {
  require from <= until, every tick in from..until { timeline.owner(tick) == owner }
  decreases until - from
  claim timeline.ticks_of(owner, from, until) == until - from

  if from < until { all_ticks(timeline, owner, from, until - 1) }
}

pub proof fn same_ticks(a: Timeline, in_a: Int, b: Timeline, in_b: Int, from: Int, until: Int) {
  require every tick in from..until { (a.owner(tick) == in_a) == (b.owner(tick) == in_b) }
  decreases until - from
  claim a.ticks_of(in_a, from, until) == b.ticks_of(in_b, from, until)

  if from < until { same_ticks(a, in_a, b, in_b, from, until - 1) }
}

pub proof fn only_ticks_left(timeline: Timeline, rank: Int, owner: Int, from: Int, until: Int) {
  require every tick in from..until {
    (timeline.owner(tick) >= rank) == (timeline.owner(tick) == owner)
  }

  decreases until - from
  claim timeline.ticks_left_for(rank, from, until) == timeline.ticks_of(owner, from, until)

  if from < until { only_ticks_left(timeline, rank, owner, from, until - 1) }
}

pub proof fn split_ticks_left(timeline: Timeline, rank: Int, from: Int, middle: Int, until: Int) {
  require from <= middle <= until
  decreases until - middle
  claim timeline.ticks_left_for(rank, from, until)
    == timeline.ticks_left_for(rank, from, middle) + timeline.ticks_left_for(rank, middle, until)

  if middle < until { split_ticks_left(timeline, rank, from, middle, until - 1) }
}

pub proof fn are_ticks_left(timeline: Timeline, rank: Int, owner: Int, from: Int, until: Int) {
  require owner >= rank
  decreases until - from
  claim timeline.ticks_of(owner, from, until) <= timeline.ticks_left_for(rank, from, until)

  if from < until { are_ticks_left(timeline, rank, owner, from, until - 1) }
}

// Giving out ticks doesn't change how many any other sensor has.
pub proof fn others_keep_their_ticks(
  before: Timeline,
  rank: Int,
  from: Int,
  until: Int,
  other: Int,
  start: Int,
  end: Int,
) {
  about before.given(rank, from, until).ticks_of(other, start, end)
  claim if (other != rank and other != idle) or end <= from or until <= start {
    before.given(rank, from, until).ticks_of(other, start, end)
      == before.ticks_of(other, start, end)
  }
}
