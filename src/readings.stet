// One shared reading, and the record of how old it got. Every age in a report comes from here.
import ./rounds { Ending }
import ./sensors { Ticks, Time, max_ticks }

// A time or an age that may reach into the next round.
pub type LongTime = Int where 0 <= it <= 2 * max_ticks

// A finished update. Its sample is the shared reading from `finished_at` until the next one
// finishes.
pub data Update { sampled_at: Time, finished_at: Time }

pub type Reading {
  pub readonly lifetime: Ticks,
  pub readonly cost: Ticks,

  // Both are none until the first update finishes.
  pub readonly first_ready_at: Time? = none,
  pub readonly latest: Update? = none,

  // The update before the latest.
  pub readonly previous: Update? = none,

  pub readonly greatest_age: Time = 0,
  pub readonly update_count: Time = 0,

  // The processor time that this reading's updates have had, including one that's under way.
  pub readonly ticks_used: Time = 0,

  // The update under way needs this many more ticks. It's 0 if there's none.
  pub readonly ticks_needed: Time = 0,
  pub readonly next_sampled_at: Time = 0,

  // Every finished update.
  pub readonly history: ProofOnly<List<Update>> = proof_only([]),
}
  claim @history.size == @update_count and @latest == @history.last()
  claim @previous == @history.get(@history.size - 2)
  claim @first_ready_at == @history.first()?.finished_at
  claim @ticks_used + @ticks_needed == (@update_count + Int(@ticks_needed > 0)) * @cost

  // The greatest age is exact: no sample was older when it was replaced, and one was that old.
  claim every i in 1..@history.size { age_replaced(@history, i) <= @greatest_age }
  claim @greatest_age == 0
    or any i in 1..@history.size { age_replaced(@history, i) == @greatest_age }

// The age that the previous sample had reached when update i finished.
spec fn age_replaced(history: [Update], i: Int) -> Int {
  history[i].finished_at - history[i - 1].sampled_at
}

// Whether some update had finished by this tick, with a sample that hadn't expired.
pub spec fn is_fresh_in(history: [Update], lifetime: Int, tick: Int) -> Bool {
  any update in history { update.finished_at <= tick < update.sampled_at + lifetime }
}

// The age that update i's sample had reached when it was replaced, or by `now` if it's still in
// use.
pub spec fn age_reached(history: [Update], i: Int, now: Int) -> Int {
  (history.get(i + 1)?.finished_at else now) - (history.get(i)?.sampled_at else now)
}

// Whether the first update finished within one lifetime, and no sample outlived its own.
pub spec fn is_kept_fresh(history: [Update], lifetime: Int, now: Int) -> Bool {
  history.size > 0
    and history[0].finished_at <= lifetime
    and every i in 0..history.size { age_reached(history, i, now) <= lifetime }
}

pub fn Reading.new(lifetime: Ticks, cost: Ticks) -> Reading { Reading { lifetime, cost } }

// Takes a sample, which isn't shared until the update has had all of its ticks.
pub fn Reading.release(edit self, now: Time) {
  require @ticks_needed == 0
  claim identical(self, Reading { ..old self, next_sampled_at: now, ticks_needed: @cost })

  @next_sampled_at = now
  @ticks_needed = @cost
}

// When the update that's under way was released, if there is one.
pub fn Reading.under_way_since(self) -> Time? {
  if @ticks_needed > 0 { @next_sampled_at } else { none }
}

// Works on the update under way for the ticks in `from..until`.
pub fn Reading.work(edit self, from: Time, until: Time) {
  require from < until, until - from <= @ticks_needed
  claim @ticks_needed == old @ticks_needed - (until - from)
  claim @ticks_used == old @ticks_used + (until - from)

  // Being preempted neither shares the sample early nor makes it any younger.
  claim @next_sampled_at == old @next_sampled_at
  claim @history
    == if @ticks_needed > 0 {
      old @history
    } else {
      old @history + [Update { sampled_at: @next_sampled_at, finished_at: until }]
    }

  @ticks_used += until - from
  @ticks_needed -= until - from
  if @ticks_needed > 0 { return }

  update = Update { sampled_at: @next_sampled_at, finished_at: until }
  @previous = @latest
  if @previous is some(replaced) {
    @greatest_age = max(@greatest_age, until - replaced.sampled_at)
  } else {
    @first_ready_at = until
  }

  @latest = update
  @update_count += 1
  @history = proof_only(@history + [update])
}

// When the latest sample goes out of use, if the run ends at `end`. In a round, that's when the
// first update finishes again.
pub fn Reading.in_use_until(self, end: Time, ending: Ending) -> LongTime {
  if ending is :repeats and @first_ready_at is some(ready_at) { end + ready_at } else { end }
}

// The greatest age up to `now`, which counts the sample that's still in use.
pub fn Reading.greatest_age_by(self, now: LongTime) -> LongTime {
  // No sample got older than this, and one got this old.
  claim every i in 0..@history.size { age_reached(@history, i, now) <= result }
  claim result == 0 or any i in 0..@history.size { age_reached(@history, i, now) == result }

  latest = @latest else return @greatest_age
  max(@greatest_age, now - latest.sampled_at)
}

// Whether the first sample was ready within one lifetime, and none has gone stale since.
pub fn Reading.was_fresh_until(self, now: LongTime) -> Bool {
  claim if result {
    @first_ready_at is some(ready_at)
      and ready_at <= @lifetime
      and every tick in ready_at..now { is_fresh_in(@history, @lifetime, tick) }
  }

  // It refuses nothing that keeps the rules.
  claim result == is_kept_fresh(@history, @lifetime, now)

  ready_at = @first_ready_at else return false
  proof fresh_until_expiry(self, @update_count - 1)
  ready_at <= @lifetime and @greatest_age_by(now) <= @lifetime
}

proof fn fresh_until_expiry(reading: Reading, i: Int) {
  require 0 <= i < reading.history.size
  claim if reading.greatest_age <= reading.lifetime {
    every tick in reading.history[0].finished_at..reading.history[i].sampled_at + reading.lifetime {
      is_fresh_in(reading.history, reading.lifetime, tick)
    }
  }

  if i > 0 { fresh_until_expiry(reading, i - 1) }
}
