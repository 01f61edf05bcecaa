// A deferred plan's bookings, in order of release. They're planned a stride at a time, as they're
// asked for.
import ./deferral { Booking, Outcome, Planner, releases_of }
import ./problems { Problem }
import ./sensors { Ticks, max_ticks }

pub type Bookings {
  pub readonly planner: Planner,

  // The latest stride's bookings, of which `next` has returned the first `taken`.
  due: List<Booking> = [],
  taken: Size = 0,

  // It's none until the last stride.
  ended_with: Outcome? = none,

  // The bookings that `next` has returned.
  pub readonly given: ProofOnly<List<Booking>> = proof_only([]),
}
  claim @taken <= @due.size <= @planner.window
  claim releases_of(@given) + releases_of(@due[@taken..]) == @planner.handed_out
  claim every booking in @given { @planner.has_booked(booking) }
  claim every booking in @due { @planner.has_booked(booking) }
  claim if @ended_with is some(outcome) {
    @planner.has_come_to(outcome)
  } else {
    not @planner.has_stopped
  }

  claim every method {
    @planner.sensors == old @planner.sensors
      and @planner.horizon == old @planner.horizon
      and @planner.window == old @planner.window
      and @planner.ending == old @planner.ending
      and @planner.reach == old @planner.reach
  }

pub fn Bookings.new(problem: Problem, reach: Ticks) -> Bookings {
  claim result.planner.is_for(problem) and result.planner.reach == reach and result.given.is_empty()

  Bookings { planner: Planner.new(problem, reach) }
}

// Returns none when planning has come to an end.
pub inline fn Bookings.next(edit self) -> Booking? {
  claim if result is some(booking) {
    @given == old @given + [booking]
      and @planner.has_booked(booking)
      and booking.release.at > (releases_of(old @given).last()?.at else -1)
  } else {
    @given == old @given and @is_over()
  }

  claim releases_of(@given).is_prefix_of(@planner.handed_out)
  claim terminates

  while @taken == @due.size {
    decreases if @ended_with is none { max_ticks + 1 - @planner.edge } else { 0 }

    if @ended_with is not none { return none }
    @ended_with = @planner.advance(edit @due)
    @taken = 0
  }

  booking = @due[@taken]
  @taken += 1
  @given = proof_only(@given + [booking])
  booking
}

pub spec fn Bookings.is_over(self) -> Bool { @ended_with is not none and @taken == @due.size }

pub fn Bookings.outcome(self) -> Outcome {
  proved require @is_over()
  claim @planner.has_come_to(result) and releases_of(@given) == @planner.handed_out

  @ended_with else never
}
