const horizon = 40

type Instant = Int where 0 <= it <= horizon
type Wanted = Int where 1 <= it <= 6
data Request { from: Instant, until: Instant, wanted: Wanted }

fn anyone() -> ProofOnly<Rank> { proof_only(0) }

fn FreeTime.ticks(self) -> List<Int> {
  var ticks = List<Int>()
  for gap in @gaps {
    for tick in gap.start..gap.end { ticks.push(tick) }
  }

  ticks
}

test "agrees with a plain list of free ticks" (requests: List<Request>) {
  var free = FreeTime.new(horizon), model = List.filled_by(horizon, tick => tick)
  for request in requests {
    (from, until) = (min(request.from, request.until), max(request.from, request.until))
    expected = copy model.filter(tick => from <= tick < until).last_items(request.wanted)
    room = free.latest_room(from, until, request.wanted)
    expect room.start == (expected.first() else until) and room.found == expected.size
    expect free.earliest_finish(until, request.wanted)
      == model.filter(tick => tick < until).get(request.wanted - 1).map(tick => tick + 1)

    if expected.last() is some(last) {
      expect free.book(room, anyone()) == last + 1
      model.retain(tick => not expected.has(tick))
    }

    expect free.ticks() == model
    expect free.gaps.all(gap => gap.start < gap.end)
  }
}

test "a booking can reach across others" {
  var free = FreeTime.new(12)
  expect free.book(free.latest_room(0, 6, 2), anyone()) == 6
    and free.book(free.latest_room(0, 10, 2), anyone()) == 10
  room = free.latest_room(0, 9, 3)
  expect room.start == 3 and room.found == 3
  expect free.book(room, anyone()) == 8
  expect free.ticks() == [0, 1, 2, 10, 11]
}

test "forgets only the gaps that are over" {
  var free = FreeTime.new(6)
  _ = free.book(free.latest_room(0, 4, 2), anyone())
  free.forget_before(1)
  expect free.ticks() == [0, 1, 4, 5]
  free.forget_before(2)
  expect free.ticks() == [4, 5]
}
