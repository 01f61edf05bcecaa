// A slow and obvious version of the rules, a tick at a time. It calls none of the program's code.
import random
import ./rounds { Ending }
import ./sensors { Sensor, Sensors }

pub data Booking { rank: Int, release: Int, finish: Int }

pub data Shortfall {
  due_by: Int,
  rank: Int,
  is_first: Bool,
  earliest: Int,
  free_ticks: Int,
  previous_finish: Int,
  lasts_until: Int?,
}

pub data Schedule {
  owners: List<Int?>,            // The rank that has each tick.
  bookings: List<Booking> = [],  // In order of release.
  shortfall: Shortfall? = none,
}

// Books each sensor in turn for the whole run, on the last ticks that are free before each expiry.
// Its first update takes the first ones. In a round, its last takes the last ones of all.
pub fn deferred(sensors: [Sensor], horizon: Size, ending: Ending = :stops) -> Schedule {
  var schedule = Schedule { owners: List.filled(horizon, none) }, shortfalls = List<Shortfall>()
  for rank, sensor in sensors {
    var expiry: Int = sensor.lifetime, previous_finish = 0, first_finish: Int? = none
    while ending is :repeats or expiry <= horizon {
      var earliest = previous_finish, due_by = expiry, lasts_until: Int? = none
      if ending is :repeats and first_finish is some(finish) and expiry >= horizon {
        if expiry - horizon >= finish { break }
        while earliest + sensor.lifetime - horizon < finish { earliest += 1 }
        due_by = horizon
        lasts_until = finish
      }

      var free = List<Int>()
      for tick in earliest..due_by {
        if schedule.owners[tick] is none { free.push(tick) }
      }

      is_first = not schedule.bookings.any(booking => booking.rank == rank)
      if free.size < sensor.cost {
        shortfalls.push(Shortfall {
          due_by,
          rank,
          is_first,
          earliest,
          free_ticks: free.size,
          previous_finish,
          lasts_until,
        })

        break
      }

      ticks = if is_first { free.first_items(sensor.cost) } else { free.last_items(sensor.cost) }
      for tick in ticks { schedule.owners[tick] = rank }
      previous_finish = ticks[ticks.size - 1] + 1
      if is_first { first_finish = previous_finish }
      schedule.bookings.push(Booking { rank, release: ticks[0], finish: previous_finish })
      expiry = ticks[0] + sensor.lifetime
    }
  }

  schedule.bookings.sort_by(booking => booking.release)
  schedule.shortfall = shortfalls.min_by(shortfall => (shortfall.due_by, shortfall.rank))
  schedule
}

// The (offset, finish, period) of each sensor that's placed, and which ticks they take in the last
// period.
pub data Timetable { slots: List<(Int, Int, Int)>, is_busy: List<Bool> }

// Each way to give the sensor the first free ticks and a multiple of the last period that keeps it
// fresh, with the longest period first.
fn Timetable.each_with(self, sensor: Sensor) -> List<Timetable> {
  var ticks = List<Int>(), longer = List<Timetable>()
  for tick in 0..sensor.lifetime {
    if ticks.size < sensor.cost and not @is_busy[tick % @is_busy.size] { ticks.push(tick) }
  }

  if ticks.size < sensor.cost { return [] }
  (offset, finish) = (ticks[0], ticks[ticks.size - 1] + 1)
  for period in @is_busy.size..=sensor.lifetime by @is_busy.size {
    if period < finish or period + finish > offset + sensor.lifetime { continue }

    var is_busy = List.filled_by(period, tick => @is_busy[tick % @is_busy.size])
    for tick in ticks { is_busy[tick] = true }
    longer.push(Timetable { slots: @slots + [(offset, finish, period)], is_busy })
  }

  longer.reversed()
}

// The slots if every period is a multiple of `shortest`, and each sensor takes the longest that it
// can.
pub fn fixed(sensors: [Sensor], shortest: Int) -> List<(Int, Int, Int)> {
  var timetable = Timetable { slots: [], is_busy: List.filled(shortest, false) }
  for sensor in sensors {
    timetable = copy timetable.each_with(sensor).first() else break
  }

  timetable.slots
}

// Every timetable that places the most sensors, with the longest first period first, then the
// longest second, and so on. The first is over half of the longest that its sensor allows.
pub fn fullest_timetables(sensors: [Sensor]) -> List<Timetable> {
  empty = Timetable { slots: [], is_busy: [false] }
  longest = sensors[0].lifetime - sensors[0].cost
  var fullest = empty.each_with(sensors[0]).filter(each => 2 * each.is_busy.size > longest)
  if fullest.is_empty() { return [empty] }

  for sensor in sensors[1..] {
    fuller = fullest.flat_map(each => each.each_with(sensor))
    if fuller.is_empty() { break }
    fullest = fuller
  }

  fullest
}

// Of those, the first that leaves the greatest share of its run free, or just the first if they
// leave a sensor out.
pub fn best_fixed(sensors: [Sensor], horizon: Int, ending: Ending) -> List<(Int, Int, Int)> {
  timetables = fullest_timetables(sensors)
  var best = copy timetables[0].slots, most = (0, 1)
  if best.size < sensors.size { return best }

  for timetable in timetables {
    share = match ending {
      :stops => (left_by_fixed(sensors, timetable.slots, horizon), horizon)
      :repeats => (timetable.is_busy.count(is_busy => not is_busy), timetable.is_busy.size)
    }

    if share.0 * most.1 > most.0 * share.1 { (best, most) = (timetable.slots, share) }
  }

  best
}

// The ticks that are left if each sensor is updated in its slot until a sample outlasts the run.
pub fn left_by_fixed(sensors: [Sensor], slots: [(Int, Int, Int)], horizon: Int) -> Int {
  var left = horizon
  for rank, (offset, _, period) in slots {
    var at = offset
    left -= sensors[rank].cost
    while at + sensors[rank].lifetime <= horizon {
      at += period
      left -= sensors[rank].cost
    }
  }

  left
}

// The longest period, with every release in it.
pub fn fixed_round(sensors: [Sensor], slots: [(Int, Int, Int)]) -> Schedule {
  length = slots.map(slot => slot.2).max() else panic("expected a slot")
  var releases = List<(Int, Int)>()
  for rank, (offset, _, period) in slots {
    for at in offset..length by period { releases.push((at, rank)) }
  }

  dispatched(sensors, releases, length)
}

// The best slots for a round, if any place every sensor.
pub fn best_round(sensors: [Sensor]) -> List<(Int, Int, Int)>? {
  best = best_fixed(sensors, 0, :repeats)
  if best.size == sensors.size { best } else { none }
}

// The free ticks, and all the ticks.
pub fn Schedule.free_share(self) -> (Int, Int) {
  (@owners.count(owner => owner is none), @owners.size)
}

// Runs (time, rank) releases, giving each tick to the most urgent update that's waiting. Its
// bookings are the updates that finished.
pub fn dispatched(sensors: [Sensor], releases: [(Int, Int)], horizon: Size) -> Schedule {
  var schedule = Schedule { owners: List.filled(horizon, none) }
  var needed = List.filled(sensors.size, 0), released_at = List.filled(sensors.size, 0)
  for tick in 0..horizon {
    for (at, rank) in releases {
      if at == tick { (needed[rank], released_at[rank]) = (sensors[rank].cost, at) }
    }

    rank = needed.find_where(ticks => ticks > 0) else continue
    schedule.owners[tick] = rank
    needed[rank] -= 1
    if needed[rank] == 0 {
      schedule.bookings.push(Booking { rank, release: released_at[rank], finish: tick + 1 })
    }
  }

  schedule.bookings.sort_by(booking => booking.release)
  schedule
}

// Each more urgent sensor that has a tick in the way: (rank, updates, first release, ticks).
pub fn Schedule.competitors(self, short: Shortfall) -> List<(Int, Int, Int, Int)> {
  var rows = List<(Int, Int, Int, Int)>()
  for rank in 0..short.rank {
    ticks = @owners[short.earliest..short.due_by].count(owner => owner == rank)
    updates = @bookings.filter(booking => {
      booking.rank == rank and booking.release < short.due_by and booking.finish > short.earliest
    })

    if ticks > 0 { rows.push((rank, updates.size, updates[0].release, ticks)) }
  }

  rows
}

// Looks at the shared reading in every tick, and takes its age at the end of that tick.
pub fn greatest_age(bookings: [Booking], rank: Int, horizon: Int) -> Int {
  own = bookings.filter(booking => booking.rank == rank)
  var greatest = 0
  for tick in 0..horizon {
    if own.last_where(booking => booking.finish <= tick) is some(shared) {
      greatest = max(greatest, tick + 1 - shared.release)
    }
  }

  greatest
}

// What happens when a controller makes this schedule's releases in each of several rounds.
pub fn Schedule.repeated(self, sensors: [Sensor], rounds: Size) -> Schedule {
  var releases = List<(Int, Int)>()
  for round in 0..rounds {
    for booking in @bookings {
      releases.push((round * @owners.size + booking.release, booking.rank))
    }
  }

  dispatched(sensors, releases, rounds * @owners.size)
}

// Sensors s0, s1 and so on from (lifetime, cost) pairs, in the order given.
pub fn sensors_of(pairs: [(Int, Int)]) -> Sensors {
  List.filled_by(pairs.size, i => Sensor { name: "s{i}", lifetime: pairs[i].0, cost: pairs[i].1 })
}

// Up to `most` sensors in order of urgency, with a load that ranges from light to impossible.
pub fn random_sensors(seed: u64, most: Int) -> Sensors {
  var rng = random.new(seed)
  count = 1 + rng.below(most)
  top_cost = 1 + rng.below(6)
  shortest = 2 + rng.below(count * (top_cost + 1))
  spread = 1 + rng.below(4 * shortest)
  pairs = List.filled_by(count, _ => (shortest + rng.below(spread), 1 + rng.below(top_cost)))
  sensors_of(pairs.sorted_by(pair => (pair.0, -pair.1)))
}

// Up to 8 sensors with lifetimes up to 250. The first is fast, so the others have many periods to
// choose from, and some are costly enough to need a short one.
pub fn sensors_with_choices(seed: u64) -> Sensors {
  var rng = random.new(seed)
  count = 2 + rng.below(6)
  shortest = 15 + rng.below(110)
  spread = 1 + rng.below(251 - shortest)
  slow = List.filled_by(count, _ => {
    lifetime = shortest + rng.below(spread)
    (lifetime, 1 + rng.below(1 + lifetime / (count + rng.below(3 * count))))
  })

  sensors_of([(4 + rng.below(11), 1)] + slow.sorted_by(pair => (pair.0, -pair.1)))
}

// 200 to 400 sensors in order of urgency, whose updates would take about `percent` of the processor
// if each ran once in a lifetime.
pub fn controller_sensors(seed: u64, percent: Int) -> Sensors {
  var rng = random.new(seed)
  count = 200 + rng.below(201)
  shortest = 139 * count / percent
  pairs = List.filled_by(count, _ => (shortest + rng.below(shortest), 1 + rng.below(3)))
  sensors_of(pairs.sorted_by(pair => (pair.0, -pair.1)))
}
