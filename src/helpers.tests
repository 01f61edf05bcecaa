// What the tests of several modules share. Unlike the model, this uses the program's own types.
import ./misses { Miss, UpdateKind }
import ./model
import ./processor { Processor }
import ./readings { Update }
import ./sensors { Rank, Sensor, Sensors }
import ./timetable { Slot }

pub fn miss_of(short: model.Shortfall) -> Miss {
  kind: UpdateKind = if short.is_first {
    :first
  } else if short.lasts_until is some(tick) {
    :last(lasts_until: tick)
  } else {
    :next
  }

  Miss {
    rank: short.rank,
    kind,
    earliest: short.earliest,
    due_by: short.due_by,
    free_ticks: short.free_ticks,
    previous_finish: short.previous_finish,
  }
}

pub fn slots_of(triples: [(Int, Int, Int)]) -> List<Slot> {
  triples.map(((offset, finish, period)) => Slot { offset, finish, period })
}

// The (lifetime, cost) pairs that `sensors_of` takes.
pub fn pairs_of(sensors: [Sensor]) -> List<(Int, Int)> {
  sensors.map(sensor => (Int(sensor.lifetime), Int(sensor.cost)))
}

// The updates that `produce` passes to its argument, in that order.
pub fn collect_updates(produce: fn(fn(Rank, Update))) -> List<model.Booking> {
  var updates = List<model.Booking>()
  produce((rank, update) => {
    updates.push(model.Booking { rank, release: update.sampled_at, finish: update.finished_at })
  })

  updates
}

// Replays the round on the model's processor, and compares what `run` measured in just one.
pub fn check_three_rounds(sensors: Sensors, round: model.Schedule, run: Processor) {
  replayed = round.repeated(sensors, 3)
  for owners in replayed.owners.chunks(run.now) {
    expect owners.count(owner => owner is none) == run.free_ticks
  }

  for rank, sensor in sensors {
    age = model.greatest_age(replayed.bookings, rank, 3 * run.now)
    expect age <= sensor.lifetime and run.greatest_age(rank, :repeats) == age
  }
}
