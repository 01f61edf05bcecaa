import ./model { random_sensors }

test "the measurements and the competitors are the model's" {
  seed = each(0..200)
  problem = Problem { sensors: random_sensors(u64(seed), 8), horizon: 300 + seed, window: 10_000 }
  expected = model.deferred(problem.sensors, problem.horizon)

  var updates = List<model.Booking>()
  deferred = defer(problem, (rank, update) => {
    updates.push(model.Booking { rank, release: update.sampled_at, finish: update.finished_at })
  })

  if expected.shortfall is some(short) {
    :missed(found) = deferred else panic("expected a miss")
    expect (found.rank, found.from, found.until) == (short.rank, short.earliest, short.expiry)
    expect found.free_ticks() == short.free_ticks
    expect found.competitors.map(c => (Int(c.rank), c.updates, Int(c.first_release), Int(c.ticks)))
      == expected.competitors(short)
  } else {
    :valid(run, _) = deferred else panic("expected a valid schedule")
    expect updates == expected.bookings.sorted_by(booking => booking.finish)
    expect run.free_ticks == expected.owners.count(owner => owner is none)
    for rank, reading in run.readings {
      expect reading.greatest_age_by(run.now) == model.greatest_age(updates, rank, problem.horizon)
    }
  }
}
