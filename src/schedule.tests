import ./model { random_sensors }

test "the measurements and the competitors are the model's" {
  seed = each(0..200)
  problem = Problem { sensors: random_sensors(u64(seed), 8), horizon: 300 + seed, window: 10_000 }
  expected = model.deferred(problem.sensors, problem.horizon)

  var updates = List<model.Booking>()
  deferred = defer(problem, (rank, update) => {
    updates.push(model.Booking { rank, release: update.sampled_at, finish: update.finished_at })
  })

  if expected.shortfall is some(short) {
    :missed(found) = deferred else panic("expected a miss")
    expect (found.rank, found.from, found.until) == (short.rank, short.earliest, short.expiry)
    expect found.free_ticks() == short.free_ticks
    expect found.competitors.map(c => (Int(c.rank), c.updates, Int(c.first_release), Int(c.ticks)))
      == expected.competitors(short)
  } else {
    :valid(run, _) = deferred else panic("expected a valid schedule")
    expect updates == expected.bookings.sorted_by(booking => booking.finish)
    expect run.free_ticks == expected.owners.count(owner => owner is none)
    for rank, reading in run.readings {
      expect reading.greatest_age_by(run.now) == model.greatest_age(updates, rank, problem.horizon)
    }
  }
}

fn method_for(pairs: [(Int, Int)]) -> Str {
  match solve(Problem { sensors: model.sensors_of(pairs), horizon: 3000, window: 1000 }).choice {
    :deferred(_) => "deferred"
    :fixed(_, _) => "fixed"
    :neither => "neither"
  }
}

test method_for {
  [(20, 3), (27, 1), (28, 2)] => "deferred"  // It leaves more time.
  [(7, 2), (11, 3), (30, 2)]  => "deferred"  // No fixed periods fit.
  [(10, 1)]                   => "deferred"  // It's a tie.
  [(11, 3), (18, 4), (20, 2)] => "fixed"     // They leave more time.
  [(11, 3), (14, 3), (30, 4)] => "fixed"     // Deferring misses.
  [(4, 2), (8, 3)]            => "neither"
}

test "whatever is chosen passes its replay" (seed: u64, extra_ticks: u8, window: u8) {
  sensors = random_sensors(seed, 20)
  problem = Problem { sensors, horizon: longest_lifetime(sensors) + 8 * Int(extra_ticks), window }
  solution = solve(problem)
  expect (solution.choice is :neither)
    == (solution.deferred is not :valid(_, _) and solution.fit is :no_room(_))
}
