// A preemptive processor that always runs the most urgent update that has been released. It knows
// nothing about how releases are chosen, so replaying a schedule here is an independent check.
import ./readings { Reading, Update, is_fresh_in, is_kept_fresh }
import ./sensors { Rank, Sensor, Time }

// The moment when a sensor is sampled and its update may begin.
pub data Release { at: Time, rank: Rank }

pub type Processor {
  pub readonly now: Time = 0,
  pub readonly free_ticks: Time = 0,
  pub readonly readings: List<Reading>,
  ready: Heap<Rank> = Heap(),
}
  claim @free_ticks + @readings.sum(reading => reading.ticks_used) == @now

pub fn Processor.new(sensors: [Sensor]) -> Processor {
  Processor { readings: sensors.map(sensor => Reading.new(sensor.lifetime, sensor.cost)) }
}

// Runs up to the release, and then starts its update. The sensor's previous one must have finished.
pub fn Processor.release<E>(edit self, release: Release, on_finish: fn(Rank, Update) fails E) {
  require @now <= release.at

  @run_until(release.at, on_finish)
  @readings[release.rank].release(@now)
  @ready.push(release.rank, is_more_urgent)
}

pub fn Processor.run_until<E>(edit self, until: Time, on_finish: fn(Rank, Update) fails E) {
  require @now <= until
  claim if succeeds { @now == until }

  while @now < until {
    rank = copy @ready.peek() else {
      @free_ticks += until - @now
      @now = until
      return
    }

    stop = min(@now + @readings[rank].ticks_needed, until)
    @readings[rank].work(@now, stop)
    @now = stop
    if @readings[rank].ticks_needed == 0 {
      @ready.pop(is_more_urgent)
      on_finish(rank, Update { sampled_at: @readings[rank].next_sampled_at, finished_at: stop })
    }
  }
}

// Whether every reading has stayed within its lifetime, and no update is left unfinished.
pub fn Processor.is_valid(self) -> Bool {
  // Every update finished by the time that the previous sample expired.
  claim if result {
    every reading in @readings {
      every i in 1..reading.history.size {
        reading.history[i].finished_at <= reading.history[i - 1].sampled_at + reading.lifetime
      }
    }
  }

  // Whenever the controller looked after the first sample, there was a reading that it could trust.
  claim if result {
    every reading in @readings {
      reading.first_ready_at is some(ready_at)
        and ready_at <= reading.lifetime
        and every tick in ready_at..@now { is_fresh_in(reading.history, reading.lifetime, tick) }
    }
  }

  // The free time is exactly what the updates left.
  claim if result {
    @free_ticks == @now - @readings.sum(reading => reading.update_count * reading.cost)
  }

  // It refuses nothing that keeps the rules.
  claim result == every reading in @readings {
    reading.ticks_needed == 0 and is_kept_fresh(reading.history, reading.lifetime, @now)
  }

  @readings.all(reading => reading.ticks_needed == 0 and reading.was_fresh_until(@now))
}

pub fn Processor.is_for(self, sensors: [Sensor]) -> Bool {
  claim result
    == (@readings.size == sensors.size and every rank, sensor in sensors {
      @readings[rank].lifetime == sensor.lifetime and @readings[rank].cost == sensor.cost
    })

  @readings.map(reading => (reading.lifetime, reading.cost))
    == sensors.map(sensor => (sensor.lifetime, sensor.cost))
}

fn is_more_urgent(a: Rank, b: Rank) -> Bool { a < b }
