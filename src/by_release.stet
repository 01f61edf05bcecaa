// The chosen schedule's updates, in order of release. One update can be preempted for most of a
// run, so sorting the replay's would keep most of them. Instead, each finish is worked out ahead.
import ./deferral { Booking, Planner }
import ./fixed_releases { FixedReleases }
import ./processor { Processor, Release }
import ./readings { Update }
import ./schedule { Choice, Problem }
import ./sensors { Rank, Time }
import ./timetable { Slot }

// Passes each update to `on_release`. Nothing was stored, so this makes the releases again.
pub fn each_update<E>(problem: Problem, choice: Choice, on_release: fn(Rank, Update) fails E) {
  match choice {
    :deferred(_) => each_deferred(problem, on_release)
    :fixed(run, slots) => each_fixed(problem, run, slots, on_release)
    :neither => {}
  }
}

fn each_deferred<E>(problem: Problem, on_release: fn(Rank, Update) fails E) {
  var planner = Planner.new(problem.sensors, problem.horizon, problem.window, problem.ending)
  var due = List<Booking>()
  loop {
    progress = planner.advance(edit due)
    for booking in due { pass_on(booking, on_release) }
    outcome = progress else continue
    if outcome is not :planned(_) { panic("planning again didn't find the same schedule") }
    return
  }
}

fn each_fixed<E>(
  problem: Problem,
  run: Processor,
  slots: [Slot],
  on_release: fn(Rank, Update) fails E,
) {
  var releases = FixedReleases.new(problem.sensors, slots, run.now, problem.ending)
  while releases.next() is some(release) {
    pass_on(Booking { release, finish: fixed_finish(run, slots, release) }, on_release)
  }
}

// An update takes its whole slot, unless it's the sensor's last. A run that stops can leave out
// updates that would have preempted that one, so its finish comes from the replay.
fn fixed_finish(run: Processor, slots: [Slot], release: Release) -> Time {
  if run.readings[release.rank].latest is some(last) and last.sampled_at == release.at {
    return last.finished_at
  }

  slot = slots[release.rank]
  release.at + slot.finish - slot.offset
}

fn pass_on<E>(booking: Booking, on_release: fn(Rank, Update) fails E) {
  release = booking.release
  on_release(release.rank, Update { sampled_at: release.at, finished_at: booking.finish })
}
