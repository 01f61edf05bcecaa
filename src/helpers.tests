// What the tests of several modules share. Unlike the model, this uses the program's own types.
import ./misses { Miss, UpdateKind }
import ./model

pub fn miss_of(short: model.Shortfall) -> Miss {
  kind: UpdateKind = if short.is_first {
    :first
  } else if short.lasts_until is some(tick) {
    :last(lasts_until: tick)
  } else {
    :next
  }

  Miss {
    rank: short.rank,
    kind,
    earliest: short.earliest,
    due_by: short.due_by,
    free_ticks: short.free_ticks,
    previous_finish: short.previous_finish,
  }
}
