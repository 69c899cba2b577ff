// What a piece of a day shows once some of its readings are withdrawn.
import ./batches { Loser }
import ./runs { Run }
import ./scopes { Scope, is_withdrawn }

// All that a query read in one turn at the lock. The logs are only read if it needs them.
pub data Piece {
  samples: Run,
  withdrawn: List<Scope>,
  losers: List<Loser> = [],
  agreed: List<Loser> = [],
  damaged_records: Int = 0,  // in the logs, apart from those that an earlier piece met
}

pub fn is_sample_withdrawn(samples: Run, tick: Int, withdrawn: [Scope]) -> Bool {
  samples.slot_at(tick) is :held(reading) and is_withdrawn(tick, reading, withdrawn)
}

// `shown` only needs the logs if this is true.
pub fn Piece.has_withdrawn_sample(self) -> Bool {
  if @withdrawn.is_empty() { return false }
  for tick in @samples.start..@samples.end() {
    if is_sample_withdrawn(@samples, tick, @withdrawn) { return true }
  }

  false
}

// Returns the samples as they would be if no withdrawn reading had arrived.
pub fn Piece.shown(self) -> Run { @without(@withdrawn) }

fn Piece.without(self, withdrawn: [Scope]) -> Run {
  var shown = copy @samples
  if withdrawn.is_empty() { return shown }
  for tick in @samples.start..@samples.end() {
    if is_sample_withdrawn(@samples, tick, withdrawn) { shown.clear(tick) }
  }

  refill(edit shown, @samples, @losers, withdrawn)
  refill(edit shown, @samples, @agreed, withdrawn)
  shown
}

// Lets the readings that remain contest the ticks whose samples are withdrawn.
fn refill(edit shown: Run, samples: Run, logged: [Loser], withdrawn: [Scope]) {
  for other in logged {
    if is_sample_withdrawn(samples, other.tick, withdrawn)
        and not is_withdrawn(other.tick, other.reading, withdrawn) {
      _ = shown.offer(other.tick, other.reading)
    }
  }
}
