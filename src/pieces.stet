// What a piece of a day shows once some of its readings are withdrawn.
import ./batches { Loser }
import ./runs { Run }
import ./scopes { Scope, is_withdrawn }

// All that a query read in one turn at the lock. The logs are only read if it needs them.
pub data Piece {
  samples: Run,
  withdrawn: List<Scope>,
  losers: List<Loser> = [],
  agreed: List<Loser> = [],
  damaged_records: Int = 0,  // in the logs, apart from those that an earlier piece met
}

pub fn is_sample_withdrawn(samples: Run, tick: Int, withdrawn: [Scope]) -> Bool {
  samples.slot_at(tick) is :held(reading) and is_withdrawn(tick, reading, withdrawn)
}

// `shown` only needs the logs if this is true.
pub fn Piece.has_withdrawn_sample(self) -> Bool {
  if @withdrawn.is_empty() { return false }
  for tick in @samples.start..@samples.end() {
    if is_sample_withdrawn(@samples, tick, @withdrawn) { return true }
  }

  false
}

// Returns the samples as they would be if no withdrawn reading had arrived.
pub fn Piece.shown(self) -> Run { @without(@withdrawn) }

fn Piece.without(self, withdrawn: [Scope]) -> Run {
  var shown = copy @samples
  if withdrawn.is_empty() { return shown }
  for tick in @samples.start..@samples.end() {
    if is_sample_withdrawn(@samples, tick, withdrawn) { shown.clear(tick) }
  }

  refill(edit shown, @samples, @losers, withdrawn)
  refill(edit shown, @samples, @agreed, withdrawn)
  shown
}

// Lets the readings that remain contest the ticks whose samples are withdrawn.
fn refill(edit shown: Run, samples: Run, logged: [Loser], withdrawn: [Scope]) {
  for other in logged {
    if is_sample_withdrawn(samples, other.tick, withdrawn)
        and not is_withdrawn(other.tick, other.reading, withdrawn) {
      _ = shown.offer(other.tick, other.reading)
    }
  }
}

// Returns the logged readings that remain and may be in conflict with what's shown. One that only
// agreed is spoken for by a better one of its value, unless its tick has lost a sample or a loser.
pub fn Piece.contenders(self) -> List<Loser> {
  var found = List<Loser>(), disturbed = Set<Int>()
  for loser in @losers {
    if is_withdrawn(loser.tick, loser.reading, @withdrawn) {
      disturbed.add(loser.tick)
    } else {
      found.push(loser)
    }
  }

  found + @agreed.filter(other => {
    not is_withdrawn(other.tick, other.reading, @withdrawn)
      and (disturbed.has(other.tick) or is_sample_withdrawn(@samples, other.tick, @withdrawn))
  })
}

// What a new withdrawal does to the samples, and the damage that was met in finding out.
pub data Effect { replaced: Int = 0, now_missing: Int = 0, damaged: Int = 0 }

// Compares what a piece shows with what it showed under just the `earlier` withdrawals.
pub fn Effect.count(edit self, piece: Piece, earlier: [Scope]) {
  (before, after) = (piece.without(earlier), piece.shown())
  for tick in piece.samples.start..piece.samples.end() {
    match (before.slot_at(tick), after.slot_at(tick)) {
      (:held(was), :held(now)) => if was != now { @replaced += 1 }
      (:held(_), _) => @now_missing += 1
      (:damaged, _) => @damaged += 1
      (:missing, _) => {}
    }
  }

  @damaged += piece.damaged_records
}
