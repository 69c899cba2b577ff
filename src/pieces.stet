// What a piece of a day shows once some of its readings are withdrawn.
import ./batches { Outranked }
import ./readings { Reading, held_after }
import ./runs { Run }
import ./scopes { Scope, is_withdrawn }

// All that a query read in one turn at the lock. The logs are only read if it needs them.
pub data Piece {
  samples: Run,
  withdrawn: List<Scope>,
  losers: List<Outranked> = [],
  agreed: List<Outranked> = [],
  damaged_records: Int = 0,  // in the logs, apart from those that an earlier piece met
}

spec fn holds_withdrawn(run: Run, tick: Int, withdrawn: [Scope]) -> Bool {
  run.start <= tick < run.end()
    and run.slot_at(tick) is :held(reading)
    and is_withdrawn(tick, reading, withdrawn)
}

fn is_sample_withdrawn(samples: Run, tick: Int, withdrawn: [Scope]) -> Bool {
  claim result == holds_withdrawn(samples, tick, withdrawn)

  samples.slot_at(tick) is :held(reading) and is_withdrawn(tick, reading, withdrawn)
}

// `shown` only needs the logs if this is true.
pub fn Piece.has_withdrawn_sample(self) -> Bool {
  claim result
    == any tick in @samples.start..@samples.end() { holds_withdrawn(@samples, tick, @withdrawn) }

  if @withdrawn.is_empty() { return false }
  for tick in @samples.start..@samples.end() {
    if is_sample_withdrawn(@samples, tick, @withdrawn) { return true }
  }

  false
}

// The logged readings of a tick that aren't withdrawn.
spec fn remaining_at(tick: Int, logged: [Outranked], withdrawn: [Scope]) -> [Reading] {
  claim every reading: Reading {
    result.has(reading)
      == (logged.has(Outranked { tick, reading }) and not is_withdrawn(tick, reading, withdrawn))
  }

  last = logged.last() else return []
  earlier = remaining_at(tick, logged[..logged.size - 1], withdrawn)
  if last.tick == tick and not is_withdrawn(tick, last.reading, withdrawn) {
    earlier + [last.reading]
  } else {
    earlier
  }
}

// In place of a withdrawn sample is what its tick would hold if only the readings that remain had
// arrived. No other slot is touched.
spec fn is_screened(shown: Run, samples: Run, logged: [Outranked], withdrawn: [Scope]) -> Bool {
  shown.start == samples.start
    and shown.bytes.size == samples.bytes.size
    and every tick in shown.start..shown.end() {
      if holds_withdrawn(samples, tick, withdrawn) {
        shown.slot_at(tick).reading() == held_after(remaining_at(tick, logged, withdrawn))
      } else {
        shown.slot_at(tick) == samples.slot_at(tick)
      }
    }
}

// Returns the samples as they would be if no withdrawn reading had arrived.
pub fn Piece.shown(self) -> Run {
  claim is_screened(result, @samples, @losers + @agreed, @withdrawn)

  // A withdrawn reading never shows, whatever the logs have.
  claim every tick in result.start..result.end() { not holds_withdrawn(result, tick, @withdrawn) }
  claim if @withdrawn.is_empty() { result == @samples }

  screen(@samples, @losers + @agreed, @withdrawn)
}

fn screen(samples: Run, logged: [Outranked], withdrawn: [Scope]) -> Run {
  claim is_screened(result, samples, logged, withdrawn)
  claim if withdrawn.is_empty() { result == samples }

  var shown = copy samples
  if withdrawn.is_empty() { return shown }
  for tick in samples.start..samples.end() {
    invariant shown.start == samples.start and shown.bytes.size == samples.bytes.size
    invariant every other in shown.start..shown.end() {
      if other < tick and holds_withdrawn(samples, other, withdrawn) {
        shown.slot_at(other) is :missing
      } else {
        shown.slot_at(other) == samples.slot_at(other)
      }
    }

    if is_sample_withdrawn(samples, tick, withdrawn) { shown.clear(tick) }
  }

  for at, other in logged {
    invariant is_screened(shown, samples, logged[..at], withdrawn)

    if is_sample_withdrawn(samples, other.tick, withdrawn)
        and not is_withdrawn(other.tick, other.reading, withdrawn) {
      _ = shown.offer(other.tick, other.reading)
    }
  }

  shown
}

// Suppose that a tick's slot has the winner of its arrivals, and that the logs have all the others.
// Then it shows the winner of just those that aren't withdrawn, whatever order they're put in.
pub proof fn as_if_never_arrived(
  shown: Run,
  samples: Run,
  logged: [Outranked],
  withdrawn: [Scope],
  tick: Int,
  arrivals: [Reading],
  sound: [Reading],
) {
  require is_screened(shown, samples, logged, withdrawn) and shown.start <= tick < shown.end()
  require samples.slot_at(tick).reading() == held_after(arrivals)
  require every reading: Reading {
    arrivals.has(reading)
      == (held_after(arrivals) == reading or logged.has(Outranked { tick, reading }))
  }

  require every reading: Reading {
    sound.has(reading) == (arrivals.has(reading) and not is_withdrawn(tick, reading, withdrawn))
  }

  claim shown.slot_at(tick).reading() == held_after(sound)
}

// Returns the logged readings that remain and may be in conflict with what's shown. One that only
// agreed is spoken for by a better one of its value, unless its tick has lost a sample or a loser.
pub fn Piece.contenders(self) -> List<Outranked> {
  // No withdrawn reading is listed, and no other loser is left out.
  claim every one in result { not is_withdrawn(one.tick, one.reading, @withdrawn) }
  claim every loser in @losers {
    is_withdrawn(loser.tick, loser.reading, @withdrawn) or result.has(loser)
  }

  var found = List<Outranked>(), disturbed = Set<Int>()
  for loser in @losers {
    if is_withdrawn(loser.tick, loser.reading, @withdrawn) {
      disturbed.add(loser.tick)
    } else {
      found.push(loser)
    }
  }

  found + @agreed.filter(other => {
    not is_withdrawn(other.tick, other.reading, @withdrawn)
      and (disturbed.has(other.tick) or is_sample_withdrawn(@samples, other.tick, @withdrawn))
  })
}

// What a new withdrawal does to the samples, and the damage that was met in finding out.
pub data Effect { replaced: Int = 0, now_missing: Int = 0, damaged: Int = 0 }

// Compares what a piece shows with what it showed under just the `earlier` withdrawals.
pub fn Effect.count(edit self, piece: Piece, earlier: [Scope]) {
  (before, after) = (screen(piece.samples, piece.losers + piece.agreed, earlier), piece.shown())
  for tick in piece.samples.start..piece.samples.end() {
    match (before.slot_at(tick), after.slot_at(tick)) {
      (:held(was), :held(now)) => if was != now { @replaced += 1 }
      (:held(_), _) => @now_missing += 1
      (:damaged, _) => @damaged += 1
      (:missing, _) => {}
    }
  }

  @damaged += piece.damaged_records
}
