// The lowest and the highest value over a stretch of ticks. They're only known if every tick has a
// sample, since the ground may have done anything while the station was dead.
import ./grid { Span }
import ./runs { Run }

pub data Extremes { min: i32, max: i32 }

pub fn Extremes.swing(self) -> Int {
  claim result == @max - @min

  Int(@max) - @min
}

spec fn value_at(run: Run, tick: Int) -> i32? {
  if run.start <= tick < run.end() { run.slot_at(tick).reading()?.value } else { none }
}

spec fn describes(found: Extremes?, run: Run, start: Int, end: Int) -> Bool {
  known = found else return any tick in start..end { value_at(run, tick) is none }
  (every tick in start..end {
    value_at(run, tick) is some(value) and known.min <= value <= known.max
  })
    and (any tick in start..end { value_at(run, tick) == known.min })
    and (any tick in start..end { value_at(run, tick) == known.max })
}

// Returns none if a tick of the span has no sample. Adds its damaged slots to `damaged`.
pub fn find(run: Run, span: Span, edit damaged: Int) -> Extremes? {
  require run.start <= span.start < span.end <= run.end()

  claim describes(result, run, span.start, span.end)

  // The ground only looks still if the same value was really measured at every tick.
  claim if result is some(known) and known.swing() == 0 {
    every tick in span.start..span.end {
      run.slot_at(tick) is :held(reading) and reading.value == known.min
    }
  }

  // Damage doesn't go unreported, and isn't made up.
  claim damaged >= old damaged
  claim (damaged > old damaged)
    == any tick in span.start..span.end { run.slot_at(tick) is :damaged }

  var found: Extremes? = none
  for tick in span.start..span.end {
    invariant tick == span.start or describes(found, run, span.start, tick)

    slot = run.slot_at(tick)
    if slot is :damaged { damaged += 1 }
    here = slot.reading().map(reading => Extremes { min: reading.value, max: reading.value })
    found = if tick == span.start { here } else { join(found, here) }
  }

  found
}

// Returns the extremes of two stretches together.
pub fn join(earlier: Extremes?, later: Extremes?) -> Extremes? {
  (one, other) = (try earlier, try later)
  Extremes { min: min(one.min, other.min), max: max(one.max, other.max) }
}

// A stretch can be read in two parts, wherever it's cut.
pub proof fn any_cut_will_do(run: Run, span: Span, cut: Int, earlier: Extremes?, later: Extremes?) {
  require span.start < cut < span.end
  require describes(earlier, run, span.start, cut) and describes(later, run, cut, span.end)

  claim describes(join(earlier, later), run, span.start, span.end)
}
