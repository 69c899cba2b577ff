// Which of a channel's readings a withdrawal covers.
import ./grid { Span }
import ./readings { Fingerprint, Reading, Revision }

pub data Scope { span: Span, revision: Revision? = none, packet: Fingerprint? = none }

pub fn Scope.covers(self, tick: Int, reading: Reading) -> Bool {
  // A reading is only spared if it's outside the window, or an option names something else.
  claim (not result)
    == (not @span.has(tick)
      or (@revision is some(revision) and revision != reading.revision)
      or (@packet is some(packet) and packet != reading.packet))

  @span.start <= tick < @span.end
    and (@revision is none or @revision == reading.revision)
    and (@packet is none or @packet == reading.packet)
}

pub fn is_withdrawn(tick: Int, reading: Reading, withdrawn: [Scope]) -> Bool {
  withdrawn.any(scope => scope.covers(tick, reading))
}

// Returns the scopes that share a tick with a span.
pub fn touching(withdrawn: [Scope], span: Span) -> List<Scope> {
  claim every tick in span.start..span.end {
    every reading: Reading {
      is_withdrawn(tick, reading, result) == is_withdrawn(tick, reading, withdrawn)
    }
  }

  withdrawn.filter(scope => scope.span.overlap(span) is not none)
}

test "a scope includes its start and not its end, and each option has to match" {
  reading = Reading { value: 0, revision: 1, shift: 0, packet: 7 }
  (tick, revision, packet) = (each(2..7), each(none, 0, 1, 2), each(none, 0, 7))
  expect Scope { span: Span { start: 3, end: 5 }, revision, packet }.covers(tick, reading)
    == (tick is 3 | 4 and revision is none | some(1) and packet is none | some(7))
}
