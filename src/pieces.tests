import ./batches { Changes }
import ./channels { Channel }
import ./grid { Span }
import ./packets { Packet }
import ./readings { Reading }

// Everything is drawn from a few values, so that packets often overlap, agree and are withdrawn.
type Few = Int where 0 <= it <= 2
data Sent { start: Few, revision: Few, fingerprint: Few, values: [Few; 2] }
data Asked { start: Few, size: Few, revision: Few?, packet: Few? }

const whole = Span { start: 0, end: 4 }

fn Sent.packet(self) -> Packet {
  Packet {
    channel: Channel { name: "A", rate: 1 },
    start: @start,
    shift: 0,
    revision: @revision,
    fingerprint: @fingerprint,
    values: @values.map(value => i32(value)),
  }
}

fn Asked.scope(self) -> Scope {
  Scope {
    span: Span { start: @start, end: @start + @size + 1 },
    revision: @revision,
    packet: @packet,
  }
}

fn piece_of(history: [Sent], withdrawn: [Scope]) -> Piece {
  var samples = Run.empty(whole), changes = Changes {}
  for sent in history { _ = batches.merge(edit samples, sent.packet(), edit changes) }
  Piece { samples, withdrawn, losers: changes.losers, agreed: changes.agreed }
}

// The best comes last.
fn remaining(tick: Int, history: [Sent], withdrawn: [Scope]) -> List<Reading> {
  history
    .filter(sent => sent.start <= tick < sent.start + 2)
    .map(sent => sent.packet().reading_at(tick))
    .filter(reading => not is_withdrawn(tick, reading, withdrawn))
    .sorted_by(reading => (reading.revision, reading.packet, reading.value))
}

test "each tick shows the best reading that remains" (history: [Sent], one: Asked, other: Asked?) {
  withdrawn = [one.scope(), (other else one).scope()]
  shown = piece_of(history, withdrawn).shown()
  for tick in 0..4 {
    expect shown.slot_at(tick).reading() == remaining(tick, history, withdrawn).last()
  }
}

fn revised(revision: Few, values: [Few; 2]) -> Sent {
  Sent { start: 0, revision, fingerprint: 0, values }
}

test "a damaged slot stays damaged, since its reading may not have been withdrawn" {
  var piece =
    piece_of([revised(0, [1, 1]), revised(1, [2, 2])], [Scope { span: whole, revision: 1 }])
  piece.samples.bytes[0] ^= 4
  shown = piece.shown()
  expect shown.slot_at(0) is :damaged and shown.slot_at(1).reading()?.value == 1
}
