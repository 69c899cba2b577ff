// A channel's withdrawals, and the bytes that they're saved as: a CRC-32C, and then the ledger.
import bytes { Bytes }
import crc
import ./grid { Span }
import ./readings { Reading }
import ./scopes { Scope, is_withdrawn }

pub type Reason = Text where 1 <= it.char_count() <= 200 and not it.has_controls()

pub type State = active | restored

pub data Withdrawal { scope: Scope, reason: Reason, state: State }

// A withdrawal's number is its position, counted from 1. None is ever removed.
pub type Ledger { pub readonly withdrawals: List<Withdrawal> }

pub Ledger is Bytes { is_saved = true }

pub fn Ledger.new() -> Ledger { Ledger { withdrawals: [] } }

// Returns the new withdrawal's number.
pub fn Ledger.add(edit self, scope: Scope, reason: Reason) -> Int {
  claim result == old @withdrawals.size + 1
  claim @withdrawals == old @withdrawals + [Withdrawal { scope, reason, state: :active }]

  @withdrawals.push(Withdrawal { scope, reason, state: :active })
  @withdrawals.size
}

pub data UnknownNumber { number: Int }

pub UnknownNumber is Shown {
  fn text(self) -> LogLine { "the channel has no withdrawal {@number}" }
}

pub fn Ledger.restore(edit self, number: Int) {
  // It ends the one with that number, and changes nothing else.
  claim succeeds == (1 <= number <= old @withdrawals.size)
  claim @withdrawals.size == old @withdrawals.size
  claim every at, was in old @withdrawals {
    @withdrawals[at] == if at + 1 == number { Withdrawal { ..was, state: :restored } } else { was }
  }

  if not (1 <= number <= @withdrawals.size) { fail UnknownNumber { number } }
  @withdrawals[number - 1].state = :restored
}

// Returns the scopes of the active withdrawals that share a tick with a span.
pub fn Ledger.active_in(self, span: Span) -> List<Scope> {
  claim every tick in span.start..span.end {
    every reading: Reading {
      is_withdrawn(tick, reading, result)
        == any one in @withdrawals { one.state is :active and one.scope.covers(tick, reading) }
    }
  }

  claim if @withdrawals.all(one => one.state is :restored) { result.is_empty() }

  @withdrawals.filter_map(one => {
    if one.state is :active and one.scope.span.overlap(span) is not none { one.scope } else { none }
  })
}

pub fn Ledger.encode(self) -> List<u8> {
  body = bytes.encode(self)
  concat([crc.crc32c(0, body).le_bytes(), body])
}

// Returns none if the bytes are damaged.
pub fn Ledger.decode(saved: [u8]) -> Ledger? {
  checksum = try saved.le32(0)
  if checksum != crc.crc32c(0, saved[4..]) { return none }
  bytes.try_decode<Ledger>(saved[4..])
}
