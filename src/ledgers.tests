fn scope(start: Int, end: Int) -> Scope { Scope { span: Span { start, end } } }

fn two_withdrawals() -> Ledger {
  var ledger = Ledger.new()
  expect ledger.add(scope(0, 5), "unplugged") == 1
  expect ledger.add(Scope { ..scope(3, 9), revision: 0, packet: 0 }, "clock") == 2
  ledger
}

test "a withdrawal is active until it's restored, and keeps its number" {
  var ledger = two_withdrawals()
  expect ledger.active_in(Span { start: 4, end: 5 }).size == 2
  for _ in 0..2 { ledger.restore(2) }
  expect ledger.active_in(Span { start: 4, end: 5 }) == [scope(0, 5)]
  expect ledger.active_in(Span { start: 5, end: 9 }).is_empty()
  expect ledger.restore(each(-1, 0, 3)) fails UnknownNumber { .. }
  expect ledger.add(scope(3, 9), "again") == 3
}

test "a ledger reads back as it was saved" (ledger: Ledger) {
  expect Ledger.decode(ledger.encode()) == ledger
}

test "a ledger that's cut short, zeroed, added to or changed in any bit is damaged" {
  saved = two_withdrawals().encode()
  expect Ledger.decode(saved + [0]) is none
  for at in 0..saved.size {
    expect Ledger.decode(saved[..at]) is none
    expect Ledger.decode(List.filled(at + 1, u8(0))) is none
    for bit in 0..8 {
      var changed = copy saved
      changed[at] ^= u8(1 << bit)
      expect Ledger.decode(changed) is none
    }
  }
}
