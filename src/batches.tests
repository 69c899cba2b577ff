fn packet(name: Str, start: Int, values: [i32], revision: Int = 0) -> Packet {
  channel = Channel { name, rate: 1 }
  Packet { channel, start, shift: 0, revision, fingerprint: 0, values }
}

fn outline(batch: [Packet]) -> List<Text> {
  var lines = List<Text>()
  for day, clusters in clusters_by_day(batch) {
    for cluster in clusters {
      lines.push(
        "{day.channel} {day.date} {cluster.span.start}..{cluster.span.end} {cluster.members}"
      )
    }
  }

  lines
}

test "packets that touch or overlap share a cluster, and a gap parts them" {
  batch = [
    packet("A", 6, [1]),
    packet("A", 0, [1, 2, 3, 4]),
    packet("A", 1, [1]),
    packet("A", 4, [1]),
  ]
  expect outline(batch) == ["A@1 1970-01-01 0..5 [1, 2, 3]", "A@1 1970-01-01 6..7 [0]"]
}

test "a packet is split at midnight, and channels are kept apart" {
  expect outline([packet("A", -1, [1, 2, 3]), packet("B", 1, [1])])
    == ["A@1 1969-12-31 -1..0 [0]", "A@1 1970-01-01 0..2 [0]", "B@1 1970-01-01 1..2 [1]"]
}

test "a merge adds samples, keeps losers, and ignores a repeat" {
  var run = Run.empty(Span { start: 10, end: 14 }), changes = Changes {}
  first = packet("A", 9, [9, 0, 5])
  expect merge(edit run, first, edit changes)
  expect not merge(edit run, first, edit changes)
  expect merge(edit run, packet("A", 11, [6, 7], revision: 1), edit changes)
  expect [10, 11, 12, 13].map(tick => run.slot_at(tick).reading()?.value) == [0, 6, 7, none]
  expect changes
    == Changes { added: 3, losers: [Outranked { tick: 11, reading: first.reading_at(11) }] }
}

test "a damaged slot is repaired by the next reading" {
  var run = Run.empty(Span { start: 0, end: 1 }), changes = Changes {}
  run.bytes[3] = 1
  expect merge(edit run, packet("A", 0, [4]), edit changes)
  expect run.slot_at(0).reading()?.value == 4 and changes == Changes { added: 1, repaired: 1 }
}
