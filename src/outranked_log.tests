import system { FakeDisk }

with Fs, Disk, FileInfo, FileControl = FakeDisk.new()

fn loser(tick: Int, value: i32, revision: Int = 0) -> Outranked {
  Outranked { tick, reading: Reading { value, revision, shift: 0, packet: 0 } }
}

fn add_to_log(folder: io.Folder, losers: [Outranked]) {
  append(folder.open_appender("log"), losers)
}

// Returns the number of damaged records.
fn each_loser(log: io.File, visit: fn(Outranked)) -> Int {
  each_record(log.reader(), (_, one) => visit(one))
}

fn logged(folder: io.Folder) -> List<Outranked> {
  var losers = List<Outranked>()
  expect each_loser(folder.open("log"), one => losers.push(one)) == 0
  losers
}

// Reviews a day that has no samples, so every loser is a conflict.
fn reviewed(folder: io.Folder, window: Span) -> List<Outranked> {
  var outline = Outline.new(window)
  outline
    .review(folder.open("log"), window.start, losers_per_review, span => Run.empty(span)).conflicts
    .map(conflict => Outranked { tick: conflict.tick, reading: conflict.lost })
}

test "what's appended reads back in order, after a power cut" (
  first: [Outranked],
  second: [Outranked],
) {
  for losers in [first, second] { add_to_log(io.Folder.open_or_create("quakes"), losers) }

  Disk.restart(0)
  expect logged(io.Folder.open_to_read("quakes")) == first + second
}

test "every loser of a large batch is logged and reviewed" {
  folder = io.Folder.open_or_create("quakes")
  losers = List.filled_by(70_000, i => loser(i / 2 - 100, i32(i)))
  add_to_log(folder, losers)
  expect logged(folder) == losers
  expect reviewed(folder, Span { start: -100, end: 35_000 }) == losers
}

test "a record of zeros isn't damage, part of one at the end is, and neither hides a loser" {
  folder = io.Folder.open_or_create("quakes")
  folder.save("log", [u8(0); 32])
  add_to_log(folder, [loser(5, 0)])
  expect logged(folder) == [loser(5, 0)]
  folder.open_to_write("log").add(List.filled(each(1, 31), each(u8(0), 1)))
  var losers = List<Outranked>()
  expect each_loser(folder.open("log"), one => losers.push(one)) == 1
  expect losers == [loser(5, 0)]
}

test "a damaged record hides no other" {
  folder = io.Folder.open_or_create("quakes")
  add_to_log(folder, [loser(5, 1), loser(6, 1), loser(7, 1), loser(8, 1)])
  for record in [0, 2] { folder.open_to_write("log").write_at(record * 32 + 16, [9]) }
  var losers = List<Outranked>()
  expect each_loser(folder.open("log"), one => losers.push(one)) == 2
  expect losers == [loser(6, 1), loser(8, 1)]
}

test "a value that lost several times is reviewed once, with its best reading" {
  folder = io.Folder.open_or_create("quakes")
  best = loser(5, 1, revision: 2)
  var losers: List<Outranked> = [loser(5, 1), loser(6, 1), loser(5, 2), loser(5, 1, revision: 1)]
  losers.insert(each(0..=4), best)
  add_to_log(folder, losers)
  expect reviewed(folder, Span { start: 0, end: 10 }) == [best, loser(5, 2), loser(6, 1)]
}

test "a loser every two minutes of a day at 10 kHz takes one review" {
  folder = io.Folder.open_or_create("quakes")
  losers = List.filled_by(720, i => loser(i * 1_200_000, 1))
  add_to_log(folder, losers)
  expect reviewed(folder, Span { start: 0, end: 864_000_000 }).size == losers.size
}

type Tick = Int where 0 <= it < 864_000_000

test "a log that fits in memory takes one review, wherever its losers are" (
  ticks: [Tick],
  one: Tick,
  other: Tick,
) {
  folder = io.Folder.open_or_create("quakes")
  losers = List.filled_by(ticks.size, i => loser(ticks[i], i32(i)))
  add_to_log(folder, losers)
  window = Span { start: min(one, other), end: max(one, other) + 1 }
  expect reviewed(folder, window)
    == losers.filter(lost => window.start <= lost.tick < window.end).sorted_by(lost => lost.tick)
}

type Limit = Int where 1 <= it <= 8

test "a larger log is reviewed in a few parts that fit, and no loser is left out" (
  ticks: [Tick],
  limit: Limit,
) {
  folder = io.Folder.open_or_create("quakes")
  crowding = each(1, 200)
  losers = List.filled_by(ticks.size, i => loser(ticks[i] / crowding, i32(i)))
  add_to_log(folder, losers)
  var rest = Span { start: 0, end: 864_000_000 }, listed = List<Outranked>(), reviews = 0
  var outline = Outline.new(rest)
  while rest.size() > 0 {
    found = outline.review(folder.open("log"), rest.start, limit, span => Run.empty(span))
    part =
      found.conflicts.map(conflict => Outranked { tick: conflict.tick, reading: conflict.lost })
    expect part.size <= limit
      or found.rest.start == rest.start + ticks_per_stretch
      or rest.size() < ticks_per_stretch
    listed.extend(part)
    rest = found.rest
    reviews += 1
  }

  expect listed == losers.sorted_by(lost => lost.tick)
  expect reviews <= 2 * losers.size / limit + 1
}

type Near = Int where -10 <= it <= 10

test "an index finds each piece's records, in a log that grows between its turns" (
  turns: [List<Near>; 3],
  piece_size: Limit,
) {
  folder = io.Folder.open_or_create("quakes")
  var index = Index.new(Span { start: -7, end: 8 }, piece_size), all = List<Outranked>()
  for ticks in turns {
    added = ticks.map(tick => loser(tick, i32(all.size)))
    add_to_log(folder, added)
    all.extend(added)

    // This is a damaged record, and a torn one that the next turn cuts off.
    folder.open_to_write("log").add([u8(1); 40])
    expect index.catch_up(folder.open("log")) == 2
    expect index.catch_up(folder.open("log")) == 0
    for start in -7..8 by piece_size {
      expect index.read(folder.open("log"), start)
        == all.filter(one => start <= one.tick < min(start + piece_size, 8))
    }
  }
}

test "a review begins where it's told to, and sees what was logged since the last one" (
  turns: [List<Tick>; 3],
  starts: [Tick; 3],
) {
  folder = io.Folder.open_or_create("quakes")
  var outline = Outline.new(Span { start: 0, end: 864_000_000 }), all = List<Outranked>()
  for turn, ticks in turns {
    added = List.filled_by(ticks.size, i => loser(ticks[i] / 200, i32(all.size + i)))
    add_to_log(folder, added)
    all.extend(added)

    // This is a damaged record, and a torn one that the next turn cuts off.
    folder.open_to_write("log").add([u8(1); 40])
    from = starts[turn] / 200
    found = outline.review(folder.open("log"), from, losers_per_review, span => Run.empty(span))
    expect found.damaged_records == 2 * (turn + 1)
    expect found.conflicts.map(conflict => Outranked {
      tick: conflict.tick,
      reading: conflict.lost,
    }) == all.filter(one => one.tick >= from).sorted_by(one => one.tick)
  }
}

test "a log that's damaged under its outline fails, and doesn't pass for a shorter one" {
  folder = io.Folder.open_or_create("quakes")
  add_to_log(folder, [loser(0, 1), loser(ticks_per_stretch, 1)])
  var outline = Outline.new(Span { start: 0, end: 2 * ticks_per_stretch })
  rest = outline.review(folder.open("log"), 0, 1, span => Run.empty(span)).rest
  folder.open_to_write("log").write_at(48, [9])
  expect outline.review(folder.open("log"), rest.start, 1, span => Run.empty(span)) fails io.Error {
    reason: :changed,
    ..,
  }
}

test "a log that's cut or damaged under its index fails, and doesn't pass for a shorter one" {
  folder = io.Folder.open_or_create("quakes")
  add_to_log(folder, [loser(0, 1), loser(1, 1)])
  var index = Index.new(Span { start: 0, end: 2 }, 2)
  expect index.catch_up(folder.open("log")) == 0
  folder.open_to_write("log").write_at(16, [9])
  expect index.read(folder.open("log"), 0) fails io.Error { reason: :changed, .. }
  folder.open_to_write("log").resize(32)
  expect index.catch_up(folder.open("log")) fails io.Error { reason: :changed, .. }
}
