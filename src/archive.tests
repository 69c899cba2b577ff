import system { FakeDisk }
import ./filing { file_batch }
import ./packets { Packet }

with Fs, Disk, FileInfo, FileControl = FakeDisk.new()

pub const channel = Channel { name: "A", rate: 1 }
pub const first_day: Path = "quakes/A@1/1970-01-01"

pub fn packet(start: Int, values: [i32], revision: Int = 0) -> Packet {
  Packet { channel, start, shift: 0, revision, fingerprint: 0, values }
}

pub fn held(archive: Archive, start: Int, end: Int) -> List<(Int, Int)> {
  var found = List<(Int, Int)>()
  archive.each_piece(channel, Span { start, end }, is_raw: false, piece => {
    run = piece.shown()
    for tick in run.start..run.end() {
      if run.slot_at(tick) is :held(reading) { found.push((tick, Int(reading.value))) }
    }
  })

  found
}

pub fn lost(archive: Archive, start: Int, end: Int) -> List<Int> {
  var ticks = List<Int>(), damaged = 0
  archive.each_conflict(
    channel,
    Span { start, end },
    is_raw: false,
    edit damaged,
    conflict => ticks.push(conflict.tick),
  )
  ticks
}

test "a channel that has never reported has nothing" {
  expect held(Archive.open_or_create("quakes"), 0, 10).is_empty()
}

test "conflicts are listed once and in order, however many reviews that takes" {
  archive = Archive.open_or_create("quakes")
  fast = Channel { name: "F", rate: 100 }
  starts = [(1 << 20) - 1, 0, (1 << 20) + 5]
  _ = file_batch(archive, starts.flat_map(start => [
    Packet { ..packet(start, [1, 1]), channel: fast },
    Packet { ..packet(start, [2, 2]), channel: fast },
  ]))

  io.open_to_write("quakes/F@100/1970-01-01.losers").add([u8(1); 32])
  var ticks = List<Int>(), damaged = 0
  window = Span { start: 0, end: 1 << 30 }
  archive.each_conflict(
    fast,
    window,
    is_raw: false,
    edit damaged,
    one => ticks.push(one.tick),
    each(1..=6),
  )
  expect damaged == 1
  expect ticks == starts.sorted().flat_map(start => [start, start + 1])
}

fn archive_with_disputes(ticks: [Int]) -> Archive {
  archive = Archive.open_or_create("quakes")
  _ = file_batch(archive, ticks.flat_map(tick => [packet(tick, [1]), packet(tick, [2])]))
  archive
}

test "a window on one day passes over the files of the others" {
  archive = archive_with_disputes([0, 86_400, 2 * 86_400])
  expect held(archive, 86_400, 2 * 86_400) == [(86_400, 2)]
  expect lost(archive, 86_400, 2 * 86_400) == [86_400]
}

test "a damaged winner is counted, though the later days are sound" {
  archive = archive_with_disputes([0, 86_400])
  io.open_to_write("{first_day}.samples").write_at(0, [9])
  var damaged = 0
  archive.each_conflict(
    channel,
    Span { start: 0, end: 2 * 86_400 },
    is_raw: false,
    edit damaged,
    _ => {},
  )
  expect damaged == 1
}

test "a disk error fails a query, and never passes for an outage or for agreement" {
  archive = archive_with_disputes([0, 86_400])
  calls = each(0..=100)
  Disk.failing_calls = [calls]
  answers = (held(archive, 0, 100_000), lost(archive, 0, 100_000)) catch _ {
    expect calls < 100  // So no call was left out.
    return
  }

  expect answers == ([(0, 2), (86_400, 2)], [0, 86_400])
}

test "a review heeds a withdrawal that's made between two of its turns" {
  archive = Archive.open_or_create("quakes")
  (fast, window) = (Channel { name: "F", rate: 100 }, Span { start: 3, end: 1 << 21 })
  _ = file_batch(archive, [3, (1 << 20) + 5].flat_map(start => {
    [0, 1, 2].map(revision => Packet { ..packet(start, [i32(revision)], revision), channel: fast })
  }))

  var found = List<(i32?, i32)>(), damaged = 0
  archive.each_conflict(fast, window, is_raw: false, edit damaged, conflict => {
    if found.is_empty() {
      _ = archive.withdraw(fast, Scope { span: window, revision: 2 }, "bad")
    }

    found.push((conflict.kept.reading()?.value, conflict.lost.value))
  }, losers_per_review: 2)

  expect found == [(2, 0), (2, 1), (1, 0)]
}

test "a long query never shows a reading that was withdrawn before it arrived" {
  archive = Archive.open_or_create("quakes")
  (day, late) = (Span { start: 0, end: 86_400 }, 80_000)
  _ = file_batch(archive, [packet(0, [1]), packet(0, [2], revision: 1), packet(late, [1, 1])])
  _ = archive.withdraw(channel, Scope { span: day, revision: 1 }, "so the logs get indexed")
  var found = List<Int?>()
  archive.each_piece(channel, day, is_raw: false, piece => if piece.samples.start == 0 {
    _ = archive.withdraw(channel, Scope { span: day, revision: 2 }, "bad")
    _ = file_batch(archive, [packet(late, [1, 9, 9], revision: 2)])
  } else {
    found = [0, 1, 2].map(i => piece.shown().slot_at(late + i).reading()?.revision)
  })

  expect found == [0, 0, none]
}

test "a disk error never passes for an empty ledger or an empty log" {
  archive = Archive.open_or_create("quakes")
  _ = file_batch(archive, [packet(0, [1, 1]), packet(0, [2, 3], 1), packet(0, [3, 3], 2)])
  _ = archive.withdraw(channel, Scope { span: Span { start: 0, end: 2 }, revision: 2 }, "bad")
  calls = each(0..=150)
  Disk.failing_calls = [calls]
  answers = (held(archive, 0, 2), lost(archive, 0, 2)) catch _ {
    expect calls < 150  // So no call was left out.
    return
  }

  expect answers == ([(0, 2), (1, 3)], [0, 1])
}

// A packet that lost, somewhere in a day at 10 kHz. Some run across a multiple of 2^20 ticks.
type Place = Int where 1 <= it < 100
type Extra = Int where 0 <= it <= 100
data Beaten { place: Place, early: Extra, extra: Extra }
type Room = Int where 1 <= it <= 1000

fn bytes_read() -> Int {
  Disk.read_at_yielding.calls.sum(call => if call.result is :ok(count) { count } else { 0 })
}

test "in whatever order packets lost, conflicts lists them all, and reads its log about twice" (
  beaten: [Beaten; 12],
  is_brief: Bool,
  is_raw: Bool,
  losers_per_review: Room,
) {
  losers = beaten.flat_map(one => List.filled_by(one.extra + if is_brief { 1 } else { 200 }, i => {
    Loser { tick: (one.place << 20) - one.early + i, reading: packet(0, [1]).reading_at(0) }
  }))

  archive = Archive.open_or_create("quakes")
  fast = Channel { name: "F", rate: 10_000 }
  folder = archive.folder_to_write(fast)
  folder.save("1970-01-01.samples", "")
  var ticks = List<Int>(), damaged = 0
  loser_log.append(folder.open_appender("1970-01-01.losers"), losers)

  (window, before) = (Span { start: 0, end: 864_000_000 }, bytes_read())
  archive.each_conflict(
    fast,
    window,
    is_raw,
    edit damaged,
    one => ticks.push(one.tick),
    losers_per_review,
  )
  expect damaged == 0 and ticks == Set.of(losers.map(loser => loser.tick)).keys().sorted()
  if not is_brief {
    expect 32 * losers.size <= bytes_read() - before <= 3 * 32 * losers.size
  }
}
