import file_details
import system { FakeDisk }

with Fs, Disk, FileInfo, FileControl = FakeDisk.new()

const channel = Channel { name: "A", rate: 1 }
const first_day: Path = "quakes/A@1/1970-01-01"

fn packet(start: Int, values: [i32], revision: Int = 0) -> Packet {
  Packet { channel, start, shift: 0, revision, fingerprint: 0, values }
}

fn Archive.held(self, start: Int, end: Int) -> List<(Int, Int)> {
  var found = List<(Int, Int)>()
  @each_piece(channel, Span { start, end }, is_raw: false, piece => {
    run = piece.shown()
    for tick in run.start..run.end() {
      if run.slot_at(tick) is :held(reading) { found.push((tick, Int(reading.value))) }
    }
  })

  found
}

test "a late packet goes at the offset that its time dictates" {
  archive = Archive.open_or_create("quakes")
  _ = archive.file([packet(1000, [7])])
  _ = archive.file([packet(2, [0, -1])])
  bytes = io.read("{first_day}.samples")
  expect bytes.size == 1001 * 16 and bytes.le32(1000 * 16) == 7
  expect bytes[4 * 16..1000 * 16].all(byte => byte == 0)
  expect archive.held(0, 100_000) == [(2, 0), (3, -1), (1000, 7)]
  expect archive.held(3, 1000) == [(3, -1)]
}

test "a packet that crosses midnight goes in two files" {
  archive = Archive.open_or_create("quakes")
  expect archive.file([packet(86_399, [1, 2])]).added == 2
  expect io.list_names("quakes/A@1") == ["1970-01-01.samples", "1970-01-02.samples"]
  expect archive.held(-100_000, 200_000) == [(86_399, 1), (86_400, 2)]
}

test "a channel that has never reported has nothing" {
  expect Archive.open_or_create("quakes").held(0, 10).is_empty()
}

test "a loser is logged, after what's left of a torn record is cut off" {
  archive = Archive.open_or_create("quakes")
  _ = archive.file([packet(5, [1])])
  io.save("{first_day}.losers", "torn")
  expect archive.file([packet(5, [2], revision: 1)]).losers == 1
  log = io.read("{first_day}.losers")
  expect log.size == 32 and log.le64(0) == 5 and log.le32(16) == 1
  expect archive.held(0, 10) == [(5, 2)]
}

// After a failed sync, Linux goes on showing bytes that will never reach the disk.
test "packets that are sent again after a disk error survive a power cut" {
  archive = Archive.open_or_create("quakes")
  _ = archive.file([packet(0, [1])])
  late = [packet(0, [2], revision: 1), packet(1000, [0])]
  Disk.failing_changes = [each(0..16)]
  _ = archive.file(late) catch _ {}
  Disk.failing_changes = []
  _ = archive.file(late)
  Disk.restart(each(0..3))
  expect Archive.open_to_read("quakes").held(0, 2000) == [(0, 2), (1000, 0)]
}

test "packets that are sent again survive, even if the copy after a disk error fails too" {
  archive = Archive.open_or_create("quakes")
  _ = archive.file([packet(0, [1])])
  late = [packet(1000, [0])]
  for failing in [each(0..8), each(0..16)] {
    Disk.failing_changes = [failing]
    _ = archive.file(late) catch _ {}
  }

  Disk.failing_changes = []
  _ = archive.file(late)
  Disk.restart(0)
  expect Archive.open_to_read("quakes").held(0, 2000) == [(0, 1), (1000, 0)]
}

test "the write that follows a kill keeps every sample, and clears away what the kill left" {
  archive = Archive.open_or_create("quakes")

  // The second is in the middle of a block, and the third is past the file's first MiB.
  _ = archive.file([packet(0, [1]), packet(300, [0]), packet(80_000, [3])])
  io.save("{first_day}.unsynced", "")
  if each(false, true) { io.save("{first_day}.samples.copy", "half a copy") }
  _ = archive.file([packet(7, [4])])
  expect archive.held(0, 86_400) == [(0, 1), (7, 4), (300, 0), (80_000, 3)]
  expect io.list_names("quakes/A@1") == ["1970-01-01.samples"]
}

test "conflicts are listed once and in order, however many reviews that takes" {
  archive = Archive.open_or_create("quakes")
  fast = Channel { name: "F", rate: 100 }
  starts = [(1 << 20) - 1, 0, (1 << 20) + 5]
  _ = archive.file(starts.flat_map(start => [
    Packet { ..packet(start, [1, 1]), channel: fast },
    Packet { ..packet(start, [2, 2]), channel: fast },
  ]))

  io.open_to_write("quakes/F@100/1970-01-01.losers").add([u8(1); 32])
  var ticks = List<Int>(), damaged = 0
  window = Span { start: 0, end: 1 << 30 }
  archive.each_conflict(
    fast,
    window,
    is_raw: false,
    edit damaged,
    one => ticks.push(one.tick),
    each(1..=6),
  )
  expect damaged == 1
  expect ticks == starts.sorted().flat_map(start => [start, start + 1])
}

fn Archive.lost(self, start: Int, end: Int) -> List<Int> {
  var ticks = List<Int>(), damaged = 0
  @each_conflict(
    channel,
    Span { start, end },
    is_raw: false,
    edit damaged,
    conflict => ticks.push(conflict.tick),
  )
  ticks
}

// The first error is at the log's sync, and the second at the cut that would have undone it.
test "losers that are sent again after two disk errors survive a power cut" {
  archive = Archive.open_or_create("quakes")
  _ = archive.file([packet(0, [1; 200])])
  correction = [packet(0, [2; 200], revision: 1)]
  Disk.failing_changes = [each(0..12), 0]
  _ = archive.file(correction) catch _ {}
  Disk.failing_changes = []
  _ = archive.file(correction)
  _ = archive.file([packet(300, [1]), packet(300, [2])])
  Disk.restart(0)
  expect Archive.open_to_read("quakes").lost(0, 1000) == List.filled_by(200, i => i) + [300]
}

test "whichever two changes fail, what's filed in the end survives a power cut" {
  archive = Archive.open_or_create("quakes")
  _ = archive.file([packet(0, [1; 200])])

  // This adds blocks to both the samples and the log. The second error may be in the same try as
  // the first, in the recovery from it, or after that.
  correction = [packet(0, [2; 300], revision: 1)]
  Disk.failing_changes = [each(0..14), each(0..32)]
  for _ in 0..2 {
    _ = archive.file(correction) catch _ { continue }
    break
  }

  Disk.failing_changes = []
  _ = archive.file(correction)
  Disk.restart(0)
  reopened = Archive.open_to_read("quakes")
  expect reopened.held(0, 1000) == List.filled_by(300, tick => (tick, 2))
  expect reopened.lost(0, 1000) == List.filled_by(200, tick => tick)
}

fn archive_with_disputes(ticks: [Int]) -> Archive {
  archive = Archive.open_or_create("quakes")
  _ = archive.file(ticks.flat_map(tick => [packet(tick, [1]), packet(tick, [2])]))
  archive
}

test "a window on one day passes over the files of the others" {
  archive = archive_with_disputes([0, 86_400, 2 * 86_400])
  expect archive.held(86_400, 2 * 86_400) == [(86_400, 2)]
  expect archive.lost(86_400, 2 * 86_400) == [86_400]
}

test "a damaged winner is counted, though the later days are sound" {
  archive = archive_with_disputes([0, 86_400])
  io.open_to_write("{first_day}.samples").write_at(0, [9])
  var damaged = 0
  archive.each_conflict(
    channel,
    Span { start: 0, end: 2 * 86_400 },
    is_raw: false,
    edit damaged,
    _ => {},
  )
  expect damaged == 1
}

test "a disk error fails a query, and never passes for an outage or for agreement" {
  archive = archive_with_disputes([0, 86_400])
  calls = each(0..=100)
  Disk.failing_calls = [calls]
  answers = (archive.held(0, 100_000), archive.lost(0, 100_000)) catch _ {
    expect calls < 100  // So no call was left out.
    return
  }

  expect answers == ([(0, 2), (86_400, 2)], [0, 86_400])
}

test "a read or a write that's denied is a failing disk, and not an obstacle" {
  archive = Archive.open_or_create("quakes")
  _ = archive.file([packet(0, [1])])
  if each(false, true) { io.save("{first_day}.unsynced", "") }
  if each(false, true) {
    Disk.read_at_yielding.answer_next(:failed(:denied))
  } else {
    Disk.write_at.answer_next(:failed(:denied))
  }

  expect archive.file([packet(each(0, 1), [2])]) fails DiskFailure { .. }
}

test "a sample isn't replaced while its day's log is blocked" {
  archive = Archive.open_or_create("quakes")
  _ = archive.file([packet(86_399, [1, 1])])
  io.make_folders("{first_day}.losers")
  filing = archive.file([packet(86_399, [2, 2, 2], revision: 1)])
  expect filing.blocked.keys() == [0]
  expect filing.added == 1 and filing.losers == 1 and archive.lost(86_400, 100_000) == [86_400]
  expect archive.held(0, 100_000) == [(86_399, 1), (86_400, 2), (86_401, 2)]
}

test "a channel's folder that may not be written in is blocked, and what's in it stays" {
  archive = Archive.open_or_create("quakes")
  _ = archive.file([packet(0, [1])])
  file_details.chmod("quakes/A@1", each(0x000, 0x100, 0x140))
  other = Packet { ..packet(0, [5]), channel: Channel { name: "B", rate: 1 } }
  filing = archive.file([packet(1, [2]), other, packet(86_400, [3])])
  expect filing.blocked.keys() == [0, 2] and filing == Filing { added: 1, blocked: filing.blocked }
  expect io.list_names("quakes/B@1") == ["1970-01-01.samples"]
  file_details.chmod("quakes/A@1", 0x1c0)
  expect archive.held(0, 100_000) == [(0, 1)]
}

// Otherwise each packet for a blocked day would cost a copy of it, and hold up every station.
test "a day that's blocked isn't written to or copied, however often it's tried" {
  archive = Archive.open_or_create("quakes")
  _ = archive.file([packet(0, [1, 1])])
  name = each("losers", "agreed", "unsynced", "samples.copy", "losers.copy", "agreed.copy")
  io.make_folders("{first_day}.{name}/x")
  if name == "losers.copy" { io.save("{first_day}.losers", "") }
  if name == "agreed.copy" { io.save("{first_day}.agreed", "") }
  if name.ends_with("copy") or (name is "losers" | "agreed" and each(false, true)) {
    io.save("{first_day}.unsynced", "")
  }

  writes = Disk.write_at.calls.size
  for _ in 0..3 {
    expect archive.file([packet(0, [2, 1], revision: 1)]).blocked.keys() == [0]
  }

  expect Disk.write_at.calls.size == writes
}

test "a blocked log doesn't block the packets that don't need it" {
  archive = Archive.open_or_create("quakes")
  _ = archive.file([packet(0, [1])])
  io.make_folders("{first_day}.losers")
  expect archive.file([packet(0, [2])]).blocked.keys() == [0]
  expect archive.file([packet(1, [3])]) == Filing { added: 1 }
  expect not io.exists("{first_day}.agreed")
}

test "a reading that only agrees has a log of its own, and a repeat of the winner needs none" {
  archive = Archive.open_or_create("quakes")
  (worse, better) = (packet(5, [7]), packet(5, [7], revision: 1))
  for one in each([worse, better, better], [better, better, worse]) { _ = archive.file([one]) }
  expect io.list_names("quakes/A@1") == ["1970-01-01.agreed", "1970-01-01.samples"]
  log = io.read("{first_day}.agreed")
  expect log.size == 32 and slots.decode(5, log[16..]) == :held(worse.reading_at(5))
}

test "a review heeds a withdrawal that's made between two of its turns" {
  archive = Archive.open_or_create("quakes")
  (fast, window) = (Channel { name: "F", rate: 100 }, Span { start: 3, end: 1 << 21 })
  _ = archive.file([3, (1 << 20) + 5].flat_map(start => {
    [0, 1, 2].map(revision => Packet { ..packet(start, [i32(revision)], revision), channel: fast })
  }))

  var found = List<(i32?, i32)>(), damaged = 0
  archive.each_conflict(fast, window, is_raw: false, edit damaged, conflict => {
    if found.is_empty() {
      _ = archive.withdraw(fast, Scope { span: window, revision: 2 }, "bad")
    }

    found.push((conflict.kept.reading()?.value, conflict.lost.value))
  }, losers_per_review: 2)

  expect found == [(2, 0), (2, 1), (1, 0)]
}

test "a long query never shows a reading that was withdrawn before it arrived" {
  archive = Archive.open_or_create("quakes")
  (day, late) = (Span { start: 0, end: 86_400 }, 80_000)
  _ = archive.file([packet(0, [1]), packet(0, [2], revision: 1), packet(late, [1, 1])])
  _ = archive.withdraw(channel, Scope { span: day, revision: 1 }, "so the logs get indexed")
  var found = List<Int?>()
  archive.each_piece(channel, day, is_raw: false, piece => if piece.samples.start == 0 {
    _ = archive.withdraw(channel, Scope { span: day, revision: 2 }, "bad")
    _ = archive.file([packet(late, [1, 9, 9], revision: 2)])
  } else {
    found = [0, 1, 2].map(i => piece.shown().slot_at(late + i).reading()?.revision)
  })

  expect found == [0, 0, none]
}

test "whichever two changes fail, the readings that agreed survive a power cut" {
  archive = Archive.open_or_create("quakes")
  _ = archive.file([packet(0, [1; 200])])
  _ = archive.withdraw(channel, Scope { span: Span { start: 0, end: 200 }, revision: 1 }, "bad")
  correction = [packet(0, [1; 200], revision: 1)]
  Disk.failing_changes = [each(0..14), each(0..32)]
  for _ in 0..2 {
    _ = archive.file(correction) catch _ { continue }
    break
  }

  Disk.failing_changes = []
  _ = archive.file(correction)
  Disk.restart(0)
  expect Archive.open_to_read("quakes").held(0, 1000) == List.filled_by(200, tick => (tick, 1))
}

test "a disk error never passes for an empty ledger or an empty log" {
  archive = Archive.open_or_create("quakes")
  _ = archive.file([packet(0, [1, 1]), packet(0, [2, 3], 1), packet(0, [3, 3], 2)])
  _ = archive.withdraw(channel, Scope { span: Span { start: 0, end: 2 }, revision: 2 }, "bad")
  calls = each(0..=150)
  Disk.failing_calls = [calls]
  answers = (archive.held(0, 2), archive.lost(0, 2)) catch _ {
    expect calls < 150  // So no call was left out.
    return
  }

  expect answers == ([(0, 2), (1, 3)], [0, 1])
}

// A packet that lost, somewhere in a day at 10 kHz. Some run across a multiple of 2^20 ticks.
type Place = Int where 1 <= it < 100
type Extra = Int where 0 <= it <= 100
data Beaten { place: Place, early: Extra, extra: Extra }
type Room = Int where 1 <= it <= 1000

fn bytes_read() -> Int {
  Disk.read_at_yielding.calls.sum(call => if call.result is :ok(count) { count } else { 0 })
}

test "in whatever order packets lost, conflicts lists them all, and reads its log about twice" (
  beaten: [Beaten; 12],
  is_brief: Bool,
  is_raw: Bool,
  losers_per_review: Room,
) {
  losers = beaten.flat_map(one => List.filled_by(one.extra + if is_brief { 1 } else { 200 }, i => {
    Loser { tick: (one.place << 20) - one.early + i, reading: packet(0, [1]).reading_at(0) }
  }))

  archive = Archive.open_or_create("quakes")
  fast = Channel { name: "F", rate: 10_000 }
  folder = archive.folder_to_write(fast)
  folder.save("1970-01-01.samples", "")
  var ticks = List<Int>(), damaged = 0
  loser_log.append(folder.open_appender("1970-01-01.losers"), losers)

  (window, before) = (Span { start: 0, end: 864_000_000 }, bytes_read())
  archive.each_conflict(
    fast,
    window,
    is_raw,
    edit damaged,
    one => ticks.push(one.tick),
    losers_per_review,
  )
  expect damaged == 0 and ticks == Set.of(losers.map(loser => loser.tick)).keys().sorted()
  if not is_brief {
    expect 32 * losers.size <= bytes_read() - before <= 3 * 32 * losers.size
  }
}
