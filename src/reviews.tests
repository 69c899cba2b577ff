import system { FakeDisk }
import ./archive { archive_with_disputes, channel, first_day, packet }
import ./batches { Outranked }
import ./filing { file_batch }
import ./packets { Packet }
import ./withdrawing { withdraw }

with Fs, Disk, FileInfo, FileControl = FakeDisk.new()

test "conflicts are listed once and in order, however many reviews that takes" {
  archive = Archive.open_or_create("quakes")
  fast = Channel { name: "F", rate: 100 }
  starts = [(1 << 20) - 1, 0, (1 << 20) + 5]
  _ = file_batch(archive, starts.flat_map(start => [
    Packet { ..packet(start, [1, 1]), channel: fast },
    Packet { ..packet(start, [2, 2]), channel: fast },
  ]))

  io.open_to_write("quakes/F@100/1970-01-01.losers").add([u8(1); 32])
  var ticks = List<Int>(), damaged = 0
  window = Span { start: 0, end: 1 << 30 }
  each_conflict(
    archive,
    fast,
    window,
    is_raw: false,
    edit damaged,
    one => ticks.push(one.tick),
    each(1..=6),
  )
  expect damaged == 1
  expect ticks == starts.sorted().flat_map(start => [start, start + 1])
}

test "a damaged winner is counted, though the later days are sound" {
  archive = archive_with_disputes([0, 86_400])
  io.open_to_write("{first_day}.samples").write_at(0, [9])
  var damaged = 0
  each_conflict(
    archive,
    channel,
    Span { start: 0, end: 2 * 86_400 },
    is_raw: false,
    edit damaged,
    _ => {},
  )
  expect damaged == 1
}

test "a review heeds a withdrawal that's made between two of its turns" {
  archive = Archive.open_or_create("quakes")
  (fast, window) = (Channel { name: "F", rate: 100 }, Span { start: 3, end: 1 << 21 })
  _ = file_batch(archive, [3, (1 << 20) + 5].flat_map(start => {
    [0, 1, 2].map(revision => Packet { ..packet(start, [i32(revision)], revision), channel: fast })
  }))

  var found = List<(i32?, i32)>(), damaged = 0
  each_conflict(archive, fast, window, is_raw: false, edit damaged, conflict => {
    if found.is_empty() {
      _ = withdraw(archive, fast, Scope { span: window, revision: 2 }, "bad")
    }

    found.push((conflict.kept.reading()?.value, conflict.lost.value))
  }, losers_per_review: 2)

  expect found == [(2, 0), (2, 1), (1, 0)]
}

// A packet that lost, somewhere in a day at 10 kHz. Some run across a multiple of 2^20 ticks.
type Place = Int where 1 <= it < 100

type Extra = Int where 0 <= it <= 100
data Beaten { place: Place, early: Extra, extra: Extra }
type Room = Int where 1 <= it <= 1000

fn bytes_read() -> Int {
  Disk.read_at_yielding.calls.sum(call => if call.result is :ok(count) { count } else { 0 })
}

test "in whatever order packets lost, conflicts lists them all, and reads its log about twice" (
  beaten: [Beaten; 12],
  is_brief: Bool,
  is_raw: Bool,
  losers_per_review: Room,
) {
  losers = beaten.flat_map(one => List.filled_by(one.extra + if is_brief { 1 } else { 200 }, i => {
    Outranked { tick: (one.place << 20) - one.early + i, reading: packet(0, [1]).reading_at(0) }
  }))

  archive = Archive.open_or_create("quakes")
  fast = Channel { name: "F", rate: 10_000 }
  folder = archive.folder_to_write(fast)
  folder.save("1970-01-01.samples", "")
  var ticks = List<Int>(), damaged = 0
  outranked_log.append(folder.open_appender("1970-01-01.losers"), losers)

  (window, before) = (Span { start: 0, end: 864_000_000 }, bytes_read())
  each_conflict(
    archive,
    fast,
    window,
    is_raw,
    edit damaged,
    one => ticks.push(one.tick),
    losers_per_review,
  )
  expect damaged == 0 and ticks == Set.of(losers.map(loser => loser.tick)).keys().sorted()
  if not is_brief {
    expect 32 * losers.size <= bytes_read() - before <= 3 * 32 * losers.size
  }
}
