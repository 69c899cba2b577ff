import system { FakeDisk }
import time
import ./archive { archive_with_disputes, channel, first_day, packet }
import ./filing { file_batch }
import ./log_maps { ticks_per_stretch }
import ./outranked_log { add_to_log, logged, loser }
import ./packets { Packet }
import ./withdrawing { withdraw }

with Fs, Disk, FileInfo, FileControl = FakeDisk.new()

test "conflicts are listed once and in order, however many reviews that takes" {
  archive = Archive.open_or_create("quakes")
  fast = Channel { name: "F", rate: 100 }
  starts = [(1 << 20) - 1, 0, (1 << 20) + 5]
  _ = file_batch(archive, starts.flat_map(start => [
    Packet { ..packet(start, [1, 1]), channel: fast },
    Packet { ..packet(start, [2, 2]), channel: fast },
  ]))

  io.open_to_write("quakes/F@100/1970-01-01.losers").add([u8(1); 32])
  var ticks = List<Int>(), damaged = 0
  window = Span { start: 0, end: 1 << 30 }
  each_conflict(
    archive,
    fast,
    window,
    is_raw: false,
    edit damaged,
    one => ticks.push(one.tick),
    each(1..=6),
  )
  expect damaged == 1
  expect ticks == starts.sorted().flat_map(start => [start, start + 1])
}

test "a damaged winner is counted, though the later days are sound" {
  archive = archive_with_disputes([0, 86_400])
  io.open_to_write("{first_day}.samples").write_at(0, [9])
  var damaged = 0
  each_conflict(
    archive,
    channel,
    Span { start: 0, end: 2 * 86_400 },
    is_raw: false,
    edit damaged,
    _ => {},
  )
  expect damaged == 1
}

test "a review heeds a withdrawal that's made between two of its turns" {
  archive = Archive.open_or_create("quakes")
  (fast, window) = (Channel { name: "F", rate: 100 }, Span { start: 3, end: 1 << 21 })
  _ = file_batch(archive, [3, (1 << 20) + 5].flat_map(start => {
    [0, 1, 2].map(revision => Packet { ..packet(start, [i32(revision)], revision), channel: fast })
  }))

  var found = List<(i32?, i32)>(), damaged = 0
  each_conflict(archive, fast, window, is_raw: false, edit damaged, conflict => {
    if found.is_empty() {
      _ = withdraw(archive, fast, Scope { span: window, revision: 2 }, "bad")
    }

    found.push((conflict.kept.reading()?.value, conflict.lost.value))
  }, losers_per_review: 2)

  expect found == [(2, 0), (2, 1), (1, 0)]
}

// A packet that lost, somewhere in a day at 10 kHz. Some run across a multiple of 2^20 ticks.
type Place = Int where 1 <= it < 100

type Extra = Int where 0 <= it <= 100
data Beaten { place: Place, early: Extra, extra: Extra }
type Room = Int where 1 <= it <= 1000

fn bytes_read() -> Int {
  Disk.read_at_yielding.calls.sum(call => if call.result is :ok(count) { count } else { 0 })
}

test "in whatever order packets lost, conflicts lists them all, and reads its log about twice" (
  beaten: [Beaten; 12],
  is_brief: Bool,
  is_raw: Bool,
  losers_per_review: Room,
) {
  losers = beaten.flat_map(one => List.filled_by(one.extra + if is_brief { 1 } else { 200 }, i => {
    Outranked { tick: (one.place << 20) - one.early + i, reading: packet(0, [1]).reading_at(0) }
  }))

  archive = Archive.open_or_create("quakes")
  fast = Channel { name: "F", rate: 10_000 }
  folder = archive.folder_to_write(fast)
  folder.save("1970-01-01.samples", "")
  var ticks = List<Int>(), damaged = 0
  outranked_log.append(folder.open_appender("1970-01-01.losers"), losers)

  (window, before) = (Span { start: 0, end: 864_000_000 }, bytes_read())
  each_conflict(
    archive,
    fast,
    window,
    is_raw,
    edit damaged,
    one => ticks.push(one.tick),
    losers_per_review,
  )
  expect damaged == 0 and ticks == Set.of(losers.map(loser => loser.tick)).keys().sorted()
  if not is_brief {
    expect 32 * losers.size <= bytes_read() - before <= 3 * 32 * losers.size
  }
}

test "a damaged record counts once, though a withdrawal is made between two reviews" {
  archive = Archive.open_or_create("quakes")
  (fast, window) = (Channel { name: "F", rate: 100 }, Span { start: 0, end: 1 << 21 })
  _ = file_batch(archive, [0, 1 << 20].flat_map(start => {
    [1, 2].map(value => Packet { ..packet(start, [i32(value)]), channel: fast })
  }))

  io.open_to_write("quakes/F@100/1970-01-01.losers").add([u8(1); 32])
  var damaged = 0
  each_conflict(archive, fast, window, is_raw: false, edit damaged, _ => {
    _ = withdraw(archive, fast, Scope { span: window, revision: 9 }, "bad")
  }, losers_per_review: 1)

  expect damaged == 1
}

// The tests from here on review a log that has no samples, so every loser is a conflict.
fn reviewer_of(window: Span) -> Reviewer {
  Reviewer.new(Day { channel, date: time.Date.from_day_number(0) }, window)
}

fn Reviewer.review_from(
  edit self,
  folder: io.Folder,
  start: Int,
  max_losers: Int = usual_losers_per_review,
) -> Review {
  window = Span { start, end: @part.end }
  @review_stretches(folder.open("log"), window, max_losers, span => Run.empty(span))
}

fn Review.losers(self) -> List<Outranked> {
  @conflicts.map(conflict => Outranked { tick: conflict.tick, reading: conflict.lost })
}

fn reviewed(folder: io.Folder, window: Span) -> List<Outranked> {
  var reviewer = reviewer_of(window)
  reviewer.review_from(folder, window.start).losers()
}

test "every loser of a large batch is logged and reviewed" {
  folder = io.Folder.open_or_create("quakes")
  losers = List.filled_by(70_000, i => loser(i / 2 - 100, i32(i)))
  add_to_log(folder, losers)
  expect logged(folder) == losers
  expect reviewed(folder, Span { start: -100, end: 35_000 }) == losers
}

test "a value that lost several times is reviewed once, with its best reading" {
  folder = io.Folder.open_or_create("quakes")
  best = loser(5, 1, revision: 2)
  var losers: List<Outranked> = [loser(5, 1), loser(6, 1), loser(5, 2), loser(5, 1, revision: 1)]
  losers.insert(each(0..=4), best)
  add_to_log(folder, losers)
  expect reviewed(folder, Span { start: 0, end: 10 }) == [best, loser(5, 2), loser(6, 1)]
}

test "a loser every two minutes of a day at 10 kHz takes one review" {
  folder = io.Folder.open_or_create("quakes")
  losers = List.filled_by(720, i => loser(i * 1_200_000, 1))
  add_to_log(folder, losers)
  expect reviewed(folder, Span { start: 0, end: 864_000_000 }).size == losers.size
}

type Tick = Int where 0 <= it < 864_000_000

test "a log that fits in memory takes one review, wherever its losers are" (
  ticks: [Tick],
  one: Tick,
  other: Tick,
) {
  folder = io.Folder.open_or_create("quakes")
  losers = List.filled_by(ticks.size, i => loser(ticks[i], i32(i)))
  add_to_log(folder, losers)
  window = Span { start: min(one, other), end: max(one, other) + 1 }
  expect reviewed(folder, window)
    == losers.filter(lost => window.start <= lost.tick < window.end).sorted_by(lost => lost.tick)
}

type Limit = Int where 1 <= it <= 8

test "a larger log is reviewed in a few parts that fit, and no loser is left out" (
  ticks: [Tick],
  limit: Limit,
) {
  folder = io.Folder.open_or_create("quakes")
  crowding = each(1, 200)
  losers = List.filled_by(ticks.size, i => loser(ticks[i] / crowding, i32(i)))
  add_to_log(folder, losers)
  var rest = Span { start: 0, end: 864_000_000 }, listed = List<Outranked>(), reviews = 0
  var reviewer = reviewer_of(rest)
  while rest.size() > 0 {
    found = reviewer.review_from(folder, rest.start, limit)
    part = found.losers()
    expect part.size <= limit
      or found.rest.start == rest.start + ticks_per_stretch
      or rest.size() < ticks_per_stretch
    listed.extend(part)
    rest = found.rest
    reviews += 1
  }

  expect listed == losers.sorted_by(lost => lost.tick)
  expect reviews <= 2 * losers.size / limit + 1
}

test "a review begins where it's told to, and sees what was logged since the last one" (
  turns: [List<Tick>; 3],
  starts: [Tick; 3],
) {
  folder = io.Folder.open_or_create("quakes")
  var reviewer = reviewer_of(Span { start: 0, end: 864_000_000 }), all = List<Outranked>()
  for turn, ticks in turns {
    added = List.filled_by(ticks.size, i => loser(ticks[i] / 200, i32(all.size + i)))
    add_to_log(folder, added)
    all.extend(added)

    // This is a damaged record, and a torn one that the next turn cuts off.
    folder.open_to_write("log").add([u8(1); 40])
    from = starts[turn] / 200
    found = reviewer.review_from(folder, from)
    expect found.damaged == 2 * (turn + 1)
    expect found.losers() == all.filter(one => one.tick >= from).sorted_by(one => one.tick)
  }
}
