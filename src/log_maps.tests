import system { FakeDisk }
import ./outranked_log { add_to_log, loser }

with Fs, Disk, FileInfo, FileControl = FakeDisk.new()

type Near = Int where -10 <= it <= 10
type PieceSize = Int where 1 <= it <= 8

test "an index finds each piece's records, in a log that grows between its turns" (
  turns: [List<Near>; 3],
  piece_size: PieceSize,
) {
  folder = io.Folder.open_or_create("quakes")
  var index = Index.new(Span { start: -7, end: 8 }, piece_size), all = List<Outranked>()
  for ticks in turns {
    added = ticks.map(tick => loser(tick, i32(all.size)))
    add_to_log(folder, added)
    all.extend(added)

    // This is a damaged record, and a torn one that the next turn cuts off. Each is counted once.
    folder.open_to_write("log").add([u8(1); 40])
    var damaged = 0
    for start in -7..8 by piece_size {
      expect index.read(folder.open("log"), start, edit damaged)
        == all.filter(one => start <= one.tick < min(start + piece_size, 8))
      expect damaged == 2
    }
  }
}

test "a log that's damaged under its outline fails, and doesn't pass for a shorter one" {
  folder = io.Folder.open_or_create("quakes")
  add_to_log(folder, [loser(0, 1), loser(ticks_per_stretch, 1)])
  var outline = Outline.new(Span { start: 0, end: 2 * ticks_per_stretch }), damaged = 0
  (span, _) = outline.read(folder.open("log"), 0, 1, edit damaged)
  folder.open_to_write("log").write_at(48, [9])
  expect outline.read(folder.open("log"), span.end, 1, edit damaged) fails io.Error {
    reason: :changed,
    ..,
  }
}

test "a log that's cut or damaged under its index fails, and doesn't pass for a shorter one" {
  folder = io.Folder.open_or_create("quakes")
  add_to_log(folder, [loser(0, 1), loser(1, 1)])
  var index = Index.new(Span { start: 0, end: 2 }, 2), damaged = 0
  expect index.read(folder.open("log"), 0, edit damaged).size == 2 and damaged == 0
  log = folder.open_to_write("log")
  if each(true, false) { log.resize(32) } else { log.write_at(16, [9]) }
  expect index.read(folder.open("log"), 0, edit damaged) fails io.Error { reason: :changed, .. }
}
