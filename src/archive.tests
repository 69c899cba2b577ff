// The helpers here are shared by the tests of the modules that write and read an archive.
import system { FakeDisk }
import ./filing { file_batch }
import ./grid { Span }
import ./packets { Packet }
import ./piece_reader { each_piece }
import ./reviews { each_conflict }
import ./scopes { Scope }
import ./withdrawing { withdraw }

with Fs, Disk, FileInfo, FileControl = FakeDisk.new()

pub const channel = Channel { name: "A", rate: 1 }
pub const first_day: Path = "quakes/A@1/1970-01-01"

pub fn packet(start: Int, values: [i32], revision: Int = 0) -> Packet {
  Packet { channel, start, shift: 0, revision, fingerprint: 0, values }
}

pub fn held(archive: Archive, start: Int, end: Int) -> List<(Int, Int)> {
  var found = List<(Int, Int)>()
  each_piece(archive, channel, Span { start, end }, is_raw: false, piece => {
    run = piece.shown()
    for tick in run.start..run.end() {
      if run.slot_at(tick) is :held(reading) { found.push((tick, Int(reading.value))) }
    }
  })

  found
}

pub fn lost(archive: Archive, start: Int, end: Int) -> List<Int> {
  var ticks = List<Int>(), damaged = 0
  each_conflict(
    archive,
    channel,
    Span { start, end },
    is_raw: false,
    edit damaged,
    conflict => ticks.push(conflict.tick),
  )
  ticks
}

pub fn archive_with_disputes(ticks: [Int]) -> Archive {
  archive = Archive.open_or_create("quakes")
  _ = file_batch(archive, ticks.flat_map(tick => [packet(tick, [1]), packet(tick, [2])]))
  archive
}

test "a channel that has never reported has nothing" {
  expect held(Archive.open_or_create("quakes"), 0, 10).is_empty()
}

test "a window on one day passes over the files of the others" {
  archive = archive_with_disputes([0, 86_400, 2 * 86_400])
  expect held(archive, 86_400, 2 * 86_400) == [(86_400, 2)]
  expect lost(archive, 86_400, 2 * 86_400) == [86_400]
}

test "a disk error fails a query, and never passes for an outage or for agreement" {
  archive = archive_with_disputes([0, 86_400])
  calls = each(0..=100)
  Disk.failing_calls = [calls]
  answers = (held(archive, 0, 100_000), lost(archive, 0, 100_000)) catch _ {
    expect calls < 100  // So no call was left out.
    return
  }

  expect answers == ([(0, 2), (86_400, 2)], [0, 86_400])
}

test "a disk error never passes for an empty ledger or an empty log" {
  archive = Archive.open_or_create("quakes")
  _ = file_batch(archive, [packet(0, [1, 1]), packet(0, [2, 3], 1), packet(0, [3, 3], 2)])
  _ = withdraw(archive, channel, Scope { span: Span { start: 0, end: 2 }, revision: 2 }, "bad")
  calls = each(0..=150)
  Disk.failing_calls = [calls]
  answers = (held(archive, 0, 2), lost(archive, 0, 2)) catch _ {
    expect calls < 150  // So no call was left out.
    return
  }

  expect answers == ([(0, 2), (1, 3)], [0, 1])
}
