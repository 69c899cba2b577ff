import file_details
import system { FakeDisk }
import ./archive { first_day, held, lost, packet }
import ./channels { Channel }
import ./slots

with Fs, Disk, FileInfo, FileControl = FakeDisk.new()

test "a late packet goes at the offset that its time dictates" {
  archive = Archive.open_or_create("quakes")
  _ = file_batch(archive, [packet(1000, [7])])
  _ = file_batch(archive, [packet(2, [0, -1])])
  bytes = io.read("{first_day}.samples")
  expect bytes.size == 1001 * 16 and bytes.le32(1000 * 16) == 7
  expect bytes[4 * 16..1000 * 16].all(byte => byte == 0)
  expect held(archive, 0, 100_000) == [(2, 0), (3, -1), (1000, 7)]
  expect held(archive, 3, 1000) == [(3, -1)]
}

test "a packet that crosses midnight goes in two files" {
  archive = Archive.open_or_create("quakes")
  expect file_batch(archive, [packet(86_399, [1, 2])]).added == 2
  expect io.list_names("quakes/A@1") == ["1970-01-01.samples", "1970-01-02.samples"]
  expect held(archive, -100_000, 200_000) == [(86_399, 1), (86_400, 2)]
}

test "a loser is logged, after what's left of a torn record is cut off" {
  archive = Archive.open_or_create("quakes")
  _ = file_batch(archive, [packet(5, [1])])
  io.save("{first_day}.losers", "torn")
  expect file_batch(archive, [packet(5, [2], revision: 1)]).losers == 1
  log = io.read("{first_day}.losers")
  expect log.size == 32 and log.le64(0) == 5 and log.le32(16) == 1
  expect held(archive, 0, 10) == [(5, 2)]
}

test "a reading that only agrees has a log of its own, and a repeat of the winner needs none" {
  archive = Archive.open_or_create("quakes")
  (worse, better) = (packet(5, [7]), packet(5, [7], revision: 1))
  for one in each([worse, better, better], [better, better, worse]) {
    _ = file_batch(archive, [one])
  }

  expect io.list_names("quakes/A@1") == ["1970-01-01.agreed", "1970-01-01.samples"]
  log = io.read("{first_day}.agreed")
  expect log.size == 32 and slots.decode(5, log[16..]) == :held(worse.reading_at(5))
}

test "a read or a write that's denied is a failing disk, and not an obstacle" {
  archive = Archive.open_or_create("quakes")
  _ = file_batch(archive, [packet(0, [1])])
  if each(false, true) { io.save("{first_day}.unsynced", "") }
  if each(false, true) {
    Disk.read_at_yielding.answer_next(:failed(:denied))
  } else {
    Disk.write_at.answer_next(:failed(:denied))
  }

  expect file_batch(archive, [packet(each(0, 1), [2])]) fails DiskFailure { .. }
}

test "a sample isn't replaced while its day's log is blocked" {
  archive = Archive.open_or_create("quakes")
  _ = file_batch(archive, [packet(86_399, [1, 1])])
  io.make_folders("{first_day}.losers")
  filing = file_batch(archive, [packet(86_399, [2, 2, 2], revision: 1)])
  expect filing.blocked.keys() == [0]
  expect filing.added == 1 and filing.losers == 1 and lost(archive, 86_400, 100_000) == [86_400]
  expect held(archive, 0, 100_000) == [(86_399, 1), (86_400, 2), (86_401, 2)]
}

test "a channel's folder that may not be written in is blocked, and what's in it stays" {
  archive = Archive.open_or_create("quakes")
  _ = file_batch(archive, [packet(0, [1])])
  file_details.chmod("quakes/A@1", each(0x000, 0x100, 0x140))
  other = Packet { ..packet(0, [5]), channel: Channel { name: "B", rate: 1 } }
  filing = file_batch(archive, [packet(1, [2]), other, packet(86_400, [3])])
  expect filing.blocked.keys() == [0, 2] and filing == Filing { added: 1, blocked: filing.blocked }
  expect io.list_names("quakes/B@1") == ["1970-01-01.samples"]
  file_details.chmod("quakes/A@1", 0x1c0)
  expect held(archive, 0, 100_000) == [(0, 1)]
}

// Otherwise each packet for a blocked day would cost a copy of it, and hold up every station.
test "a day that's blocked isn't written to or copied, however often it's tried" {
  archive = Archive.open_or_create("quakes")
  _ = file_batch(archive, [packet(0, [1, 1])])
  name = each("losers", "agreed", "unsynced", "samples.copy", "losers.copy", "agreed.copy")
  io.make_folders("{first_day}.{name}/x")
  if name == "losers.copy" { io.save("{first_day}.losers", "") }
  if name == "agreed.copy" { io.save("{first_day}.agreed", "") }
  if name.ends_with("copy") or (name is "losers" | "agreed" and each(false, true)) {
    io.save("{first_day}.unsynced", "")
  }

  writes = Disk.write_at.calls.size
  for _ in 0..3 {
    expect file_batch(archive, [packet(0, [2, 1], revision: 1)]).blocked.keys() == [0]
  }

  expect Disk.write_at.calls.size == writes
}

test "a blocked log doesn't block the packets that don't need it" {
  archive = Archive.open_or_create("quakes")
  _ = file_batch(archive, [packet(0, [1])])
  io.make_folders("{first_day}.losers")
  expect file_batch(archive, [packet(0, [2])]).blocked.keys() == [0]
  expect file_batch(archive, [packet(1, [3])]) == Filing { added: 1 }
  expect not io.exists("{first_day}.agreed")
}
