import system { FakeDisk }
import ./archive { Archive, channel, first_day, held, lost, packet }
import ./filing { file_batch }
import ./grid { Span }
import ./scopes { Scope }
import ./withdrawing { withdraw }

with Fs, Disk, FileInfo, FileControl = FakeDisk.new()

test "the write that follows a kill keeps every sample, and clears away what the kill left" {
  archive = Archive.open_or_create("quakes")

  // The second is in the middle of a block, and the third is past the file's first MiB.
  _ = file_batch(archive, [packet(0, [1]), packet(300, [0]), packet(80_000, [3])])
  io.save("{first_day}.unsynced", "")
  if each(false, true) { io.save("{first_day}.samples.copy", "half a copy") }
  _ = file_batch(archive, [packet(7, [4])])
  expect held(archive, 0, 86_400) == [(0, 1), (7, 4), (300, 0), (80_000, 3)]
  expect io.list_names("quakes/A@1") == ["1970-01-01.samples"]
}

// After a failed sync, Linux goes on showing bytes that will never reach the disk.
test "packets that are sent again after a disk error survive a power cut" {
  archive = Archive.open_or_create("quakes")
  _ = file_batch(archive, [packet(0, [1])])
  late = [packet(0, [2], revision: 1), packet(1000, [0])]
  Disk.failing_changes = [each(0..16)]
  _ = file_batch(archive, late) catch _ {}
  Disk.failing_changes = []
  _ = file_batch(archive, late)
  Disk.restart(each(0..3))
  expect held(Archive.open_to_read("quakes"), 0, 2000) == [(0, 2), (1000, 0)]
}

test "packets that are sent again survive, even if the copy after a disk error fails too" {
  archive = Archive.open_or_create("quakes")
  _ = file_batch(archive, [packet(0, [1])])
  late = [packet(1000, [0])]
  for failing in [each(0..8), each(0..16)] {
    Disk.failing_changes = [failing]
    _ = file_batch(archive, late) catch _ {}
  }

  Disk.failing_changes = []
  _ = file_batch(archive, late)
  Disk.restart(0)
  expect held(Archive.open_to_read("quakes"), 0, 2000) == [(0, 1), (1000, 0)]
}

// The first error is at the log's sync, and the second at the cut that would have undone it.
test "losers that are sent again after two disk errors survive a power cut" {
  archive = Archive.open_or_create("quakes")
  _ = file_batch(archive, [packet(0, [1; 200])])
  correction = [packet(0, [2; 200], revision: 1)]
  Disk.failing_changes = [each(0..12), 0]
  _ = file_batch(archive, correction) catch _ {}
  Disk.failing_changes = []
  _ = file_batch(archive, correction)
  _ = file_batch(archive, [packet(300, [1]), packet(300, [2])])
  Disk.restart(0)
  expect lost(Archive.open_to_read("quakes"), 0, 1000) == List.filled_by(200, i => i) + [300]
}

test "whichever two changes fail, what's filed in the end survives a power cut" {
  archive = Archive.open_or_create("quakes")
  _ = file_batch(archive, [packet(0, [1; 200])])

  // This adds blocks to both the samples and the log. The second error may be in the same try as
  // the first, in the recovery from it, or after that.
  correction = [packet(0, [2; 300], revision: 1)]
  Disk.failing_changes = [each(0..14), each(0..32)]
  for _ in 0..2 {
    _ = file_batch(archive, correction) catch _ { continue }
    break
  }

  Disk.failing_changes = []
  _ = file_batch(archive, correction)
  Disk.restart(0)
  reopened = Archive.open_to_read("quakes")
  expect held(reopened, 0, 1000) == List.filled_by(300, tick => (tick, 2))
  expect lost(reopened, 0, 1000) == List.filled_by(200, tick => tick)
}

test "whichever two changes fail, the readings that agreed survive a power cut" {
  archive = Archive.open_or_create("quakes")
  _ = file_batch(archive, [packet(0, [1; 200])])
  _ = withdraw(archive, channel, Scope { span: Span { start: 0, end: 200 }, revision: 1 }, "bad")
  correction = [packet(0, [1; 200], revision: 1)]
  Disk.failing_changes = [each(0..14), each(0..32)]
  for _ in 0..2 {
    _ = file_batch(archive, correction) catch _ { continue }
    break
  }

  Disk.failing_changes = []
  _ = file_batch(archive, correction)
  Disk.restart(0)
  expect held(Archive.open_to_read("quakes"), 0, 1000) == List.filled_by(200, tick => (tick, 1))
}
