import system { FakeDisk }
import ./archive { channel, packet }
import ./filing { file_batch }
import ./withdrawing { withdraw }

with Fs, Disk, FileInfo, FileControl = FakeDisk.new()

test "a long query never shows a reading that was withdrawn before it arrived" {
  archive = Archive.open_or_create("quakes")
  (day, late) = (Span { start: 0, end: 86_400 }, 80_000)
  _ = file_batch(archive, [packet(0, [1]), packet(0, [2], revision: 1), packet(late, [1, 1])])
  _ = withdraw(archive, channel, Scope { span: day, revision: 1 }, "so the logs get indexed")
  var found = List<Int?>()
  each_piece(archive, channel, day, is_raw: false, piece => if piece.samples.start == 0 {
    _ = withdraw(archive, channel, Scope { span: day, revision: 2 }, "bad")
    _ = file_batch(archive, [packet(late, [1, 9, 9], revision: 2)])
  } else {
    found = [0, 1, 2].map(i => piece.shown().slot_at(late + i).reading()?.revision)
  })

  expect found == [0, 0, none]
}
