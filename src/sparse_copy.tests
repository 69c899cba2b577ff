import system { FakeDisk }

with Fs, Disk, FileInfo, FileControl = FakeDisk.new()

const mebibyte = 1 << 20

fn folder_with(contents: [u8]) -> io.Folder {
  folder = io.Folder.open_or_create("quakes")
  folder.save("day", contents)
  folder
}

// Returns zeros, with a mark at each of these offsets.
fn marked(size: Int, offsets: [Int]) -> List<u8> {
  var contents = List.filled(size, u8(0))
  for i, offset in offsets { contents[offset] = u8(i + 1) }
  contents
}

test "a block is copied, wherever in it the only mark is" {
  contents = marked(3 * 4096 + 48, [each(0, 15, 16, 4095, 4096, 4096 + 2000, 3 * 4096 + 47)])
  folder = folder_with(contents)
  renew(folder, "day")
  expect folder.read("day") == contents
}

test "a file is copied to its end, past a hole that's longer than one read" {
  size = 3 * mebibyte + each(0, 16)
  contents = marked(size, [0, mebibyte - 1, 2 * mebibyte, 2 * mebibyte + 5000, size - 1])
  folder = folder_with(contents)
  renew(folder, "day")
  expect folder.read("day") == contents
}

test "a file that's empty, or ends in a hole, keeps its size" {
  contents = marked(each(0, 16, 5 * 4096), [])
  folder = folder_with(contents)
  renew(folder, "day")
  expect folder.read("day") == contents
}

test "a copy writes nothing in the holes" {
  contents = marked(100 * 4096, [0, 99 * 4096])
  folder = folder_with(contents)
  renew(folder, "day")
  expect Disk.write_at.calls.last_items(2).map(call => call.args.at) == [0, 99 * 4096]
  expect folder.read("day") == contents
}

test "a draft that a kill left is replaced, and none of it shows through a hole" {
  contents = marked(3 * 4096, [0])
  folder = folder_with(contents)
  folder.save("day.copy", List.filled(4 * 4096, u8(9)))
  renew(folder, "day")
  expect folder.list_names() == ["day"] and folder.read("day") == contents
}

test "a copy that fails leaves the file, and no draft" {
  contents = marked(2 * 4096, [0, 4096])
  folder = folder_with(contents)
  if each(true, false) { Disk.write_at.answer_next(:failed(:full)) } else { Fs.failing_syncs = 1 }
  expect renew(folder, "day") fails DiskFailure { .. }
  expect folder.list_names() == ["day"] and folder.read("day") == contents
}

test "a power cut during or after a copy leaves the file as it was" {
  contents = marked(3 * 4096, [1, 2 * 4096 + 1])
  folder = folder_with(contents)
  changes = each(0..=12)
  Disk.power_loss_after = changes
  renew(folder, "day") catch _ { expect changes < 12 }  // So the last cut comes after the copy.
  Disk.restart(each(0..4))
  expect io.read("quakes/day") == contents
}
