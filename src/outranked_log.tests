import system { FakeDisk }
import ./readings { Reading }

with Fs, Disk, FileInfo, FileControl = FakeDisk.new()

pub fn loser(tick: Int, value: i32, revision: Int = 0) -> Outranked {
  Outranked { tick, reading: Reading { value, revision, shift: 0, packet: 0 } }
}

pub fn add_to_log(folder: io.Folder, outranked: [Outranked]) {
  append(folder.open_appender("log"), outranked)
}

// Returns the number of damaged records.
fn each_loser(log: io.File, visit: fn(Outranked)) -> Int {
  each_record(log.reader(), (_, one) => visit(one))
}

pub fn logged(folder: io.Folder) -> List<Outranked> {
  var losers = List<Outranked>()
  expect each_loser(folder.open("log"), one => losers.push(one)) == 0
  losers
}

test "what's appended reads back in order, after a power cut" (
  first: [Outranked],
  second: [Outranked],
) {
  for losers in [first, second] { add_to_log(io.Folder.open_or_create("quakes"), losers) }

  Disk.restart(0)
  expect logged(io.Folder.open_to_read("quakes")) == first + second
}

test "a record of zeros isn't damage, part of one at the end is, and neither hides a loser" {
  folder = io.Folder.open_or_create("quakes")
  folder.save("log", [u8(0); 32])
  add_to_log(folder, [loser(5, 0)])
  expect logged(folder) == [loser(5, 0)]
  folder.open_to_write("log").add(List.filled(each(1, 31), each(u8(0), 1)))
  var losers = List<Outranked>()
  expect each_loser(folder.open("log"), one => losers.push(one)) == 1
  expect losers == [loser(5, 0)]
}

test "a damaged record hides no other" {
  folder = io.Folder.open_or_create("quakes")
  add_to_log(folder, [loser(5, 1), loser(6, 1), loser(7, 1), loser(8, 1)])
  for record in [0, 2] { folder.open_to_write("log").write_at(record * 32 + 16, [9]) }
  var losers = List<Outranked>()
  expect each_loser(folder.open("log"), one => losers.push(one)) == 2
  expect losers == [loser(6, 1), loser(8, 1)]
}
