// Replaces a file with a durable copy of what it reads as, and keeps its holes.
import io
import ./obstacles { DiskFailure, has_disk_failed }

const block_size = 4096

fn draft_name(name: Str) -> Text { "{name}.copy" }

// Opens a file that's to be renewed, and clears away any draft that a kill left.
pub fn prepare(folder: io.Folder, name: Str) -> io.File {
  folder.remove(draft_name(name), durable: false)
  folder.open(name)
}

pub fn renew(folder: io.Folder, name: Str) {
  // The file is only replaced by a whole copy of it.
  claim before io.Folder.rename(_, source, target, _, _) {
    target == name and any copy_blocks(from, to) returned _ {
      (any io.Folder.open(_, path) returned file { path == name and file.name == from.name })
        and (any io.Folder.create_new(_, path, _, _, _) returned file {
          path == source and file.name == to.name
        })
    }
  }

  claim if succeeds { io.Folder.rename(durable: true) returned _ }

  draft = draft_name(name)
  (from, to) = (prepare(folder, name), folder.create_new(draft, replacing: name))
  copy_blocks(from, to) catch cause {
    folder.remove(draft, durable: false) catch _ {}  // This mustn't hide the disk's failure.
    fail DiskFailure { cause }
  }

  folder.rename(draft, name)
}

spec fn is_written(offset: Int) -> Bool {
  any io.File.write_at(_, at, bytes) returned _ { at <= offset < at + bytes.size }
}

fn copy_blocks(from: io.File, to: io.File) {
  claim if succeeds { not has_disk_failed() }

  // The original is only read, so `io.holds` isn't made false from here.
  claim never uses files except [files.read, io.File.resize, io.File.write_at, io.File.sync]
  claim before io.File.write_at(target, _, _) { target.name == to.name }
  claim before io.File.resize(target, _) { target.name == to.name and not io.File.resize called }
  claim before io.File.sync(target) { target.name == to.name }

  // The copy has the original's size, and all of its bytes but zeros, each in its place.
  claim every contents: List<u8> {
    if succeeds and io.holds(from.name, contents) {
      io.File.resize(_, contents.size) returned _
        and every offset in 0..contents.size { contents[offset] == 0 or is_written(offset) }
    }
  }

  claim before io.File.write_at(_, offset, bytes) {
    every contents: List<u8> {
      if io.holds(from.name, contents) { appears_at(contents, bytes, offset) }
    }
  }

  claim if succeeds {
    after io.File.write_at(_, _, _) returned _ { io.File.sync returned _ }
  }

  var buffer = List.filled(256 * block_size, u8(0)), at = 0
  size = from.size()
  to.resize(size)
  while at < size {
    invariant every contents: List<u8> {
      if io.holds(from.name, contents) {
        size == contents.size
          and at <= size
          and every offset in 0..at { contents[offset] == 0 or is_written(offset) }
      }
    }

    count = from.read_at(at, edit buffer)
    if count == 0 { fail from.error(:changed) }
    spec first = at
    for block in buffer[..count].chunks(block_size) {
      invariant _rest.remaining().flat_map(b => b) == buffer[at - first..count]

      if block.any(byte => byte != 0) { to.write_at(at, block) }
      at += block.size
    }
  }

  to.sync()
}
