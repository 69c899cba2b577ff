// Replaces a file with a durable copy of what it reads as, and keeps its holes.
import io

const block_size = 4096

pub fn renew(folder: io.Folder, name: Str) {
  draft = "{name}.copy"
  folder.remove(draft, durable: false)  // A kill may have left one.
  copy_blocks(folder.open(name), folder.create_new(draft, replacing: name)) catch e {
    folder.remove(draft, durable: false)
    fail e
  }

  folder.rename(draft, name)
}

fn copy_blocks(from: io.File, to: io.File) {
  var buffer = List.filled(256 * block_size, u8(0)), at = 0
  size = from.size()
  to.resize(size)
  while at < size {
    count = from.read_at(at, edit buffer)
    if count == 0 { fail from.error(:changed) }
    for block in buffer[..count].chunks(block_size) {
      if block.any(byte => byte != 0) { to.write_at(at, block) }
      at += block.size
    }
  }

  to.sync()
}
