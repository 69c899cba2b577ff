// Tells an obstacle, which only blocks one channel's day, from a disk that's failing.
import io

// Whether a file or a folder couldn't be opened or made because it's a link, is the wrong kind of
// thing, or is closed to us. A folder that isn't empty can't be removed to make way for a file.
pub fn is_obstacle(error: io.Error) -> Bool {
  error.reason is :link | :not_folder | :is_folder | :not_file | :not_empty | :denied
}

// A read, a write or a sync of an open file failed. That's never an obstacle, even if the reason is
// that permission was denied, as it can be on a network's disk.
pub data DiskFailure { cause: io.Error }

pub DiskFailure is Shown {
  fn text(self) -> LogLine { "{@cause}" }
}

pub spec fn has_disk_failed() -> Bool {
  io.File.read_at failed _
    or io.File.write_at failed _
    or io.File.sync failed _
    or io.Appender.add failed _
    or io.Appender.sync failed _
}
