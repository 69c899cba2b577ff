// Keeps two recorders of an archive off the same named pipe, since each of them would get scraps of
// the packets. The locks are kept in the archive, since a recorder only has leave to read a pipe.
import io
import ./archive { Archive }

// It lasts until it's dropped. A pipe is reserved by its inode. If it's removed before it's opened,
// a new pipe can get that inode, and seems to be taken until the old one's source has noticed and
// let go.
pub type Reservation { pipe: io.Stat, lock: io.File }

pub fn Reservation.is_for(self, pipe: io.Stat) -> Bool { @pipe.is_same_file(pipe) }

pub data PipeTaken { name: Text }

pub PipeTaken is Shown {
  fn text(self) -> LogLine { "{@name}: another recorder is reading this pipe" }
}

// Fails if another recorder has the pipe for all of `wait`.
pub fn reserve(archive: Archive, name: Str, pipe: io.Stat, wait: Duration = 0s) -> Reservation {
  archive.top.make_folders(".pipes", durable: false)
  lock = archive.top.open_to_write(".pipes/{pipe.device}-{pipe.inode}", durable: false)
  lock.lock(wait) catch io.Error { reason: :busy, .. } { fail PipeTaken { name } }
  Reservation { pipe, lock }
}

// Fails unless this many more files could be open at once. A pipe has to have been reserved.
pub fn check_can_open(archive: Archive, count: Int) {
  _ = List.filled_by(count, _ => archive.top.subfolder(".pipes"))
}
