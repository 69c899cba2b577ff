// Makes a day safe to write to again, after a kill or a disk error.
import io
import ./batches { Day }
import ./day_files { agreed_name, losers_name, marker_name, samples_name }
import ./obstacles { DiskFailure, has_disk_failed }
import ./sparse_copy

spec fn is_renewed(name: Str) -> Bool {
  sparse_copy.renew(_, name) returned _ or io.Folder.exists(_, name) returned false
}

// A marker means that the last writer was killed, or that its disk failed. After a failed sync,
// Linux goes on showing bytes that no later sync will save, so a packet that's sent again would
// pass for filed, and a loser that's logged in the same block would be lost with them. Only a new
// copy of the file is safe. The marker needn't be durable, since a power cut takes those bytes.
pub fn recover(folder: io.Folder, day: Day) {
  claim fails DiskFailure or not has_disk_failed()

  // The marker stays until each of the day's files has been copied.
  claim before io.Folder.remove(_, path, _) {
    path != marker_name(day)
      or (is_renewed(samples_name(day))
        and is_renewed(losers_name(day))
        and is_renewed(agreed_name(day)))
  }

  marker = folder.stat(marker_name(day)) else return

  // Each batch tries a blocked day again, so what would stop a later step is found before the copy.
  if marker.kind is :folder and not folder.list_names(marker_name(day)).is_empty() {
    fail folder.error(marker_name(day), :not_empty)
  }

  if folder.exists(losers_name(day)) { _ = sparse_copy.prepare(folder, losers_name(day)) }
  if folder.exists(agreed_name(day)) { _ = sparse_copy.prepare(folder, agreed_name(day)) }

  if folder.exists(samples_name(day)) { sparse_copy.renew(folder, samples_name(day)) }
  if folder.exists(losers_name(day)) { sparse_copy.renew(folder, losers_name(day)) }
  if folder.exists(agreed_name(day)) { sparse_copy.renew(folder, agreed_name(day)) }
  folder.remove(marker_name(day), durable: false)
}
