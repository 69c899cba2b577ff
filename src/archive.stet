// The archive on disk. Each channel has a folder, with the files for each day that day_files.stet
// lists. It also has one file of `withdrawals`, if it has had any. They change none of the others.
//
// A writer holds the channel's folder locked, and a reader shares that lock. Nobody holds two
// channels' locks, or waits for a pipe or a terminal while holding one.
import io
import ./channels { Channel }

pub type Archive { pub readonly top: io.Folder }

pub fn Archive.open_to_read(path: Path) -> Archive { Archive { top: io.Folder.open_to_read(path) } }

pub fn Archive.open_to_edit(path: Path) -> Archive { Archive { top: io.Folder.open_to_edit(path) } }

pub fn Archive.open_or_create(path: Path) -> Archive {
  Archive { top: io.Folder.open_or_create(path) }
}

// Returns the channels that have reported, in the order of their names. One that can't be looked up
// is among them, so that it's reported when it's read, and doesn't hide the others.
pub fn Archive.channels(self) -> List<Channel> {
  @top.list_names().filter_map(name => {
    channel = try Channel.read(name)
    stat = @top.stat(name) catch _ { return channel }
    if (try stat).kind is :file { none } else { channel }
  })
}

// Returns none for a channel that has never reported.
pub fn Archive.folder_of(self, channel: Channel) -> io.Folder? {
  @top.subfolder("{channel}") catch io.Error { reason: :missing, .. } { return none }
}

pub fn Archive.folder_to_write(self, channel: Channel) -> io.Folder {
  @top.make_folders("{channel}")
  @top.subfolder("{channel}")
}
