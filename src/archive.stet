// The archive on disk. Each channel has a folder, with the files for each day that day_files.stet
// lists. It also has one file of `withdrawals`, if it has had any. They change none of the others.
//
// A writer holds the channel's folder locked, and a reader shares that lock. Nobody holds two
// channels' locks, or waits for a pipe or a terminal while holding one.
import io
import ./channels { Channel }
import ./ledger_file
import ./ledgers { Ledger, Reason, Withdrawal }
import ./piece_reader
import ./pieces { Effect }
import ./scopes { Scope }

pub type Archive { top: io.Folder }

pub fn Archive.open_to_read(path: Path) -> Archive { Archive { top: io.Folder.open_to_read(path) } }

pub fn Archive.open_to_edit(path: Path) -> Archive { Archive { top: io.Folder.open_to_edit(path) } }

pub fn Archive.open_or_create(path: Path) -> Archive {
  Archive { top: io.Folder.open_or_create(path) }
}

// Reserves a named pipe for this recorder until the result is dropped, or returns none if another
// has it for all of `wait`. The lock is kept in the archive, since a recorder only has leave to
// read the pipe.
pub fn Archive.reserve_pipe(self, pipe: io.Stat, wait: Duration) -> io.File? {
  @top.make_folders(".pipes", durable: false)
  file = @top.open_to_write(".pipes/{pipe.device}-{pipe.inode}", durable: false)
  file.lock(wait) catch io.Error { reason: :busy, .. } { return none }
  file
}

// Fails unless this many more files could be open at once. A pipe has to have been reserved.
pub fn Archive.check_can_open(self, count: Int) {
  _ = List.filled_by(count, _ => @top.subfolder(".pipes"))
}

pub fn Archive.folder_to_write(self, channel: Channel) -> io.Folder {
  @top.make_folders("{channel}")
  @top.subfolder("{channel}")
}

// Returns the channels that have reported, in the order of their names. One that can't be looked up
// is among them, so that it's reported when it's read, and doesn't hide the others.
pub fn Archive.channels(self) -> List<Channel> {
  @top.list_names().filter_map(name => {
    channel = try Channel.read(name)
    stat = @top.stat(name) catch _ { return channel }
    if (try stat).kind is :file { none } else { channel }
  })
}

// Adds a withdrawal, and returns its number and its effect once it's durable.
pub fn Archive.withdraw(self, channel: Channel, scope: Scope, reason: Reason) -> (Int, Effect) {
  // Withdrawing destroys nothing.
  claim never uses files except [files.read, io.Folder.lock, io.Folder.sync, ledger_file.save]

  // It saves once, and the number that it returns is this withdrawal's in what it saved.
  claim ledger_file.save.calls.size <= 1
  claim if succeeds {
    any ledger_file.save(_, saved) returned _ {
      saved.withdrawals.size == result.0
        and saved.withdrawals.last() == Withdrawal { scope, reason, state: :active }
    }
  }

  claim before ledger_file.save(_, saved) {
    last ledger_file.load returned loaded and loaded.withdrawals.is_prefix_of(saved.withdrawals)
  }

  folder = @folder_for_ledger(channel)
  loop {
    // Counting a long window would hold up every station, so it lets them in as a query does.
    earlier = ledger_file.load(folder).active_in(scope.span)
    effect = effect_of(scope, earlier, folder, channel)

    // If another command has changed what's withdrawn there meanwhile, the counts are stale.
    _lock = folder.lock()
    var ledger = ledger_file.load(folder)
    if ledger.active_in(scope.span) != earlier { continue }
    number = ledger.add(scope, reason)
    ledger_file.save(folder, ledger)
    return (number, effect)
  }
}

// The pieces are read as if the new withdrawal had been made, so that they have the logs that it
// needs. Those serve for the `earlier` ones alone too, since they withdraw no more.
fn effect_of(scope: Scope, earlier: [Scope], folder: io.Folder, channel: Channel) -> Effect {
  withdrawn = [scope] + earlier
  var effect = Effect {}
  piece_reader.read_pieces(
    folder,
    channel,
    scope.span,
    span => scopes.touching(withdrawn, span),
    piece => effect.count(piece, earlier: scopes.touching(earlier, piece.samples.span())),
  )

  effect
}

// Ends a withdrawal, and returns once that's durable. A repeat saves again, since the first try may
// have been killed before its sync.
pub fn Archive.restore(self, channel: Channel, number: Int) {
  claim never uses files except [files.read, io.Folder.lock, io.Folder.sync, ledger_file.save]
  claim ledger_file.save.calls.size <= 1
  claim if succeeds {
    any ledger_file.save(_, saved) returned _ {
      saved.withdrawals.get(number - 1)?.state == :restored
    }
  }

  claim before ledger_file.save(_, saved) {
    last ledger_file.load returned loaded
      and saved.withdrawals.size == loaded.withdrawals.size
      and every at, was in loaded.withdrawals {
        saved.withdrawals[at]
          == if at + 1 == number { Withdrawal { ..was, state: :restored } } else { was }
      }
  }

  folder = @folder_for_ledger(channel)
  _lock = folder.lock()
  var ledger = ledger_file.load(folder)
  ledger.restore(number)
  ledger_file.save(folder, ledger)
}

pub fn Archive.ledger(self, channel: Channel) -> Ledger {
  ledger_file.load(@folder_of(channel) else return Ledger.new())
}

pub data NeverReported { channel: Channel }

pub NeverReported is Shown {
  fn text(self) -> LogLine { "{@channel} has never reported" }
}

fn Archive.folder_for_ledger(self, channel: Channel) -> io.Folder {
  folder = @folder_of(channel) else fail NeverReported { channel }
  @top.sync()  // The recorder that made the folder may have been killed before that was durable.
  folder
}

// Returns none for a channel that has never reported.
pub fn Archive.folder_of(self, channel: Channel) -> io.Folder? {
  @top.subfolder("{channel}") catch io.Error { reason: :missing, .. } { return none }
}
