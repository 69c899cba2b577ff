// Adds a withdrawal to a channel's ledger, or ends one.
import io
import ./archive { Archive }
import ./channels { Channel }
import ./ledger_file
import ./ledgers { Reason, Withdrawal }
import ./piece_reader
import ./pieces { Effect }
import ./scopes { Scope }

// Adds a withdrawal, and returns its number and its effect once it's durable.
pub fn withdraw(archive: Archive, channel: Channel, scope: Scope, reason: Reason) -> (Int, Effect) {
  // Withdrawing destroys nothing.
  claim never uses files except [files.read, io.Folder.lock, io.Folder.sync, ledger_file.save]

  // It saves once, and the number that it returns is this withdrawal's in what it saved.
  claim ledger_file.save.calls.size <= 1
  claim if succeeds {
    any ledger_file.save(_, saved) returned _ {
      saved.withdrawals.size == result.0
        and saved.withdrawals.last() == Withdrawal { scope, reason, state: :active }
    }
  }

  claim before ledger_file.save(_, saved) {
    last ledger_file.load returned loaded and loaded.withdrawals.is_prefix_of(saved.withdrawals)
  }

  folder = folder_for_ledger(archive, channel)
  loop {
    // Counting a long window would hold up every station, so it lets them in as a query does.
    earlier = ledger_file.load(folder).active_in(scope.span)
    effect = effect_of(scope, earlier, folder, channel)

    // If another command has changed what's withdrawn there meanwhile, the counts are stale.
    _lock = folder.lock()
    var ledger = ledger_file.load(folder)
    if ledger.active_in(scope.span) != earlier { continue }
    number = ledger.add(scope, reason)
    ledger_file.save(folder, ledger)
    return (number, effect)
  }
}

// The pieces are read as if the new withdrawal had been made, so that they have the logs that it
// needs. Those serve for the `earlier` ones alone too, since they withdraw no more.
fn effect_of(scope: Scope, earlier: [Scope], folder: io.Folder, channel: Channel) -> Effect {
  withdrawn = [scope] + earlier
  var effect = Effect {}
  piece_reader.read_pieces(
    folder,
    channel,
    scope.span,
    span => scopes.touching(withdrawn, span),
    piece => effect.count(piece, earlier: scopes.touching(earlier, piece.samples.span())),
  )

  effect
}

// Ends a withdrawal, and returns once that's durable. A repeat saves again, since the first try may
// have been killed before its sync.
pub fn restore(archive: Archive, channel: Channel, number: Int) {
  claim never uses files except [files.read, io.Folder.lock, io.Folder.sync, ledger_file.save]
  claim ledger_file.save.calls.size <= 1
  claim if succeeds {
    any ledger_file.save(_, saved) returned _ {
      saved.withdrawals.get(number - 1)?.state == :restored
    }
  }

  claim before ledger_file.save(_, saved) {
    last ledger_file.load returned loaded
      and saved.withdrawals.size == loaded.withdrawals.size
      and every at, was in loaded.withdrawals {
        saved.withdrawals[at]
          == if at + 1 == number { Withdrawal { ..was, state: :restored } } else { was }
      }
  }

  folder = folder_for_ledger(archive, channel)
  _lock = folder.lock()
  var ledger = ledger_file.load(folder)
  ledger.restore(number)
  ledger_file.save(folder, ledger)
}

pub data NeverReported { channel: Channel }

pub NeverReported is Shown {
  fn text(self) -> LogLine { "{@channel} has never reported" }
}

fn folder_for_ledger(archive: Archive, channel: Channel) -> io.Folder {
  folder = archive.folder_of(channel) else fail NeverReported { channel }

  // The recorder that made the folder may have been killed before that was durable.
  archive.top.sync()
  folder
}
