// The file in a channel's folder that holds its ledger. It's always replaced whole, so reading it
// needs no lock. A channel without one has had no withdrawal.
import io
import ./grid { Span }
import ./ledgers { Ledger }
import ./scopes { Scope }

const name = "withdrawals"

pub data DamagedLedger { path: Text }

pub DamagedLedger is Shown {
  fn text(self) -> LogLine { "{@path}: it's damaged" }
}

fn read_bytes(folder: io.Folder) -> List<u8>? {
  folder.read(name) catch io.Error { reason: :missing, .. } { return none }
}

fn decode(folder: io.Folder, saved: List<u8>?) -> Ledger {
  bytes = saved else return Ledger.new()
  Ledger.decode(bytes) else fail DamagedLedger { path: folder.name_of(name) }
}

pub fn load(folder: io.Folder) -> Ledger { decode(folder, read_bytes(folder)) }

// Returns once the ledger is durable. The caller holds the channel's lock alone.
pub fn save(folder: io.Folder, ledger: Ledger) {
  // No other file is changed.
  claim never uses files except [io.Folder.save]
  claim before io.Folder.save(_, path, _, _, durable) { path == "withdrawals" and durable }

  // This one gets the whole ledger, in one step.
  claim before io.Folder.save(_, _, contents, _, _) { contents == ledger.encode() }
  claim io.Folder.save.calls.size <= 1
  claim if succeeds { io.Folder.save returned _ }

  folder.save(name, ledger.encode())
}

// What a query knows of the ledger. It looks again for each piece that it reads, or it could show a
// reading that was withdrawn before it arrived. A raw query never looks.
pub type Watch { is_raw: Bool, saved: List<u8>? = none, ledger: Ledger = Ledger.new() }

// This looks at once, so that a damaged ledger fails a query of any window.
pub fn Watch.start(folder: io.Folder, is_raw: Bool) -> Watch {
  var watch = Watch { is_raw }
  watch.look(folder)
  watch
}

fn Watch.look(edit self, folder: io.Folder) {
  if @is_raw { return }
  saved = read_bytes(folder)
  if saved != @saved {
    @ledger = decode(folder, saved)
    @saved = saved
  }
}

pub fn Watch.active_in(edit self, folder: io.Folder, span: Span) -> List<Scope> {
  @look(folder)
  @ledger.active_in(span)
}
