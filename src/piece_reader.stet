// Reads a window of a channel in pieces, and lets the recorders in between one and the next.
import io
import ./archive { Archive }
import ./batches { Day, Outranked }
import ./channels { Channel }
import ./day_files { agreed_name, days_with, losers_name, offset_of, read_run, samples_name }
import ./grid { Span }
import ./ledger_file { DamagedLedger, Watch }
import ./log_maps { Index }
import ./pieces { Piece }
import ./scopes { Scope }

// A reader takes the lock for this many ticks at a time, which is 1 MiB.
pub const ticks_per_read = 65_536

// Passes on the parts of a window that the channel has files for, in order. The rest is missing.
pub fn each_piece<E>(
  archive: Archive,
  channel: Channel,
  window: Span,
  is_raw: Bool,
  visit: fn(Piece) fails E,
) {
  folder = archive.folder_of(channel) else return
  var watch = Watch.start(folder, is_raw)
  read_pieces(folder, channel, window, span => watch.active_in(folder, span), visit)
}

pub fn read_pieces<E>(
  folder: io.Folder,
  channel: Channel,
  window: Span,
  withdrawn_in: fn(Span) -> List<Scope> fails io.Error | DamagedLedger,
  visit: fn(Piece) fails E,
) {
  for day in days_with(folder, channel, ".samples") {
    part = day.span().overlap(window) else continue
    var logs = Logs.new(day, part)
    for start in part.start..part.end by ticks_per_read {
      span = Span { start, end: min(start + ticks_per_read, part.end) }
      visit(read_in_turn(folder, day, span, edit logs, withdrawn_in) else break)
    }
  }
}

// Returns none if the file ends before the span begins.
fn read_in_turn(
  folder: io.Folder,
  day: Day,
  span: Span,
  edit logs: Logs,
  withdrawn_in: fn(Span) -> List<Scope> fails io.Error | DamagedLedger,
) -> Piece? {
  _lock = folder.lock(shared: true)
  file = folder.open(samples_name(day))
  if file.size() <= offset_of(span.start, day.channel) { return none }
  var piece = Piece { samples: read_run(file, day, span), withdrawn: withdrawn_in(span) }
  if piece.has_withdrawn_sample() {
    piece.losers = logs.losers.read(folder, span, edit piece.damaged_records)
    piece.agreed = logs.agreed.read(folder, span, edit piece.damaged_records)
  }

  piece
}

pub type IndexedLog { name: Text, index: Index }

// What a query of part of a day has learned of that day's logs.
pub data Logs { losers: IndexedLog, agreed: IndexedLog }

pub fn Logs.new(day: Day, part: Span) -> Logs {
  index = Index.new(part, ticks_per_read)
  Logs {
    losers: IndexedLog { name: losers_name(day), index },
    agreed: IndexedLog { name: agreed_name(day), index },
  }
}

// Returns a piece's records. The log is opened afresh, since a recovery may have replaced it.
pub fn IndexedLog.read(
  edit self,
  folder: io.Folder,
  piece: Span,
  edit damaged: Int,
) -> List<Outranked> {
  log = folder.open(@name) catch io.Error { reason: :missing, .. } { return [] }
  @index.read(log, piece.start, edit damaged)
}
