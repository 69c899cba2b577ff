// The archive on disk. Each channel has a folder, with the files for each day that day_files.stet
// lists. It also has one file of `withdrawals`, if it has had any. They change none of the others.
//
// A writer holds the channel's folder locked, and a reader shares that lock. Nobody holds two
// channels' locks, or waits for a pipe or a terminal while holding one.
import io
import ./batches { Day, Loser }
import ./channels { Channel }
import ./day_files { agreed_name, days_with, losers_name, offset_of, read_run, samples_name }
import ./grid { Span }
import ./ledger_file { DamagedLedger, Watch }
import ./ledgers { Ledger, Reason, Withdrawal }
import ./loser_log { Conflict, Index, Outline, Review }
import ./pieces { Effect, Piece }
import ./runs { Run }
import ./scopes { Scope }

// A reader takes the lock for this many ticks at a time, which is 1 MiB.
const ticks_per_read = 65_536

pub type Archive { top: io.Folder }

pub fn Archive.open_to_read(path: Path) -> Archive { Archive { top: io.Folder.open_to_read(path) } }

pub fn Archive.open_to_edit(path: Path) -> Archive { Archive { top: io.Folder.open_to_edit(path) } }

pub fn Archive.open_or_create(path: Path) -> Archive {
  Archive { top: io.Folder.open_or_create(path) }
}

// Reserves a named pipe for this recorder until the result is dropped, or returns none if another
// has it for all of `wait`. The lock is kept in the archive, since a recorder only has leave to
// read the pipe.
pub fn Archive.reserve_pipe(self, pipe: io.Stat, wait: Duration) -> io.File? {
  @top.make_folders(".pipes", durable: false)
  file = @top.open_to_write(".pipes/{pipe.device}-{pipe.inode}", durable: false)
  file.lock(wait) catch io.Error { reason: :busy, .. } { return none }
  file
}

// Fails unless this many more files could be open at once. A pipe has to have been reserved.
pub fn Archive.check_can_open(self, count: Int) {
  _ = List.filled_by(count, _ => @top.subfolder(".pipes"))
}

pub fn Archive.folder_to_write(self, channel: Channel) -> io.Folder {
  @top.make_folders("{channel}")
  @top.subfolder("{channel}")
}

// Returns the channels that have reported, in the order of their names. One that can't be looked up
// is among them, so that it's reported when it's read, and doesn't hide the others.
pub fn Archive.channels(self) -> List<Channel> {
  @top.list_names().filter_map(name => {
    channel = try Channel.read(name)
    stat = @top.stat(name) catch _ { return channel }
    if (try stat).kind is :file { none } else { channel }
  })
}

// Passes on the parts of a window that the channel has files for, in order. The rest is missing.
pub fn Archive.each_piece<E>(
  self,
  channel: Channel,
  window: Span,
  is_raw: Bool,
  visit: fn(Piece) fails E,
) {
  folder = @folder_of(channel) else return
  var watch = Watch.start(folder, is_raw)
  read_pieces(folder, channel, window, span => watch.active_in(folder, span), visit)
}

fn read_pieces<E>(
  folder: io.Folder,
  channel: Channel,
  window: Span,
  withdrawn_in: fn(Span) -> List<Scope> fails io.Error | DamagedLedger,
  visit: fn(Piece) fails E,
) {
  for day in days_with(folder, channel, ".samples") {
    part = day.span().overlap(window) else continue
    var logs = Logs.new(day, part)
    for start in part.start..part.end by ticks_per_read {
      span = Span { start, end: min(start + ticks_per_read, part.end) }
      visit(read_in_turn(folder, day, span, edit logs, withdrawn_in) else break)
    }
  }
}

// Returns none if the file ends before the span begins.
fn read_in_turn(
  folder: io.Folder,
  day: Day,
  span: Span,
  edit logs: Logs,
  withdrawn_in: fn(Span) -> List<Scope> fails io.Error | DamagedLedger,
) -> Piece? {
  _lock = folder.lock(shared: true)
  file = folder.open(samples_name(day))
  if file.size() <= offset_of(span.start, day.channel) { return none }
  var piece = Piece { samples: read_run(file, day, span), withdrawn: withdrawn_in(span) }
  if piece.has_withdrawn_sample() {
    piece.losers = logs.losers.read(folder, span, edit piece.damaged_records)
    piece.agreed = logs.agreed.read(folder, span, edit piece.damaged_records)
  }

  piece
}

type IndexedLog { name: Text, index: Index }

// What a query of part of a day has learned of that day's logs. `outline` is of the losers, for the
// reviews that have no withdrawal to heed.
type Logs { part: Span, losers: IndexedLog, agreed: IndexedLog, outline: Outline }

fn Logs.new(day: Day, part: Span) -> Logs {
  index = Index.new(part, ticks_per_read)
  Logs {
    part,
    losers: IndexedLog { name: losers_name(day), index },
    agreed: IndexedLog { name: agreed_name(day), index },
    outline: Outline.new(part),
  }
}

// Returns a piece's records. The log is opened afresh, since a recovery may have replaced it.
fn IndexedLog.read(edit self, folder: io.Folder, piece: Span, edit damaged: Int) -> List<Loser> {
  log = folder.open(@name) catch io.Error { reason: :missing, .. } { return [] }
  damaged += @index.catch_up(log)
  @index.read(log, piece.start)
}

// Passes on the conflicts within a window, in order. Adds the damaged slots that it meets to
// `damaged`, even if it goes on to fail.
pub fn Archive.each_conflict<E>(
  self,
  channel: Channel,
  window: Span,
  is_raw: Bool,
  edit damaged: Int,
  visit: fn(Conflict) fails E,
  losers_per_review: Int = loser_log.losers_per_review,
) {
  folder = @folder_of(channel) else return
  var watch = Watch.start(folder, is_raw)
  for day in days_with(folder, channel, ".losers") {
    var rest = day.span().overlap(window) else continue
    var logs = Logs.new(day, rest)
    while rest.size() > 0 {
      review = review_in_turn(folder, day, rest, losers_per_review, edit logs, edit watch)
      for conflict in review.conflicts { visit(conflict) }
      rest = review.rest
      damaged += review.damaged_samples + review.damaged_records
    }
  }
}

// Reviews the first part of what's left of a day. That's a whole number of pieces, or all of it.
fn review_in_turn(
  folder: io.Folder,
  day: Day,
  window: Span,
  max_losers: Int,
  edit logs: Logs,
  edit watch: Watch,
) -> Review {
  _lock = folder.lock(shared: true)
  file = folder.open(samples_name(day))
  withdrawn = watch.active_in(folder, logs.part)
  if not withdrawn.is_empty() {
    return logs.review_piece(folder, window, withdrawn, span => read_run(file, day, span))
  }

  log = folder.open(losers_name(day))
  var review = logs.outline.review(log, window.start, max_losers, span => read_run(file, day, span))
  if review.rest.size() > 0 { review.damaged_records = 0 }  // The next review counts them too.
  review
}

fn Logs.review_piece(
  edit self,
  folder: io.Folder,
  window: Span,
  withdrawn: [Scope],
  read_samples: fn(Span) -> Run fails io.Error,
) -> Review {
  span = Span { start: window.start, end: min(window.start + ticks_per_read, window.end) }
  var review = Review { rest: Span { start: span.end, end: window.end } }
  losers = @losers.read(folder, span, edit review.damaged_records)
  if losers.is_empty() { return review }
  agreed = @agreed.read(folder, span, edit review.damaged_records)
  piece = Piece {
    samples: read_samples(span),
    withdrawn: scopes.touching(withdrawn, span),
    losers,
    agreed,
  }

  review.compare(piece.contenders(), span, _ => piece.shown())
  review
}

// Adds a withdrawal, and returns its number and its effect once it's durable.
pub fn Archive.withdraw(self, channel: Channel, scope: Scope, reason: Reason) -> (Int, Effect) {
  // Withdrawing destroys nothing.
  claim never uses files except [files.read, io.Folder.lock, io.Folder.sync, ledger_file.save]

  // It saves once, and the number that it returns is this withdrawal's in what it saved.
  claim ledger_file.save.calls.size <= 1
  claim if succeeds {
    any ledger_file.save(_, saved) returned _ {
      saved.withdrawals.size == result.0
        and saved.withdrawals.last() == Withdrawal { scope, reason, state: :active }
    }
  }

  claim before ledger_file.save(_, saved) {
    last ledger_file.load returned loaded and loaded.withdrawals.is_prefix_of(saved.withdrawals)
  }

  folder = @folder_for_ledger(channel)
  loop {
    // Counting a long window would hold up every station, so it lets them in as a query does.
    earlier = ledger_file.load(folder).active_in(scope.span)
    effect = effect_of(scope, earlier, folder, channel)

    // If another command has changed what's withdrawn there meanwhile, the counts are stale.
    _lock = folder.lock()
    var ledger = ledger_file.load(folder)
    if ledger.active_in(scope.span) != earlier { continue }
    number = ledger.add(scope, reason)
    ledger_file.save(folder, ledger)
    return (number, effect)
  }
}

// The pieces are read as if the new withdrawal had been made, so that they have the logs that it
// needs. Those serve for the `earlier` ones alone too, since they withdraw no more.
fn effect_of(scope: Scope, earlier: [Scope], folder: io.Folder, channel: Channel) -> Effect {
  withdrawn = [scope] + earlier
  var effect = Effect {}
  read_pieces(
    folder,
    channel,
    scope.span,
    span => scopes.touching(withdrawn, span),
    piece => effect.count(piece, earlier: scopes.touching(earlier, piece.samples.span())),
  )

  effect
}

// Ends a withdrawal, and returns once that's durable. A repeat saves again, since the first try may
// have been killed before its sync.
pub fn Archive.restore(self, channel: Channel, number: Int) {
  claim never uses files except [files.read, io.Folder.lock, io.Folder.sync, ledger_file.save]
  claim ledger_file.save.calls.size <= 1
  claim if succeeds {
    any ledger_file.save(_, saved) returned _ {
      saved.withdrawals.get(number - 1)?.state == :restored
    }
  }

  claim before ledger_file.save(_, saved) {
    last ledger_file.load returned loaded
      and saved.withdrawals.size == loaded.withdrawals.size
      and every at, was in loaded.withdrawals {
        saved.withdrawals[at]
          == if at + 1 == number { Withdrawal { ..was, state: :restored } } else { was }
      }
  }

  folder = @folder_for_ledger(channel)
  _lock = folder.lock()
  var ledger = ledger_file.load(folder)
  ledger.restore(number)
  ledger_file.save(folder, ledger)
}

pub fn Archive.ledger(self, channel: Channel) -> Ledger {
  ledger_file.load(@folder_of(channel) else return Ledger.new())
}

pub data NeverReported { channel: Channel }

pub NeverReported is Shown {
  fn text(self) -> LogLine { "{@channel} has never reported" }
}

fn Archive.folder_for_ledger(self, channel: Channel) -> io.Folder {
  folder = @folder_of(channel) else fail NeverReported { channel }
  @top.sync()  // The recorder that made the folder may have been killed before that was durable.
  folder
}

// Returns none for a channel that has never reported.
fn Archive.folder_of(self, channel: Channel) -> io.Folder? {
  @top.subfolder("{channel}") catch io.Error { reason: :missing, .. } { return none }
}
