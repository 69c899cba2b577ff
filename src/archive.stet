// The archive on disk. Each channel has a folder, with these files for each day:
//
//     2027-01-05.samples   a slot for each tick, at 16 times the tick's position in the day
//     2027-01-05.losers    the readings that lost, if there are any
//     2027-01-05.agreed    the readings that only agreed with a better one, if there are any
//     2027-01-05.unsynced  an empty file, while those three have changes that may not be durable
//
// It also has one file of `withdrawals`, if it has had any. They change none of the others.
//
// A writer holds the channel's folder locked, and a reader shares that lock. Nobody holds two
// channels' locks, or waits for a pipe or a terminal while holding one.
import io
import time
import ./batches { Changes, Cluster, Day, Loser }
import ./channels { Channel }
import ./grid { Span }
import ./ledger_file { DamagedLedger, Watch }
import ./ledgers { Ledger, Reason, Withdrawal }
import ./loser_log { Conflict, Index, Outline, Review }
import ./obstacles { DiskFailure, has_disk_failed, is_obstacle }
import ./packets { Packet }
import ./pieces { Effect, Piece }
import ./runs { Run }
import ./scopes { Scope }
import ./slots { slot_size }
import ./sparse_copy

// A reader takes the lock for this many ticks at a time, which is 1 MiB.
const ticks_per_read = 65_536

pub type Archive { top: io.Folder }

pub fn Archive.open_to_read(path: Path) -> Archive { Archive { top: io.Folder.open_to_read(path) } }

pub fn Archive.open_to_edit(path: Path) -> Archive { Archive { top: io.Folder.open_to_edit(path) } }

pub fn Archive.open_or_create(path: Path) -> Archive {
  Archive { top: io.Folder.open_or_create(path) }
}

// Reserves a named pipe for this recorder until the result is dropped, or returns none if another
// has it for all of `wait`. The lock is kept in the archive, since a recorder only has leave to
// read the pipe.
pub fn Archive.reserve_pipe(self, pipe: io.Stat, wait: Duration) -> io.File? {
  @top.make_folders(".pipes", durable: false)
  file = @top.open_to_write(".pipes/{pipe.device}-{pipe.inode}", durable: false)
  file.lock(wait) catch io.Error { reason: :busy, .. } { return none }
  file
}

// Fails unless this many more files could be open at once. A pipe has to have been reserved.
pub fn Archive.check_can_open(self, count: Int) {
  _ = List.filled_by(count, _ => @top.subfolder(".pipes"))
}

fn samples_name(day: Day) -> Text { "{day.date}.samples" }
fn losers_name(day: Day) -> Text { "{day.date}.losers" }
fn agreed_name(day: Day) -> Text { "{day.date}.agreed" }
fn marker_name(day: Day) -> Text { "{day.date}.unsynced" }

// Where a tick's slot is in its day's file.
fn offset_of(tick: Int, channel: Channel) -> Int {
  claim result == 16 * tick.floor_mod(86_400 * channel.rate)

  grid.day_and_index(tick, channel.rate).1 * slot_size
}

// The offset is the tick's position in the day that `clusters_by_day` puts it in.
pub proof fn offset_is_in_its_day(tick: Int, day: Day) {
  require day.span().has(tick)

  claim offset_of(tick, day.channel) == 16 * (tick - day.span().start)
}

spec fn is_filed(day: Day, clusters: [Cluster], batch: [Packet]) -> Bool {
  file_day(_, day, clusters, batch) returned _
}

spec fn is_blocked(day: Day) -> Bool {
  (any Archive.folder_to_write(_, channel) failed cause {
    channel == day.channel and is_obstacle(cause)
  })
    or (any file_day(_, tried, _, _) failed io.Error(cause) { tried == day and is_obstacle(cause) })
}

spec fn has_member(clusters: [Cluster], member: Int) -> Bool {
  any cluster in clusters { cluster.members.has(member) }
}

// `blocked` has the packets with a sample in a blocked day, by their positions in the batch, and
// what was in the way. The counts are of the `Changes` to the other days.
pub data Filing {
  added: Int = 0,
  repaired: Int = 0,
  losers: Int = 0,
  blocked: Map<Int, io.Error> = Map(),
}

spec fn Filing.reports(self, clusters: [Cluster]) -> Bool {
  every cluster in clusters {
    every member in cluster.members { @blocked.has(member) }
  }
}

fn Filing.block(edit self, clusters: [Cluster], cause: io.Error) {
  claim @reports(clusters)
  claim every member: Int {
    @blocked.has(member) == ((old @blocked).has(member) or has_member(clusters, member))
  }

  for cluster in clusters {
    for member in cluster.members { @blocked[member] = cause }
  }
}

// Files a batch of packets in each day that isn't blocked, and returns once that's durable.
pub fn Archive.file(self, batch: [Packet]) -> Filing {
  // A day is only left out for an obstacle of its own, and an obstacle never ends the batch.
  claim if succeeds {
    every day, clusters in batches.clusters_by_day(batch) {
      is_filed(day, clusters, batch) or is_blocked(day)
    }
  }

  claim if fails io.Error(cause) { not is_obstacle(cause) }

  // A failing disk never passes for an obstacle.
  claim if succeeds { not has_disk_failed() }

  // If a day is left out, each of its packets is reported.
  claim if succeeds {
    every day, clusters in batches.clusters_by_day(batch) {
      is_filed(day, clusters, batch) or result.reports(clusters)
    }
  }

  // No other packet is.
  claim if succeeds {
    every member, _ in result.blocked {
      any day, clusters in batches.clusters_by_day(batch) {
        is_blocked(day) and has_member(clusters, member)
      }
    }
  }

  var filing = Filing {}
  days = batches.clusters_by_day(batch)
  for day, clusters in days {
    invariant every done, its in days {
      _rest.has(done) or is_filed(done, its, batch) or filing.reports(its)
    }

    changes = file_day(@folder_to_write(day.channel), day, clusters, batch) catch io.Error(cause) {
      if not is_obstacle(cause) { fail cause }
      filing.block(clusters, cause)
      continue
    }

    filing.added += changes.added
    filing.repaired += changes.repaired
    filing.losers += changes.losers.size
  }

  filing
}

fn Archive.folder_to_write(self, channel: Channel) -> io.Folder {
  @top.make_folders("{channel}")
  @top.subfolder("{channel}")
}

fn file_day(folder: io.Folder, day: Day, clusters: [Cluster], batch: [Packet]) -> Changes {
  // Each cluster is merged whole into what the file has for its span.
  claim before read_run(source, _, _) { source.name == folder.name_of(samples_name(day)) }
  claim before batches.merge_all(run, _, _, _) { last read_run returned run }
  claim before save(_, _, _, _, _, _) {
    every cluster in clusters {
      any batches.merge_all(run, members, packets, _) returned _ {
        run.start == cluster.span.start
          and run.end() == cluster.span.end
          and members == cluster.members
          and packets == batch
      }
    }
  }

  // Each run that changed is saved, along with each reading that was outranked.
  claim if succeeds { save(folder, _, day, _, _, _) returned _ }
  claim before save(_, target, _, _, _, _) { target.name == folder.name_of(samples_name(day)) }
  claim before save(_, _, _, changed, saved, _) {
    every batches.merge_all(run, _, _, merged) returned is_changed {
      (not is_changed or changed.has(run))
        and merged.losers.is_prefix_of(saved.losers)
        and merged.agreed.is_prefix_of(saved.agreed)
    }
  }

  // Nothing else is saved, since any other run would write over samples that were filed.
  claim before save(_, _, _, changed, _, _) {
    every run in changed {
      any batches.merge_all(merged, _, _, _) returned _ { merged == run }
    }
  }

  claim fails DiskFailure or not has_disk_failed()

  lock = folder.lock()
  recover(folder, day)
  file = folder.open_to_write(samples_name(day))
  var changes = Changes {}, changed_runs = List<Run>()
  for cluster in clusters {
    var run = read_run(file, day, cluster.span) catch cause { fail DiskFailure { cause } }
    if batches.merge_all(edit run, cluster.members, batch, edit changes) { changed_runs.push(run) }
  }

  var torn_logs = List<Text>()
  save(folder, file, day, changed_runs, changes, edit torn_logs) catch e {
    unlock_and_warn(lock, torn_logs)
    fail e
  }

  unlock_and_warn(lock, torn_logs)
  changes
}

// A warning can block, so it waits until the lock is free.
fn unlock_and_warn(take lock: io.Lock, torn_logs: [Text]) {
  _ = take lock
  for log in torn_logs {
    Log.line("seismic: {log}: dropped a damaged record, which had been cut short")
  }
}

spec fn is_in_log(name: Str, losers: [Loser]) -> Bool {
  losers.is_empty()
    or any loser_log.append(log, logged) returned _ { log.file.name == name and logged == losers }
}

spec fn is_logged(folder: io.Folder, day: Day, changes: Changes) -> Bool {
  is_in_log(folder.name_of(losers_name(day)), changes.losers)
    and is_in_log(folder.name_of(agreed_name(day)), changes.agreed)
}

spec fn is_marked(day: Day) -> Bool {
  io.Folder.open_to_write(path: marker_name(day)) returned _ and not io.Folder.remove called
}

// Adds each log whose torn end it drops to `torn_logs`, even if it goes on to fail.
fn save(
  folder: io.Folder,
  file: io.File,
  day: Day,
  changed: [Run],
  changes: Changes,
  edit torn_logs: List<Text>,
) {
  claim fails DiskFailure or not has_disk_failed()

  // A day that's blocked is given no sample and no loser, so none goes uncounted.
  claim if fails io.Error(cause) and is_obstacle(cause) {
    io.File.write_at never called and io.Appender.add never called
  }

  // No sample is written over until the readings that were outranked are durable.
  claim before io.File.write_at(_, _, _) { is_logged(folder, day, changes) }
  claim if succeeds { is_logged(folder, day, changes) }

  // Each run is written at its own time and then synced, and nothing else is written.
  claim before io.File.write_at(target, at, bytes) {
    target.name == file.name and any run in changed {
      at == offset_of(run.start, day.channel) and bytes == run.bytes
    }
  }

  claim if succeeds {
    every run in changed {
      io.File.write_at(_, offset_of(run.start, day.channel), run.bytes) returned _
    }
  }

  claim if succeeds {
    after io.File.write_at(_, _, _) returned _ { io.File.sync returned _ }
  }

  claim before io.File.sync(target) { target.name == file.name }

  // The marker is there from before the first write to any file until all are synced.
  claim before io.Folder.open_appender(_, _, _, _, _, _) { is_marked(day) }
  claim before loser_log.append(_, _) { is_marked(day) }
  claim before io.File.write_at(_, _, _) { is_marked(day) }
  claim before io.Folder.remove(_, _, _) {
    is_logged(folder, day, changes) and (changed.is_empty() or io.File.sync returned _)
  }

  if changed.is_empty() and changes.losers.is_empty() and changes.agreed.is_empty() { return }

  // A blocked log would leave the marker behind, and the next batch would need a recovery.
  if not changes.losers.is_empty() { loser_log.check_access(folder, losers_name(day)) }
  if not changes.agreed.is_empty() { loser_log.check_access(folder, agreed_name(day)) }

  _ = folder.open_to_write(marker_name(day), durable: false)

  // Both logs are opened first, so that an obstacle at one leaves the other as it was.
  losers_log = loser_log.open_for(changes.losers, folder, losers_name(day))
  agreed_log = loser_log.open_for(changes.agreed, folder, agreed_name(day))
  if take losers_log is some(log) {
    if loser_log.is_torn(log) { torn_logs.push(log.file.name) }
    loser_log.append(log, changes.losers)
  }

  if take agreed_log is some(log) {
    if loser_log.is_torn(log) { torn_logs.push(log.file.name) }
    loser_log.append(log, changes.agreed)
  }

  {
    for run in changed { file.write_at(offset_of(run.start, day.channel), run.bytes) }
    if not changed.is_empty() { file.sync() }
  } catch cause {
    fail DiskFailure { cause }
  }

  // The day is filed by now, so an obstacle that has only just come is left to the next batch.
  folder.remove(marker_name(day), durable: false) catch e {
    if not is_obstacle(e) { fail e }
  }
}

spec fn is_renewed(name: Str) -> Bool {
  sparse_copy.renew(_, name) returned _ or io.Folder.exists(_, name) returned false
}

// A marker means that the last writer was killed, or that its disk failed. After a failed sync,
// Linux goes on showing bytes that no later sync will save, so a packet that's sent again would
// pass for filed, and a loser that's logged in the same block would be lost with them. Only a new
// copy of the file is safe. The marker needn't be durable, since a power cut takes those bytes.
fn recover(folder: io.Folder, day: Day) {
  claim fails DiskFailure or not has_disk_failed()

  // The marker stays until each of the day's files has been copied.
  claim before io.Folder.remove(_, path, _) {
    path != marker_name(day)
      or (is_renewed(samples_name(day))
        and is_renewed(losers_name(day))
        and is_renewed(agreed_name(day)))
  }

  marker = folder.stat(marker_name(day)) else return

  // Each batch tries a blocked day again, so what would stop a later step is found before the copy.
  if marker.kind is :folder and not folder.list_names(marker_name(day)).is_empty() {
    fail folder.error(marker_name(day), :not_empty)
  }

  if folder.exists(losers_name(day)) { _ = sparse_copy.prepare(folder, losers_name(day)) }
  if folder.exists(agreed_name(day)) { _ = sparse_copy.prepare(folder, agreed_name(day)) }

  if folder.exists(samples_name(day)) { sparse_copy.renew(folder, samples_name(day)) }
  if folder.exists(losers_name(day)) { sparse_copy.renew(folder, losers_name(day)) }
  if folder.exists(agreed_name(day)) { sparse_copy.renew(folder, agreed_name(day)) }
  folder.remove(marker_name(day), durable: false)
}

fn read_run(file: io.File, day: Day, span: Span) -> Run {
  // The run has the file's bytes for its span, and zeros for what's past the file's end.
  claim never uses files except [files.read]
  claim if succeeds { io.File.read_at never failed }
  claim if succeeds {
    result.start == span.start and result.bytes.size == span.size() * slot_size
  }

  claim every contents: List<u8> {
    if succeeds and io.holds(file.name, contents) {
      every i in 0..result.bytes.size {
        result.bytes[i] == (contents.get(offset_of(span.start, day.channel) + i) else 0)
      }
    }
  }

  var run = Run.empty(span)
  count = file.read_at(offset_of(span.start, day.channel), edit run.bytes)
  run.bytes[count..].fill(0)  // A short read doesn't promise to leave the rest alone.
  run
}

// Returns the channels that have reported, in the order of their names. One that can't be looked up
// is among them, so that it's reported when it's read, and doesn't hide the others.
pub fn Archive.channels(self) -> List<Channel> {
  @top.list_names().filter_map(name => {
    channel = try Channel.read(name)
    stat = @top.stat(name) catch _ { return channel }
    if (try stat).kind is :file { none } else { channel }
  })
}

// Passes on the parts of a window that the channel has files for, in order. The rest is missing.
pub fn Archive.each_piece<E>(
  self,
  channel: Channel,
  window: Span,
  is_raw: Bool,
  visit: fn(Piece) fails E,
) {
  folder = @folder_of(channel) else return
  var watch = Watch.start(folder, is_raw)
  read_pieces(folder, channel, window, span => watch.active_in(folder, span), visit)
}

fn read_pieces<E>(
  folder: io.Folder,
  channel: Channel,
  window: Span,
  withdrawn_in: fn(Span) -> List<Scope> fails io.Error | DamagedLedger,
  visit: fn(Piece) fails E,
) {
  for day in days_with(folder, channel, ".samples") {
    part = day.span().overlap(window) else continue
    var logs = Logs.new(day, part)
    for start in part.start..part.end by ticks_per_read {
      span = Span { start, end: min(start + ticks_per_read, part.end) }
      visit(read_in_turn(folder, day, span, edit logs, withdrawn_in) else break)
    }
  }
}

// Returns none if the file ends before the span begins.
fn read_in_turn(
  folder: io.Folder,
  day: Day,
  span: Span,
  edit logs: Logs,
  withdrawn_in: fn(Span) -> List<Scope> fails io.Error | DamagedLedger,
) -> Piece? {
  _lock = folder.lock(shared: true)
  file = folder.open(samples_name(day))
  if file.size() <= offset_of(span.start, day.channel) { return none }
  var piece = Piece { samples: read_run(file, day, span), withdrawn: withdrawn_in(span) }
  if piece.has_withdrawn_sample() {
    piece.losers = logs.losers.read(folder, span, edit piece.damaged_records)
    piece.agreed = logs.agreed.read(folder, span, edit piece.damaged_records)
  }

  piece
}

type IndexedLog { name: Text, index: Index }

// What a query of part of a day has learned of that day's logs. `outline` is of the losers, for the
// reviews that have no withdrawal to heed.
type Logs { part: Span, losers: IndexedLog, agreed: IndexedLog, outline: Outline }

fn Logs.new(day: Day, part: Span) -> Logs {
  index = Index.new(part, ticks_per_read)
  Logs {
    part,
    losers: IndexedLog { name: losers_name(day), index },
    agreed: IndexedLog { name: agreed_name(day), index },
    outline: Outline.new(part),
  }
}

// Returns a piece's records. The log is opened afresh, since a recovery may have replaced it.
fn IndexedLog.read(edit self, folder: io.Folder, piece: Span, edit damaged: Int) -> List<Loser> {
  log = folder.open(@name) catch io.Error { reason: :missing, .. } { return [] }
  damaged += @index.catch_up(log)
  @index.read(log, piece.start)
}

// Passes on the conflicts within a window, in order. Adds the damaged slots that it meets to
// `damaged`, even if it goes on to fail.
pub fn Archive.each_conflict<E>(
  self,
  channel: Channel,
  window: Span,
  is_raw: Bool,
  edit damaged: Int,
  visit: fn(Conflict) fails E,
  losers_per_review: Int = loser_log.losers_per_review,
) {
  folder = @folder_of(channel) else return
  var watch = Watch.start(folder, is_raw)
  for day in days_with(folder, channel, ".losers") {
    var rest = day.span().overlap(window) else continue
    var logs = Logs.new(day, rest)
    while rest.size() > 0 {
      review = review_in_turn(folder, day, rest, losers_per_review, edit logs, edit watch)
      for conflict in review.conflicts { visit(conflict) }
      rest = review.rest
      damaged += review.damaged_samples + review.damaged_records
    }
  }
}

// Reviews the first part of what's left of a day. That's a whole number of pieces, or all of it.
fn review_in_turn(
  folder: io.Folder,
  day: Day,
  window: Span,
  max_losers: Int,
  edit logs: Logs,
  edit watch: Watch,
) -> Review {
  _lock = folder.lock(shared: true)
  file = folder.open(samples_name(day))
  withdrawn = watch.active_in(folder, logs.part)
  if not withdrawn.is_empty() {
    return logs.review_piece(folder, window, withdrawn, span => read_run(file, day, span))
  }

  log = folder.open(losers_name(day))
  var review = logs.outline.review(log, window.start, max_losers, span => read_run(file, day, span))
  if review.rest.size() > 0 { review.damaged_records = 0 }  // The next review counts them too.
  review
}

fn Logs.review_piece(
  edit self,
  folder: io.Folder,
  window: Span,
  withdrawn: [Scope],
  read_samples: fn(Span) -> Run fails io.Error,
) -> Review {
  span = Span { start: window.start, end: min(window.start + ticks_per_read, window.end) }
  var review = Review { rest: Span { start: span.end, end: window.end } }
  losers = @losers.read(folder, span, edit review.damaged_records)
  if losers.is_empty() { return review }
  agreed = @agreed.read(folder, span, edit review.damaged_records)
  piece = Piece {
    samples: read_samples(span),
    withdrawn: scopes.touching(withdrawn, span),
    losers,
    agreed,
  }

  review.compare(piece.contenders(), span, _ => piece.shown())
  review
}

// Adds a withdrawal, and returns its number and its effect once it's durable.
pub fn Archive.withdraw(self, channel: Channel, scope: Scope, reason: Reason) -> (Int, Effect) {
  // Withdrawing destroys nothing.
  claim never uses files except [files.read, io.Folder.lock, io.Folder.sync, ledger_file.save]

  // It saves once, and the number that it returns is this withdrawal's in what it saved.
  claim ledger_file.save.calls.size <= 1
  claim if succeeds {
    any ledger_file.save(_, saved) returned _ {
      saved.withdrawals.size == result.0
        and saved.withdrawals.last() == Withdrawal { scope, reason, state: :active }
    }
  }

  claim before ledger_file.save(_, saved) {
    last ledger_file.load returned loaded and loaded.withdrawals.is_prefix_of(saved.withdrawals)
  }

  folder = @folder_for_ledger(channel)
  loop {
    // Counting a long window would hold up every station, so it lets them in as a query does.
    earlier = ledger_file.load(folder).active_in(scope.span)
    effect = effect_of(scope, earlier, folder, channel)

    // If another command has changed what's withdrawn there meanwhile, the counts are stale.
    _lock = folder.lock()
    var ledger = ledger_file.load(folder)
    if ledger.active_in(scope.span) != earlier { continue }
    number = ledger.add(scope, reason)
    ledger_file.save(folder, ledger)
    return (number, effect)
  }
}

// The pieces are read as if the new withdrawal had been made, so that they have the logs that it
// needs. Those serve for the `earlier` ones alone too, since they withdraw no more.
fn effect_of(scope: Scope, earlier: [Scope], folder: io.Folder, channel: Channel) -> Effect {
  withdrawn = [scope] + earlier
  var effect = Effect {}
  read_pieces(
    folder,
    channel,
    scope.span,
    span => scopes.touching(withdrawn, span),
    piece => effect.count(piece, earlier: scopes.touching(earlier, piece.samples.span())),
  )

  effect
}

// Ends a withdrawal, and returns once that's durable. A repeat saves again, since the first try may
// have been killed before its sync.
pub fn Archive.restore(self, channel: Channel, number: Int) {
  claim never uses files except [files.read, io.Folder.lock, io.Folder.sync, ledger_file.save]
  claim ledger_file.save.calls.size <= 1
  claim if succeeds {
    any ledger_file.save(_, saved) returned _ {
      saved.withdrawals.get(number - 1)?.state == :restored
    }
  }

  claim before ledger_file.save(_, saved) {
    last ledger_file.load returned loaded
      and saved.withdrawals.size == loaded.withdrawals.size
      and every at, was in loaded.withdrawals {
        saved.withdrawals[at]
          == if at + 1 == number { Withdrawal { ..was, state: :restored } } else { was }
      }
  }

  folder = @folder_for_ledger(channel)
  _lock = folder.lock()
  var ledger = ledger_file.load(folder)
  ledger.restore(number)
  ledger_file.save(folder, ledger)
}

pub fn Archive.ledger(self, channel: Channel) -> Ledger {
  ledger_file.load(@folder_of(channel) else return Ledger.new())
}

pub data NeverReported { channel: Channel }

pub NeverReported is Shown {
  fn text(self) -> LogLine { "{@channel} has never reported" }
}

fn Archive.folder_for_ledger(self, channel: Channel) -> io.Folder {
  folder = @folder_of(channel) else fail NeverReported { channel }
  @top.sync()  // The recorder that made the folder may have been killed before that was durable.
  folder
}

// Returns none for a channel that has never reported.
fn Archive.folder_of(self, channel: Channel) -> io.Folder? {
  @top.subfolder("{channel}") catch io.Error { reason: :missing, .. } { return none }
}

// Returns the days that have a file with this ending, in order.
fn days_with(folder: io.Folder, channel: Channel, ending: Str) -> List<Day> {
  folder.list_names().filter_map(name => {
    Day { channel, date: try time.Date.parse(try name.strip_suffix(ending)) }
  })
}
