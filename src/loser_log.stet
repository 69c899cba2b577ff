// The readings that lost a contest, in a file beside the day's samples. A record has 32 bytes, so
// that it never straddles a sector: the tick, 8 zeros, and the loser's slot.
//
// A loser is logged each time it loses, and just before it's replaced. So a reader has to drop
// repeats, and any record that a kill left still in agreement with the sample.
//
// The readings that only agreed have a second log of the same form, so that a review of a day
// without withdrawals needn't read past them.
import io
import ./batches { Loser }
import ./grid { Span }
import ./obstacles { DiskFailure }
import ./readings { Reading }
import ./runs { Run }
import ./slots { Slot }

const record_size = 32

// Returns a record's tick, and what it has for that tick.
fn read_record(record: [u8]) -> (Int, Slot) {
  require record.size == record_size

  tick = Int.wrap(record.load_le64(0))
  (tick, slots.decode(tick, record[16..]))
}

// Whether these records read back as just these losers.
spec fn spells(records: [u8], losers: [Loser]) -> Bool {
  records.size == losers.size * record_size and every i in 0..losers.size {
    read_record(records[i * record_size..(i + 1) * record_size])
      == (losers[i].tick, :held(losers[i].reading))
  }
}

fn records_of(losers: [Loser]) -> List<u8> {
  claim spells(result, losers)

  var records = List<u8>()
  for at, loser in losers {
    invariant spells(records, losers[..at])

    records.put_le64(u64.wrap(loser.tick))
    records.put_le64(0)
    records.extend(slots.encode(loser.tick, loser.reading))
  }

  records
}

// Fails if there's a log that couldn't be opened for `append`. It doesn't make one.
pub fn check_access(folder: io.Folder, name: Str) {
  _ = folder.open_to_write(name, create: false) catch io.Error { reason: :missing, .. } {}
}

// Opens a log, or makes it, unless there's nothing to add.
pub fn open_for(losers: [Loser], folder: io.Folder, name: Str) -> io.Appender? {
  if losers.is_empty() { none } else { folder.open_appender(name) }
}

// Returns once the losers are durable. If the log ends partway through a record, that part is
// dropped, and the log's name is added to `trimmed`, even if this goes on to fail.
pub fn append(take log: io.Appender, losers: [Loser], edit trimmed: List<Text>) {
  proved require log.added.is_empty()

  claim if succeeds { io.Appender.sync returned _ }
  claim before io.Appender.sync(_) { io.Appender.add returned _ }

  // Every loser is added to this log, in line with its earlier records.
  claim before io.Appender.sync(synced) {
    synced.file.name == old log.file.name
      and spells(synced.added, losers)
      and synced.size % record_size == 0
  }

  // No whole record is cut off.
  claim before io.Appender.cut_to(torn, size) { torn.size - record_size < size <= torn.size }

  records = records_of(losers)
  {
    if log.size % record_size != 0 { trimmed.push(log.file.name) }
    log.cut_to(log.size - log.size % record_size)
    log.add(records)
    log.sync()
  } catch cause {
    fail DiskFailure { cause }
  }
}

pub data Conflict { tick: Int, kept: Slot, lost: Reading }

// A review reads the whole log, but a day that's all in dispute needn't fit in memory. So it takes
// as many stretches of this length as have `losers_per_review` between them, and at least one.
const ticks_per_stretch = 1 << 20
pub const losers_per_review = 1 << 20

pub data Review {
  conflicts: List<Conflict> = [],
  rest: Span,                // what's left of the window
  damaged_samples: Int = 0,  // among those that were kept
  damaged_records: Int = 0,  // in the whole log, since their ticks can't be trusted
}

// Returns each value that lost in the first part of a window, in the order of time and then of
// value. `read_samples` reads a part of the window from the day's samples.
pub fn review(
  log: io.File,
  window: Span,
  max_losers: Int,
  read_samples: fn(Span) -> Run fails io.Error,
) -> Review {
  var found = Review { rest: Span { start: window.end, end: window.end } }, count = 0
  var stretches = List.filled(window.size() / ticks_per_stretch + 1, List<Loser>())
  found.damaged_records = each_loser(
    log,
    loser => if window.start <= loser.tick < found.rest.start {
      stretches[(loser.tick - window.start) / ticks_per_stretch].push(loser)
      count += 1
      while count > max_losers and stretches.size > 1 and stretches.pop() is some(latest) {
        count -= latest.size
        found.rest.start = window.start + stretches.size * ticks_per_stretch
      }
    },
  )

  found.compare(stretches.flatten(), window, read_samples)
  found
}

// Adds the conflicts between a window's samples and these losers, which are within it.
pub fn Review.compare(
  edit self,
  take losers: List<Loser>,
  window: Span,
  read_samples: fn(Span) -> Run fails io.Error,
) {
  var samples = Run.empty(Span { start: window.start, end: window.start })
  for loser in best_of_each_value(losers) {
    if loser.tick >= samples.end() {
      samples = read_samples(Span { start: loser.tick, end: min(loser.tick + 256, window.end) })
    }

    kept = samples.slot_at(loser.tick)
    if kept is :held(winner) and winner.value == loser.reading.value { continue }
    is_first_of_tick = @conflicts.last()?.tick != loser.tick
    if kept is :damaged and is_first_of_tick { @damaged_samples += 1 }
    @conflicts.push(Conflict { tick: loser.tick, kept, lost: loser.reading })
  }
}

// Returns the number of damaged records. Part of a record at the end is one of them.
fn each_loser(log: io.File, visit: fn(Loser)) -> Int {
  each_record(log.reader(), (_, loser) => visit(loser))
}

// The same, for a part of a log, and with each record's offset.
fn each_record(take reader: io.Reader, visit: fn(Int, Loser)) -> Int {
  var damaged = 0
  while reader.fill(record_size) >= record_size {
    (tick, slot) = read_record(reader.buffered()[..record_size])
    match slot {
      :held(reading) => visit(reader.position(), Loser { tick, reading })
      :damaged => damaged += 1
      :missing => {}  // A power cut can leave zeros in place of records that weren't synced.
    }

    reader.skip(record_size)
  }

  if reader.buffered().is_empty() { damaged } else { damaged + 1 }
}

// Which of the readings that share a value get logged depends on their order of arrival. But the
// best of them always is, if the value loses, so a review shows just that one.
fn best_of_each_value(take losers: List<Loser>) -> List<Loser> {
  losers.sort_with((a, b) => {
    if (a.tick, a.reading.value) == (b.tick, b.reading.value) {
      a.reading.outranks(b.reading)
    } else {
      (a.tick, a.reading.value) < (b.tick, b.reading.value)
    }
  })

  losers.dedup_by(loser => (loser.tick, loser.reading.value))
  losers
}

// Consecutive records, by their offsets in the log.
data Extent { start: Int, end: Int }

// Where a log has the records for each piece of a window, so that a query needn't read the whole
// log for every piece. Records are only ever added, and a recovery's copy keeps their offsets, so
// an index stays true from one turn at the lock to the next.
pub type Index {
  window: Span,
  piece_size: Int,
  extents: Map<Int, List<Extent>> = Map(),  // by the piece's first tick
  indexed: Int = 0,                         // how many of the log's bytes, in whole records
  is_torn: Bool = false,                    // whether part of a record came after them
}

pub fn Index.new(window: Span, piece_size: Int) -> Index { Index { window, piece_size } }

// Takes in the records that have been added since the last call, and returns how many are damaged.
pub fn Index.catch_up(edit self, log: io.File) -> Int {
  size = log.size()
  end = size / record_size * record_size
  if end < @indexed { fail log.error(:changed) }
  if end == @indexed and @is_torn { return 0 }  // That one has been counted.
  damaged = each_record(log.reader(@indexed, size - @indexed), (offset, loser) => {
    if @window.start <= loser.tick < @window.end { @add(loser.tick, offset) }
  })

  @indexed = end
  @is_torn = size > end
  damaged
}

fn Index.piece_start(self, tick: Int) -> Int { tick - (tick - @window.start) % @piece_size }

fn Index.add(edit self, tick: Int, offset: Int) {
  edit extents = @extents.get_or_insert(@piece_start(tick), [])
  if edit extents.last() is some(last) and last.end == offset {
    last.end += record_size
  } else {
    extents.push(Extent { start: offset, end: offset + record_size })
  }
}

// Returns what the log had at the last `catch_up` for the piece that begins at this tick.
pub fn Index.read(self, log: io.File, start: Int) -> List<Loser> {
  require start == @piece_start(start)

  extents = @extents.get(start) else return []
  var found = List<Loser>()
  for extent in extents {
    reader = log.reader(extent.start, extent.end - extent.start)
    if each_record(reader, (_, loser) => found.push(loser)) > 0 { fail log.error(:changed) }
  }

  found
}
