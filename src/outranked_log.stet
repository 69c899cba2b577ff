// A log of readings that were outranked, in a file beside the day's samples. A record has 32 bytes,
// so that it never straddles a sector: the tick, 8 zeros, and the reading's slot.
//
// A day has two logs of this form. One is for the losers, whose values differ from the winner's,
// and the other for the readings that only agreed, so that a review of a day without withdrawals
// needn't read past those.
//
// A reading is logged each time it's outranked, and just before it's replaced. So a reader has to
// drop repeats, and any loser that a kill left still in agreement with the sample.
import io
import ./batches { Outranked }
import ./grid { Span }
import ./obstacles { DiskFailure }
import ./readings { Reading }
import ./runs { Run }
import ./slots { Slot }

const record_size = 32

// Returns a record's tick, and what it has for that tick.
fn read_record(record: [u8]) -> (Int, Slot) {
  require record.size == record_size

  tick = Int.wrap(record.load_le64(0))
  (tick, slots.decode(tick, record[16..]))
}

// Whether these records read back as just these readings.
spec fn spells(records: [u8], outranked: [Outranked]) -> Bool {
  records.size == outranked.size * record_size and every i in 0..outranked.size {
    read_record(records[i * record_size..(i + 1) * record_size])
      == (outranked[i].tick, :held(outranked[i].reading))
  }
}

fn records_of(outranked: [Outranked]) -> List<u8> {
  claim spells(result, outranked)

  var records = List<u8>()
  for at, one in outranked {
    invariant spells(records, outranked[..at])

    records.put_le64(u64.wrap(one.tick))
    records.put_le64(0)
    records.extend(slots.encode(one.tick, one.reading))
  }

  records
}

// Fails if there's a log that couldn't be opened for `append`. It doesn't make one.
pub fn check_access(folder: io.Folder, name: Str) {
  _ = folder.open_to_write(name, create: false) catch io.Error { reason: :missing, .. } {}
}

// Opens a log, or makes it, unless there's nothing to add.
pub fn open_for(outranked: [Outranked], folder: io.Folder, name: Str) -> io.Appender? {
  if outranked.is_empty() { none } else { folder.open_appender(name) }
}

// Whether a log ends partway through a record.
pub fn is_torn(log: io.Appender) -> Bool { log.size % record_size != 0 }

// Drops a log's torn end, if it has one, and returns once the readings are durable.
pub fn append(take log: io.Appender, outranked: [Outranked]) {
  proved require log.added.is_empty()

  claim if succeeds { io.Appender.sync returned _ }
  claim before io.Appender.sync(_) { io.Appender.add returned _ }

  // Every reading is added to this log, in line with its earlier records.
  claim before io.Appender.sync(synced) {
    synced.file.name == old log.file.name
      and spells(synced.added, outranked)
      and synced.size % record_size == 0
  }

  // No whole record is cut off.
  claim before io.Appender.cut_to(torn, size) { torn.size - record_size < size <= torn.size }

  records = records_of(outranked)
  {
    log.cut_to(log.size - log.size % record_size)
    log.add(records)
    log.sync()
  } catch cause {
    fail DiskFailure { cause }
  }
}

pub data Conflict { tick: Int, kept: Slot, lost: Reading }

// A day that's all in dispute needn't fit in memory. So a review takes as many stretches of this
// length as have `losers_per_review` between them, and at least one.
const ticks_per_stretch = 1 << 20
pub const losers_per_review = 1 << 20

pub data Review {
  conflicts: List<Conflict> = [],
  rest: Span,                // what's left of the window
  damaged_samples: Int = 0,  // among those that were kept
  damaged_records: Int = 0,  // in the whole log, since their ticks can't be trusted
}

// Part of a log, by its offsets, and the first and the last stretch that it has losers for.
data Section { start: Int, end: Int, first: Int, last: Int }

// A section is only ended once it has this many bytes, so that a log in no order at all has a small
// outline, and isn't read a record at a time.
const min_section_size = 64 * record_size

// Roughly where a log has the losers for each stretch of a window, so that a review needn't read
// the whole log.
pub type Outline {
  window: Span,
  counts: List<Int>,  // of the losers in each stretch
  sections: List<Section> = [],
  damaged: Int = 0,
  progress: Progress = Progress {},
}

pub fn Outline.new(window: Span) -> Outline {
  Outline { window, counts: List.filled(window.size().ceil_div(ticks_per_stretch), 0) }
}

// Returns each value that lost in the first part of what's left of the window, in the order of time
// and then of value. `read_samples` reads a part of the window from the day's samples.
pub fn Outline.review(
  edit self,
  log: io.File,
  from: Int,
  max_losers: Int,
  read_samples: fn(Span) -> Run fails io.Error,
) -> Review {
  require @window.start <= from < @window.end

  @catch_up(log)
  first = @stretch_of(from)
  var last = first, count = @counts[first]
  while last + 1 < @counts.size and count + @counts[last + 1] <= max_losers {
    last += 1
    count += @counts[last]
  }

  var losers = @read(log, first, last)
  if losers.size != count { fail log.error(:changed) }
  losers.retain(loser => loser.tick >= from)

  rest = Span { start: @span_of(first, last).end, end: @window.end }
  var found = Review { rest, damaged_records: @damaged }
  found.compare(losers, Span { start: from, end: rest.start }, read_samples)
  found
}

fn Outline.stretch_of(self, tick: Int) -> Int { (tick - @window.start) / ticks_per_stretch }

fn Outline.span_of(self, first: Int, last: Int) -> Span {
  end = min(@window.start + (last + 1) * ticks_per_stretch, @window.end)
  Span { start: @window.start + first * ticks_per_stretch, end }
}

fn Outline.catch_up(edit self, log: io.File) {
  var progress = @progress
  damaged = progress.catch_up(log, copy @window, (offset, tick) => @add(@stretch_of(tick), offset))
  @damaged += damaged
  @progress = progress
}

fn Outline.add(edit self, stretch: Int, offset: Int) {
  @counts[stretch] += 1
  if edit @sections.last() is some(section)
      and (offset < section.start + min_section_size
        or (offset == section.end and section.first == stretch and section.last == stretch)) {
    section.end = offset + record_size
    section.first = min(section.first, stretch)
    section.last = max(section.last, stretch)
  } else {
    @sections.push(Section {
      start: offset,
      end: offset + record_size,
      first: stretch,
      last: stretch,
    })
  }
}

// Returns the losers of these stretches. Sections that are close together are read as one.
fn Outline.read(self, log: io.File, first: Int, last: Int) -> List<Outranked> {
  var extents = List<Extent>()
  for section in @sections {
    if section.last < first or section.first > last { continue }
    if edit extents.last() is some(extent) and section.start < extent.end + min_section_size {
      extent.end = section.end
    } else {
      extents.push(Extent { start: section.start, end: section.end })
    }
  }

  span = @span_of(first, last)
  var found = List<Outranked>()
  found.reserve(@counts[first..last + 1].sum())
  for extent in extents {
    _ = each_record(log.reader(extent.start, extent.end - extent.start), (_, loser) => {
      if span.start <= loser.tick < span.end { found.push(loser) }
    })
  }

  found
}

// Adds the conflicts between a window's samples and these losers, which are within it.
pub fn Review.compare(
  edit self,
  take losers: List<Outranked>,
  window: Span,
  read_samples: fn(Span) -> Run fails io.Error,
) {
  var samples = Run.empty(Span { start: window.start, end: window.start })
  for loser in best_of_each_value(losers) {
    if loser.tick >= samples.end() {
      samples = read_samples(Span { start: loser.tick, end: min(loser.tick + 256, window.end) })
    }

    kept = samples.slot_at(loser.tick)
    if kept is :held(winner) and winner.value == loser.reading.value { continue }
    is_first_of_tick = @conflicts.last()?.tick != loser.tick
    if kept is :damaged and is_first_of_tick { @damaged_samples += 1 }
    @conflicts.push(Conflict { tick: loser.tick, kept, lost: loser.reading })
  }
}

// Passes on each record of a part of a log, with its offset, and returns how many are damaged. Part
// of a record at the end is one of those.
fn each_record(take reader: io.Reader, visit: fn(Int, Outranked)) -> Int {
  var damaged = 0
  while reader.fill(record_size) >= record_size {
    (tick, slot) = read_record(reader.buffered()[..record_size])
    match slot {
      :held(reading) => visit(reader.position(), Outranked { tick, reading })
      :damaged => damaged += 1
      :missing => {}  // A power cut can leave zeros in place of records that weren't synced.
    }

    reader.skip(record_size)
  }

  if reader.buffered().is_empty() { damaged } else { damaged + 1 }
}

// How much of a log a query has been through. Records are only ever added, and a recovery's copy
// keeps their offsets, so what it has learned stays true from one turn at the lock to the next.
type Progress {
  size: Int = 0,          // in bytes, of whole records
  is_torn: Bool = false,  // whether part of a record came after them
}

// Passes on the offset and the tick of each new record in a window, and returns how many of all the
// new records are damaged.
fn Progress.catch_up(edit self, log: io.File, window: Span, visit: fn(Int, Int)) -> Int {
  size = log.size()
  end = size / record_size * record_size
  if end < @size { fail log.error(:changed) }
  if end == @size and @is_torn { return 0 }  // That one has been counted.
  damaged = each_record(log.reader(@size, size - @size), (offset, one) => {
    if window.start <= one.tick < window.end { visit(offset, one.tick) }
  })

  @size = end
  @is_torn = size > end
  damaged
}

// Which of the readings that share a value get logged depends on their order of arrival. But the
// best of them always is, if the value loses, so a review shows just that one.
fn best_of_each_value(take losers: List<Outranked>) -> List<Outranked> {
  losers.sort_with((a, b) => {
    if (a.tick, a.reading.value) == (b.tick, b.reading.value) {
      a.reading.outranks(b.reading)
    } else {
      (a.tick, a.reading.value) < (b.tick, b.reading.value)
    }
  })

  losers.dedup_by(loser => (loser.tick, loser.reading.value))
  losers
}

// Consecutive records, by their offsets in the log.
data Extent { start: Int, end: Int }

// Exactly where a log has the records for each piece of a window, so that a query that heeds
// withdrawals needn't read the whole log for every piece.
pub type Index {
  window: Span,
  piece_size: Int,
  extents: Map<Int, List<Extent>> = Map(),  // by the piece's first tick
  progress: Progress = Progress {},
}

pub fn Index.new(window: Span, piece_size: Int) -> Index { Index { window, piece_size } }

// Takes in the records that have been added since the last call, and returns how many are damaged.
pub fn Index.catch_up(edit self, log: io.File) -> Int {
  var progress = @progress
  damaged = progress.catch_up(log, copy @window, (offset, tick) => @add(tick, offset))
  @progress = progress
  damaged
}

fn Index.piece_start(self, tick: Int) -> Int { tick - (tick - @window.start) % @piece_size }

fn Index.add(edit self, tick: Int, offset: Int) {
  edit extents = @extents.get_or_insert(@piece_start(tick), [])
  if edit extents.last() is some(last) and last.end == offset {
    last.end += record_size
  } else {
    extents.push(Extent { start: offset, end: offset + record_size })
  }
}

// Returns what the log had at the last `catch_up` for the piece that begins at this tick.
pub fn Index.read(self, log: io.File, start: Int) -> List<Outranked> {
  require start == @piece_start(start)

  extents = @extents.get(start) else return []
  var found = List<Outranked>()
  for extent in extents {
    reader = log.reader(extent.start, extent.end - extent.start)
    if each_record(reader, (_, one) => found.push(one)) > 0 { fail log.error(:changed) }
  }

  found
}
