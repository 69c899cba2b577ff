// A log of readings that were outranked, in a file beside the day's samples. A record has 32 bytes,
// so that it never straddles a sector: the tick, 8 zeros, and the reading's slot.
//
// A day has two logs of this form. One is for the losers, whose values differ from the winner's,
// and the other for the readings that only agreed, so that a review of a day without withdrawals
// needn't read past those.
//
// A reading is logged each time it's outranked, and just before it's replaced. So a reader has to
// drop repeats, and any loser that a kill left still in agreement with the sample.
import io
import ./batches { Outranked }
import ./obstacles { DiskFailure }
import ./slots { Slot }

pub const record_size = 32

// Returns a record's tick, and what it has for that tick.
fn read_record(record: [u8]) -> (Int, Slot) {
  require record.size == record_size

  tick = Int.wrap(record.load_le64(0))
  (tick, slots.decode(tick, record[16..]))
}

// Whether these records read back as just these readings.
spec fn spells(records: [u8], outranked: [Outranked]) -> Bool {
  records.size == outranked.size * record_size and every i in 0..outranked.size {
    read_record(records[i * record_size..(i + 1) * record_size])
      == (outranked[i].tick, :held(outranked[i].reading))
  }
}

fn records_of(outranked: [Outranked]) -> List<u8> {
  claim spells(result, outranked)

  var records = List<u8>()
  for at, one in outranked {
    invariant spells(records, outranked[..at])

    records.put_le64(u64.wrap(one.tick))
    records.put_le64(0)
    records.extend(slots.encode(one.tick, one.reading))
  }

  records
}

// Fails if there's a log that couldn't be opened for `append`. It doesn't make one.
pub fn check_access(folder: io.Folder, name: Str) {
  _ = folder.open_to_write(name, create: false) catch io.Error { reason: :missing, .. } {}
}

// Opens a log, or makes it, unless there's nothing to add.
pub fn open_for(outranked: [Outranked], folder: io.Folder, name: Str) -> io.Appender? {
  if outranked.is_empty() { none } else { folder.open_appender(name) }
}

// Whether a log ends partway through a record.
pub fn is_torn(log: io.Appender) -> Bool { log.size % record_size != 0 }

// Drops a log's torn end, if it has one, and returns once the readings are durable.
pub fn append(take log: io.Appender, outranked: [Outranked]) {
  proved require log.added.is_empty()

  claim if succeeds { io.Appender.sync returned _ }
  claim before io.Appender.sync(_) { io.Appender.add returned _ }

  // Every reading is added to this log, in line with its earlier records.
  claim before io.Appender.sync(synced) {
    synced.file.name == old log.file.name
      and spells(synced.added, outranked)
      and synced.size % record_size == 0
  }

  // No whole record is cut off.
  claim before io.Appender.cut_to(torn, size) { torn.size - record_size < size <= torn.size }

  records = records_of(outranked)
  {
    log.cut_to(log.size - log.size % record_size)
    log.add(records)
    log.sync()
  } catch cause {
    fail DiskFailure { cause }
  }
}

// Passes on each record of a part of a log, with its offset, and returns how many are damaged. Part
// of a record at the end is one of those.
pub fn each_record(take reader: io.Reader, visit: fn(Int, Outranked)) -> Int {
  var damaged = 0
  while reader.fill(record_size) >= record_size {
    (tick, slot) = read_record(reader.buffered()[..record_size])
    match slot {
      :held(reading) => visit(reader.position(), Outranked { tick, reading })
      :damaged => damaged += 1
      :missing => {}  // A power cut can leave zeros in place of records that weren't synced.
    }

    reader.skip(record_size)
  }

  if reader.buffered().is_empty() { damaged } else { damaged + 1 }
}
