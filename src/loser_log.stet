// The readings that lost a contest, in a file beside the day's samples. A record has 32 bytes, so
// that it never straddles a sector: the tick, 8 zeros, and the loser's slot.
//
// A loser is logged each time it loses, and just before it's replaced. So a reader has to drop
// repeats, and any record that a kill left still in agreement with the sample.
import io
import ./batches { Loser }
import ./slots

const record_size = 32

// Returns once the losers are durable.
pub fn append(folder: io.Folder, name: Str, losers: [Loser]) {
  claim if succeeds { io.Appender.sync returned _ }

  var records = List<u8>()
  for loser in losers {
    records.put_le64(u64.wrap(loser.tick))
    records.put_le64(0)
    records.extend(slots.encode(loser.tick, loser.reading))
  }

  var log = folder.open_appender(name)
  log.cut_to(log.size - log.size % record_size)  // A failed write may have left part of a record.
  log.add(records)
  log.sync()
}
