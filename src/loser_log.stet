// The readings that lost a contest, in a file beside the day's samples. A record has 32 bytes, so
// that it never straddles a sector: the tick, 8 zeros, and the loser's slot.
//
// A loser is logged each time it loses, and just before it's replaced. So a reader has to drop
// repeats, and any record that a kill left still in agreement with the sample.
import io
import ./batches { Loser }
import ./grid { Span }
import ./readings { Reading }
import ./runs { Run }
import ./slots { Slot }

const record_size = 32

// Returns once the losers are durable.
pub fn append(folder: io.Folder, name: Str, losers: [Loser]) {
  claim if succeeds { io.Appender.sync returned _ }

  var records = List<u8>()
  for loser in losers {
    records.put_le64(u64.wrap(loser.tick))
    records.put_le64(0)
    records.extend(slots.encode(loser.tick, loser.reading))
  }

  var log = folder.open_appender(name)
  log.cut_to(log.size - log.size % record_size)  // A failed write may have left part of a record.
  log.add(records)
  log.sync()
}

pub data Conflict { tick: Int, kept: Slot, lost: Reading }

// `damaged` counts the records that can't be read, and the conflicts whose kept slots can't.
pub data Review { conflicts: List<Conflict>, damaged: Int }

// Returns each value that lost within a window, in the order of time and then of value.
// `read_samples` reads a part of the window from the day's samples.
pub fn review(log: io.File, window: Span, read_samples: fn(Span) -> Run fails io.Error) -> Review {
  (losers, unreadable) = read_losers(log, window)
  var found = Review { conflicts: [], damaged: unreadable }
  var samples = Run.empty(Span { start: window.start, end: window.start })
  for loser in best_of_each_value(losers) {
    if loser.tick >= samples.end() {
      samples = read_samples(Span { start: loser.tick, end: min(loser.tick + 256, window.end) })
    }

    kept = samples.slot_at(loser.tick)
    if kept is :held(winner) and winner.value == loser.reading.value { continue }
    if kept is :damaged { found.damaged += 1 }
    found.conflicts.push(Conflict { tick: loser.tick, kept, lost: loser.reading })
  }

  found
}

// Also returns the number of damaged records, which may belong to any time of the day.
fn read_losers(log: io.File, window: Span) -> (List<Loser>, Int) {
  var losers = List<Loser>(), damaged = 0, reader = log.reader()
  while reader.fill(record_size) >= record_size {
    record = reader.buffered()[..record_size]
    tick = Int.wrap(record.load_le64(0))
    match slots.decode(tick, record[16..]) {
      :held(reading) => if window.start <= tick < window.end {
        losers.push(Loser { tick, reading })
      }
      :damaged => damaged += 1
      :missing => {}  // A power cut can leave zeros in place of records that weren't synced.
    }

    reader.skip(record_size)
  }

  (losers, damaged)
}

// Which of the readings that share a value get logged depends on their order of arrival. But the
// best of them always is, if the value loses, so a review shows just that one.
fn best_of_each_value(take losers: List<Loser>) -> List<Loser> {
  losers.sort_with((a, b) => {
    if (a.tick, a.reading.value) == (b.tick, b.reading.value) {
      a.reading.outranks(b.reading)
    } else {
      (a.tick, a.reading.value) < (b.tick, b.reading.value)
    }
  })

  losers.dedup_by(loser => (loser.tick, loser.reading.value))
  losers
}
