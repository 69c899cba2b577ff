// The files that a channel's folder has for each day:
//
//     2027-01-05.samples   a slot for each tick, at 16 times the tick's position in the day
//     2027-01-05.losers    the readings that lost, if there are any
//     2027-01-05.agreed    the readings that only agreed with a better one, if there are any
//     2027-01-05.unsynced  an empty file, while those three have changes that may not be durable
import io
import time
import ./batches { Day }
import ./channels { Channel }
import ./grid { Span }
import ./runs { Run }
import ./slots { slot_size }

pub fn samples_name(day: Day) -> Text { "{day.date}.samples" }
pub fn losers_name(day: Day) -> Text { "{day.date}.losers" }
pub fn agreed_name(day: Day) -> Text { "{day.date}.agreed" }
pub fn marker_name(day: Day) -> Text { "{day.date}.unsynced" }

// Where a tick's slot is in its day's file.
pub fn offset_of(tick: Int, channel: Channel) -> Int {
  claim result == 16 * tick.floor_mod(86_400 * channel.rate)

  grid.day_and_index(tick, channel.rate).1 * slot_size
}

// The offset is the tick's position in the day that `clusters_by_day` puts it in.
pub proof fn offset_is_in_its_day(tick: Int, day: Day) {
  require day.span().has(tick)

  claim offset_of(tick, day.channel) == 16 * (tick - day.span().start)
}

pub fn read_run(file: io.File, day: Day, span: Span) -> Run {
  // The run has the file's bytes for its span, and zeros for what's past the file's end.
  claim never uses files except [files.read]
  claim if succeeds { io.File.read_at never failed }
  claim if succeeds {
    result.start == span.start and result.bytes.size == span.size() * slot_size
  }

  claim every contents: List<u8> {
    if succeeds and io.holds(file.name, contents) {
      every i in 0..result.bytes.size {
        result.bytes[i] == (contents.get(offset_of(span.start, day.channel) + i) else 0)
      }
    }
  }

  var run = Run.empty(span)
  count = file.read_at(offset_of(span.start, day.channel), edit run.bytes)
  run.bytes[count..].fill(0)  // A short read doesn't promise to leave the rest alone.
  run
}

// Returns the days that have a file with this ending, in order.
pub fn days_with(folder: io.Folder, channel: Channel, ending: Str) -> List<Day> {
  folder.list_names().filter_map(name => {
    Day { channel, date: try time.Date.parse(try name.strip_suffix(ending)) }
  })
}
