// Prints a window of one channel as CSV, with a row for each interval of some seconds.
import io
import ./archive { Archive }
import ./channels { Channel }
import ./extremes { Extremes }
import ./grid { Rate, Span }
import ./piece_reader

pub type IntervalSeconds = Int where 1 <= it <= 86_400

// Returns the interval that a tick is in, when a window is cut every `size` ticks.
fn interval_at(tick: Int, window: Span, size: Int) -> Span {
  require window.start <= tick < window.end and size > 0

  claim window.start <= result.start <= tick < result.end <= window.end
  claim (result.start - window.start) % size == 0
  claim result.size() == size or (result.size() < size and result.end == window.end)

  start = window.start + (tick - window.start) / size * size
  Span { start, end: min(start + size, window.end) }
}

// Each tick has an interval, so this puts it in exactly one.
pub proof fn intervals_never_overlap(one: Int, other: Int, shared: Int, window: Span, size: Int) {
  require window.has(one) and window.has(other) and size > 0
  require interval_at(one, window, size).has(shared)
    and interval_at(other, window, size).has(shared)

  claim interval_at(one, window, size) == interval_at(other, window, size)
}

fn extremes_text(found: Extremes?) -> Text {
  known = found else return "NaN,NaN,NaN"
  "{known.min},{known.max},{known.swing()}"
}

// An interval can go on from one piece to the next. `so_far` is for its ticks before `next_tick`.
type Rows { window: Span, rate: Rate, ticks_per_row: Int, next_tick: Int, so_far: Extremes? = none }

// Takes in the ticks up to `end`, and prints each interval that they finish.
fn Rows.advance(
  edit self,
  end: Int,
  extremes_in: fn(Span) -> Extremes?,
  add: fn([u8]) fails io.Error,
) {
  while @next_tick < end {
    interval = interval_at(@next_tick, @window, @ticks_per_row)
    part = Span { start: @next_tick, end: min(interval.end, end) }
    found = extremes_in(part)
    @so_far = if part.start == interval.start { found } else { extremes.join(@so_far, found) }
    @next_tick = part.end
    if part.end == interval.end {
      add("{grid.time_text(interval.start, @rate)},{extremes_text(@so_far)}\n")
    }
  }
}

// Damaged slots count as missing, and are counted in `damaged` along with damaged records.
pub fn print(
  archive: Archive,
  channel: Channel,
  window: Span,
  seconds: IntervalSeconds,
  is_raw: Bool,
  edit damaged: Int,
  add: fn([u8]) fails io.Error,
) {
  add("time,min,max,swing\n")
  ticks_per_row = seconds * channel.rate
  var rows = Rows { window, rate: channel.rate, ticks_per_row, next_tick: window.start }
  piece_reader.each_piece(archive, channel, window, is_raw, piece => {
    run = piece.shown()
    rows.advance(run.start, _ => none, add)
    rows.advance(run.end(), part => extremes.find(run, part, edit damaged), add)
    damaged += piece.damaged_records
  })

  rows.advance(window.end, _ => none, add)
}
