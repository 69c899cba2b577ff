// Finds the stretches of a window that have no samples.
import ./archive { Archive }
import ./channels { Channel }
import ./grid { Span }
import ./piece_reader
import ./runs { Run }

spec fn has_sample(run: Run, tick: Int) -> Bool {
  run.start <= tick < run.end() and run.slot_at(tick) is :held(_)
}

spec fn is_listed(gaps: [Span], tick: Int) -> Bool {
  any gap in gaps { gap.start <= tick < gap.end }
}

// A gap can go on from one run to the next, so the last one stays open, from `open_from` on.
pub data Found { closed: List<Span>, open_from: Int, damaged: Int }

// Finds the gaps up to the end of a run, given that all from `open_from` to its start is missing.
pub fn find(run: Run, open_from: Int) -> Found {
  require open_from <= run.start

  // Every missing tick is in a gap, and no other is.
  claim every tick in open_from..run.end() {
    has_sample(run, tick) != (is_listed(result.closed, tick) or tick >= result.open_from)
  }

  claim open_from <= result.open_from <= run.end()
  claim every gap in result.closed { open_from <= gap.start < gap.end < result.open_from }

  // The gaps are in order, and a sample parts each from the next.
  claim every i in 1..result.closed.size { result.closed[i - 1].end < result.closed[i].start }

  // Damage doesn't go unreported, and isn't made up.
  claim (result.damaged > 0) == any tick in run.start..run.end() { run.slot_at(tick) is :damaged }

  var closed = List<Span>(), from = open_from, damaged = 0
  for tick in run.start..run.end() {
    // The claims hold for the ticks so far, with `from` just past the latest sample.
    invariant open_from <= from <= tick
    invariant every gap in closed { open_from <= gap.start < gap.end < from }

    // The gap that's still open counts as listed.
    invariant every done in open_from..tick {
      has_sample(run, done) != (is_listed(closed, done) or done >= from)
    }

    match run.slot_at(tick) {
      :held(_) => {
        if from < tick { closed.push(Span { start: from, end: tick }) }
        from = tick + 1
      }
      :damaged => damaged += 1
      :missing => {}
    }
  }

  Found { closed, open_from: from, damaged }
}

pub const header = "channel,from,to,samples\n"

fn row(channel: Channel, gap: Span) -> Text {
  (from, to) = (grid.time_text(gap.start, channel.rate), grid.time_text(gap.end, channel.rate))
  "{channel},{from},{to},{gap.size()}\n"
}

// Damaged slots are listed as gaps, and counted in `damaged` along with damaged records.
pub fn print<E>(
  archive: Archive,
  channel: Channel,
  window: Span,
  is_raw: Bool,
  edit damaged: Int,
  add: fn([u8]) fails E,
) {
  var open_from = window.start
  piece_reader.each_piece(archive, channel, window, is_raw, piece => {
    found = find(piece.shown(), open_from)
    for gap in found.closed { add(row(channel, gap)) }
    open_from = found.open_from
    damaged += found.damaged + piece.damaged_records
  })

  if open_from < window.end {
    add(row(channel, Span { start: open_from, end: window.end }))
  }
}
