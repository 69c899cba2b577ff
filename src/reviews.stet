// Finds a window's conflicts, by comparing the losers that were logged with the samples. Each turn
// at the lock is one *review*.
import io
import ./archive { Archive }
import ./batches { Day, Outranked }
import ./channels { Channel }
import ./day_files { days_with, losers_name, read_run, samples_name }
import ./grid { Span }
import ./ledger_file { Watch }
import ./log_maps { Outline }
import ./piece_reader { Logs, ticks_per_read }
import ./pieces { Piece }
import ./readings { Reading }
import ./runs { Run }
import ./scopes { Scope }
import ./slots { Slot }

pub data Conflict { tick: Int, kept: Slot, lost: Reading }

// A day that's all in dispute needn't fit in memory, so a review takes about this many losers.
const usual_losers_per_review = 1 << 20

data Review {
  conflicts: List<Conflict> = [],
  rest: Span,        // what's left of the window
  damaged: Int = 0,  // kept samples, and records anywhere in the log, whose ticks can't be trusted
}

// The part of a day that's being reviewed, and what has been learned of its logs. `outline` is of
// the losers, for the reviews that have no withdrawal to heed.
type Reviewer { part: Span, logs: Logs, outline: Outline, damaged_in_outline: Int = 0 }

fn Reviewer.new(day: Day, part: Span) -> Reviewer {
  Reviewer { part, logs: Logs.new(day, part), outline: Outline.new(part) }
}

// Passes on the conflicts within a window, in order. Adds the damaged slots and records that it
// meets to `damaged`, even if it goes on to fail.
pub fn each_conflict<E>(
  archive: Archive,
  channel: Channel,
  window: Span,
  is_raw: Bool,
  edit damaged: Int,
  visit: fn(Conflict) fails E,
  losers_per_review: Int = usual_losers_per_review,
) {
  folder = archive.folder_of(channel) else return
  var watch = Watch.start(folder, is_raw)
  for day in days_with(folder, channel, ".losers") {
    var rest = day.span().overlap(window) else continue
    var reviewer = Reviewer.new(day, rest)
    while rest.size() > 0 {
      review = review_in_turn(folder, day, rest, losers_per_review, edit reviewer, edit watch)
      for conflict in review.conflicts { visit(conflict) }
      rest = review.rest
      damaged += review.damaged
    }
  }
}

// Reviews the first part of what's left of a day. That's a whole number of pieces, or all of it.
fn review_in_turn(
  folder: io.Folder,
  day: Day,
  window: Span,
  max_losers: Int,
  edit reviewer: Reviewer,
  edit watch: Watch,
) -> Review {
  _lock = folder.lock(shared: true)
  file = folder.open(samples_name(day))
  withdrawn = watch.active_in(folder, reviewer.part)
  if not withdrawn.is_empty() {
    return reviewer.review_piece(folder, window, withdrawn, span => read_run(file, day, span))
  }

  log = folder.open(losers_name(day))
  reviewer.review_stretches(log, window, max_losers, span => read_run(file, day, span))
}

fn Reviewer.review_stretches(
  edit self,
  log: io.File,
  window: Span,
  max_losers: Int,
  read_samples: fn(Span) -> Run fails io.Error,
) -> Review {
  (span, losers) = @outline.read(log, window.start, max_losers, edit @damaged_in_outline)
  var review = Review { rest: Span { start: span.end, end: window.end } }

  // This waits for the last review, since if a withdrawal comes first, the index counts them anew.
  if review.rest.size() == 0 { review.damaged = @damaged_in_outline }
  review.compare(losers, span, read_samples)
  review
}

fn Reviewer.review_piece(
  edit self,
  folder: io.Folder,
  window: Span,
  withdrawn: [Scope],
  read_samples: fn(Span) -> Run fails io.Error,
) -> Review {
  span = Span { start: window.start, end: min(window.start + ticks_per_read, window.end) }
  var review = Review { rest: Span { start: span.end, end: window.end } }
  losers = @logs.losers.read(folder, span, edit review.damaged)
  if losers.is_empty() { return review }
  agreed = @logs.agreed.read(folder, span, edit review.damaged)
  piece = Piece {
    samples: read_samples(span),
    withdrawn: scopes.touching(withdrawn, span),
    losers,
    agreed,
  }

  review.compare(piece.contenders(), span, _ => piece.shown())
  review
}

// Adds the conflicts between a window's samples and these losers, which are within it.
fn Review.compare(
  edit self,
  take losers: List<Outranked>,
  window: Span,
  read_samples: fn(Span) -> Run fails io.Error,
) {
  var samples = Run.empty(Span { start: window.start, end: window.start })
  for loser in best_of_each_value(losers) {
    if loser.tick >= samples.end() {
      samples = read_samples(Span { start: loser.tick, end: min(loser.tick + 256, window.end) })
    }

    kept = samples.slot_at(loser.tick)
    if kept is :held(winner) and winner.value == loser.reading.value { continue }
    is_first_of_tick = @conflicts.last()?.tick != loser.tick
    if kept is :damaged and is_first_of_tick { @damaged += 1 }
    @conflicts.push(Conflict { tick: loser.tick, kept, lost: loser.reading })
  }
}

// Which of the readings that share a value get logged depends on their order of arrival. But the
// best of them always is, if the value loses, so a review shows just that one.
fn best_of_each_value(take losers: List<Outranked>) -> List<Outranked> {
  losers.sort_with((a, b) => {
    if (a.tick, a.reading.value) == (b.tick, b.reading.value) {
      a.reading.outranks(b.reading)
    } else {
      (a.tick, a.reading.value) < (b.tick, b.reading.value)
    }
  })

  losers.dedup_by(loser => (loser.tick, loser.reading.value))
  losers
}
