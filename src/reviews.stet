// Finds a window's conflicts, by comparing the losers that were logged with the samples. Each turn
// at the lock is one *review*.
import io
import ./archive { Archive }
import ./batches { Day }
import ./channels { Channel }
import ./day_files { days_with, losers_name, read_run, samples_name }
import ./grid { Span }
import ./ledger_file { Watch }
import ./outranked_log { Conflict, Outline, Review }
import ./piece_reader { Logs, ticks_per_read }
import ./pieces { Piece }
import ./runs { Run }
import ./scopes { Scope }

// The part of a day that's being reviewed, and what has been learned of its logs. `outline` is of
// the losers, for the reviews that have no withdrawal to heed.
type Reviewer { part: Span, logs: Logs, outline: Outline }

// Passes on the conflicts within a window, in order. Adds the damaged slots that it meets to
// `damaged`, even if it goes on to fail.
pub fn each_conflict<E>(
  archive: Archive,
  channel: Channel,
  window: Span,
  is_raw: Bool,
  edit damaged: Int,
  visit: fn(Conflict) fails E,
  losers_per_review: Int = outranked_log.losers_per_review,
) {
  folder = archive.folder_of(channel) else return
  var watch = Watch.start(folder, is_raw)
  for day in days_with(folder, channel, ".losers") {
    var rest = day.span().overlap(window) else continue
    var reviewer = Reviewer { part: rest, logs: Logs.new(day, rest), outline: Outline.new(rest) }
    while rest.size() > 0 {
      review = review_in_turn(folder, day, rest, losers_per_review, edit reviewer, edit watch)
      for conflict in review.conflicts { visit(conflict) }
      rest = review.rest
      damaged += review.damaged_samples + review.damaged_records
    }
  }
}

// Reviews the first part of what's left of a day. That's a whole number of pieces, or all of it.
fn review_in_turn(
  folder: io.Folder,
  day: Day,
  window: Span,
  max_losers: Int,
  edit reviewer: Reviewer,
  edit watch: Watch,
) -> Review {
  _lock = folder.lock(shared: true)
  file = folder.open(samples_name(day))
  withdrawn = watch.active_in(folder, reviewer.part)
  if not withdrawn.is_empty() {
    return reviewer.review_piece(folder, window, withdrawn, span => read_run(file, day, span))
  }

  log = folder.open(losers_name(day))
  var review =
    reviewer.outline.review(log, window.start, max_losers, span => read_run(file, day, span))
  if review.rest.size() > 0 { review.damaged_records = 0 }  // The next review counts them too.
  review
}

fn Reviewer.review_piece(
  edit self,
  folder: io.Folder,
  window: Span,
  withdrawn: [Scope],
  read_samples: fn(Span) -> Run fails io.Error,
) -> Review {
  span = Span { start: window.start, end: min(window.start + ticks_per_read, window.end) }
  var review = Review { rest: Span { start: span.end, end: window.end } }
  losers = @logs.losers.read(folder, span, edit review.damaged_records)
  if losers.is_empty() { return review }
  agreed = @logs.agreed.read(folder, span, edit review.damaged_records)
  piece = Piece {
    samples: read_samples(span),
    withdrawn: scopes.touching(withdrawn, span),
    losers,
    agreed,
  }

  review.compare(piece.contenders(), span, _ => piece.shown())
  review
}
