// The stretch of time that a query asks about.
import cli
import time
import ./grid { Rate, Span }

// A timestamp, or a date, which stands for its first instant in UTC.
pub data Instant { at: time.Timestamp }

pub Instant is Shown, FromText {
  misfit = "must be a date or a time, such as 2027-01-05 or 2027-01-05T10:00:00Z"

  fn text(self) -> Text { "{@at}" }

  fn read(text: Str) -> Instant? {
    if time.Date.parse(text) is some(date) {
      return Instant { at: time.Timestamp.of(date.start_of_day()) }
    }

    Instant { at: time.Timestamp.parse(text) catch _ { return none } }
  }
}

pub data Window {
  from: Instant,  // the start of the window, as a date or an RFC 3339 time
  to: Instant,    // its end, which isn't part of it
}

pub Window is cli.Cli { from as "--from TIME", to as "--to TIME" }

// This isn't a `where`, which would be tested before the options that follow, and hide their
// faults.
pub fn Window.is_backward(self) -> Bool { @from.at.to_parts() > @to.at.to_parts() }

pub fn Window.span(self, rate: Rate) -> Span {
  require not @is_backward()

  grid.span_between(@from.at, @to.at, rate)
}
