// The sample grid. A channel at R Hz has a sample at every Rth of a second of UTC, and a *tick*
// numbers those samples, from 0 at the start of 1970.
import time

pub const nanos_per_second = 1_000_000_000
const seconds_per_day = 86_400

// Samples per second.
pub type Rate = Int where 1 <= it <= 10_000

// These cover the years 0 to 9999, which are all that a timestamp can name.
pub type Seconds = Int where -62_167_219_200 <= it <= 253_402_300_799
pub type Nanos = Int where 0 <= it < nanos_per_second

// How far a station's timestamp is from the tick that it was filed at, in nanoseconds.
pub type Shift = Int where -nanos_per_second / 2 <= it <= nanos_per_second / 2

// The ticks from `start` up to, but not including, `end`.
pub data Span { start: Int, end: Int } where start <= end

pub fn Span.size(self) -> Int { @end - @start }

pub spec fn Span.has(self, tick: Int) -> Bool { @start <= tick < @end }

// Returns none if they have no tick in common.
pub fn Span.overlap(self, other: Span) -> Span? {
  (start, end) = (max(@start, other.start), min(@end, other.end))
  if start < end { Span { start, end } } else { none }
}

// The time of a tick in nanoseconds since 1970, rounded down.
pub spec fn nanos_at(tick: Int, rate: Int) -> Int { (tick * nanos_per_second).floor_div(rate) }

// Returns the tick that's nearest to a time, and how far the time is from it. A time that's exactly
// between two ticks goes to the later one.
pub fn nearest_tick(seconds: Seconds, nanos: Nanos, rate: Rate) -> (Int, Shift) {
  // The time is within half a sample of the tick.
  claim -nanos_per_second
    <= 2 * ((seconds * nanos_per_second + nanos) * rate - result.0 * nanos_per_second)
    < nanos_per_second

  // The station's own timestamp can be recovered.
  claim nanos_at(result.0, rate) + result.1 == seconds * nanos_per_second + nanos

  within_second = (nanos * rate + nanos_per_second / 2) / nanos_per_second
  (seconds * rate + within_second, nanos - within_second * nanos_per_second / rate)
}

// Returns the first tick that isn't before a time.
pub fn first_tick_from(seconds: Seconds, nanos: Nanos, rate: Rate) -> Int {
  claim (result - 1) * nanos_per_second
    < (seconds * nanos_per_second + nanos) * rate
    <= result * nanos_per_second

  seconds * rate + (nanos * rate).ceil_div(nanos_per_second)
}

// Returns the ticks from `from` up to, but not including, `to`.
pub fn span_between(from: time.Timestamp, to: time.Timestamp, rate: Rate) -> Span {
  require from.to_parts() <= to.to_parts()

  (from_seconds, from_nanos) = from.to_parts()
  (to_seconds, to_nanos) = to.to_parts()
  Span {
    start: first_tick_from(from_seconds, from_nanos, rate),
    end: first_tick_from(to_seconds, to_nanos, rate),
  }
}

pub fn ticks_per_day(rate: Rate) -> Int { seconds_per_day * rate }

// Returns the day that a tick is in, counted from 1970, and the tick's position in that day.
pub fn day_and_index(tick: Int, rate: Rate) -> (Int, Int) {
  claim result.0 * 86_400 * rate + result.1 == tick and 0 <= result.1 < 86_400 * rate

  (tick.floor_div(ticks_per_day(rate)), tick.floor_mod(ticks_per_day(rate)))
}

pub fn span_of_day(day: time.Date, rate: Rate) -> Span {
  claim result.start == day.day_number() * 86_400 * rate and result.size() == 86_400 * rate

  start = day.day_number() * ticks_per_day(rate)
  Span { start, end: start + ticks_per_day(rate) }
}

// Returns none for a tick that's outside the years 0 to 9999.
pub fn date_of(tick: Int, rate: Rate) -> time.Date? {
  claim if result is some(date) { span_of_day(date, rate).has(tick) }

  time.Date.from_day_number(try time.DayNumber.of(day_and_index(tick, rate).0))
}

// Returns a tick's time as RFC 3339, with as many decimal places as the rate needs.
pub fn time_text(tick: Int, rate: Rate) -> Text {
  var text = second_text(tick.floor_div(rate))
  add_fraction(edit text, tick, rate)
  text
}

// Returns the part of a time that all the ticks in a second share, such as 2027-01-05T10:00:00.
pub fn second_text(second: Int) -> Text {
  // A window can end at the first instant after the year 9999, which no Date stands for.
  if second == 253_402_300_800 { return "10000-01-01T00:00:00" }
  date = time.Date.from_day_number(second.floor_div(seconds_per_day))
  of_day = second.floor_mod(seconds_per_day)
  (hours, minutes, seconds) = (of_day / 3600, of_day / 60 % 60, of_day % 60)
  "{date}T{hours.zero_pad(2)}:{minutes.zero_pad(2)}:{seconds.zero_pad(2)}"
}

// Adds the rest of a tick's time, such as .250Z, to its `second_text`.
pub fn add_fraction(edit text: Text, tick: Int, rate: Rate) {
  nanos = tick.floor_mod(rate) * nanos_per_second / rate
  digits = if 1000 % rate == 0 {
    (nanos / 1_000_000).zero_pad(3)
  } else if 1_000_000 % rate == 0 {
    (nanos / 1000).zero_pad(6)
  } else {
    nanos.zero_pad(9)
  }

  text.add(".{digits}Z")
}
