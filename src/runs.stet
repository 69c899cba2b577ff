// A run is the slots of consecutive ticks, held in memory as the bytes that a day's file has.
import ./grid { Span }
import ./readings { Outcome, Reading }
import ./slots { Slot, slot_size }

pub data Run { start: Int, bytes: List<u8> }

// A run in which every tick is missing.
pub fn Run.empty(span: Span) -> Run {
  claim result.start == span.start and result.end() == span.end
  claim every tick in span.start..span.end { result.slot_at(tick) is :missing }

  Run { start: span.start, bytes: List.filled(span.size() * slot_size, u8(0)) }
}

pub fn Run.end(self) -> Int { @start + @bytes.size / slot_size }

pub fn Run.span(self) -> Span { Span { start: @start, end: @end() } }

pub fn Run.slot_at(self, tick: Int) -> Slot {
  require @start <= tick < @end()

  at = (tick - @start) * slot_size
  slots.decode(tick, @bytes[at..at + slot_size])
}

// Lets a reading contest its tick. Returns what the slot had before, and how the contest ended.
pub fn Run.offer(edit self, tick: Int, reading: Reading) -> (Slot, Outcome) {
  require @start <= tick < @end()

  claim result.0 == (old self).slot_at(tick)
  claim result.1 == readings.contest(result.0.reading(), reading)
  claim @slot_at(tick) == :held(result.1.winner)

  // No other tick is touched, even in the same disk block.
  claim @start == old @start and @bytes.size == old @bytes.size
  claim every i in 0..@bytes.size {
    if @start + i / slot_size != tick { @bytes[i] == (old @bytes)[i] }
  }

  claim every other in @start..@end() {
    other == tick or @slot_at(other) == (old self).slot_at(other)
  }

  before = @slot_at(tick)
  outcome = readings.contest(before.reading(), reading)
  at = (tick - @start) * slot_size
  @bytes[at..at + slot_size].copy_from(slots.encode(tick, outcome.winner))
  (before, outcome)
}

// Makes a tick missing.
pub fn Run.clear(edit self, tick: Int) {
  require @start <= tick < @end()

  claim @slot_at(tick) is :missing
  claim @start == old @start and @bytes.size == old @bytes.size
  claim every i in 0..@bytes.size {
    if @start + i / slot_size != tick { @bytes[i] == (old @bytes)[i] }
  }

  claim every other in @start..@end() {
    other == tick or @slot_at(other) == (old self).slot_at(other)
  }

  at = (tick - @start) * slot_size
  @bytes[at..at + slot_size].fill(0)
}
