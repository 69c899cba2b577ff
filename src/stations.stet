// A simulated field station, which measures the ground faithfully and reports it badly.
import crc
import random
import time
import ./channels { Channel }
import ./grid { Span, nanos_per_second }
import ./ground
import ./packets
import ./readings { Revision }

// A packet is then well under 4,096 bytes, which a pipe never mixes with another writer's.
const samples_per_packet = 100

// The link is in one state for this many packets at a time.
const packets_per_spell = 30

const max_delay_days = 3

// A dead station's samples are gone for good. An offline one's are sent up to days later.
type Link = live | offline | dead

// A transmission that's due once the station has measured up to the tick `due`.
data Queued { due: Int, text: Text }

fn is_sooner(a: Queued, b: Queued) -> Bool { a.due < b.due }

type Station {
  channel: Channel,
  rng: random.Rng,
  link: Link = :live,
  clock_error_nanos: Int = 0,
  outbox: Heap<Queued> = Heap(),
}

fn Station.start_spell(edit self) {
  @link = match @rng.below(100) {
    0..=5 => :dead
    6..=25 => :offline
    else => :live
  }

  // This is under half a sample, so the nearest tick is still the right one.
  @clock_error_nanos = @rng.below(nanos_per_second / @channel.rate / 3)
}

fn Station.line(self, tick: Int, revision: Revision, values: [i32]) -> Text {
  nanos = tick.floor_mod(@channel.rate) * nanos_per_second / @channel.rate + @clock_error_nanos
  stamp = "{grid.second_text(tick.floor_div(@channel.rate))}.{nanos.zero_pad(9)}Z"
  start = time.Timestamp.parse(stamp) catch _ { panic("a window's ticks have timestamps") }
  packets.format(@channel, start, revision, values)
}

fn Station.later_than(edit self, tick: Int) -> Int {
  tick + @rng.below(max_delay_days * grid.ticks_per_day(@channel.rate))
}

fn Station.queue(edit self, due: Int, take text: Text) {
  @outbox.push(Queued { due, text }, is_sooner)
}

// Whatever goes wrong, a true copy is sent in the end, unless the station is dead.
fn Station.report_badly(edit self, span: Span, values: [i32]) {
  if @link is :dead { return }
  due = if @link is :offline { @later_than(span.end) } else { span.end }
  line = @line(span.start, 0, values)
  match @rng.below(200) {
    0..=9 => {  // It's sent twice.
      @queue(due, line)
      @queue(@later_than(due), line)
    }
    10..=13 => {  // It has a spike, and there's a correction, which may even come first.
      var spiked = copy values
      spiked[@rng.below(values.size)] += 30_000
      @queue(due, @line(span.start, 0, spiked))
      @queue(@later_than(span.end), @line(span.start, 1, values))
    }
    14 => {  // The line drops in the middle of it.
      @queue(due, copy line.first_bytes(line.size / 2))
      @queue(@later_than(due), line)
    }
    else => @queue(due, line)
  }
}

// Sends a window's packets, as fast as they're taken. A perfect station sends each once, in order.
pub fn transmit<E>(
  channel: Channel,
  window: Span,
  seed: Int,
  is_perfect: Bool,
  send: fn(Str) fails E,
) {
  var station = Station { channel, rng: random.stream(seed, crc.crc32(0, channel.name)) }
  for number in 0..window.size().ceil_div(samples_per_packet) {
    start = window.start + number * samples_per_packet
    span = Span { start, end: min(start + samples_per_packet, window.end) }
    values = ground.measure(seed, channel, span)
    if is_perfect {
      station.queue(span.end, station.line(start, 0, values))
    } else {
      if number % packets_per_spell == 0 { station.start_spell() }
      station.report_badly(span, values)
    }

    station.send_due(span.end, send)
  }

  station.send_due(Int.max_value(), send)
}

fn Station.send_due<E>(edit self, now: Int, send: fn(Str) fails E) {
  while @outbox.peek() is some(next) and next.due <= now {
    send(next.text)
    @outbox.pop(is_sooner)
  }
}
