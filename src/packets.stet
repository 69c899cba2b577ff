// What stations send. A packet is one line, which has a channel, the time of its first sample, a
// revision, the samples, and the CRC-32 of all that's between the $ and the *:
//
//     $ALPS.HHZ@1 2027-01-05T10:00:00Z 0 12 0 -7*b0b03051
import crc
import time
import ./channels { Channel }
import ./grid { Shift, Span, nanos_per_second }
import ./readings { Fingerprint, Reading, Revision }

// A line that's still going at this size is dropped, so that a babbling station can't use up the
// memory that the others need.
pub const max_packet_bytes = 1 << 20

pub data Packet {
  channel: Channel,
  start: Int,  // the tick of the first value
  shift: Shift,
  revision: Revision,
  fingerprint: Fingerprint,
  values: List<i32>,
}

pub fn Packet.span(self) -> Span { Span { start: @start, end: @start + @values.size } }

// Returns the time that the station gave, which may be between two ticks.
pub fn Packet.timestamp(self) -> time.Timestamp {
  rate = @channel.rate
  nanos = @start.floor_mod(rate) * nanos_per_second / rate + @shift
  seconds = @start.floor_div(rate) + nanos.floor_div(nanos_per_second)
  time.Timestamp.from_stand_in((seconds, nanos.floor_mod(nanos_per_second)))
    else panic("it was parsed from one")
}

// What a packet says of a tick. Its nth value is for the nth tick from its start.
pub spec fn Packet.says(self, tick: Int) -> Reading? {
  value = try @values.get(tick - @start)
  Reading { value, revision: @revision, shift: @shift, packet: @fingerprint }
}

pub fn Packet.reading_at(self, tick: Int) -> Reading {
  claim result == @says(tick)

  Reading {
    value: @values[tick - @start],
    revision: @revision,
    shift: @shift,
    packet: @fingerprint,
  }
}

pub table Refusal | message: LogLine {
  too_long        | "it's longer than 1 MiB"
  no_start        | "it doesn't begin with $"
  cut_short       | "it doesn't end with * and a checksum of 8 hex digits"
  bad_checksum    | "its checksum is wrong"
  bad_channel     | "its channel isn't a name and a rate, such as ALPS.HHZ@100"
  bad_time        | "its time isn't like 2027-01-05T10:00:00.25Z"
  bad_revision    | "its revision isn't from 0 to 254"
  bad_sample      | "a sample isn't a 32-bit integer"
  no_samples      | "it has no samples"
  too_late        | "it runs past the year 9999"
}

// Returns a packet's line, with its newline.
pub fn format(channel: Channel, start: time.Timestamp, revision: Revision, values: [i32]) -> Text {
  var body = "{channel} {start} {revision}"
  for value in values { body.add(" {value}") }
  "${body}*{crc.crc32(0, body).hex(8)}\n"
}

pub fn parse(line: [u8]) -> Packet fails Refusal {
  sealed = line.trim().strip_prefix("$") else fail Refusal.no_start
  (body, some(digits)) = sealed.cut_last('*') else fail Refusal.cut_short
  if digits.size != 8 { fail Refusal.cut_short }
  checksum = digits.parse_digits(16) else fail Refusal.cut_short
  if checksum != crc.crc32(0, body) { fail Refusal.bad_checksum }

  var words = body.words()
  channel = parse_channel(words.next()) else fail Refusal.bad_channel
  (seconds, nanos) = (parse_time(words.next()) else fail Refusal.bad_time).to_parts()
  revision = parse_revision(words.next()) else fail Refusal.bad_revision
  var values = List<i32>()
  while words.next() is some(word) { values.push(parse_sample(word) else fail Refusal.bad_sample) }
  if values.is_empty() { fail Refusal.no_samples }

  (start, shift) = grid.nearest_tick(seconds, nanos, channel.rate)
  if grid.date_of(start + values.size - 1, channel.rate) is none { fail Refusal.too_late }
  Packet { channel, start, shift, revision, fingerprint: checksum % (1 << 24), values }
}

fn parse_channel(word: [u8]?) -> Channel? { Channel.read(try (try word).utf8()) }
fn parse_revision(word: [u8]?) -> Revision? { Revision.of(try (try word).parse_digits(10)) }
fn parse_sample(word: [u8]) -> i32? { i32.of(try word.to_int()) }

fn parse_time(word: [u8]?) -> time.Timestamp? {
  text = try (try word).utf8()
  time.Timestamp.parse(text) catch _ { return none }
}

// What a stream held. `offset` is how many of the stream's bytes came before the refused text.
pub type Arrival = packet(Packet) | refused(offset: Int, Refusal)

// Finds the packets in a stream that comes in chunks. A $ always starts a new packet, so a station
// that dies in the middle of a line doesn't take the next writer's first packet with it.
pub type Splitter { pending: List<u8> = [], pending_size: Int = 0, offset: Int = 0 }

const boundary = ascii_set("$\n")

pub fn Splitter.new() -> Splitter { Splitter {} }

pub fn Splitter.add(edit self, chunk: [u8]) -> List<Arrival> {
  var arrivals = List<Arrival>(), rest = chunk
  while rest.find_in(boundary) is some(at) {
    @keep(rest[..at])
    if @finish() is some(arrival) { arrivals.push(arrival) }
    if rest[at] == '$' { @keep("$") } else { @offset += 1 }
    rest = rest[at + 1..]
  }

  @keep(rest)
  arrivals
}

fn Splitter.keep(edit self, bytes: [u8]) {
  @pending_size += bytes.size
  if @pending_size <= max_packet_bytes { @pending.extend(bytes) }
}

// Ends the current line, as at the end of a stream. Returns none if it's blank.
pub fn Splitter.finish(edit self) -> Arrival? {
  arrival: Arrival? = if @pending_size > max_packet_bytes {
    :refused(@offset, :too_long)
  } else if @pending.trim().is_empty() {
    none
  } else {
    Arrival.packet(parse(@pending)) catch refusal { :refused(@offset, refusal) }
  }

  self = Splitter { offset: @offset + @pending_size }
  arrival
}
