const example = "$ALPS.HHZ@1 2027-01-05T10:00:00Z 0 12 0 -7*b0b03051"

fn seal(body: Str) -> Text { "${body}*{crc.crc32(0, body).hex(8)}" }

fn split(chunks: [[u8]]) -> List<Arrival> {
  var splitter = Splitter.new(), arrivals = List<Arrival>()
  for chunk in chunks { arrivals.append(splitter.add(chunk)) }
  if splitter.finish() is some(last) { arrivals.push(last) }
  arrivals
}

test "the example parses" {
  expect parse(example) == Packet {
    channel: Channel { name: "ALPS.HHZ", rate: 1 },
    start: 1_799_143_200,
    shift: 0,
    revision: 0,
    fingerprint: 0xb03051,
    values: [12, 0, -7],
  }
}

test "a timestamp between samples goes to the nearest, and its shift is kept" {
  packet = parse(seal("A@100 1970-01-01T01:00:00.017+01:00 2 -2147483648 2147483647"))
  expect packet.span() == Span { start: 2, end: 4 } and packet.shift == -3_000_000
  expect packet.reading_at(3).value == 2_147_483_647
}

test "what's formatted parses back" (nanos: Int, revision: Revision, first: i32, rest: List<i32>) {
  channel = Channel { name: "A", rate: 40 }
  packet = parse(format(channel, time.Timestamp.from_nanos(nanos), revision, [first] + rest))
  expect packet.channel == channel and packet.revision == revision
  expect packet.values == [first] + rest
  expect i128(packet.start) * 25_000_000 + packet.shift == nanos
}

test "a packet gives back its station's timestamp, at any rate" {
  (rate, fraction) = (each(1, 3, 10_000), each("", ".000000001", ".4", ".5", ".999999999"))
  sent = "{each("0000-01-01T00:00:00", "1969-12-31T23:59:59", "9999-12-31T23:59:58")}{fraction}Z"
  expect parse(seal("A@{rate} {sent} 0 1")).timestamp() == time.Timestamp.parse(sent)
}

test "each mistake is refused for its own reason" {
  expect parse("hello") fails :no_start
  expect parse(example.replace("12", "13")) fails :bad_checksum
  expect parse(seal("../A@1 2027-01-05T10:00:00Z 0 1")) fails :bad_channel
  expect parse(seal("A@1 2027-02-30T10:00:00Z 0 1")) fails :bad_time
  expect parse(seal("A@1 2027-01-05T10:00:00Z 255 1")) fails :bad_revision
  expect parse(seal("A@1 2027-01-05T10:00:00Z 0 2147483648")) fails :bad_sample
  expect parse(seal("A@1 2027-01-05T10:00:00Z 0")) fails :no_samples
  expect parse(seal("A@1 9999-12-31T23:59:59Z 0 1 2")) fails :too_late
  expect parse(seal("A@1 9999-12-31T23:59:59Z 0 1")) succeeds
  expect parse(seal("A@1 0000-01-01T00:00:00Z 0 1")) succeeds
}

test "a packet that's cut anywhere is refused, and the next one isn't" {
  size = each(1..example.size)
  expect split([example.bytes[..size], example.bytes])
    == [:refused(0, :cut_short), :packet(parse(example))]
}

test "it doesn't matter where the chunks end" {
  stream = "{example}\r\n\njunk\n{example}".bytes
  at = each(0..stream.size)
  expect split([stream[..at], stream[at..]])
    == [:packet(parse(example)), :refused(example.size + 3, :no_start), :packet(parse(example))]
}

test "the largest packet keeps every sample" {
  count = (max_packet_bytes - seal("A@1 2027-01-05T10:00:00Z 0").size) / 2
  line = seal("A@1 2027-01-05T10:00:00Z 0{" 7".repeat(count)}")
  [:packet(packet)] = split([line.bytes]) else panic("it's within the limit")
  expect packet.values == List.filled(count, i32(7))
}

test "a line may have 1 MiB and no more" {
  longest = example.pad_end(max_packet_bytes)
  expect split([longest.bytes, " \n".bytes, longest.bytes])
    == [:refused(0, :too_long), :packet(parse(example))]
}
