import ./packets { Arrival, Splitter }

const channel = Channel { name: "A", rate: 20 }
const window = Span { start: -50_000, end: 50_030 }

fn arrivals(is_perfect: Bool) -> List<Arrival> {
  var splitter = Splitter.new(), all = List<Arrival>()
  transmit(channel, window, 1, is_perfect, text => all.append(splitter.add(text)))
  all
}

fn accepted(all: [Arrival]) -> List<packets.Packet> {
  all.filter_map(arrival => if arrival is :packet(packet) { packet } else { none })
}

test "a perfect station sends the ground's motion, in order" {
  expect accepted(arrivals(true)).flat_map(packet => packet.values)
    == ground.measure(1, channel, window)
}

test "an unreliable station is late, repeats itself, tears lines, goes dead and sends corrections" {
  all = arrivals(false)
  sent = accepted(all)
  starts = sent.map(packet => packet.start)
  expect not starts.is_sorted()
  expect Set.of(sent.map(packet => (packet.start, packet.fingerprint))).size < sent.size
  expect all.any(arrival => arrival is :refused(_, :cut_short))
  expect Set.of(starts).size < 1000
  expect sent.any(packet => packet.shift != 0)

  corrected = Set.of(sent.filter(packet => packet.revision == 1).map(packet => packet.start))
  expect not corrected.is_empty()
  for packet in sent {
    is_true = packet.values == ground.measure(1, channel, packet.span())
    expect is_true == (packet.revision == 1 or not corrected.has(packet.start))
  }
}
