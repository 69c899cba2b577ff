// What one packet says about one tick, and which packet wins when several speak of the same tick.
import ./grid { Shift }

// A station raises this when it sends a correction.
pub type Revision = Int where 0 <= it <= 254

// The low 24 bits of a packet's checksum.
pub type Fingerprint = Int where 0 <= it < 1 << 24

pub data Reading { value: i32, revision: Revision, shift: Shift, packet: Fingerprint }

// The higher revision wins, and then the timestamp that's nearer to the grid. The rest is arbitrary
// but fixed. The value comes last so that one packet wins the whole of an overlap, since a mix of
// two packets would be a waveform that no station measured.
pub fn Reading.outranks(self, other: Reading) -> Bool {
  claim if @revision > other.revision { result }
  claim if @revision == other.revision and @shift.abs() < other.shift.abs() { result }

  (@revision, -@shift.abs(), @shift, @packet, @value)
    > (other.revision, -other.shift.abs(), other.shift, other.packet, other.value)
}

// The reading that's outranked is the `loser` if its value differs, and is kept for review. If not,
// it has `agreed`, and is kept in case the winner is withdrawn. An exact repeat is neither.
pub data Outcome { winner: Reading, loser: Reading? = none, agreed: Reading? = none }

spec fn Outcome.keeps(self, reading: Reading) -> Bool {
  @winner == reading or @loser == reading or @agreed == reading
}

// Decides between the reading that the archive holds for a tick, if any, and one that has arrived.
pub fn contest(held: Reading?, offered: Reading) -> Outcome {
  // Nothing is made up.
  claim result.winner == offered or result.winner == held
  claim if result.loser is some(loser) {
    (loser == offered or loser == held) and loser.value != result.winner.value
  }

  claim if result.agreed is some(agreed) {
    (agreed == offered or agreed == held)
      and agreed.value == result.winner.value
      and agreed != result.winner
  }

  // Neither value is thrown away.
  claim result.winner.value == offered.value or result.loser == offered
  claim if held is some(earlier) {
    result.winner.value == earlier.value or result.loser == earlier
  }

  // Nor is either reading.
  claim result.keeps(offered)
  claim if held is some(earlier) { result.keeps(earlier) }

  incumbent = held else return Outcome { winner: offered }
  if offered == incumbent { return Outcome { winner: offered } }
  (winner, other) = if offered.outranks(incumbent) {
    (offered, incumbent)
  } else {
    (incumbent, offered)
  }

  if other.value == winner.value {
    Outcome { winner, agreed: other }
  } else {
    Outcome { winner, loser: other }
  }
}

// What a tick holds after these readings have arrived in this order.
pub spec fn held_after(arrivals: [Reading]) -> Reading? {
  claim (result is none) == (arrivals.size == 0)
  claim if result is some(winner) {
    arrivals.has(winner) and every other in arrivals { not other.outranks(winner) }
  }

  last = arrivals.last() else return none
  contest(held_after(arrivals[..arrivals.size - 1]), last).winner
}

// The same readings leave the same winner, in any order and with any repeats.
pub proof fn order_is_ignored(some_order: [Reading], another: [Reading]) {
  require every reading in some_order { another.has(reading) }
  require every reading in another { some_order.has(reading) }

  claim held_after(some_order) == held_after(another)
}
