// What one packet says about one tick, and which packet wins when several speak of the same tick.
import ./grid { Shift }

// A station raises this when it sends a correction.
pub type Revision = Int where 0 <= it <= 254

// The low 24 bits of a packet's checksum.
pub type Fingerprint = Int where 0 <= it < 1 << 24

pub data Reading { value: i32, revision: Revision, shift: Shift, packet: Fingerprint }

// The higher revision wins, and then the timestamp that's nearer to the grid. The rest is arbitrary
// but fixed. The value comes last so that one packet wins the whole of an overlap, since a mix of
// two packets would be a waveform that no station measured.
pub fn Reading.outranks(self, other: Reading) -> Bool {
  claim if @revision > other.revision { result }
  claim if @revision == other.revision and @shift.abs() < other.shift.abs() { result }

  (@revision, -@shift.abs(), @shift, @packet, @value)
    > (other.revision, -other.shift.abs(), other.shift, other.packet, other.value)
}

// `loser` is what has to be kept for review. There's none if the two readings agree on the value.
pub data Outcome { winner: Reading, loser: Reading? }

// Decides between the reading that the archive holds for a tick, if any, and one that has arrived.
pub fn contest(held: Reading?, offered: Reading) -> Outcome {
  // Nothing is made up.
  claim result.winner == offered or result.winner == held
  claim if result.loser is some(loser) {
    (loser == offered or loser == held) and loser.value != result.winner.value
  }

  // Neither value is thrown away.
  claim result.winner.value == offered.value or result.loser == offered
  claim if held is some(earlier) {
    result.winner.value == earlier.value or result.loser == earlier
  }

  incumbent = held else return Outcome { winner: offered, loser: none }
  (winner, loser) = if offered.outranks(incumbent) {
    (offered, incumbent)
  } else {
    (incumbent, offered)
  }

  Outcome { winner, loser: if loser.value == winner.value { none } else { loser } }
}

// What a tick holds after these readings have arrived in this order.
pub spec fn held_after(arrivals: [Reading]) -> Reading? {
  claim (result is none) == (arrivals.size == 0)
  claim if result is some(winner) {
    arrivals.has(winner) and every other in arrivals { not other.outranks(winner) }
  }

  last = arrivals.last() else return none
  contest(held_after(arrivals[..arrivals.size - 1]), last).winner
}

// The same readings leave the same winner, in any order and with any repeats.
pub proof fn order_is_ignored(some_order: [Reading], another: [Reading]) {
  require every reading in some_order { another.has(reading) }
  require every reading in another { some_order.has(reading) }

  claim held_after(some_order) == held_after(another)
}
