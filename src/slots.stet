// How one tick is stored: in a slot of 16 bytes, which says for itself whether it has a sample.
//
//     bytes 0-3    the value             bytes 12-14  the packet's fingerprint
//     bytes 4-7    the shift             byte 15      the revision plus 1, so it's never 0
//     bytes 8-11   a CRC-32C of the tick and the slot's other bytes
//
// Numbers are little-endian. Sixteen zeros mean that nothing has arrived, so a hole reads the same
// as the zeros that a copy puts in its place. A sample and the claim to have it are written
// together, and 16 divides every sector and page, so no kill can leave one without the other.
import crc
import ./grid { Shift }
import ./readings { Reading }

pub const slot_size = 16

// A slot is `damaged` if it has bytes that weren't written for this tick. That isn't a sample.
pub type Slot = missing | damaged | held(Reading)

pub fn Slot.reading(self) -> Reading? {
  if self is :held(reading) { reading } else { none }
}

// The tick is part of the sum, so a file that's given another day's name doesn't pass for that day.
fn checksum(tick: Int, value: u32, shift: u32, origin: u32) -> u32 {
  var bytes = [u8(0); 20]
  bytes.store_le64(0, u64.wrap(tick))
  bytes.store_le32(8, value)
  bytes.store_le32(12, shift)
  bytes.store_le32(16, origin)
  crc.crc32c(0, bytes)
}

pub fn encode(tick: Int, reading: Reading) -> [u8; 16] {
  // Every reading, including a zero, reads back exactly.
  claim decode(tick, result) == :held(reading)

  (value, shift) = (u32.wrap(reading.value), u32.wrap(reading.shift))
  origin = u32((reading.revision + 1) * (1 << 24) + reading.packet)
  var bytes = [u8(0); 16]
  bytes.store_le32(0, value)
  bytes.store_le32(4, shift)
  bytes.store_le32(8, checksum(tick, value, shift, origin))
  bytes.store_le32(12, origin)
  bytes
}

pub fn decode(tick: Int, bytes: [u8]) -> Slot {
  require bytes.size == slot_size

  // A hole, filled in or not, is missing, and anything else is a sample or is damaged.
  claim (result is :missing) == bytes.all(byte => byte == 0)

  // A write to an empty slot that stopped before its last byte doesn't leave a sample.
  claim if bytes[15] == 0 { result is not :held(_) }

  (value, shift) = (bytes.load_le32(0), bytes.load_le32(4))
  (sum, origin) = (bytes.load_le32(8), bytes.load_le32(12))
  if value == 0 and shift == 0 and sum == 0 and origin == 0 { return :missing }
  if origin < 1 << 24 or sum != checksum(tick, value, shift, origin) { return :damaged }
  :held(Reading {
    value: i32.wrap(value),
    revision: Int(origin) / (1 << 24) - 1,
    shift: Shift.of(i32.wrap(shift)) else return :damaged,
    packet: Int(origin) % (1 << 24),
  })
}

// Only the very bytes that are written for a sample read as that sample.
pub proof fn nothing_else_is_a_sample(tick: Int, bytes: [u8]) {
  require bytes.size == slot_size

  claim if decode(tick, bytes) is :held(reading) { bytes == encode(tick, reading) }
}
