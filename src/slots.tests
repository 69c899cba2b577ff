import codec

const still = Reading { value: 0, revision: 0, shift: 0, packet: 0 }

test "a true zero isn't a hole" {
  expect decode(0, encode(0, still)) == :held(still)
  expect decode(0, [u8(0); 16]) == :missing
}

// Archives outlive programs, so the layout mustn't change by accident.
test "a slot has the documented layout" {
  reading = Reading { value: -2, revision: 3, shift: 0x0102, packet: 0xabcdef }
  expect codec.hex(encode(1000, reading)) == "feffffff020100001a9c7771efcdab04"
}

test "one flipped bit never gives a sample" (tick: Int, reading: Reading) {
  for bit in 0..128 {
    var bytes = encode(tick, reading)
    bytes[bit / 8] ^= u8(1 << (bit % 8))
    expect decode(tick, bytes) is not :held(_)
  }
}

test "a slot that's moved to another tick is damaged" {
  expect decode(each(999, 1001, 8_641_000), encode(1000, still)) == :damaged
}
