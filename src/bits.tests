expect read([0b1010_0000], 0, 3, false) == 5
expect read([0b1010_0000], 0, 3, true) == -3
expect read([0b0000_0001], 7, 1, true) == -1

// The sign is the last bit of one byte, and the rest is in the next.
expect read([0b0000_0001, 0b0110_0000], 7, 4, true) == -5
expect read([0b1111_1110, 0b0111_1111], 7, 4, true) == 3

test "a field of 64 bits can span nine bytes" {
  ones: List<u8> = [0x0F, 0xFF, 0xFF, 0xFF, 0xFF, 0xFF, 0xFF, 0xFF, 0xF0]
  expect read(ones, 4, 64, false) == 18_446_744_073_709_551_615
  expect read(ones, 4, 64, true) == -1
  expect read([0xF8, 0, 0, 0, 0, 0, 0, 0, 0x0F], 4, 64, true) == -9_223_372_036_854_775_808
}

// Packs a string of 0s and 1s, with 1s in the last byte's spare bits.
fn packed(digits: Str) -> List<u8> {
  (digits + "1111111").bytes.chunks(8).filter(chunk => chunk.size == 8).map(chunk => {
    u8(chunk.parse_digits(2) else panic("these are binary digits"))
  })
}

test "the ends of each width's range read back at every offset" {
  for width in 1..=64 {
    half = i128(1) << (width - 1)
    for offset in 0..16 {
      for (first, rest, signed, unsigned) in [
        ("0", "0", i128(0), i128(0)),
        ("0", "1", half - 1, half - 1),
        ("1", "0", -half, half),
        ("1", "1", i128(-1), 2 * half - 1),
      ] {
        bytes = packed("1".repeat(offset) + first + rest.repeat(width - 1))
        expect read(bytes, offset, width, true) == signed
        expect read(bytes, offset, width, false) == unsigned
      }
    }
  }
}
