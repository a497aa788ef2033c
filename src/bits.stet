// Reads an integer from any run of bits. Bit 0 is the most significant bit of the first byte, and a
// number's most significant bit comes first.

must only panic explicitly

pub type Width = Int where 1 <= it <= 64

// Wide enough for both a signed and an unsigned field of 64 bits.
pub type Raw = i128 where -(1 << 63) <= it < 1 << 64

// Returns the number whose `width`-bit form is the bits that start at `offset`. A signed number is
// in two's complement.
pub fn read(bytes: [u8], offset: Size, width: Width, is_signed: Bool) -> Raw {
  proved require offset + width <= 8 * bytes.size
  claim is_value_of(result, bytes, offset, width, is_signed)
  claim is_signed or result >= 0

  // The first bit of a signed number counts as negative, and that's what extends the sign.
  first = i128(bit(bytes, offset))
  var value = if is_signed { -first } else { first }
  for count in 1..width {
    invariant is_value_of(value, bytes, offset, count, is_signed)

    value = 2 * value + bit(bytes, offset + count)
  }

  value
}

fn bit(bytes: [u8], position: Size) -> u8 {
  proved require position < 8 * bytes.size
  claim result == bit_at(bytes, position)

  (bytes[position / 8] >> (7 - position % 8)) & 1
}

// ## What a run of bits means

// Only one number in a field's range has a given form, so this fixes the value.
pub spec fn is_value_of(value: Int, bytes: [u8], offset: Int, width: Int, is_signed: Bool) -> Bool {
  is_in_range(value, width, is_signed) and has_form(value, bytes, offset, width)
}

spec fn is_in_range(value: Int, width: Int, is_signed: Bool) -> Bool {
  if is_signed { -pow2(width - 1) <= value < pow2(width - 1) } else { 0 <= value < pow2(width) }
}

// Whether the lowest `width` binary digits of `value` are the bits at `offset`. Division that
// rounds down gives a negative number's digits in two's complement.
spec fn has_form(value: Int, bytes: [u8], offset: Int, width: Int) -> Bool {
  if width <= 0 { return true }
  value.floor_mod(2) == bit_at(bytes, offset + width - 1)
    and has_form(value.floor_div(2), bytes, offset, width - 1)
}

// A bit outside the bytes is -1, which is no digit, so no value has a form that runs past the end.
spec fn bit_at(bytes: [u8], position: Int) -> Int {
  if position < 0 or position >= 8 * bytes.size { return -1 }
  place_values = [128, 64, 32, 16, 8, 4, 2, 1]
  Int(bytes[position / 8]) / place_values[position % 8] % 2
}
