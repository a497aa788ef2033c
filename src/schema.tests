import ./fixtures { signed, unsigned }

test "fields follow each other across byte boundaries" {
  fields = [unsigned("mode", 3), signed("tilt", 11), unsigned("flags", 2)]
  expect unpack(fields, [0b101_11111, 0b111011_10]) == some([5, -5, 2])
}

test "a frame that's one bit short gives nothing" {
  expect unpack([unsigned("a", 8), unsigned("b", 9)], [1, 2]) is none
  expect unpack([unsigned("a", 1)], []) is none
}

test "spare bits and bytes are ignored" {
  expect unpack([signed("a", 4)], [0x7F, 0xFF]) == some([7])
}
