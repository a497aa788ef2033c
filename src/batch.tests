import ./fixtures { encode, frame }

expect parse([]) == []
expect parse([1, 1, 2, 2, 0, 0, 1, 0, 0, 2, 0xAB, 0xCD]) == [:marker(258), frame(256, [0xAB, 0xCD])]
expect parse([1, 0, 1, 0]) fails :unknown_tag(3)

test "a payload that looks like a marker isn't one" {
  expect parse([2, 0, 0, 0, 0, 0, 3, 1, 0, 9]) == [frame(0, [1, 0, 9])]
}

test "every batch that a sensor can write reads back" (records: List<Record>) {
  expect parse(encode(records)) == records
}

test "a batch that ends inside a record is refused" (records: List<Record>, last: Record) {
  (start, whole) = (encode(records).size, encode(records + [last]))
  for end in start + 1..whole.size { expect parse(whole[..end]) fails :cut_short(start) }
}
