import ./fixtures { frame, signed, unsigned }

fn schemas() -> Schemas {
  Map.of_pairs([
    (1, [unsigned("level", 8)]),
    (2, [signed("level", 4, "0.5"), unsigned("charge", 12, "10")]),
  ])
}

// One line for each frame.
fn summary(records: [Record]) -> List<Text> {
  decode(records, schemas()).map(outcome => match outcome {
    :decoded(decoded) => decoded.readings.map(each => "{each.field}={each.value}").join(" ")
    :held(held) => "held for {held.version}"
    :rejected(reason) => copy reason.name
  })
}

test "the same bytes mean different things on each side of a marker" {
  same = frame(0, [0xF0, 0x07])
  expect summary([:marker(1), same, :marker(2), same, same, :marker(1), same, :marker(2)])
    == ["level=240", "level=-0.5 charge=70", "level=-0.5 charge=70", "level=240"]
}

test "of two markers in a row, the second counts" {
  expect summary([:marker(2), :marker(1), frame(0, [9])]) == ["level=9"]
}

test "a frame before the first marker doesn't borrow its version" {
  expect summary([frame(0, [9]), :marker(1), frame(0, [8])]) == ["no_marker", "level=8"]
}

test "a frame with an unknown version is held, and doesn't fall back on the one before" {
  expect summary([:marker(1), :marker(3), frame(0, [9]), :marker(1), frame(0, [8])])
    == ["held for 3", "level=8"]
}

test "a short frame doesn't read on into the next" {
  expect summary([:marker(2), frame(0, [0x10]), frame(0, [0x20, 0x01])])
    == ["too_short", "level=1.0 charge=10"]
}

test "an empty batch has no outcomes" { expect summary([]) == [] }

test "only whole frames count toward a batch's readings" {
  (whole, short) = (frame(0, [0x20, 0x01]), frame(0, [0x10]))
  records: List<Record> = [whole, :marker(2), whole, short, :marker(1), short, :marker(3), whole]
  expect count_readings(records, schemas()) == 3
}
