const fields: List<Text> = ["mode", "heat", "volts"]

// A reading is written as its sensor, time in seconds, field and value. It has no `frame_id`.
fn parse_reading(text: Str) -> Reading {
  [sensor, seconds, field, value] = text.words().list() else panic("a reading has four words")
  time = Moment.from_seconds(seconds.to_int() else panic("that's a number"))
  Reading { sensor, time, frame_id: none, field, value }
}

fn rows_of(readings: [Reading], page_size: Size) -> List<List<Text>> {
  var pivot = Pivot(fields), rows = List<List<Reading>>()
  for page in readings.chunks(page_size) { rows.append(pivot.add_page(page, is_last: false)) }
  rows.append(pivot.add_page([], is_last: true))
  rows.map(row => pivot.cells(row))
}

// Returns each row's values, with pages of every size.
fn values_of(readings: [Text]) -> List<Text> {
  rows_of(readings.map(text => parse_reading(text)), each(1..=readings.size))
    .map(cells => cells[2..].join(","))
}

expect Pivot(["time", "sensor"]).header() == ["sensor", "time", "time", "sensor"]
expect rows_of([], 1) == []

expect rows_of([parse_reading("north 60 heat -1.50")], 1)
  == [["north", "1970-01-01T00:01:00.000Z", "", "-1.50", ""]]

test "readings of different sensors or times never share a row" {
  expect values_of(["n 0 mode 1", "n 0 volts 2", "s 0 heat 3", "s 1 volts 4"])
    == ["1,,2", ",3,", ",,4"]
}

test "in an older build's readings, a repeated field begins another row, with the rest of its frame" {
  expect values_of(["n 0 mode 1", "n 0 mode 1", "n 0 mode 2"]) == ["1,,", "1,,", "2,,"]
  expect values_of(["n 0 heat 1", "n 0 mode 2", "n 0 heat 3", "n 0 volts 4"]) == [",1,", "2,3,4"]
}

test "an older build's frames of one sensor and time share a row if no field is repeated" {
  expect values_of(["n 0 volts 1", "n 0 mode 2", "n 0 heat 3"]) == ["2,3,1"]
}

type PageSize = Int where 1 <= it <= 7

// `matches` says which of its fields a filter leaves.
data Sent { is_south: Bool, is_later: Bool, has_id: Bool, matches: [Bool; 3] }

test "no frame is split, none with an id shares a row, and where the pages end makes no difference" (
  frames: List<Sent>,
  page_size: PageSize,
) {
  var readings = List<Reading>()
  for number, sent in frames {
    (sensor, seconds) = (if sent.is_south { "s" } else { "n" }, if sent.is_later { 1 } else { 0 })
    for at, field in fields {
      if sent.matches[at] {
        frame_id: Int? = if sent.has_id { number } else { none }
        readings.push(Reading { ..parse_reading("{sensor} {seconds} {field} {number}"), frame_id })
      }
    }
  }

  readings.sort_by(reading => (reading.time, reading.sensor[..]))
  rows = rows_of(readings, page_size)
  expect rows == rows_of(readings, readings.size + 1)
  for number, sent in frames {
    expected = sent.matches.count(is_left => is_left)
    found = rows.map(cells => cells[2..].count(cell => cell == "{number}")).filter(n => n > 0)
    expect found == if expected == 0 { [] } else { [expected] }
    if sent.has_id and rows.first_where(cells => cells[2..].has("{number}")) is some(row) {
      expect row[2..].all(cell => cell.is_empty() or cell == "{number}")
    }
  }
}
