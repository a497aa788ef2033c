// Turns one version's readings into a row for each frame and a column for each field, a page at a
// time.

must only panic explicitly

import sql { Row }

// `value` is the database's own text, so it has the same digits as in any other download.
// `frame_id` is none if an older build stored the reading.
pub data Reading is Row { sensor: Text, time: Moment, frame_id: Int?, field: Text, value: Text }

pub type Pivot {
  fields: List<Text>,
  positions: Map<Text, Size>,  // of each name in `fields`
  unfinished: List<Reading>,   // The last row's readings, which the next page may add to.
}
  claim every name, at in @positions { at < @fields.size and @fields[at] == name }

pub fn Pivot.new(take fields: List<Text>) -> Pivot {
  claim result.fields == fields and result.unfinished.is_empty()

  var positions = Map<Text, Size>()
  for at, name in fields { positions[name] = at }
  Pivot { fields, positions, unfinished: [] }
}

pub fn Pivot.header(self) -> List<Text> {
  claim result.size == 2 + @fields.size
  claim result[0] == "sensor" and result[1] == "time" and result[2..] == @fields

  ["sensor", "time"] + @fields
}

// Takes the next readings, in order of time, sensor and id, and returns those of each row that's
// now finished.
pub fn Pivot.add_page(edit self, page: [Reading], is_last: Bool) -> List<List<Reading>> {
  // Each reading is in one row, in order, and none is left over at the end.
  claim joined(result) + @unfinished == old @unfinished + page
  claim if is_last { @unfinished.is_empty() }
  claim every row in result { is_one_row(row) }
  claim @fields == old @fields

  // No row ends inside a frame, or where the next page could go on with it.
  claim every at in 1..result.size { not splits_a_frame(result[at - 1], result[at]) }
  claim if not is_last and result.last() is some(row) {
    not @unfinished.is_empty() and not splits_a_frame(row, @unfinished)
  }

  readings = @unfinished + page
  var rows = List<List<Reading>>(), start: Size = 0
  while start < readings.size {
    rest = readings[start..]
    size = if rest[0].frame_id is none { @guess_row_size(rest) } else { @first_frame_size(rest) }
    end = start + size
    if end == readings.size and not is_last { break }
    rows.push(copy readings[start..end])
    start = end
  }

  @unfinished = copy readings[start..]
  rows
}

fn Pivot.first_frame_size(self, readings: [Reading]) -> Size {
  proved require not readings.is_empty()
  claim 1 <= result <= readings.size and is_one_row(readings[..result])
  claim not splits_a_frame(readings[..result], readings[result..])

  var is_in_order = true
  for at in 1..readings.size {
    invariant if is_in_order {
      every earlier in 0..at { @rank_of(readings[earlier]) <= @rank_of(readings[at - 1]) }
    }

    (previous, reading) = (readings[at - 1], readings[at])
    if not may_share_a_row(reading, previous) { return at }

    // No field can be a repeat while they're in order, which saves looking back.
    if @position_of(reading) <= @position_of(previous) { is_in_order = false }
    if not is_in_order and readings[..at].any(earlier => earlier.field == reading.field) {
      panic("a frame has each field once")
    }
  }

  readings.size
}

fn may_share_a_row(a: Reading, b: Reading) -> Bool {
  a.frame_id == b.frame_id and a.sensor == b.sensor and a.time == b.time
}

// Returns the cells for one row's readings.
pub fn Pivot.cells(self, row: [Reading]) -> List<Text> {
  proved require is_one_row(row)
  claim result.size == 2 + @fields.size

  // Each value is under its field's name, beside its own sensor and time.
  claim every reading in row {
    result[0] == reading.sensor and result[1] == "{reading.time}" and any at in 0..@fields.size {
      @fields[at] == reading.field and result[2 + at] == reading.value
    }
  }

  // No cell has anything else.
  claim every at, name in @fields {
    result[2 + at] == ""
      or any reading in row { reading.field == name and reading.value == result[2 + at] }
  }

  var cells: List<Text> = [row[0].sensor, "{row[0].time}"]
  cells.grow_by(@fields.size, "")
  for reading in row { cells[2 + @position_of(reading)] = reading.value }
  cells
}

fn Pivot.position_of(self, reading: Reading) -> Size {
  @positions.get(reading.field) else panic("a version's readings have only its fields")
}

// ## An older build's readings

// With no `frame_id`, readings of one sensor and time share a row until a field is repeated. It
// then ends where the last frame seems to start, given that a frame's readings are in the order of
// its fields.
fn Pivot.guess_row_size(self, readings: [Reading]) -> Size {
  proved require not readings.is_empty() and readings[0].frame_id is none
  claim 1 <= result <= readings.size and is_one_row(readings[..result])
  claim not splits_a_frame(readings[..result], readings[result..])

  var frame_start: Size = 0
  for at in 1..readings.size {
    invariant frame_start < at and is_one_row(readings[..at])
    invariant every earlier in frame_start..at {
      @rank_of(readings[earlier]) <= @rank_of(readings[at - 1])
    }

    (previous, reading) = (readings[at - 1], readings[at])
    if not may_share_a_row(reading, previous) { return at }
    if @position_of(reading) <= @position_of(previous) { frame_start = at }
    if readings[..frame_start].any(earlier => earlier.field == reading.field) { return frame_start }
  }

  readings.size
}

// ## What a row is

spec fn Pivot.rank_of(self, reading: Reading) -> Int { @positions.get(reading.field) else -1 }

// They have one sensor, time and frame, and no two need the same cell.
pub spec fn is_one_row(readings: [Reading]) -> Bool {
  readings.size > 0 and every at, reading in readings {
    reading.sensor == readings[0].sensor
      and reading.time == readings[0].time
      and reading.frame_id == readings[0].frame_id
      and every earlier in 0..at { readings[earlier].field != reading.field }
  }
}

spec fn splits_a_frame(row: [Reading], following: [Reading]) -> Bool {
  last = row.last() else return false
  next = following.first() else return false
  last.frame_id is not none
    and last.frame_id == next.frame_id
    and last.sensor == next.sensor
    and last.time == next.time
}

spec fn joined(rows: [List<Reading>]) -> [Reading] {
  last = rows.last() else return []
  joined(rows[..rows.size - 1]) + last
}
