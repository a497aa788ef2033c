// Turns one version's readings into rows that have a column for each field, a page at a time.

must only panic explicitly

import sql { Row }

// `value` is the database's own text, so it has the same digits as in any other download.
pub data Reading is Row { sensor: Text, time: Moment, field: Text, value: Text }

pub type Pivot {
  fields: List<Text>,
  positions: Map<Text, Size>,  // of each name in `fields`
  unfinished: List<Reading>,   // The last row's readings, which the next page may add to.
}

pub fn Pivot.new(take fields: List<Text>) -> Pivot {
  var positions = Map<Text, Size>()
  for at, name in fields { positions[name] = at }
  Pivot { fields, positions, unfinished: [] }
}

pub fn Pivot.header(self) -> List<Text> { ["sensor", "time"] + @fields }

// Takes the next readings, in order of time, sensor and id, and returns those of each row that's
// now finished.
pub fn Pivot.add_page(edit self, page: [Reading], is_last: Bool) -> List<List<Reading>> {
  readings = @unfinished + page
  var rows = List<List<Reading>>(), start: Size = 0
  while start < readings.size {
    end = start + @first_row_size(readings[start..])
    if end == readings.size and not is_last { break }
    rows.push(copy readings[start..end])
    start = end
  }

  @unfinished = copy readings[start..]
  rows
}

// A row has all the readings of its sensor and time, unless two of them are of the same field. It
// then ends before the frame that has the second, so that no frame is split between rows.
fn Pivot.first_row_size(self, readings: [Reading]) -> Size {
  var frame_start: Size = 0
  for at in 1..readings.size {
    (previous, reading) = (readings[at - 1], readings[at])
    if reading.sensor != previous.sensor or reading.time != previous.time { return at }

    // A frame's readings are in the order of its fields.
    if @position_of(reading) <= @position_of(previous) { frame_start = at }
    if readings[..frame_start].any(earlier => earlier.field == reading.field) { return frame_start }
  }

  readings.size
}

// Returns the cells for one row's readings.
pub fn Pivot.cells(self, row: [Reading]) -> List<Text> {
  first = row.first() else panic("a row has a reading")
  var cells: List<Text> = [first.sensor, "{first.time}"]
  cells.grow_by(@fields.size, "")
  for reading in row { cells[2 + @position_of(reading)] = reading.value }
  cells
}

fn Pivot.position_of(self, reading: Reading) -> Size {
  @positions.get(reading.field) else panic("a version's readings have only its fields")
}
