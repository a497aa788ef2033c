// Turns decoded frames into rows for the table of readings, whether they were just uploaded or had
// been held.

must only panic explicitly

import sql { Row }
import ./decoder { DecodedFrame, Outcome, reading_count }
import ./frame_ids

// A number in decimal. The library writes a Text only to a text column, but has Postgres parse this
// as a numeric, which keeps all of its digits.
pub type Numeral { digits: Text }

pub Numeral is Shown {
  fn text(self) -> Text {
    claim result == @digits

    @digits
  }
}

pub Numeral is FromText {
  fn read(text: Str) -> Numeral? { Numeral { digits: text } }
}

pub data NewReading is Row {
  id: Int,
  frame_id: Int,
  sensor: Text,
  field: Text,
  time: Moment,
  version: Int,
  raw: Numeral,
  value: Numeral,
}

// Returns a batch's rows. `ids` has an id for each of its frames.
pub fn of(sensor: Str, outcomes: [Outcome], ids: [Int]) -> List<NewReading> {
  proved require ids.size == outcomes.size
  claim are_rows_of(result, sensor, outcomes, ids) and result.size == reading_count(outcomes)

  var rows = List<NewReading>()
  for at, outcome in outcomes {
    :decoded(frame) = outcome else continue
    rows.append(of_frame(sensor, frame, ids[at]))
  }

  rows
}

pub fn of_frame(sensor: Str, frame: DecodedFrame, frame_id: Int) -> List<NewReading> {
  claim are_rows_of_frame(result, sensor, frame, frame_id)

  List.filled_by(frame.readings.size, at => NewReading {
    id: frame_ids.reading_id(frame_id, at),
    frame_id,
    sensor,
    field: frame.readings[at].field,
    time: Moment.from_seconds(frame.unix_seconds),
    version: frame.version,
    raw: Numeral { digits: "{frame.readings[at].raw}" },
    value: Numeral { digits: frame.readings[at].value },
  })
}

// ## What's stored

// The decoded frames' rows follow each other in order, and the other frames have none.
pub spec fn are_rows_of(rows: [NewReading], sensor: Str, outcomes: [Outcome], ids: [Int]) -> Bool {
  last = outcomes.last() else return rows.size == 0
  earlier = outcomes[..outcomes.size - 1]
  :decoded(frame) = last else return are_rows_of(rows, sensor, earlier, ids)
  frame_id = ids.get(earlier.size) else return false
  start = rows.size - frame.readings.size
  start >= 0
    and are_rows_of(rows[..start], sensor, earlier, ids)
    and are_rows_of_frame(rows[start..], sensor, frame, frame_id)
}

pub spec fn are_rows_of_frame(
  rows: [NewReading],
  sensor: Str,
  frame: DecodedFrame,
  frame_id: Int,
) -> Bool {
  rows.size == frame.readings.size and every at, row in rows {
    row.id == frame_id + at
      and row.frame_id == frame_id
      and row.sensor == sensor
      and row.field == frame.readings[at].field
      and row.time.micros() == frame.unix_seconds * 1_000_000
      and row.version == frame.version
      and row.raw.digits == signed_decimal(frame.readings[at].raw)
      and row.value.digits == frame.readings[at].value
  }
}
