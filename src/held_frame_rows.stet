// Turns a batch's outcomes into rows for the table of held frames.

must only panic explicitly

import sql { Row }
import ./decoder { Outcome, held_count }

pub data NewHeld is Row { sensor: Text, version: Int, unix_seconds: u32, payload: List<u8> }

pub fn of(sensor: Str, outcomes: [Outcome]) -> List<NewHeld> {
  claim are_rows_of(result, sensor, outcomes) and result.size == held_count(outcomes)

  var rows = List<NewHeld>()
  for outcome in outcomes {
    :held(held) = outcome else continue
    rows.push(NewHeld {
      sensor,
      version: held.version,
      unix_seconds: held.frame.unix_seconds,
      payload: held.frame.payload,
    })
  }

  rows
}

// Each held frame has one row, in order, and the other frames have none.
pub spec fn are_rows_of(rows: [NewHeld], sensor: Str, outcomes: [Outcome]) -> Bool {
  last = outcomes.last() else return rows.size == 0
  earlier = outcomes[..outcomes.size - 1]
  :held(held) = last else return are_rows_of(rows, sensor, earlier)
  row = rows.last() else return false
  row.sensor == sensor
    and row.version == held.version
    and row.unix_seconds == held.frame.unix_seconds
    and row.payload == held.frame.payload
    and are_rows_of(rows[..rows.size - 1], sensor, earlier)
}
