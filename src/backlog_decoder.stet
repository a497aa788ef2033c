// Decodes held frames whose version has been registered, and says what becomes of each.

must only panic explicitly

import sql { Row }
import ./batch { Frame }
import ./decoder { DecodedFrame, Outcome, Schemas }
import ./reading_rows { NewReading }
import ./schema { Version }

// A held frame, as it's loaded.
pub data Waiting is Row { id: Int, sensor: Text, unix_seconds: u32, payload: List<u8> }
  where payload.size <= 65_535

pub fn Waiting.frame(self) -> Frame {
  claim result.unix_seconds == @unix_seconds and result.payload == @payload

  Frame { unix_seconds: @unix_seconds, payload: @payload }
}

// `decoded` and `too_short` have frames' ids.
pub data Changes { readings: List<NewReading>, decoded: List<Int>, too_short: List<Int> }

// Returns an outcome for each frame, in order.
pub fn decode(frames: [Waiting], version: Version, schemas: Schemas) -> List<Outcome> {
  claim result.size == frames.size and every at, outcome in result {
    decoder.is_outcome_of(outcome, frames[at].frame(), version, schemas)
  }

  frames.map(waiting => decoder.decode_frame(waiting.frame(), version, schemas))
}

pub fn Changes.of(frames: [Waiting], outcomes: [Outcome]) -> Changes {
  proved require frames.size == outcomes.size
  claim are_rows_of(result.readings, frames, outcomes)
  claim are_decoded(result.decoded, frames, outcomes)
  claim are_too_short(result.too_short, frames, outcomes)

  var readings = List<NewReading>(), decoded = List<Int>(), too_short = List<Int>()
  for at, waiting in frames {
    invariant are_rows_of(readings, frames[..at], outcomes[..at])

    if outcomes[at] is :decoded(frame) {
      readings.append(reading_rows.of_frame(waiting.sensor, frame, waiting.id))
      decoded.push(waiting.id)
    } else if outcomes[at] is :rejected(:too_short) {
      too_short.push(waiting.id)
    }
  }

  Changes { readings, decoded, too_short }
}

// ## What's stored for held frames

// The decoded frames' rows follow each other in order, and the other frames have none.
pub spec fn are_rows_of(rows: [NewReading], frames: [Waiting], outcomes: [Outcome]) -> Bool {
  last = outcomes.last() else return rows.size == 0 and frames.size == 0
  waiting = frames.last() else return false
  (earlier_frames, earlier) = (frames[..frames.size - 1], outcomes[..outcomes.size - 1])
  :decoded(frame) = last else return are_rows_of(rows, earlier_frames, earlier)
  start = rows.size - frame.readings.size
  start >= 0
    and are_rows_of(rows[..start], earlier_frames, earlier)
    and reading_rows.are_rows_of_frame(rows[start..], waiting.sensor, frame, waiting.id)
}

// The ids of just the frames that were decoded, in order.
pub spec fn are_decoded(ids: [Int], frames: [Waiting], outcomes: [Outcome]) -> Bool {
  last = outcomes.last() else return ids.size == 0 and frames.size == 0
  waiting = frames.last() else return false
  (earlier_frames, earlier) = (frames[..frames.size - 1], outcomes[..outcomes.size - 1])
  if last is not :decoded(_) { return are_decoded(ids, earlier_frames, earlier) }
  ids.last() == some(waiting.id) and are_decoded(ids[..ids.size - 1], earlier_frames, earlier)
}

pub spec fn are_too_short(ids: [Int], frames: [Waiting], outcomes: [Outcome]) -> Bool {
  last = outcomes.last() else return ids.size == 0 and frames.size == 0
  waiting = frames.last() else return false
  (earlier_frames, earlier) = (frames[..frames.size - 1], outcomes[..outcomes.size - 1])
  if last is not :rejected(:too_short) { return are_too_short(ids, earlier_frames, earlier) }
  ids.last() == some(waiting.id) and are_too_short(ids[..ids.size - 1], earlier_frames, earlier)
}
