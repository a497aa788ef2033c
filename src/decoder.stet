// Turns a batch's records into readings. The markers say which schema each frame has.

must only panic explicitly

import json { Json }
import ./batch { Frame, Record }
import ./bits { Raw }
import ./schema { Field, Version }

pub type Schemas = Map<Version, List<Field>>

// `value` is `raw` times the field's scale, in decimal.
pub data Reading { field: Str, raw: Raw, value: Text }
pub data DecodedFrame { version: Version, unix_seconds: u32, readings: List<Reading> }
pub data HeldFrame { version: Version, frame: Frame }

// No frame gets `unknown_version` any more, but a retry may get an old receipt that has it.
pub type Rejection = no_marker | unknown_version | too_short
pub Rejection is Json

// Only a decoded frame has readings, so nothing can store a part of one. A frame is held if its
// version isn't registered.
pub type Outcome = decoded(DecodedFrame) | held(HeldFrame) | rejected(Rejection)

// Returns an outcome for each frame, in order.
pub fn decode(records: [Record], schemas: Schemas) -> List<Outcome> {
  claim are_outcomes_of(result, records, schemas)

  var outcomes = List<Outcome>(), version: Version? = none
  for at, record in records {
    invariant version == last_marker(records[..at])

    match record {
      :marker(next) => version = next
      :frame(frame) => outcomes.push(decode_frame(frame, version, schemas))
    }
  }

  outcomes
}

pub fn decode_frame(frame: Frame, in_effect: Version?, schemas: Schemas) -> Outcome {
  from schemas
  claim is_outcome_of(result, frame, in_effect, schemas)

  version = in_effect else return :rejected(:no_marker)
  fields = schemas.get(version) else return :held(HeldFrame { version, frame })
  raws = schema.unpack(fields, frame.payload) else return :rejected(:too_short)
  readings = List.filled_by(fields.size, at => {
    Reading { field: fields[at].name, raw: raws[at], value: fields[at].scale.apply(raws[at]) }
  })

  :decoded(DecodedFrame { version, unix_seconds: frame.unix_seconds, readings })
}

// Returns how many readings `decode` would give, in a small part of its time.
pub fn count_readings(records: [Record], schemas: Schemas) -> i128 {
  claim is_count_for(result, records, schemas)

  var count: i128 = 0, version: Version? = none
  for at, record in records {
    invariant version == last_marker(records[..at]) and is_count_for(count, records[..at], schemas)

    match record {
      :marker(next) => version = next
      :frame(frame) => count += count_in_frame(frame, version, schemas)
    }
  }

  count
}

fn count_in_frame(frame: Frame, in_effect: Version?, schemas: Schemas) -> Size {
  claim every outcome: Outcome {
    if is_outcome_of(outcome, frame, in_effect, schemas) { result == reading_count([outcome]) }
  }

  version = in_effect else return 0
  fields = schemas.get(version) else return 0
  if schema.has_room_for(fields, frame.payload) { fields.size } else { 0 }
}

// ## What a batch means

// Each frame is judged by the records before it alone, so no later marker can reach it.
spec fn are_outcomes_of(outcomes: [Outcome], records: [Record], schemas: Schemas) -> Bool {
  last = records.last() else return outcomes.size == 0
  earlier = records[..records.size - 1]
  :frame(frame) = last else return are_outcomes_of(outcomes, earlier, schemas)
  outcome = outcomes.last() else return false
  is_outcome_of(outcome, frame, last_marker(earlier), schemas)
    and are_outcomes_of(outcomes[..outcomes.size - 1], earlier, schemas)
}

spec fn last_marker(records: [Record]) -> Version? {
  match try records.last() {
    :marker(version) => version
    :frame(_) => last_marker(records[..records.size - 1])
  }
}

pub spec fn is_outcome_of(
  outcome: Outcome,
  frame: Frame,
  in_effect: Version?,
  schemas: Schemas,
) -> Bool {
  version = in_effect else return outcome is :rejected(:no_marker)
  fields = schemas.get(version)
    else return outcome is :held(held) and held.version == version and held.frame == frame

  if not schema.fits(fields, frame.payload) { return outcome is :rejected(:too_short) }
  :decoded(decoded) = outcome else return false
  decoded.version == version
    and decoded.unix_seconds == frame.unix_seconds
    and decoded.readings.size == fields.size
    and every at, reading in decoded.readings {
      reading.field == fields[at].name
        and schema.is_value_of_field(reading.raw, fields, at, frame.payload)
        and reading.value
          == fixed_point_text(reading.raw * fields[at].scale.units, fields[at].scale.places)
    }
}

pub spec fn reading_count(outcomes: [Outcome]) -> Int {
  outcomes.sum(outcome => if outcome is :decoded(frame) { frame.readings.size } else { 0 })
}

pub spec fn held_count(outcomes: [Outcome]) -> Int {
  outcomes.count(outcome => outcome is :held(_))
}

spec fn is_count_for(count: Int, records: [Record], schemas: Schemas) -> Bool {
  every outcomes: List<Outcome> {
    if are_outcomes_of(outcomes, records, schemas) { count == reading_count(outcomes) }
  }
}

// Whatever follows in a batch, it can't change how the frames before it are decoded.
pub proof fn later_records_change_nothing(
  outcomes: [Outcome],
  earlier: [Record],
  later: [Record],
  schemas: Schemas,
) {
  require are_outcomes_of(outcomes, earlier + later, schemas)
  claim any count in 0..=outcomes.size { are_outcomes_of(outcomes[..count], earlier, schemas) }

  if later.last() is some(last) {
    kept = if last is :frame(_) { outcomes[..outcomes.size - 1] } else { outcomes }
    later_records_change_nothing(kept, earlier, later[..later.size - 1], schemas)
  }
}
