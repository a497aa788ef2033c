// A schema is a list of fields, which a frame packs one after another with no padding.

must only panic explicitly

import json { Json }
import ./bits { Raw, Width }
import ./scale { Scale }

// A marker has two bytes for this.
pub type Version = Int where 0 <= it <= 65_535

pub type FieldName = Text where 1 <= it.char_count() <= 64

pub data Field { name: FieldName, width: Width, is_signed: Bool, scale: Scale }
pub Field is Json { is_signed as "signed" }

// Returns the number in each field, or none if the fields would run past the end of the payload.
// Any bits after the last field are ignored.
pub fn unpack(fields: [Field], payload: [u8]) -> List<Raw>? {
  claim (result is not none) == fits(fields, payload)
  claim if result is some(values) { are_values_of(values, fields, payload) }

  var values = List<Raw>(), offset: Size = 0
  for at, field in fields {
    invariant offset == total_width(fields[..at]) and offset <= 8 * payload.size

    if field.width > 8 * payload.size - offset { return none }
    values.push(bits.read(payload, offset, field.width, field.is_signed))
    offset += field.width
  }

  values
}

pub fn has_room_for(fields: [Field], payload: [u8]) -> Bool {
  claim result == fits(fields, payload)

  var bits_left = 8 * payload.size
  for field in fields {
    if field.width > bits_left { return false }
    bits_left -= field.width
  }

  true
}

spec fn total_width(fields: [Field]) -> Int { fields.sum(field => field.width) }

pub spec fn fits(fields: [Field], payload: [u8]) -> Bool { total_width(fields) <= 8 * payload.size }

// Each field starts where those before it end.
pub spec fn is_value_of_field(value: Int, fields: [Field], at: Int, payload: [u8]) -> Bool {
  0 <= at < fields.size
    and bits.is_value_of(
      value,
      payload,
      total_width(fields[..at]),
      fields[at].width,
      fields[at].is_signed,
    )
}

spec fn are_values_of(values: [Raw], fields: [Field], payload: [u8]) -> Bool {
  values.size == fields.size
    and every at in 0..fields.size { is_value_of_field(values[at], fields, at, payload) }
}
