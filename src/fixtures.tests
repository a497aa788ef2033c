// Helpers that several modules' tests share.
import ./batch { Frame, Record }
import ./bits { Width }
import ./scale { Scale }
import ./schema { Field, FieldName }

pub fn unsigned(name: FieldName, width: Width, scale: Str = "1") -> Field {
  Field { name, width, is_signed: false, scale: Scale.read(scale) else panic("that's a scale") }
}

pub fn signed(name: FieldName, width: Width, scale: Str = "1") -> Field {
  Field { ..unsigned(name, width, scale), is_signed: true }
}

pub fn frame(unix_seconds: u32, payload: [u8]) -> Record { :frame(Frame { unix_seconds, payload }) }

// 2027-01-15T08:00:00Z
pub const t0: u32 = 1_800_000_000

// With `first_fields` as version 1 and `late_fields` as version 2, its third frame is too short.
pub fn mixed_batch() -> List<Record> {
  [
    :marker(1),
    frame(t0, [0xBF, 0xEC]),
    :marker(2),
    frame(t0 + 120, [0x21, 0x93, 0xFF]),
    frame(t0 + 180, [0xBF, 0xEC]),
    frame(t0 + 60, [0xBF, 0xED, 0x4A]),
  ]
}

pub fn first_fields() -> List<Field> { [unsigned("mode", 3), signed("heat", 11, "0.25")] }
pub fn late_fields() -> List<Field> { first_fields() + [unsigned("volts", 10, "0.01")] }

// Writes a batch as a sensor would.
pub fn encode(records: [Record]) -> List<u8> {
  var bytes = List<u8>()
  for record in records {
    match record {
      :marker(version) => {
        bytes.push(1)
        bytes.put_be16(u16(version))
      }
      :frame(sent) => {
        bytes.push(2)
        bytes.put_be32(sent.unix_seconds)
        bytes.put_be16(u16(sent.payload.size))
        bytes.extend(sent.payload)
      }
    }
  }

  bytes
}
